// What's left of the path after each root, for a tree that's called Shared.
fn rests(path: Str) -> List<Text> {
  roots_of(path, ["Shared"]).map(root => Text(path[root.end..]))
}

test rests {
  "a/b"               => []
  "/a/b"              => ["a/b"]
  "S:/a/b"            => ["a/b"]
  "S:"                => [""]
  "/S:/a"             => ["S:/a", "a"]
  "//server/dept/a"   => ["dept/a", "a"]
  "//server"          => []
  "//server/shared"   => ["shared", ""]
  "/Volumes/Dept/a"   => ["Volumes/Dept/a", "a"]
  "~/work/shared//a"  => ["a"]
  "shared/a/Shared/b" => ["a/Shared/b", "b"]
}

// The folders that the longest root passes
fn passed(path: Str) -> List<Text> { roots_of(path, ["Shared"]).last()?.passed else [] }

test passed {
  "shared/a"             => []
  "//server/shared/a"    => []
  "./a/b/shared/c"       => ["a"]
  "S:/a/b/shared/c"      => ["S:", "a"]
  "/mnt/dept/a/shared/b" => ["mnt", "a"]
}
