// What's left of the path after each root, for a tree that's called Shared.
fn rests(path: Str) -> List<Text> {
  roots_of(path, ["/srv/Shared"]).map(root => Text(path[root.end..]))
}

test rests {
  "a/b"               => []
  "/a/b"              => ["a/b"]
  "S:/a/b"            => ["a/b"]
  "S:"                => [""]
  "/S:/a"             => ["S:/a", "a"]
  "//S:/a/b"          => ["S:/a/b", "a/b"]
  "//server/dept/a"   => ["dept/a", "a"]
  "//server"          => []
  "//server/shared"   => ["shared", ""]
  "/Volumes/Dept/a"   => ["Volumes/Dept/a", "a"]
  "~/work/shared//a"  => ["a"]
  "shared/a/Shared/b" => ["a/Shared/b", "b"]
}

// The folders that the longest root passes
fn passed(path: Str) -> List<Text> { roots_of(path, ["/srv/Shared"]).last()?.passed else [] }

test passed {
  "shared/a"               => []
  "//server/shared/a"      => []
  "//server/a/shared/b"    => ["a"]
  "./a/b/shared/c"         => ["a", "b"]
  "S:/a/b/shared/c"        => ["a", "b"]
  "/mnt/dept/a/shared/b"   => ["mnt", "dept", "a"]
  "/SRV/shared/a/shared/b" => ["a"]
  "/srv/a/shared/b"        => ["srv", "a"]
  "srv/shared/a"           => ["srv"]
}

test "the tree's own path is only let off as a relative one if it's the whole beginning" {
  expect roots_of("a/shared/b/shared/c", ["a/Shared"]).map(root => root.passed.join(" "))
    == ["", "a shared b"]
}
