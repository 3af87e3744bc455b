// What's left of the path after each root, for a tree that's called Shared.
fn rests(path: Str) -> List<Text> {
  ends_of_roots(path, ["Shared"]).map(end => Text(path[end..]))
}

test rests {
  "a/b"               => []
  "/a/b"              => ["a/b"]
  "S:/a/b"            => ["a/b"]
  "S:"                => [""]
  "/S:/a"             => ["S:/a", "a"]
  "//server/dept/a"   => ["dept/a", "a"]
  "//server"          => []
  "//server/shared"   => ["shared", ""]
  "/Volumes/Dept/a"   => ["Volumes/Dept/a", "a"]
  "~/work/shared//a"  => ["a"]
  "shared/a/Shared/b" => ["a/Shared/b", "b"]
}
