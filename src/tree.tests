import system { Disk, FakeDisk, Fs }
import unix { FileControl, FileInfo }
import ./fixtures { make_tree }

with Fs, Disk, FileInfo, FileControl = FakeDisk.new()

fn way_down(tree: Str, path: Str) -> Text? {
  Tree.locate(tree).names_down_to(disk.locate(path)).map(names => names.join(" > "))
}

test "the names are the real ones, however the tree and the item were reached" {
  make_tree(["top/a/b/f", "top/link -> a/b", "alias -> top"])
  tree = each("/share/top", "/share/top/", "/share/alias", "/share/top/a/..")
  expect way_down(tree, each("/share/top/a/./b/f", "/share/alias/link/../b/f")) == "a > b > f"
  expect way_down(tree, "/share/top/link/..") == "a"
  expect way_down(tree, "/share/top/") == ""
}

test "the tree may be the whole disk" {
  make_tree(["f"])
  expect way_down("/", "/share/f") == "share > f"
  expect way_down("/", "/") == ""
}

test "there's no way down to what's outside the tree" {
  make_tree(["top/out -> ../f", "top2/f", "f"])
  expect way_down("/share/top", each("/share/top/out", "/share/top/..", "/share/top2/f")) is none
}

test "there's no way down by a path that wasn't resolved" {
  make_tree(["top/out -> ..", "f"])
  real = each("/share/top/out", "/share/top/out/f", "/share/top/../f")
  expect Tree.locate("/share/top").names_down_to(Item { path: real, real, kind: :file }) is none
}
