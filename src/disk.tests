import system { Disk, FakeDisk, Fs }
import unix { FileControl }
import ./fixtures { make_tree }

with Fs, Disk, FileInfo, FileControl = FakeDisk.new()

// Returns the real path of what was opened.
fn opened(path: Str) -> Text {
  item = follow(locate("/share"), path)
  open(item)
  item.real
}

test "a path is followed as Linux follows it" {
  make_tree(["a/b/f"])
  expect opened(each("a/b/f", "/share/a/b/f", "a//b/./f", "a/b/../../a/b/f")) == "/share/a/b/f"
  expect opened("a/b/") == "/share/a/b"
}

test "the first name that isn't there is the one that's reported" {
  make_tree(["a/f"])
  expect opened("a/x/y") fails Stop.absent("/share/a", "x")
  expect opened("a/x/../f") fails Stop.absent("/share/a", "x")
  expect opened(each("a/f/x", "a/f/", "a/f/.")) fails Stop.not_folder("/share/a/f")
}

test "a name or a path that Linux can't hold stops the walk" {
  make_tree([])
  expect opened(each("x".repeat(256), "a\u{0}b")) fails Stop.bad_name(_, _)
  expect opened("./".repeat(2048)) fails Stop.too_long(..)
}

test "a folder that refuses entry stops every path through it" {
  make_tree(["a/f", each("a = 000", "a = 600")])
  expect opened(each("a", "a/f", "a/x", "a/..")) fails Stop.refuses_entry(Item {
    real: "/share/a",
    ..,
  })
}

test "a folder that can't be listed can still be passed through" {
  make_tree(["a/f", each("a = 100", "a = 300")])
  expect opened("a/f") == "/share/a/f"
  expect opened("a") fails Stop.refuses_reading(_)
}

test "a file can exist and not open" {
  make_tree(["f", "f = 200"])
  file_details.make_pipe("/share/pipe", 0o600)
  expect opened("f") fails Stop.refuses_reading(Item { mode: 0o200, .. })
  expect opened("pipe") fails Stop.not_document(_)
}

test "a failing disk isn't taken for a missing name" {
  make_tree(["f"])
  top = locate("/share")
  FileInfo.stat.answer_next(:failed(:other))
  expect child(top, "f") fails Stop.failed("/share/f", _)
}

fn stop_of(path: Str) -> Stop {
  _ = opened(path) catch stop { return stop }
  panic("it opened")
}

test "links are followed, and .. goes up from where they lead" {
  make_tree(["a/b/f", "a/g", "near -> a/b", "far -> /share/near/f"])
  expect opened(each("near/f", "far")) == "/share/a/b/f"
  expect opened("near/../g") == "/share/a/g"
}

test "each link on the way to a missing target is named" {
  make_tree(["a/", "first -> a/second", "a/second -> gone/f"])
  expect stop_of(each("first", "first/x")) == :behind_link(
    Link { path: "/share/first", target: "a/second" },
    :behind_link(Link { path: "/share/a/second", target: "gone/f" }, :absent("/share/a", "gone")),
  )
}

test "a name that's absent from a linked folder isn't the link's fault" {
  make_tree(["a/", "link -> a"])
  expect stop_of("link/x") == :absent("/share/a", "x")
}

test "a link into a folder that refuses entry names that folder" {
  make_tree(["a/b/f", "link -> a/b/f", "a = 000"])
  expect stop_of("link") is :behind_link(_, :refuses_entry(Item { real: "/share/a", .. }))
}

test "a loop is told apart from a long chain" {
  make_tree(["a -> b", "b -> a", "here -> .", "f"])
  expect stop_of("a") == :behind_link(
    Link { path: "/share/a", target: "b" },
    :behind_link(Link { path: "/share/b", target: "a" }, :link_loop),
  )
  expect opened("here/".repeat(40) + "f") == "/share/f"
  expect stop_of("here/".repeat(41) + "f")
    == :behind_link(Link { path: "/share/here", target: "." }, :too_many_links)
}
