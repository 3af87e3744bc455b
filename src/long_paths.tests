// Paths around Linux's limit on length
import system { Disk, FakeDisk, Fs }
import unix { FileControl, FileInfo }
import ./fixtures { make_tree }
import ./search { investigate }
import ./summaries { found }
import ./tree { Tree }

with Fs, Disk, FileInfo, FileControl = FakeDisk.new()

test "a path that's only too long with the tree's before it isn't called missing" {
  make_tree(["f"])
  pasted = "./".repeat(2047) + "f"
  expect found(pasted) == "stuck: {pasted}"
}

// Makes a file whose path in the tree has this many bytes, by way of a link, and returns that path.
fn make_deep_file(size: Int) -> Text {
  upper = "{"n".repeat(199)}/".repeat(20)
  name = "f".repeat(size - upper.size)
  make_tree([upper, "short -> {upper}", "short/{name}"])
  upper + name
}

test "a path over Linux's limit is still walked" {
  path = make_deep_file(4200)
  make_tree(["hr/", "hr = 000"])
  expect found("hr/{path}").starts_with("blocked")
  expect found(path).starts_with("stuck")
}

test "spaces that take a paste to Linux's limit aren't an obstacle" {
  make_tree(["f"])
  expect found("f".pad_end(4095)) == "corrected: f"
}

test "at any length, a path is only missing if it isn't there" {
  set_time_limit(120s)
  size = each(4080, 4086, 4089, 4095, 4096, 4250)
  path = make_deep_file(size)
  make_tree(["f", "hr/", "hr = 000"])

  // With /share/ before it, 4,089 bytes are too many.
  expect found(path).starts_with(if size < 4089 { "opens" } else { "stuck" })
  expect found("HR/{path[3..]}").starts_with("blocked")
  expect found("f".pad_end(size)) == "corrected: f"
  for slashes in [".".pad_end(size - 1, '/') + "f", ".".pad_end(size, '/')] {
    expect found(slashes).starts_with(if size < 4089 { "opens" } else { "stuck" })
  }

  gone = investigate(Tree.locate("/share"), path.replace("ff", "gg"))
  expect gone.ranked[0].outcome is :stops(:absent(_, name)) and name.starts_with("gg")
}

test "a spelling that's over the limit doesn't hide a shorter one" {
  // The longer one is tried first, and is either a tie or cheaper.
  short = each("a ", "A")
  make_tree(["f", "  a/", "{short}/"])
  rest = "/..".pad_end(4088 - short.size - 1, '/') + "f"
  expect found("a{rest}").contains("{short}{rest}")
}
