import system { Disk, FakeDisk, Fs }
import unix { FileControl, FileInfo }
import ./fixtures { make_tree }
import ./search

with Fs, Disk, FileInfo, FileControl = FakeDisk.new()

fn line_for(pasted: Str, prefix: Str = `S:\`) -> Text? {
  tree = Tree.locate("/share")
  line(prefix, tree, search.investigate(tree, pasted))
}

test "a backslash follows the prefix unless it ends in one, and nothing follows the last name" {
  make_tree(["a/b/"])
  expect line_for(each("a/b", "a/b/", "a/b/."), each("S:", `S:\`)) == `S:\a\b`
  expect line_for("a", `\\`) == `\\a`
  expect line_for("a", "S:/") == `S:/\a`
  expect line_for(each(".", "a/..", "/share", `H:\`), each("S:", `S:\`)) == `S:\`
  expect line_for(".", `\\fs01\dept`) == `\\fs01\dept\`
}

test "links are replaced by where they lead, which has to be in the tree" {
  make_tree(["Plans/2027/f", "Current -> Plans/2027", "../other/f", "Out -> ../other"])
  expect line_for(each("current/f", "Out/../share/Current/f")) == `S:\Plans\2027\f`
  expect line_for(each("Out/f", "../other/f", "/other/f", "..")) is none
}

test "there's no line for what doesn't open" {
  make_tree(["hr/f", "hr = 000", "secret", "secret = 200", "broken -> gone"])
  expect line_for(each("hr/f", "secret", "broken", "gone")) is none
}

test "a tie gets no line, unless it's between ways to one place" {
  make_tree(["Forms/f", "forms/f", "x"])
  expect line_for("FORMS/f") is none
  expect line_for("FORMS/../x") == `S:\x`
}

test "an obstacle that ties isn't left out, though a runner-up is" {
  make_tree(["Forms/f", "forms/f", each("forms = 000", "forms/f = 000")])
  expect line_for("FORMS/f") is none
  expect line_for("Forms/f ") == `S:\Forms\f`
}

test "a tie with an obstacle gets no line, even if that's met before the path's own correction" {
  make_tree(["Forms/f", "forms/", "forms = 000"])
  expect line_for("Forms/F") is none
}

test "a name that can't be seen or copied as it is gets no line" {
  name = each("a ", "a\nb", "\u{1b}[2J/f", "a\u{a0}b/f", "a/\u{301}b", `a\b`, `a\b/f`)
  make_tree([name])
  expect line_for(name) is none
}

test "an odd name that can be seen and copied is given as it is" {
  make_tree([" a /“b” <U+0041>: e\u{301}."])
  expect line_for(" a /“b” <U+0041>: e\u{301}.") == "S:\\ a \\“b” <U+0041>: e\u{301}."
}
