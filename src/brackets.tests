// Brackets, quotes and punctuation that were caught at a path's ends
import system { Disk, FakeDisk, Fs }
import unix { FileControl, FileInfo }
import ./fixtures { make_tree }
import ./search { investigate }
import ./summaries { explained, found }
import ./tree { Tree }

with Fs, Disk, FileInfo, FileControl = FakeDisk.new()

test "a name keeps its own last mark when a sentence adds another" {
  make_tree(["Vendors/Acme Inc./", "Employees'"])
  expect found("Vendors/Acme Inc.,") == "corrected: Vendors/Acme Inc."
  expect found(`"Employees'`) == "corrected: Employees'"
}

test "a bracket that has no partner comes off like a lone quote" {
  make_tree(["Forms/w4.pdf", "Forms/Match (v2)", "Staff/Ann/claim.pdf"])
  expect explained(`S:\Forms\w4.pdf).`) == "Forms/w4.pdf: punctuation quotes slashes other_root"
  expect explained("(Staff/Ann/claim.pdf") == "Staff/Ann/claim.pdf: quotes"
  expect explained(each("Forms/Match (v2))", "(Forms/Match (v2)")) == "Forms/Match (v2): quotes"
  expect found(each("Forms/Gone (v2)", "(Forms/Gone (v2)")) == "missing: Forms/Gone (v2)"
}

table Paired | text: Str {
  plain      | "a"
  round_end  | "a (2)"
  square_end | "a [2]"
  whole      | "(a)"
  both_ends  | "[1] a (2)"
  nested     | "([1] (a))"
}

table Stray    | text: Str {
  open_round   | "("
  close_round  | ")"
  open_square  | "["
  close_square | "]"
  quote        | `"`
}

type Strays = List<Stray> where it.size <= 2

test "whatever is caught at a path's ends comes off at once, and the names' pairs stay" (
  folder: Paired,
  name: Paired,
  before: Strays,
  after: Strays,
  is_there: Bool,
) {
  path = "{folder.text}/{name.text.replace("a", "b")}"
  make_tree([if is_there { path } else { "{folder.text}/" }])
  pasted = before.map(stray => stray.text).join("") + path + after.map(stray => stray.text).join("")

  // Those that are each other's partners aren't strays.
  strays = (before + after).map(stray => stray.text).join("")
  has_pair = ["()", "[]", `""`].any(pair => strays.cut(pair[0]).1?.has(pair[1]) == true)
  if strays.is_empty() or has_pair { return }

  expect explained(pasted) == "{path}: quotes"
  expect found(pasted) == "{if is_there { "corrected" } else { "missing" }}: {path}"
}

test "a missing name keeps its pair, even if that's at the paste's ends or is half encoded" {
  make_tree([])
  expect found("(old) Gone (v2)") == "missing: (old) Gone (v2)"
  expect found(each("Gone%20%28v2)", "Gone%20(v2%29")) == "missing: Gone (v2)"
  expect found("Gone%28v2") == "missing: Gone(v2"
}

test "a name that really has a stray bracket comes first, and is found inside a pair" {
  name = each("(a", "a)", "[a", "a]", ")a(", "a (2", "1) a", "(a (2)")
  make_tree(["a", "a (2)", name])
  expect found(name).starts_with("opens: {name}")
  expect explained("<{name}>") == "{name}: quotes"
  expect investigate(Tree.locate("/share"), "({name})").ranked
    .any(shown => { shown.reading.path == name and shown.cost() == 1 })
}
