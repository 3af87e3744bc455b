import system { Disk, FakeDisk, Fs }
import unix { FileControl, FileInfo }
import ./fixtures { make_tree }
import ./search { investigate }
import ./summaries { found }
import ./tree { Tree }

with Fs, Disk, FileInfo, FileControl = FakeDisk.new()

// The roles of the paste's readings, cheapest first
fn roles(edit scouts: Scouts, pasted: Str) -> List<Role> {
  scouts.assign_roles(cleanup.readings(pasted)).map(start => start.role)
}

test "a reading that's left wrapped is a scout until a real name bears it out" {
  var scouts = Scouts.new(["/share"])
  expect roles(edit scouts, "Plans/New%20Hires/f") == [:scout(2), :believed]
  expect scouts.revised(none) is none

  scouts.note_real_name("New%20Hires", "new%20hires", 10)
  expect scouts.revised(7) is none
  var revised = scouts.revised(8) else panic("the name costs only 2 more than the best path")
  expect roles(edit revised, "Plans/New%20Hires/f") == [:believed, :believed]
}

test "a real name that looks wrapped is found, respelled and guessed like any other" {
  name = each("b%20c", `b\c`, "> b", "(b", " b")
  make_tree(["{name}/plan", "x/plan", "y/z/{name}.pdf"])
  expect found("{name}/plan") == "opens: {name}/plan"
  expect found(each("", "S:/", "//files/my%20dept/") + "{name.upper_ascii()}/plan")
    == "corrected: {name}/plan"
  expect found("{name}/plam") == "guessed: {name}/plan"
  expect found("{name}/gone") == "missing: {name}/gone"
  expect found("{name}/x/plan") == "guessed: " + ["{name}/plan", "x/plan"].sorted().join(", ")
  expect found("y/z/{name}") == "guessed: y/z/{name}.pdf"
}

test "a guess at a real name that looks wrapped keeps its tie, and lists a locked folder" {
  make_tree(["Plans/f", "New%20Hires/f", "HR/", "HR = 000"])
  expect found("Plans/New%20Hires/f") == "guessed: New%20Hires/f, Plans/f, ?/share/HR"
}

test "a locked folder that could hold a name that looks wrapped rules out missing" {
  make_tree(["Staff/HR/", "Staff/HR = 000"])
  expect found(`x\y\z/Staff/HR/a\b`).starts_with("unsure")
  expect found(`x\y\z/Staff/HR/f`).starts_with("missing")
}

test "whatever the disk fails at, a real name that looks wrapped isn't called missing" {
  set_time_limit(120s)
  make_tree(["Benefits/2027/a%20b"])
  tree = Tree.locate("/share")
  pasted = each("benefits/2027/a%20b", "Benefits/a%20b")
  simulate(() => { expect investigate(tree, pasted).verdict != :missing })
}

test "a locked folder that's only reached by leaving out unread wrapping doesn't rule out missing" {
  make_tree(["Staff/HR/", "Staff/HR = 000"])
  expect found("file://Staff/x/y/z/a%20b").starts_with("missing")
}
