// The roles of the paste's readings, cheapest first
fn roles(edit scouts: Scouts, pasted: Str) -> List<Role> {
  scouts.assign_roles(cleanup.readings(pasted)).map(start => start.role)
}

test "a reading that's left wrapped is a scout until a real name bears it out" {
  var scouts = Scouts.new(["/share"])
  expect roles(edit scouts, "Plans/New%20Hires/f") == [:scout(2), :believed]
  expect scouts.revised(none) is none

  scouts.note_real_name("New%20Hires", "new%20hires", 10)
  expect scouts.revised(7) is none
  var revised = scouts.revised(8) else panic("the name costs only 2 more than the best path")
  expect roles(edit revised, "Plans/New%20Hires/f") == [:believed, :believed]
}
