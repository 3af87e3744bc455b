expect parts_of("//a/./é b//c/").map(part => (part.name, part.start))
  == [("a", 2), (".", 4), ("é b", 6), ("c", 12)]

test "each part is where it says that it is, and has one of the path's names" (names: List<Text>) {
  path = names.join("/")
  parts = parts_of(path)
  expect parts.map(part => part.name) == names_in(path)
  expect parts.all(part => path[part.start..].cut('/').0 == part.name)
}
