// Splits a path into its names.

pub data Part {
  name: Str,
  start: Size,  // in the path
}

// Slashes that are repeated, or are at an end, add no name.
pub fn parts_of(path: Str) -> List<Part> {
  var parts = List<Part>(), start = 0
  for name in path.split('/') {
    if not name.is_empty() { parts.push(Part { name, start }) }
    start += name.size + 1
  }

  parts
}

pub fn names_in(path: Str) -> List<Str> {
  claim every name in result { name != "" }

  path.split('/').filter(name => not name.is_empty())
}

pub fn is_dots(name: Str) -> Bool { name == "." or name == ".." }
