// Recognizes the way that someone else's computer reaches the top of the shared tree.
import ./names
import ./walk { is_dots }

pub data Root {
  end: Int,            // in the path
  passed: List<Text>,  // its folders that would be at the top of the tree, if it were shorter
}

// Returns each such beginning of the path. `tree_names` are what the top folder is called here.
pub fn roots_of(path: Str, tree_names: [Text]) -> List<Root> {
  parts = named_parts(path)
  keys = parts.map(part => names.key(part.name))

  // How many names the beginning has
  var counts = List<Int>()
  if path.starts_with("//") {
    counts.extend([1, 2])  // a server, or one of its shares
  } else if path.starts_with("/") {
    counts.push(0)
    if keys.first() is some(first) and mount_folders.has(first) { counts.push(2) }
  }

  // Any name could pass for a server or a share, so the last one, which was asked for, never does.
  counts.retain(count => count == 0 or count < parts.size)

  if parts.first() is some(first) and is_drive(first.name) { counts.push(1) }

  tree_keys = tree_names.map(name => names.key(name))
  if keys.find_where(key => tree_keys.has(key)) is some(index) { counts.push(index + 1) }
  if keys.find_last_where(key => tree_keys.has(key)) is some(index) { counts.push(index + 1) }

  possible = Set.of(counts).keys().sorted()
  starts = if path.starts_with("/") { copy possible } else { [0] + possible }
  possible.map(count => {
    // Its last name stands for the tree itself.
    above = parts[..max(count - 1, 0)].map(part => part.name)
    passed = starts
      .filter(start => start < above.size)
      .filter_map(start => above[start..].filter(name => not is_dots(name)).first())
    Root { end: parts.get(count)?.start else path.size, passed }
  })
}

// Where Linux and macOS mount a share
const mount_folders: List<Text> = ["mnt", "media", "volumes"]

fn is_drive(name: Str) -> Bool { name.bytes is [letter, ':'] and letter.is_letter() }

data Part { name: Text, start: Int }

fn named_parts(path: Str) -> List<Part> {
  var parts = List<Part>(), start = 0
  for name in path.split('/') {
    if not name.is_empty() { parts.push(Part { name, start }) }
    start += name.size + 1
  }

  parts
}
