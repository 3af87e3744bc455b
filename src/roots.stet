// Recognizes the way that someone else's computer reaches the top of the shared tree.
import ./names
import ./path_parts { is_dots, names_in, parts_of }

pub data Root {
  end: Int,            // in the path
  passed: List<Text>,  // its names that could be the tree's own folders
}

// Returns each such beginning of the path. `tree_paths` lead to the top on this computer.
pub fn roots_of(path: Str, tree_paths: [Text]) -> List<Root> {
  parts = parts_of(path)
  keys = parts.map(part => names.key(part.name))

  // A drive has no shares, however many slashes a link puts before it.
  has_drive = parts.first() is some(first) and is_drive(first.name)
  has_server = path.starts_with("//") and not has_drive

  // How many names the beginning has
  var counts = List<Int>()
  if has_server {
    counts.extend([1, 2])  // a server, or one of its shares
  } else if path.starts_with("/") {
    counts.push(0)
    if keys.first() is some(first) and mount_folders.has(first) { counts.push(2) }
  }

  // Any name could pass for a server or a share, so the last one, which was asked for, never does.
  counts.retain(count => count == 0 or count < parts.size)

  if has_drive { counts.push(1) }

  // A path such as . or / doesn't say what its folder is called.
  tree_keys = tree_paths.filter_map(own => keys_of(own).last()).filter(key => not is_dots(key))
  if keys.find_where(key => tree_keys.has(key)) is some(index) { counts.push(index + 1) }
  if keys.find_last_where(key => tree_keys.has(key)) is some(index) { counts.push(index + 1) }

  machine_size = if has_drive or has_server { 1 } else { 0 }
  Set.of(counts).keys().sorted().map(count => {
    own_sizes = tree_paths.filter_map(own => own_size(own, path, keys[..count]))
    start = own_sizes.max() else min(machine_size, count)

    // Its last name stands for the tree itself.
    passed = parts[start..max(count - 1, start)].map(part => part.name)
    Root {
      end: parts.get(count)?.start else path.size,
      passed: passed.filter(name => not is_dots(name)).map(name => Text(name)),
    }
  })
}

// Returns how many names the tree's own path has, if the path's beginning starts with them all.
fn own_size(own: Str, path: Str, beginning: [Text]) -> Size? {
  if own.starts_with("/") != path.starts_with("/") { return none }

  // A relative path that goes on from there could just as well start inside the tree.
  keys = keys_of(own)
  compared = if own.starts_with("/") { beginning.first_items(keys.size) } else { beginning }
  if compared == keys and not keys.is_empty() { keys.size } else { none }
}

fn keys_of(path: Str) -> List<Text> { names_in(path).map(name => names.key(name)) }

// Where Linux and macOS mount a share
const mount_folders: List<Text> = ["mnt", "media", "volumes"]

fn is_drive(name: Str) -> Bool { name.bytes is [letter, ':'] and letter.is_letter() }
