// Recognizes the way that someone else's computer reaches the top of the shared tree, such as S:/,
// and decides whether it's a guess to leave that beginning out.
import ./cleanup
import ./disk
import ./listings { Listings }
import ./names
import ./path_parts { is_dots, names_in, parts_of }
import ./reading { Reading }
import ./scouts { Role, Start }
import ./tree { Tree }

data Beginning {
  end: Int,            // in the path
  passed: List<Text>,  // its names that could be the tree's own folders
}

// Returns a start for each way to leave out the beginning of one of these.
pub fn left_out(starts: [Start], tree: Tree, edit listings: Listings) -> List<Start> {
  claim every shorter in result {
    any start in starts { shorter.reading.pasted == start.reading.pasted }
  }

  found = starts.map(start => beginnings_of(start.reading.path, tree.paths))

  // A folder's name may only show in one reading of a beginning, so they're all judged together.
  var guessed_rests = Set<Text>()
  for at, start in starts {
    for beginning in found[at] {
      if passes_own_folder(beginning, start.role, tree, edit listings) {
        guessed_rests.add(rest_after(start.reading, beginning))
      }
    }
  }

  var shorter = List<Start>()
  for at, start in starts {
    for beginning in found[at] {
      is_guess = guessed_rests.has(rest_after(start.reading, beginning))
      if without(start.reading, beginning, is_guess) is some(reading) {
        shorter.push(Start { reading, role: start.role })
      }
    }
  }

  shorter
}

// A beginning that goes through one of the tree's own folders is more likely a part of the path.
// Whatever can't be listed or reached may be such a folder.
fn passes_own_folder(
  beginning: Beginning,
  role: Role,
  tree: Tree,
  edit listings: Listings,
) -> Bool {
  top = tree.top() catch _ { return false }  // Every reading is blocked there.

  // A scout takes `file:` or a server for a folder, so it only speaks for real wrapped names.
  beginning.passed.any(name => {
    spellings = listings.spellings(top, name) catch _ { return not role.is_scout() }
    spellings.any(real => {
      counts = not role.is_scout() or cleanup.looks_wrapped(real)
      counts and disk.kind_of(top, real) is none | some(:folder)
    })
  })
}

// It's the same for every reading of one beginning.
fn rest_after(reading: Reading, beginning: Beginning) -> Text {
  cleanup.plainest(reading.path[beginning.end..])
}

// A guess is like an added level, so it can't take the last name.
fn without(reading: Reading, beginning: Beginning, is_guess: Bool) -> Reading? {
  claim if result is some(shorter) { shorter.pasted == reading.pasted }

  end = beginning.end
  is_whole_path = end == reading.path.size
  if not is_guess {
    return reading.corrected([:other_root], 0, end, if is_whole_path { "." } else { "" })
  }

  if is_whole_path { none } else { reading.corrected([:other_root, :own_folder], 0, end, "") }
}

// Returns each beginning that the path could have. `tree_paths` lead to the top on this computer.
fn beginnings_of(path: Str, tree_paths: [Text]) -> List<Beginning> {
  parts = parts_of(path)
  keys = parts.map(part => names.key(part.name))

  // A drive has no shares, however many slashes a link puts before it.
  has_drive = parts.first() is some(first) and is_drive(first.name)
  has_server = path.starts_with("//") and not has_drive

  // How many names the beginning has
  var counts = List<Int>()
  if has_server {
    counts.extend([1, 2])  // a server, or one of its shares
  } else if path.starts_with("/") {
    counts.push(0)
    if keys.first() is some(first) and mount_folders.has(first) { counts.push(2) }
  }

  // Any name could pass for a server or a share, so the last one, which was asked for, never does.
  counts.retain(count => count == 0 or count < parts.size)

  if has_drive { counts.push(1) }

  // A path such as . or / doesn't say what its folder is called.
  tree_keys = tree_paths.filter_map(own => keys_of(own).last()).filter(key => not is_dots(key))
  if keys.find_where(key => tree_keys.has(key)) is some(index) { counts.push(index + 1) }
  if keys.find_last_where(key => tree_keys.has(key)) is some(index) { counts.push(index + 1) }

  machine_size = if has_drive or has_server { 1 } else { 0 }
  Set.of(counts).keys().sorted().map(count => {
    own_sizes = tree_paths.filter_map(own => own_size(own, path, keys[..count]))
    start = own_sizes.max() else min(machine_size, count)

    // Its last name stands for the tree itself.
    passed = parts[start..max(count - 1, start)].map(part => part.name)
    Beginning {
      end: parts.get(count)?.start else path.size,
      passed: passed.filter(name => not is_dots(name)).map(name => Text(name)),
    }
  })
}

// Returns how many names the tree's own path has, if the path's beginning starts with them all.
fn own_size(own: Str, path: Str, beginning: [Text]) -> Size? {
  if own.starts_with("/") != path.starts_with("/") { return none }

  // A relative path that goes on from there could just as well start inside the tree.
  keys = keys_of(own)
  compared = if own.starts_with("/") { beginning.first_items(keys.size) } else { beginning }
  if compared == keys and not keys.is_empty() { keys.size } else { none }
}

fn keys_of(path: Str) -> List<Text> { names_in(path).map(name => names.key(name)) }

// Where Linux and macOS mount a share
const mount_folders: List<Text> = ["mnt", "media", "volumes"]

fn is_drive(name: Str) -> Bool { name.bytes is [letter, ':'] and letter.is_letter() }
