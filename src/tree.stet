// The shared tree, where relative paths start.
import ./disk { Item, Stop }
import ./ending
import ./path_parts { is_dots, names_in }

// A tree below a folder that refuses entry is still a tree. Every path in it is blocked.
type Top = reached(Item) | blocked(Stop)

pub type Tree {
  given: Text,
  start: Top,
  pub readonly paths: List<Text>,  // of the top folder, both as it was given and as it really is
}

// Fails with a Stop if there's no such folder.
pub fn Tree.locate(path: Str) -> Tree {
  top = disk.locate(path) catch stop {
    if ending.trouble(stop) != :blocked { fail stop }
    return Tree { given: path, start: :blocked(stop), paths: [path] }
  }

  if top.kind != :folder { fail Stop.not_folder(top.real) }
  Tree { given: path, start: :reached(top), paths: [path, top.real] }
}

pub fn Tree.top(self) -> Item {
  match @start {
    :reached(top) => top
    :blocked(stop) => fail stop
  }
}

// Whether the item is the tree's top, or is really below it.
pub fn Tree.holds(self, item: Item) -> Bool {
  @start is :reached(top) and "{item.real}/".starts_with("{top.real.trim_suffix("/")}/")
}

// Returns the names from the top down to the item, with no link among them, or none if it isn't
// known to be in the tree.
pub fn Tree.names_down_to(self, item: Item) -> List<Text>? {
  claim if result is some(names) {
    @holds(item) and every name in names { name != "" and name != "." and name != ".." }
  }

  :reached(top) = @start else return none
  if not @holds(item) { return none }

  // A real path keeps its links and dots if Linux couldn't resolve it, as when it's very deep. They
  // could lead out of the tree.
  var names = List<Text>(), reached = copy top
  for name in names_in(item.real[top.real.size..]) {
    reached = disk.child_itself(reached, name) catch _ { return none }
    if is_dots(name) or reached.kind == :link { return none }
    names.push(name)
  }

  names
}

// Whether Linux would refuse the path for its length. A relative one comes after the tree's own.
pub fn Tree.is_too_long(self, path: Str) -> Bool {
  before = if path.starts_with("/") { 0 } else { disk.join(@given, "").size }
  before + path.size > disk.max_path_bytes
}
