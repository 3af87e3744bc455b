// Reads a path as that of a file which has been moved to another folder of the tree.
import ./names
import ./path_parts { is_dots, parts_of }
import ./reading { Reason }
import ./scouts { Start }
import ./walk { Leeway, Walk }

// A move costs this much more for each pasted folder that isn't among the real ones.
const lost_folder_cost = 5

// The real folders from the tree's top down to one of its own
pub type Way {
  pub readonly path: Text = "",  // with a slash after each
  keys: Set<Text> = Set(),
}

pub fn Way.top() -> Way { Way {} }

pub fn Way.down(self, name: Str) -> Way {
  Way { path: "{@path}{name}/", keys: @keys.union(Set.of([names.key(name)])) }
}

// A reading whose last name is being looked for
pub type Move {
  pub readonly start: Start,
  pub readonly key: Text,  // of the last name
  name_start: Size,
  folders: Map<Text, Int>,  // how many of the pasted folders have each key
  folder_count: Int,
}

// Returns none unless the reading starts at the tree's top, and ends in a name.
pub fn Move.of(start: Start) -> Move? {
  if start.reading.path.starts_with("/") { return none }

  parts = parts_of(start.reading.path)
  last = try parts.last()
  if is_dots(last.name) { return none }

  var folders = Map<Text, Int>()
  for folder in parts[..parts.size - 1] {
    if not is_dots(folder.name) { folders.increment(names.key(folder.name)) }
  }

  Move {
    start,
    key: names.key(last.name),
    name_start: last.start,
    folders,
    folder_count: folders.values().sum(),
  }
}

// What it costs if every pasted folder is among the real ones.
pub fn Move.least_cost(self) -> Int { @start.reading.cost + Reason.moved.cost }

pub fn Move.cost(self, way: Way) -> Int { @least_cost() + @surcharge(way) }

fn Move.surcharge(self, way: Way) -> Size { lost_folder_cost * (@folder_count - @kept_count(way)) }

fn Move.kept_count(self, way: Way) -> Int { way.keys.keys().sum(key => @folders.get(key) else 0) }

// Returns a walk that has come by the real folders, and has just the last name to go.
pub fn Move.walk(self, way: Way) -> Walk {
  Walk {
    reading: @start.reading.corrected([:moved], 0, @name_start, way.path, @surcharge(way)),
    role: @start.role,
    leeway: Leeway { ..Leeway.fixed(), is_unconfirmed: true },
    is_in_tree: true,
    at: way.path.size,
    matched: @kept_count(way),
  }
}
