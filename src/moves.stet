// Searches the whole tree for a file that has been moved to another folder.
import ./disk { Item }
import ./names
import ./path_parts { is_dots, parts_of }
import ./reading { Reason }
import ./scouts { Start }
import ./walk { Leeway, Walk }
import ./walker { Walker }

// A move costs this much more for each pasted folder that isn't among the real ones.
const lost_folder_cost = 5

pub fn search_whole_tree(edit walker: Walker, starts: [Start]) {
  proved require every start in starts { start.reading.pasted == walker.findings.pasted }
  claim walker.follows(old walker)

  moves = starts.filter_map(start => Move.of(start))
  least_cost = moves.map(move => move.least_cost()).min() else return
  top = walker.tree.top() catch _ { return }  // Every reading is blocked there.
  search_below(edit walker, top, Way.top(), moves, least_cost)
}

// Looks for each move's last name in the folder, and in all that are really below it.
fn search_below(edit walker: Walker, folder: Item, way: Way, moves: [Move], least_cost: Int) {
  proved require every move in moves { move.start.reading.pasted == walker.findings.pasted }
  claim walker.follows(old walker)

  disk.enter(folder) catch stop { return walker.findings.note_unsearched(least_cost, stop) }
  subfolders = walker.listings.possible_folders(folder) catch stop {
    walker.findings.note_unsearched(least_cost, stop)
    []
  }

  mark = walker.routes.mark()
  for move in moves {
    if walker.listings.may_have_spelling(folder.real, move.key)
        and walker.findings.has_room_for(move.cost(way)) {
      walker.pass_through(folder, move.walk(way))
    }
  }

  for name in subfolders {
    child = disk.child_itself(folder, name) catch stop {
      walker.findings.note_unsearched(least_cost, stop)
      continue
    }

    if child.kind == :folder {
      search_below(edit walker, child, way.down(name), moves, least_cost)
    }
  }

  // A guessed level can give the same path, which is only counted once if it has the same steps.
  _ = walker.routes.gather(mark, way.path)
}

// The real folders from the tree's top down to one of its own
type Way {
  path: Text = "",  // with a slash after each
  keys: Set<Text> = Set(),
}

fn Way.top() -> Way { Way {} }

fn Way.down(self, name: Str) -> Way {
  Way { path: "{@path}{name}/", keys: @keys.union(Set.of([names.key(name)])) }
}

// A reading whose last name is being looked for
type Move {
  start: Start,
  key: Text,  // of the last name
  name_start: Size,
  folders: Map<Text, Int>,  // how many of the pasted folders have each key
  folder_count: Int,
}

// Returns none unless the reading starts at the tree's top, and ends in a name.
fn Move.of(start: Start) -> Move? {
  if start.reading.path.starts_with("/") { return none }

  parts = parts_of(start.reading.path)
  last = try parts.last()
  if is_dots(last.name) { return none }

  var folders = Map<Text, Int>()
  for folder in parts[..parts.size - 1] {
    if not is_dots(folder.name) { folders.increment(names.key(folder.name)) }
  }

  Move {
    start,
    key: names.key(last.name),
    name_start: last.start,
    folders,
    folder_count: folders.values().sum(),
  }
}

// What it costs if every pasted folder is among the real ones.
fn Move.least_cost(self) -> Int { @start.reading.cost + Reason.moved.cost }

fn Move.cost(self, way: Way) -> Int { @least_cost() + @surcharge(way) }

fn Move.surcharge(self, way: Way) -> Size { lost_folder_cost * (@folder_count - @kept_count(way)) }

fn Move.kept_count(self, way: Way) -> Int { way.keys.keys().sum(key => @folders.get(key) else 0) }

// Returns a walk that has come by the real folders, and has just the last name to go.
fn Move.walk(self, way: Way) -> Walk {
  Walk {
    reading: @start.reading.corrected([:moved], 0, @name_start, way.path, @surcharge(way)),
    role: @start.role,
    leeway: Leeway { ..Leeway.fixed(), is_unconfirmed: true },
    is_in_tree: true,
    at: way.path.size,
    matched: @kept_count(way),
  }
}
