// Walks each reading through the tree, one folder at a time.
import ./cleanup
import ./disk { Item, Stop }
import ./ending { Ending, Outcome }
import ./ranking { Answer }
import ./reading { Reading }
import ./tree { Tree }

pub fn investigate(tree: Tree, pasted: Str) -> Answer {
  var search = Search { tree }
  for reading in cleanup.readings(pasted) { search.start(reading) }
  ranking.judge(search.endings.values())
}

type Search {
  tree: Tree,
  endings: Map<Text, Ending> = Map(),  // the cheapest for each path
  best: Int? = none,                   // the cost of the best candidate so far
}

// A reading that has been followed up to byte `at` of its path.
data Walk { reading: Reading, at: Size = 0, is_in_tree: Bool, matched: Int = 0 }

fn Walk.unread(self) -> Str { @reading.path[@at..].trim_start_chars("/") }

fn Walk.next_name(self) -> Str { @unread().cut('/').0 }

// Returns the walk after its next name.
fn Walk.advanced(self) -> Walk {
  name = @next_name()
  is_match = @is_in_tree and name != "." and name != ".."
  Walk {
    ..self,
    at: @reading.path.size - @unread().size + name.size,
    matched: @matched + if is_match { 1 } else { 0 },
  }
}

fn Search.start(edit self, reading: Reading) {
  if not ranking.is_near(reading.cost, @best) { return }

  is_absolute = reading.path.starts_with("/")
  walk = Walk { reading, is_in_tree: not is_absolute }
  if reading.path.size > disk.max_path_bytes { return @record(walk, :stops(:too_long)) }

  top = (if is_absolute { disk.root() } else { @tree.top() }) catch stop {
    return @record(walk, :stops(stop))
  }

  @arrive(top, Walk { ..walk, is_in_tree: @tree.holds(top) })
}

// Carries on from an item that the walk has reached.
fn Search.arrive(edit self, item: Item, walk: Walk) {
  if walk.unread().is_empty() { return @record(walk, final_outcome(item, walk.reading.path)) }

  disk.enter(item) catch stop { return @record(walk, :stops(stop)) }
  @step(item, walk)
}

// Looks up the walk's next name, exactly as it's spelled.
fn Search.step(edit self, folder: Item, walk: Walk) {
  name = walk.next_name()
  child = disk.child(folder, name) catch stop {
    return @record(
      if ending.trouble(stop) == :dead_end { walk } else { walk.advanced() },
      :stops(stop),
    )
  }

  // A folder that the tree links to counts as part of it.
  is_in_tree = @tree.holds(child) or (walk.is_in_tree and name != "..")
  @arrive(child, Walk { ..walk.advanced(), is_in_tree })
}

fn final_outcome(item: Item, path: Str) -> Outcome {
  if path.ends_with("/") and item.kind != :folder { return :stops(:not_folder(item.real)) }

  disk.open(item) catch stop { return :exists(item, stop) }
  :opens(item)
}

fn Search.record(edit self, walk: Walk, outcome: Outcome) {
  ending = Ending { reading: walk.reading, outcome, matched: walk.matched, unread: walk.unread() }
  if ending.is_candidate() { @best = min(@best else ending.cost(), ending.cost()) }
  if @endings.get(ending.reading.path) is some(known) and known.cost() <= ending.cost() { return }

  @endings[walk.reading.path] = ending
}
