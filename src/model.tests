// Compares the search with a slow model on small generated trees. The model spells out every path
// that the corrections allow, and asks the disk about each as a whole.
import io
import system { Disk, FakeDisk, Fs }
import unix { FileControl, FileInfo }
import ./ending { trouble }
import ./fixtures { make_tree, make_what_fits }
import ./search { investigate }
import ./tree { Tree }

with Fs, Disk, FileInfo, FileControl = FakeDisk.new()

table Name | text: Str {
  a        | "a"
  upper_a  | "A"
  spaced_a | "a "
  b        | "b"
}

type Names = List<Name> where 1 <= it.size <= 3
type Entry = file(Names) | folder(Names) | link(Names, Names) | link_up(Names)
type Entries = List<Entry> where 2 <= it.size <= 8

fn joined(names: [Name]) -> Text { names.map(name => name.text).join("/") }

fn plant(entries: [Entry]) {
  _ = make_what_fits(entries.map(entry => match entry {
    :file(names) => joined(names)
    :folder(names) => "{joined(names)}/"
    :link(names, target) => "{joined(names)} -> {joined(target)}"
    :link_up(names) => "{joined(names)} -> /share"
  }))
}

fn on_disk(path: Str) -> Path { system.any_path("/share/{path}") }

// What Linux says of the whole path.
fn lookup(path: Str) -> FileInfo.stat { FileInfo.stat(:path(on_disk(path)), true) }

fn respelling_cost(pasted: Name, real: Name) -> Int? {
  if pasted == real { return 0 }
  if pasted == :b or real == :b { return none }
  case_cost = if pasted == :upper_a or real == :upper_a { 2 } else { 0 }
  case_cost + if pasted == :spaced_a or real == :spaced_a { 1 } else { 0 }
}

data Guess { names: List<Name>, cost: Int }

// Every way to spell the names, with at most one dropped and one inserted before the last.
fn guesses(pasted: [Name], may_drop: Bool, may_insert: Bool) -> List<Guess> {
  first = pasted.first() else return [Guess { names: [], cost: 0 }]
  var all = List<Guess>()
  for name in Name.all {
    if respelling_cost(first, name) is some(cost) {
      all.extend(prefixed([name], cost, guesses(pasted[1..], may_drop, may_insert)))
    }

    if may_insert {
      all.extend(prefixed([name], 10, guesses(pasted, may_drop, false)))
    }
  }

  if may_drop and pasted.size > 1 {
    all.extend(prefixed([], 10, guesses(pasted[1..], false, may_insert)))
  }

  all
}

fn prefixed(names: [Name], cost: Int, rests: [Guess]) -> List<Guess> {
  rests.map(rest => Guess { names: names + rest.names, cost: cost + rest.cost })
}

test "the best candidates are exactly the cheapest paths that exist" (
  entries: Entries,
  pasted: Names,
) {
  set_time_limit(120s)
  plant(entries)
  existing = guesses(pasted, true, true).filter(guess => lookup(joined(guess.names)) is :ok(_))
  least = existing.map(guess => guess.cost).min()
  expected = existing.filter(guess => guess.cost == least).map(guess => joined(guess.names))

  answer = investigate(Tree.locate("/share"), joined(pasted))
  candidates = answer.ranked.filter(ending => ending.is_candidate())
  expect candidates.first()?.cost() == least
  best = candidates.filter(ending => ending.cost() == least).map(ending => ending.reading.path)
  expect best.sorted() == Set.of(expected).keys().sorted()
}

table Mode   | octal: Str {
  shut       | "000"
  list_only  | "400"
  enter_only | "100"
}

test "whatever is locked, the report agrees with the disk" (
  entries: Entries,
  locked: Names,
  mode: Mode,
  pasted: Names,
) {
  set_time_limit(120s)
  plant(entries + [Entry.folder(locked)])
  place = io.real_path(on_disk(joined(locked))) catch _ { "" }
  if place.strip_prefix("/share/") is some(real) { make_tree(["{real} = {mode.octal}"]) }

  path = joined(pasted)
  answer = investigate(Tree.locate("/share"), path)
  match lookup(path) {
    :ok(_) => expect answer.ranked[0].reading.path == path and answer.ranked[0].is_candidate()
    :failed(:denied) => expect answer.ranked[0].reading.path == path and answer.verdict == :blocked
    :failed(_) => expect answer.verdict != :opens
  }

  for ending in answer.ranked {
    said = lookup(ending.reading.path)
    expect (said is :ok(_)) == ending.is_candidate()
    expect (said is :failed(:denied))
      == (ending.outcome is :stops(stop) and trouble(stop) == :blocked)
  }

  // If any reading at all is refused, the file isn't called missing.
  if answer.verdict == :missing {
    expect guesses(pasted, true, true)
      .all(guess => lookup(joined(guess.names)) is not :failed(:denied))
  }
}
