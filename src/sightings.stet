// A reading that leaves some wrapping on is cheaper than one that takes it off, and could leave out
// a name unread. So it's only believed once a real name is seen to have that kind of wrapping.
// Until then it's a scout, which looks for such a name and adds nothing to the ranking.
import ./backslashes
import ./cleanup { Wrapping }
import ./names
import ./path_parts { names_in, parts_of }
import ./ranking
import ./reading { Reading }

// A pasted name that makes its reading doubtful
data Clue { doubt: Doubt, key: Text }

type Doubt =
  | wrapped(Wrapping)
  // The name only comes of taking a backslash the less likely way, as dept#Old does from
  // dept\#Old. Nothing in the name shows that, but it could be left out unread just the same.
  | unlikely_backslash

pub type Sightings {
  confirmed: Set<Clue> = Set(),   // to be real, before this search
  sought: Set<Clue> = Set(),      // by this one's scouts
  costs: Map<Clue, Int> = Map(),  // of the cheapest way to each that has turned out to be real
}

// The names in the tree's own paths are real, and a root can take them without a walk.
pub fn Sightings.new(tree_paths: [Text]) -> Sightings {
  own = tree_paths.flat_map(path => names_in(path))
  Sightings { confirmed: Set.of(own.flat_map(name => clues_between(name, name))) }
}

// Returns the same readings, with a scout in place of each that can't be believed yet.
pub fn Sightings.screen(edit self, readings: [Reading]) -> List<Reading> {
  claim result.size == readings.size
  claim every at in 0..readings.size {
    result[at].pasted == readings[at].pasted and result[at].cost == readings[at].cost
  }

  // What no cleanup takes off isn't wrapping. So one reading at least is always believed.
  likely = readings.filter(reading => unlikely_names(reading).is_empty())
  barest = likely.min_by(each => (each.path.char_count(), each.path.count(`\`)))
    else panic("the paste itself is likely")
  lasting = Set.of(clues(barest).map(((clue, _)) => clue.doubt))

  var screened = List<Reading>()
  for reading in readings {
    all = clues(reading)
    real = Set.of(all.filter(((clue, _)) => @confirmed.has(clue)).map(((clue, _)) => clue.doubt))
    open = all.filter(((clue, _)) => not lasting.has(clue.doubt) and not real.has(clue.doubt))
    @sought.extend(open.map(((clue, _)) => clue))

    // It needs a real name for each kind, so it's spent once it has passed all those of any kind.
    last_tails = Map.of_pairs(open.map(((clue, tail)) => (clue.doubt, tail)))
    screened.push(reading.scouting(last_tails.values().max()))
  }

  screened
}

// Each comes with the number of bytes that follow its name.
fn clues(reading: Reading) -> List<(Clue, Size)> {
  unlikely = unlikely_names(reading)
  var found = List<(Clue, Size)>()
  for part in parts_of(reading.path) {
    tail = reading.path.size - part.start - part.name.size
    for doubt in doubts_about(part.name) {
      applies = match doubt {
        :wrapped(wrapping) => part.start == 0 or not wrapping.is_in_front
        :unlikely_backslash => unlikely.has(part.name)
      }

      if applies {
        found.push((Clue { doubt, key: names.key(part.name) }, tail))
      }
    }
  }

  found
}

// Returns the names that only come of taking backslashes the less likely way, if this reading did.
fn unlikely_names(reading: Reading) -> Set<Text> {
  change = reading.corrections.first_where(each => each.reasons is [:shell_escapes | :slashes])
    else return Set()
  before = change.removed
  match (backslashes.meaning(before), change.reasons[0]) {
    (:likely_escapes, :slashes) =>
      Set.of(before.split('\\').list()[1..].map(part => Text(part.cut('/').0)))
    (:likely_slashes, :shell_escapes) => {
      joined = names_in(before).filter(name => name.find_last('\\') is some(at) and at > 0)
      Set.of(joined.map(name => name.replace(`\`, "")))
    }
    else => Set()
  }
}

// Those that a name could raise, or settle if it's real
fn doubts_about(name: Str) -> List<Doubt> {
  Wrapping.all.filter(wrapping => wrapping.is_in(name)).map(wrapping => Doubt.wrapped(wrapping))
    + [Doubt.unlikely_backslash]
}

// Notes that a pasted name led to a real one, which is a spelling of it or is near it.
pub fn Sightings.note(edit self, pasted: Str, real: Str, cost: Int) {
  if @sought.is_empty() { return }

  for clue in clues_between(pasted, real) {
    if @sought.has(clue) { @costs[clue] = min(@costs.get(clue) else cost, cost) }
  }
}

// What the real name bears out about the pasted one
fn clues_between(pasted: Str, real: Str) -> List<Clue> {
  doubts_about(real).map(doubt => Clue { doubt, key: names.key(pasted) })
}

// Returns what a new search should start with, or none if no real name calls for one. Those that
// cost too much to be shown don't count, since whether they're seen depends on the search's order.
pub fn Sightings.revised(self, best: Int?) -> Sightings? {
  seen = @costs.keys().filter(clue => ranking.is_within_margin(@costs[clue], best))
  if seen.is_empty() { none } else { Sightings { confirmed: @confirmed.union(Set.of(seen)) } }
}
