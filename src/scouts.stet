// Decides which readings to believe, when some of them have wrapping left on.
//
// Take the paste Plans/New%20Hires/f. The reading that leaves %20 on is cheaper than the one that
// decodes it. If it were believed, it could drop New%20Hires as an added level without ever reading
// that name, and Plans/f would beat New Hires/f. But a folder may really be called New%20Hires, so
// the reading can't be thrown away either.
//
// So there's a *doubt* about it, which is its percent escape. The doubt and the name that raises it
// are a *clue*. The reading is walked as a *scout*, which adds nothing to the ranking, and only
// looks for a real name that bears out the clue. If it finds one, the clue is confirmed, and the
// search starts again with that reading believed.
import ./backslashes
import ./cleanup { Wrapping }
import ./names
import ./path_parts { names_in, parts_of }
import ./ranking
import ./reading { Reading }

// A reading that walks start from
pub data Start { reading: Reading, role: Role }

pub type Role =
  | believed
  | scout(tail: Size)  // This many bytes of the path follow the last name that's worth looking for.

pub fn Role.is_scout(self) -> Bool { self is :scout(_) }

// Whether the ranking is told where this reading ends. The uncorrected paste is always answered
// for, so it's ranked even if it's a scout.
pub fn Role.is_ranked(self, reading: Reading) -> Bool { not @is_scout() or reading.cost == 0 }

// Whether a walk with this much of its path unread has nothing left to look for.
pub fn Role.is_spent(self, reading: Reading, unread: Str) -> Bool {
  not @is_ranked(reading) and self is :scout(tail) and unread.size <= tail
}

data Clue { doubt: Doubt, key: Text }  // The key is the pasted name's.

type Doubt =
  | wrapped(Wrapping)
  // The name only comes of taking a backslash the less likely way, as dept#Old does from
  // dept\#Old. Nothing in the name shows that, but it could be left out unread just the same.
  | unlikely_backslash

pub type Scouts {
  confirmed: Set<Clue> = Set(),  // before this search started
  sought: Set<Clue> = Set(),     // by this search's scouts
  seen: Map<Clue, Int> = Map(),  // those that it has borne out, and the least that each cost
}

// The names in the tree's own paths are real, and a beginning can take them without a walk.
pub fn Scouts.new(tree_paths: [Text]) -> Scouts {
  own = tree_paths.flat_map(path => names_in(path))
  Scouts { confirmed: Set.of(own.flat_map(name => clues_between(name, name))) }
}

// Makes a scout of each reading that can't be believed yet.
pub fn Scouts.assign_roles(edit self, readings: [Reading]) -> List<Start> {
  claim result.size == readings.size
  claim every at in 0..readings.size {
    result[at].reading.pasted == readings[at].pasted
      and result[at].reading.cost == readings[at].cost
  }

  // What no cleanup takes off isn't wrapping. So one reading at least is always believed.
  likely = readings.filter(reading => unlikely_names(reading).is_empty())
  barest = likely.min_by(each => (each.path.char_count(), each.path.count(`\`)))
    else panic("the paste itself is likely")
  lasting = Set.of(clues(barest).map(((clue, _)) => clue.doubt))

  var starts = List<Start>()
  for reading in readings {
    all = clues(reading)
    real = Set.of(all.filter(((clue, _)) => @confirmed.has(clue)).map(((clue, _)) => clue.doubt))
    open = all.filter(((clue, _)) => not lasting.has(clue.doubt) and not real.has(clue.doubt))
    @sought.extend(open.map(((clue, _)) => clue))

    // It needs a real name for each kind, so it's spent once it has passed all those of any kind.
    last_tails = Map.of_pairs(open.map(((clue, tail)) => (clue.doubt, tail)))
    role: Role = if last_tails.values().max() is some(tail) { :scout(tail) } else { :believed }
    starts.push(Start { reading, role })
  }

  starts
}

// Each comes with the number of bytes that follow its name.
fn clues(reading: Reading) -> List<(Clue, Size)> {
  unlikely = unlikely_names(reading)
  var found = List<(Clue, Size)>()
  for part in parts_of(reading.path) {
    tail = reading.path.size - part.start - part.name.size
    for doubt in doubts_about(part.name) {
      applies = match doubt {
        :wrapped(wrapping) => part.start == 0 or not wrapping.is_in_front
        :unlikely_backslash => unlikely.has(part.name)
      }

      if applies {
        found.push((Clue { doubt, key: names.key(part.name) }, tail))
      }
    }
  }

  found
}

// Returns the names that only come of taking backslashes the less likely way, if this reading did.
fn unlikely_names(reading: Reading) -> Set<Text> {
  change = reading.corrections.first_where(each => each.reasons is [:shell_escapes | :slashes])
    else return Set()
  before = change.removed
  match (backslashes.meaning(before), change.reasons[0]) {
    (:likely_escapes, :slashes) =>
      Set.of(before.split('\\').list()[1..].map(part => Text(part.cut('/').0)))
    (:likely_slashes, :shell_escapes) => {
      joined = names_in(before).filter(name => name.find_last('\\') is some(at) and at > 0)
      Set.of(joined.map(name => name.replace(`\`, "")))
    }
    else => Set()
  }
}

// Those that a name could raise, or settle if it's real
fn doubts_about(name: Str) -> List<Doubt> {
  Wrapping.all.filter(wrapping => wrapping.is_in(name)).map(wrapping => Doubt.wrapped(wrapping))
    + [Doubt.unlikely_backslash]
}

// Notes that a pasted name led to a real one, which is a spelling of it or is near it.
pub fn Scouts.note_real_name(edit self, pasted: Str, real: Str, cost: Int) {
  if @sought.is_empty() { return }

  for clue in clues_between(pasted, real) {
    if @sought.has(clue) { @seen[clue] = min(@seen.get(clue) else cost, cost) }
  }
}

// What the real name bears out about the pasted one
fn clues_between(pasted: Str, real: Str) -> List<Clue> {
  doubts_about(real).map(doubt => Clue { doubt, key: names.key(pasted) })
}

// Returns what a new search should start with, or none if no real name calls for one. Those that
// cost too much to be shown don't count, since whether they're seen depends on the search's order.
pub fn Scouts.revised(self, best: Int?) -> Scouts? {
  borne_out = @seen.keys().filter(clue => ranking.is_within_margin(@seen[clue], best))
  if borne_out.is_empty() {
    none
  } else {
    Scouts { confirmed: @confirmed.union(Set.of(borne_out)) }
  }
}
