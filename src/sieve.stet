// Every reading can guess its way into each of thousands of folders. This picks out the few of
// those endings that can affect the answer, so that the rest needn't be kept.
import ./ending { Ending, Place }
import ./ranking { Distance, distance }

pub type Sieve {
  folders: Map<(Distance, Int), List<Text>> = Map(),  // of dead ends, by distance and cost
  costs: Map<(Distance, Place), Int> = Map(),         // of the cheapest way to each obstacle
}

pub fn Sieve.new() -> Sieve { Sieve {} }

// Returns whether the ending could change the answer, given those that were admitted before it.
pub fn Sieve.admit(edit self, ending: Ending) -> Bool {
  claim if ending.is_candidate() or ending.reading.corrections.is_empty() { result }

  if ending.is_candidate() or ending.reading.guess_count() == 0 { return true }

  // Two folders are enough to tell that neither is likely.
  if ending.last_reached() is some(folder) {
    edit known = @folders.get_or_insert((distance(ending), ending.cost()), [])
    if known.size < 2 { known.push_unique(Text(folder)) }
    return known.has(folder)
  }

  edit cheapest = @costs.get_or_insert((distance(ending), ending.place()), ending.cost())
  cheapest = min(cheapest, ending.cost())
  cheapest == ending.cost()
}
