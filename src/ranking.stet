// Decides which endings to show, in what order, and what they add up to. The terms that its
// claims use are defined in ranking_terms.stet.
part ranking_terms

import ./brackets
import ./disk { Item, Stop }
import ./ending { Ending, Place, hides_contents, place_of, trouble }

// A runner-up is shown if it costs no more than this above the best candidate.
pub const margin = 2

// A report lists no more existing paths than this, unless the paste itself is one.
pub const max_candidates = 10_000

pub table Verdict | exit_code: u8 {
  opens           | 0
  corrected       | 1
  blocked         | 3
  stuck           | 4
  missing         | 5
  unsure          | 6
  guessed         | 7
}

// A place that the search couldn't look into. Anything in it would cost at least this much. With no
// cost, it's only listed if no candidate or obstacle is ranked.
pub data Unsearched { cost: Int?, stop: Stop }

pub fn Unsearched.costs_more_than(self, cost: Int) -> Bool {
  if @cost is some(least) { least > cost } else { true }
}

pub data Answer {
  verdict: Verdict,
  ranked: List<Ending>,    // best first
  pasted_stop: Ending?,    // where the uncorrected path stops, unless that's in `ranked`
  unsearched: List<Stop>,  // the places that could hold something as good as the best
}

// Candidates and obstacles are ranked together, so a near miss can't hide a folder that refused the
// right path. Dead ends are shown only if there's nothing else.
pub fn judge(endings: [Ending], unsearched: [Unsearched]) -> Answer {
  // If what was pasted exists, or meets an obstacle, nothing that was corrected comes before it.
  claim every ending in endings {
    if ending.reading.corrections.is_empty() and not ending.is_dead_end() {
      result.ranked.has(ending) and result.ranked[0].reading.corrections.is_empty()
    }
  }

  claim if any ending in endings { ending.reading.corrections.is_empty() } { keeps_pasted(result) }

  // Every candidate that no other beats is shown.
  claim every ending in endings {
    if is_best(ending, endings) { result.ranked.has(ending) }
  }

  // So is every file that costs at most 2 more, by that path or a cheaper one.
  claim shows_runners_up(result.ranked, endings)

  // Nothing is made up, and the cheaper comes first.
  claim every shown in result.ranked { endings.has(shown) }
  claim if result.pasted_stop is some(shown) { endings.has(shown) }
  claim is_by_cost(result.ranked)

  // Nobody is told that a file is missing if it was found, or if anything on the way was refused.
  claim if result.verdict == :missing {
    unsearched.is_empty()
      and every ending in endings { not ending.is_candidate() and not is_refused(ending) }
  }

  // Nor if the system failed on the way, or the path was too long to ask about.
  claim every ending in endings {
    if ending.outcome is :stops(:failed(_, _) | :too_long(_)) { result.verdict != :missing }
  }

  // Every refusal is named, however it was reached, unless something likelier heads the answer.
  claim every ending in endings {
    if ending.outcome is :stops(stop) and trouble(stop) == :blocked {
      names_refusal(result, stop) or is_outranked(ending.reading.cost, result)
    }
  }

  claim every place in unsearched {
    if trouble(place.stop) == :blocked {
      names_refusal(result, place.stop) or is_place_outranked(place, result)
    }
  }

  // An obstacle is ranked unless a likelier reading got further, or something likelier comes first.
  claim every shown in result.ranked {
    if is_obstacle(shown) { not is_overtaken(shown, endings) }
  }

  claim every ending in endings {
    if is_obstacle(ending) and not is_overtaken(ending, endings) {
      result.ranked.has(ending) or is_outranked(ending.reading.cost, result)
    }
  }

  // Nobody is sent to look in a folder that the path got beyond, or that's one guess among several.
  claim every shown in result.ranked {
    if shown.is_dead_end() { is_where_progress_ends(shown, endings) }
  }

  // The verdict is the first result's: it only says that a path opens if it did, and it says that
  // it's a guess just if it is one.
  claim verdict_fits(result)

  // Nobody is sent to clear an obstacle when a path that's at least as likely opens.
  claim every ending in endings {
    if ending.outcome is :opens(_) and not is_outranked(ending.reading.cost, result) {
      if ending.reading.corrections.is_empty() {
        result.verdict == :opens
      } else if ending.reading.guess_count() == 0 {
        result.verdict == :corrected
      } else {
        result.verdict is :corrected | :guessed
      }
    }
  }

  furthest = furthest_dead_ends(endings)
  progress = progress_of(endings)
  leads = ranked_leads(endings, progress)
  places = unsearched + sidetracks(endings, progress)

  best = leads.first() else return Answer {
    verdict: if places.is_empty() { :missing } else { :unsure },
    ranked: furthest,
    pasted_stop: pasted_stop(endings, furthest),
    unsearched: worth_listing(places, none),
  }

  Answer {
    verdict: verdict_of(best),
    ranked: leads,
    pasted_stop: pasted_stop(endings, leads),
    unsearched: worth_listing(places, best.cost()),
  }
}

fn ranked_leads(endings: [Ending], progress: Progress) -> List<Ending> {
  claim every shown in result { endings.has(shown) and not shown.is_dead_end() }
  claim every shown in result { is_lead(shown, progress) }
  claim is_by_cost(result) and opening_wins_tie(result)
  claim every ending in endings {
    if is_best(ending, endings) { result.has(ending) }
  }

  claim shows_runners_up(result, endings)
  claim every ending in endings {
    if is_lead(ending, progress) {
      result.size > 0 and (result.has(ending) or result[0].reading.cost < ending.reading.cost)
    }
  }

  shortlist(endings.filter(ending => is_lead(ending, progress)))
}

fn sidetracks(endings: [Ending], progress: Progress) -> List<Unsearched> {
  claim every ending in endings {
    if ending.outcome is :stops(stop) and hides_contents(stop) {
      is_lead(ending, progress) or result.has(Unsearched { cost: ending.reading.cost, stop })
    }
  }

  endings.filter(ending => is_sidetrack(ending, progress)).filter_map(as_unsearched)
}

fn is_lead(ending: Ending, progress: Progress) -> Bool {
  not ending.is_dead_end() and not is_sidetrack(ending, progress)
}

// An obstacle isn't what stops the path if a likelier reading got further without meeting it.
fn is_sidetrack(ending: Ending, progress: Progress) -> Bool {
  if ending.is_candidate() or ending.is_dead_end() { return false }

  progress.any((reached, cost) => cost < ending.cost() and reached < distance(ending))
}

// The cost of the cheapest dead end at each distance
type Progress = Map<Distance, Int>

fn progress_of(endings: [Ending]) -> Progress {
  claim is_progress_of(result, endings)

  var progress = Map<Distance, Int>()
  for ending in endings {
    if not ending.is_dead_end() { continue }
    reached = distance(ending)
    progress[reached] = min(progress.get(reached) else ending.cost(), ending.cost())
  }

  progress
}

fn as_unsearched(ending: Ending) -> Unsearched? {
  :stops(stop) = ending.outcome else return none
  if hides_contents(stop) { Unsearched { cost: ending.cost(), stop } } else { none }
}

// Returns one stop for each place that could hold something as good as the first in the ranking.
fn worth_listing(places: [Unsearched], first_cost: Int?) -> List<Stop> {
  claim if first_cost is none { result.is_empty() == places.is_empty() }
  claim every place in places {
    if trouble(place.stop) == :blocked {
      lists_refusal(result, place.stop)
        or (first_cost is some(cost) and place.costs_more_than(cost))
    }
  }

  promising = places.filter(place => not (first_cost is some(cost) and place.costs_more_than(cost)))
  distinct_stops(promising)
}

fn distinct_stops(places: [Unsearched]) -> List<Stop> {
  claim result.is_empty() == places.is_empty()
  claim every place in places {
    if trouble(place.stop) == :blocked { lists_refusal(result, place.stop) }
  }

  var by_place = Map<Place, Stop>()
  for at, place in places {
    invariant by_place.is_empty() == (at == 0)
    invariant every done in places[..at] {
      if trouble(done.stop) == :blocked {
        by_place.get(:obstacle(:blocked, done.stop.place())) is some(stop)
          and is_same_refusal(stop, done.stop)
      }
    }

    by_place[place_of(place.stop)] = place.stop
  }

  by_place.values()
}

fn pasted_stop(endings: [Ending], ranked: [Ending]) -> Ending? {
  if ranked.any(ending => ending.cost() == 0) { return none }

  endings.first_where(ending => ending.cost() == 0)
}

fn shortlist(leads: [Ending]) -> List<Ending> {
  claim every shown in result { leads.has(shown) }
  claim is_by_cost(result) and opening_wins_tie(result)
  claim every lead in leads {
    if lead.reading.cost == 0 or is_best(lead, leads) { result.has(lead) }
  }

  claim every lead in leads {
    if is_close(lead, leads) { covers(result, lead) }
  }

  claim result.is_empty() == leads.is_empty()
  claim every lead in leads {
    result.has(lead) or result[0].reading.cost < lead.reading.cost
  }

  best = leads.filter(ending => ending.is_candidate()).map(ending => ending.cost()).min()
  kept = without_detours(leads.filter(ending => is_within_margin(ending.cost(), best)))
  prove if leads.min_by(lead => lead.reading.cost) is some(cheapest) { kept.has(cheapest) }
  in_order(kept)
}

// Whether something that costs this much is worth showing beside the best candidate.
pub fn is_within_margin(cost: Int, best: Int?) -> Bool {
  if best is some(least) { cost - margin <= least } else { true }
}

// Leaves out each ending that a cheaper one has reached the same place as.
fn without_detours(endings: [Ending]) -> List<Ending> {
  claim every kept in result { endings.has(kept) }
  claim every ending in endings {
    result.has(ending) or any other in endings {
      other.reading.cost < ending.reading.cost and other.is_candidate() == ending.is_candidate()
    }
  }

  claim every ending in endings { covers(result, ending) }

  var cheapest = Map<Place, Int>()
  for at, ending in endings {
    invariant every place, cost in cheapest {
      any other in endings { other.reading.cost == cost and other.place() == place }
    }

    invariant every done in endings[..at] {
      cheapest.get(done.place()) is some(cost) and cost <= done.reading.cost
    }

    place = ending.place()
    cheapest[place] = min(cheapest.get(place) else ending.cost(), ending.cost())
  }

  endings.filter(ending => cheapest.get(ending.place()) == ending.cost())
}

// Among equals, those that open come first, with any guesses last. Otherwise they go by path.
fn in_order(endings: [Ending]) -> List<Ending> {
  claim is_permutation(result, endings)
  claim is_by_cost(result) and opening_wins_tie(result)

  endings.sorted_by(ending => (ending.cost(), place_in_tie(ending), ending.reading.path))
}

fn place_in_tie(ending: Ending) -> Int {
  if ending.outcome is not :opens(_) { 2 } else if ending.reading.guess_count() > 0 { 1 } else { 0 }
}

fn verdict_of(best: Ending) -> Verdict {
  match best.outcome {
    :opens(_) if best.reading.corrections.is_empty() => :opens
    :opens(_) => if best.reading.guess_count() == 0 { :corrected } else { :guessed }
    :exists(_, stop) | :stops(stop) => if trouble(stop) == :blocked { :blocked } else { :stuck }
  }
}

fn furthest_dead_ends(endings: [Ending]) -> List<Ending> {
  claim every shown in result { endings.has(shown) and shown.is_dead_end() }
  claim every shown in result { is_where_progress_ends(shown, endings) }
  claim is_by_cost(result)

  dead_ends = endings.filter(ending => ending.is_dead_end())
  furthest = with_least_shortfall(dead_ends)

  // If several guesses get equally far, as in a folder for each employee, none is likely.
  is_ambiguous = furthest.any(shown => {
    shown.reading.guess_count() > 0 and dead_ends.any(other => {
      distance(other) == distance(shown) and other.last_reached() != shown.last_reached()
    })
  })

  if not is_ambiguous { return furthest }

  with_least_shortfall(dead_ends.filter(ending => ending.reading.guess_count() == 0))
}

fn with_least_shortfall(dead_ends: [Ending]) -> List<Ending> {
  claim every shown in result { dead_ends.has(shown) }
  claim every shown in result {
    every other in dead_ends { distance(shown) <= distance(other) }
  }

  claim is_by_cost(result)

  least = dead_ends.map(shortfall).min()
  in_order(dead_ends.filter(ending => shortfall(ending) == least))
}

// Of two that got as far, the one with less text left over has been cleaned up better, so that the
// missing name is shown without its quotes or escapes. A stray bracket counts as a whole pair, so
// that nothing is gained by taking half of the name's own.
fn shortfall(ending: Ending) -> (Distance, Int, Int, Int, Int) {
  strays = brackets.strays(ending.unread).size
  left_over = ending.unread.size + strays
  (distance(ending), left_over, strays, ending.unread.cut('/').0.size, ending.cost())
}

// Lower is further: more of the pasted names were found, or as many with fewer guesses.
pub type Distance = (Int, Int)

pub fn distance(ending: Ending) -> Distance { (-ending.matched, ending.reading.guess_count()) }

// Whether the verdict on these endings would be that the path wasn't found.
pub fn leads_nowhere(endings: [Ending]) -> Bool {
  claim result == every ending in endings {
    ending.is_dead_end() or (is_obstacle(ending) and is_overtaken(ending, endings))
  }

  progress = progress_of(endings)
  not endings.any(ending => is_lead(ending, progress))
}

// The refusal is the one that would have ranked first, if any.
pub data TooMany { refusal: Stop? }

// Fails if this many candidates are too many to show.
pub fn check_count(answer: Answer, count: Int, limit: Int) {
  claim fails == (count > limit and not exists_as_pasted(answer))

  if count <= limit { return }
  first = answer.ranked.first() else fail TooMany { refusal: none }
  if first.is_candidate() and first.reading.corrections.is_empty() { return }
  fail TooMany {
    refusal: if first.outcome is :stops(stop) and trouble(stop) == :blocked { stop } else { none },
  }
}
