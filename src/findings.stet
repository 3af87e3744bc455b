// Keeps what a search has met, for the ranking to judge.
import ./disk { Stop }
import ./ending { Ending, Place, hides_contents, place_of }
import ./ranking { Unsearched }
import ./sieve { Sieve }

pub type Findings {
  pub readonly pasted: Text,
  pub readonly best: Int? = none,  // the cost of the best candidate so far
  pub readonly endings: Map<Text, Ending> = Map(),  // the cheapest that was admitted, for each path
  pub readonly unsearched: Map<Place, Unsearched> = Map(),  // the cheapest for each place
  sieve: Sieve = Sieve.new(),
}
  claim every _, ending in @endings { ending.reading.pasted == @pasted }

pub spec fn Findings.has_uncorrected(self) -> Bool {
  @endings.get(@pasted) is some(ending) and ending.reading.cost == 0
}

// No later walk can displace the uncorrected one.
pub spec fn Findings.follows(self, earlier: Findings) -> Bool {
  @pasted == earlier.pasted and (@has_uncorrected() or not earlier.has_uncorrected())
}

pub fn Findings.new(pasted: Str) -> Findings { Findings { pasted } }

// Whether a candidate that costs this much could be shown, given the best so far.
pub fn Findings.has_room_for(self, cost: Int) -> Bool { ranking.is_within_margin(cost, @best) }

pub fn Findings.add(edit self, take ending: Ending) {
  proved require ending.reading.pasted == @pasted
  claim @follows(old self)
  claim if old ending.reading.cost == 0 { @has_uncorrected() }

  if ending.is_candidate() { @best = min(@best else ending.cost(), ending.cost()) }

  if @endings.get(ending.reading.path) is some(known) and not is_likelier(ending, known) {
    // A folder that answered before can fail or refuse now, and then its guesses weren't tried.
    if ending.outcome is :stops(stop) and ending.place() != known.place() {
      @note_unsearched(ending.cost(), stop)
    }

    return
  }

  if @sieve.admit(ending) {
    path = copy ending.reading.path
    @endings[path] = ending
  }
}

// Of two equally cheap ways to one path, the one without a guess gives the verdict.
fn is_likelier(ending: Ending, known: Ending) -> Bool {
  if ending.cost() != known.cost() { return ending.cost() < known.cost() }

  known.reading.guess_count() > 0 and ending.reading.guess_count() == 0
}

// Notes where the search was stopped, if something could be hidden behind that.
pub fn Findings.note_unsearched(edit self, cost: Int?, stop: Stop) {
  if not hides_contents(stop) { return }

  place = place_of(stop)
  is_cheapest = match @unsearched.get(place) {
    some(known) => cost is some(least) and known.costs_more_than(least)
    none => true
  }

  if is_cheapest { @unsearched[place] = Unsearched { cost, stop } }
}

// Whether the path is neither found, blocked nor stuck so far.
pub fn Findings.lead_nowhere(self) -> Bool { ranking.leads_nowhere(@endings.values()) }
