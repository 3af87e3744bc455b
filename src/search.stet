// Runs a search: it works out the readings of a paste, has them walked in rounds that allow more
// and more guessing, and returns the ranking's answer.
import ./beginnings
import ./cleanup
import ./disk
import ./moves
import ./ranking { Answer }
import ./scouts { Start }
import ./tree { Tree }
import ./walk { Leeway }
import ./walker { Walker }

// What's tried, besides levels, if the path leads nowhere without a guess
pub type Fallback = near_names | moved_files

// Fails with TooMany if more than `limit` existing paths would be ranked.
pub fn investigate(
  tree: Tree,
  pasted: Str,
  limit: Size = ranking.max_candidates,
  fallback: Fallback = :near_names,
) -> Answer {
  claim if succeeds {
    // Every reading in the answer starts from what was pasted.
    (every shown in result.ranked { shown.reading.pasted == pasted })
      and if result.pasted_stop is some(shown) { shown.reading.pasted == pasted }
  }

  // Whatever is on the disk, the paste is walked just as it is, and the answer says how that ended.
  claim if succeeds {
    ranking.keeps_pasted(result) and ranking.verdict_fits(result)
  }

  // Nothing is done to the answer after it's judged, so all of the ranking's claims hold of it.
  claim if succeeds {
    last ranking.judge returned judged and identical(result, judged)
  }

  // The limit is kept, except that a path that exists as it was pasted is never refused.
  claim if succeeds {
    ranking.candidate_count(result) <= limit or ranking.exists_as_pasted(result)
  }

  claim if fails {
    last ranking.judge returned judged
      and ranking.keeps_pasted(judged)
      and not ranking.exists_as_pasted(judged)
  }

  var walker = Walker.new(tree, pasted)
  plan = run(edit walker, fallback)
  if walker.has_ties { follow_ties(edit walker, plan, limit) }

  // This is the walker's last use, so its memory is freed before the ranking takes more.
  answer = ranking.judge(walker.findings.endings.values(), walker.findings.unsearched.values())
  ranking.check_count(answer, answer.ranked.count(ending => ending.is_candidate()), limit)
  answer
}

// What a search tried, so that its ties can be walked in the same way
pub type Plan {
  starts: List<Start>,
  plain: List<Start>,   // those that have no guess
  fallback: Fallback?,  // none if the path is found, blocked or stuck without a guess
}

spec fn all_start_from(starts: [Start], pasted: Str) -> Bool {
  every start in starts { start.reading.pasted == pasted }
}

spec fn Plan.is_for(self, pasted: Str) -> Bool {
  all_start_from(@starts, pasted) and all_start_from(@plain, pasted)
}

// Walks every reading, and starts again whenever the scouts find that more should be believed.
pub fn run(edit walker: Walker, fallback: Fallback) -> Plan {
  proved require walker.is_new()
  claim walker.findings.pasted == old walker.findings.pasted and walker.has_uncorrected()
  claim result.is_for(walker.findings.pasted)

  loop {
    invariant walker.is_new() and walker.findings.pasted == old walker.findings.pasted

    // The plain ones go first, so that no guess can cut their search short, however much they cost.
    starts = starting_readings(edit walker)
    plain = starts.filter(start => start.reading.guess_count() == 0)
    start_each(edit walker, plain, Leeway.fixed())
    if walker.restart_for_scouts() { continue }

    needs_guess = walker.findings.lead_nowhere()
    plan = Plan { starts, plain, fallback: if needs_guess { fallback } else { none } }
    walk_guesses(edit walker, plan)
    if not walker.restart_for_scouts() { return plan }
  }
}

// Returns the readings that walks start from, cheapest first.
fn starting_readings(edit walker: Walker) -> List<Start> {
  claim all_start_from(result, walker.findings.pasted)
  claim result.size > 0 and result[0].reading.cost == 0

  cleaned = walker.scouts.assign_roles(cleanup.readings(walker.findings.pasted))
  shorter = beginnings.left_out(cleaned, walker.tree, edit walker.listings)
  (cleaned + shorter).sorted_by(start => start.reading.cost)
}

fn walk_guesses(edit walker: Walker, plan: Plan) {
  proved require plan.is_for(walker.findings.pasted)
  claim walker.follows(old walker)

  match plan.fallback {
    some(:near_names) => start_each(edit walker, plan.plain, Leeway.near_name())
    some(:moved_files) => moves.search_whole_tree(edit walker, plan.plain)
    none => {}
  }

  guessed = plan.starts.filter(start => start.reading.guess_count() > 0)
  start_each(edit walker, guessed, Leeway.fixed())

  // Guessing a level lists many folders, and a candidate from an earlier round usually rules it
  // out. No level is guessed in a path that's too long to open.
  short = plan.starts.filter(start => start.reading.path.size <= disk.max_path_bytes)
  start_each(edit walker, short, Leeway.any_level())
}

// Where ties met, only the first went on. Once it's known which candidates will be shown, their
// ties can be counted, and walked if they aren't too many.
fn follow_ties(edit walker: Walker, plan: Plan, limit: Size) {
  proved require walker.has_uncorrected(), plan.is_for(walker.findings.pasted)
  claim walker.follows(old walker)
  claim if fails {
    last ranking.judge returned judged
      and ranking.keeps_pasted(judged)
      and not ranking.exists_as_pasted(judged)
  }

  answer = ranking.judge(walker.findings.endings.values(), walker.findings.unsearched.values())
  candidates = answer.ranked.filter(ending => ending.is_candidate())
  walker.routes.narrow(candidates)
  count = walker.routes.path_count(limit + 1)
  ranking.check_count(answer, count, limit)

  // A count that's over the limit stopped early.
  if count > min(candidates.size, limit) {
    walker.repeats_ties = true
    start_each(edit walker, plan.plain, Leeway.fixed())
    walk_guesses(edit walker, plan)
  }
}

fn start_each(edit walker: Walker, starts: [Start], leeway: Leeway) {
  proved require not leeway.is_unconfirmed, all_start_from(starts, walker.findings.pasted)
  claim walker.follows(old walker)
  claim if (old walker).is_new() and starts.size > 0 and starts[0].reading.cost == 0 {
    walker.has_uncorrected()
  }

  for at, start in starts {
    invariant if (old walker).is_new() and starts.size > 0 and starts[0].reading.cost == 0 {
      if at == 0 { walker.is_new() } else { walker.has_uncorrected() }
    }

    walker.start(start, leeway)
  }
}
