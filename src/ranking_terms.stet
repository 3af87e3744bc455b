// The terms that the ranking's claims are stated in. Some look like its code, but they're kept
// apart from it on purpose, so that one slip can't change both.
part of ranking

// The uncorrected path ranks first, or else it leads nowhere and the answer says where it stops.
pub spec fn keeps_pasted(answer: Answer) -> Bool {
  if answer.pasted_stop is some(pasted) {
    pasted.reading.corrections.is_empty() and pasted.is_dead_end()
  } else {
    answer.ranked.first() is some(first) and first.reading.corrections.is_empty()
  }
}

// The verdict says what became of the first in the ranking.
pub spec fn verdict_fits(answer: Answer) -> Bool {
  not_found: Verdict = if answer.unsearched.is_empty() { :missing } else { :unsure }
  first = answer.ranked.first() else return answer.verdict == not_found
  match answer.verdict {
    :opens => first.outcome is :opens(_) and first.reading.corrections.is_empty()
    :corrected => first.outcome is :opens(_)
      and not first.reading.corrections.is_empty()
      and first.reading.guess_count() == 0
    :guessed => first.outcome is :opens(_) and first.reading.guess_count() > 0
    :blocked => is_refused(first)
    :stuck => first.outcome is not :opens(_) and not is_refused(first) and not first.is_dead_end()
    :missing | :unsure => answer.verdict == not_found
      and every shown in answer.ranked { shown.is_dead_end() }
  }
}

pub spec fn candidate_count(answer: Answer) -> Int {
  answer.ranked.count(shown => shown.outcome is not :stops(_))
}

pub spec fn exists_as_pasted(answer: Answer) -> Bool {
  answer.ranked.first() is some(first)
    and first.reading.corrections.is_empty()
    and first.outcome is not :stops(_)
}

// Whether the answer begins with a candidate or an obstacle that costs less than this.
pub spec fn is_outranked(cost: Int, answer: Answer) -> Bool {
  answer.ranked.first() is some(first) and not first.is_dead_end() and first.reading.cost < cost
}

spec fn is_place_outranked(place: Unsearched, answer: Answer) -> Bool {
  if place.cost is some(cost) {
    is_outranked(cost, answer)
  } else {
    answer.ranked.first() is some(first) and not first.is_dead_end()
  }
}

spec fn is_obstacle(ending: Ending) -> Bool {
  ending.outcome is :stops(_) and not ending.is_dead_end()
}

spec fn is_overtaken(obstacle: Ending, endings: [Ending]) -> Bool {
  any other in endings {
    other.is_dead_end()
      and other.reading.cost < obstacle.reading.cost
      and distance(other) < distance(obstacle)
  }
}

spec fn is_where_progress_ends(shown: Ending, endings: [Ending]) -> Bool {
  every other in endings {
    if other.is_dead_end() and other.reading.guess_count() == 0 {
      other.matched <= shown.matched
    } else if other.is_dead_end() and distance(other) == distance(shown) {
      other.last_reached() == shown.last_reached()
    }
  }
}

spec fn is_best(ending: Ending, endings: [Ending]) -> Bool {
  ending.outcome is not :stops(_) and every other in endings {
    other.outcome is :stops(_) or ending.reading.cost <= other.reading.cost
  }
}

spec fn shows_runners_up(ranked: [Ending], endings: [Ending]) -> Bool {
  opaque
  every ending in endings {
    if ending.outcome is :opens(item) | :exists(item, _) and is_close(ending, endings) {
      any shown in ranked {
        reaches(shown, item) and shown.reading.cost <= ending.reading.cost
      }
    }
  }
}

spec fn is_close(ending: Ending, endings: [Ending]) -> Bool {
  every other in endings {
    other.outcome is :stops(_) or ending.reading.cost <= other.reading.cost + 2
  }
}

spec fn reaches(ending: Ending, file: Item) -> Bool {
  ending.outcome is :opens(item) | :exists(item, _)
    and item.device == file.device
    and item.inode == file.inode
}

spec fn names_refusal(answer: Answer, refusal: Stop) -> Bool {
  lists_refusal(answer.unsearched, refusal) or any shown in answer.ranked {
    shown.outcome is :stops(stop) and is_same_refusal(stop, refusal)
  }
}

spec fn lists_refusal(stops: [Stop], refusal: Stop) -> Bool {
  opaque
  any stop in stops { is_same_refusal(stop, refusal) }
}

spec fn is_same_refusal(stop: Stop, refusal: Stop) -> Bool {
  trouble(stop) == :blocked and stop.place() == refusal.place()
}

spec fn is_by_cost(endings: [Ending]) -> Bool {
  every later in 0..endings.size {
    every earlier in 0..later { endings[earlier].reading.cost <= endings[later].reading.cost }
  }
}

// If one that opens is as cheap as the first, then the first opens, and only by a guess if it does.
spec fn opening_wins_tie(endings: [Ending]) -> Bool {
  every ending in endings {
    if ending.outcome is :opens(_) and ending.reading.cost <= endings[0].reading.cost {
      endings[0].outcome is :opens(_)
        and (endings[0].reading.guess_count() == 0 or ending.reading.guess_count() > 0)
    }
  }
}

spec fn is_refused(ending: Ending) -> Bool {
  ending.outcome is :stops(stop) | :exists(_, stop) and trouble(stop) == :blocked
}

spec fn is_progress_of(progress: Progress, endings: [Ending]) -> Bool {
  (every reached, cost in progress {
    any ending in endings {
      ending.is_dead_end() and distance(ending) == reached and ending.reading.cost == cost
    }
  })
    and every ending in endings {
      if ending.is_dead_end() {
        progress.get(distance(ending)) is some(cost) and cost <= ending.reading.cost
      }
    }
}

// Whether one of those that are kept has the same place, and costs no more.
spec fn covers(kept: [Ending], ending: Ending) -> Bool {
  any other in kept {
    other.place() == ending.place() and other.reading.cost <= ending.reading.cost
  }
}
