// Helpers that sum up a search's answer in one line, for the tree at /share.
import ./ending { Ending }
import ./ranking { Answer }
import ./search { investigate }
import ./tree { Tree }

// The verdict, what's ranked, and then each place that couldn't be searched.
pub fn summary(answer: Answer, show: fn(Ending) -> Text) -> Text {
  doubts = answer.unsearched.map(stop => "?{stop.place()}")
  "{answer.verdict.name}: {(answer.ranked.map(show) + doubts).join(", ")}"
}

// The summary of a search without --moved, with each result as its path.
pub fn found(pasted: Str) -> Text {
  summary(investigate(Tree.locate("/share"), pasted), ending => ending.reading.path)
}

// The first in the ranking, with the reasons for its corrections.
pub fn explained(pasted: Str) -> Text {
  first = investigate(Tree.locate("/share"), pasted).ranked[0].reading
  reasons = first.corrections.flat_map(correction => correction.reasons)
  "{first.path}: {reasons.map(reason => reason.name).join(" ")}"
}
