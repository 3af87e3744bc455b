// A way to read the pasted text, with the corrections that lead to it.

// A reading costs the sum of its reasons and any surcharges, and the cheapest is the best.
pub table Reason | cost: Cost | explanation: Str {
  outer_space    | 1          | "removed the space around it"
  line_break     | 1          | "joined the wrapped lines"
  reply_marks    | 1          | "removed the reply marks"
  punctuation    | 1          | "removed the sentence's punctuation"
  quotes         | 1          | "removed the quotes or brackets"
  url            | 1          | "read the URL as a path"
  percent        | 1          | "decoded the percent escapes"
  shell_escapes  | 1          | "removed the shell's escapes"
  slashes        | 1          | "swapped the slashes"
  final_slash    | 1          | "removed the final slash"
  other_root     | 2          | "started from the top of the shared tree"
  end_spaces     | 1          | "changed the spaces at the name's ends"
  letter_case    | 2          | "changed the case"
  lookalikes     | 2          | "changed look-alike characters"
  inner_spaces   | 2          | "changed the spaces in the name"
  near_name      | 8          | "guessed a near name"
  skipped_level  | 10         | "put in a level that was skipped"
  added_level    | 10         | "took out a level that was added"
  own_folder     | 10         | "left out a folder that the tree has"
  moved          | 12         | "guessed that it was moved"
}

pub type Cost = Int where 1 <= it <= 12
pub type Reasons = List<Reason> where it.size > 0

// Replaces `removed`, which starts at byte `at` of the text as the earlier corrections left it.
pub data Correction { reasons: Reasons, at: Size, removed: Text, inserted: Text }

pub type Reading {
  pub readonly pasted: Text,
  // shared with the readings that follow from it
  pub readonly corrections: List<Frozen<Correction>>,
  pub readonly path: Text,
  pub readonly cost: Int,
}
  // The corrections reproduce the path exactly.
  claim replayed(@pasted.bytes, @corrections) == some(@path.bytes)
  // Only what was pasted, uncorrected, costs nothing.
  claim @cost >= @corrections.size
  claim if @corrections.is_empty() { @cost == 0 and @path == @pasted }

// What the corrections make of the text, or none if one doesn't find what it says it removes.
spec fn replayed(pasted: [u8], corrections: [Frozen<Correction>]) -> [u8]? {
  last = corrections.last() else return pasted
  text = try replayed(pasted, corrections[..corrections.size - 1])
  end = last.at + last.removed.size
  if end > text.size or text[last.at..end] != last.removed.bytes { return none }
  text[..last.at] + last.inserted.bytes + text[end..]
}

pub fn Reading.as_pasted(pasted: Str) -> Reading {
  claim result.pasted == pasted and result.corrections.is_empty()

  Reading { pasted, corrections: [], path: pasted, cost: 0 }
}

// Replaces the bytes of the path from `at` up to `end`.
pub fn Reading.corrected(
  self,
  reasons: Reasons,
  at: Size,
  end: Size,
  inserted: Str,
  surcharge: Size = 0,
) -> Reading {
  require at <= end <= @path.size
  claim result.pasted == @pasted

  correction = Correction { reasons, at, removed: @path[at..end], inserted }
  Reading {
    pasted: @pasted,
    corrections: @corrections + [Frozen.of(correction)],
    path: @path[..at] + inserted + @path[end..],
    cost: @cost + cost_of(reasons) + surcharge,
  }
}

// Replaces the whole path.
pub fn Reading.rewritten(self, reason: Reason, path: Str) -> Reading {
  @corrected([reason], 0, @path.size, path)
}

// A guess may lead to another file than the one that was meant.
pub fn Reason.is_guess(self) -> Bool {
  self is :near_name | :skipped_level | :added_level | :own_folder | :moved
}

pub fn Reading.guess_count(self) -> Int {
  // The verdict's claims go by this count, so nothing that may be another file can be left out.
  claim (result > 0) == any correction in @corrections {
    correction.reasons.has(:near_name)
      or correction.reasons.has(:moved)
      or correction.reasons.has(:skipped_level)
      or correction.reasons.has(:added_level)
      or correction.reasons.has(:own_folder)
  }

  @corrections.count(correction => correction.reasons.any(reason => reason.is_guess()))
}

pub fn cost_of(reasons: [Reason]) -> Int {
  claim result >= reasons.size

  reasons.sum(reason => Int(reason.cost))
}
