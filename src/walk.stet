// A reading that has been followed part of the way, and the corrections that can be made there.
import ./path_parts { is_dots }
import ./reading { Reading, Reasons }
import ./scouts { Role }

pub data Walk {
  reading: Reading,
  role: Role,
  leeway: Leeway,
  is_in_tree: Bool,
  at: Size = 0,      // how many bytes of the path have been followed
  matched: Int = 0,  // how many of the pasted names were found in the tree
}

// The guesses that a walk may still make. It may drop one level and insert one, and the two
// together are a folder that was renamed. Or else it may guess one near name.
pub data Leeway {
  may_drop: Bool,
  may_insert: Bool,
  may_guess_name: Bool = false,
  // no pasted name has been found since a level or a move was guessed
  is_unconfirmed: Bool = false,
}

pub fn Leeway.fixed() -> Leeway { Leeway { may_drop: false, may_insert: false } }

pub fn Leeway.any_level() -> Leeway { Leeway { may_drop: true, may_insert: true } }

pub fn Leeway.near_name() -> Leeway { Leeway { ..Leeway.fixed(), may_guess_name: true } }

// The rest of the path, from its next name.
pub fn Walk.unread(self) -> Str { @reading.path[@at..].trim_start_chars("/") }

pub fn Walk.next_name(self) -> Str { @unread().cut('/').0 }

// The path up to its next name. No later correction changes it.
pub fn Walk.followed(self) -> Str { @reading.path[..@name_start()] }

// The path as far as the end of its next name.
pub fn Walk.through_name(self) -> Str { @reading.path[..@name_end()] }

fn Walk.name_start(self) -> Size { @reading.path.size - @unread().size }

fn Walk.name_end(self) -> Size { @name_start() + @next_name().size }

fn Walk.after_name(self) -> Str { @reading.path[@name_end()..].trim_start_chars("/") }

pub fn Walk.is_at_last_name(self) -> Bool { @after_name().is_empty() }

pub fn Walk.is_unconfirmed(self) -> Bool { @leeway.is_unconfirmed }

// Returns the walk once its next name has been found.
pub fn Walk.advanced(self) -> Walk {
  is_match = @is_in_tree and not is_dots(@next_name())
  Walk {
    ..self,
    leeway: Leeway { ..@leeway, is_unconfirmed: false },
    at: @name_end(),
    matched: @matched + if is_match { 1 } else { 0 },
  }
}

// Returns the walk with its next name spelled another way.
pub fn Walk.respelled(self, reasons: Reasons, name: Str) -> Walk {
  Walk { ..self, reading: @reading.corrected(reasons, @name_start(), @name_end(), name) }
}

// Returns the walk with a near name in place of its next one. It can make no other guess.
pub fn Walk.with_near_name(self, name: Str) -> Walk {
  Walk { ..@respelled([:near_name], name), leeway: Leeway.fixed() }
}

// The last name is never dropped, or every missing file would be "corrected" to its folder.
// Inserting and then dropping would only repeat dropping and then inserting.
pub fn Walk.may_drop_level(self) -> Bool {
  @leeway.may_drop and not @is_unconfirmed() and not @is_at_last_name()
}

// Returns the walk with its next name taken out.
pub fn Walk.without_level(self) -> Walk {
  end = @reading.path.size - @after_name().size
  Walk {
    ..self,
    reading: @reading.corrected([:added_level], @name_start(), end, ""),
    leeway: Leeway { ..@leeway, may_drop: false, is_unconfirmed: true },
  }
}

// Returns the walk once it has entered a folder that the path didn't name.
pub fn Walk.with_level(self, name: Str) -> Walk {
  start = @name_start()
  Walk {
    ..self,
    reading: @reading.corrected([:skipped_level], start, start, "{name}/"),
    leeway: Leeway { ..@leeway, may_insert: false, is_unconfirmed: true },
    at: start + name.size,
  }
}
