fn reasons(pasted: Str, real: Str) -> List<Reason> { difference(pasted, real) else return [] }

test reasons {
  "plan", "plan"                        => []
  "plan", "plans"                       => []
  "resume", "résumé"                    => []
  "plan", "PLAN"                        => [:letter_case]
  "STRASSE É", "Straße é"               => [:letter_case]
  "plan", "plan "                       => [:end_spaces]
  " plan\u{a0}", "plan"                 => [:end_spaces]
  "a b", "a  b"                         => [:inner_spaces]
  "plan.pdf", "plan .pdf"               => [:inner_spaces]
  "a\u{a0}b", "a b"                     => [:lookalikes]
  "Ann’s – café", "Ann's - cafe\u{301}" => [:lookalikes]
  "pl\u{200b}an", "plan"                => [:lookalikes]
  "ann’s", "Ann's "                     => [:lookalikes, :letter_case, :end_spaces]
}

expect key("e\u{301}") == key("E \u{301}")
expect key("é") == key("e\u{200b}\u{301}")

test "the quick key is the same as the full one" (name: Text) {
  expect key(name) == without([:lookalikes, :letter_case, :inner_spaces], name)
}

table Piece | text: Str {
  small     | "e"
  capital   | "E"
  accent    | "\u{301}"
  accented  | "É"
  space     | " "
  no_break  | "\u{a0}"
  invisible | "\u{200b}"
}

type Pieces = List<Piece> where it.size <= 3

test "any two names with one key have an explanation" (first: Pieces, second: Pieces) {
  a = first.map(piece => piece.text).join("")
  b = second.map(piece => piece.text).join("")
  expect (difference(a, b) is not none) == (a != b and key(a) == key(b))
}
