fn compared(pasted: Str, real: Str) -> Nearness? { nearness(outline(pasted), outline(real)) }

test compared {
  "COBRA_Notice", "cobra notice"      => :by_spelling
  "w-4", "W4"                         => :by_spelling
  "w–4", "w_4"                        => :by_spelling
  "resume", "Résumé"                  => :by_spelling
  "Zoe\u{308}’s", "zoe's"             => :by_spelling
  "Jnesen", "Jensen"                  => :by_spelling
  "Mark", "Mary"                      => :by_spelling
  "Ann", "Anne"                       => :by_spelling
  "Anne", "Ann"                       => :by_spelling
  "Søren", "Soren"                    => :by_spelling
  "4w.pdf", "w4.pdf"                  => :by_spelling
  "plan.doc", "plan.docx"             => :by_spelling
  "Ann", "Dan"                        => none
  "Ann", "Ana"                        => none
  "A_n_n", "A-n-a"                    => none
  "김민수", "김민호"                  => none
  "Jnesne", "Jensen"                  => none
  "Jsnene", "Jensen"                  => none
  "Plan 2026", "Plan 2027"            => none
  "2026", "2062"                      => none
  "Plan", "Plan 2"                    => none
  "w9.pdf", "w4.pdf"                  => none
  "Plan ٢٠٢٦", "Plan ٢٠٢٧"            => none
  "Plan ２", "Plan_2"                 => :by_spelling
  "COBRA_Notice", "COBRA Notice.docx" => :by_extension
  "w4.doc", "W-4.PDF "                => :by_extension
  "a.pages", "a.x"                    => :by_extension
  "v1.2", "v1.2.pdf"                  => :by_extension
  "a.tar", "a.tar.gz"                 => :by_extension
  "a", "a.tar.gz"                     => none
  "a", "a.numbers"                    => none
  "a.sixsix", "a.pdf"                 => none
  "a", "a."                           => none
  "notes.txt", "notes"                => none
  "Notcie", "Notice.docx"             => none
  "Dr. Lee", "Dr. Kim"                => none
  "song", "song.mp3"                  => none
  "rates.2026", "rates.2027"          => none
}

type Letter = a | b | c
type Letters = List<Letter> where it.size <= 5

// Every text that one slip makes of this one
fn slips(text: Str) -> List<Text> {
  var all = List<Text>()
  for at in 0..=text.size {
    (before, after) = (text[..at], text[at..])
    for letter in ["", "a", "b", "c"] {
      all.push(before + letter + after)
      if after.size > 0 { all.push(before + letter + after[1..]) }
    }

    if after.size > 1 { all.push(before + after[1..2] + after[..1] + after[2..]) }
  }

  all
}

test "a name is near just those that one slip makes of it, if either is long enough" (
  letters: Letters,
) {
  pasted = letters.map(letter => letter.name).join("")
  once = slips(pasted)
  for real in Set.of(once.flat_map(text => slips(text))) {
    is_near = real == pasted or (once.has(real) and max(pasted.size, real.size) >= 4)
    expect (compared(pasted, real) is not none) == is_near
  }
}

test "a name is never near itself with another number in it" (before: Text, after: Text, n: u16) {
  expect compared("{before}{n}{after}", "{before}{Int(n) + 1}{after}") is none
}
