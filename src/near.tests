import system { Disk, FakeDisk, Fs }
import unix { FileControl, FileInfo }
import ./fixtures { make_tree }
import ./search { investigate }
import ./summaries { explained, found }
import ./tree { Tree }

with Fs, Disk, FileInfo, FileControl = FakeDisk.new()

fn compared(pasted: Str, real: Str) -> Nearness? { nearness(outline(pasted), outline(real)) }

test compared {
  "COBRA_Notice", "cobra notice"      => :by_spelling
  "w-4", "W4"                         => :by_spelling
  "w–4", "w_4"                        => :by_spelling
  "resume", "Résumé"                  => :by_spelling
  "Zoe\u{308}’s", "zoe's"             => :by_spelling
  "Jnesen", "Jensen"                  => :by_spelling
  "Mark", "Mary"                      => :by_spelling
  "Ann", "Anne"                       => :by_spelling
  "Anne", "Ann"                       => :by_spelling
  "Søren", "Soren"                    => :by_spelling
  "4w.pdf", "w4.pdf"                  => :by_spelling
  "plan.doc", "plan.docx"             => :by_spelling
  "Ann", "Dan"                        => none
  "Ann", "Ana"                        => none
  "A_n_n", "A-n-a"                    => none
  "김민수", "김민호"                  => none
  "Jnesne", "Jensen"                  => none
  "Jsnene", "Jensen"                  => none
  "Plan 2026", "Plan 2027"            => none
  "2026", "2062"                      => none
  "Plan", "Plan 2"                    => none
  "w9.pdf", "w4.pdf"                  => none
  "Plan ٢٠٢٦", "Plan ٢٠٢٧"            => none
  "Plan ２", "Plan_2"                 => :by_spelling
  "COBRA_Notice", "COBRA Notice.docx" => :by_extension
  "w4.doc", "W-4.PDF "                => :by_extension
  "a.pages", "a.x"                    => :by_extension
  "v1.2", "v1.2.pdf"                  => :by_extension
  "a.tar", "a.tar.gz"                 => :by_extension
  "a", "a.tar.gz"                     => none
  "a", "a.numbers"                    => none
  "a.sixsix", "a.pdf"                 => none
  "a", "a."                           => none
  "notes.txt", "notes"                => none
  "Notcie", "Notice.docx"             => none
  "Dr. Lee", "Dr. Kim"                => none
  "song", "song.mp3"                  => none
  "rates.2026", "rates.2027"          => none
}

type Letter = a | b | c
type Letters = List<Letter> where it.size <= 5

// Every text that one slip makes of this one
fn slips(text: Str) -> List<Text> {
  var all = List<Text>()
  for at in 0..=text.size {
    (before, after) = (text[..at], text[at..])
    for letter in ["", "a", "b", "c"] {
      all.push(before + letter + after)
      if after.size > 0 { all.push(before + letter + after[1..]) }
    }

    if after.size > 1 { all.push(before + after[1..2] + after[..1] + after[2..]) }
  }

  all
}

test "a name is near just those that one slip makes of it, if either is long enough" (
  letters: Letters,
) {
  pasted = letters.map(letter => letter.name).join("")
  once = slips(pasted)
  for real in Set.of(once.flat_map(text => slips(text))) {
    is_near = real == pasted or (once.has(real) and max(pasted.size, real.size) >= 4)
    expect (compared(pasted, real) is not none) == is_near
  }
}

test "a name is never near itself with another number in it" (before: Text, after: Text, n: u16) {
  expect compared("{before}{n}{after}", "{before}{Int(n) + 1}{after}") is none
}

test "a near name is guessed, and displaces a renamed folder" {
  make_tree(["Staff/Jensen/claim.pdf", "Staff/Olsen/claim.pdf"])
  pasted = `S:\Staff\Jnesen\claim.pdf`
  expect found(pasted) == "guessed: Staff/Jensen/claim.pdf"
  expect explained(pasted) == "Staff/Jensen/claim.pdf: slashes other_root near_name"
}

test "a near name costs 8 in all, and every one is tried" {
  make_tree(["Mark/f", "MARY /f", "Mia/f", "old/Marx/f"])
  expect found("Marx/f") == "guessed: MARY /f, Mark/f, old/Marx/f"
  expect investigate(Tree.locate("/share"), "Marx/f").ranked.map(shown => shown.cost())
    == [8, 8, 10]
}

test "only a file's extension is guessed, and only in the last name" {
  make_tree(["a.pdf", "a.old/f", "a.lnk -> a.old", "a.doc -> a.pdf", "b.pdf -> gone"])
  expect found(each("a", "a.txt", "a/")) == "guessed: a.doc, a.pdf"
  expect found("a/g") == "missing: a/g"
  expect found("b") == "stuck: b.pdf"
}

test "a reading with a near name has no other guess" {
  make_tree(["Forms/Tax/Notice", "Staff/"])
  pasted = each(
    "Fomrs/Tax/Notcie",
    "Fomrs/Notice",
    "Tax/Notcie",
    "Fomrs/x/Tax/Notice",
    "Staff/share/Fomrs",
  )
  expect found(pasted).starts_with("missing")
}

test "no near name is tried in a folder that has a spelling, or outside the tree" {
  make_tree(["MARK/", "Mary/f", "../other/Plan"])
  expect found("mark/f") == "guessed: Mary/f"
  expect explained("mark/f") == "Mary/f: added_level skipped_level"
  expect found("../other/Plam") == "missing: ../other/Plam"
}

test "no near name is tried in a folder that has a spelling which its listing leaves out" {
  make_tree(["Mark/", "Mary/a/"])
  FileInfo.read_folder.answer_next(:ok([unix.Entry { name: copy "Mary".bytes, kind: :folder }]))
  expect found("Mark/a/gone") == "missing: Mark/a/gone"
}

test "a near folder that refuses entry is blocked" {
  make_tree(["Forms/f", each("Forms = 000", "Forms = 400")])
  expect found("Fomrs/f") == "blocked: Forms/f"
}

test "no near name is offered if the path is found, blocked or stuck at any cost" {
  (line, expected) = each(
    ("A/B/C/D/E/F/G/H/plan", "corrected"),
    ("A/B/C/D/E/F/G/H/plan = 000", "blocked"),
    ("A/B/C/D/E/F/G/H/plan -> gone", "stuck"),
  )

  make_tree(["a/b/c/d/e/f/g/h/plans", "A/B/C/D/E/F/G/H/"])
  if line.contains("=") { make_tree(["A/B/C/D/E/F/G/H/plan"]) }
  make_tree([line])
  expect found("a/b/c/d/e/f/g/h/plan") == "{expected}: A/B/C/D/E/F/G/H/plan"
}

test "no near name is offered for a path that's found, even if a cheap guess displaces it" {
  make_tree(["a/share/c/d/e/f/g/h/plans", "A/SHARE/C/D/E/F/G/H/plan", "c/d/e/f/g/h/plan"])
  expect found("a/share/c/d/e/f/g/h/plan") == "guessed: c/d/e/f/g/h/plan"
}

test "a blocked folder that isn't blamed doesn't rule out a near name" {
  make_tree(["hr/claims/plan", "HR/", "HR = 000"])
  expect found("hr/claims/plam") == "guessed: hr/claims/plan, ?/share/HR"
}
