// Returns why the pasted text can be read as that path, or none if it can't.
fn reasons_for(pasted: Str, path: Str) -> List<Reason>? {
  reading = try readings(pasted).filter(each => each.path == path).first()
  reading.corrections.flat_map(correction => correction.reasons)
}

test reasons_for {
  "a/b", "a/b"                         => []
  " a/b\u{a0}\r\n", "a/b"              => [:outer_space]
  "\u{202a}a/b", "a/b"                 => [:outer_space]
  "a/lo\nng", "a/long"                 => [:line_break]
  "> a/two \r\n> words", "a/two words" => [:line_break]
  "> > a/b \r\n", "a/b"                => [:reply_marks]
  "a/b.pdf.", "a/b.pdf"                => [:punctuation]
  "a/...", "a/.."                      => none
  `"a/b"`, "a/b"                       => [:quotes]
  `a/b"`, "a/b"                        => [:quotes]
  "“a/b,”", "a/b"                      => [:quotes, :punctuation]
  "('a/b (2)').", "a/b (2)"            => [:punctuation, :quotes, :quotes]
  "[the plan](a/b (2))", "a/b (2)"     => [:quotes]
  "[a [b](c)", "a [b](c)"              => [:quotes]
  "FILE:///a/b", "/a/b"                => [:url]
  "file://localhost/a", "/a"           => [:url]
  "smb://server/a", "//server/a"       => [:url]
  "https://server/a", "//server/a"     => none
  "caf%C3%A9%20+100%", "café +100%"    => [:percent]
  "a%2520b", "a b"                     => [:percent, :percent]
  `a\ b\ \(2\)`, "a b (2)"             => [:shell_escapes]
  `a\(old)\b`, "a/(old)/b"             => [:slashes]
  `a\(old)\b`, "a(old)/b"              => none
  "a.pdf/", "a.pdf"                    => [:final_slash]
  "<file:///a%5Cb\n%20c>", "/a/b c"    => [:line_break, :quotes, :url, :percent, :slashes]
  `("a.pdf".)`, "a.pdf"                => [:quotes, :punctuation, :quotes]
  `" a.pdf "`, "a.pdf"                 => [:quotes, :outer_space]
  "a.pdf%20", "a.pdf"                  => [:percent, :outer_space]
  "file%3A%2F%2F%2Fa.pdf", "/a.pdf"    => [:percent, :url]
  `"50%25"`, "50%25"                   => [:quotes]
}

expect reasons_for("a%E9", system.decode_file_name(['a', 0xe9])) == [:percent]

test "a path is still read whole if its own ends look like what's around it" {
  path = each("a", "'a'", "(a)") + "/" + each("b", "b.", "b?", "b...", "b!?", "b'", "b (2)", "“b”")
  around = each(("", ""), (`"`, `"`), ("(", ")"), ("<", ">"), (`"`, ""), ("", `"`))
  ending = each("", ".", ",", "?!", "...")
  expect reasons_for("{around.0}{path}{around.1}{ending}", path) is not none
  expect reasons_for("{around.0}{path}{ending}{around.1}", path) is not none
}

table Piece  | text: Str {
  word       | "a"
  mark       | ">"
  space      | " "
  tab        | "\t"
  hard_space | "\u{a0}"
  line_feed  | "\n"
  return_key | "\r"
}

type Pieces = List<Piece> where it.size <= 8

test "what's said of lines, reply marks and space is what was done to them" (pieces: Pieces) {
  pasted = pieces.map(piece => piece.text).join("")
  for correction in readings(pasted).flat_map(reading => reading.corrections) {
    (before, after) = (correction.removed, correction.inserted)
    lines = before.split_in(ascii_set("\r\n")).filter(line => line.trim() != "")
    expect correction.reasons is [reason] and reason.cost == 1
    match correction.reasons[0].explanation {
      "joined the wrapped lines" => expect lines.size > 1
      "removed the reply marks" => expect lines.size == 1 and after.count(">") < before.count(">")
      "removed the space around it" => expect unicode.trim(after) == unicode.trim(before)
      else => expect correction.reasons == [:quotes]
    }
  }
}

test "what was pasted comes first, and no reading is repeated or empty" (pasted: Text) {
  if pasted.is_empty() { return }
  all = readings(pasted)
  expect all[0].path == pasted and all[0].cost == 0
  expect Set.of(all.map(reading => reading.path)).size == all.size
  expect all.all(reading => not reading.path.is_empty())
}
