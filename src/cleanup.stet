// Undoes what a message does to a path. This looks only at the text, and never at the disk.
import system
import unicode
import ./backslashes
import ./brackets
import ./path_parts { is_dots }
import ./reading { Reading, Reason }

type Stage =
  | outer_space
  | lines  // their breaks, indents and reply marks
  | punctuation
  | quotes
  | url
  | percent
  | shell_escapes
  | slashes
  | final_slash

// They go from the outside of the text inward. A stage comes again wherever an earlier one can
// uncover more for it to do, as each example shows.
const stages: List<Stage> = [
  :outer_space,
  :lines,
  :punctuation,
  :quotes,
  :punctuation,  // ("a.pdf".)
  :quotes,       // ("a.pdf")
  :outer_space,  // " a.pdf "
  :url,
  :percent,
  :percent,      // a%2520b.pdf, which was encoded again when it was forwarded
  :outer_space,  // a.pdf%20
  :shell_escapes,
  :slashes,
  :url,  // file%3A%2F%2F%2Fa.pdf
  :final_slash,
]

// Returns every plausible reading, cheapest first. Each cleanup is tried both ways, since a real
// name may have a quote, a percent sign or a backslash in it.
pub fn readings(pasted: Str) -> List<Reading> {
  claim every reading in result { reading.pasted == pasted }
  claim any reading in result { reading.cost == 0 }

  var by_path = Map.of_pairs([(Text(pasted), Reading.as_pasted(pasted))])
  for stage in stages {
    invariant are_readings_of(by_path, pasted)

    for earlier in by_path.values() {
      (reason, paths) = cleaned(stage, earlier.path)
      for path in paths {
        if path.is_empty() { continue }
        if by_path.get(path) is some(known) and known.cost <= earlier.cost + reason.cost {
          continue
        }

        by_path[path] = earlier.rewritten(reason, path)
      }
    }
  }

  by_path.values().sorted_by(reading => reading.cost)
}

// They all start from the paste, and one is the paste itself.
spec fn are_readings_of(by_path: Map<Text, Reading>, pasted: Str) -> Bool {
  by_path.get(pasted) is some(first)
    and first.cost == 0
    and every _, reading in by_path { reading.pasted == pasted }
}

// Returns the reason to give for the stage, and what it could make of the text, which may be just
// the same text.
fn cleaned(stage: Stage, text: Str) -> (Reason, List<Text>) {
  match stage {
    :outer_space => (:outer_space, [unicode.trim_where(text, is_spacing)])
    :lines => as_one_line(text)
    :punctuation => (:punctuation, unpunctuated(text))
    :quotes => (:quotes, unquoted(text))
    :url => (:url, [url_path(text)])
    :percent => (:percent, [percent_decoded(text)])
    :shell_escapes => (:shell_escapes, [backslashes.as_escapes(text)])
    :slashes => (:slashes, [backslashes.as_slashes(text)])
    :final_slash => (:final_slash, [text.trim_end_chars("/")])
  }
}

// What a cleanup takes off, and a real name may have. Some only come in front of a path.
pub table Wrapping | is_in_front: Bool {
  outer_space      | true
  reply_mark       | true
  opening_quote    | true
  scheme           | true
  line_break       | false
  percent          | false
  backslash        | false
}

pub fn Wrapping.is_in(self, name: Str) -> Bool {
  (first, _) = name.decode_char(0) else return false
  match self {
    :outer_space => is_spacing(first)
    :reply_mark => first == '>'
    :opening_quote => if lone_quotes.has(first) {
      not quote_pairs.any(
        ((opening, closing)) => name.strip_prefix(opening)?.contains(closing) == true
      )
    } else {
      first is '(' | '[' and brackets.strays(name).has(0)
    }
    :scheme => after_scheme(name) is not none
    :line_break => has_line_break(name)
    :percent => name.has('%') and percent_decoded(name) != name
    :backslash => name.has('\\')
  }
}

pub fn looks_wrapped(name: Str) -> Bool { Wrapping.all.any(wrapping => wrapping.is_in(name)) }

fn is_spacing(c: Char) -> Bool { c.is_space() or unicode.is_default_ignorable(c) }

const sentence_marks = ascii_set(".,;:!?")
const reply_marks = ascii_set("> \t")

// A sentence seldom ends in more marks than an ellipsis has.
const max_sentence_marks = 3

// The first of the marks may be the name's own, as in "Acme Inc.,". Dots alone are never kept, or
// "a/..." would be read as the folder above a.
fn unpunctuated(text: Str) -> List<Text> {
  bare = text.trim_end_chars(sentence_marks)
  var paths: List<Text> = [bare]
  for count in 1..=min(text.size - bare.size - 1, max_sentence_marks) {
    path = text[..text.size - count]
    if not is_dots(path.split_in(ascii_set(`/\`)).last() else path) { paths.push(path) }
  }

  paths
}

// The reason depends on the text, since one line has nothing to be joined to.
fn as_one_line(text: Str) -> (Reason, List<Text>) {
  inner = text.trim()
  if has_line_break(inner) {
    // A line may have been broken at a space, or in the middle of a word.
    (:line_break, [joined_lines(text, ""), joined_lines(text, " ")])
  } else if not inner.starts_with(">") {
    (:outer_space, [joined_lines(text, "")])
  } else if has_line_break(text) {
    (:reply_marks, [joined_lines(text, "")])
  } else {
    // A reply mark makes a final space no less likely to be the name's own.
    (:reply_marks, [text.trim_start_chars(reply_marks)])
  }
}

fn has_line_break(text: Str) -> Bool { text.has('\n') or text.has('\r') }

// Leaves out blank lines, the space at each line's ends, and the > that marks a quoted reply.
fn joined_lines(text: Str, joint: Str) -> Text {
  lines =
    text.split_in(ascii_set("\r\n")).map(line => line.trim_start_chars(reply_marks).trim_end())
  lines.filter(line => not line.is_empty()).join(joint)
}

const quote_pairs: List<(Text, Text)> = [
  ("\"", "\""),
  ("'", "'"),
  ("`", "`"),
  ("“", "”"),
  ("‘", "’"),
  ("„", "“"),
  ("«", "»"),
  ("<", ">"),
  ("(", ")"),
  ("[", "]"),
]

const lone_quotes: List<Char> = ['"', '\'', '`', '“', '”', '‘', '’', '<', '>']

fn unquoted(text: Str) -> List<Text> {
  strays = brackets.strays(text)
  var paths = List<Text>()
  if enclosed(text) is some(inner) {
    // The ends of "(a (2)" only look like a pair, unless the name is "a (2".
    if not strays.has(0) and not strays.has(text.size - 1) { return [inner] }
    paths.push(inner)
  }

  // Whoever selected the text may have caught only one of the quotes. Any others may be the name's.
  paths.push(unicode.trim_where(text, c => lone_quotes.has(c)))
  for quote in lone_quotes {
    paths.push_unique(text.trim_prefix("{quote}"))
    paths.push_unique(text.trim_suffix("{quote}"))
  }

  // So too with a bracket.
  if strays.has(0) { paths.push(text[1..]) }
  if strays.has(text.size - 1) { paths.push(text[..text.size - 1]) }
  paths.push_unique(without_lone_ends(text, strays))
  paths
}

// Returns what's inside, if the text begins and ends with quotes or brackets of one kind.
fn enclosed(text: Str) -> Str? {
  // A Markdown link, [title](path)
  if text.starts_with("[") and text.strip_suffix(")")?.cut_text("](") is some((_, some(target))) {
    return target
  }

  for (opening, closing) in quote_pairs {
    if text.strip_prefix(opening)?.strip_suffix(closing) is some(inner) { return inner }
  }

  none
}

// Takes all the quotes and stray brackets off both ends.
fn without_lone_ends(text: Str, strays: Set<Int>) -> Str {
  kept =
    unicode.char_indices(text).filter(((at, c)) => not lone_quotes.has(c) and not strays.has(at))
  (start, _) = kept.first() else return ""
  (last_at, last) = kept[kept.size - 1]
  text[start..last_at + last.utf8_size()]
}

// A URL that names another machine becomes //server/share/…
fn url_path(text: Str) -> Text {
  rest = after_scheme(text) else return text

  // Its first slashes say which machine it names. If they're swapped or encoded, it's read later.
  start = local_path_start(rest)
  if start == local_path_start(plainest(rest)) { rest[start..] } else { text }
}

fn after_scheme(text: Str) -> Str? {
  (scheme, rest) = text.cut(':')
  if ["file", "smb", "cifs", "afp", "nfs"].has(scheme.lower_ascii()) { rest } else { none }
}

fn local_path_start(rest: Str) -> Size {
  lower = rest.lower_ascii()
  machine = ["//", "//localhost"].first_where(prefix => lower.starts_with("{prefix}/"))
  machine?.size else 0
}

// A percent sign that doesn't begin an escape stays as it is.
fn percent_decoded(text: Str) -> Text {
  system.decode_file_name(system.raw_name_bytes(text).percent_decode_lenient())
}

// The text with its escapes decoded and its slashes swapped, as far as any reading does that
pub fn plainest(text: Str) -> Text {
  backslashes.as_slashes(percent_decoded(percent_decoded(text)))
}
