// Puts what was found into words.
import system { FileKind }
import ./disk { Item, Stop }
import ./ending { Ending, Outcome, trouble }
import ./quoting { quoted }
import ./ranking { Answer, Verdict }
import ./reading { Reading }
import ./search { Fallback }

pub fn render(answer: Answer, fallback: Fallback = :near_names) -> Text {
  var text = "{headline(answer.verdict)}\n"
  if answer.pasted_stop is some(pasted) { text.add(entry("As pasted:", pasted)) }

  var rank = 1
  for index, ending in answer.ranked {
    ties_above = answer.ranked.get(index - 1)?.cost() == ending.cost()
    ties_below = answer.ranked.get(index + 1)?.cost() == ending.cost()
    if not ties_above { rank = index + 1 }
    text.add(entry(if ties_above or ties_below { "{rank}. (tie)" } else { "{rank}." }, ending))
  }

  if not answer.unsearched.is_empty() { text.add("\n{unsearched_places(answer.unsearched)}") }
  if fallback != :moved_files and answer.verdict is :missing | :unsure | :guessed {
    text.add("\nTo search the whole tree for it, run again with --moved.\n")
  }

  text
}

// The parts of the report that say why its first result may not be the right one
pub fn doubts(answer: Answer) -> Text {
  var text = ""
  if answer.verdict == :guessed { text.add("{headline(answer.verdict)}\n") }
  if not answer.unsearched.is_empty() { text.add(unsearched_places(answer.unsearched)) }
  text
}

table headline(verdict: Verdict) -> Str {
  :opens     => "Opens: the path is right as it was pasted."
  :corrected => "Found: the path opens once it's corrected."
  :guessed   => "Guess: this opens, but it may not be what was meant."
  :blocked   => "Blocked: permission is refused."
  :stuck     => "Stuck: something is in the way."
  :missing   => "Missing: no reading of the path leads to anything."
  :unsure    => "Not found, but it may be in a place that couldn't be searched."
}

fn entry(label: Str, ending: Ending) -> Text {
  lines = corrections(ending.reading) + [outcome(ending.outcome)]
  "\n{label} {quoted(ending.reading.path)}\n{indented(lines.join("\n"))}"
}

fn unsearched_places(stops: [Stop]) -> Text {
  "Couldn't be searched:\n" + stops.map(stop => indented(unsearched_place(stop))).join("")
}

fn unsearched_place(stop: Stop) -> Text {
  label = if trouble(stop) == :blocked { "Blocked" } else { "Failed" }
  "- {label}: {explain(stop).replace("\n", "\n  ")}"
}

fn indented(text: Str) -> Text { text.lines().map(line => "   {line}\n").join("") }

// A line for each. Its position counts the characters of the text as the lines above it left it.
fn corrections(reading: Reading) -> List<Text> {
  var lines = List<Text>(), text = copy reading.pasted
  for correction in reading.corrections {
    before = text[..correction.at]
    reasons = correction.reasons.map(reason => reason.explanation).join(" and ")
    change = "{quoted(correction.removed)} → {quoted(correction.inserted)}"
    lines.push("- {reasons}, at {before.char_count() + 1}: {change}")
    text = before + correction.inserted + text[correction.at + correction.removed.size..]
  }

  lines
}

fn outcome(outcome: Outcome) -> Text {
  match outcome {
    :opens(item) => "It opens the {noun(item.kind)} {quoted(item.real)}."
    :exists(_, stop) => "It exists, but doesn't open.\n{explain(stop)}"
    :stops(stop) => explain(stop)
  }
}

pub fn explain(stop: Stop) -> Text {
  match stop {
    :absent(folder, name) => "The folder {quoted(folder)} has nothing named {quoted(name)}."
    :bad_name(folder, name) => "Nothing in {quoted(folder)} can have the name {quoted(name)}."
    :too_long(path) =>
      "The full path to {quoted(path)} is over Linux's limit of {disk.max_path_bytes} bytes."
    :not_folder(path) => "{quoted(path)} isn't a folder, so nothing is inside it."
    :refuses_entry(item) => "The folder {quoted(item.real)} refuses entry ({rights(item)})."
    :refuses_reading(item) =>
      "The {noun(item.kind)} {quoted(item.real)} refuses to be read ({rights(item)})."
    :refuses_lookup(path) => "The system refuses access to {quoted(path)}."
    :not_document(item) => "{quoted(item.real)} is a {noun(item.kind)}, and not a document."
    :link_loop => "That comes back to a link that's already being followed."
    :too_many_links => "That takes more links than the {disk.max_links} that Linux follows."
    :behind_link(link, behind) =>
      "The link {quoted(link.path)} points to {quoted(link.target)}.\n{explain(behind)}"
    :failed(path, reason) => "The system failed at {quoted(path)}: {reason}."
  }
}

fn rights(item: Item) -> Text {
  "mode {item.mode.to_radix(8, 3)}, owner {item.user}, group {item.group}"
}

table noun(kind: FileKind) -> Str {
  :file                         => "file"
  :folder                       => "folder"
  :link                         => "link"
  :pipe                         => "pipe"
  :socket                       => "socket"
  :char_device or :block_device => "device"
  :unknown                      => "special file"
}
