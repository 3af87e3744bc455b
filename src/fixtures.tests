// Helpers that build a shared tree on a test's disk, and draw names for it.
import file_details
import io
import random
import system

// Makes these entries below /share, in order. "a/" is a folder, "a -> b" is a link, "a = 600" sets
// the mode of an earlier entry, and anything else is a file. Missing parents are made too.
pub fn make_tree(entries: [Str]) {
  io.make_folders("/share")
  for entry in entries {
    if entry.cut_text(" = ") is (name, some(digits)) {
      mode = digits.parse_digits(8) else panic("a mode is in octal")
      file_details.chmod(shared(name), Int(mode))
    } else if entry.cut_text(" -> ") is (name, some(target)) {
      make_parents(name)
      file_details.make_symlink(system.any_path(target), shared(name))
    } else {
      make_parents(entry)
      if not entry.ends_with("/") { io.save(shared(entry), "", durable: false) }
    }
  }
}

// The same, but it leaves out an entry whose name is taken, or is below a file, a broken link or a
// lock. Returns those that it made.
pub fn make_what_fits(entries: [Text]) -> List<Text> {
  make_tree([])
  entries.filter(entry => {
    make_tree([entry]) catch _ { return false }
    true
  })
}

fn make_parents(name: Str) {
  if name.cut_last('/') is (parent, some(_)) { io.make_folders(shared(parent), durable: false) }
}

fn shared(name: Str) -> Path { system.any_path("/share/{name}") }

pub fn pick(edit rng: random.Rng, choices: [Text]) -> Text { choices[rng.below(choices.size)] }
