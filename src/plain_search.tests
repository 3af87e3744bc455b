// A slow search, written from README.md and NOTES.md, that shares no code with the real one. It
// remembers nothing and rules nothing out by cost, and it always asks the disk about a whole path.
// It only knows the names below, and the kinds of paste that shortcuts.tests makes from them.
import io
import system
import unix { FileInfo }

// The later ones are what an uncleaned paste has in it, so several readings can get somewhere.
pub const names: List<Text> = ["a", "A", "a ", "b", "share", "S:", `"a`, `a"`, "a%20", `a\ `, `a\b`]
  + ["(a", "a)", "a(b)"]
  + near_names

// Each of these is near some of the others, or only just isn't.
pub const near_names: List<Text> = ["a_", "a.b", "a.ba", "a.2", "shaer", "Shore"]

pub type Finding =
  | exists(inode: Int, opens: Bool)
  | refused(place: Text)
  | broken_link
  | unsearched(place: Text)
  | dead_end(DeadEnd)
  | real_name(pasted: Text, real: Text)
  | nothing  // that a reading which isn't believed could add

pub data DeadEnd {
  reached: Text,  // the real path of the last thing that's there
  left: Text,     // the rest of the path
  found: Int,     // how many pasted names were found in the tree
  guesses: Int,
}

pub data End {
  path: Text,
  cost: Int,
  is_guess: Bool,
  found: Int,  // how many pasted names were found in the tree
  finding: Finding,
}

// Returns every end, for the tree at /share.
pub fn ends(pasted: Str, is_moved: Bool, known: [Mark] = []) -> List<End> {
  begun = starts(pasted, known)
  var all = begun.flat_map(ends_from)
  plain = all.filter(end => not end.is_guess)
  var news = new_marks(plain, known)
  if news.is_empty() and needs_guess(plain) {
    all = if is_moved {
      all + begun.flat_map(at => moved_ends(at, ""))
    } else {
      begun.flat_map(at => ends_from(Position { ..at, may_guess_name: at.guesses == 0 }))
    }
  }

  if news.is_empty() { news = new_marks(all, known) }
  if news.is_empty() { all } else { ends(pasted, is_moved, known + news) }
}

// Some wrapping, and the key of a pasted name that has it
pub type Mark = (Text, Text)

fn wrapping_in(name: Str, is_first: Bool = true) -> List<Text> {
  var found = ["%20", `\`].filter(text => name.contains(text)).map(text => Text(text))
  if not is_first or name == "" { return found }

  if name.starts_with(" ") { found.push(" ") }
  if name.starts_with("smb:") { found.push("smb:") }
  if (name[0] == '"' and name.count(`"`) == 1) or (name[0] == '(' and is_lone_bracket(name, 0)) {
    found.push("quote")
  }

  found
}

// The wrapping that has turned out to be in real names, at a cost that could be shown
fn new_marks(met: [End], known: [Mark]) -> List<Mark> {
  best = met.filter(end => end.finding is :exists(_, _)).map(end => end.cost).min()
  var marks = List<Mark>()
  for end in met {
    :real_name(pasted, real) = end.finding else continue
    if best is some(least) and end.cost > least + 2 { continue }
    marks.extend(wrapping_in(real).map(wrapping => (wrapping, key(pasted))))
    marks.push(("unlikely", key(pasted)))
  }

  marks.filter(mark => not known.has(mark))
}

// Each mark in the path, with the number of names after it
fn marks_in(path: Str, unlikely: [Text]) -> List<(Mark, Int)> {
  parts = path.split('/').list()
  var marks = List<(Mark, Int)>()
  for at, part in parts {
    after = parts[at + 1..].count(name => name != "")
    marks.extend(wrapping_in(part, at == 0).map(wrapping => ((wrapping, key(part)), after)))
    if unlikely.has(part) { marks.push((("unlikely", key(part)), after)) }
  }

  marks
}

// Returns none if the path is believed. Or else it can't be, with this few names left to walk.
fn doubt(path: Str, unlikely: [Text], barest: Str, known: [Mark]) -> Int? {
  marks = marks_in(path, unlikely)
  allowed = marks_in(barest, []) + marks.filter(((mark, _)) => known.has(mark))
  doubtful = marks.filter(((mark, _)) => allowed.all(((other, _)) => other.0 != mark.0))
  doubtful
    .filter_map(((mark, _)) => doubtful.last_where(((other, _)) => other.0 == mark.0)?.1)
    .max()
}

// Whether these ends would leave the path neither found, blocked nor stuck.
fn needs_guess(plain: [End]) -> Bool {
  plain.all(end => match end.finding {
    :exists(_, _) => false
    :dead_end(_) | :unsearched(_) | :real_name(_, _) | :nothing => true
    :refused(_) | :broken_link => plain.any(other => {
      other.finding is :dead_end(_) and other.cost < end.cost and other.found > end.found
    })
  })
}

// Tries the last name in this folder, and in each one below it.
fn moved_ends(at: Position, folder: Str) -> List<End> {
  parts = at.rest.split('/').filter(part => part != "")
  if at.guesses > 0 or not at.is_in_tree or parts.last() is some("." | "..") { return [] }

  unsearched = [at.end(:unsearched(real_path(folder)), 12)]
  if lookup("{folder}.") is not :ok(_) { return unsearched }

  real = folder.split('/').filter(part => part != "").map(part => key(part))
  pasted = parts[..parts.size - 1].filter(part => part is not "." | "..")
  found = pasted.count(part => real.has(key(part)))
  here = ends_from(Position {
    done: folder,
    rest: at.rest[at.rest.trim_end_chars("/").size - parts[parts.size - 1].size..],
    cost: at.cost + 12 + 5 * (pasted.size - found),
    guesses: 1,
    is_in_tree: true,
    found,
    may_drop: false,
    may_insert: false,
    has_just_guessed: true,
    doubt: at.doubt,
  })

  if not can_read("{folder}.") { return here + unsearched }

  below = names.filter(name => {
    FileInfo.stat(:path(on_disk(folder + name)), false) is :ok(item) and item.kind == :folder
  })

  here + below.flat_map(name => moved_ends(at, "{folder}{name}/"))
}

type Cleanup = spaces | punctuation | quotes | url | percent | shell | slashes | final_slash

const cleanups: List<Cleanup> = [
  :spaces,
  :punctuation,
  :quotes,
  :punctuation,
  :quotes,
  :spaces,
  :url,
  :percent,
  :spaces,
  :shell,
  :slashes,
  :final_slash,
]

fn cleaned(cleanup: Cleanup, text: Str) -> List<Text> {
  match cleanup {
    :spaces => [text.trim()]
    :punctuation => {
      bare = text.trim_end_chars(ascii_set(".:"))
      partly = [1, 2, 3].map(count => Text(text.first_bytes(max(text.size - count, bare.size))))
      [Text(bare)] + partly.filter(path => {
        "/{path}".replace(`\`, "/").cut_last('/').1 is not some("." | "..")
      })
    }
    :quotes => if text.strip_prefix(`"`)?.strip_suffix(`"`) is some(inner) {
      [inner]
    } else if text.strip_prefix("(")?.strip_suffix(")") is some(inner) {
      [Text(inner)] + without_lone_marks(text)
    } else {
      without_lone_marks(text)
    }
    :url => [text.trim_prefix("smb:")]
    :percent => [text.replace("%20", " ")]
    :shell => {
      escapes = [`\ `, `\"`, `\(`, `\)`].sum(escape => text.count(escape))
      is_root = escapes == 1 and text.starts_with(`\(`)
      if text.count(`\`) == escapes and not is_root { [text.replace(`\`, "")] } else { [] }
    }
    :slashes => [text.replace(`\`, "/")]
    :final_slash => [text.trim_end_chars("/")]
  }
}

// Without the first, without the last, without all at both ends, or without just the quotes there.
fn without_lone_marks(text: Str) -> List<Text> {
  is_kept = List.filled_by(text.size, at => text[at] != '"' and not is_lone_bracket(text, at))
  first = is_kept.find(true) else return [text[1..], text[..text.size - 1]]
  end = (is_kept.find_last_where(kept => kept) else first) + 1
  [text[min(first, 1)..], text[..max(end, text.size - 1)], text[first..end], text.trim_chars(`"`)]
}

// It has a partner if it's one end of a stretch that has as many of each.
pub fn is_lone_bracket(text: Str, at: Int) -> Bool {
  stretches = match text[at] {
    '(' => List.filled_by(text.size - at, size => Text(text[at..at + size + 1]))
    ')' => List.filled_by(at + 1, from => Text(text[from..at + 1]))
    else => return false
  }

  stretches.all(stretch => stretch.count("(") != stretch.count(")"))
}

// The names that come of taking the text's backslashes the less likely way
fn unlikely_names(cleanup: Cleanup, text: Str) -> List<Text> {
  if cleaned(:shell, text).is_empty() { return [] }

  are_slashes = text.count(`\`) == text.count(`\(`)
  joined = text.split('/').filter(name => name.has('\\'))
  match cleanup {
    :shell if are_slashes =>
      joined.filter(name => name[1..].has('\\')).map(name => name.replace(`\`, ""))
    :slashes if not are_slashes =>
      joined.flat_map(name => name.split('\\').list()[1..].map(part => Text(part)))
    else => []
  }
}

fn starts(pasted: Str, known: [Mark]) -> List<Position> {
  var all: List<(Text, Int, List<Text>)> = [(Text(pasted), 0, [])]
  for cleanup in cleanups {
    for (text, cost, unlikely) in copy all {
      for path in cleaned(cleanup, text) {
        if path != text and path != "" {
          all.push_unique((path, cost + 1, unlikely + unlikely_names(cleanup, text)))
        }
      }
    }
  }

  likely = all.filter(((_, _, unlikely)) => unlikely.is_empty())
  (barest, _, _) = likely.sorted_by(((path, cost, _)) => (path.size, path.count(`\`), cost))[0]
  guessed_rests = all.flat_map(((path, _, unlikely)) => {
    is_believed = doubt(path, unlikely, barest, known) is none
    beginnings(path).filter_map(((counted, rest)) => {
      if counted.any(name => may_be_top_folder(name, is_believed)) { unescaped(rest) } else { none }
    })
  })

  all.flat_map(((path, cost, unlikely)) => {
    var begun: List<Position> = [start(path, cost)]
    for (_, rest) in beginnings(path) {
      if not guessed_rests.has(unescaped(rest)) {
        begun.push(start(if rest == "" { "." } else { rest }, cost + 2))
      } else if rest != "" {
        begun.push(start(rest, cost + 12, guesses: 1))
      }
    }

    begun.map(at => Position { ..at, doubt: doubt(path, unlikely, barest, known) })
  })
}

fn unescaped(text: Str) -> Text { text.replace("%20", " ").replace(`\`, "/") }

fn start(path: Str, cost: Int, guesses: Int = 0) -> Position {
  Position { done: "", rest: path, cost, guesses, is_in_tree: not path.starts_with("/") }
}

// For each that can be left out, its names that count, and the rest of the path
fn beginnings(path: Str) -> List<(List<Text>, Text)> {
  parts = path.split('/').filter(part => part != "")
  var rests = List<(List<Text>, Text)>(), rest = path.trim_start_chars("/")
  for count in 0..=parts.size {
    is_root = (if path.starts_with("//") and parts.first() != "S:" {
      count is 1 | 2 and count < parts.size
    } else {
      path.starts_with("/") and count == 0
    })
      or (count == 1 and parts[0] == "S:")
      or parts.find_where(part => key(part) == "share") == count - 1
      or parts.find_last_where(part => key(part) == "share") == count - 1
    if is_root { rests.push((counted_names(path, count), rest)) }
    rest = (rest.cut('/').1 else "").trim_start_chars("/")
  }

  rests
}

// Of the path's first names, all but the last, a drive, a server and the tree's own path.
fn counted_names(path: Str, count: Int) -> List<Text> {
  var counted = List<Text>()
  for at, part in path.split('/').filter(part => part != "") {
    is_exempt = (at == 0 and (part == "S:" or path.starts_with("//")))
      or (at == 0 and path.starts_with("/") and key(part) == "share")
    if at < count - 1 and not is_exempt and part is not "." | ".." { counted.push(part) }
  }

  counted
}

// What can't be reached may be a folder. In a path that isn't believed, it has to look wrapped.
fn may_be_top_folder(name: Str, is_believed: Bool) -> Bool {
  if not can_read(".") { return is_believed }

  names.any(real => {
    key(real) == key(name)
      and is_listed(real)
      and (is_believed or not wrapping_in(real).is_empty())
      and not (lookup(real) is :ok(item) and item.kind != :folder)
  })
}

fn key(name: Str) -> Text { name.lower_ascii().replace(" ", "") }

fn respelling_cost(pasted: Str, real: Str) -> Int {
  (a, b) = (pasted.lower_ascii(), real.lower_ascii())
  spaces = if a == b { 0 } else if a.trim() == b.trim() { 1 } else { 2 }
  spaces + if pasted.replace(" ", "") == real.replace(" ", "") { 0 } else { 2 }
}

fn is_near(pasted: Str, real: Str, may_change_extension: Bool) -> Bool {
  (a, b) = (bare(pasted), bare(real))
  if a.bytes.filter(c => c.is_digit()) != b.bytes.filter(c => c.is_digit()) { return false }

  a == b
    or (max(a.size, b.size) >= 4 and (is_one_slip(a, b) or is_one_slip(b, a)))
    or (may_change_extension
      and stem(real) is some(start)
      and (start == a or start == stem(pasted)))
}

fn bare(name: Str) -> Text { key(name).replace("_", "").replace("-", "") }

fn is_one_slip(long: Str, other: Str) -> Bool {
  for at in 0..long.size {
    (before, this, after) = (long[..at], long[at..at + 1], long[at + 1..])
    if other == before + after
        or (other.size == long.size and other.starts_with(before) and other.ends_with(after))
        or (after != "" and other == before + after[..1] + this + after[1..]) {
      return true
    }
  }

  false
}

fn stem(name: Str) -> Text? {
  (before, some(end)) = name.trim().cut_last('.') else return none
  if 1 <= end.size <= 5 and end.bytes.all(c => c.is_letter() or c.is_digit()) {
    bare(before)
  } else {
    none
  }
}

data Position {
  done: Text,
  rest: Text,
  cost: Int,
  guesses: Int,
  is_in_tree: Bool,
  found: Int = 0,
  may_drop: Bool = true,
  may_insert: Bool = true,
  may_guess_name: Bool = false,
  has_just_guessed: Bool = false,
  doubt: Int? = none,
}

fn Position.end(self, finding: Finding, extra_cost: Int = 0) -> End {
  end = End {
    path: @done + @rest,
    cost: @cost + extra_cost,
    is_guess: @guesses > 0,
    found: @found,
    finding,
  }

  if @doubt is none or @cost == 0 { return end }

  match finding {
    :unsearched(_) | :real_name(_, _) => end
    :refused(place) => End { ..end, cost: 1000, finding: :unsearched(place) }
    else => End { ..end, finding: :nothing }
  }
}

fn Position.dead_end(self) -> End {
  reached = real_path(if lookup(@done) is :ok(_) { @done } else { @done.trim_end_chars("/") })
  @end(:dead_end(DeadEnd {
    reached,
    left: @rest.trim_start_chars("/"),
    found: @found,
    guesses: @guesses,
  }))
}

fn ends_from(at: Position) -> List<End> {
  if at.rest.strip_prefix("/") is some(rest) {
    return ends_from(Position { ..at, done: at.done + "/", rest })
  }

  if at.rest == "" {
    :ok(item) = lookup(at.done) else return [at.dead_end()]
    opens = can_read(at.done) and (item.kind == :file or lookup("{at.done}/.") is :ok(_))
    return [at.end(:exists(item.inode, opens))]
  }

  if at.cost > 0
      and at.doubt is some(count)
      and at.rest.split('/').filter(part => part != "").size <= count {
    return []
  }

  name = at.rest.cut('/').0
  after = at.rest[name.size..]
  if not at.is_in_tree or name is "." | ".." {
    return if at.has_just_guessed { [] } else { step(at) }
  }

  can_list = can_read("{at.done}.")
  var spellings = if can_list {
    names.filter(real => key(real) == key(name) and is_listed(at.done + real))
  } else {
    [Text(name.trim())]
  }

  spellings.push_unique(Text(name))
  spellings.retain(real => real != "")
  var all = spellings.flat_map(real => {
    step(Position { ..at, rest: real + after, cost: at.cost + respelling_cost(name, real) })
  })

  if not can_list { all.push(at.end(:unsearched(real_path("{at.done}.")), 1)) }

  below = after.trim_start_chars("/")
  guessed = Position { ..at, guesses: at.guesses + 1, may_guess_name: false }
  if at.may_guess_name and can_list and not spellings.any(real => is_listed(at.done + real)) {
    for real in names {
      is_folder = lookup(at.done + real) is :ok(item) and item.kind == :folder
      if is_listed(at.done + real) and is_near(name, real, below == "" and not is_folder) {
        last_guess = Position { ..guessed, may_drop: false, may_insert: false }
        all.push(last_guess.end(:real_name(name, real), 8))
        all.extend(step(Position { ..last_guess, rest: real + after, cost: at.cost + 8 }))
      }
    }
  }

  guess = Position { ..guessed, cost: at.cost + 10, has_just_guessed: true }
  if at.may_drop
      and not at.has_just_guessed
      and below != ""
      and spellings.all(real => refuser(at.done, real) is none) {
    all.extend(ends_from(Position { ..guess, rest: below, may_drop: false }))
  }

  if at.may_insert and can_list {
    for level in names {
      if refuser(at.done, level) is some(place) {
        all.push(guess.end(:unsearched(place)))
      } else if lookup("{at.done}{level}/.") is :ok(_) {
        all.extend(ends_from(Position { ..guess, done: "{at.done}{level}/", may_insert: false }))
      }
    }
  }

  all
}

// Follows the next name as it's spelled.
fn step(at: Position) -> List<End> {
  name = at.rest.cut('/').0
  (done, rest) = (at.done + name, at.rest[name.size..])
  is_last = rest.trim_chars("/") == ""
  found = at.found + if at.is_in_tree and name is not "." | ".." { 1 } else { 0 }
  next = Position { ..at, done, rest, found, has_just_guessed: false }
  met: List<End> = if is_listed(done) { [at.end(:real_name(name, name))] } else { [] }
  met + match lookup(if is_last { done } else { "{done}/." }) {
    :ok(_) => {
      is_in_tree = "{real_path(done)}/".starts_with("/share/") or (at.is_in_tree and name != "..")
      ends_from(Position { ..next, is_in_tree })
    }
    :failed(:denied) => [next.end(:refused(refuser(at.done, name) else panic("it was refused")))]
    :failed(_) if lookup(done) is :ok(_) => [next.dead_end()]  // It's a file.
    :failed(_) if is_listed(done) => [next.end(:broken_link)]
    :failed(_) => if at.has_just_guessed { [] } else { [at.dead_end()] }
  }
}

// Returns the link or the folder to blame, if going into the name is refused.
fn refuser(folder: Str, name: Str) -> Text? {
  if lookup("{folder}{name}/.") is not :failed(:denied) { return none }
  if lookup("{folder}{name}") is :ok(_) { return real_path("{folder}{name}") }

  "{real_path("{folder}.")}/{name}"
}

fn on_disk(path: Str) -> Path {
  system.any_path(if path.starts_with("/") { path } else { "/share/{path}" })
}

fn lookup(path: Str) -> FileInfo.stat { FileInfo.stat(:path(on_disk(path)), true) }

fn is_listed(path: Str) -> Bool { FileInfo.stat(:path(on_disk(path)), false) is :ok(_) }

fn can_read(path: Str) -> Bool { lookup(path) is :ok(item) and (item.mode & 0o400) != 0 }

fn real_path(path: Str) -> Text { io.real_path(on_disk(path)) }
