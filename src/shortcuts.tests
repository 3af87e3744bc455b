// The search skips folders that it has passed, and readings that cost too much. These tests check
// that it loses nothing by that, on messy pastes and on trees with links and locked folders.
import random
import system { Disk, FakeDisk, Fs }
import unix { FileControl, FileInfo }
import ./ending { trouble }
import ./fixtures { make_tree, make_what_fits, pick }
import ./plain_search { DeadEnd, End, names }
import ./ranking { Answer }
import ./report { render }
import ./search { Fallback, investigate }
import ./tree { Tree }

with Fs, Disk, FileInfo, FileControl = FakeDisk.new()

// They're ranked by cost, whether it fails to open, whether it opens by a guess, and path.
type Candidate = (Int, Bool, Bool, Text)

// The best, and the runners-up, without any costlier way to the same file.
fn expected_candidates(ends: [End]) -> List<Candidate> {
  existing = ends.filter(end => end.finding is :exists(_, _))
  var expected = List<Candidate>()
  for end in existing {
    :exists(inode, opens) = end.finding else continue
    is_beaten = existing.any(other => {
      other.cost + 2 < end.cost
        or (other.cost < end.cost and other.finding is :exists(same, _) and same == inode)
    })

    is_guess =
      existing.all(other => other.path != end.path or other.cost != end.cost or other.is_guess)
    if not is_beaten {
      expected.push_unique((end.cost, not opens, opens and is_guess, end.path))
    }
  }

  expected.sorted()
}

// What a report may say if nothing is found: the last thing that's there, and the name it lacks.
fn expected_dead_ends(ends: [End]) -> List<(Text, Text)> {
  all = ends.filter_map(end => if end.finding is :dead_end(dead_end) {
    (dead_end, end.cost)
  } else {
    none
  })

  best = likeliest(all)
  is_one_of_several = best.any(
    shown => shown.guesses > 0 and all.any(((other, _)) => {
      other.found == shown.found
        and other.guesses == shown.guesses
        and other.reached != shown.reached
    })
  )

  shown = if is_one_of_several {
    likeliest(all.filter(((other, _)) => other.guesses == 0))
  } else {
    best
  }

  Set.of(shown.map(each => (each.reached, Text(each.left.cut('/').0)))).keys().sorted()
}

// Those that found most names, with fewest guesses. Of those, the cleanest and then the cheapest.
fn likeliest(dead_ends: [(DeadEnd, Int)]) -> List<DeadEnd> {
  keys = dead_ends.map(((end, cost)) => {
    lone = List
      .filled_by(end.left.size, at => plain_search.is_lone_bracket(end.left, at))
      .count(is_lone => is_lone)
    ([-end.found, end.guesses, end.left.size + lone, lone, end.left.cut('/').0.size, cost], end)
  })

  least = keys.map(((key, _)) => key).min()
  keys.filter(((key, _)) => key == least).map(((_, end)) => end)
}

fn shown_dead_ends(answer: Answer) -> List<(Text, Text)> {
  shown = answer.ranked.filter_map(ending => match ending.outcome {
    :stops(:absent(folder, name)) => (folder, name)
    :stops(:not_folder(file)) => (file, Text(ending.unread.cut('/').0))
    else => none
  })

  Set.of(shown).keys().sorted()
}

fn named_refusals(answer: Answer) -> List<Text> {
  stops = answer.ranked.filter_map(shown => if shown.outcome is :stops(stop) { stop } else { none })
  (stops + answer.unsearched).filter(stop => trouble(stop) == :blocked).map(stop => stop.place())
}

fn refusals(ends: [End]) -> List<Text> {
  ends.filter_map(end => if end.finding is :refused(place) | :unsearched(place) {
    place
  } else {
    none
  })
}

fn is_refused(pasted: Str, limit: Size, fallback: Fallback) -> Bool {
  _ = investigate(Tree.locate("/share"), pasted, limit, fallback) catch _ { return true }
  false
}

// Returns the ways in which the answer differs from the plain search's.
fn differences(pasted: Str) -> List<Text> {
  Fallback.all.flat_map(fallback => {
    differences_with(pasted, fallback).map(difference => "with {fallback.name} {difference}")
  })
}

fn differences_with(pasted: Str, fallback: Fallback) -> List<Text> {
  ends = plain_search.ends(pasted, is_moved: fallback == :moved_files)
  expected = expected_candidates(ends)
  var found = List<Text>()

  // A limit of just that many is enough. One less isn't, unless the paste exists as it is.
  answer = investigate(Tree.locate("/share"), pasted, expected.size, fallback) catch _ {
    return ["it finds more than {expected}"]
  }

  if expected.first() is some((cost, _, _, _))
      and is_refused(pasted, expected.size - 1, fallback) != (cost > 0) {
    found.push("it's wrong about whether {expected} are one too many")
  }

  candidates: List<Candidate> = answer.ranked.filter(shown => shown.is_candidate()).map(shown => {
    opens = shown.outcome is :opens(_)
    (shown.cost(), not opens, opens and shown.reading.guess_count() > 0, shown.reading.path)
  })

  if candidates != expected { found.push("it ranks {candidates} and not {expected}") }

  leads = answer.ranked.filter(shown => not shown.is_dead_end())
  for shown in leads {
    :stops(stop) = shown.outcome else continue
    finding: plain_search.Finding = if trouble(stop) == :blocked {
      :refused(stop.place())
    } else {
      :broken_link
    }

    is_guess = shown.reading.guess_count() > 0
    end = End {
      path: shown.reading.path,
      cost: shown.cost(),
      is_guess,
      found: shown.matched,
      finding,
    }

    if not ends.has(end) { found.push("it makes up {end}") }
  }

  if leads.is_empty() and shown_dead_ends(answer) != expected_dead_ends(ends) {
    found.push("it stops at {shown_dead_ends(answer)} and not {expected_dead_ends(ends)}")
  }

  named = named_refusals(answer)
  as_good_as_first = ends.filter(end => leads.all(lead => end.cost <= lead.cost()))
  for place in refusals(as_good_as_first) {
    if not named.has(place) { found.push_unique("it doesn't say that {place} is blocked") }
  }

  for place in named {
    if not refusals(ends).has(place) { found.push("it says that {place} is blocked") }
  }

  found
}

const plain_names: List<Text> = names[..4]

// Most names are the common ones, so that paths often overlap.
fn drawn_name(edit rng: random.Rng, common: [Text]) -> Text {
  is_common = rng.chance(0.7)
  pick(edit rng, if is_common { common } else { names[..] })
}

fn drawn_path(edit rng: random.Rng, common: [Text] = plain_names) -> Text {
  List.filled_by(rng.between(1, 3), _ => drawn_name(edit rng, common)).join("/")
}

// Returns lines for make_tree.
fn drawn_tree(edit rng: random.Rng, paths: [Text]) -> List<Text> {
  entries = paths.map(path => match rng.below(6) {
    0 | 1 => path
    2 | 3 => "{path}/"
    4 => "{path} -> {pick(edit rng, [".", "..", "/share", "a", "b"])}"
    else => "{path} -> /share/{pick(edit rng, paths)}"
  })

  entries + List.filled_by(rng.below(3), _ => {
    parts = pick(edit rng, paths).split('/').map(part => Text(part))
    "{parts[..rng.between(1, parts.size)].join("/")} = {pick(edit rng, ["000", "400", "100"])}"
  })
}

const roots: List<Text> = ["/", "/share/", "S:/", "//a/b/", "smb://a/share/", "share/", "../share/"]

// What might become of the path in a message
fn drawn_paste(edit rng: random.Rng, path: Str, common: [Text] = plain_names) -> Text {
  var parts = path.split('/')
    .map(part => if rng.chance(0.3) { drawn_name(edit rng, common) } else { Text(part) })
  if parts.size > 1 and rng.chance(0.2) { _ = parts.remove(rng.below(parts.size)) }
  if rng.chance(0.3) {
    extra = pick(edit rng, ["a", "b", "..", "a/..", "b/..", ".", ""])
    parts.insert(rng.between(0, parts.size), extra)
  }

  var text = parts.join("/")
  if rng.chance(0.4) { text = pick(edit rng, roots) + text }
  if rng.chance(0.3) { text = text.replace("/", `\`) }
  if rng.chance(0.5) { text = text.replace(" ", pick(edit rng, ["%20", `\ `])) }
  if rng.chance(0.3) { text = "\"{text}\"" }
  if rng.chance(0.15) { text = "({text}" }
  if rng.chance(0.15) { text = "{text})" }
  text
}

fn compare_on_drawn_tree(seed: u64, common: [Text]) {
  var rng = random.new(seed)
  paths = List.filled_by(rng.between(3, 14), _ => drawn_path(edit rng, common))
  tree = make_what_fits(drawn_tree(edit rng, paths))
  for path in paths {
    pasted = drawn_paste(edit rng, path, common)
    expect differences(pasted).map(difference => "for {pasted} in {tree}, {difference}") == []
  }
}

test "candidates, runners-up and refusals are those of a search with no shortcuts" (seed: u64) {
  set_time_limit(120s)
  compare_on_drawn_tree(seed, plain_names)
}

test "the answer is that of a search with no shortcuts when many names are near each other" (
  seed: u64,
) {
  set_time_limit(120s)
  compare_on_drawn_tree(seed, plain_search.near_names + ["a", "A", "share"])
}

test "ties that part and meet again are each counted and shown once" (seed: u64) {
  set_time_limit(120s)
  var rng = random.new(seed)

  // No name is "a", so each one that's pasted has two spellings that can cost the same.
  make_tree(["b/b"])
  paths = ["A", "a ", "A/A", "A/a ", "A/b", "a /A", "a /a ", "a /b", "b/A", "b/a "]
  tree = make_what_fits(paths.map(path => {
    path + pick(edit rng, ["", "/", "/", "/", " -> .", " -> /share", " -> /share/b/b"])
  }))

  steps = List.filled_by(rng.between(2, 4), _ => pick(edit rng, ["a", "a", "a/..", "a/", "S:"]))
  pasted = pick(edit rng, ["", "/share/", `"`]) + steps.join("/") + pick(edit rng, ["/a", "/b/b"])
  expect differences(pasted).map(difference => "for {pasted} in {tree}, {difference}") == []
}

test "the report doesn't depend on how the tree's own path is spelled" (seed: u64) {
  set_time_limit(120s)
  var rng = random.new(seed)
  paths = List.filled_by(3, _ => drawn_path(edit rng))
  make_tree(["inner/"])
  _ = make_what_fits(drawn_tree(edit rng, paths))
  for path in paths {
    pasted = drawn_paste(edit rng, path)
    expected = render(investigate(Tree.locate("/share"), pasted))
    for spelling in ["/share/", "/share/.", "/share/inner/..", "//share/./"] {
      expect render(investigate(Tree.locate(spelling), pasted)) == expected
    }
  }
}

test "cleaned readings that meet in one folder lose nothing to a shortcut" {
  make_tree([
    "a/a ",
    "a/A",
    "a/b/a",
    `"a -> a`,
    `a/a" -> A`,
    "S: -> .",
    `a\b -> a/b`,
    "share -> a/..",
  ])
  make_tree([each("a/b = 700", "a/b = 000", "a = 100")])
  pasted =
    each(`"a/a"`, `"a/b/a`, `a\b/A`, `S:\a\a%20`, `share/a/a\ `, `"S:/a/b/../a"`, "//a/share/a")
  expect differences(pasted) == []
}
