// However a path is written, it has to get the answer that it gets bare. These tests draw trees
// with locks and broken links, and paths that are right or out of date.
import random
import system { Disk, FakeDisk, Fs }
import unix { FileControl, FileInfo }
import ./ending { Ending }
import ./fixtures { make_what_fits, pick }
import ./ranking { Verdict }
import ./search { Fallback, investigate }
import ./tree { Tree }

with Fs, Disk, FileInfo, FileControl = FakeDisk.new()

// What the way of writing a path mustn't change
data Gist { verdict: Verdict, firsts: List<Text>, offered: List<Text> }

fn gist(pasted: Str, fallback: Fallback) -> Gist {
  answer = investigate(Tree.locate("/share"), pasted, fallback: fallback)
  Gist {
    verdict: if answer.verdict == :opens { :corrected } else { answer.verdict },
    firsts: places(answer.ranked.filter(shown => shown.cost() == answer.ranked[0].cost())),
    offered: places(answer.ranked.filter(shown => shown.is_candidate())),
  }
}

fn places(endings: [Ending]) -> List<Text> {
  Set.of(endings.map(ending => match ending.outcome {
    :opens(item) | :exists(item, _) => item.real
    :stops(stop) => "stops at {stop.place()}"
  }))
    .keys()
    .sorted()
}

// Some are spellings of others, some are near, and one is the tree's own.
const names: List<Text> = [
  "a", "A", "a ", "#a", "b c", "B C", "share", "Mark", "Mary", "f 17", "f 2017",
]

fn drawn_names(edit rng: random.Rng) -> List<Text> {
  List.filled_by(rng.between(1, 3), _ => pick(edit rng, names))
}

// Returns the lines that made it.
fn make_drawn_tree(edit rng: random.Rng, paths: [List<Text>]) -> List<Text> {
  // Wherever a beginning could be cut off, there's often another file for the rest to lead to.
  lines = (paths + paths.map(path => copy path[rng.below(path.size)..])).map(
    path => path.join("/") + pick(edit rng, ["", "", "", "/", "/", " -> gone"])
  )
  locks = List.filled_by(rng.below(3), _ => {
    path = paths[rng.below(paths.size)]
    "{path[..rng.between(1, path.size)].join("/")} = {pick(edit rng, ["000", "000", "100"])}"
  })

  top: List<Text> = if rng.chance(0.1) { [". = 100"] } else { [] }
  make_what_fits(lines + locks + top)
}

fn out_of_date(edit rng: random.Rng, path: [Text]) -> Text {
  var parts = path.map(name => if rng.chance(0.2) { pick(edit rng, names) } else { name })
  if parts.size > 1 and rng.chance(0.15) { _ = parts.remove(rng.below(parts.size)) }
  if rng.chance(0.3) { parts.insert(rng.below(parts.size), pick(edit rng, names)) }
  parts.join("/")
}

// Compares each way that `write` gives with the bare path, which begins with one of the roots.
fn compare_forms(seed: u64, roots: [Text], write: fn(Str) -> List<Text>) {
  var rng = random.new(seed)
  paths = List.filled_by(6, _ => drawn_names(edit rng))
  tree = make_drawn_tree(edit rng, paths)
  for path in paths {
    bare = pick(edit rng, roots) + out_of_date(edit rng, path)
    fallback: Fallback = if rng.chance(0.25) { :moved_files } else { :near_names }
    expected = gist(bare, fallback)
    for pasted in write(bare) {
      got = gist(pasted, fallback)
      difference = "{pasted} gets {got} and not {expected}, with {fallback.name} in {tree}"
      expect (if got == expected { "" } else { difference }) == ""
    }
  }
}

test "a link to a drive gets the bare path's answer, however many slashes it has" (seed: u64) {
  set_time_limit(120s)
  compare_forms(
    seed,
    ["S:/"],
    bare => List.filled_by(5, count => "file:/{"/".repeat(count)}{bare}"),
  )
}

fn as_link(path: Str) -> Text {
  if path.starts_with("//") { return "file:{path}" }
  if path.starts_with("/") {
    "file://{path}"
  } else if path.starts_with("S:") {
    "file:///{path}"
  } else {
    "file:{path}"
  }
}

// Swaps every other slash.
fn with_backslashes(path: Str, first: Int) -> Text {
  var text = ""
  for at, name in path.split('/') {
    if at > 0 {
      text.add(if at % 2 == first { `\` } else { "/" })
    }

    text.add(name)
  }

  text
}

fn encodings(text: Str) -> List<Text> {
  (odd, even) = (with_backslashes(text, 1), with_backslashes(text, 0))
  escaped = text.replace(" ", "%20")
  [
    text,
    escaped,
    escaped.replace("%", "%25"),
    text.percent_encode(),
    odd,
    even.replace(" ", "%20"),
    odd.replace(`\`, "%5C"),
  ]
}

fn forms_of(bare: Str) -> List<Text> {
  var forms = encodings(bare) + encodings(as_link(bare)) + [">>{bare}", "({bare}", "\"{bare}"]
  forms.extend(
    [Text(bare), with_backslashes(bare, 0), as_link(bare).replace(" ", "%20")].map(
      form => "> {form}"
    )
  )

  // These can't show whether a final space is the path's own.
  if not bare.ends_with(" ") {
    forms.extend([" {bare}", bare.replace(" c", `\ c`), bare.replace("c/", "c\n> /")])
  }

  forms
}

const all_roots: List<Text> = [
  "", "", "", "/", "S:/", "//a/dept/", "/share/", "/mnt/dept/", "/old/share/",
]

test "a path gets the same answer however it's written" (seed: u64) {
  set_time_limit(120s)
  compare_forms(seed, all_roots, forms_of)
}
