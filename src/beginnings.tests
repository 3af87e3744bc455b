// Checks which beginnings a path has, and README.md's rule for when it's a guess to leave one out.
import system { Disk, FakeDisk, Fs }
import unix { FileControl, FileInfo }
import ./fixtures { make_tree }
import ./search { investigate }
import ./summaries { found }

with Fs, Disk, FileInfo, FileControl = FakeDisk.new()

// What's left of the path after each beginning, for a tree that's called Shared.
fn rests(path: Str) -> List<Text> {
  beginnings_of(path, ["/srv/Shared"]).map(beginning => Text(path[beginning.end..]))
}

test rests {
  "a/b"               => []
  "/a/b"              => ["a/b"]
  "S:/a/b"            => ["a/b"]
  "S:"                => [""]
  "/S:/a"             => ["S:/a", "a"]
  "//S:/a/b"          => ["S:/a/b", "a/b"]
  "//server/dept/a"   => ["dept/a", "a"]
  "//server"          => []
  "//server/shared"   => ["shared", ""]
  "/Volumes/Dept/a"   => ["Volumes/Dept/a", "a"]
  "~/work/shared//a"  => ["a"]
  "shared/a/Shared/b" => ["a/Shared/b", "b"]
}

// The folders that the longest beginning passes
fn passed(path: Str) -> List<Text> { beginnings_of(path, ["/srv/Shared"]).last()?.passed else [] }

test passed {
  "shared/a"               => []
  "//server/shared/a"      => []
  "//server/a/shared/b"    => ["a"]
  "./a/b/shared/c"         => ["a", "b"]
  "S:/a/b/shared/c"        => ["a", "b"]
  "/mnt/dept/a/shared/b"   => ["mnt", "dept", "a"]
  "/SRV/shared/a/shared/b" => ["a"]
  "/srv/a/shared/b"        => ["srv", "a"]
  "srv/shared/a"           => ["srv"]
}

test "the tree's own path is only let off as a relative one if it's the whole beginning" {
  expect beginnings_of("a/shared/b/shared/c", ["a/Shared"])
      .map(beginning => beginning.passed.join(" "))
    == ["", "a shared b"]
}

const top: List<Text> = ["plan", "Staff/Ann/", "New Hires/", "T:/", "Current -> Staff", "notes"]
  + ["HR/", "HR = 000", "Cy%20Ng/", `In\Out/`, "a%20b", `a\b`]

// Its own path, by either way, has names that are at its top too.
fn make_benefits() -> Tree {
  for entry in top { make_tree(["staff/Benefits/{entry}"]) }
  make_tree(["current -> staff"])
  Tree.locate("/share/current/Benefits")
}

table Front  | text: Str                  | counts: Bool {
  nothing    | ""                         | false
  slash      | "/"                        | false
  drive      | "T:/"                      | false
  server     | "//staff/"                 | false
  share      | "//fs01/dept/"             | false
  own_share  | "//fs01/staff/"            | true
  mount      | "/media/bob/"              | false
  real_path  | "/share/staff/Benefits/"   | false
  given_path | "/Share/Current/benefits/" | false
  other_path | "/share/staff/old/"        | true
}

table Level | text: Str     | counts: Bool {
  stranger  | "Old"         | false
  dot       | "."           | false
  deeper    | "Ann"         | false
  file      | "notes"       | false
  folder    | "Staff"       | true
  respelled | "newhires"    | true
  link      | "Current"     | true
  locked    | "HR"          | true
  escaped   | "new%20hires" | true
  percent   | "cy%20ng"     | true
  backslash | `In\Out`      | true
  mixed     | `Old\Staff`   | true
}

type Levels = List<Level> where it.size <= 4

test "the top's file is Found just if no name that's left out is a folder there" (levels: Levels) {
  set_time_limit(120s)
  tree = make_benefits()
  file = each("plan", "a%20b", `a\b`)
  for front in Front.all {
    pasted = front.text + levels.map(level => "{level.text}/").join("") + "BENEFITS/{file}"
    verdict = investigate(tree, pasted).verdict
    expect verdict is :corrected | :guessed | :blocked
    is_guess = front.counts or levels.any(level => level.counts)
    expect (pasted, verdict == :corrected) == (pasted, not is_guess)
  }
}

test "another computer's way to the tree is replaced by its top" {
  make_tree(["Benefits/plan 1"])
  pasted = each(
    `S:\Benefits\plan 1`,
    `\\files\dept\Benefits\plan 1`,
    "file:///S:/Benefits/plan%201",
    "smb://files/dept/Benefits/plan%201",
    "/Volumes/dept/Benefits/plan 1",
    "/Benefits/plan 1",
    "/old/home/Share/Benefits/plan 1",
  )
  expect found(pasted) == "corrected: Benefits/plan 1"
}

test "a beginning by itself is the tree, and what's missing below one is named" {
  make_tree(["Benefits/"])
  expect found(`S:\`) == "corrected: ."
  expect found(`S:\Pensions\f`) == "missing: Pensions/f"
  expect found("/share/Pensions/f") == "missing: /share/Pensions/f"
}

test "a file's name isn't taken for the name of a share" {
  make_tree(["Forms/w4.pdf"])
  expect found("file://Forms/w4.pdf") == "guessed: Forms/w4.pdf"
  expect found("/media/gone.pdf") == "missing: /media/gone.pdf"
  expect found(`\\files\gone.pdf`) == "missing: gone.pdf"
}

test "a share by itself is only the tree if it has the tree's name" {
  make_tree(["Forms/w4.pdf"])
  expect found(`\\files\share`) == "corrected: ."
  expect found(`\\files\dept`) == "missing: dept"
}

table Prefix | text: Str {
  slash      | "/"
  server     | `\\files\`
  url        | "smb://"
  mount      | "/Volumes/"
  drive      | `S:\`
  tree       | "share/"
  folder     | "a/"
  stranger   | "x/"
}

type Prefixes = List<Prefix> where it.size <= 4

test "however a path begins, nothing is offered for a name that's nowhere" (start: Prefixes) {
  make_tree(["a/a/f", "f"])
  pasted = start.map(prefix => prefix.text).join("") + "gone"
  expect found(pasted).starts_with("missing")
}

test "a subfolder that has the tree's name isn't taken for the tree" {
  make_tree(["plan", "Staff/Ann/share/plan", "Staff/Bob/share/plan", "Staff/Bob = 000"])
  expect found(`S:\staff\ann\share\plan`) == "corrected: Staff/Ann/share/plan"
  expect found(`S:\staff\bob\share\plan`) == "blocked: Staff/Bob/share/plan, plan"
  expect found("Staff/share") == "guessed: Staff/Ann/share, ?/share/Staff/Bob"
  expect found("Staff/Ann/share/gone/share")
    == "unsure: Staff/Ann/share/gone/share, ?/share/Staff/Bob"
}

table InnerLevel | text: Str {
  tree           | "share"
  mount          | "media"
  other          | "a"
}

type InnerLevels = List<InnerLevel> where it.size <= 2

test "a path that's only in the wrong case leads where it was meant to" (inner: InnerLevels) {
  levels = [Text(each("a", "media"))] + inner.map(level => Text(level.text)) + ["f"]
  path = levels.join("/")

  // Wherever a beginning could be cut off, there's another file for the rest to lead to.
  make_tree(List.filled_by(levels.size, at => levels[at..].join("/")).map(file => file[..]))
  is_locked = each(false, true)
  if is_locked { make_tree(["{levels[0]} = 000"]) }

  pasted = each("", "./", "/", "S:/", "//files/dept/", "/old/share/") + path.upper_ascii()
  first = investigate(Tree.locate("/share"), pasted).ranked[0]
  expect first.reading.path.trim_prefix("./").lower_ascii() == path
  expect (first.outcome is :stops(:refuses_entry(_))) == is_locked
}

test "a tree that's given as . isn't named ." {
  make_tree(["f"])
  expect investigate(Tree.locate("/share/."), "x/y/./f").verdict == :missing
}

test "leaving out one of the tree's own folders is a guess" {
  make_tree(["plan", "Staff/"])
  expect found("Staff/share/plan") == "guessed: plan"
  expect found("old/share/plan") == "corrected: plan"
}

test "a beginning may end in the tree's own name, even if that looks wrapped" {
  name = each("b%20c", `b\c`, "> b")
  make_tree(["{name}/plan"])
  answer = investigate(Tree.locate("/share/{name}"), each("", "S:/") + "{name}/plan")
  expect answer.verdict == :corrected and answer.ranked[0].reading.path == "plan"
}

test "wrapping isn't taken for a folder at the top, even if that can't be listed" {
  make_tree(["plan", ". = 100"])
  expect found(each("", "> ", "file:///") + "S:/share/plan").starts_with("corrected: plan")
}
