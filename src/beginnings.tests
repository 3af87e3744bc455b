// Checks which beginnings a path has, and README.md's rule for when it's a guess to leave one out.
import system { Disk, FakeDisk, Fs }
import unix { FileControl, FileInfo }
import ./fixtures { make_tree }
import ./search { investigate }

with Fs, Disk, FileInfo, FileControl = FakeDisk.new()

// What's left of the path after each beginning, for a tree that's called Shared.
fn rests(path: Str) -> List<Text> {
  beginnings_of(path, ["/srv/Shared"]).map(beginning => Text(path[beginning.end..]))
}

test rests {
  "a/b"               => []
  "/a/b"              => ["a/b"]
  "S:/a/b"            => ["a/b"]
  "S:"                => [""]
  "/S:/a"             => ["S:/a", "a"]
  "//S:/a/b"          => ["S:/a/b", "a/b"]
  "//server/dept/a"   => ["dept/a", "a"]
  "//server"          => []
  "//server/shared"   => ["shared", ""]
  "/Volumes/Dept/a"   => ["Volumes/Dept/a", "a"]
  "~/work/shared//a"  => ["a"]
  "shared/a/Shared/b" => ["a/Shared/b", "b"]
}

// The folders that the longest beginning passes
fn passed(path: Str) -> List<Text> { beginnings_of(path, ["/srv/Shared"]).last()?.passed else [] }

test passed {
  "shared/a"               => []
  "//server/shared/a"      => []
  "//server/a/shared/b"    => ["a"]
  "./a/b/shared/c"         => ["a", "b"]
  "S:/a/b/shared/c"        => ["a", "b"]
  "/mnt/dept/a/shared/b"   => ["mnt", "dept", "a"]
  "/SRV/shared/a/shared/b" => ["a"]
  "/srv/a/shared/b"        => ["srv", "a"]
  "srv/shared/a"           => ["srv"]
}

test "the tree's own path is only let off as a relative one if it's the whole beginning" {
  expect beginnings_of("a/shared/b/shared/c", ["a/Shared"])
      .map(beginning => beginning.passed.join(" "))
    == ["", "a shared b"]
}

const top: List<Text> = ["plan", "Staff/Ann/", "New Hires/", "T:/", "Current -> Staff", "notes"]
  + ["HR/", "HR = 000", "Cy%20Ng/", `In\Out/`, "a%20b", `a\b`]

// Its own path, by either way, has names that are at its top too.
fn make_benefits() -> Tree {
  for entry in top { make_tree(["staff/Benefits/{entry}"]) }
  make_tree(["current -> staff"])
  Tree.locate("/share/current/Benefits")
}

table Front  | text: Str                  | counts: Bool {
  nothing    | ""                         | false
  slash      | "/"                        | false
  drive      | "T:/"                      | false
  server     | "//staff/"                 | false
  share      | "//fs01/dept/"             | false
  own_share  | "//fs01/staff/"            | true
  mount      | "/media/bob/"              | false
  real_path  | "/share/staff/Benefits/"   | false
  given_path | "/Share/Current/benefits/" | false
  other_path | "/share/staff/old/"        | true
}

table Level | text: Str     | counts: Bool {
  stranger  | "Old"         | false
  dot       | "."           | false
  deeper    | "Ann"         | false
  file      | "notes"       | false
  folder    | "Staff"       | true
  respelled | "newhires"    | true
  link      | "Current"     | true
  locked    | "HR"          | true
  escaped   | "new%20hires" | true
  percent   | "cy%20ng"     | true
  backslash | `In\Out`      | true
  mixed     | `Old\Staff`   | true
}

type Levels = List<Level> where it.size <= 4

test "the top's file is Found just if no name that's left out is a folder there" (levels: Levels) {
  set_time_limit(120s)
  tree = make_benefits()
  file = each("plan", "a%20b", `a\b`)
  for front in Front.all {
    pasted = front.text + levels.map(level => "{level.text}/").join("") + "BENEFITS/{file}"
    verdict = investigate(tree, pasted).verdict
    expect verdict is :corrected | :guessed | :blocked
    is_guess = front.counts or levels.any(level => level.counts)
    expect (pasted, verdict == :corrected) == (pasted, not is_guess)
  }
}
