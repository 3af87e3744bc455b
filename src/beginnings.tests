// Checks README.md's rule for when leaving out a path's beginning is a guess.
import system { Disk, FakeDisk, Fs }
import unix { FileControl, FileInfo }
import ./search { investigate }
import ./tree { Tree }
import ./trees { make_tree }

with Fs, Disk, FileInfo, FileControl = FakeDisk.new()

const top: List<Text> = ["plan", "Staff/Ann/", "New Hires/", "T:/", "Current -> Staff", "notes"]
  + ["HR/", "HR = 000", "Cy%20Ng/", `In\Out/`, "a%20b", `a\b`]

// Its own path, by either way, has names that are at its top too.
fn make_benefits() -> Tree {
  for entry in top { make_tree(["staff/Benefits/{entry}"]) }
  make_tree(["current -> staff"])
  Tree.locate("/share/current/Benefits")
}

table Start  | text: Str                  | counts: Bool {
  nothing    | ""                         | false
  slash      | "/"                        | false
  drive      | "T:/"                      | false
  server     | "//staff/"                 | false
  share      | "//fs01/dept/"             | false
  own_share  | "//fs01/staff/"            | true
  mount      | "/media/bob/"              | false
  real_path  | "/share/staff/Benefits/"   | false
  given_path | "/Share/Current/benefits/" | false
  other_path | "/share/staff/old/"        | true
}

table Level | text: Str     | counts: Bool {
  stranger  | "Old"         | false
  dot       | "."           | false
  deeper    | "Ann"         | false
  file      | "notes"       | false
  folder    | "Staff"       | true
  respelled | "newhires"    | true
  link      | "Current"     | true
  locked    | "HR"          | true
  escaped   | "new%20hires" | true
  percent   | "cy%20ng"     | true
  backslash | `In\Out`      | true
  mixed     | `Old\Staff`   | true
}

type Levels = List<Level> where it.size <= 4

test "the top's file is Found just if no name that's left out is a folder there" (levels: Levels) {
  set_time_limit(120s)
  tree = make_benefits()
  file = each("plan", "a%20b", `a\b`)
  for start in Start.all {
    pasted = start.text + levels.map(level => "{level.text}/").join("") + "BENEFITS/{file}"
    verdict = investigate(tree, pasted).verdict
    expect verdict is :corrected | :guessed | :blocked
    is_guess = start.counts or levels.any(level => level.counts)
    expect (pasted, verdict == :corrected) == (pasted, not is_guess)
  }
}
