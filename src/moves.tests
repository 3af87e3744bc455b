import system { Disk, FakeDisk, Fs }
import unix { FileControl, FileInfo }
import ./search { investigate }
import ./tree { Tree }
import ./trees { make_tree }

with Fs, Disk, FileInfo, FileControl = FakeDisk.new()

// The verdict, the ranked paths with their costs, and then each place that couldn't be searched.
fn found(pasted: Str, limit: Size = 100) -> Text {
  answer = investigate(Tree.locate("/share"), pasted, limit, :moved_files)
  paths = answer.ranked.map(ending => "{ending.reading.path} at {ending.cost()}")
  doubts = answer.unsearched.map(stop => "?{stop.place()}")
  "{answer.verdict.name}: {(paths + doubts).join(", ")}"
}

test "an archived plan displaces this year's" {
  make_tree(["Plans/2027/SPD.pdf"])
  expect found("Plans/2024/SPD.pdf") == "guessed: Plans/2027/SPD.pdf at 17"
  make_tree(["Archive/Old/Plans/2024/SPD.pdf"])
  expect found("Plans/2024/SPD.pdf") == "guessed: Archive/Old/Plans/2024/SPD.pdf at 12"
}

test "each pasted folder costs 5 unless a real one is a spelling of it, in any order" {
  make_tree(["x/y/a b/c/f"])
  expect found(each("f", "c/AB/f", "c/c/f", "./c/../f", "c//f")) == "guessed: x/y/a b/c/f at 12"
  expect found(each("z/f", "a_b/c/f", "f/f")) == "guessed: x/y/a b/c/f at 17"
  expect found("z/z/f") == "guessed: x/y/a b/c/f at 22"
}

test "the last name may be a folder's, and is respelled at the usual cost" {
  make_tree(["x/y/Plans /"])
  expect found("plans") == "guessed: x/y/Plans  at 15"
  expect found(`S:\Plans`) == "guessed: x/y/Plans  at 16"
}

test "a bare name costs 12 anywhere, unless a skipped level reaches it for less" {
  make_tree(["a/f", "a/b/f", "a/b/c/f"])
  expect found("f") == "guessed: a/f at 10, a/b/c/f at 12, a/b/f at 12"
}

test "it may have been moved to the top" {
  make_tree(["f"])
  expect found("a/b/f") == "guessed: f at 22"
}

test "no near name is tried, and no move after another guess" {
  make_tree(["Forms/f", "x/v/w/y/f"])
  expect found("Fomrs") == "missing: Fomrs at 0"
  expect found("/share/z/z/f") == "guessed: Forms/f at 24, x/v/w/y/f at 24"
  expect found("Forms/z/z/z/share/w/y/f") == "guessed: x/v/w/y/f at 37"
}

test "the search doesn't go through a link, but one may have the name" {
  make_tree(["../other/a/f", "x/y/out -> /other", "x/y/up -> /share", "x/y/g -> /other/a/f"])
  expect found("f") == "missing: f at 0"
  expect found("g") == "guessed: x/y/g at 12"
}

test "a folder that can't be searched rules out missing" {
  make_tree(["x/y/hr/", each("x/y/hr = 000", "x/y/hr = 400", "x/y/hr = 100")])
  expect found("f") == "unsure: f at 0, ?/share/x/y/hr"
}

test "it's listed only if something in it could be as good as the first" {
  make_tree(["x/y/hr/", "x/y/hr = 000", "x/y/f", "x/g"])
  expect found("y/f") == "guessed: x/y/f at 10"
  expect found("f") == "guessed: x/y/f at 12, ?/share/x/y/hr"
  expect found("z/g") == "guessed: x/g at 17, ?/share/x/y/hr"
}

test "the exact name is asked for in a folder that can't be listed" {
  make_tree(["x/drop/f", "x/drop = 100"])
  expect found("f") == "guessed: x/drop/f at 12, ?/share/x/drop"
}

test "a moved file that can't be read is blocked" {
  make_tree(["x/y/f", "x/y/f = 000"])
  expect found("f") == "blocked: x/y/f at 12"
}

test "no move is offered if the path is found, blocked or stuck at any cost" {
  path = "A/B/C/D/E/F/G/H/plan"
  (entries, verdict): (List<Text>, Text) =
    each(([path], "corrected"), ([path, "{path} = 000"], "blocked"), (["{path} -> gone"], "stuck"))

  make_tree(["x/y/{path.lower_ascii()}"])
  for entry in entries { make_tree([entry]) }
  expect found(path.lower_ascii()) == "{verdict}: {path} at 16"
}

test "a path that both a move and a skipped level give is counted once" {
  make_tree(["old/Plans/f", "x/y/plans/f"])
  expect found("plans/f", limit: 2) == "guessed: old/Plans/f at 12, x/y/plans/f at 12"
  expect found("plans/f", limit: 1) fails _
}

test "whatever the disk fails at, a moved file isn't called missing" {
  set_time_limit(120s)
  make_tree(["Archive/Old/Plans/f", "Plans/"])
  tree = Tree.locate("/share")
  simulate(() => {
    expect investigate(tree, each("Plans/f", "F"), fallback: :moved_files).verdict != :missing
  })
}
