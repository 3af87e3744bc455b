import system { Disk, FakeDisk, Fs }
import unix { FileControl, FileInfo }
import ./fixtures { make_tree }
import ./search { investigate }
import ./summaries { summary }
import ./tree { Tree }

with Fs, Disk, FileInfo, FileControl = FakeDisk.new()

// The summary of a search with --moved, with each result's cost.
fn moved(pasted: Str, limit: Size = 100) -> Text {
  answer = investigate(Tree.locate("/share"), pasted, limit, :moved_files)
  summary(answer, ending => "{ending.reading.path} at {ending.cost()}")
}

test "an archived plan displaces this year's" {
  make_tree(["Plans/2027/SPD.pdf"])
  expect moved("Plans/2024/SPD.pdf") == "guessed: Plans/2027/SPD.pdf at 17"
  make_tree(["Archive/Old/Plans/2024/SPD.pdf"])
  expect moved("Plans/2024/SPD.pdf") == "guessed: Archive/Old/Plans/2024/SPD.pdf at 12"
}

test "each pasted folder costs 5 unless a real one is a spelling of it, in any order" {
  make_tree(["x/y/a b/c/f"])
  expect moved(each("f", "c/AB/f", "c/c/f", "./c/../f", "c//f")) == "guessed: x/y/a b/c/f at 12"
  expect moved(each("z/f", "a_b/c/f", "f/f")) == "guessed: x/y/a b/c/f at 17"
  expect moved("z/z/f") == "guessed: x/y/a b/c/f at 22"
}

test "the last name may be a folder's, and is respelled at the usual cost" {
  make_tree(["x/y/Plans /"])
  expect moved("plans") == "guessed: x/y/Plans  at 15"
  expect moved(`S:\Plans`) == "guessed: x/y/Plans  at 16"
}

test "a bare name costs 12 anywhere, unless a skipped level reaches it for less" {
  make_tree(["a/f", "a/b/f", "a/b/c/f"])
  expect moved("f") == "guessed: a/f at 10, a/b/c/f at 12, a/b/f at 12"
}

test "a file may have been moved to the top" {
  make_tree(["f"])
  expect moved("a/b/f") == "guessed: f at 22"
}

test "no near name is tried, and no move after another guess" {
  make_tree(["Forms/f", "x/v/w/y/f"])
  expect moved("Fomrs") == "missing: Fomrs at 0"
  expect moved("/share/z/z/f") == "guessed: Forms/f at 24, x/v/w/y/f at 24"
  expect moved("Forms/z/z/z/share/w/y/f") == "guessed: x/v/w/y/f at 37"
}

test "the search doesn't go through a link, but one may have the name" {
  make_tree(["../other/a/f", "x/y/out -> /other", "x/y/up -> /share", "x/y/g -> /other/a/f"])
  expect moved("f") == "missing: f at 0"
  expect moved("g") == "guessed: x/y/g at 12"
}

test "a folder that can't be searched rules out missing" {
  make_tree(["x/y/hr/", each("x/y/hr = 000", "x/y/hr = 400", "x/y/hr = 100")])
  expect moved("f") == "unsure: f at 0, ?/share/x/y/hr"
}

test "a locked folder is listed only if a file in it could be as good as the first" {
  make_tree(["x/y/hr/", "x/y/hr = 000", "x/y/f", "x/g"])
  expect moved("y/f") == "guessed: x/y/f at 10"
  expect moved("f") == "guessed: x/y/f at 12, ?/share/x/y/hr"
  expect moved("z/g") == "guessed: x/g at 17, ?/share/x/y/hr"
}

test "the exact name is asked for in a folder that can't be listed" {
  make_tree(["x/drop/f", "x/drop = 100"])
  expect moved("f") == "guessed: x/drop/f at 12, ?/share/x/drop"
}

test "a moved file that can't be read is blocked" {
  make_tree(["x/y/f", "x/y/f = 000"])
  expect moved("f") == "blocked: x/y/f at 12"
}

test "no move is offered if the path is found, blocked or stuck at any cost" {
  path = "A/B/C/D/E/F/G/H/plan"
  (entries, verdict): (List<Text>, Text) =
    each(([path], "corrected"), ([path, "{path} = 000"], "blocked"), (["{path} -> gone"], "stuck"))

  make_tree(["x/y/{path.lower_ascii()}"])
  for entry in entries { make_tree([entry]) }
  expect moved(path.lower_ascii()) == "{verdict}: {path} at 16"
}

test "a path that both a move and a skipped level give is counted once" {
  make_tree(["old/Plans/f", "x/y/plans/f"])
  expect moved("plans/f", limit: 2) == "guessed: old/Plans/f at 12, x/y/plans/f at 12"
  expect moved("plans/f", limit: 1) fails _
}

test "whatever the disk fails at, a moved file isn't called missing" {
  set_time_limit(120s)
  make_tree(["Archive/Old/Plans/f", "Plans/"])
  tree = Tree.locate("/share")
  simulate(() => {
    expect investigate(tree, each("Plans/f", "F"), fallback: :moved_files).verdict != :missing
  })
}
