import system { Disk, FakeDisk, Fs }
import unix { FileControl, FileInfo }
import ./fixtures { make_tree }
import ./ranking
import ./reading { Reading }
import ./search { investigate }
import ./summaries { found }

with Fs, Disk, FileInfo, FileControl = FakeDisk.new()

test "a path that's as cheap without a guess isn't called one, whichever is recorded first" {
  make_tree(["f"])
  tree = Tree.locate("/share")
  pasted = Reading.as_pasted("F")
  guess = pasted.rewritten(:added_level, "f")
  plain = pasted.corrected(List.filled(5, Reason.letter_case), 0, 1, "f")
  var walker = Walker.new(tree, "F")
  for reading in each([guess, plain], [plain, guess]) {
    walker.start(Start { reading, role: :believed }, Leeway.fixed())
  }

  expect ranking.judge(walker.findings.endings.values(), []).verdict == :corrected
}

// How many bytes of paths a search holds when it's done, apart from the folders' own.
fn bytes_held(tree: Str, pasted: Str) -> Int {
  var walker = Walker.new(Tree.locate(tree), pasted)
  _ = search.run(edit walker, :near_names)
  walker.findings.endings.keys().sum(path => path.size)
    + walker.visits.keys().sum(unread => unread.size)
}

// Makes a tree that has the same entries in each person's folder, and returns its path.
fn staffed(people: Int, entries: [Str]) -> Text {
  for person in 0..people {
    for entry in entries { make_tree(["{people}/staff/{person + 10}/{entry}"]) }
  }

  "/share/{people}"
}

test "a messy paste isn't kept again for each person who has no such file" {
  pasted = ` "S:\staff\claims\my%20plan.pdf". `
  expect bytes_held(staffed(12, ["claims/"]), pasted) == bytes_held(staffed(4, ["claims/"]), pasted)
}

test "each further person takes no more memory than what's shown for them" {
  set_time_limit(120s)
  entries: List<Str> = each(
    ["claims/"],
    ["claims"],
    ["Claims/x/", "claims/"],
    ["claims/", "claims = 000"],
    ["claims -> gone"],
  )

  (few, more) = (staffed(3, entries), staffed(6, entries))
  pasted = each(`"staff\claims\x\a%20b".`, "(staff/nobody/claims/a%2520b/). ", "staff/claims/a\nb ")
  shown = [few[..], more[..]].map(tree => {
    investigate(Tree.locate(tree), pasted).ranked.sum(ending => ending.reading.path.size)
  })

  expect bytes_held(more, pasted) - bytes_held(few, pasted) <= shown[1] - shown[0]
}

test "a folder that was passed from outside the tree is searched again through its link" {
  make_tree(["../other/File", "other -> /other"])
  expect found("/other/file") == "corrected: other/File"

  // It takes a root and a change of case. A renamed folder would give the same path for far more.
  expect investigate(Tree.locate("/share"), "/other/file").ranked[0].cost() == 4
}

test "a cheaper way into a folder is followed, though a costlier one found no file there" {
  make_tree(["A/hr/f", "a  -> A", "A/hr = 000"])
  expect found("a/hr/f") == "blocked: a /hr/f"
}

test "a way into a folder is followed if it only turns out cheaper at its second name" {
  make_tree(["A/b/hr/f", "a /B -> ../A/b", "A/b/hr = 000"])
  expect found("a/b/hr/f") == "blocked: A/b/hr/f"
}

test "twin links back to one folder don't multiply the work" {
  make_tree(["AA -> .", "aA -> ."])
  expect found("aa/".repeat(30) + "x") == "missing: " + "AA/".repeat(30) + "x"
}
