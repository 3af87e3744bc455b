// Locked folders, broken links and a disk that fails
import system { Disk, FakeDisk, Fs }
import unix { FileControl, FileInfo }
import ./fixtures { make_tree }
import ./search { investigate }
import ./summaries { found }
import ./tree { Tree }

with Fs, Disk, FileInfo, FileControl = FakeDisk.new()

test "a misspelled folder that refuses entry is blocked" {
  make_tree(["HR/f", "HR = 000"])
  expect found("'hr/f'") == "blocked: HR/f"
}

test "in a folder that can't be listed, nothing is called missing" {
  make_tree(["drop/Plan", "drop/in/f", "drop = 100"])
  expect found("drop/Plan") == "opens: drop/Plan"
  expect found("drop/in /f") == "corrected: drop/in/f, ?/share/drop"
  expect found("drop/plan") == "unsure: drop/plan, ?/share/drop"
}

test "a link into a blocked folder is blocked, and not broken" {
  make_tree(["hr/claims/f", "first -> second", "second -> hr/claims", "hr = 000"])
  expect found("FIRST/f") == "blocked: first/f"
}

test "a broken link comes before the file that it may have meant" {
  make_tree(["2027/plan", "Current -> 2026"])
  expect found("Current/plan") == "stuck: Current/plan, 2027/plan"
}

test "a chain of more links than Linux follows is stuck" {
  links = List.filled_by(90, index => "link{index} -> link{index + 1}")
  make_tree(links.map(link => link[..]) + ["link90"])
  expect found("link50") == "opens: link50"
  expect found(each("link49", "link0")).starts_with("stuck")
}

test "a blocked folder off to the side isn't blamed for a file that's gone" {
  make_tree(["ann/private/", "bob/private/", "bob/private = 000"])
  expect found("ann/private/f") == "unsure: ann/private/f, ?/share/bob/private"
  expect found("private/f") == "blocked: bob/private/f"
}

test "a blocked folder off to the side isn't blamed when a costlier guess gets further still" {
  make_tree(["ann/private/2027/x/", "bob/private/", "bob/private = 000"])
  expect found("ann/private/2026/x/f") == "unsure: ann/private/2027/x/f, ?/share/bob/private"
}

test "a broken link off to the side isn't blamed for a file that's gone" {
  make_tree(["ann/latest/", "bob/latest -> gone"])
  expect found("ann/latest/f") == "missing: ann/latest/f"
}

test "a folder that fails to be listed isn't taken for an empty one" {
  make_tree(["F"])
  for _round in 0..3 { FileInfo.read_folder.answer_next(:failed(:other)) }
  expect found("f") == "unsure: f, ?/share"
}

test "a folder that fails once and then refuses to be listed is reported as blocked" {
  make_tree(["F"])
  FileInfo.read_folder.answer_next(:failed(:other))
  FileInfo.read_folder.answer_next(:failed(:denied))
  answer = investigate(Tree.locate("/share"), "f")
  expect answer.unsearched is [:failed("/share", _), :refuses_reading(_)]
}

test "a folder that only fails once levels are being guessed isn't taken for searched" {
  make_tree(["Benefits/2027/plan"])
  tree = Tree.locate("/share")
  simulate(replay: "error(FileInfo.stat, 11, failed(other))", () => {
    answer = investigate(tree, "Benefits/2025/plan")
    expect answer.verdict == :unsure and answer.unsearched is [:failed("/share/Benefits", _)]
  })
}

test "a folder that only fails once a name is being guessed isn't taken for searched" {
  make_tree(["Benefits/plan"])
  tree = Tree.locate("/share")
  simulate(replay: "error(FileInfo.stat, 6, failed(other))", () => {
    answer = investigate(tree, "Benefits/plam")
    expect answer.verdict == :unsure and answer.unsearched is [:failed("/share/Benefits", _)]
  })
}

test "whatever the disk fails at, a file that's there isn't called missing" {
  set_time_limit(120s)
  make_tree(["Benefits/2027/plan", "Benefits/2026/", "Current -> Benefits/2027"])
  tree = Tree.locate("/share")
  pasted = each(
    "Current/plan",
    `"benefits\plan"`,
    "/share/Benefits/old/2027/PLAN",
    "Benefits/2025/plan",
    "Curent/plan",
  )
  simulate(() => {
    answer = investigate(tree, pasted)
    expect answer.verdict != :missing
  })
}
