import system { Disk, FakeDisk, Fs }
import unix { FileControl, FileInfo }
import ./fixtures { make_tree }
import ./summaries { found }

with Fs, Disk, FileInfo, FileControl = FakeDisk.new()

test "each name is respelled as the folder has it" {
  make_tree(["Benefits /Open Enrollment/Ann's Plan.pdf"])
  path = "Benefits /Open Enrollment/Ann's Plan.pdf"
  expect found(`"benefits\open%20enrollment\ann’s plan.PDF"`) == "corrected: {path}"
  expect found("Bene\nfits/Open\nEnrollment/Ann's Plan.pdf") == "corrected: {path}"
  expect found("/share/Benefits/Open Enrollment") == "corrected: /share/Benefits /Open Enrollment"
}

test "an exact path comes before its twins, and twins that tie are all shown" {
  make_tree(["plan", "Plan", "plan ", "a%20b", "a b"])
  expect found("plan") == "opens: plan, plan , Plan"
  expect found("PLAN") == "corrected: Plan, plan, plan "
  expect found("a%20b") == "opens: a%20b, a b"
}

test "an exact folder that leads nowhere doesn't hide its twin" {
  make_tree(["hr/other", "HR/f"])
  expect found("hr/f") == "corrected: HR/f"
}

test "a misspelled folder that refuses entry is blocked" {
  make_tree(["HR/f", "HR = 000"])
  expect found("'hr/f'") == "blocked: HR/f"
}

test "in a folder that can't be listed, nothing is called missing" {
  make_tree(["drop/Plan", "drop/in/f", "drop = 100"])
  expect found("drop/Plan") == "opens: drop/Plan"
  expect found("drop/in /f") == "corrected: drop/in/f, ?/share/drop"
  expect found("drop/plan") == "unsure: drop/plan, ?/share/drop"
}

test "nothing is corrected outside the tree, unless the tree links there" {
  make_tree(["../other/File", "linked -> /other", "F"])
  expect found("/other/File") == "opens: /other/File"
  expect found("../other/file") == "missing: ../other/file"
  expect found("linked/file") == "corrected: linked/File"
  expect found("../share/f") == "corrected: ../share/F"
}

test "a disk that ignores case doesn't show one file twice" {
  Fs.ignores_case = true
  make_tree(["Plan"])
  expect found("plan") == "opens: plan"
}

test "an absolute path that exists comes before the same path in the tree" {
  make_tree(["../other/f", "other/f"])
  expect found("/other/f") == "opens: /other/f, other/f"
  expect found("/share/other/f") == "opens: /share/other/f"
}

test "a level may have been skipped, added or renamed" {
  make_tree(["Benefits/2027/plan"])
  pasted = each("Benefits/plan", "2027/plan", "benefits/2027/final/PLAN", "Benefits/2026/plan")
  expect found(pasted) == "guessed: Benefits/2027/plan"
}

test "no more than one level is put in or taken out, and never the last" {
  make_tree(["a/b/c/f"])
  expect found("a/f") == "missing: a/f"
  expect found("a/x/y/b/c/f") == "missing: a/x/y/b/c/f"
  expect found("a/b/c/g") == "missing: a/b/c/g"
}

test "every folder that could be the skipped one is shown, and a link counts" {
  make_tree(["2026/plan", "2027/plan", "Current -> 2027", "Broken -> gone"])
  expect found("plan") == "guessed: 2026/plan, 2027/plan, Current/plan"
}

test "a change of spelling beats a change of level" {
  make_tree(["A/B/F", "a/old/b/f"])
  expect found("a/b/f") == "corrected: A/B/F"
}

test "a path that opens without a guess comes before a guess that ties with it" {
  make_tree(["z/b/c/d/f", "A/Z/B/C/D/F"])
  expect found("Z/B/C/D/F") == "corrected: z/b/c/d/f, A/Z/B/C/D/F"
}

test "a blocked folder that could be the skipped one is reported" {
  make_tree(["open/g", "hr/f", "hr = 000"])
  expect found("f") == "unsure: f, ?/share/hr"
  expect found("g") == "guessed: open/g, ?/share/hr"
  expect found("open/G") == "corrected: open/g"
}

test "a blocked folder isn't swapped for a colleague's" {
  make_tree(["staff/ann/claim", "staff/bob/claim", "staff/claim", "staff/ann = 000"])
  expect found(each("staff/ann/claim", "Staff/ANN/claim")) == "blocked: staff/ann/claim"
}

test "a broken link comes before the file that it may have meant" {
  make_tree(["2027/plan", "Current -> 2026"])
  expect found("Current/plan") == "stuck: Current/plan, 2027/plan"
}

test "a folder that fails to be listed isn't taken for an empty one" {
  make_tree(["F"])
  for _round in 0..3 { FileInfo.read_folder.answer_next(:failed(:other)) }
  expect found("f") == "unsure: f, ?/share"
}

test "a folder that fails once and then refuses to be listed is reported as blocked" {
  make_tree(["F"])
  FileInfo.read_folder.answer_next(:failed(:other))
  FileInfo.read_folder.answer_next(:failed(:denied))
  answer = investigate(Tree.locate("/share"), "f")
  expect answer.unsearched is [:failed("/share", _), :refuses_reading(_)]
}

test "a folder that only fails once levels are being guessed isn't taken for searched" {
  make_tree(["Benefits/2027/plan"])
  tree = Tree.locate("/share")
  simulate(replay: "error(FileInfo.stat, 11, failed(other))", () => {
    answer = investigate(tree, "Benefits/2025/plan")
    expect answer.verdict == :unsure and answer.unsearched is [:failed("/share/Benefits", _)]
  })
}

test "a folder that only fails once a name is being guessed isn't taken for searched" {
  make_tree(["Benefits/plan"])
  tree = Tree.locate("/share")
  simulate(replay: "error(FileInfo.stat, 6, failed(other))", () => {
    answer = investigate(tree, "Benefits/plam")
    expect answer.verdict == :unsure and answer.unsearched is [:failed("/share/Benefits", _)]
  })
}

test "whatever the disk fails at, a file that's there isn't called missing" {
  set_time_limit(120s)
  make_tree(["Benefits/2027/plan", "Benefits/2026/", "Current -> Benefits/2027"])
  tree = Tree.locate("/share")
  pasted = each(
    "Current/plan",
    `"benefits\plan"`,
    "/share/Benefits/old/2027/PLAN",
    "Benefits/2025/plan",
    "Curent/plan",
  )
  simulate(() => {
    answer = investigate(tree, pasted)
    expect answer.verdict != :missing
  })
}

test "a blocked folder off to the side isn't blamed for a file that's gone" {
  make_tree(["ann/private/", "bob/private/", "bob/private = 000"])
  expect found("ann/private/f") == "unsure: ann/private/f, ?/share/bob/private"
  expect found("private/f") == "blocked: bob/private/f"
}

test "a blocked folder off to the side isn't blamed when a costlier guess gets further still" {
  make_tree(["ann/private/2027/x/", "bob/private/", "bob/private = 000"])
  expect found("ann/private/2026/x/f") == "unsure: ann/private/2027/x/f, ?/share/bob/private"
}

test "a broken link off to the side isn't blamed for a file that's gone" {
  make_tree(["ann/latest/", "bob/latest -> gone"])
  expect found("ann/latest/f") == "missing: ann/latest/f"
}

test "a path that's only too long with the tree's before it isn't called missing" {
  make_tree(["f"])
  pasted = "./".repeat(2047) + "f"
  expect found(pasted) == "stuck: {pasted}"
}

// Makes a file whose path in the tree has this many bytes, by way of a link, and returns that path.
fn make_deep_file(size: Int) -> Text {
  upper = "{"n".repeat(199)}/".repeat(20)
  name = "f".repeat(size - upper.size)
  make_tree([upper, "short -> {upper}", "short/{name}"])
  upper + name
}

test "a path over Linux's limit is still walked" {
  path = make_deep_file(4200)
  make_tree(["hr/", "hr = 000"])
  expect found("hr/{path}").starts_with("blocked")
  expect found(path).starts_with("stuck")
}

test "spaces that take a paste to Linux's limit aren't an obstacle" {
  make_tree(["f"])
  expect found("f".pad_end(4095)) == "corrected: f"
}

test "at any length, a path is only missing if it isn't there" {
  set_time_limit(120s)
  size = each(4080, 4086, 4089, 4095, 4096, 4250)
  path = make_deep_file(size)
  make_tree(["f", "hr/", "hr = 000"])

  // With /share/ before it, 4,089 bytes are too many.
  expect found(path).starts_with(if size < 4089 { "opens" } else { "stuck" })
  expect found("HR/{path[3..]}").starts_with("blocked")
  expect found("f".pad_end(size)) == "corrected: f"
  for slashes in [".".pad_end(size - 1, '/') + "f", ".".pad_end(size, '/')] {
    expect found(slashes).starts_with(if size < 4089 { "opens" } else { "stuck" })
  }

  gone = investigate(Tree.locate("/share"), path.replace("ff", "gg"))
  expect gone.ranked[0].outcome is :stops(:absent(_, name)) and name.starts_with("gg")
}

test "a spelling that's over the limit doesn't hide a shorter one" {
  // The longer one is tried first, and is either a tie or cheaper.
  short = each("a ", "A")
  make_tree(["f", "  a/", "{short}/"])
  rest = "/..".pad_end(4088 - short.size - 1, '/') + "f"
  expect found("a{rest}").contains("{short}{rest}")
}

test "a file isn't a folder, but a slash after it is forgiven" {
  make_tree(["plan"])
  expect found("plan/") == "corrected: plan"
  expect found("plan/x") == "missing: plan/x"
}

test ".. doesn't bear out a guessed level" {
  make_tree(["a/", "f"])
  expect found("x/../share/g") == "missing: g"
  expect found("x/./f") == "missing: x/./f"
}

test "a link into a blocked folder is blocked, and not broken" {
  make_tree(["hr/claims/f", "first -> second", "second -> hr/claims", "hr = 000"])
  expect found("FIRST/f") == "blocked: first/f"
}

test "a chain of more links than Linux follows is stuck" {
  links = List.filled_by(90, index => "link{index} -> link{index + 1}")
  make_tree(links.map(link => link[..]) + ["link90"])
  expect found("link50") == "opens: link50"
  expect found(each("link49", "link0")).starts_with("stuck")
}
