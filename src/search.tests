import system { Disk, FakeDisk, Fs }
import unix { FileControl, FileInfo }
import ./fixtures { make_tree }
import ./summaries { explained, found }

with Fs, Disk, FileInfo, FileControl = FakeDisk.new()

test "each name is respelled as the folder has it" {
  make_tree(["Benefits /Open Enrollment/Ann's Plan.pdf"])
  path = "Benefits /Open Enrollment/Ann's Plan.pdf"
  expect found(`"benefits\open%20enrollment\ann’s plan.PDF"`) == "corrected: {path}"
  expect found("Bene\nfits/Open\nEnrollment/Ann's Plan.pdf") == "corrected: {path}"
  expect found("/share/Benefits/Open Enrollment") == "corrected: /share/Benefits /Open Enrollment"
}

test "a name keeps its own last mark when a sentence adds another" {
  make_tree(["Vendors/Acme Inc./", "Employees'"])
  expect found("Vendors/Acme Inc.,") == "corrected: Vendors/Acme Inc."
  expect found(`"Employees'`) == "corrected: Employees'"
}

test "a bracket that has no partner comes off like a lone quote" {
  make_tree(["Forms/w4.pdf", "Forms/Match (v2)", "Staff/Ann/claim.pdf"])
  expect explained(`S:\Forms\w4.pdf).`) == "Forms/w4.pdf: punctuation quotes slashes other_root"
  expect explained("(Staff/Ann/claim.pdf") == "Staff/Ann/claim.pdf: quotes"
  expect explained(each("Forms/Match (v2))", "(Forms/Match (v2)")) == "Forms/Match (v2): quotes"
  expect found(each("Forms/Gone (v2)", "(Forms/Gone (v2)")) == "missing: Forms/Gone (v2)"
}

table Paired | text: Str {
  plain      | "a"
  round_end  | "a (2)"
  square_end | "a [2]"
  whole      | "(a)"
  both_ends  | "[1] a (2)"
  nested     | "([1] (a))"
}

table Stray    | text: Str {
  open_round   | "("
  close_round  | ")"
  open_square  | "["
  close_square | "]"
  quote        | `"`
}

type Strays = List<Stray> where it.size <= 2

test "whatever is caught at a path's ends comes off at once, and the names' pairs stay" (
  folder: Paired,
  name: Paired,
  before: Strays,
  after: Strays,
  is_there: Bool,
) {
  path = "{folder.text}/{name.text.replace("a", "b")}"
  make_tree([if is_there { path } else { "{folder.text}/" }])
  pasted = before.map(stray => stray.text).join("") + path + after.map(stray => stray.text).join("")

  // Those that are each other's partners aren't strays.
  strays = (before + after).map(stray => stray.text).join("")
  has_pair = ["()", "[]", `""`].any(pair => strays.cut(pair[0]).1?.has(pair[1]) == true)
  if strays.is_empty() or has_pair { return }

  expect explained(pasted) == "{path}: quotes"
  expect found(pasted) == "{if is_there { "corrected" } else { "missing" }}: {path}"
}

test "a missing name keeps its pair, even if that's at the paste's ends or is half encoded" {
  make_tree([])
  expect found("(old) Gone (v2)") == "missing: (old) Gone (v2)"
  expect found(each("Gone%20%28v2)", "Gone%20(v2%29")) == "missing: Gone (v2)"
  expect found("Gone%28v2") == "missing: Gone(v2"
}

test "a name that really has a stray bracket comes first, and is found inside a pair" {
  name = each("(a", "a)", "[a", "a]", ")a(", "a (2", "1) a", "(a (2)")
  make_tree(["a", "a (2)", name])
  expect found(name).starts_with("opens: {name}")
  expect explained("<{name}>") == "{name}: quotes"
  expect investigate(Tree.locate("/share"), "({name})").ranked
    .any(shown => { shown.reading.path == name and shown.cost() == 1 })
}

test "an exact path comes before its twins, and twins that tie are all shown" {
  make_tree(["plan", "Plan", "plan ", "a%20b", "a b"])
  expect found("plan") == "opens: plan, plan , Plan"
  expect found("PLAN") == "corrected: Plan, plan, plan "
  expect found("a%20b") == "opens: a%20b, a b"
}

test "an exact folder that leads nowhere doesn't hide its twin" {
  make_tree(["hr/other", "HR/f"])
  expect found("hr/f") == "corrected: HR/f"
}

test "a misspelled folder that refuses entry is blocked" {
  make_tree(["HR/f", "HR = 000"])
  expect found("'hr/f'") == "blocked: HR/f"
}

test "the missing name is the first that no spelling finds" {
  make_tree(["Benefits/2027/f"])
  expect found(`"benefits\2027\g"`) == "missing: Benefits/2027/g"
}

test "in a folder that can't be listed, nothing is called missing" {
  make_tree(["drop/Plan", "drop/in/f", "drop = 100"])
  expect found("drop/Plan") == "opens: drop/Plan"
  expect found("drop/in /f") == "corrected: drop/in/f, ?/share/drop"
  expect found("drop/plan") == "unsure: drop/plan, ?/share/drop"
}

test "nothing is corrected outside the tree, unless the tree links there" {
  make_tree(["../other/File", "linked -> /other", "F"])
  expect found("/other/File") == "opens: /other/File"
  expect found("../other/file") == "missing: ../other/file"
  expect found("linked/file") == "corrected: linked/File"
  expect found("../share/f") == "corrected: ../share/F"
}

test "a folder that was passed from outside the tree is searched again through its link" {
  make_tree(["../other/File", "other -> /other"])
  expect found("/other/file") == "corrected: other/File"

  // It takes a root and a change of case. A renamed folder would give the same path for far more.
  expect investigate(Tree.locate("/share"), "/other/file").ranked[0].cost() == 4
}

test "a cheaper way into a folder is followed, though a costlier one found no file there" {
  make_tree(["A/hr/f", "a  -> A", "A/hr = 000"])
  expect found("a/hr/f") == "blocked: a /hr/f"
}

test "a way into a folder is followed if it only turns out cheaper at its second name" {
  make_tree(["A/b/hr/f", "a /B -> ../A/b", "A/b/hr = 000"])
  expect found("a/b/hr/f") == "blocked: A/b/hr/f"
}

test "twin links back to one folder don't multiply the work" {
  make_tree(["AA -> .", "aA -> ."])
  expect found("aa/".repeat(30) + "x") == "missing: " + "AA/".repeat(30) + "x"
}

test "a disk that ignores case doesn't show one file twice" {
  Fs.ignores_case = true
  make_tree(["Plan"])
  expect found("plan") == "opens: plan"
}

test "another computer's way to the tree is replaced by its top" {
  make_tree(["Benefits/plan 1"])
  pasted = each(
    `S:\Benefits\plan 1`,
    `\\files\dept\Benefits\plan 1`,
    "file:///S:/Benefits/plan%201",
    "smb://files/dept/Benefits/plan%201",
    "/Volumes/dept/Benefits/plan 1",
    "/Benefits/plan 1",
    "/old/home/Share/Benefits/plan 1",
  )
  expect found(pasted) == "corrected: Benefits/plan 1"
}

test "a beginning by itself is the tree, and what's missing below one is named" {
  make_tree(["Benefits/"])
  expect found(`S:\`) == "corrected: ."
  expect found(`S:\Pensions\f`) == "missing: Pensions/f"
  expect found("/share/Pensions/f") == "missing: /share/Pensions/f"
}

test "a file's name isn't taken for the name of a share" {
  make_tree(["Forms/w4.pdf"])
  expect found("file://Forms/w4.pdf") == "guessed: Forms/w4.pdf"
  expect found("/media/gone.pdf") == "missing: /media/gone.pdf"
  expect found(`\\files\gone.pdf`) == "missing: gone.pdf"
}

test "a share by itself is only the tree if it has the tree's name" {
  make_tree(["Forms/w4.pdf"])
  expect found(`\\files\share`) == "corrected: ."
  expect found(`\\files\dept`) == "missing: dept"
}

table Beginning | text: Str {
  slash         | "/"
  server        | `\\files\`
  url           | "smb://"
  mount         | "/Volumes/"
  drive         | `S:\`
  tree          | "share/"
  folder        | "a/"
  stranger      | "x/"
}

type Beginnings = List<Beginning> where it.size <= 4

test "however a path begins, nothing is offered for a name that's nowhere" (start: Beginnings) {
  make_tree(["a/a/f", "f"])
  pasted = start.map(beginning => beginning.text).join("") + "gone"
  expect found(pasted).starts_with("missing")
}

test "a subfolder that has the tree's name isn't taken for the tree" {
  make_tree(["plan", "Staff/Ann/share/plan", "Staff/Bob/share/plan", "Staff/Bob = 000"])
  expect found(`S:\staff\ann\share\plan`) == "corrected: Staff/Ann/share/plan"
  expect found(`S:\staff\bob\share\plan`) == "blocked: Staff/Bob/share/plan, plan"
  expect found("Staff/share") == "guessed: Staff/Ann/share, ?/share/Staff/Bob"
  expect found("Staff/Ann/share/gone/share")
    == "unsure: Staff/Ann/share/gone/share, ?/share/Staff/Bob"
}

table Level | text: Str {
  tree      | "share"
  mount     | "media"
  other     | "a"
}

type InnerLevels = List<Level> where it.size <= 2

test "a path that's only in the wrong case leads where it was meant to" (inner: InnerLevels) {
  levels = [Text(each("a", "media"))] + inner.map(level => Text(level.text)) + ["f"]
  path = levels.join("/")

  // Wherever a beginning could be cut off, there's another file for the rest to lead to.
  make_tree(List.filled_by(levels.size, at => levels[at..].join("/")).map(file => file[..]))
  is_locked = each(false, true)
  if is_locked { make_tree(["{levels[0]} = 000"]) }

  pasted = each("", "./", "/", "S:/", "//files/dept/", "/old/share/") + path.upper_ascii()
  first = investigate(Tree.locate("/share"), pasted).ranked[0]
  expect first.reading.path.trim_prefix("./").lower_ascii() == path
  expect (first.outcome is :stops(:refuses_entry(_))) == is_locked
}

test "a tree that's given as . isn't named ." {
  make_tree(["f"])
  expect investigate(Tree.locate("/share/."), "x/y/./f").verdict == :missing
}

test "an absolute path that exists comes before the same path in the tree" {
  make_tree(["../other/f", "other/f"])
  expect found("/other/f") == "opens: /other/f, other/f"
  expect found("/share/other/f") == "opens: /share/other/f"
}

test "a level may have been skipped, added or renamed" {
  make_tree(["Benefits/2027/plan"])
  pasted = each("Benefits/plan", "2027/plan", "benefits/2027/final/PLAN", "Benefits/2026/plan")
  expect found(pasted) == "guessed: Benefits/2027/plan"
}

test "no more than one level is put in or taken out, and never the last" {
  make_tree(["a/b/c/f"])
  expect found("a/f") == "missing: a/f"
  expect found("a/x/y/b/c/f") == "missing: a/x/y/b/c/f"
  expect found("a/b/c/g") == "missing: a/b/c/g"
}

test "every folder that could be the skipped one is shown, and a link counts" {
  make_tree(["2026/plan", "2027/plan", "Current -> 2027", "Broken -> gone"])
  expect found("plan") == "guessed: 2026/plan, 2027/plan, Current/plan"
}

test "a change of spelling beats a change of level" {
  make_tree(["A/B/F", "a/old/b/f"])
  expect found("a/b/f") == "corrected: A/B/F"
}

test "leaving out one of the tree's own folders is a guess" {
  make_tree(["plan", "Staff/"])
  expect found("Staff/share/plan") == "guessed: plan"
  expect found("old/share/plan") == "corrected: plan"
}

test "a path that opens without a guess comes before a guess that ties with it" {
  make_tree(["z/b/c/d/f", "A/Z/B/C/D/F"])
  expect found("Z/B/C/D/F") == "corrected: z/b/c/d/f, A/Z/B/C/D/F"
}

test "a blocked folder that could be the skipped one is reported" {
  make_tree(["open/g", "hr/f", "hr = 000"])
  expect found("f") == "unsure: f, ?/share/hr"
  expect found("g") == "guessed: open/g, ?/share/hr"
  expect found("open/G") == "corrected: open/g"
}

test "a blocked folder isn't swapped for a colleague's" {
  make_tree(["staff/ann/claim", "staff/bob/claim", "staff/claim", "staff/ann = 000"])
  expect found(each("staff/ann/claim", "Staff/ANN/claim")) == "blocked: staff/ann/claim"
}

test "a near name is guessed, and displaces a renamed folder" {
  make_tree(["Staff/Jensen/claim.pdf", "Staff/Olsen/claim.pdf"])
  pasted = `S:\Staff\Jnesen\claim.pdf`
  expect found(pasted) == "guessed: Staff/Jensen/claim.pdf"
  expect explained(pasted) == "Staff/Jensen/claim.pdf: slashes other_root near_name"
}

test "a near name costs 8 in all, and every one is tried" {
  make_tree(["Mark/f", "MARY /f", "Mia/f", "old/Marx/f"])
  expect found("Marx/f") == "guessed: MARY /f, Mark/f, old/Marx/f"
  expect investigate(Tree.locate("/share"), "Marx/f").ranked.map(shown => shown.cost())
    == [8, 8, 10]
}

test "only a file's extension is guessed, and only in the last name" {
  make_tree(["a.pdf", "a.old/f", "a.lnk -> a.old", "a.doc -> a.pdf", "b.pdf -> gone"])
  expect found(each("a", "a.txt", "a/")) == "guessed: a.doc, a.pdf"
  expect found("a/g") == "missing: a/g"
  expect found("b") == "stuck: b.pdf"
}

test "a reading with a near name has no other guess" {
  make_tree(["Forms/Tax/Notice", "Staff/"])
  pasted = each(
    "Fomrs/Tax/Notcie",
    "Fomrs/Notice",
    "Tax/Notcie",
    "Fomrs/x/Tax/Notice",
    "Staff/share/Fomrs",
  )
  expect found(pasted).starts_with("missing")
}

test "no near name is tried in a folder that has a spelling, or outside the tree" {
  make_tree(["MARK/", "Mary/f", "../other/Plan"])
  expect found("mark/f") == "guessed: Mary/f"
  expect explained("mark/f") == "Mary/f: added_level skipped_level"
  expect found("../other/Plam") == "missing: ../other/Plam"
}

test "no near name is tried in a folder that has a spelling which its listing leaves out" {
  make_tree(["Mark/", "Mary/a/"])
  FileInfo.read_folder.answer_next(:ok([unix.Entry { name: copy "Mary".bytes, kind: :folder }]))
  expect found("Mark/a/gone") == "missing: Mark/a/gone"
}

test "a near folder that refuses entry is blocked" {
  make_tree(["Forms/f", each("Forms = 000", "Forms = 400")])
  expect found("Fomrs/f") == "blocked: Forms/f"
}

test "no near name is offered if the path is found, blocked or stuck at any cost" {
  (line, expected) = each(
    ("A/B/C/D/E/F/G/H/plan", "corrected"),
    ("A/B/C/D/E/F/G/H/plan = 000", "blocked"),
    ("A/B/C/D/E/F/G/H/plan -> gone", "stuck"),
  )

  make_tree(["a/b/c/d/e/f/g/h/plans", "A/B/C/D/E/F/G/H/"])
  if line.contains("=") { make_tree(["A/B/C/D/E/F/G/H/plan"]) }
  make_tree([line])
  expect found("a/b/c/d/e/f/g/h/plan") == "{expected}: A/B/C/D/E/F/G/H/plan"
}

test "no near name is offered for a path that's found, even if a cheap guess displaces it" {
  make_tree(["a/share/c/d/e/f/g/h/plans", "A/SHARE/C/D/E/F/G/H/plan", "c/d/e/f/g/h/plan"])
  expect found("a/share/c/d/e/f/g/h/plan") == "guessed: c/d/e/f/g/h/plan"
}

test "a blocked folder that isn't blamed doesn't rule out a near name" {
  make_tree(["hr/claims/plan", "HR/", "HR = 000"])
  expect found("hr/claims/plam") == "guessed: hr/claims/plan, ?/share/HR"
}

test "a broken link comes before the file that it may have meant" {
  make_tree(["2027/plan", "Current -> 2026"])
  expect found("Current/plan") == "stuck: Current/plan, 2027/plan"
}

test "a guessed dead end is only shown if it got further" {
  make_tree(["a/b/", "a/c/"])
  expect found("a/b/c/x") == "missing: a/b/c/x"
  expect found("b/x") == "missing: a/b/x"
}

test "a costlier way into a folder keeps the credit for the names that it found" {
  make_tree(["x/", "share -> .", "Share/y/x/"])
  expect found("/share/x/gone") == "missing: share/x/gone"
}

test "a folder that fails to be listed isn't taken for an empty one" {
  make_tree(["F"])
  for _round in 0..3 { FileInfo.read_folder.answer_next(:failed(:other)) }
  expect found("f") == "unsure: f, ?/share"
}

test "a folder that fails once and then refuses to be listed is reported as blocked" {
  make_tree(["F"])
  FileInfo.read_folder.answer_next(:failed(:other))
  FileInfo.read_folder.answer_next(:failed(:denied))
  answer = investigate(Tree.locate("/share"), "f")
  expect answer.unsearched is [:failed("/share", _), :refuses_reading(_)]
}

test "a folder that only fails once levels are being guessed isn't taken for searched" {
  make_tree(["Benefits/2027/plan"])
  tree = Tree.locate("/share")
  simulate(replay: "error(FileInfo.stat, 11, failed(other))", () => {
    answer = investigate(tree, "Benefits/2025/plan")
    expect answer.verdict == :unsure and answer.unsearched is [:failed("/share/Benefits", _)]
  })
}

test "a folder that only fails once a name is being guessed isn't taken for searched" {
  make_tree(["Benefits/plan"])
  tree = Tree.locate("/share")
  simulate(replay: "error(FileInfo.stat, 6, failed(other))", () => {
    answer = investigate(tree, "Benefits/plam")
    expect answer.verdict == :unsure and answer.unsearched is [:failed("/share/Benefits", _)]
  })
}

test "whatever the disk fails at, a file that's there isn't called missing" {
  set_time_limit(120s)
  make_tree(["Benefits/2027/plan", "Benefits/2026/", "Current -> Benefits/2027"])
  tree = Tree.locate("/share")
  pasted = each(
    "Current/plan",
    `"benefits\plan"`,
    "/share/Benefits/old/2027/PLAN",
    "Benefits/2025/plan",
    "Curent/plan",
  )
  simulate(() => {
    answer = investigate(tree, pasted)
    expect answer.verdict != :missing
  })
}

test "a blocked folder off to the side isn't blamed for a file that's gone" {
  make_tree(["ann/private/", "bob/private/", "bob/private = 000"])
  expect found("ann/private/f") == "unsure: ann/private/f, ?/share/bob/private"
  expect found("private/f") == "blocked: bob/private/f"
}

test "a blocked folder off to the side isn't blamed when a costlier guess gets further still" {
  make_tree(["ann/private/2027/x/", "bob/private/", "bob/private = 000"])
  expect found("ann/private/2026/x/f") == "unsure: ann/private/2027/x/f, ?/share/bob/private"
}

test "a broken link off to the side isn't blamed for a file that's gone" {
  make_tree(["ann/latest/", "bob/latest -> gone"])
  expect found("ann/latest/f") == "missing: ann/latest/f"
}

test "a missing folder isn't explained by listing its neighbors" {
  make_tree(["staff/ann/claims/", "staff/bob/claims/"])
  expect found("Staff/cy/claims/f") == "missing: staff/cy/claims/f"
}

test "a missing folder isn't explained by the one neighbor whose spelling is closest" {
  make_tree(["staff/ann/claims/", "staff/bob/Claims/"])
  expect found("staff/cy/claims/f") == "missing: staff/cy/claims/f"
}

test "a path that's only too long with the tree's before it isn't called missing" {
  make_tree(["f"])
  pasted = "./".repeat(2047) + "f"
  expect found(pasted) == "stuck: {pasted}"
}

// Makes a file whose path in the tree has this many bytes, by way of a link, and returns that path.
fn make_deep_file(size: Int) -> Text {
  upper = "{"n".repeat(199)}/".repeat(20)
  name = "f".repeat(size - upper.size)
  make_tree([upper, "short -> {upper}", "short/{name}"])
  upper + name
}

test "a path over Linux's limit is still walked" {
  path = make_deep_file(4200)
  make_tree(["hr/", "hr = 000"])
  expect found("hr/{path}").starts_with("blocked")
  expect found(path).starts_with("stuck")
}

test "spaces that take a paste to Linux's limit aren't an obstacle" {
  make_tree(["f"])
  expect found("f".pad_end(4095)) == "corrected: f"
}

test "at any length, a path is only missing if it isn't there" {
  set_time_limit(120s)
  size = each(4080, 4086, 4089, 4095, 4096, 4250)
  path = make_deep_file(size)
  make_tree(["f", "hr/", "hr = 000"])

  // With /share/ before it, 4,089 bytes are too many.
  expect found(path).starts_with(if size < 4089 { "opens" } else { "stuck" })
  expect found("HR/{path[3..]}").starts_with("blocked")
  expect found("f".pad_end(size)) == "corrected: f"
  for slashes in [".".pad_end(size - 1, '/') + "f", ".".pad_end(size, '/')] {
    expect found(slashes).starts_with(if size < 4089 { "opens" } else { "stuck" })
  }

  gone = investigate(Tree.locate("/share"), path.replace("ff", "gg"))
  expect gone.ranked[0].outcome is :stops(:absent(_, name)) and name.starts_with("gg")
}

test "a spelling that's over the limit doesn't hide a shorter one" {
  // The longer one is tried first, and is either a tie or cheaper.
  short = each("a ", "A")
  make_tree(["f", "  a/", "{short}/"])
  rest = "/..".pad_end(4088 - short.size - 1, '/') + "f"
  expect found("a{rest}").contains("{short}{rest}")
}

test "a file isn't a folder, but a slash after it is forgiven" {
  make_tree(["plan"])
  expect found("plan/") == "corrected: plan"
  expect found("plan/x") == "missing: plan/x"
}

test ".. doesn't bear out a guessed level" {
  make_tree(["a/", "f"])
  expect found("x/../share/g") == "missing: g"
  expect found("x/./f") == "missing: x/./f"
}

test "a link into a blocked folder is blocked, and not broken" {
  make_tree(["hr/claims/f", "first -> second", "second -> hr/claims", "hr = 000"])
  expect found("FIRST/f") == "blocked: first/f"
}

test "a chain of more links than Linux follows is stuck" {
  links = List.filled_by(90, index => "link{index} -> link{index + 1}")
  make_tree(links.map(link => link[..]) + ["link90"])
  expect found("link50") == "opens: link50"
  expect found(each("link49", "link0")).starts_with("stuck")
}

test "a real name that looks wrapped is found, respelled and guessed like any other" {
  name = each("b%20c", `b\c`, "> b", "(b", " b")
  make_tree(["{name}/plan", "x/plan", "y/z/{name}.pdf"])
  expect found("{name}/plan") == "opens: {name}/plan"
  expect found(each("", "S:/", "//files/my%20dept/") + "{name.upper_ascii()}/plan")
    == "corrected: {name}/plan"
  expect found("{name}/plam") == "guessed: {name}/plan"
  expect found("{name}/gone") == "missing: {name}/gone"
  expect found("{name}/x/plan") == "guessed: " + ["{name}/plan", "x/plan"].sorted().join(", ")
  expect found("y/z/{name}") == "guessed: y/z/{name}.pdf"
}

test "a beginning may end in the tree's own name, even if that looks wrapped" {
  name = each("b%20c", `b\c`, "> b")
  make_tree(["{name}/plan"])
  answer = investigate(Tree.locate("/share/{name}"), each("", "S:/") + "{name}/plan")
  expect answer.verdict == :corrected and answer.ranked[0].reading.path == "plan"
}

test "a guess at a real name that looks wrapped keeps its tie, and lists a locked folder" {
  make_tree(["Plans/f", "New%20Hires/f", "HR/", "HR = 000"])
  expect found("Plans/New%20Hires/f") == "guessed: New%20Hires/f, Plans/f, ?/share/HR"
}

test "a locked folder that could hold a name that looks wrapped rules out missing" {
  make_tree(["Staff/HR/", "Staff/HR = 000"])
  expect found(`x\y\z/Staff/HR/a\b`).starts_with("unsure")
  expect found(`x\y\z/Staff/HR/f`).starts_with("missing")
}

test "whatever the disk fails at, a real name that looks wrapped isn't called missing" {
  set_time_limit(120s)
  make_tree(["Benefits/2027/a%20b"])
  tree = Tree.locate("/share")
  pasted = each("benefits/2027/a%20b", "Benefits/a%20b")
  simulate(() => { expect investigate(tree, pasted).verdict != :missing })
}

test "a locked folder that's only reached by leaving out unread wrapping doesn't rule out missing" {
  make_tree(["Staff/HR/", "Staff/HR = 000"])
  expect found("file://Staff/x/y/z/a%20b").starts_with("missing")
}

test "wrapping isn't taken for a folder at the top, even if that can't be listed" {
  make_tree(["plan", ". = 100"])
  expect found(each("", "> ", "file:///") + "S:/share/plan").starts_with("corrected: plan")
}
