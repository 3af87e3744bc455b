// These tests run the real main on a simulated machine.
import server/scenarios { CommandResult, run_command }
import ./fixtures { make_tree }

fn with_tree(entries: [Str], scene: fn()) {
  scenarios.run(main, autostart: false, () => {
    make_tree(entries)
    scene()
  })
}

fn expect_report(pasted: Str, exit_code: Int, report: Str) {
  expect run_command("/share", input: pasted) == CommandResult { exit_code, stdout: "{report}\n" }
}

test "a path that's right opens, as an argument or on standard input" with scenarios {
  with_tree(["a/f"], () => {
    expect run_command("/share a/f") == run_command("/share", input: "a/f\n")
    expect_report("a/f", 0, """
      Opens: the path is right as it was pasted.

      1. “a/f”
         It opens the file “/share/a/f”.
      """)
  })
}

test "each correction is explained, and so is what stopped the pasted path" with scenarios {
  with_tree(["a/b c"], () => expect_report("<a/b%20c>", 1, """
    Found: the path opens once it's corrected.

    As pasted: “<a/b%20c>”
       The folder “/share” has nothing named “<a”.

    1. “a/b c”
       - removed the quotes or brackets, at 1: “<a/b%20c>” → “a/b%20c”
       - decoded the percent escapes, at 1: “a/b%20c” → “a/b c”
       It opens the file “/share/a/b c”.
    """))
}

test "a quoted reply of one line isn't said to have been joined" with scenarios {
  with_tree(["Forms/w4.pdf"], () => expect_report("> Forms/w4.pdf", 1, """
    Found: the path opens once it's corrected.

    As pasted: “> Forms/w4.pdf”
       The folder “/share” has nothing named “> Forms”.

    1. “Forms/w4.pdf”
       - removed the reply marks, at 1: “> Forms/w4.pdf” → “Forms/w4.pdf”
       It opens the file “/share/Forms/w4.pdf”.
    """))
}

test "equally good candidates share a rank" with scenarios {
  with_tree(["ab", "a b"], () => expect_report("a\nb", 1, """
    Found: the path opens once it's corrected.

    As pasted: “a<U+000A>b”
       The folder “/share” has nothing named “a<U+000A>b”.

    1. (tie) “a b”
       - joined the wrapped lines, at 1: “a<U+000A>b” → “a b”
       It opens the file “/share/a b”.

    1. (tie) “ab”
       - joined the wrapped lines, at 1: “a<U+000A>b” → “ab”
       It opens the file “/share/ab”.
    """))
}

test "a guess isn't headed Found" with scenarios {
  with_tree(["Plans/2027/f"], () => expect_report("Plans/f", 7, """
    Guess: this opens, but it may not be what was meant.

    As pasted: “Plans/f”
       The folder “/share/Plans” has nothing named “f”.

    1. “Plans/2027/f”
       - put in a level that was skipped, at 7: “” → “2027/”
       It opens the file “/share/Plans/2027/f”.

    To search the whole tree for it, run again with --moved.
    """))
}

test "a report names the locked folder, the broken link or the place that wasn't searched"
    with scenarios {
  with_tree(["hr/f", "hr = 000", "old -> 2025/plans"], () => {
    expect_report("hr/f", 3, """
      Blocked: permission is refused.

      1. “hr/f”
         The folder “/share/hr” refuses entry (mode 000, owner 0, group 0).
      """)
    expect_report("old/f", 4, """
      Stuck: something is in the way.

      1. “old/f”
         The link “/share/old” points to “2025/plans”.
         The folder “/share” has nothing named “2025”.
      """)
    expect_report("new/f", 6, """
      Not found, but it may be in a place that couldn't be searched.

      1. “new/f”
         The folder “/share” has nothing named “new”.

      Couldn't be searched:
         - Blocked: The folder “/share/hr” refuses entry (mode 000, owner 0, group 0).

      To search the whole tree for it, run again with --moved.
      """)
  })
}

test "a report of a missing file names the last folder, and the name that it lacks" with scenarios {
  with_tree(["hr/g"], () => expect_report("new/f", 5, """
    Missing: no reading of the path leads to anything.

    1. “new/f”
       The folder “/share” has nothing named “new”.

    To search the whole tree for it, run again with --moved.
    """))
}

const benefits: List<Text> = [
  "Forms/COBRA Notice.docx",
  "Forms/w4.pdf",
  "Staff/Jensen/claim.pdf",
  "Staff/Olsen/claim.pdf",
  "Plans/2027/SPD.pdf",
  "Archive/Old/Plans/2024/SPD.pdf",
  "Archive/Old/Plans/2024/Rates.xlsx",
]

fn with_benefits(scene: fn()) { with_tree(benefits.map(entry => entry[..]), scene) }

test "one near name or a move is a guess, but another number or two typos is missing"
    with scenarios {
  with_benefits(() => {
    expect run_command("/share", input: "Forms/COBRA_Notice").exit_code == 7
    expect run_command("/share", input: "Forms/w9.pdf").exit_code == 5
    expect run_command("/share", input: "Fomrs/COBRA Notcie.docx").exit_code == 5
    expect run_command("/share", input: "Plans/2026/SPD.pdf").exit_code == 7
    expect run_command("/share", input: `S:\Plans\2024\Rates.xlsx`).exit_code == 5
    expect run_command("--moved /share", input: `S:\Plans\2024\Rates.xlsx`).exit_code == 7
    expect run_command("--moved /share", input: `forms\W4.pdf`).exit_code == 1
  })
}

test "a typo in one person's name lists only that person's claim" with scenarios {
  with_benefits(() => expect_report(`S:\Staff\Jnesen\claim.pdf`, 7, """
    Guess: this opens, but it may not be what was meant.

    As pasted: “S:\\Staff\\Jnesen\\claim.pdf”
       The folder “/share” has nothing named “S:\\Staff\\Jnesen\\claim.pdf”.

    1. “Staff/Jensen/claim.pdf”
       - swapped the slashes, at 1: “S:\\Staff\\Jnesen\\claim.pdf” → “S:/Staff/Jnesen/claim.pdf”
       - started from the top of the shared tree, at 1: “S:/” → “”
       - guessed a near name, at 7: “Jnesen” → “Jensen”
       It opens the file “/share/Staff/Jensen/claim.pdf”.

    To search the whole tree for it, run again with --moved.
    """))
}

test "a move is one correction, and --moved isn't suggested once it's been tried" with scenarios {
  with_benefits(() => {
    expect run_command("--moved /share Plans/2024/spd.pdf") == CommandResult {
      exit_code: 7,
      stdout: """
        Guess: this opens, but it may not be what was meant.

        As pasted: “Plans/2024/spd.pdf”
           The folder “/share/Plans” has nothing named “2024”.

        1. “Archive/Old/Plans/2024/SPD.pdf”
           - guessed that it was moved, at 1: “Plans/2024/” → “Archive/Old/Plans/2024/”
           - changed the case, at 24: “spd.pdf” → “SPD.pdf”
           It opens the file “/share/Archive/Old/Plans/2024/SPD.pdf”.

        """,
    }

    missing = run_command("--moved /share Fomrs")
    expect missing.exit_code == 5 and not missing.stdout.contains("--moved")
  })
}

test "a tree that refuses entry, or is below a folder that does, is blocked" with scenarios {
  with_tree(["f", "hr/inner/f", "hr = 000"], () => {
    expect run_command("/share/hr f").exit_code == 3
    expect run_command("/share/hr/inner f").exit_code == 3
    expect run_command("/share/hr/inner /share/f").exit_code == 0
  })
}

test "there has to be a tree and a path" with scenarios {
  with_tree(["f"], () => {
    expect run_command("/share/f a").exit_code == 2
    expect run_command("/share/x a") == CommandResult {
      exit_code: 2,
      stderr: "whyopen: can't use that tree. The folder “/share” has nothing named “x”.\n",
    }

    expect run_command("").exit_code == 2
    expect run_command("'' a")
      == CommandResult { exit_code: 2, stderr: "whyopen: the tree's path is empty\n" }
    expect run_command("/share", input: "\n")
      == CommandResult { exit_code: 2, stderr: "whyopen: nothing was pasted\n" }
  })
}

test "the longest paste is read, and a longer one is refused" with scenarios {
  with_tree(["f"], () => {
    longest = "f".pad_end(32768)
    refusal = CommandResult {
      exit_code: 2,
      stderr: "whyopen: what was pasted is over 32768 bytes, so it isn't a path\n",
    }

    expect run_command("/share", input: "{longest}\n").exit_code == 1
    expect run_command("/share", input: "{longest} ") == refusal
    expect run_command("/share", input: "{longest} \n") == refusal
    expect run_command("/share '{longest} '") == refusal
  })
}

const too_many = "whyopen: over 10000 paths fit what was pasted, which is too many to show\n"

test "too many ties aren't shown" with scenarios {
  with_tree(["Forms/w4.pdf", "forms/old.pdf"], () => {
    pasted = "FORMS/../".repeat(each(14, 30)) + "Forms/w4.pdf"
    expect run_command("/share", input: pasted) == CommandResult { exit_code: 2, stderr: too_many }
  })
}

test "too many ways to a near name aren't shown" with scenarios {
  with_tree(["Forms/w4.pdf", "forms/"], () => {
    pasted = "FORMS/../".repeat(30) + "Forms/w4"
    expect run_command("/share", input: pasted) == CommandResult { exit_code: 2, stderr: too_many }
  })
}

test "a folder that refuses entry is named even when too many paths fit" with scenarios {
  with_tree(["Forms/w4.pdf", "forms/", "FORMS/", "FORMS = 000"], () => {
    blocked = "whyopen: the likeliest reading is blocked. The folder “/share/FORMS” refuses entry"
    expect run_command("/share", input: "FORMS/../".repeat(30) + "Forms/w4.pdf") == CommandResult {
      exit_code: 2,
      stderr: "{too_many}{blocked} (mode 000, owner 0, group 0).\n",
    }
  })
}

const reply_files: List<Text> = benefits + ["Archive/Old/Plans/2024/Rates – Final.xlsx"]

const guess = "Guess: this opens, but it may not be what was meant.\n"

fn replied(exit_code: Int, line: Str, stderr: Str = "") -> CommandResult {
  CommandResult { exit_code, stdout: "{line}\n", stderr }
}

test "--reply prints the first result after a prefix that isn't empty, and warns of a guess"
    with scenarios {
  with_tree(reply_files.map(entry => entry[..]), () => {
    expect run_command(`--reply 'S:\' /share forms/cobra%20notice.docx`)
      == replied(1, `S:\Forms\COBRA Notice.docx`)
    expect run_command(`--reply '\\fs01\dept' /share Staff/./Jensen/../Olsen/`)
      == replied(0, `\\fs01\dept\Staff\Olsen`)
    expect run_command("--reply S: /share", input: "<H:\\Forms\\COBRA\n> Notice.docx>\n")
      == replied(1, `S:\Forms\COBRA Notice.docx`)
    expect run_command(`--reply 'S:\' /share 'S:\Staff\Jnesen\claim.pdf'`)
      == replied(7, `S:\Staff\Jensen\claim.pdf`, guess)
    expect run_command(`--moved --reply 'S:\' /share 'S:\Plans\2024\Rates - Final.xlsx'`)
      == replied(7, `S:\Archive\Old\Plans\2024\Rates – Final.xlsx`, guess)
    expect run_command(`--reply 'S:\' /share Forms/w9.pdf`).exit_code == 5
    expect run_command("--reply '' /share Forms/w4.pdf")
      == CommandResult { exit_code: 2, stderr: "whyopen: the prefix for --reply is empty\n" }

    make_tree(["Forms/W4.pdf"])
    expect run_command(`--reply 'S:\' /share forms/w4.pdf`) == replied(1, `S:\Forms\w4.pdf`)
  })
}

test "with no line to give, --reply changes nothing" with scenarios {
  with_tree(["hr/f", "hr = 000", "old -> gone", "../out", "a/f", "b/f", "end ", "x\u{1b}"], () => {
    (pasted, exit_code) = each(
      ("hr/f", 3),
      ("old", 4),
      ("a/gone/x", 6),
      ("../out", 0),
      ("f", 7),
      ("end", 1),
      ("x\u{1b}", 0),
    )

    options = each("", "--moved")
    plain = run_command("{options} /share", input: pasted)
    expect plain.exit_code == exit_code
    expect run_command("{options} --reply S: /share", input: pasted) == plain
  })
}

test "a line doesn't hide a locked folder that could hold something as good" with scenarios {
  with_tree(["Ann/claim.pdf", "Bob/claim.pdf", "Bob = 000"], () => {
    doubts = """
      {guess}Couldn't be searched:
         - Blocked: The folder “/share/Bob” refuses entry (mode 000, owner 0, group 0).

      """
    expect run_command("--reply S: /share claim.pdf") == replied(7, `S:\Ann\claim.pdf`, doubts)
    expect run_command("--reply S: /share ann/claim.pdf") == replied(1, `S:\Ann\claim.pdf`)
  })
}

test "a line that took no guess doesn't hide a folder that couldn't be listed" with scenarios {
  with_tree(["Drop/f", "Drop = 100"], () => {
    expect run_command("--reply S: /share 'Drop/f '") == replied(
      1,
      `S:\Drop\f`,
      """
        Couldn't be searched:
           - Blocked: The folder “/share/Drop” refuses to be read (mode 100, owner 0, group 0).

        """,
    )
  })
}

test "renamed folders are still listed after a near name that's blocked" with scenarios {
  with_benefits(() => {
    make_tree(["Staff/Jensen = 000"])
    guessed = run_command("/share Staff/Jnesen/claim.pdf")
    expect guessed.exit_code == 3 and guessed.stdout.contains("2. “Staff/Olsen/claim.pdf”")
    expect not run_command("/share Staff/Jensen/claim.pdf").stdout.contains("Olsen")
  })
}

// A tree called Benefits, which has folders of that name inside it too
fn with_plans(scene: fn()) {
  entries = [
    "plan.pdf",
    "Staff/Ann/Benefits/plan.pdf",
    "Open Enrollment/Benefits/plan.pdf",
    "Plans/SPD.pdf",
    "Archive/Plans/SPD.pdf",
    "New Hires/SPD.pdf",
    "Staff/Bob/claim.pdf",
    "Staff/Ann Lee/claim.pdf",
    "Staff/Ann Lee = 000",
    "HR/policy.pdf",
    "HR = 000",
  ].map(entry => "Benefits/{entry}")
  with_tree(entries.map(entry => entry[..]), scene)
}

fn reply_to(pasted: Str) -> CommandResult {
  run_command(`--reply 'S:\' /share/Benefits`, input: pasted)
}

// The exit code, and then the line, or else what the report ranks first.
fn first_for(pasted: Str) -> Text {
  ran = reply_to(pasted)
  lines = ran.stdout.lines()
  firsts = if lines.size == 1 { lines } else { lines.filter(line => line.starts_with("1. ")) }
  "{ran.exit_code}: {firsts.join(", ")}"
}

test "one more level at the start doesn't turn a guess into Found" with scenarios {
  with_plans(() => {
    older = reply_to("Old/Staff/Ann/Benefits/plan.pdf")
    expect older.exit_code == 7 and older.stdout == "S:\\Staff\\Ann\\Benefits\\plan.pdf\n"
    expect older.stderr.starts_with(guess)

    tie = "7: 1. (tie) “Staff/Ann/Benefits/plan.pdf”, 1. (tie) “plan.pdf”"
    expect first_for(`\\corp\dfs\dept\Staff\Ann\Benefits\plan.pdf`) == tie
    expect first_for("/media/bob/dept/Staff/Ann/Benefits/plan.pdf") == tie
  })
}

test "the rule for beginnings has a limit both ways" with scenarios {
  with_plans(() => {
    expect first_for("/home/staff/Benefits/plan.pdf") == `7: S:\plan.pdf`
    for pasted in [
      "Ann/Benefits/plan.pdf",
      `\\fs01\Staff\plan.pdf`,
      `\\hr\dept\Benefits\plan.pdf`,
    ] {
      expect reply_to(pasted) == replied(1, `S:\plan.pdf`)
    }
  })
}

test "a link to a drive keeps its first folder, with two slashes or three" with scenarios {
  with_plans(() => {
    drive = each("file://S:", "file:///S:")
    for folder in ["archive", "Archive"] {
      expect reply_to("{drive}/{folder}/Plans/SPD.pdf") == replied(1, `S:\Archive\Plans\SPD.pdf`)
    }

    expect first_for("{drive}/hr/Plans/SPD.pdf") == "3: 1. “HR/Plans/SPD.pdf”"
  })
}

test "a link, an escape or a reply mark doesn't give another file" with scenarios {
  with_plans(() => {
    for pasted in ["file:///S:/Staff/Ann/Benefits/plan.pdf", `> S:\Staff\Ann\Benefits\plan.pdf`] {
      expect reply_to(pasted) == replied(1, `S:\Staff\Ann\Benefits\plan.pdf`)
    }

    for before in ["", "> ", "(", `"`] {
      expect reply_to("{before}open%20enrollment/Benefits/plan.pdf")
        == replied(1, `S:\Open Enrollment\Benefits\plan.pdf`)
    }

    expect first_for("file:///S:/HR/Benefits/plan.pdf").starts_with("3: 1. “HR/Benefits/plan.pdf”")
    expect reply_to("file:///S:/Staff/Bob/Benefits/plan.pdf").exit_code == 7
  })
}

test "no folder vanishes with mixed slashes" with scenarios {
  with_plans(() => {
    share = each(`//fs01/dept\`, "file://fs01/dept%5C")
    expect reply_to("{share}Archive/Plans/SPD.pdf") == replied(1, `S:\Archive\Plans\SPD.pdf`)
    expect first_for("{share}HR/Plans/SPD.pdf") == "3: 1. “HR/Plans/SPD.pdf”"
  })
}

test "escaping a name hides no tie" with scenarios {
  with_plans(() => {
    pasted = each("", "> ", " ", "(") + each("Plans/New Hires/SPD.pdf", "Plans/New%20Hires/SPD.pdf")
    expect first_for(pasted) == "7: 1. (tie) “New Hires/SPD.pdf”, 1. (tie) “Plans/SPD.pdf”"
  })
}

test "escaping a locked folder's name doesn't offer a colleague's claim" with scenarios {
  with_plans(() => {
    ran = reply_to(each("Staff/Ann Lee/claim.pdf", "Staff/Ann%20Lee/claim.pdf"))
    expect ran.exit_code == 3 and not ran.stdout.contains("Bob")
  })
}

test "a real name with a percent sign comes before the name that it would decode to"
    with scenarios {
  with_plans(() => {
    make_tree(["Benefits/Staff/Cy%20Ng/claim.pdf", "Benefits/Staff/Cy Ng/claim.pdf"])
    expect reply_to("staff/Cy%20Ng/claim.pdf") == replied(1, `S:\Staff\Cy%20Ng\claim.pdf`)
  })
}

test "a top folder counts in a beginning whether its escapes are real or not" with scenarios {
  with_plans(() => {
    make_tree(["Benefits/Cy%20Ng/", "Benefits/a%20b.pdf"])
    expect first_for("Cy%20Ng/Benefits/plan.pdf") == `7: S:\plan.pdf`
    expect first_for("open%20enrollment/Benefits/a%20b.pdf") == `7: S:\a%20b.pdf`
  })
}

test "a link's own slashes may be swapped or encoded" with scenarios {
  with_plans(() => {
    link = each(
      `file:\\\`,
      `file://\`,
      "file:%2F%2F%2F",
      "file%3A%2F%2F%2F",
      `file://localhost\`,
      "file://LOCALHOST/",
    )
    expect reply_to("{link}archive/Plans/SPD.pdf") == replied(1, `S:\Archive\Plans\SPD.pdf`)
  })
}

test "a reply mark doesn't take the space off the end of a name" with scenarios {
  with_tree(["f", "f "], () => {
    expect run_command("/share", input: "> f ").stdout.contains("\n1. “f ”\n")
  })
}

test "a backslash that could be a shell's escape or a slash loses no folder" with scenarios {
  with_plans(() => {
    make_tree(["Benefits/#Old/Plans/SPD.pdf", "Benefits/Staff/Ann/claim.pdf", "Benefits/Plan#1"])
    expect reply_to(`//fs01/dept\#Old/Plans/SPD.pdf`) == replied(1, `S:\#Old\Plans\SPD.pdf`)
    expect not reply_to(`Staff/Ann\ Lee/claim.pdf`).stdout.contains("Ann/claim.pdf")

    // A real name bears out the less likely reading.
    expect reply_to(`Plan\#1`) == replied(1, `S:\Plan#1`)
    expect reply_to(`Plans\ SPD.pdf`) == replied(1, `S:\Plans\SPD.pdf`)
    expect reply_to(`/Volumes/R\&D/Plans/SPD.pdf`) == replied(1, `S:\Plans\SPD.pdf`)
  })
}

const odd_names: List<Text> = [
  "plan.pdf",
  "(plan.pdf)",
  "-old.pdf",
  "New Hires/SPD.pdf",
  "Plans/SPD.pdf",
  "#Old/Plans/SPD.pdf",
  "Plans/2027/Rates.xlsx",
  "Claims/Claim 2017.pdf",
  "Staff/O'Neil/claim.pdf",
]

test "everyday pastes get the right line among names that could be mistaken for them"
    with scenarios {
  with_tree(odd_names.map(name => "Benefits/{name}").map(entry => entry[..]), () => {
    expect reply_to("(plan.pdf)") == replied(0, `S:\(plan.pdf)`)
    expect reply_to("[the plan](smb://fs01/dept/New%2520Hires/SPD.pdf).")
      == replied(1, `S:\New Hires\SPD.pdf`)
    expect reply_to(`/Volumes/dept/New\ Hires/SPD.pdf`) == replied(1, `S:\New Hires\SPD.pdf`)
    expect reply_to(`//fs01/dept\#Old/Plans/SPD.pdf`) == replied(1, `S:\#Old\Plans\SPD.pdf`)
    expect reply_to("“Staff /O’Neil/claim.pdf”\r\n") == replied(1, `S:\Staff\O'Neil\claim.pdf`)
    expect reply_to("2027/Rates.xlsx") == replied(7, `S:\Plans\2027\Rates.xlsx`, guess)
    expect run_command("/share/Benefits Claims/Claim%2017.pdf").exit_code == 5
    expect run_command(`--reply 'S:\' /share/Benefits -- -OLD.pdf`) == replied(1, `S:\-old.pdf`)
  })
}
