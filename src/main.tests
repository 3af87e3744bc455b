// These tests run the real main on a simulated machine.
import server/scenarios { CommandResult, run_command }
import ./trees { make_tree }

fn with_tree(entries: [Str], scene: fn()) {
  scenarios.run(main, autostart: false, () => {
    make_tree(entries)
    scene()
  })
}

fn expect_report(pasted: Str, exit_code: Int, report: Str) {
  expect run_command("/share", input: pasted) == CommandResult { exit_code, stdout: "{report}\n" }
}

test "a path that's right, as an argument or on standard input" with scenarios {
  with_tree(["a/f"], () => {
    expect run_command("/share a/f") == run_command("/share", input: "a/f\n")
    expect_report("a/f", 0, """
      Opens: the path is right as it was pasted.

      1. “a/f”
         It opens the file “/share/a/f”.
      """)
  })
}

test "each correction is explained, and so is what stopped the pasted path" with scenarios {
  with_tree(["a/b c"], () => expect_report("<a/b%20c>", 1, """
    Found: the path opens once it's corrected.

    As pasted: “<a/b%20c>”
       The folder “/share” has nothing named “<a”.

    1. “a/b c”
       - removed the quotes or brackets, at 1: “<a/b%20c>” → “a/b%20c”
       - decoded the percent escapes, at 1: “a/b%20c” → “a/b c”
       It opens the file “/share/a/b c”.
    """))
}

test "a quoted reply of one line isn't said to have been joined" with scenarios {
  with_tree(["Forms/w4.pdf"], () => expect_report("> Forms/w4.pdf", 1, """
    Found: the path opens once it's corrected.

    As pasted: “> Forms/w4.pdf”
       The folder “/share” has nothing named “> Forms”.

    1. “Forms/w4.pdf”
       - removed the reply marks, at 1: “> Forms/w4.pdf” → “Forms/w4.pdf”
       It opens the file “/share/Forms/w4.pdf”.
    """))
}

test "equally good candidates share a rank" with scenarios {
  with_tree(["ab", "a b"], () => expect_report("a\nb", 1, """
    Found: the path opens once it's corrected.

    As pasted: “a<U+000A>b”
       The folder “/share” has nothing named “a<U+000A>b”.

    1. (tie) “a b”
       - joined the wrapped lines, at 1: “a<U+000A>b” → “a b”
       It opens the file “/share/a b”.

    1. (tie) “ab”
       - joined the wrapped lines, at 1: “a<U+000A>b” → “ab”
       It opens the file “/share/ab”.
    """))
}

test "a guess isn't headed Found" with scenarios {
  with_tree(["Plans/2027/f"], () => expect_report("Plans/f", 7, """
    Guess: this opens, but it may not be what was meant.

    As pasted: “Plans/f”
       The folder “/share/Plans” has nothing named “f”.

    1. “Plans/2027/f”
       - put in a level that was skipped, at 7: “” → “2027/”
       It opens the file “/share/Plans/2027/f”.
    """))
}

test "blocked, stuck and unsure" with scenarios {
  with_tree(["hr/f", "hr = 000", "old -> 2025/plans"], () => {
    expect_report("hr/f", 3, """
      Blocked: permission is refused.

      1. “hr/f”
         The folder “/share/hr” refuses entry (mode 000, owner 0, group 0).
      """)
    expect_report("old/f", 4, """
      Stuck: something is in the way.

      1. “old/f”
         The link “/share/old” points to “2025/plans”.
         The folder “/share” has nothing named “2025”.
      """)
    expect_report("new/f", 6, """
      Not found, but it may be in a place that couldn't be searched.

      1. “new/f”
         The folder “/share” has nothing named “new”.

      Couldn't be searched:
         - Blocked: The folder “/share/hr” refuses entry (mode 000, owner 0, group 0).
      """)
  })
}

test "missing" with scenarios {
  with_tree(["hr/g"], () => expect_report("new/f", 5, """
    Missing: no reading of the path leads to anything.

    1. “new/f”
       The folder “/share” has nothing named “new”.
    """))
}

test "a tree that refuses entry, or is below a folder that does, is blocked" with scenarios {
  with_tree(["f", "hr/inner/f", "hr = 000"], () => {
    expect run_command("/share/hr f").exit_code == 3
    expect run_command("/share/hr/inner f").exit_code == 3
    expect run_command("/share/hr/inner /share/f").exit_code == 0
  })
}

test "there has to be a tree and a path" with scenarios {
  with_tree(["f"], () => {
    expect run_command("/share/f a").exit_code == 2
    expect run_command("/share/x a") == CommandResult {
      exit_code: 2,
      stderr: "whyopen: can't use that tree. The folder “/share” has nothing named “x”.\n",
    }

    expect run_command("").exit_code == 2
    expect run_command("'' a")
      == CommandResult { exit_code: 2, stderr: "whyopen: the tree's path is empty\n" }
    expect run_command("/share", input: "\n")
      == CommandResult { exit_code: 2, stderr: "whyopen: nothing was pasted\n" }
  })
}

test "the longest paste is read, and a longer one is refused" with scenarios {
  with_tree(["f"], () => {
    longest = "f".pad_end(32768)
    refusal = CommandResult {
      exit_code: 2,
      stderr: "whyopen: what was pasted is over 32768 bytes, so it isn't a path\n",
    }

    expect run_command("/share", input: "{longest}\n").exit_code == 1
    expect run_command("/share", input: "{longest} ") == refusal
    expect run_command("/share", input: "{longest} \n") == refusal
    expect run_command("/share '{longest} '") == refusal
  })
}

const too_many = "whyopen: over 10000 paths fit what was pasted, which is too many to show\n"

test "too many ties aren't shown" with scenarios {
  with_tree(["Forms/w4.pdf", "forms/old.pdf"], () => {
    pasted = "FORMS/../".repeat(each(14, 30)) + "Forms/w4.pdf"
    expect run_command("/share", input: pasted) == CommandResult { exit_code: 2, stderr: too_many }
  })
}

test "a folder that refuses entry is named even then" with scenarios {
  with_tree(["Forms/w4.pdf", "forms/", "FORMS/", "FORMS = 000"], () => {
    blocked = "whyopen: the likeliest reading is blocked. The folder “/share/FORMS” refuses entry"
    expect run_command("/share", input: "FORMS/../".repeat(30) + "Forms/w4.pdf") == CommandResult {
      exit_code: 2,
      stderr: "{too_many}{blocked} (mode 000, owner 0, group 0).\n",
    }
  })
}
