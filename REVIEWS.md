# Reviews

## 2027-01-08, at 4b06b18
Two bugs, with one symptom: the wrong file is called "Found", and `--reply` sends it with no warning. Both need a folder inside the tree that has the tree's own name. The cases below use this tree, and a user whom modes bind:

    mkdir -p Benefits/Staff/Ann/Benefits Benefits/Staff/Bob Benefits/HR 'Benefits/Open Enrollment/Benefits'
    touch Benefits/plan.pdf Benefits/Staff/Ann/{claim.pdf,Benefits/plan.pdf} 'Benefits/Open Enrollment/Benefits/plan.pdf'
    chmod 0 Benefits/HR
    whyopen --reply 'S:\' Benefits PASTE

### Bug 1: a correct path gives another file if it comes as a URL, escaped or after a reply mark
For every paste here, the program printed `S:\plan.pdf`, nothing on standard error, and exited with 1.

| Paste | Right answer |
|-|-|
| `file:///S:/Staff/Ann/Benefits/plan.pdf` | `S:\Staff\Ann\Benefits\plan.pdf`, exit code 1 |
| `smb://fs01/dept/Staff/Ann/Benefits/plan.pdf` | The same |
| `> S:\Staff\Ann\Benefits\plan.pdf` | The same |
| `> staff/ann/Benefits/plan.pdf` | The same |
| `open%20enrollment/Benefits/plan.pdf` | `S:\Open Enrollment\Benefits\plan.pdf`, exit code 1 |
| `file:///S:/HR/Benefits/plan.pdf` | The report, "Blocked" at `HR`, exit code 3 |
| `file:///S:/Staff/Bob/Benefits/plan.pdf` | A guess, exit code 7, since Bob has no such file |

No two files need share a name: `file:///S:/Staff/Ann/Benefits` prints `S:\`, and not Ann's folder. Without `--reply`, the first paste's report says "Found" and ranks the top's `plan.pdf` first, with Ann's as a runner-up.

Why it's wrong: each beginning goes through a folder at the top of the tree, so NOTES.md and README.md make leaving it out a guess that costs 10 more. NOTES.md gives this very path as its example. Rule 8 forbids "Found" for a guess, and rule 2 asks for "Blocked" at `HR`. The bare pastes `S:\Staff\Ann\Benefits\plan.pdf`, `staff/ann/Benefits/plan.pdf` and `S:\HR\Benefits\plan.pdf` get the right answers.

### Bug 2: one more level before the tree's own folder turns that guess into "Found"
These need no wrapping. Each printed `S:\plan.pdf`, nothing on standard error, and exited with 1:
- `Old/Staff/Ann/Benefits/plan.pdf`
- `\\corp\dfs\dept\Staff\Ann\Benefits\plan.pdf`
- `/media/bob/dept/Staff/Ann/Benefits/plan.pdf`

The right answer has exit code 7, with Ann's plan first or tied for first. What's left out goes through `Staff`, which is at the top of the tree, so it's a guess by the same rules. By README.md's costs, the first paste is 10 for Ann's plan, with one added level, and 12 for the top's.

### For the owner to decide
These follow README.md or NOTES.md, but could hurt someone.
- **A skipped level or a typo can also give the wrong file as "Found".** `Ann/Benefits/plan.pdf` and `Staf/Ann/Benefits/plan.pdf` print `S:\plan.pdf` with exit code 1, since any unknown beginning up to the tree's name is taken for another computer's. Should that be a guess when the path has no drive, server or leading slash?
- **A top folder can pass for a share.** `\\fs01\Staff\plan.pdf` prints `S:\plan.pdf` with exit code 1, though `Staff` is a folder of the tree and has no such file.
- **`--reply` can send another employee's file.** `Staff/Bob/claim.pdf` prints `S:\Staff\Ann\claim.pdf`, though Bob's folder is there and only lacks the file. The "Guess" headline and exit code 7 are the only warning, and neither says that the person changed.
- **`--moved` says "Missing" of a file in a folder that the tree links to,** even if the paste goes through that link. With `Ext -> ../o` and `o/x/doc.pdf`, `Ext/y/z/doc.pdf` exits with 5, and nothing says that the link wasn't searched.
- **`--reply` gives no line for a Mac's screenshot,** whose name has U+202F before `AM`. That's an everyday case of the second open question in NOTES.md.

### Also tried, with nothing wrong
- Several thousand drawn pastes built from a known file, with awkward names, roots, quotes, escapes and wrapping. None had a folder with the tree's name. Each gave the right `--reply` line.
- 1,800 more whose file was blocked, deleted, moved, a level deeper or a broken link. Each gave the right verdict, and the right line or last folder where it has one.
- Trees given through a link, as `/`, with a name that isn't UTF-8, and below a locked folder. Links out of the tree and back, hard links, a pipe, 40 links, and folders that can only be entered or only be listed.
- Odd prefixes, NUL and escape characters, piping a line or a report back in, and full or closed outputs.
- Messy pastes on 254,000 files in 36,000 folders, with and without `--moved`. None took over 2 s.
