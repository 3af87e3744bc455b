# Reviews

## 2027-01-08, at 4b06b18
Two bugs, with one symptom: the wrong file is called "Found", and `--reply` sends it with no warning. Both need a folder inside the tree that has the tree's own name. The cases below use this tree, and a user whom modes bind:

    mkdir -p Benefits/Staff/Ann/Benefits Benefits/Staff/Bob Benefits/HR 'Benefits/Open Enrollment/Benefits'
    touch Benefits/plan.pdf Benefits/Staff/Ann/{claim.pdf,Benefits/plan.pdf} 'Benefits/Open Enrollment/Benefits/plan.pdf'
    chmod 0 Benefits/HR
    whyopen --reply 'S:\' Benefits PASTE

### Bug 1: a correct path gives another file if it comes as a URL, escaped or after a reply mark
For every paste here, the program printed `S:\plan.pdf`, nothing on standard error, and exited with 1.

| Paste | Right answer |
|-|-|
| `file:///S:/Staff/Ann/Benefits/plan.pdf` | `S:\Staff\Ann\Benefits\plan.pdf`, exit code 1 |
| `smb://fs01/dept/Staff/Ann/Benefits/plan.pdf` | The same |
| `> S:\Staff\Ann\Benefits\plan.pdf` | The same |
| `> staff/ann/Benefits/plan.pdf` | The same |
| `open%20enrollment/Benefits/plan.pdf` | `S:\Open Enrollment\Benefits\plan.pdf`, exit code 1 |
| `file:///S:/HR/Benefits/plan.pdf` | The report, "Blocked" at `HR`, exit code 3 |
| `file:///S:/Staff/Bob/Benefits/plan.pdf` | A guess, exit code 7, since Bob has no such file |

No two files need share a name: `file:///S:/Staff/Ann/Benefits` prints `S:\`, and not Ann's folder. Without `--reply`, the first paste's report says "Found" and ranks the top's `plan.pdf` first, with Ann's as a runner-up.

Why it's wrong: each beginning goes through a folder at the top of the tree, so NOTES.md and README.md make leaving it out a guess that costs 10 more. NOTES.md gives this very path as its example. Rule 8 forbids "Found" for a guess, and rule 2 asks for "Blocked" at `HR`. The bare pastes `S:\Staff\Ann\Benefits\plan.pdf`, `staff/ann/Benefits/plan.pdf` and `S:\HR\Benefits\plan.pdf` get the right answers.

### Bug 2: one more level before the tree's own folder turns that guess into "Found"
These need no wrapping. Each printed `S:\plan.pdf`, nothing on standard error, and exited with 1:
- `Old/Staff/Ann/Benefits/plan.pdf`
- `\\corp\dfs\dept\Staff\Ann\Benefits\plan.pdf`
- `/media/bob/dept/Staff/Ann/Benefits/plan.pdf`

The right answer has exit code 7, with Ann's plan first or tied for first. What's left out goes through `Staff`, which is at the top of the tree, so it's a guess by the same rules. By README.md's costs, the first paste is 10 for Ann's plan, with one added level, and 12 for the top's.

### For the owner to decide
These follow README.md or NOTES.md, but could hurt someone.
- **A skipped level or a typo can also give the wrong file as "Found".** `Ann/Benefits/plan.pdf` and `Staf/Ann/Benefits/plan.pdf` print `S:\plan.pdf` with exit code 1, since any unknown beginning up to the tree's name is taken for another computer's. Should that be a guess when the path has no drive, server or leading slash?
- **A top folder can pass for a share.** `\\fs01\Staff\plan.pdf` prints `S:\plan.pdf` with exit code 1, though `Staff` is a folder of the tree and has no such file.
- **`--reply` can send another employee's file.** `Staff/Bob/claim.pdf` prints `S:\Staff\Ann\claim.pdf`, though Bob's folder is there and only lacks the file. The "Guess" headline and exit code 7 are the only warning, and neither says that the person changed.
- **`--moved` says "Missing" of a file in a folder that the tree links to,** even if the paste goes through that link. With `Ext -> ../o` and `o/x/doc.pdf`, `Ext/y/z/doc.pdf` exits with 5, and nothing says that the link wasn't searched.
- **`--reply` gives no line for a Mac's screenshot,** whose name has U+202F before `AM`. That's an everyday case of the second open question in NOTES.md.

### Also tried, with nothing wrong
- Several thousand drawn pastes built from a known file, with awkward names, roots, quotes, escapes and wrapping. None had a folder with the tree's name. Each gave the right `--reply` line.
- 1,800 more whose file was blocked, deleted, moved, a level deeper or a broken link. Each gave the right verdict, and the right line or last folder where it has one.
- Trees given through a link, as `/`, with a name that isn't UTF-8, and below a locked folder. Links out of the tree and back, hard links, a pipe, 40 links, and folders that can only be entered or only be listed.
- Odd prefixes, NUL and escape characters, piping a line or a report back in, and full or closed outputs.
- Messy pastes on 254,000 files in 36,000 folders, with and without `--moved`. None took over 2 s.

## 2027-01-08, second review, at aa40a48
Six more bugs, numbered on from those above, which are still open. None needs a folder with the tree's own name. In the first two, the wrong file is called "Found". The cases use this tree, and a user whom modes bind:

    mkdir -p Benefits/{Plans,Archive/Plans,HR/Plans,Claims,Forms,Staff/{'Ann Lee',Bob,Cy},'New Hires'} o/sub
    touch Benefits/{Plans,Archive/Plans,HR/Plans,'New Hires'}/SPD.pdf Benefits/Staff/{'Ann Lee',Bob,Cy}/claim.pdf o/doc.pdf
    touch Benefits/Claims/{'Claim 2017',Claim_18,Claim_2018,'Visit 11 2 2026'}.pdf
    touch Benefits/Forms/{w4.pdf,'Call 10:30.txt','From ann@corp.eml','Rate = 5.xlsx',"Ann's plan.pdf"}
    ln -s ../o Benefits/Ext
    chmod 0 Benefits/HR 'Benefits/Staff/Ann Lee'
    whyopen --reply 'S:\' Benefits PASTE

### Bug 3: a `file://S:/` link loses its first folder, and another file is "Found"
For every paste here, the program printed `S:\Plans\SPD.pdf`, nothing on standard error, and exited with 1.

| Paste | Right answer |
|-|-|
| `file://S:/archive/Plans/SPD.pdf` | `S:\Archive\Plans\SPD.pdf`, exit code 1 |
| `file://S:\archive\Plans\SPD.pdf` | The same |
| `file://S:/hr/Plans/SPD.pdf` | The report, "Blocked" at `HR`, exit code 3 |
| `file://S:/Forms/Plans/SPD.pdf` | A guess, exit code 7, since `Forms` has no `Plans` |

The exactly right `file://S:/Archive/Plans/SPD.pdf` gets no line, since the two plans tie. `file://S:/HR/Plans/SPD.pdf` gets the verdict "Found", with the refusal in second place.

Why it's wrong: `S:` is a drive, so the name after it can't be a share, as it can in the `\\fs01\Staff` case above. Leaving out one of the tree's folders is a guess (rule 8), and a locked one is "Blocked" (rule 2). Links are often typed with two slashes. With three, each gets the right answer.

### Bug 4: with mixed slashes, folders vanish into the share's name, and another file is "Found"
Each of these also printed `S:\Plans\SPD.pdf`, nothing on standard error, and exited with 1.

| Paste | Right answer |
|-|-|
| `//fs01/dept\Archive/Plans/SPD.pdf` | `S:\Archive\Plans\SPD.pdf`, exit code 1 |
| `file://\\fs01\dept\Archive/Plans/SPD.pdf` | The same |
| `file://fs01/dept%5CArchive/Plans/SPD.pdf` | The same |
| `//fs01/dept\HR/Plans/SPD.pdf` | The report, "Blocked" at `HR`, exit code 3 |

Why it's wrong: each is a correct path apart from its slashes, which SPEC.md says are weighed. No share is called `dept\Archive`. Rules 8 and 2 apply as in bug 3, and the same paths with one kind of slash get the right answers.

### Bug 5: a file isn't found by the path that bash writes for it
The first three are just what Tab completes in bash 5.2. The last is a shell's usual way to quote an apostrophe.
- `Forms/Call\ 10\:30.txt`
- `Forms/From\ ann\@corp.eml`
- `Forms/Rate\ \=\ 5.xlsx`
- `'Forms/Ann'\''s plan.pdf'`

Each should be "Found", exit code 1, since README.md lists shell escapes and quotes as corrections. Each was not found, with or without `--moved`: exit code 6 here, and "Missing" (5) once nothing is locked. The first report says that `Forms` has nothing named `Call`.

### Bug 6: the 20 of `%20` counts among a name's digits, so one numbered file is taken for another

| Paste | Right answer, which the paste with a plain space gets | What it printed, with exit code 7 |
|-|-|-|
| `Claims/Claim%2017.pdf` | Not found | `S:\Claims\Claim 2017.pdf` |
| `Claims/Claim%2018.pdf` | `S:\Claims\Claim_18.pdf`, exit code 7 | `S:\Claims\Claim_2018.pdf` |

Why it's wrong: README.md says that near names have the same digits, and the sender asked for claims 17 and 18.

### Bug 7: escaping a folder's name changes which guesses are made about it
- `Staff/Ann%20Lee/claim.pdf` is "Blocked", and then lists Bob's and Cy's claims, with Ann's folder as an added level. NOTES.md says that a folder that refuses entry is never taken for one, and `Staff/Ann Lee/claim.pdf` lists none. With 10,002 other employees, the escaped paste gets no report and exit code 2, where the plain one gets 3.
- `Plans/New Hires/SPD.pdf` gets the report, since `Plans/SPD.pdf` and `New Hires/SPD.pdf` tie. `Plans/New%20Hires/SPD.pdf` should too (rule 3), but prints `S:\Plans\SPD.pdf` as the one guess. `> Plans/New Hires/SPD.pdf` prints the other file.

### Bug 8: three small departures from the documents
- `file%3A%2F%2F%2FS%3A%2FForms%2Fw4.pdf`, a whole link that was percent-encoded, should be "Found", since both are corrections. The report decodes it, and then says that the top has nothing named `file:`.
- `Ext/sub/../DOC.pdf` should be "Found", as `Ext/DOC.pdf` is, since NOTES.md corrects names in a folder that the tree links to. It's not found.
- With 10,002 unreadable files `Staff/E N/claim.pdf`, the paste `Staff/claim.pdf` is refused with no word of the refusals. NOTES.md promises a second line if the likeliest reading is blocked, and with 10,000 the verdict is "Blocked".

### For the owner to decide
- **Spaces between digits are ignored without a guess.** `Claims/Visit 1 12 2026.pdf` prints `S:\Claims\Visit 11 2 2026.pdf` with exit code 1, though that's another date.
- **"Blocked" can rest on a guess, and its headline doesn't say so.** Nobody is called Ann Lea, but `Staff/Ann Lea/gone.pdf` exits with 3 at `Ann Lee`, with no hint about `--moved`. Someone may ask for access to the wrong person's folder.
- **Some everyday pastes aren't understood,** and nothing promises that they are. These are not found: `file:///S:/Forms/w4.pdf#page=2`, `\\?\UNC\fs01\dept\Forms\w4.pdf`, and a mail's plain-text link, `S:\Forms\w4.pdf<file:///S:/Forms/w4.pdf>`.

### Also tried, with nothing wrong
- 750 drawn paths, right or out of date, on trees with repeated names and locked places. Each was wrapped in 16 ways and compared with its bare form. The verdict and first results differed only as in bugs 3 and 7, and in that a missing name that was wrapped at a space is shown without the space.
- A file under another program's lease or lock, and one that's swapped with a pipe and a link during 500 runs.
- Files dated 1601 or far in the future, and 10,000 ties with only 32 file descriptors.
- Messy pastes on a folder of 300,000 accented names that 20,000 links lead to, with and without `--moved`. None took over 4 s or 220 MB.

## Since those reviews
Bugs 1 to 4, 6 and 7 are fixed, and so is the first point of bug 8. Bug 5 and the other two points of bug 8 are still open.
