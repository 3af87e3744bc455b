# Notes

## What must always hold
1. If what I pasted exists exactly as I pasted it, that comes first, even if it begins or ends with a bracket.
2. If a folder won't let me in, I'm told that it's blocked, and never that my file is missing.
3. If several candidates are equally good, I see them all. If there are too many I'm told so, and no list is ever cut short.
4. Making a candidate's corrections to what I pasted, in order, gives exactly its path.
5. What I'm told opens does open, and where I'm told that a path stops is where Linux stops.
6. Asking changes nothing in the tree.
7. No name, however odd, can hide a character from me or take over my terminal.
8. I'm never told "Found" when the first result took a guess. That includes leaving out a beginning that README.md's rule calls a guess.
9. If my path can be found, or is blocked or stuck, without any guess, I'm offered no near name or moved file, whatever it would cost.
10. Whether a path comes bare, as a link, percent-encoded, with mixed slashes or after a reply mark, the same files or obstacles come first, and a guess stays a guess. There are two exceptions:
    - A real name has those very characters.
    - Every backslash in the paste could be a shell's escape, as in `Ann\ Lee` or `dept\#Old`. They're then slashes if each comes before one of `! # $ ( [ { ~`, which often begin a name, and otherwise they're escapes. The other reading only counts if a real name bears it out.

## Other rules
These are the ones that neither SPEC.md nor README.md gives.

### Reading the paste
- One final line feed on standard input isn't part of the path. An empty paste is refused, and so is one over 32,768 bytes, which is eight times Linux's limit on a path.
- A round or square bracket at either end that has no partner comes off like a lone quote. But a name may end in punctuation, a quote or a bracket of its own, as `Acme Inc.` does, and a missing name is shown with its own pairs whole.
- Only several lines are "joined". A paste of one line has its reply marks "removed", even if there are blank lines around it, and a space at its very end isn't removed with them.
- Wrapping is only left in a path if a real name has that kind of wrapping. The kinds are percent escapes, backslashes, line breaks and, in front of the path, a space, a reply mark, a lone quote or bracket, or a URL's scheme. The real name has to be in the tree's own path, or else be a spelling of a pasted name or near one, and cost at most 2 more than the best path that exists. Each kind is judged by itself, and once it's left in, any name that has it can be left out or guessed. A locked folder that could hold such a name rules out "Missing".

### Following a path
- An absolute path, `..` or a link is followed wherever it leads. Names and levels are corrected only inside the tree, and in folders that it links to. A link's target is never corrected.
- A folder that can be entered but not listed is passed through by exact names. A name that isn't in it is never called missing.
- A file "opens" if it can be opened for reading, which is really tried, though its contents aren't read. A folder has to allow both entry and listing. Pipes, sockets and devices are never opened.
- Linux's limit of 4,095 bytes counts the tree's path as it was given, a slash unless that ends in one, and every byte of the path, but not a link's target. A path over the limit is stuck at the first name past it, unless that name is missing or something earlier stops it. No level is guessed in a reading that's over the limit by itself.

### Guesses
- **Beginnings.** A lone `/`, or all that's before and including a folder with the tree's own name, counts as another computer's way to the tree. In judging whether it's a guess to leave that out:
    - A link to a folder is a folder at the top, and a file isn't. A name also counts if it can't be reached, or the top can't be listed.
    - A name counts both as it was pasted and once it's cleaned up, so `Cy%20Ng` counts if the top has either that or `Cy Ng`.
    - The tree's own path is TREE as it was given, or its real path, in any spelling. It's only let off if the beginning starts with all of it, and a relative one only if it's the whole beginning.
- **Near names** can't have both a typo and another extension. Only a real name's extension can be left off, so `notes.txt` isn't near `notes`, and anything but a folder can have one, even a broken link. An extension is judged before spaces are ignored, so `Dr. Lee` has none.
- **Levels.** The last name is never taken for an added level, and nor is a folder that refuses entry. A skipped level has to be followed by a name that was pasted. A renamed folder is shown as both changes, and can match any of its neighbors, so `Staff/Cy/claim.pdf` may offer `Staff/Ann/claim.pdf`.
- **Moves.** `--moved` follows a link that has the last name. A `.` or `..` isn't a pasted folder, so it adds nothing to a move's cost. The names that a move has found are the last one, and the pasted folders that are among the real ones.

### Ranking
- Obstacles are ranked with the candidates, by what it cost to reach them, and the first result gives the verdict. A broken link is an obstacle and not a path that exists, but it ranks first if it's named exactly as pasted.
- An obstacle isn't blamed if a cheaper reading got further without meeting it. It then doesn't count as blocked or stuck for rule 9, and if it's a refusal, it becomes a place that couldn't be searched.
- A place that couldn't be searched is listed only if something in it could be as good as the first result. With `--moved` it could hold the file below all of the pasted folders, so it's listed unless the first result is cheaper than any move. If a place both fails and refuses, the failure never stands in for the refusal.
- Equally good ways to one file are all shown, and a costlier one is left out. Among tied paths that open, one without a guess comes first, and a path that's as cheap without a guess as with one is "Found".
- Of the spellings that meet in one folder, the first of the cheapest stands for the others when paths are found and counted, unless just one of the two is already over the limit on length. So a limit on length or links that only some of them meet further on can hide a tie, or count one that doesn't open.
- If nothing is found, the reading that found most of the pasted names is shown, and a near name counts as one. A guessed level or name isn't shown if a guess got as far in another folder, whatever it cost.

### What's printed
- Control, formatting, private-use, unassigned and blank characters are spelled out, apart from a plain space. So is an accent that has no character of the name to sit on, or that's a repeat or a third one on its character.
- Owners and groups are shown as numbers.
- If too many paths fit and the likeliest reading is blocked on its way, a second line on standard error names the refusal.
- A `--reply` line has no escapes, so curly quotes, `<U+`, characters that Windows forbids such as `:`, and all of PREFIX are printed as they are. You get the report instead if two hard links to one file tie, if the tree only links to the file, or if the path without its links is over Linux's limit. The report's headline then isn't repeated on standard error.
