# Notes

## Open questions
- When every backslash in a paste could be a shell's escape, is it one, or a slash? `Ann\ Lee` and `dept\#Old` can each be read both ways, so rule 10 can't hold for both readings. For now they're slashes if each comes before one of `! # $ ( [ { ~`, which often begin a name, and otherwise they're escapes. The other reading is only believed if a real name bears it out. So with its only backslash before a folder called `'90s`, a path can still lose that folder to the share's name.

## What must always hold
1. If what I pasted exists exactly as I pasted it, that comes first, even if it begins or ends with a bracket.
2. If a folder won't let me in, I'm told that it's blocked, and never that my file is missing.
3. If several candidates are equally good, I see them all. If there are too many I'm told so, and no list is ever cut short.
4. Making a candidate's corrections to what I pasted, in order, gives exactly its path.
5. What I'm told opens does open, and where I'm told that a path stops is where Linux stops.
6. Asking changes nothing in the tree.
7. No name, however odd, can hide a character from me or take over my terminal.
8. I'm never told "Found" when the first result took a guess.
9. If my path can be found, or is blocked or stuck, without any guess, I'm offered no near name or moved file, whatever it would cost.
10. Whether a path comes bare, as a link, percent-encoded, with mixed slashes or after a reply mark, the same files or obstacles come first, and a guess stays a guess. The only exception is a real name that has those very characters.
11. I'm never told "Found" when a beginning was left out that README.md's rule calls a guess.

## Other rules
- A relative path starts at the top of the shared tree, and not in the working folder.
- A broken link is an obstacle, and not a path that exists. If it's named exactly as pasted, it still ranks first.
- An absolute path, `..` or a link is followed wherever it leads. Names and levels are corrected only inside the tree, and in folders that it links to. A link's target is never corrected.
- A name may end in punctuation, a quote or a bracket of its own, as `Acme Inc.` does.
- A round or square bracket at either end that has no partner in the paste comes off like a lone quote. A missing name is shown with its own pairs whole.
- Percent escapes, backslashes and line breaks, and a space, a reply mark, a lone quote or bracket or a URL's scheme in front, are only left in a path if a real name has that kind of wrapping. That name has to be in the tree's own path, or be a spelling of a pasted name or near one, and cost at most 2 more than the best path that exists. Each kind is judged by itself, and once it's left in, any name that has it can be left out or guessed.
- A folder that refuses entry and could hold such a name still rules out "Missing".
- A paste of one line has its reply marks "removed", even if there are blank lines around it. Only several lines are "joined". A space at its very end isn't removed with them.
- A misspelled letter or a missing accent is never a plain correction: `resume` is only a near name for `résumé`. An `https:` link isn't read as a URL.
- Renamed folders are still listed after a near name that's blocked, since that name is only a guess. So if `Jensen` refuses entry, `Staff/Jnesen/claim.pdf` lists the other employees' claims after the refusal. The exact name `Jensen` lists none.
- An extension's digits count like any others, so `rates.2026` isn't near `rates.2027`.
- A near name can't have both a typo and another extension.
- An extension is judged before spaces are ignored, so `Dr. Lee` has none. Only a real name's extension can be left off, so `notes.txt` isn't near `notes`. Anything but a folder counts as a file here, even a broken link.
- For rule 9, a path is blocked or stuck if that would be the verdict with no guesses. An obstacle that isn't blamed, since a cheaper reading got further, doesn't rule out a near name or a move.
- `--moved` never looks inside a link, but a link that has the last name is followed. A `.` or `..` isn't a pasted folder, so it adds nothing to a move's cost.
- With `--moved`, a folder that can't be searched could hold the file below all of the pasted folders, so it's listed unless the first result is cheaper than any move.
- For an obstacle that a move meets, the names found are the last one and the pasted folders that are among the real ones.
- Among tied paths that open, one without a guess comes first. A path that's as cheap without a guess as with one is "Found".
- The last name is never taken for an added level, and nor is a folder that refuses entry. A skipped level has to be followed by a name that was pasted.
- A renamed folder can match any of its neighbors, so `Staff/Cy/claim.pdf` may offer `Staff/Ann/claim.pdf`. Both changes of level are shown.
- A path's beginning, up to a folder with the tree's own name, counts as another computer's way to the tree. So does a lone `/`.
- For the rule on beginnings, a link to a folder is a folder at the top, and a file isn't. A name counts if it may be one, since it can't be reached or the top can't be listed.
- Those names count both as they were pasted and once they're cleaned up, so `Cy%20Ng` counts if the top has either that or `Cy Ng`.
- The tree's own path is TREE as it was given, or its real path, in any spelling. It's only let off if the beginning starts with all of it, and a relative one only if it's the whole beginning.
- Obstacles are ranked with the candidates, by what it cost to reach them, and the first gives the verdict. One isn't blamed if any cheaper reading got further without meeting it. If it's a refusal, it's then a place that couldn't be searched.
- If a place both fails and refuses, the failure never stands in for the refusal.
- A place that couldn't be searched is listed only if something in it could be as good as the first result.
- A folder that can be entered but not listed is passed through by exact names. A name that isn't in it is never called missing.
- A costlier way to a file that's already shown is left out. Equally good ways to one file are all shown.
- A paste that's refused for fitting too many paths gets no report. But if its likeliest reading is blocked, a second line on standard error names the refusal.
- Of the spellings that meet in one folder, the first of the cheapest stands for the others when paths are found and counted, unless just one of the two is already over the limit on length. So a limit on length or links that only some of them meet further on can hide a tie, or count one that doesn't open.
- If nothing is found, the reading that found most of the pasted names is shown. A near name counts as a name found. A guessed level or name isn't shown if a guess got as far in another folder, whatever it cost.
- A file "opens" if it can be opened for reading, which is really tried. Its contents aren't read. A folder has to allow both entry and listing. Pipes, sockets and devices are never opened.
- Control, formatting, private-use, unassigned and blank characters are spelled out, apart from a plain space. So is an accent that has no character of the name to sit on, or that's a repeat or a third one on its character.
- Linux's limit of 4,095 bytes counts the tree's path as it was given, a slash unless that ends in one, and every byte of the path. A link's target doesn't count.
- A path over that limit is still walked. It's stuck at the first name past the limit, unless that name is missing or something earlier stops it. No level is guessed in a reading that's over the limit by itself.
- `--reply` only gives a line if everything that ties for first opens the same place. Different places get the report, so that nobody sends Jensen's claim for Olsen's. So does a tie with an obstacle, and so do two hard links to one file.
- `--reply` prints the report if that would spell out a character of a name because it can't be seen, or if the last name ends in a space. Curly quotes and `<U+` are printed as they are, since a line has no escapes. So is PREFIX, whatever is in it.
- `--reply` gives no line if a name has a backslash, since the sender would read it as two names. Other characters that Windows forbids, such as `:`, are printed as they are.
- For `--reply`, a file that the tree only links to is outside it. There's no line either if the path without its links is over Linux's limit.
- With a line, the places that couldn't be searched go to standard error, since they could hold something as good. When `--reply` prints the report, its headline isn't repeated there.
- Owners and groups are shown as numbers.
- One final line feed on standard input isn't part of the path. An empty paste is refused, and so is one over 32,768 bytes, which is eight times Linux's limit on a path.
