# Notes

## Open questions
- **Where does a relative path start?** The spec doesn't say. It starts at the top of the shared tree, and not in the working folder.
- **Does a broken link "exist"?** It's reported as the place where progress stops. If it's named exactly as pasted, it still ranks first.

## What must always hold
1. If what I pasted exists exactly as I pasted it, that comes first.
2. If a folder won't let me in, I'm told that it's blocked, and never that my file is missing.
3. If several candidates are equally good, I see them all.
4. Making a candidate's corrections to what I pasted, in order, gives exactly its path.
5. What I'm told opens does open, and where I'm told that a path stops is where Linux stops.
6. Asking changes nothing in the tree.
7. No name, however odd, can hide a character from me or take over my terminal.
