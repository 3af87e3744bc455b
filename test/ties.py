#!/usr/bin/env python3
"""Runs the built program, $PROGRAM, on pastes that very many paths fit."""
import itertools
import os
import re
import shutil
import subprocess

OPENS, CORRECTED, NO_VERDICT, MISSING, GUESSED = 0, 1, 2, 5, 7
TOO_MANY = "whyopen: over 10000 paths fit what was pasted, which is too many to show\n"


def plant(*entries):
    """Makes a new tree. An entry that ends in a slash is a folder."""
    shutil.rmtree("share", ignore_errors=True)
    for entry in entries:
        os.makedirs(os.path.dirname(f"share/{entry}"), exist_ok=True)
        if not entry.endswith("/"):
            open(f"share/{entry}", "w").close()


def spellings(name, count, after="/"):
    """That many other cases of a name that's in lower case."""
    cases = itertools.product(*((letter, letter.upper()) for letter in name))
    return ["".join(case) + after for case in itertools.islice(cases, 1, count + 1)]


def ask(pasted, *options):
    command = [os.environ["PROGRAM"], *options, "share", pasted]
    return subprocess.run(command, capture_output=True, text=True, timeout=60)


def expect_shown(pasted, code, count, *options):
    run = ask(pasted, *options)
    paths = re.findall(r"^\d+\.(?: \(tie\))? “(.*)”$", run.stdout, re.M)
    got = (run.returncode, len(paths), len(set(paths)), run.stderr)
    assert got == (code, count, count, ""), (pasted[:60], got)


def expect_refused(pasted, *options):
    run = ask(pasted, *options)
    assert (run.returncode, run.stdout, run.stderr) == (NO_VERDICT, "", TOO_MANY), (pasted[:60], run.returncode)


# Exactly 10,000 are shown, and runners-up count with the ties.
plant(*spellings("abcd", 10), *spellings("efg", 5), "x", "y", "y ")
expect_shown("abcd/../" * 4 + "x", CORRECTED, 10000)
expect_shown("abcd/../" * 3 + "efg/../y", CORRECTED, 10000)
expect_refused("abcd/../" * 4 + "y")
expect_refused("abcd/../" * 4 + "y", "--reply", "S:")
assert ask("abcd/../" * 4 + "x", "--reply", "S:").stdout == "S:\\x\n"
plant(*spellings("abcdefgh", 73), *spellings("ijklmnop", 137), "x")
expect_refused("abcdefgh/../ijklmnop/../x")

# So do paths that never meet, unless the paste exists as it is.
plant(*spellings("abcdefghijklmn", 10001, after=""))
expect_refused("abcdefghijklmn")
open("share/abcdefghijklmn", "w").close()
expect_shown("abcdefghijklmn", OPENS, 10002)

# Near names and moved files count like any others.
plant(*spellings("abcdefghijklmn", 10000, after="/x/f"))
expect_shown("abcdefghijklm/x/f", GUESSED, 10000)
expect_shown("f", GUESSED, 10000, "--moved")
os.makedirs("share/abcdefghijklmn/x/f")
expect_refused("abcdefghijklm/x/f")
expect_refused("f", "--moved")

# The time doesn't depend on how many there are, or on how far each has to go.
plant("Forms/", "forms/", "x", "A/", "a /", " a/", "A /")
expect_refused("FORMS/../" * 450 + "x")
expect_refused("FORMS/../" * 14 + "./" * 1950 + "x")
expect_refused(' "S:\\' + "a\\..\\" * 600 + 'x". ')
expect_refused("FORMS/../" * 450 + "x_")
expect_shown("FORMS/../" * 450 + "gone", MISSING, 1)

# Nor on whether costlier spellings come first in the folder.
plant("FORMS/", "Forms /", "forms /", "forms  /", "x")
expect_refused("forms/../" * 360 + "x")

# Ties that are met first don't count if a far cheaper path displaces them.
plant("a/Forms/", "a/forms/", "a/x", "A/FORMS/", "A/x")
expect_shown("a/" + "FORMS/../" * 450 + "x", CORRECTED, 1)

# One that's only a little cheaper displaces them if it's the same file.
plant("a/f /", "a/ f/", "a/X", "a /f /", "a /x")
expect_refused("a/" + "f/../" * 450 + "x")
os.remove("share/a /x")
os.link("share/a/X", "share/a /x")
expect_shown("a/" + "f/../" * 450 + "x", CORRECTED, 1)
shutil.rmtree("share")
