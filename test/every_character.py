#!/usr/bin/env python3
"""Pastes every character and byte into the built program, $PROGRAM, and reads back what it shows.

Whether a character can be seen is judged by Python's Unicode tables, and not by the program's.
"""
import os
import re
import subprocess
import unicodedata

# These draw nothing, whatever their category. Python may not know the newest characters, so the
# ones that it calls unassigned are only judged if they're here.
BLANK = re.compile(
    "[\u034f\u115f\u1160\u17b4\u17b5\u180b-\u180f\u2065\u2800\u3164\ufdd0-\ufdef\ufe00-\ufe0f\uffa0"
    "\ufff0-\ufffc\ufffe\uffff\U00016fe4\U0001d159\U000e0000-\U000e0fff]")
UNSEEN_CATEGORIES = {"Cc", "Cf", "Co", "Zl", "Zp", "Zs"}


def read_back(shown):
    def unescaped(match):
        return chr(int(match[1], 16)).encode() if match[1] else bytes([int(match[2], 16)])
    return re.sub(rb"<U\+([0-9A-F]{4,6})>|<0x([0-9A-F]{2})>", unescaped, shown.encode())


def check(pasted):
    run = subprocess.run([os.environ["PROGRAM"], "."], input=pasted + b"\n", capture_output=True, timeout=60)
    assert (run.returncode, run.stderr) == (5, b""), run
    report = run.stdout.decode()
    assert read_back(re.search("“(.*)”\n", report)[1]) == pasted, pasted[:20]
    for character in set(report) - set(" \n"):
        is_unseen = unicodedata.category(character) in UNSEEN_CATEGORIES or BLANK.match(character)
        assert not is_unseen, f"U+{ord(character):04X} is printed as it is"


# Each follows a letter, where an accent would be left as it is.
pairs = ["x" + chr(code) for code in range(0x110000) if not 0xD800 <= code <= 0xDFFF]
for start in range(0, len(pairs), 6000):
    check("".join(pairs[start:start + 6000]).encode())
check(b"".join(b"x" + bytes([byte]) for byte in range(256)))
