#!/usr/bin/env python3
"""Compares the built program, $PROGRAM, with the kernel, on paths near Linux's limit on length."""
import errno
import itertools
import os
import subprocess

import permissions

permissions.obey_modes()

OPENS, BLOCKED, STUCK = 0, 3, 4
TOO_LONG = "is over Linux's limit"
TREE = os.path.realpath("share")
SPELLINGS = [TREE, "share", "share/", "./share", "share//", "share/.", "share/../share"]

# Each is 3,900 bytes of a way to a folder: through real ones, or by saying little at length.
DEEP = ("n" * 194 + "/") * 20
WAYS = [DEEP, "." + "/" * 3899, ("n" * 194 + "/../") * 19 + "./" * 69]


def make(kind, name, folder):
    if kind == "file":
        os.close(os.open(name, os.O_CREAT, 0o600, dir_fd=folder))
    elif kind in ("dir", "shut"):
        os.mkdir(name, 0o700 if kind == "dir" else 0, dir_fd=folder)
    else:
        target = {"link": "real", "broken": "real/gone", "via": "locked/inner/f"}[kind]
        os.symlink(target, name, dir_fd=folder)


def expected(path, kind):
    """Returns the exit code, and words of the report, that go with what the kernel says."""
    try:
        os.close(os.open(path, os.O_RDONLY))
        return OPENS, "It opens"
    except OSError as failure:
        return {
            errno.ENAMETOOLONG: (STUCK, TOO_LONG),
            errno.EACCES: (BLOCKED, "refuses entry" if kind == "shut" else "refuses"),
            errno.ENOENT: (STUCK, "points to “real/gone”"),
        }[failure.errno]


def check(tree, pasted, code, words):
    run = subprocess.run([os.environ["PROGRAM"], tree, pasted], capture_output=True, timeout=60)
    first = run.stdout.decode().split("\n\n")[1]
    case = (tree, pasted[:20], len(os.path.join(tree, pasted)), run.returncode, first[-300:])
    assert run.returncode == code and words in first, case
    assert (TOO_LONG in first) == (words == TOO_LONG), case
    return first


def check_way(way):
    folder = os.open(os.path.join("share", way), os.O_RDONLY)
    kinds = ["file", "dir", "shut", "link", "broken", "via"]
    for tree, size, kind in itertools.product(SPELLINGS, range(4093, 4097), kinds):
        name = kind.ljust(size - len(os.path.join(tree, way)), "x")
        make(kind, name, folder)
        pasted = way + name
        report = check(tree, pasted, *expected(os.path.join(tree, pasted), kind))

        # A link's target doesn't count toward the limit, and nor does it hide a locked folder.
        if size <= 4095 and way != DEEP and kind in ("broken", "via"):
            assert "named “gone”" in report or "locked” refuses entry" in report, report[-300:]
        if size <= 4095 and kind == "shut":
            check(tree, pasted + "/f", BLOCKED, "refuses entry")
        (os.rmdir if kind in ("dir", "shut") else os.unlink)(name, dir_fd=folder)


for place in ["share/", "share/" + DEEP]:
    os.makedirs(place + "real")
    os.mkdir(place + "locked", 0)
try:
    for way in WAYS:
        check_way(way)
finally:
    subprocess.run(["rm", "-rf", "share"])
