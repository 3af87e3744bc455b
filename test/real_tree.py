#!/usr/bin/env python3
"""Runs the built program, $PROGRAM, on a real tree, and checks its reports against the kernel."""
import errno
import os
import random
import re
import subprocess
import urllib.parse

import permissions

permissions.obey_modes()

OPENS, CORRECTED, BLOCKED, STUCK, MISSING, UNSURE, GUESSED = 0, 1, 3, 4, 5, 6, 7
TREE = os.path.realpath("share")
FILES = [
    "Benefits/2026/Plan Summary.pdf",
    "Benefits/2027/Plan Summary.pdf",
    "Benefits/2027/Open Enrollment /Ann's “final” rates (100%).xlsx",
    "Forms/caf\udce9 \x1b[2J<U+0041>.txt",
    "Forms/Résumé.doc",
    "Forms/secret",
    "HR/Claims/march.pdf",
    "Listed/f",
    "Drop/Plan",
]
LINKS = {"Current": "Benefits/2027", "Old": "Benefits/2025", "Claims": "HR/Claims", "Loop": "Loop"}
MODES = {"HR": 0o000, "Listed": 0o400, "Drop": 0o100, "Forms/secret": 0o200}


def unescape(shown):
    def character(match):
        return chr(int(match[1], 16)) if match[1] else chr(0xDC00 + int(match[2], 16))
    return re.sub(r"<U\+([0-9A-F]+)>|<0x([0-9A-F]{2})>", character, shown)


def check_entry(pasted, path, details):
    """The printed corrections give the printed path, and the kernel agrees about what's there."""
    text = pasted
    for at, removed, inserted in re.findall(r"^   - .*?, at (\d+): “(.*?)” → “(.*?)”$", details, re.M):
        start, removed = int(at) - 1, unescape(removed)
        assert text[start:].startswith(removed), (pasted, details)
        text = text[:start] + unescape(inserted) + text[start + len(removed):]
    assert text == path, (pasted, path, text)

    try:
        os.close(os.open(os.path.join(TREE, path), os.O_RDONLY | os.O_NONBLOCK))
        error = None
    except OSError as failure:
        error = failure.errno
    if "It opens" in details:
        assert error is None, (pasted, details)
    elif "It exists" in details:
        assert os.path.exists(os.path.join(TREE, path)), (pasted, details)
    else:
        assert error is not None, (pasted, details)
        assert (error == errno.EACCES) == ("refuses" in details), (pasted, details)


def ask(pasted, *options):
    """Returns the exit code, the ranked paths and the report."""
    run = subprocess.run([os.environ["PROGRAM"], *options, "share", "--", pasted],
                         capture_output=True, timeout=60)
    report = run.stdout.decode()
    assert not run.stderr and not re.search(r"[\x00-\x09\x0b-\x1f]", report), run
    paths = []
    for label, shown, details in re.findall(r"^(\S.*?) “(.*)”\n((?:   .*\n)+)", report, re.M):
        check_entry(pasted, unescape(shown), details)
        if label != "As pasted:":
            paths.append(unescape(shown))
    return run.returncode, paths, report


def expect(pasted, code, paths, phrase="", *options):
    got = ask(pasted, *options)
    assert got[:2] == (code, paths) and phrase in got[2], (pasted, got)


def check_reply(pasted, line, *options):
    """With --reply, the verdict is the same, and it prints this line, or the report if that's None."""
    code, paths, report = ask(pasted, *options)
    run = subprocess.run([os.environ["PROGRAM"], "--reply", "S:", *options, "share", "--", pasted],
                         capture_output=True, text=True, timeout=60)
    assert (run.returncode, run.stdout) == (code, f"S:\\{line}\n" if line else report), (pasted, run)
    if line:
        assert os.path.join(TREE, *line.split("\\")) == os.path.realpath(os.path.join(TREE, paths[0]))
        assert run.stderr.startswith("Guess") == (code == GUESSED), run
        assert ("Couldn't be searched" in run.stderr) == ("Couldn't be searched" in report), run
    else:
        assert not run.stderr, run


def mangled(path, chance):
    """What might become of a path in a message."""
    changes = [
        str.upper,
        lambda text: text.replace(" /", "/"),
        lambda text: "S:\\" + text.replace("/", "\\"),
        lambda text: urllib.parse.quote(os.fsencode(text)),
        lambda text: text[:9] + "\r\n> " + text[9:],
        lambda text: f"<{text}>",
        lambda text: f" {text}. ",
    ]
    for change in changes:
        if chance.random() < 0.4:
            path = change(path)
    return path


def snapshot():
    stats = (os.lstat(os.path.join(TREE, name)) for name in [".", "Benefits", *FILES[:6], *MODES])
    return [(stat.st_mtime_ns, stat.st_ctime_ns) for stat in stats]


def check_all():
    before = snapshot()
    for path in FILES[:5]:
        expect(path, OPENS, [path])
    expect("Benefits/Plan Summary.pdf", GUESSED, FILES[:2], "1. (tie)")
    expect("current/plan summary.pdf", CORRECTED, ["Current/Plan Summary.pdf"], f"{TREE}/Benefits/2027")
    expect("HR/Claims/march.pdf", BLOCKED, ["HR/Claims/march.pdf"], f"“{TREE}/HR” refuses entry")
    expect("hr\\nothing", BLOCKED, ["HR/nothing"])
    expect("Claims/march.pdf", BLOCKED, ["Claims/march.pdf"], f"“{TREE}/HR” refuses entry")
    expect("Listed/f", BLOCKED, ["Listed/f"], "mode 400")
    expect("Forms/secret", BLOCKED, ["Forms/secret"], "refuses to be read")
    expect("Drop/Plan", OPENS, ["Drop/Plan"])
    expect("Drop/plan", UNSURE, ["Drop/plan"], f"“{TREE}/Drop” refuses to be read")
    expect("Old/x", STUCK, ["Old/x"], "nothing named “2025”")
    expect("Loop/x", STUCK, ["Loop/x"], "already being followed")
    expect("pipe", STUCK, ["pipe"], "is a pipe")
    expect("/no such folder/x/y", UNSURE, ["/no such folder/x/y"])
    expect("Forms/resume", GUESSED, [FILES[4]], "guessed a near name")
    expect("Curent/plan summary.pdf", GUESSED, ["Current/Plan Summary.pdf"], "guessed a near name")
    expect("H_R/Claims/march.pdf", BLOCKED, ["HR/Claims/march.pdf", "Claims/march.pdf"], "a near name")
    expect("Forms/secert", BLOCKED, ["Forms/secret"], "refuses to be read")
    expect("Drop/Plam", UNSURE, ["Drop/Plam"], f"“{TREE}/Drop” refuses to be read")
    expect("a/b/2026/plan summary.pdf", GUESSED, FILES[:1], f"“{TREE}/HR” refuses entry", "--moved")
    expect("a/b/Plan", GUESSED, ["Drop/Plan"], f"“{TREE}/Listed” refuses entry", "--moved")
    expect("Forms/march.pdf", UNSURE, ["Forms/march.pdf"], f"“{TREE}/HR” refuses entry", "--moved")

    expect("file://S:/hr/Drop/Plan", BLOCKED, ["HR/Drop/Plan"], f"“{TREE}/HR” refuses entry")
    expect("//fs01/dept\\HR/Drop/Plan", BLOCKED, ["HR/Drop/Plan"], f"“{TREE}/HR” refuses entry")
    expect("> file:///S:/%48R/share/Drop/Plan", BLOCKED, ["HR/share/Drop/Plan", "Drop/Plan"])
    expect("/home/hr/share/Drop/Plan", GUESSED, ["Drop/Plan", "HR/share/Drop/Plan"], "left out a folder")

    check_reply("current/../2026/plan summary.pdf", r"Benefits\2026\Plan Summary.pdf")
    check_reply("Curent/", r"Benefits\2027")
    check_reply("a/b/Plan", r"Drop\Plan", "--moved")
    for pasted in ["Benefits/Plan Summary.pdf", "Current/Open Enrollment", "..", "pipe", FILES[6]]:
        check_reply(pasted, None)

    chance = random.Random(1)
    for _ in range(200):
        path = chance.choice(FILES[:5])
        pasted = mangled(path, chance)
        code, paths, report = ask(pasted)
        assert code in (OPENS, CORRECTED) and paths[0] == path, report
        assert ask(pasted, "--moved")[2] == report
        check_reply(pasted, None if path == FILES[3] else path.replace("/", "\\"))
    for _ in range(100):
        path = chance.choice(FILES[2:5])
        code, paths, report = ask(mangled("Gone/For/Good/" + os.path.basename(path), chance), "--moved")
        assert code == GUESSED and paths[0] == path, report
    assert snapshot() == before


for name in FILES:
    os.makedirs(os.path.dirname(f"{TREE}/{name}"), exist_ok=True)
    open(f"{TREE}/{name}", "w").close()
for name, target in LINKS.items():
    os.symlink(target, f"{TREE}/{name}")
os.mkfifo(f"{TREE}/pipe")
try:
    for name, mode in MODES.items():
        os.chmod(f"{TREE}/{name}", mode)
    check_all()
finally:
    for name in MODES:
        os.chmod(f"{TREE}/{name}", 0o700)
expect("Benefits/2027/Dental.pdf", MISSING, ["Benefits/2027/Dental.pdf"])
