// Guesses that a level was skipped, added or renamed
import system { Disk, FakeDisk, Fs }
import unix { FileControl, FileInfo }
import ./fixtures { make_tree }
import ./summaries { found }

with Fs, Disk, FileInfo, FileControl = FakeDisk.new()

test "a level may have been skipped, added or renamed" {
  make_tree(["Benefits/2027/plan"])
  pasted = each("Benefits/plan", "2027/plan", "benefits/2027/final/PLAN", "Benefits/2026/plan")
  expect found(pasted) == "guessed: Benefits/2027/plan"
}

test "no more than one level is put in or taken out, and never the last" {
  make_tree(["a/b/c/f"])
  expect found("a/f") == "missing: a/f"
  expect found("a/x/y/b/c/f") == "missing: a/x/y/b/c/f"
  expect found("a/b/c/g") == "missing: a/b/c/g"
}

test "every folder that could be the skipped one is shown, and a link counts" {
  make_tree(["2026/plan", "2027/plan", "Current -> 2027", "Broken -> gone"])
  expect found("plan") == "guessed: 2026/plan, 2027/plan, Current/plan"
}

test "a change of spelling beats a change of level" {
  make_tree(["A/B/F", "a/old/b/f"])
  expect found("a/b/f") == "corrected: A/B/F"
}

test ".. doesn't bear out a guessed level" {
  make_tree(["a/", "f"])
  expect found("x/../share/g") == "missing: g"
  expect found("x/./f") == "missing: x/./f"
}

test "a path that opens without a guess comes before a guess that ties with it" {
  make_tree(["z/b/c/d/f", "A/Z/B/C/D/F"])
  expect found("Z/B/C/D/F") == "corrected: z/b/c/d/f, A/Z/B/C/D/F"
}

test "a blocked folder that could be the skipped one is reported" {
  make_tree(["open/g", "hr/f", "hr = 000"])
  expect found("f") == "unsure: f, ?/share/hr"
  expect found("g") == "guessed: open/g, ?/share/hr"
  expect found("open/G") == "corrected: open/g"
}

test "a blocked folder isn't swapped for a colleague's" {
  make_tree(["staff/ann/claim", "staff/bob/claim", "staff/claim", "staff/ann = 000"])
  expect found(each("staff/ann/claim", "Staff/ANN/claim")) == "blocked: staff/ann/claim"
}
