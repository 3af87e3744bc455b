// Paths that are right apart from how their names are spelled
import system { Disk, FakeDisk, Fs }
import unix { FileControl, FileInfo }
import ./fixtures { make_tree }
import ./summaries { found }

with Fs, Disk, FileInfo, FileControl = FakeDisk.new()

test "each name is respelled as the folder has it" {
  make_tree(["Benefits /Open Enrollment/Ann's Plan.pdf"])
  path = "Benefits /Open Enrollment/Ann's Plan.pdf"
  expect found(`"benefits\open%20enrollment\ann’s plan.PDF"`) == "corrected: {path}"
  expect found("Bene\nfits/Open\nEnrollment/Ann's Plan.pdf") == "corrected: {path}"
  expect found("/share/Benefits/Open Enrollment") == "corrected: /share/Benefits /Open Enrollment"
}

test "an exact path comes before its twins, and twins that tie are all shown" {
  make_tree(["plan", "Plan", "plan ", "a%20b", "a b"])
  expect found("plan") == "opens: plan, plan , Plan"
  expect found("PLAN") == "corrected: Plan, plan, plan "
  expect found("a%20b") == "opens: a%20b, a b"
}

test "an exact folder that leads nowhere doesn't hide its twin" {
  make_tree(["hr/other", "HR/f"])
  expect found("hr/f") == "corrected: HR/f"
}

test "a disk that ignores case doesn't show one file twice" {
  Fs.ignores_case = true
  make_tree(["Plan"])
  expect found("plan") == "opens: plan"
}

test "nothing is corrected outside the tree, unless the tree links there" {
  make_tree(["../other/File", "linked -> /other", "F"])
  expect found("/other/File") == "opens: /other/File"
  expect found("../other/file") == "missing: ../other/file"
  expect found("linked/file") == "corrected: linked/File"
  expect found("../share/f") == "corrected: ../share/F"
}

test "an absolute path that exists comes before the same path in the tree" {
  make_tree(["../other/f", "other/f"])
  expect found("/other/f") == "opens: /other/f, other/f"
  expect found("/share/other/f") == "opens: /share/other/f"
}

test "a file isn't a folder, but a slash after it is forgiven" {
  make_tree(["plan"])
  expect found("plan/") == "corrected: plan"
  expect found("plan/x") == "missing: plan/x"
}
