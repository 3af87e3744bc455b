// If nothing is found, the report names one folder and the name that it lacks. These tests build
// the tree and the paste around a known answer.
import io
import system { Disk, FakeDisk, Fs }
import unix { FileControl, FileInfo }
import ./fixtures { make_tree }
import ./report { explain }
import ./search { investigate }
import ./summaries { found }
import ./tree { Tree }

with Fs, Disk, FileInfo, FileControl = FakeDisk.new()

fn expect_lacks(pasted: Str, folders: [Text], name: Str) {
  answer = investigate(Tree.locate("/share"), pasted)
  said = answer.ranked.map(shown => if shown.outcome is :stops(stop) { explain(stop) } else { "" })
  folder = ([Text("/share")] + folders).join("/")
  expect answer.verdict == :missing
  expect said == ["The folder “{folder}” has nothing named “{name}”."]
}

// Makes these folders, each inside the one before it.
fn make_folders(folders: [Text]) { make_tree(["./{folders.join("/")}/"]) }

const way: List<Text> = ["Staff", "Ann Lee", "Claims (2026)"]

test "the missing name is shown cleaned up, wherever in the path it is" {
  depth = each(0..way.size)
  make_folders(way[..depth])
  path = (way + ["gone.pdf"]).join("/")
  written = each(path, path.replace("/", `\`), path.replace("/", "%5C"), path.replace(" ", `\ `))
  encoded = each(written, written.replace(" ", "%20").replace(`\%20`, "%20"))
  expect_lacks(
    each(encoded, "\"{encoded}\".", "({encoded}", "> {encoded}"),
    way[..depth],
    way[depth],
  )
}

test "folders outside the tree aren't progress, however many of them exist" {
  root = each("/mnt/dept", "/media/usb", "/old/home/ann/share", "//files/dept")
  outside = root.split('/').filter(name => name != "")
  existing = outside[..each(0..outside.size)]
  io.make_folders(system.any_path("/{existing.join("/")}"))

  depth = each(0..way.size)
  make_folders(way[..depth])
  expect_lacks("{root}/{way[..=depth].join("/")}", way[..depth], way[depth])
}

test "one of the tree's own folders is only left out if that finds more names" {
  (above, below) = (way[..each(1..=3)], ["Forms", "Tax", "2026", "Final"].map(name => Text(name)))
  found_below = each(0..=4)
  make_folders(above)
  make_folders(below[..found_below])
  pasted = each("", "S:/", "/mnt/dept/") + (above + ["share"] + below + ["gone.pdf"]).join("/")
  if found_below > above.size {
    expect_lacks(pasted, below[..found_below], below.get(found_below) else "gone.pdf")
  } else {
    expect_lacks(pasted, above, "share")
  }
}

test "a near name counts as a name that was found" {
  depth = each(1..=way.size)
  make_folders(way[..depth])
  var folders = copy way[..depth]
  folders[each(0..depth)].push('x')
  expect_lacks(each("", "S:/") + (folders + ["gone.pdf"]).join("/"), way[..depth], "gone.pdf")
}

test "a near name's dead end isn't shown if another guess got as far" {
  make_tree(["Staff/Mark/", "Staff/Mary/"])
  expect_lacks("Staff/Marx/gone.pdf", ["Staff"], "Marx")
}

test "the missing name is found past backslashes, a typo, a mount or the tree's own name" {
  make_tree(["Forms/w4.pdf", "Forms/Match (v2)", "Staff/Ann/claim.pdf"])
  io.make_folders("/mnt")
  expect_lacks(`Claims\gone.pdf`, [], "Claims")
  expect_lacks("Fomrs/gone.pdf", ["Forms"], "gone.pdf")
  expect_lacks("/mnt/dept/gone.pdf", [], "gone.pdf")
  expect_lacks("Staff/share/Forms/gone.pdf", ["Staff"], "share")
}

test "the missing name is the first that no spelling finds" {
  make_tree(["Benefits/2027/f"])
  expect found(`"benefits\2027\g"`) == "missing: Benefits/2027/g"
}

test "a guessed dead end is only shown if it got further" {
  make_tree(["a/b/", "a/c/"])
  expect found("a/b/c/x") == "missing: a/b/c/x"
  expect found("b/x") == "missing: a/b/x"
}

test "a costlier way into a folder keeps the credit for the names that it found" {
  make_tree(["x/", "share -> .", "Share/y/x/"])
  expect found("/share/x/gone") == "missing: share/x/gone"
}

test "a missing folder isn't explained by listing its neighbors" {
  make_tree(["staff/ann/claims/", "staff/bob/claims/"])
  expect found("Staff/cy/claims/f") == "missing: staff/cy/claims/f"
}

test "a missing folder isn't explained by the one neighbor whose spelling is closest" {
  make_tree(["staff/ann/claims/", "staff/bob/Claims/"])
  expect found("staff/cy/claims/f") == "missing: staff/cy/claims/f"
}
