// These tests run the real main on a simulated machine.
import server/scenarios { CommandResult, run_command }
import ./trees { make_tree }

fn with_tree(entries: [Str], scene: fn()) {
  scenarios.run(main, autostart: false, () => {
    make_tree(entries)
    scene()
  })
}

test "the path is an argument, or else standard input" with scenarios {
  with_tree(["a/f"], () => {
    expect run_command("/share a/f")
      == CommandResult { stdout: "It opens the file “/share/a/f”.\n" }
    expect run_command("/share", input: "a/f\n") == run_command("/share a/f")
  })
}

test "there has to be a tree and a path" with scenarios {
  with_tree([], () => {
    expect run_command("").exit_code == 2
    expect run_command("'' a")
      == CommandResult { exit_code: 2, stderr: "whyopen: the tree's path is empty\n" }
    expect run_command("/share", input: "\n")
      == CommandResult { exit_code: 2, stderr: "whyopen: nothing was pasted\n" }
  })
}
