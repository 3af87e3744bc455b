// whyopen TREE [PATH]
import cli
import io
import system
import ./report
import ./search
import ./tree { Tree }

// Works out what a pasted path meant, and which step stops it from opening.
data Options {
  tree: cli.Setting,   // the top folder of the shared tree
  path: cli.Setting?,  // the pasted path, which is read from standard input if it's left out
}

Options is cli.Cli { tree as "TREE", path as "PATH" }

// The exit code when there's no verdict.
const no_answer: u8 = 2

fn read_pasted(path: cli.Setting?) -> Text {
  if path is some(argument) { return argument.text() }

  // The last line ending only ends the input. Any others are part of what was pasted.
  system.decode_file_name(io.read_stdin()).trim_suffix("\n")
}

fn complain(message: Str) -> u8 {
  io.report(no_answer, "whyopen: {system.unquoted_line(message)}")
}

fn main() -> u8 {
  options = cli.read<Options>("whyopen") catch e { return cli.report(e) }
  if options.tree.text().is_empty() { return complain("the tree's path is empty") }
  pasted = read_pasted(options.path) catch e { return complain("{e}") }
  if pasted.is_empty() { return complain("nothing was pasted") }

  tree = Tree.locate(options.tree.text()) catch stop {
    return complain("can't use that tree. {report.explain(stop).replace("\n", " ")}")
  }

  answer = search.investigate(tree, pasted)
  io.write_stdout(report.render(answer)) catch e { return complain("the report was lost: {e}") }
  answer.verdict.exit_code
}
