// whyopen [--moved] [--reply PREFIX] TREE [PATH]
import cli
import io
import system
import ./disk
import ./ranking
import ./reply
import ./report
import ./search
import ./tree { Tree }

// Works out what a pasted path meant, and which step stops it from opening.
data Options {
  moved: Bool,         // search the whole tree for the last name, and try no near names
  reply: Text?,        // print just the path to send back, with PREFIX for the top of the tree
  tree: cli.Setting,   // the top folder of the shared tree
  path: cli.Setting?,  // the pasted path, which is read from standard input if it's left out
}

Options is cli.Cli { reply as "--reply PREFIX", tree as "TREE", path as "PATH" }

// The exit code when there's no verdict.
const no_answer: u8 = 2

// The longest path, percent-encoded twice, is five times as long. The rest allows for wrapping.
// Anything longer isn't a path, and listing its readings could take gigabytes.
const max_pasted_bytes = 8 * (disk.max_path_bytes + 1)

type TooLong {}

fn read_pasted(path: cli.Setting?) -> Text {
  bytes = if path is some(argument) {
    argument.setting().exact_bytes()
  } else {
    // The last line ending only ends the input. Any others are part of what was pasted.
    input = io.read_stdin(max_pasted_bytes + 1) catch io.Error { reason: :too_large, .. } {
      fail TooLong {}
    }

    copy (input.strip_suffix("\n") else input[..])
  }

  if bytes.size > max_pasted_bytes { fail TooLong {} }
  system.decode_file_name(bytes)
}

fn complain(message: Str) -> u8 {
  io.report(no_answer, "whyopen: {system.unquoted_line(message)}")
}

fn warn(lines: Str) {
  if not lines.is_empty() { io.print_error(lines.trim_suffix("\n")) }
}

fn refuse(too_many: ranking.TooMany) -> u8 {
  limit = ranking.max_candidates
  code = complain("over {limit} paths fit what was pasted, which is too many to show")

  // Even with no report, nobody is left unaware that they're locked out.
  stop = too_many.refusal else return code
  complain("the likeliest reading is blocked. {report.explain(stop).replace("\n", " ")}")
}

fn main() -> u8 {
  // Asking changes nothing.
  claim never uses files except [files.read]

  // The search is given the paste as it was read, and its answer is what's printed and returned.
  claim before search.investigate(_, asked) { last read_pasted returned text and text == asked }
  claim before io.write_stdout(printed) {
    if last reply.line returned some(path) {
      printed == system.raw_name_bytes("{path}\n")
    } else {
      last search.investigate(_, _, _, tried) returned found
        and printed == report.render(found, tried).bytes
    }
  }

  // Only --moved changes how it searches, so --reply can't change the verdict.
  claim before search.investigate(_, _, limit, tried) {
    last cli.read<Options> returned options
      and limit == 10_000
      and (tried == :moved_files) == options.moved
  }

  // A line only takes the report's place if it was asked for, and it's made from the same answer.
  claim before reply.line(prefix, _, given) {
    last cli.read<Options> returned options
      and options.reply == some(prefix)
      and last search.investigate returned found
      and identical(given, found)
  }

  // No report lists more than 10,000 paths that exist, unless the paste itself is one.
  claim before io.write_stdout(_) {
    last search.investigate returned found
      and (ranking.candidate_count(found) <= 10_000 or ranking.exists_as_pasted(found))
  }

  claim every search.investigate returned found {
    result == if io.write_stdout returned _ { found.verdict.exit_code } else { 2 }
  }

  // Nor is there a verdict without a search. Only --help succeeds without one.
  claim if search.investigate never called { result == 2 or cli.report called }
  claim if search.investigate called and not (search.investigate returned _) { result == 2 }

  options = cli.read<Options>("whyopen") catch e { return cli.report(e) }
  if options.tree.text().is_empty() { return complain("the tree's path is empty") }
  if options.reply == "" { return complain("the prefix for --reply is empty") }
  pasted = read_pasted(options.path) catch e {
    return match e {
      TooLong(_) => complain("what was pasted is over {max_pasted_bytes} bytes, so it isn't a path")
      io.Error(cause) => complain("{cause}")
    }
  }

  if pasted.is_empty() { return complain("nothing was pasted") }

  tree = Tree.locate(options.tree.text()) catch stop {
    return complain("can't use that tree. {report.explain(stop).replace("\n", " ")}")
  }

  fallback: search.Fallback = if options.moved { :moved_files } else { :near_names }
  answer = search.investigate(tree, pasted, fallback: fallback) catch too_many {
    return refuse(too_many)
  }

  line = if options.reply is some(prefix) { reply.line(prefix, tree, answer) } else { none }
  output = if line is some(path) {
    warn(report.doubts(answer))
    system.raw_name_bytes("{path}\n")
  } else {
    report.render(answer, fallback).into_bytes()
  }

  io.write_stdout(output) catch e { return complain("the report was lost: {e}") }
  answer.verdict.exit_code
}
