// copied-blocks [--min-tokens N] [--min-lines N | --at FILE:LINE | --at FILE:FROM-TO] FOLDER
//
// Exits with 1 if something in the folder had to be skipped, and with 2 if there's no report.
import cli
import io
import system
import ./asked
import ./corpus { Corpus }
import ./length
import ./places
import ./report
import ./selection
import ./tokenizer { NotPython }

type MinTokens = Int where it >= 1, "has to be at least 1"

// This is a list because std/cli would otherwise keep just the last value.
type At = List<cli.AnyText> where it.size <= 1, "can only be given once"

data MinLines { count: Int }

MinLines is Shown {
  fn text(self) -> Text { "{@count}" }
}

MinLines is FromText {
  misfit = "has to be a whole number, at least 1"

  fn read(text: Str) -> MinLines? {
    digits = text.trim_prefix("+")
    if digits.is_empty() or not digits.bytes.all(byte => byte.is_digit()) { return none }

    // A number that's too large for an Int is just another length that no member has.
    count = digits.to_int() else Int.max_value()
    if count >= 1 { MinLines { count } } else { none }
  }
}

// Finds passages of Python code that were pasted and lightly renamed.
data Options {
  folder: cli.File,
  min_tokens: MinTokens = 50,  // report only passages of at least N tokens
  // report only families with a copy of at least N lines of code (1 by default)
  min_lines: MinLines?,
  at: At,  // list the places that need the same fix as this line, or as FILE:FROM-TO
} where min_lines is none or at.is_empty(), "--min-lines can't be used with --at"

Options is cli.Cli {
  folder as "FOLDER",
  min_tokens as "-m --min-tokens N",
  min_lines as "--min-lines N",
  at as "--at FILE:LINE"
}

// Adds the Python files below `folder`. Returns a line for each thing that it had to skip.
fn read_folder(folder: Path, edit found: Corpus) -> List<LogLine> {
  claim if succeeds and (io.read failed _ or Corpus.add failed _) { not result.is_empty() }
  claim after io.read(_) returned bytes { Corpus.add(source: bytes[..]) called }

  var problems = List<LogLine>()
  entries =
    io.walk(folder, below => not is_hidden(below), on_failure: (_, e) => problems.push("{e}"))
  for entry in entries {
    if entry.stat.kind != :file or not entry.name.ends_with(".py") { continue }
    found.add(entry.name, io.read(entry.path)) catch e {
      problems.push(match e {
        io.Error(error) => "{error}"
        NotPython(error) => "{entry.name}: line {error.row}: {system.unquoted_line(error.reason)}"
      })
    }
  }

  problems
}

// Folders such as .git and .venv don't hold the maintainer's own code.
fn is_hidden(path: Str) -> Bool { path.starts_with(".") or path.contains("/.") }

fn refuse(refusal: asked.Refusal) -> u8 { io.report(2, "copied-blocks: --at: {refusal.message}") }

// std/cli says that any list can be repeated, which --at can't.
fn print_help(lines: [LogLine]) -> u8 {
  help = lines.map(line => "{line}\n").join("").replace(" (can be repeated)", "")
  io.write_stdout(help) catch e { return io.report(2, "copied-blocks: {e}") }
  0
}

fn main() -> u8 {
  // A script that sees 0 or 1 has the whole report, and one that sees 0 has it for every file.
  claim if result != 2 { io.write_stdout returned _ }
  claim if io.write_stdout failed _ or read_folder failed _ { result == 2 }
  claim if result != 2 {
    after read_folder(_, _) returned _ {
      any report.describe(_, _) returned text { io.write_stdout(text.bytes) returned _ }
        or any report.describe_places(_, _) returned text { io.write_stdout(text.bytes) returned _ }
    }
  }

  claim if result == 0 {
    every read_folder(_, _) returned skipped { skipped.is_empty() }
  }

  // What's reported is what the proved checks passed, for this code and the user's minimum. Only
  // --min-lines leaves any of that out.
  claim before report.describe(reported, families) {
    any selection.find_families(searched, min_words) returned checked {
      identical(searched, reported.code) and any cli.read<Options>(_) returned given {
        min_words == given.min_tokens
          and given.at.is_empty()
          and families == length.long_enough(reported, checked, given.min_lines?.count else 1)[..]
          and (given.min_lines is not none or families == checked[..])
      }
    }
  }

  claim before report.describe_places(reported, listed) {
    any places.find_places(searched, _, min_words) returned checked {
      listed == checked[..]
        and identical(searched, reported.code)
        and any cli.read<Options>(_) returned given {
          min_words == given.min_tokens and given.at.size == 1
        }
    }
  }

  options = cli.read<Options>("copied-blocks", prints_help: false) catch e {
    return if e.reason == :help { print_help(e.help) } else { cli.report(e) }
  }

  range = options.at.first().map(value => asked.parse(value.text())) catch e { return refuse(e) }
  var found = Corpus.new()
  problems = read_folder(options.folder.path(), edit found) catch e {
    return io.report(2, "copied-blocks: {e}")
  }

  for problem in problems { Log.line("copied-blocks: skipped {problem}") }
  output = if range is some(rows) {
    lines = rows.lines_in(found) catch e { return refuse(e) }
    report.describe_places(found, places.find_places(found.code, lines, options.min_tokens))
  } else {
    all_families = selection.find_families(found.code, options.min_tokens)
    report.describe(found, length.long_enough(found, all_families, options.min_lines?.count else 1))
  }

  io.write_stdout(output) catch e {
    return io.report(2, "copied-blocks: the report is incomplete: {e}")
  }

  if problems.is_empty() { 0 } else { 1 }
}
