// copied-blocks [--min-tokens N] [--min-lines N | --at FILE:LINE | --at FILE:FROM-TO] FOLDER
//
// Exits with 1 if something in the folder had to be skipped, and with 2 if there's no report.
import cli
import io
import system
import ./asked
import ./corpus { Corpus }
import ./length
import ./options { Options }
import ./places
import ./report
import ./selection
import ./tokenizer { NotPython }

// Adds the Python files below `folder`. Returns a line for each thing that it had to skip.
fn read_folder(folder: Path, edit found: Corpus) -> List<LogLine> {
  claim if succeeds and (io.read failed _ or Corpus.add failed _) { not result.is_empty() }
  claim after io.read(_) returned bytes { Corpus.add(source: bytes[..]) called }

  var problems = List<LogLine>()
  entries =
    io.walk(folder, below => not is_hidden(below), on_failure: (_, e) => problems.push("{e}"))
  for entry in entries {
    if entry.stat.kind != :file or not entry.name.ends_with(".py") { continue }
    found.add(entry.name, io.read(entry.path)) catch e {
      problems.push(match e {
        io.Error(error) => "{error}"
        NotPython(error) => "{entry.name}: line {error.row}: {system.unquoted_line(error.reason)}"
      })
    }
  }

  problems
}

// Folders such as .git and .venv don't hold the maintainer's own code.
fn is_hidden(path: Str) -> Bool { path.starts_with(".") or path.contains("/.") }

fn refuse(refusal: asked.Refusal) -> u8 { io.report(2, "copied-blocks: --at: {refusal.message}") }

fn main() -> u8 {
  // A script that sees 0 or 1 has the whole report, and one that sees 0 has it for every file.
  claim if result != 2 { io.write_stdout returned _ }
  claim if io.write_stdout failed _ or read_folder failed _ { result == 2 }
  claim if result != 2 {
    after read_folder(_, _) returned _ {
      any report.describe(_, _) returned text { io.write_stdout(text.bytes) returned _ }
        or any report.describe_places(_, _) returned text { io.write_stdout(text.bytes) returned _ }
    }
  }

  claim if result == 0 {
    every read_folder(_, _) returned skipped { skipped.is_empty() }
  }

  // What's reported is what the proved checks passed, for this code and the user's minimum. Only
  // --min-lines leaves any of that out.
  claim before report.describe(reported, families) {
    any selection.find_families(searched, min_words) returned checked {
      identical(searched, reported.code) and any cli.read<Options>(_) returned chosen {
        min_words == chosen.min_tokens
          and chosen.at.is_empty()
          and if chosen.min_lines.given is some(min_lines) {
            families == length.long_enough(reported, checked, min_lines)[..]
          } else {
            families == checked[..]
          }
      }
    }
  }

  claim before report.describe_places(reported, listed) {
    any places.find_places(searched, _, min_words) returned checked {
      listed == checked[..]
        and identical(searched, reported.code)
        and any cli.read<Options>(_) returned chosen {
          min_words == chosen.min_tokens and chosen.at.size == 1
        }
    }
  }

  chosen = options.read() catch e { return options.explain(e) }
  range = chosen.at.first().map(value => asked.parse(value.text())) catch e { return refuse(e) }
  var found = Corpus.new()
  problems = read_folder(chosen.folder.path(), edit found) catch e {
    return io.report(2, "copied-blocks: {e}")
  }

  for problem in problems { Log.line("copied-blocks: skipped {problem}") }
  output = if range is some(rows) {
    lines = rows.lines_in(found) catch e { return refuse(e) }
    report.describe_places(found, places.find_places(found.code, lines, chosen.min_tokens))
  } else {
    all_families = selection.find_families(found.code, chosen.min_tokens)
    report.describe(found, length.long_enough(found, all_families, chosen.min_lines.count()))
  }

  io.write_stdout(output) catch e {
    return io.report(2, "copied-blocks: the report is incomplete: {e}")
  }

  if problems.is_empty() { 0 } else { 1 }
}
