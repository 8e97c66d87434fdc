import ./main { printed_by, run, write_five_line_copies }

with main

test "the help gives each option and its default" {
  expect printed_by("--help") == """
    usage: copied-blocks [options] FOLDER
    Finds passages of Python code that were pasted and lightly renamed.
      -m, --min-tokens N  report only passages of at least N tokens (50 by default)
      --min-lines N       report only families with a copy of at least N lines of code (1 by default)
      --at FILE:LINE      list the places that need the same fix as this line, or as FILE:FROM-TO
      -h, --help

    """
}

test "a wrong command line gives no report" {
  expect run(each("", "missing", "shop/orders.py", "shop -m 0", "shop -m few")) == 2
  expect Stdout.out == "" and not Log.lines.is_empty()
}

test "shorter copies than the minimum aren't reported" {
  expect run(each("shop", "shop -m 24", "shop -m 9223372036854775807")) == 0
  expect Stdout.out == "0 families of copies in 2 files.\n"
}

test "the minimum is 50 tokens unless it's given" {
  (ending, count) = each(("", "0 families"), (",", "1 family"))
  Fs.write_file("lists/a.py", "{"1, ".repeat(24)}1{ending}\n".repeat(2))
  expect run("lists") == 0 and Stdout.out.ends_with("{count} of copies in 1 file.\n")
}

test "a minimum of tokens that's too large for an Int gives no report" {
  expect run("--min-tokens 99999999999999999999999 shop") == 2
  expect Stdout.out == "" and Log.lines.size == 1 and Log.lines[0].contains("--min-tokens")
}

test "the minimum is one line unless it's given" {
  Fs.write_file("src/a.py", "f(1)\nf(2)\n")
  (option, count) =
    each(("", "1 family"), ("--min-lines 1", "1 family"), ("--min-lines 2", "0 families"))
  expect run("src -m 4 {option}") == 0 and Stdout.out.ends_with("{count} of copies in 1 file.\n")
}

test "no minimum of lines is too large" {
  min_lines =
    each("+6", "06", "9223372036854775807", "99999999999999999999999", "+99999999999999999999999")
  expect run("shop -m 10 --min-lines {min_lines}") == 0
  expect Stdout.out == "0 families of copies in 2 files.\n"
}

test "a minimum of lines that isn't a whole number from 1 up gives no report" {
  write_five_line_copies()
  value = each("0", "-1", "-99999999999999999999999", "2.5", "1e3", "1_0", "+", "++1", "few", "٣")
  expect run(each("--min-lines {value} src", "src --min-lines=", "src --min-lines")) == 2
  expect Stdout.out == "" and Log.lines.size == 1 and Log.lines[0].contains("--min-lines")
}

test "nor does any minimum of lines together with --at" {
  write_five_line_copies()
  expect run("--min-tokens 15 --min-lines {each(1, 5)} --at orders.py:4 src") == 2
  expect Log.lines == ["copied-blocks: --min-lines can't be used with --at (see --help)"]
  expect Stdout.out == ""
}

test "a second --at gives no report, even with the same value" {
  write_five_line_copies()
  options = each(
    "--min-tokens 15 --at orders.py:2 --at orders.py:4",
    "--at=orders.py:4 --min-tokens 15 --at orders.py:4",
  )

  expect run("{options} src") == 2
  expect Stdout.out == "" and Log.lines.size == 1 and Log.lines[0].contains("--at")
}

test "nor does the help offer one" {
  help = printed_by(each("--help", "shop -h"))
  expect help.contains("--at FILE:LINE") and help.contains(", or as FILE:FROM-TO\n")
}

test "of any other option, the last value counts" {
  write_five_line_copies()
  expect run("--min-tokens 500 --at orders.py:4 --min-tokens 15 src") == 0
  expect Stdout.out == """
    Place 1: refunds.py:4, same, 21 tokens
      #1  orders.py:1-5
      #2  refunds.py:1-5

      line in #1  kind  #1     #2
      1           name  total  due
      1           name  items  lines
      3           name  item   line

    1 place in 2 files.

    """
}

table Given   | arguments: Str     | option: Str {
  at_top      | "--at orders.py:2" | "--at"
  at_joined   | "--at=orders.py:4" | "--at"
  few_tokens  | "-m 10"            | "--min-tokens"
  many_tokens | "--min-tokens=99"  | "--min-tokens"
  few_lines   | "--min-lines 2"    | "--min-lines"
  many_lines  | "--min-lines=9"    | "--min-lines"
}

type Givens = List<Given> where it.size <= 3

fn command_of(givens: [Given]) -> Text { givens.map(given => given.arguments).join(" ") }

test "no --at is ever dropped, and a setting's earlier values are" (before: Givens, after: Givens) {
  givens = before + after
  asked_count = givens.count(given => given.option == "--at")
  has_min_lines = givens.any(given => given.option == "--min-lines")
  command = "{command_of(before)} shop {command_of(after)}"
  if asked_count > 1 or (asked_count == 1 and has_min_lines) {
    // This would be named as skipped if the folder were read.
    Fs.write_file("shop/broken.py", "f(")
    expect run(command) == 2
    expect Stdout.out == "" and Log.lines.size == 1 and Log.lines[0].contains("--at")
  } else {
    last_values = Map.of(givens, given => (given.option, given)).values()
    expect printed_by(command) == printed_by("shop {command_of(last_values)}")
  }
}
