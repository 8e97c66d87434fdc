// The command line. The comments on Options and its fields are the text of the help.
import cli
import io
import ./digits

// Finds passages of Python code that were pasted and lightly renamed.
pub data Options {
  folder: cli.File,
  min_tokens: MinTokens = 50,  // report only passages of at least N tokens
  // report only families with a copy of at least N lines of code
  min_lines: MinLines = MinLines {},
  at: At,  // list the places that need the same fix as this line, or as FILE:FROM-TO
} where min_lines.given is none or at.is_empty(), "--min-lines can't be used with --at"

pub Options is cli.Cli {
  folder as "FOLDER",
  min_tokens as "-m --min-tokens N",
  min_lines as "--min-lines N",
  at as "--at FILE:LINE"
}

pub type MinTokens = Int where it >= 1, "has to be at least 1"

// This keeps whether the option was given, since even its default value can't be given with --at.
pub data MinLines { given: Int? = none }

pub fn MinLines.count(self) -> Int { @given else 1 }

// The help gets the default from this.
pub MinLines is Shown {
  fn text(self) -> Text { "{@count()}" }
}

pub MinLines is FromText {
  misfit = "has to be a whole number, at least 1"

  fn read(text: Str) -> MinLines? {
    count = try digits.to_number(text.trim_prefix("+"))
    if count >= 1 { MinLines { given: count } } else { none }
  }
}

// To refuse a second --at, it has to be a list, since std/cli keeps just the last value of anything
// else. But std/cli's help says that any list can be repeated. So `read` doesn't let it print the
// help, and `explain` prints that without the remark.
pub type At = List<cli.AnyText> where it.size <= 1, "can only be given once"

// Fails if the command line is wrong, or asks for the help.
pub fn read() -> Options { cli.read<Options>("copied-blocks", prints_help: false) }

// Prints the help or what's wrong, and returns the exit status.
pub fn explain(stop: cli.Error) -> u8 {
  if stop.reason != :help { return cli.report(stop) }

  help = stop.help.map(line => "{line}\n").join("").replace(" (can be repeated)", "")
  io.write_stdout(help) catch e { return io.report(2, "copied-blocks: {e}") }
  0
}
