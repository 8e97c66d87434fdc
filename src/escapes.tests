import codec
import system
import ./helpers { corpus_of }
import ./main { run }
import ./report
import ./selection

with main

test "files whose names differ in a control character or a backslash are told apart" {
  for name in ["a\x01", "a\x1b", `a\x01`, "café"] {
    Fs.write_file("src/{name}.py", "x = go(1, 2)\n")
  }

  expect run("--min-tokens 5 src") == 0 and Log.lines.is_empty()
  expect Stdout.out == """
    Family 1: 4 copies of 8 tokens
      #1  a\\x01.py:1-1
      #2  a\\x1b.py:1-1
      #3  a\\\\x01.py:1-1
      #4  café.py:1-1

      Nothing varies.

    1 family of copies in 4 files.

    """
}

test "so are files whose names aren't UTF-8" {
  for letter in [u8(0xe9), 0xe8] {
    Fs.write_file(system.decode_file_name(concat(["src/caf", [letter], ".py"])), "x = go(1, 2)\n")
  }

  expect run("--min-tokens 5 src") == 0
  expect Stdout.out.contains("  #1  caf\\xe8.py:1-1\n  #2  caf\\xe9.py:1-1\n")
}

// What a file's name may be made of: text that's printed as it is, text that looks like an escape,
// each kind of character that isn't safe to print, and bytes that aren't UTF-8.
table NamePiece   | hex: Str   | printed: Str {
  letter          | "c3a9"     | "é"
  space           | "20"       | " "
  slash           | "2f"       | "/"
  replacement     | "efbfbd"   | "\u{fffd}"
  backslash       | "5c"       | `\\`
  rest_of_escape  | "786539"   | "xe9"
  line_end        | "0a"       | `\x0a`
  delete          | "7f"       | `\x7f`
  wide_control    | "c285"     | `\xc2\x85`
  direction_mark  | "e2808e"   | `\xe2\x80\x8e`
  line_separator  | "e280a8"   | `\xe2\x80\xa8`
  latin1          | "e9"       | `\xe9`
  cut_short       | "e282"     | `\xe2\x82`
  surrogate       | "eda080"   | `\xed\xa0\x80`
  stand_in_for_e9 | "f48fbba9" | `\xf4\x8f\xbb\xa9`
}

// This doesn't go through a disk, which can't hold every such name.
fn printed_name(name: [u8]) -> Text {
  corpus = corpus_of([(system.decode_file_name(name)[..], "f(1)\nf(1)")])
  printed = report.describe(corpus, selection.find_families(corpus.code, 4))
  printed.lines()[1].trim_prefix("  #1  ").trim_suffix(":1-1")
}

// Undoes the escapes, as a reader would. Two names that both read back can't be printed alike.
fn read_back(printed: [u8]) -> List<u8> {
  match printed {
    [] => []
    ['\\', '\\', ..] => concat([`\`, read_back(printed[2..])])
    ['\\', 'x', ..] => concat([
      codec.from_hex(printed[2..4]) else panic("two digits follow"),
      read_back(printed[4..]),
    ])
    else => concat([printed[..1], read_back(printed[1..])])
  }
}

test "a location spells out just the parts of a name that it has to" (pieces: List<NamePiece>) {
  name = codec.from_hex(pieces.map(piece => piece.hex).join("")) else panic("the table has hex")
  expect printed_name(name) == pieces.map(piece => piece.printed).join("")
  expect read_back(printed_name(name)) == name
}

test "any file's name can be read back from its location" (name: List<u8>) {
  expect read_back(printed_name(name)) == name
}
