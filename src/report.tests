import ./helpers { Samples, source_of }
import ./selection

fn corpus_of(files: [(Str, Str)]) -> Corpus {
  var result = Corpus.new()
  for (name, source) in files { result.add(name, source) }
  result
}

fn report_on(files: [(Str, Str)], min_words: Int) -> Text {
  all_files = corpus_of(files)
  describe(all_files, selection.find_families(all_files.code, min_words))
}

test "a family is printed with its locations and what varies" {
  first = "import os\n\ntotal = f(\n  10,\n)\nprint(total)\n"
  second = "if x:\n  # Pasted.\n  größe = f(2.5,)\n  print(größe)"
  expect report_on([("a.py", first), ("empty.py", ""), ("b/c.py", second)], 8) == """
    Family 1: 2 copies of 11 tokens
      #1  a.py:3-6
      #2  b/c.py:3-4

      line in #1  kind     #1     #2
      3           name     total  größe
      4           literal  10     2.5

    1 family of copies in 3 files.

    """
}

test "exact copies have no table, and a file's name can't break the layout" {
  expect report_on([("a\n.py", "f(1)\nf(1)")], 4) == """
    Family 1: 2 copies of 4 tokens
      #1  a\u{fffd}.py:1-1
      #2  a\u{fffd}.py:2-2

      Nothing varies.

    1 family of copies in 1 file.

    """
}

test "a large family's table comes in parts" {
  expect report_on([("a.py", "f(1)\nf(2)\nf(3)\nf(4)\nf(5)")], 4).ends_with("""
      line in #1  kind     #1  #2  #3  #4
      1           literal  1   2   3   4

      line in #5  kind     #5
      5           literal  5

    1 family of copies in 1 file.

    """)
}

// What may follow a line's code, up to where the next line starts.
table Filler       | source: Str {
  nothing          | "\n"
  blank_lines      | "\n\n   \n\t\n"
  trailing_comment | "  # it's (unclosed \\\n"
  comment_line     | "\n# coding: utf-16\n"
  indented_comment | "\n       # a = b\r\n"
  form_feed        | "\n\x0c\n"
}

test "comments and blank lines never change the copies" (samples: Samples, fillers: List<Filler>) {
  plain = source_of(samples + samples).replace("(", "(\n")
  var commented = ""
  for at, line in ("\n" + plain).lines() {
    commented.add(line + (fillers.get(at % (fillers.size + 1)) else Filler.nothing).source)
  }

  (before, after) = (corpus_of([("a.py", plain)]).code, corpus_of([("a.py", commented)]).code)
  expect after.tokens == before.tokens and after.lines == before.lines
  expect selection.find_families(after, 6) == selection.find_families(before, 6)
}
