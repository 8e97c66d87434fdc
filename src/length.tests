import ./asked
import ./helpers { Samples, source_of }
import ./main { printed_by, run, shop_report, write_five_line_copies }

with main

// Takes all of `source` as one passage. Another file comes before it.
fn measured(source: Str) -> Int {
  var found = Corpus.new()
  found.add("a.py", "a\nb\nc\n")
  found.add("b.py", source)
  lines = found.code.lines_of(1)
  length_of(
    found,
    found.code.lines[lines.from].start,
    found.code.tokens_in(lines.from, lines.size()),
  )
}

test "a line counts once, however many statements it has" {
  expect measured(each("a", "a = 1; b = 2", "if a: b", `a = 'b\nc'`, "'a\x0cb\u{2028}c'")) == 1
}

test "a statement that's wrapped over three lines counts as three" {
  expect measured(each("f(a,\n  b,\n  c)", "f(\n  a\n)", "a = \\\n  b + \\\n  c")) == 3
}

test "so does a string that runs over three, whatever they hold and however they end" {
  string = each("'''a\nb\nc'''", "'''\n\n'''", "'''\n# b\n'''", "f'''\{a\n}\n'''", "'a\\\nb\\\nc'")
  expect measured("x = {string}".replace("\n", each("\n", "\r\n", "\r"))) == 3
}

test "a line that a string shares with other code counts once" {
  expect measured("f('''a\nb''', '''c\nd''', e)") == 3
  expect measured("'''a\nb'''\nc") == 3
}

test "comments and blank lines don't count, even inside brackets" {
  gap = each("\n", "  \n\n", "# Note.\n", "\x0c\n", "\\\n\n")
  expect measured("{gap}if a:\n{gap}  f(\n{gap}    1)\n{gap}b\n{gap}") == 4
}

test "nor does one that a backslash joins to the end of a statement" {
  expect measured("a = 1 \\\n{each("", "# Note.")}\nb") == 2
}

fn write_two_line_copies() {
  Fs.write_file(
    "src/boxes.py",
    """
      def area(box, pad):
          return (box.right - box.left + 2 * pad) * (box.bottom - box.top + 2 * pad)

      """,
  )

  Fs.write_file(
    "src/tiles.py",
    """
      def cover(tile, gap):
          return (tile.right - tile.left + 4 * gap) * (tile.bottom - tile.top + 4 * gap)

      """,
  )
}

test "a family that's too short is left out, and the rest are numbered and counted without it" {
  write_two_line_copies()
  write_five_line_copies()
  expect run("--min-tokens 15 --min-lines 5 src") == 0 and Log.lines.is_empty()
  expect Stdout.out == """
    Family 1: 2 copies of 21 tokens
      #1  orders.py:1-5
      #2  refunds.py:1-5

      line in #1  kind  #1     #2
      1           name  total  due
      1           name  items  lines
      3           name  item   line

    1 family of copies in 4 files.

    """
}

test "one line too few is too short" {
  write_two_line_copies()
  write_five_line_copies()
  expect run("--min-tokens 15 --min-lines 6 src") == 0 and Log.lines.is_empty()
  expect Stdout.out == "0 families of copies in 4 files.\n"
}

test "one long member keeps the whole family" {
  Fs.write_file("src/a.py", "reply = send(host, port, retries=3)\nassert reply.ok\n")
  Fs.write_file("src/b.py", "answer = send(\n    host, port,\n    retries=5)\nassert answer.ok\n")
  Fs.write_file("src/c.py", "got = send(host, port,\n           retries=3)\nassert got.ok\n")
  expect run("--min-tokens 15 --min-lines 4 src") == 0 and Log.lines.is_empty()
  expect Stdout.out == """
    Family 1: 3 copies of 16 tokens
      #1  a.py:1-2
      #2  b.py:1-4
      #3  c.py:1-3

      line in #1  kind     #1     #2      #3
      1           name     reply  answer  got
      1           literal  3      5       3

    1 family of copies in 3 files.

    """
}

test "the lines of a string that ends a member are counted" {
  write_two_line_copies()
  query = "query = prefix + \"\"\"select id\nfrom users\nwhere active\"\"\"\n"
  Fs.write_file("src/a.py", "rows = db.cursor()\n{query}")
  Fs.write_file("src/b.py", "found = db.cursor()\n{query}")
  expect run("--min-tokens 10 --min-lines 4 src") == 0 and Log.lines.is_empty()
  expect Stdout.out == """
    Family 1: 2 copies of 12 tokens
      #1  a.py:1-4
      #2  b.py:1-4

      line in #1  kind  #1    #2
      1           name  rows  found

    1 family of copies in 4 files.

    """
}

test "a short part of a long family is left out, even though it has a further copy" {
  write_five_line_copies()
  Fs.write_file(
    "src/stock.py",
    "import shelf\ncount = 0\nfor box in boxes:\n    count += box.size\nprint(count)\n",
  )
  expect run("--min-tokens 12 --min-lines 4 src") == 0 and Log.lines.is_empty()
  expect Stdout.out == """
    Family 1: 2 copies of 21 tokens
      #1  orders.py:1-5
      #2  refunds.py:1-5

      line in #1  kind  #1     #2
      1           name  total  due
      1           name  items  lines
      3           name  item   line

    1 family of copies in 3 files.

    """
}

test "a family with enough lines still needs enough tokens" {
  write_two_line_copies()
  write_five_line_copies()
  expect run("--min-tokens 30 --min-lines 2 src") == 0 and Log.lines.is_empty()
  expect Stdout.out == """
    Family 1: 2 copies of 36 tokens
      #1  boxes.py:1-2
      #2  tiles.py:1-2

      line in #1  kind     #1    #2
      1           name     area  cover
      1           name     box   tile
      1           name     pad   gap
      2           literal  2     4

    1 family of copies in 4 files.

    """
}

test "a comment and a blank line don't make a member long enough" {
  (min_lines, output) = each((5, shop_report), (6, "0 families of copies in 2 files.\n"))
  expect run("shop -m 10 --min-lines {min_lines}") == 0 and Stdout.out == output
}

test "nor do those inside its brackets" {
  write_five_line_copies()
  a = """
    reply = send(
        # The usual host.

        host, port, retries=3)

    # It has to work.
    assert reply.ok

    """

  Fs.write_file("src/a.py", a)
  Fs.write_file("src/b.py", "got = send(host, port, retries=5)\nassert got.ok\n")
  expect printed_by("--min-tokens 15 --min-lines 4 src") == """
    Family 1: 2 copies of 21 tokens
      #1  orders.py:1-5
      #2  refunds.py:1-5

      line in #1  kind  #1     #2
      1           name  total  due
      1           name  items  lines
      3           name  item   line

    1 family of copies in 4 files.

    """
}

// The most lines that any location in `printed` runs over.
fn longest_location(printed: Str) -> Int {
  ranges = printed.words().filter(word => word.contains(".py:")).map(word => asked.parse(word))
  ranges.map(range => range.to - range.from + 1).max() else panic("a family has locations")
}

// These programs have no comments or blank lines, so a member's location gives its length.
test "any minimum of lines gives the full report, less the families that are too short" (
  first: Samples,
  pasted: Samples,
  last: Samples,
) {
  wrapped = source_of(pasted + last).replace("(", "(\n").replace("'x'", "'''x\ny'''")
  Fs.write_file("src/a.py", source_of(first + pasted))
  Fs.write_file("src/b.py", wrapped)
  (listing, _) = ("\n" + printed_by("src -m 5")).trim_end().cut_last('\n')
  families = listing.split_text("\nFamily ").list()
  for min_lines in [1, 2, 3, 5, 9] {
    kept = families[1..].filter(found => longest_location(found) >= min_lines)
    var output = ""
    for at, found in kept {
      (_, some(unnumbered)) = found.cut(':') else panic("a family has a heading")
      output.add("Family {at + 1}:{unnumbered}\n")
    }

    output.add("{kept.size.with_noun("family", "families")} of copies in 2 files.\n")
    expect printed_by("src -m 5 --min-lines {min_lines}") == output
  }
}
