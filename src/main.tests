import file_details
import system { FakeDisk, FakeEnv, FakeLog, FakeStdout }
import ./helpers { Samples, source_of }

const orders = """
  def total(items):
      amount = 0
      for item in items:
          amount += item.price * 1.2
      return amount
  """

const refunds = """
  class Refund:
      def owed(lines):
          # Pasted from orders.py.
          due = 0

          for line in lines:
              due += line.price * 1.1
          return due
  """

const expected = """
  Family 1: 2 copies of 23 tokens
    #1  orders.py:1-5
    #2  sales/refunds.py:2-8

    line in #1  kind     #1      #2
    1           name     total   owed
    1           name     items   lines
    2           name     amount  due
    3           name     item    line
    4           literal  1.2     1.1

  1 family of copies in 2 files.

  """

fn shop() -> FakeDisk {
  var disk = FakeDisk.new()
  disk.write_file("shop/orders.py", orders)
  disk.write_file("shop/sales/refunds.py", refunds)
  disk
}

with Env = FakeEnv.new(),
  Fs, Disk, FileInfo, FileControl = shop(),
  Log = FakeLog.new(),
  Stdout, Console = FakeStdout.new()

fn run(command: Str) -> u8 {
  Env.arguments = command.words().map(word => "{word}")
  main()
}

test "a renamed copy is found across folders" {
  expect run("shop --min-tokens 23") == 0 and Stdout.out == expected and Log.lines.is_empty()
}

test "shorter copies than the minimum aren't reported" {
  expect run(each("shop", "shop -m 24", "shop -m 9223372036854775807")) == 0
  expect Stdout.out == "0 families of copies in 2 files.\n"
}

test "the minimum is 50 tokens unless it's given" {
  (ending, count) = each(("", "0 families"), (",", "1 family"))
  Fs.write_file("lists/a.py", "{"1, ".repeat(24)}1{ending}\n".repeat(2))
  expect run("lists") == 0 and Stdout.out.ends_with("{count} of copies in 1 file.\n")
}

test "every Python file is searched, even if it's empty, hidden or under a name with dots" {
  for name in ["v1.2/a.py", "a/b/c/d.py", ".a.py", "a.py/a.b.py"] {
    Fs.write_file("shop/{name}", orders)
  }

  Fs.write_file("shop/__init__.py", "")
  expect run("shop -m 10") == 0 and Stdout.out.starts_with("Family 1: 6 copies of 23 tokens\n")
  expect Stdout.out.ends_with("1 family of copies in 7 files.\n")
}

test "other files, hidden folders and links aren't searched" {
  for name in ["notes.txt", "copy", "a.pyc", "a.py.bak", ".venv/a.py", "sales/.old/a.py"] {
    Fs.write_file("shop/{name}", orders)
  }

  file_details.make_symlink("orders.py", "shop/link.py")
  expect run("shop -m 10") == 0 and Stdout.out == expected
}

test "a file that isn't Python is named, and the rest are searched" {
  Fs.write_file("shop/broken.py", orders + "\n  x = 1\n")
  expect run("shop -m 10") == 1 and Stdout.out == expected
  expect Log.lines == [
    `copied-blocks: skipped "broken.py": line 6: unindent does not match any outer indentation level`,
  ]
}

test "so is a file or a folder that can't be read" {
  Fs.write_file("shop/private/a.py", orders)
  denied = each("shop/private", "shop/private/a.py")
  file_details.chmod(system.any_path(denied), 0)
  expect run("shop -m 10") == 1 and Stdout.out == expected
  expect Log.lines.size == 1 and Log.lines[0].contains(denied)
}

test "everything that's skipped is named, and not just the first" {
  for name in ["a.py", "b/c.py", "d.py", "z.py"] { Fs.write_file("shop/{name}", "f(") }
  file_details.chmod("shop/b", 0)
  file_details.chmod("shop/d.py", 0)
  expect run("shop -m 10") == 1 and Stdout.out == expected and Log.lines.size == 4
  for name in ["a.py", "shop/b", "d.py", "z.py"] {
    expect Log.lines.count(line => line.contains(name)) == 1
  }
}

test "a wrong command line gives no report" {
  expect run(each("", "missing", "shop/orders.py", "shop -m 0", "shop -m few")) == 2
  expect Stdout.out == "" and not Log.lines.is_empty()
}

test "a report that can't be written is an error, whether or not a file was skipped" {
  if each(false, true) { Fs.write_file("shop/broken.py", "f(") }
  Stdout.write_unbuffered.answer_next(each(:failed(:full), :failed(:closed), :torn(1)))
  expect run("shop -m 10") == 2
  expect Log.lines.any(line => line.starts_with("copied-blocks: the report is incomplete: "))
}

test "whatever fails, a status of 0 comes with the full report, and any other with a reason" {
  status = simulate(() => run("shop -m 10"))
  expect (status == 0) == Log.lines.is_empty()
  if status == 0 { expect Stdout.out == expected }
  if status == 1 { expect Stdout.out.contains(" of copies in ") }
}

// Searches a.py, b.py and c.py, or as many as there are sources. None of them may be skipped.
fn report_on(sources: [Str], min_tokens: Int) -> Text {
  for at, source in sources { Fs.write_file("src/{["a", "b", "c"][at]}.py", "{source}\n") }
  expect run("--min-tokens {min_tokens} src") == 0 and Log.lines.is_empty()
  Stdout.out.utf8() else panic("a report is text")
}

test "forks that each add a line give a family for each stretch that some of them share" {
  a = """
    def report(rows, out):
        rows = sorted(rows, key=len)
        assert rows
        for row in rows:
            out.write(row + END)
        if not rows:
            raise Empty(out.name)
        out.flush()
        return len(rows) * 2
    """

  b = """
    def report(rows, out):
        rows = sorted(rows, key=len)
        for row in rows:
            out.write(row + END)
        del row
        if not rows:
            raise Empty(out.name)
        out.flush()
        return len(rows) * 2
    """

  c = """
    def report(rows, out):
        rows = sorted(rows, key=len)
        for row in rows:
            out.write(row + END)
        if not rows:
            raise Empty(out.name)
        out.flush()
        pass
        return len(rows) * 2
    """

  expect report_on([a, b, c], 12) == """
    Family 1: 2 copies of 31 tokens
      #1  b.py:1-4
      #2  c.py:1-4

      Nothing varies.

    Family 2: 2 copies of 29 tokens
      #1  a.py:4-8
      #2  c.py:3-7

      Nothing varies.

    Family 3: 2 copies of 23 tokens
      #1  a.py:6-9
      #2  b.py:6-9

      Nothing varies.

    Family 4: 3 copies of 18 tokens
      #1  a.py:1-2
      #2  b.py:1-2
      #3  c.py:1-2

      Nothing varies.

    Family 5: 3 copies of 16 tokens
      #1  a.py:6-8
      #2  b.py:6-8
      #3  c.py:5-7

      Nothing varies.

    Family 6: 3 copies of 13 tokens
      #1  a.py:4-5
      #2  b.py:3-4
      #3  c.py:3-4

      Nothing varies.

    6 families of copies in 3 files.

    """
}

test "a rename that missed an f-string is shown" {
  a = """
    def bill(items):
        total = sum(items)
        print(f"Total: \{total}")
        return total
    """

  b = """
    def owe(lines):
        due = sum(lines)
        print(f"Total: \{total}")
        return due
    """

  expect report_on([a, b], 15) == """
    Family 1: 2 copies of 18 tokens
      #1  a.py:1-4
      #2  b.py:1-4

      line in #1  kind       #1     #2
      1           name       bill   owe
      1           name       items  lines
      2           name       total  due
      3           unrenamed  total  total

    1 family of copies in 2 files.

    """
}

test "a name is unrenamed once, where its first string starts, whichever copy has that name" {
  a = """
    def owe(items):
        due = sum(items)
        print(F\"\"\"Sum
        \{total}\"\"\")
        log(f"\{total=}", 1)
        return due
    """

  b = """
    def bill(items):
        total = sum(items)
        print(F\"\"\"Sum
        \{total}\"\"\")
        log(f"\{total=}", 2)
        return total
    """

  c = """
    def cost(items):
        total = sum(items)
        print(F\"\"\"Sum
        \{total}\"\"\")
        log(f"\{total=}", 2)
        return total
    """

  expect report_on([a, b, c], 22) == """
    Family 1: 3 copies of 24 tokens
      #1  a.py:1-6
      #2  b.py:1-6
      #3  c.py:1-6

      line in #1  kind       #1     #2     #3
      1           name       owe    bill   cost
      2           name       due    total  total
      3           unrenamed  total  total  total
      5           literal    1      2      2

    1 family of copies in 3 files.

    """
}

test "attributes, widths and nested f-strings are unrenamed in the order that they're written" {
  a = """
    def show(unit, width, row):
        row.total += 1
        print(rf"\{row.total:>\{width}} \{f'\{unit}'} \{other}")
    """

  b = """
    def show(sign, size, line):
        line.due += 1
        print(rf"\{row.total:>\{width}} \{f'\{unit}'} \{other}")
    """

  expect report_on([a, b], 15) == """
    Family 1: 2 copies of 19 tokens
      #1  a.py:1-3
      #2  b.py:1-3

      line in #1  kind       #1     #2
      1           name       unit   sign
      1           name       width  size
      1           name       row    line
      2           name       total  due
      3           unrenamed  row    row
      3           unrenamed  total  total
      3           unrenamed  width  width
      3           unrenamed  unit   unit

    1 family of copies in 2 files.

    """
}

test "an f-string's text, plain strings, conversions and formats hold no names" {
  a = """
    def show(total, r, d, row):
        print(f"total \{\{total}} \{row['total']!r} \{count:d}", "\{total}")
        return total + r + d
    """

  b = """
    def show(due, s, e, row):
        print(f"total \{\{total}} \{row['total']!r} \{count:d}", "\{total}")
        return due + s + e
    """

  expect report_on([a, b], 15) == """
    Family 1: 2 copies of 24 tokens
      #1  a.py:1-3
      #2  b.py:1-3

      line in #1  kind  #1     #2
      1           name  total  due
      1           name  r      s
      1           name  d      e

    1 family of copies in 2 files.

    """
}

test "an f-string that varies has only its literal row" {
  a = """
    def bill(items):
        total = sum(items)
        print(f"Total: \{total}")
        return total
    """

  b = """
    def owe(items):
        due = sum(items)
        print(f"Total: \{due}")
        return due
    """

  c = """
    def cost(items):
        price = sum(items)
        print(f"Total: \{total}")
        return price
    """

  expect report_on([a, b, c], 15) == """
    Family 1: 3 copies of 18 tokens
      #1  a.py:1-4
      #2  b.py:1-4
      #3  c.py:1-4

      line in #1  kind     #1                 #2               #3
      1           name     bill               owe              cost
      2           name     total              due              price
      3           literal  f"Total: \{total}"  f"Total: \{due}"  f"Total: \{total}"

    1 family of copies in 3 files.

    """
}

test "names that were swapped are both unrenamed" {
  a = """
    def span(low, high):
        print(f"\{high} over \{low}")
        return high - low
    """

  b = """
    # Swapped.

    def span(high, low):
        print(f"\{high} over \{low}")
        return low - high
    """

  expect report_on([a, b], 15) == """
    Family 1: 2 copies of 16 tokens
      #1  a.py:1-3
      #2  b.py:3-5

      line in #1  kind       #1    #2
      1           name       low   high
      1           name       high  low
      2           unrenamed  high  high
      2           unrenamed  low   low

    1 family of copies in 2 files.

    """
}

test "an unrenamed row has its whole name, though a name row's is cut" {
  a = """
    maximum_number_of_retries_per_host = 3
    print(f"\{maximum_number_of_retries_per_host} \{minimum_number_of_retries_per_host}")
    minimum_number_of_retries_per_host = 1
    """

  b = """
    hi = 3
    print(f"\{maximum_number_of_retries_per_host} \{minimum_number_of_retries_per_host}")
    lo = 1
    """

  expect report_on([a, b], 5) == """
    Family 1: 2 copies of 10 tokens
      #1  a.py:1-3
      #2  b.py:1-3

      line in #1  kind       #1                                  #2
      1           name       maximum_number_of_retries_per_ho…   hi
      2           unrenamed  maximum_number_of_retries_per_host  maximum_number_of_retries_per_host
      2           unrenamed  minimum_number_of_retries_per_host  minimum_number_of_retries_per_host
      3           name       minimum_number_of_retries_per_ho…   lo

    1 family of copies in 2 files.

    """
}

test "nothing varies between the same text, though one file spelled a name otherwise before it" {
  a = """
    import \u{b5}
    \u{3bc} = f(1)
    print(f"\{\u{3bc}}")
    """

  b = """
    \u{3bc} = f(1)
    print(f"\{\u{3bc}}")
    """

  expect report_on([a, b], 5) == """
    Family 1: 2 copies of 10 tokens
      #1  a.py:2-3
      #2  b.py:1-2

      Nothing varies.

    1 family of copies in 2 files.

    """
}

test "a name's spellings are only shown where some member has another name" {
  a = """
    \u{b5} = load(file)
    print(f"\{file} \{\u{3bc}}")
    """

  b = """
    \u{3bc} = load(\u{fb01}le)
    print(f"\{file} \{\u{3bc}}")
    """

  c = """
    mean = load(file)
    print(f"\{file} \{\u{3bc}}")
    """

  expect report_on([a, b, c], 10) == """
    Family 1: 3 copies of 10 tokens
      #1  a.py:1-2
      #2  b.py:1-2
      #3  c.py:1-2

      line in #1  kind       #1  #2  #3
      1           name       \u{b5}   \u{3bc}   mean
      2           unrenamed  \u{b5}   \u{b5}   \u{b5}

    1 family of copies in 3 files.

    """
}

test "a file is still searched if Python would refuse or warn of its f-string" {
  source = "x = go(f'{each(`{}`, `{a b}`, `{a!}`, `{a +}`, `{a²}`, `\d{a}`, `{1 is 1}`)}')"
  expect report_on([source, source], 5).starts_with("Family 1: 2 copies of 6 tokens\n")
}

test "files whose names differ in a control character or a backslash are told apart" {
  for name in ["a\x01", "a\x1b", `a\x01`, "café"] {
    Fs.write_file("src/{name}.py", "x = go(1, 2)\n")
  }

  expect run("--min-tokens 5 src") == 0 and Log.lines.is_empty()
  expect Stdout.out == """
    Family 1: 4 copies of 8 tokens
      #1  a\\x01.py:1-1
      #2  a\\x1b.py:1-1
      #3  a\\\\x01.py:1-1
      #4  café.py:1-1

      Nothing varies.

    1 family of copies in 4 files.

    """
}

test "so are files whose names aren't UTF-8" {
  for letter in [u8(0xe9), 0xe8] {
    Fs.write_file(system.decode_file_name(concat(["src/caf", [letter], ".py"])), "x = go(1, 2)\n")
  }

  expect run("--min-tokens 5 src") == 0
  expect Stdout.out.contains("  #1  caf\\xe8.py:1-1\n  #2  caf\\xe9.py:1-1\n")
}

// Python 3.11 refuses this file by itself. slow/newer_pythons.py tries the versions that don't.
test "a file that ends inside an f-string is named, and the rest are searched" {
  for name in ["a", "b"] { Fs.write_file("src/{name}.py", "x = go(1, 2)\n") }
  Fs.write_file("src/bad.py", "if a:\n  f'''\{)\nx = go(1, 2)\n")
  expect run("--min-tokens 5 src") == 1
  expect Log.lines.size == 1 and Log.lines[0].contains("bad.py")
  expect Stdout.out == """
    Family 1: 2 copies of 8 tokens
      #1  a.py:1-1
      #2  b.py:1-1

      Nothing varies.

    1 family of copies in 2 files.

    """
}

// These are about --min-lines.

fn write_two_line_copies() {
  Fs.write_file(
    "src/boxes.py",
    """
      def area(box, pad):
          return (box.right - box.left + 2 * pad) * (box.bottom - box.top + 2 * pad)

      """,
  )

  Fs.write_file(
    "src/tiles.py",
    """
      def cover(tile, gap):
          return (tile.right - tile.left + 4 * gap) * (tile.bottom - tile.top + 4 * gap)

      """,
  )
}

fn write_five_line_copies() {
  Fs.write_file(
    "src/orders.py",
    """
      def total(items):
          result = 0
          for item in items:
              result += item.price
          return result

      """,
  )

  Fs.write_file(
    "src/refunds.py",
    """
      def due(lines):
          result = 0
          for line in lines:
              result += line.price
          return result

      """,
  )
}

test "a family that's too short is left out, and the rest are numbered and counted without it" {
  write_two_line_copies()
  write_five_line_copies()
  expect run("--min-tokens 15 --min-lines 5 src") == 0 and Log.lines.is_empty()
  expect Stdout.out == """
    Family 1: 2 copies of 21 tokens
      #1  orders.py:1-5
      #2  refunds.py:1-5

      line in #1  kind  #1     #2
      1           name  total  due
      1           name  items  lines
      3           name  item   line

    1 family of copies in 4 files.

    """
}

test "one line too few is too short" {
  write_two_line_copies()
  write_five_line_copies()
  expect run("--min-tokens 15 --min-lines 6 src") == 0 and Log.lines.is_empty()
  expect Stdout.out == "0 families of copies in 4 files.\n"
}

test "one long member keeps the whole family" {
  Fs.write_file("src/a.py", "reply = send(host, port, retries=3)\nassert reply.ok\n")
  Fs.write_file("src/b.py", "answer = send(\n    host, port,\n    retries=5)\nassert answer.ok\n")
  Fs.write_file("src/c.py", "got = send(host, port,\n           retries=3)\nassert got.ok\n")
  expect run("--min-tokens 15 --min-lines 4 src") == 0 and Log.lines.is_empty()
  expect Stdout.out == """
    Family 1: 3 copies of 16 tokens
      #1  a.py:1-2
      #2  b.py:1-4
      #3  c.py:1-3

      line in #1  kind     #1     #2      #3
      1           name     reply  answer  got
      1           literal  3      5       3

    1 family of copies in 3 files.

    """
}

test "the lines of a string that ends a member are counted" {
  write_two_line_copies()
  query = "query = prefix + \"\"\"select id\nfrom users\nwhere active\"\"\"\n"
  Fs.write_file("src/a.py", "rows = db.cursor()\n{query}")
  Fs.write_file("src/b.py", "found = db.cursor()\n{query}")
  expect run("--min-tokens 10 --min-lines 4 src") == 0 and Log.lines.is_empty()
  expect Stdout.out == """
    Family 1: 2 copies of 12 tokens
      #1  a.py:1-4
      #2  b.py:1-4

      line in #1  kind  #1    #2
      1           name  rows  found

    1 family of copies in 4 files.

    """
}

test "a short part of a long family is left out, even though it has a further copy" {
  write_five_line_copies()
  Fs.write_file(
    "src/stock.py",
    "import shelf\ncount = 0\nfor box in boxes:\n    count += box.size\nprint(count)\n",
  )
  expect run("--min-tokens 12 --min-lines 4 src") == 0 and Log.lines.is_empty()
  expect Stdout.out == """
    Family 1: 2 copies of 21 tokens
      #1  orders.py:1-5
      #2  refunds.py:1-5

      line in #1  kind  #1     #2
      1           name  total  due
      1           name  items  lines
      3           name  item   line

    1 family of copies in 3 files.

    """
}

test "a family with enough lines still needs enough tokens" {
  write_two_line_copies()
  write_five_line_copies()
  expect run("--min-tokens 30 --min-lines 2 src") == 0 and Log.lines.is_empty()
  expect Stdout.out == """
    Family 1: 2 copies of 36 tokens
      #1  boxes.py:1-2
      #2  tiles.py:1-2

      line in #1  kind     #1    #2
      1           name     area  cover
      1           name     box   tile
      1           name     pad   gap
      2           literal  2     4

    1 family of copies in 4 files.

    """
}

test "the minimum is one line unless it's given" {
  Fs.write_file("src/a.py", "f(1)\nf(2)\n")
  (option, count) =
    each(("", "1 family"), ("--min-lines 1", "1 family"), ("--min-lines 2", "0 families"))
  expect run("src -m 4 {option}") == 0 and Stdout.out.ends_with("{count} of copies in 1 file.\n")
}

test "a comment and a blank line don't make a member long enough" {
  (min_lines, output) = each((5, expected), (6, "0 families of copies in 2 files.\n"))
  expect run("shop -m 10 --min-lines {min_lines}") == 0 and Stdout.out == output
}

test "no minimum of lines is too large" {
  min_lines = each("+6", "06", "9223372036854775807", "99999999999999999999999")
  expect run("shop -m 10 --min-lines {min_lines}") == 0
  expect Stdout.out == "0 families of copies in 2 files.\n"
}

test "a minimum of lines that isn't a whole number from 1 up gives no report" {
  write_five_line_copies()
  value = each("0", "-1", "-99999999999999999999999", "2.5", "1e3", "1_0", "+", "++1", "few", "٣")
  expect run(each("--min-lines {value} src", "src --min-lines=", "src --min-lines")) == 2
  expect Stdout.out == "" and Log.lines.size == 1 and Log.lines[0].contains("--min-lines")
}

test "nor does any minimum of lines together with --at" {
  write_five_line_copies()
  expect run("--min-tokens 15 --min-lines {each(1, 5)} --at orders.py:4 src") == 2
  expect Log.lines == ["copied-blocks: --min-lines can't be used with --at (see --help)"]
  expect Stdout.out == ""
}

fn printed_by(command: Str) -> Text {
  earlier = Stdout.out.size
  expect run(command) == 0
  Stdout.out[earlier..].utf8() else panic("a report is text")
}

// The most lines that any location in `printed` runs over.
fn longest_location(printed: Str) -> Int {
  ranges = printed.words().filter(word => word.contains(".py:")).map(word => asked.parse(word))
  ranges.map(range => range.to - range.from + 1).max() else panic("a family has locations")
}

// These programs have no comments or blank lines, so a member's location gives its length.
test "any minimum of lines gives the full report, less the families that are too short" (
  first: Samples,
  pasted: Samples,
  last: Samples,
) {
  wrapped = source_of(pasted + last).replace("(", "(\n").replace("'x'", "'''x\ny'''")
  Fs.write_file("src/a.py", source_of(first + pasted))
  Fs.write_file("src/b.py", wrapped)
  (listing, _) = ("\n" + printed_by("src -m 5")).trim_end().cut_last('\n')
  families = listing.split_text("\nFamily ").list()
  for min_lines in [1, 2, 3, 5, 9] {
    kept = families[1..].filter(found => longest_location(found) >= min_lines)
    var output = ""
    for at, found in kept {
      (_, some(unnumbered)) = found.cut(':') else panic("a family has a heading")
      output.add("Family {at + 1}:{unnumbered}\n")
    }

    output.add("{kept.size.with_noun("family", "families")} of copies in 2 files.\n")
    expect printed_by("src -m 5 --min-lines {min_lines}") == output
  }
}

// The rest of this file is about --at.

const order_total = """
  def order_total(items):
      total = 0
      for item in items:
          total += item.price * item.count
      mean = round(total /
                   len(items), 2)
      log("order", mean)
      return total, mean
  """

const amount_due = """
  import money

  def amount_due(lines):
      due = 0
      for line in lines:
          due += line.price * line.count
      # The mean is for the log.
      mean = round(due / len(lines), 2)
      log("refund", mean)
      return due, mean
  """

const clamp = """
  def clamp(x, low, high):
      if x < low or x > high:
          raise ValueError("out of range", x, low, high)
      return x
  """

test "the copies of any part of a logical line are listed, and no others" {
  Fs.write_file("src/orders.py", order_total)
  Fs.write_file("src/refunds.py", amount_due)
  Fs.write_file(
    "src/web/quote.py",
    """
      def quote(rows, fee):
          for row in rows:
              fee += row.price * row.count
          each = round(fee / len(rows), 3)
          yield each
      """,
  )

  Fs.write_file("src/x.py", clamp)
  Fs.write_file("src/y.py", clamp)
  expect run("--min-tokens 25 --at orders.py:6 src") == 0
  expect Log.lines.is_empty()
  expect Stdout.out == """
    Place 1: refunds.py:8, same, 46 tokens
      #1  orders.py:1-8
      #2  refunds.py:3-10

      line in #1  kind     #1           #2
      1           name     order_total  amount_due
      1           name     items        lines
      2           name     total        due
      3           name     item         line
      7           literal  "order"      "refund"

    Place 2: web/quote.py:4, same, 27 tokens
      #1  orders.py:3-6
      #2  web/quote.py:2-4

      line in #1  kind     #1     #2
      3           name     item   row
      3           name     items  rows
      4           name     total  fee
      5           name     mean   each
      6           literal  2      3

    2 places in 5 files.

    """
}

test "a copy that lacks the fix is listed as changed, after those that have it" {
  Fs.write_file(
    "src/orders.py",
    """
      def order_total(items):
          total = 0
          for item in items:
              total += item.price * item.count
          mean = round(total /
                       max(len(items), 1), 2)
          log("order", mean)
          return total, mean
      """,
  )

  Fs.write_file("src/refunds.py", amount_due)
  Fs.write_file(
    "src/web/quote.py",
    """
      def quote(rows, fee):
          for row in rows:
              fee += row.price * row.count
          each = round(fee / max(len(rows), 1), 3)
          yield each
      """,
  )

  expect run("--min-tokens 30 --at orders.py:5 src") == 0
  expect Log.lines.is_empty()
  expect Stdout.out == """
    Place 1: web/quote.py:4, same, 32 tokens
      #1  orders.py:3-6
      #2  web/quote.py:2-4

      line in #1  kind     #1     #2
      3           name     item   row
      3           name     items  rows
      4           name     total  fee
      5           name     mean   each
      6           literal  2      3

    Place 2: refunds.py:8, changed, 33 tokens
      #1  orders.py:1-8
      #2  refunds.py:3-10

      line in #1  kind     #1           #2
      1           name     order_total  amount_due
      1           name     items        lines
      2           name     total        due
      3           name     item         line
      7           literal  "order"      "refund"

    2 places in 3 files.

    """
}

test "a copy that lacks added lines is listed as missing" {
  Fs.write_file(
    "src/orders.py",
    """
      def order_total(items):
          total = 0
          for item in items:
              total += item.price * item.count
          if not items:
              return 0, 0

          mean = round(total /
                       len(items), 2)
          log("order", mean)
          return total, mean
      """,
  )

  Fs.write_file("src/refunds.py", amount_due)
  expect run("--min-tokens 20 --at orders.py:5-7 src") == 0
  expect Log.lines.is_empty()
  expect Stdout.out == """
    Place 1: refunds.py:8, missing, 46 tokens
      #1  orders.py:1-11
      #2  refunds.py:3-10

      line in #1  kind     #1           #2
      1           name     order_total  amount_due
      1           name     items        lines
      2           name     total        due
      3           name     item         line
      10          literal  "order"      "refund"

    1 place in 2 files.

    """
}

test "names have to agree across the lines that are left out" {
  Fs.write_file(
    "src/a.py",
    """
      x = load(p, 1)
      y = load(q, 2)
      assert x
      save(x, y, 3)
      del x, y
      """,
  )

  Fs.write_file(
    "src/b.py",
    """
      x = load(p, 1)
      y = load(q, 2)
      pass
      save(y, x, 3)
      del y, x
      """,
  )

  expect run("--min-tokens 20 --at a.py:3 src") == 0
  expect Log.lines.is_empty()
  expect Stdout.out == "0 places in 2 files.\n"
}

test "every repeat is a place, and those after the tenth get only their headings" {
  Fs.write_file("src/a.py", "step(1)\n".repeat(13))
  expect run("--min-tokens 4 --at a.py:3 src") == 0
  expect Log.lines.is_empty()
  expect Stdout.out == """
    Place 1: a.py:9, same, 24 tokens
      #1  a.py:1-6
      #2  a.py:7-12

      Nothing varies.

    Place 2: a.py:10, same, 24 tokens
      #1  a.py:1-6
      #2  a.py:8-13

      Nothing varies.

    Place 3: a.py:8, same, 20 tokens
      #1  a.py:1-5
      #2  a.py:6-10

      Nothing varies.

    Place 4: a.py:11, same, 20 tokens
      #1  a.py:1-5
      #2  a.py:9-13

      Nothing varies.

    Place 5: a.py:7, same, 16 tokens
      #1  a.py:1-4
      #2  a.py:5-8

      Nothing varies.

    Place 6: a.py:12, same, 16 tokens
      #1  a.py:1-4
      #2  a.py:10-13

      Nothing varies.

    Place 7: a.py:6, same, 12 tokens
      #1  a.py:1-3
      #2  a.py:4-6

      Nothing varies.

    Place 8: a.py:13, same, 12 tokens
      #1  a.py:1-3
      #2  a.py:11-13

      Nothing varies.

    Place 9: a.py:1, same, 8 tokens
      #1  a.py:3-4
      #2  a.py:1-2

      Nothing varies.

    Place 10: a.py:5, same, 8 tokens
      #1  a.py:2-3
      #2  a.py:4-5

      Nothing varies.

    Place 11: a.py:2, same, 4 tokens
    Place 12: a.py:4, same, 4 tokens

    12 places in 1 file.

    """
}

test "the asked file is spelled as it's printed, and another that's skipped is still named" {
  Fs.write_file(
    "src/a\tb.py",
    """
      def show(items):
          total = sum(items)
          print(f"Total: \{total}")
          return total - 1
      """,
  )

  Fs.write_file(
    "src/c.py",
    """
      def show(items):
          due = sum(items)
          print(f"Total: \{total}")
          return due + 1
      """,
  )

  Fs.write_file("src/bad.py", "x = )\n")
  expect run("--min-tokens 15 --at a\\x09b.py:4-99 src") == 1
  expect Log.lines.size == 1 and Log.lines[0].contains("bad.py")
  expect Stdout.out == """
    Place 1: c.py:4, changed, 16 tokens
      #1  a\\x09b.py:1-4
      #2  c.py:1-4

      line in #1  kind       #1     #2
      2           name       total  due
      3           unrenamed  total  total

    1 place in 2 files.

    """
}

test "a place's unrenamed rows have their whole names too" {
  a = """
    reading, writing = limits(host)
    log(f"\{seconds_to_wait_before_giving_up_on_writing} and \{seconds_to_wait_before_giving_up_on_reading}")
    """

  b = """
    seconds_to_wait_before_giving_up_on_reading, seconds_to_wait_before_giving_up_on_writing = limits(host)
    log(f"\{seconds_to_wait_before_giving_up_on_writing} and \{seconds_to_wait_before_giving_up_on_reading}")
    """

  Fs.write_file("src/a.py", a)
  Fs.write_file("src/b.py", b)
  expect run("--min-tokens 10 --at a.py:1 src") == 0 and Log.lines.is_empty()
  expect Stdout.out == """
    Place 1: b.py:1, same, 12 tokens
      #1  a.py:1-2
      #2  b.py:1-2

      line in #1  kind       #1                                           #2
      1           name       reading                                      seconds_to_wait_before_giving_up…
      1           name       writing                                      seconds_to_wait_before_giving_up…
      2           unrenamed  seconds_to_wait_before_giving_up_on_writing  seconds_to_wait_before_giving_up_on_writing
      2           unrenamed  seconds_to_wait_before_giving_up_on_reading  seconds_to_wait_before_giving_up_on_reading

    1 place in 2 files.

    """
}

test "a range with no code gives no report" {
  Fs.write_file("src/orders.py", order_total)
  Fs.write_file("src/refunds.py", amount_due)
  expect run("--min-tokens 25 --at refunds.py:7 src") == 2
  expect Log.lines == ["copied-blocks: --at: that range holds no code"]
  expect Stdout.out == ""
}

test "nor does a file that was skipped" {
  Fs.write_file("src/orders.py", order_total)
  Fs.write_file("src/bad.py", "x = 1\ny = )\n")
  expect run("--min-tokens 25 --at bad.py:1 src") == 2
  expect Log.lines == [
    `copied-blocks: skipped "bad.py": line 2: unmatched ')'`,
    "copied-blocks: --at: that file wasn't searched, or isn't spelled as locations print it",
  ]
  expect Stdout.out == ""
}

test "nor does a value that's malformed or out of order, or a file that wasn't searched" {
  for name in ["notes.txt", ".venv/a.py"] { Fs.write_file("shop/{name}", orders) }
  file_details.make_symlink("orders.py", "shop/link.py")
  value = each(
    "",
    "orders.py",
    "orders.py:0",
    "orders.py:2-1",
    "shop/orders.py:1",
    "notes.txt:1",
    ".venv/a.py:1",
    "link.py:1",
  )
  expect run("shop -m 10 --at={value}") == 2 and Stdout.out == "" and Log.lines.size == 1
}

test "if the asked file's folder couldn't be read, that's given as the reason" {
  file_details.chmod("shop/sales", 0)
  expect run("shop --at sales/refunds.py:4") == 2 and Stdout.out == ""
  expect Log.lines.size == 2 and Log.lines[0].starts_with(`copied-blocks: skipped "shop/sales"`)
}

test "the asked file's name may start with a dash, and hold a colon" {
  Fs.write_file("shop/-a:1.py", orders)
  expect run("shop -m 23 --at -a:1.py:2") == 0 and Stdout.out.ends_with("2 places in 3 files.\n")
}

test "a list of places that can't be written is an error" {
  Stdout.write_unbuffered.answer_next(:failed(:full))
  expect run("shop -m 10 --at orders.py:2") == 2 and Log.lines.size == 1
}

test "a second --at gives no report, even with the same value" {
  write_five_line_copies()
  options = each(
    "--min-tokens 15 --at orders.py:2 --at orders.py:4",
    "--at=orders.py:4 --min-tokens 15 --at orders.py:4",
  )

  expect run("{options} src") == 2
  expect Stdout.out == "" and Log.lines.size == 1 and Log.lines[0].contains("--at")
}

test "nor does the help offer one" {
  help = printed_by(each("--help", "shop -h"))
  expect help.contains("--at FILE:LINE") and help.contains(", or as FILE:FROM-TO\n")
}

test "of any other option, the last value counts" {
  write_five_line_copies()
  expect run("--min-tokens 500 --at orders.py:4 --min-tokens 15 src") == 0
  expect Stdout.out == """
    Place 1: refunds.py:4, same, 21 tokens
      #1  orders.py:1-5
      #2  refunds.py:1-5

      line in #1  kind  #1     #2
      1           name  total  due
      1           name  items  lines
      3           name  item   line

    1 place in 2 files.

    """
}

table Given   | words: Str         | option: Str {
  at_top      | "--at orders.py:2" | "--at"
  at_joined   | "--at=orders.py:4" | "--at"
  few_tokens  | "-m 10"            | "--min-tokens"
  many_tokens | "--min-tokens=99"  | "--min-tokens"
  few_lines   | "--min-lines 2"    | "--min-lines"
  many_lines  | "--min-lines=9"    | "--min-lines"
}

type Givens = List<Given> where it.size <= 3

fn command_of(givens: [Given]) -> Text { givens.map(given => given.words).join(" ") }

test "no --at is ever dropped, and a setting's earlier values are" (before: Givens, after: Givens) {
  givens = before + after
  asked_count = givens.count(given => given.option == "--at")
  has_min_lines = givens.any(given => given.option == "--min-lines")
  command = "{command_of(before)} shop {command_of(after)}"
  if asked_count > 1 or (asked_count == 1 and has_min_lines) {
    // This would be named as skipped if the folder were read.
    Fs.write_file("shop/broken.py", "f(")
    expect run(command) == 2
    expect Stdout.out == "" and Log.lines.size == 1 and Log.lines[0].contains("--at")
  } else {
    last_values = Map.of(givens, given => (given.option, given)).values()
    expect printed_by(command) == printed_by("shop {command_of(last_values)}")
  }
}
