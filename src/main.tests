// Which files are searched, and how a run ends.
import file_details
import system

with main

test "a renamed copy is found across folders" {
  expect run("shop --min-tokens 23") == 0 and Stdout.out == shop_report and Log.lines.is_empty()
}

test "every Python file is searched, even if it's empty, hidden or under a name with dots" {
  for name in ["v1.2/a.py", "a/b/c/d.py", ".a.py", "a.py/a.b.py"] {
    Fs.write_file("shop/{name}", orders)
  }

  Fs.write_file("shop/__init__.py", "")
  expect run("shop -m 10") == 0 and Stdout.out.starts_with("Family 1: 6 copies of 23 tokens\n")
  expect Stdout.out.ends_with("1 family of copies in 7 files.\n")
}

test "other files, hidden folders and links aren't searched" {
  for name in ["notes.txt", "copy", "a.pyc", "a.py.bak", ".venv/a.py", "sales/.old/a.py"] {
    Fs.write_file("shop/{name}", orders)
  }

  file_details.make_symlink("orders.py", "shop/link.py")
  expect run("shop -m 10") == 0 and Stdout.out == shop_report
}

test "a file that isn't Python is named, and the rest are searched" {
  Fs.write_file("shop/broken.py", orders + "\n  x = 1\n")
  expect run("shop -m 10") == 1 and Stdout.out == shop_report
  expect Log.lines == [
    `copied-blocks: skipped "broken.py": line 6: unindent does not match any outer indentation level`,
  ]
}

test "so is a file or a folder that can't be read" {
  Fs.write_file("shop/private/a.py", orders)
  denied = each("shop/private", "shop/private/a.py")
  file_details.chmod(system.any_path(denied), 0)
  expect run("shop -m 10") == 1 and Stdout.out == shop_report
  expect Log.lines.size == 1 and Log.lines[0].contains(denied)
}

test "everything that's skipped is named, and not just the first" {
  for name in ["a.py", "b/c.py", "d.py", "z.py"] { Fs.write_file("shop/{name}", "f(") }
  file_details.chmod("shop/b", 0)
  file_details.chmod("shop/d.py", 0)
  expect run("shop -m 10") == 1 and Stdout.out == shop_report and Log.lines.size == 4
  for name in ["a.py", "shop/b", "d.py", "z.py"] {
    expect Log.lines.count(line => line.contains(name)) == 1
  }
}

test "a report that can't be written is an error, whether or not a file was skipped" {
  if each(false, true) { Fs.write_file("shop/broken.py", "f(") }
  Stdout.write_unbuffered.answer_next(each(:failed(:full), :failed(:closed), :torn(1)))
  expect run("shop -m 10") == 2
  expect Log.lines.any(line => line.starts_with("copied-blocks: the report is incomplete: "))
}

test "whatever fails, a status of 0 comes with the full report, and any other with a reason" {
  status = simulate(() => run("shop -m 10"))
  expect (status == 0) == Log.lines.is_empty()
  if status == 0 { expect Stdout.out == shop_report }
  if status == 1 { expect Stdout.out.contains(" of copies in ") }
}

test "a rename that missed an f-string is shown" {
  a = """
    def bill(items):
        total = sum(items)
        print(f"Total: \{total}")
        return total
    """

  b = """
    def owe(lines):
        due = sum(lines)
        print(f"Total: \{total}")
        return due
    """

  expect report_on([a, b], 15) == """
    Family 1: 2 copies of 18 tokens
      #1  a.py:1-4
      #2  b.py:1-4

      line in #1  kind       #1     #2
      1           name       bill   owe
      1           name       items  lines
      2           name       total  due
      3           unrenamed  total  total

    1 family of copies in 2 files.

    """
}

test "a name is unrenamed once, where its first string starts, whichever copy has that name" {
  a = """
    def owe(items):
        due = sum(items)
        print(F\"\"\"Sum
        \{total}\"\"\")
        log(f"\{total=}", 1)
        return due
    """

  b = """
    def bill(items):
        total = sum(items)
        print(F\"\"\"Sum
        \{total}\"\"\")
        log(f"\{total=}", 2)
        return total
    """

  c = """
    def cost(items):
        total = sum(items)
        print(F\"\"\"Sum
        \{total}\"\"\")
        log(f"\{total=}", 2)
        return total
    """

  expect report_on([a, b, c], 22) == """
    Family 1: 3 copies of 24 tokens
      #1  a.py:1-6
      #2  b.py:1-6
      #3  c.py:1-6

      line in #1  kind       #1     #2     #3
      1           name       owe    bill   cost
      2           name       due    total  total
      3           unrenamed  total  total  total
      5           literal    1      2      2

    1 family of copies in 3 files.

    """
}

test "attributes, widths and nested f-strings are unrenamed in the order that they're written" {
  a = """
    def show(unit, width, row):
        row.total += 1
        print(rf"\{row.total:>\{width}} \{f'\{unit}'} \{other}")
    """

  b = """
    def show(sign, size, line):
        line.due += 1
        print(rf"\{row.total:>\{width}} \{f'\{unit}'} \{other}")
    """

  expect report_on([a, b], 15) == """
    Family 1: 2 copies of 19 tokens
      #1  a.py:1-3
      #2  b.py:1-3

      line in #1  kind       #1     #2
      1           name       unit   sign
      1           name       width  size
      1           name       row    line
      2           name       total  due
      3           unrenamed  row    row
      3           unrenamed  total  total
      3           unrenamed  width  width
      3           unrenamed  unit   unit

    1 family of copies in 2 files.

    """
}

test "an f-string's text, plain strings, conversions and formats hold no names" {
  a = """
    def show(total, r, d, row):
        print(f"total \{\{total}} \{row['total']!r} \{count:d}", "\{total}")
        return total + r + d
    """

  b = """
    def show(due, s, e, row):
        print(f"total \{\{total}} \{row['total']!r} \{count:d}", "\{total}")
        return due + s + e
    """

  expect report_on([a, b], 15) == """
    Family 1: 2 copies of 24 tokens
      #1  a.py:1-3
      #2  b.py:1-3

      line in #1  kind  #1     #2
      1           name  total  due
      1           name  r      s
      1           name  d      e

    1 family of copies in 2 files.

    """
}

test "an f-string that varies has only its literal row" {
  a = """
    def bill(items):
        total = sum(items)
        print(f"Total: \{total}")
        return total
    """

  b = """
    def owe(items):
        due = sum(items)
        print(f"Total: \{due}")
        return due
    """

  c = """
    def cost(items):
        price = sum(items)
        print(f"Total: \{total}")
        return price
    """

  expect report_on([a, b, c], 15) == """
    Family 1: 3 copies of 18 tokens
      #1  a.py:1-4
      #2  b.py:1-4
      #3  c.py:1-4

      line in #1  kind     #1                 #2               #3
      1           name     bill               owe              cost
      2           name     total              due              price
      3           literal  f"Total: \{total}"  f"Total: \{due}"  f"Total: \{total}"

    1 family of copies in 3 files.

    """
}

test "names that were swapped are both unrenamed" {
  a = """
    def span(low, high):
        print(f"\{high} over \{low}")
        return high - low
    """

  b = """
    # Swapped.

    def span(high, low):
        print(f"\{high} over \{low}")
        return low - high
    """

  expect report_on([a, b], 15) == """
    Family 1: 2 copies of 16 tokens
      #1  a.py:1-3
      #2  b.py:3-5

      line in #1  kind       #1    #2
      1           name       low   high
      1           name       high  low
      2           unrenamed  high  high
      2           unrenamed  low   low

    1 family of copies in 2 files.

    """
}

test "an unrenamed row has its whole name, though a name row's is cut" {
  a = """
    maximum_number_of_retries_per_host = 3
    print(f"\{maximum_number_of_retries_per_host} \{minimum_number_of_retries_per_host}")
    minimum_number_of_retries_per_host = 1
    """

  b = """
    hi = 3
    print(f"\{maximum_number_of_retries_per_host} \{minimum_number_of_retries_per_host}")
    lo = 1
    """

  expect report_on([a, b], 5) == """
    Family 1: 2 copies of 10 tokens
      #1  a.py:1-3
      #2  b.py:1-3

      line in #1  kind       #1                                  #2
      1           name       maximum_number_of_retries_per_ho…   hi
      2           unrenamed  maximum_number_of_retries_per_host  maximum_number_of_retries_per_host
      2           unrenamed  minimum_number_of_retries_per_host  minimum_number_of_retries_per_host
      3           name       minimum_number_of_retries_per_ho…   lo

    1 family of copies in 2 files.

    """
}

test "nothing varies between the same text, though one file spelled a name otherwise before it" {
  a = """
    import \u{b5}
    \u{3bc} = f(1)
    print(f"\{\u{3bc}}")
    """

  b = """
    \u{3bc} = f(1)
    print(f"\{\u{3bc}}")
    """

  expect report_on([a, b], 5) == """
    Family 1: 2 copies of 10 tokens
      #1  a.py:2-3
      #2  b.py:1-2

      Nothing varies.

    1 family of copies in 2 files.

    """
}

test "a name's spellings are only shown where some member has another name" {
  a = """
    \u{b5} = load(file)
    print(f"\{file} \{\u{3bc}}")
    """

  b = """
    \u{3bc} = load(\u{fb01}le)
    print(f"\{file} \{\u{3bc}}")
    """

  c = """
    mean = load(file)
    print(f"\{file} \{\u{3bc}}")
    """

  expect report_on([a, b, c], 10) == """
    Family 1: 3 copies of 10 tokens
      #1  a.py:1-2
      #2  b.py:1-2
      #3  c.py:1-2

      line in #1  kind       #1  #2  #3
      1           name       \u{b5}   \u{3bc}   mean
      2           unrenamed  \u{b5}   \u{b5}   \u{b5}

    1 family of copies in 3 files.

    """
}

test "a file is still searched if Python would refuse or warn of its f-string" {
  source = "x = go(f'{each(`{}`, `{a b}`, `{a!}`, `{a +}`, `{a²}`, `\d{a}`, `{1 is 1}`)}')"
  expect report_on([source, source], 5).starts_with("Family 1: 2 copies of 6 tokens\n")
}

test "files whose names differ in a control character or a backslash are told apart" {
  for name in ["a\x01", "a\x1b", `a\x01`, "café"] {
    Fs.write_file("src/{name}.py", "x = go(1, 2)\n")
  }

  expect run("--min-tokens 5 src") == 0 and Log.lines.is_empty()
  expect Stdout.out == """
    Family 1: 4 copies of 8 tokens
      #1  a\\x01.py:1-1
      #2  a\\x1b.py:1-1
      #3  a\\\\x01.py:1-1
      #4  café.py:1-1

      Nothing varies.

    1 family of copies in 4 files.

    """
}

test "so are files whose names aren't UTF-8" {
  for letter in [u8(0xe9), 0xe8] {
    Fs.write_file(system.decode_file_name(concat(["src/caf", [letter], ".py"])), "x = go(1, 2)\n")
  }

  expect run("--min-tokens 5 src") == 0
  expect Stdout.out.contains("  #1  caf\\xe8.py:1-1\n  #2  caf\\xe9.py:1-1\n")
}

// Python 3.11 refuses this file by itself. slow/newer_pythons.py tries the versions that don't.
test "a file that ends inside an f-string is named, and the rest are searched" {
  for name in ["a", "b"] { Fs.write_file("src/{name}.py", "x = go(1, 2)\n") }
  Fs.write_file("src/bad.py", "if a:\n  f'''\{)\nx = go(1, 2)\n")
  expect run("--min-tokens 5 src") == 1
  expect Log.lines.size == 1 and Log.lines[0].contains("bad.py")
  expect Stdout.out == """
    Family 1: 2 copies of 8 tokens
      #1  a.py:1-1
      #2  b.py:1-1

      Nothing varies.

    1 family of copies in 2 files.

    """
}

test "a place's unrenamed rows have their whole names too" {
  a = """
    reading, writing = limits(host)
    log(f"\{seconds_to_wait_before_giving_up_on_writing} and \{seconds_to_wait_before_giving_up_on_reading}")
    """

  b = """
    seconds_to_wait_before_giving_up_on_reading, seconds_to_wait_before_giving_up_on_writing = limits(host)
    log(f"\{seconds_to_wait_before_giving_up_on_writing} and \{seconds_to_wait_before_giving_up_on_reading}")
    """

  Fs.write_file("src/a.py", a)
  Fs.write_file("src/b.py", b)
  expect run("--min-tokens 10 --at a.py:1 src") == 0 and Log.lines.is_empty()
  expect Stdout.out == """
    Place 1: b.py:1, same, 12 tokens
      #1  a.py:1-2
      #2  b.py:1-2

      line in #1  kind       #1                                           #2
      1           name       reading                                      seconds_to_wait_before_giving_up…
      1           name       writing                                      seconds_to_wait_before_giving_up…
      2           unrenamed  seconds_to_wait_before_giving_up_on_writing  seconds_to_wait_before_giving_up_on_writing
      2           unrenamed  seconds_to_wait_before_giving_up_on_reading  seconds_to_wait_before_giving_up_on_reading

    1 place in 2 files.

    """
}
