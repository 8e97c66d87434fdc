import ./helpers { Part, f_string_of, names_of }
import ./main { report_on, run }
import ./report { expect_whole_report }

with main

test "a rename that missed an f-string is shown" {
  a = """
    def bill(items):
        total = sum(items)
        print(f"Total: \{total}")
        return total
    """

  b = """
    def owe(lines):
        due = sum(lines)
        print(f"Total: \{total}")
        return due
    """

  expect report_on([a, b], 15) == """
    Family 1: 2 copies of 18 tokens
      #1  a.py:1-4
      #2  b.py:1-4

      line in #1  kind       #1     #2
      1           name       bill   owe
      1           name       items  lines
      2           name       total  due
      3           unrenamed  total  total

    1 family of copies in 2 files.

    """
}

test "a name is unrenamed once, where its first string starts, whichever copy has that name" {
  a = """
    def owe(items):
        due = sum(items)
        print(F\"\"\"Sum
        \{total}\"\"\")
        log(f"\{total=}", 1)
        return due
    """

  b = """
    def bill(items):
        total = sum(items)
        print(F\"\"\"Sum
        \{total}\"\"\")
        log(f"\{total=}", 2)
        return total
    """

  c = """
    def cost(items):
        total = sum(items)
        print(F\"\"\"Sum
        \{total}\"\"\")
        log(f"\{total=}", 2)
        return total
    """

  expect report_on([a, b, c], 22) == """
    Family 1: 3 copies of 24 tokens
      #1  a.py:1-6
      #2  b.py:1-6
      #3  c.py:1-6

      line in #1  kind       #1     #2     #3
      1           name       owe    bill   cost
      2           name       due    total  total
      3           unrenamed  total  total  total
      5           literal    1      2      2

    1 family of copies in 3 files.

    """
}

test "attributes, widths and nested f-strings are unrenamed in the order that they're written" {
  a = """
    def show(unit, width, row):
        row.total += 1
        print(rf"\{row.total:>\{width}} \{f'\{unit}'} \{other}")
    """

  b = """
    def show(sign, size, line):
        line.due += 1
        print(rf"\{row.total:>\{width}} \{f'\{unit}'} \{other}")
    """

  expect report_on([a, b], 15) == """
    Family 1: 2 copies of 19 tokens
      #1  a.py:1-3
      #2  b.py:1-3

      line in #1  kind       #1     #2
      1           name       unit   sign
      1           name       width  size
      1           name       row    line
      2           name       total  due
      3           unrenamed  row    row
      3           unrenamed  total  total
      3           unrenamed  width  width
      3           unrenamed  unit   unit

    1 family of copies in 2 files.

    """
}

test "an f-string's text, plain strings, conversions and formats hold no names" {
  a = """
    def show(total, r, d, row):
        print(f"total \{\{total}} \{row['total']!r} \{count:d}", "\{total}")
        return total + r + d
    """

  b = """
    def show(due, s, e, row):
        print(f"total \{\{total}} \{row['total']!r} \{count:d}", "\{total}")
        return due + s + e
    """

  expect report_on([a, b], 15) == """
    Family 1: 2 copies of 24 tokens
      #1  a.py:1-3
      #2  b.py:1-3

      line in #1  kind  #1     #2
      1           name  total  due
      1           name  r      s
      1           name  d      e

    1 family of copies in 2 files.

    """
}

test "an f-string that varies has only its literal row" {
  a = """
    def bill(items):
        total = sum(items)
        print(f"Total: \{total}")
        return total
    """

  b = """
    def owe(items):
        due = sum(items)
        print(f"Total: \{due}")
        return due
    """

  c = """
    def cost(items):
        price = sum(items)
        print(f"Total: \{total}")
        return price
    """

  expect report_on([a, b, c], 15) == """
    Family 1: 3 copies of 18 tokens
      #1  a.py:1-4
      #2  b.py:1-4
      #3  c.py:1-4

      line in #1  kind     #1                 #2               #3
      1           name     bill               owe              cost
      2           name     total              due              price
      3           literal  f"Total: \{total}"  f"Total: \{due}"  f"Total: \{total}"

    1 family of copies in 3 files.

    """
}

test "names that were swapped are both unrenamed" {
  a = """
    def span(low, high):
        print(f"\{high} over \{low}")
        return high - low
    """

  b = """
    # Swapped.

    def span(high, low):
        print(f"\{high} over \{low}")
        return low - high
    """

  expect report_on([a, b], 15) == """
    Family 1: 2 copies of 16 tokens
      #1  a.py:1-3
      #2  b.py:3-5

      line in #1  kind       #1    #2
      1           name       low   high
      1           name       high  low
      2           unrenamed  high  high
      2           unrenamed  low   low

    1 family of copies in 2 files.

    """
}

test "an unrenamed name is found in any spelling, and is shown as its name row spells it" {
  (outside, inside) = each(("ﬁle", "file"), ("file", "ﬁle"), ("\u{b5}", "\u{3bc}"))
  source = "print(N, f'\{{inside}}')"
  report = report_on([source.replace("N", "x"), source.replace("N", outside)], 5)
  expect report.lines()[5..8].map(line => line.words().list().join(" "))
    == ["1 name x {outside}", "1 unrenamed {outside} {outside}", ""]
}

// Each of these is a name in some Part, and only looks like one in another.
type Variable = a | b | r | f | e1 | dagger

// A line that assigns an f-string, which is kept in every copy or is reworded in the last.
type Message = kept(List<Part>) | reworded
type Assignments = List<(Variable, Message)> where it.size <= 8

// For each copy, how many places its variables are moved along. Equal shifts rename nothing.
type Shifts = List<u8> where 2 <= it.size <= 6

test "every renamed name in an f-string leaves a sign, and nothing else does" (
  assignments: Assignments,
  shifts: Shifts,
) {
  var sources = List<Text>(), inside = Map<Text, List<Text>>()
  for member, shift in shifts {
    var source = "del a\n".repeat(member % 3)
    for (variable, message) in assignments {
      parts: List<Part> = match message {
        :kept(given) => given
        :reworded => if member == shifts.size - 1 { [:width] } else { [:comparison] }
      }

      target = Variable.all[(Int(variable) + shift) % Variable.all.size]
      source.add("{target.name} = {f_string_of(parts)}\n")
      inside[f_string_of(parts)] = names_of(parts)
    }

    sources.push(source)
  }

  expect_whole_report(sources, inside)
}

test "an unrenamed row has its whole name, though a name row's is cut" {
  a = """
    maximum_number_of_retries_per_host = 3
    print(f"\{maximum_number_of_retries_per_host} \{minimum_number_of_retries_per_host}")
    minimum_number_of_retries_per_host = 1
    """

  b = """
    hi = 3
    print(f"\{maximum_number_of_retries_per_host} \{minimum_number_of_retries_per_host}")
    lo = 1
    """

  expect report_on([a, b], 5) == """
    Family 1: 2 copies of 10 tokens
      #1  a.py:1-3
      #2  b.py:1-3

      line in #1  kind       #1                                  #2
      1           name       maximum_number_of_retries_per_ho…   hi
      2           unrenamed  maximum_number_of_retries_per_host  maximum_number_of_retries_per_host
      2           unrenamed  minimum_number_of_retries_per_host  minimum_number_of_retries_per_host
      3           name       minimum_number_of_retries_per_ho…   lo

    1 family of copies in 2 files.

    """
}

test "a place's unrenamed rows have their whole names too" {
  a = """
    reading, writing = limits(host)
    log(f"\{seconds_to_wait_before_giving_up_on_writing} and \{seconds_to_wait_before_giving_up_on_reading}")
    """

  b = """
    seconds_to_wait_before_giving_up_on_reading, seconds_to_wait_before_giving_up_on_writing = limits(host)
    log(f"\{seconds_to_wait_before_giving_up_on_writing} and \{seconds_to_wait_before_giving_up_on_reading}")
    """

  Fs.write_file("src/a.py", a)
  Fs.write_file("src/b.py", b)
  expect run("--min-tokens 10 --at a.py:1 src") == 0 and Log.lines.is_empty()
  expect Stdout.out == """
    Place 1: b.py:1, same, 12 tokens
      #1  a.py:1-2
      #2  b.py:1-2

      line in #1  kind       #1                                           #2
      1           name       reading                                      seconds_to_wait_before_giving_up…
      1           name       writing                                      seconds_to_wait_before_giving_up…
      2           unrenamed  seconds_to_wait_before_giving_up_on_writing  seconds_to_wait_before_giving_up_on_writing
      2           unrenamed  seconds_to_wait_before_giving_up_on_reading  seconds_to_wait_before_giving_up_on_reading

    1 place in 2 files.

    """
}

// Names of any length, some of which differ only at their start, and some only at their end.
type LongNames = List<(u8, u8)> where 1 <= it.size <= 5

test "every unrenamed row shows its whole name in every cell" (shapes: LongNames, more_copies: u8) {
  names = Set.of(shapes.map(((before, after)) => "{"é".repeat(before)}x{"y".repeat(after)}")).keys()
  message = "print(f'{names.map(name => "\{{name}}").join(" ")}')"
  ours = "del {names.join(", ")}\n{message}"
  theirs = "del {names.map(name => "new_{name}").join(", ")}\n{message}"
  files = [ours[..]] + List.filled(1 + more_copies % 3, theirs[..])

  for (report, cell_count, table_count) in [
    (report_on(files, 6), files.size, 1),
    (report_on(files, 6, "--at a.py:1"), 2, files.size - 1),
  ] {
    rows = report.lines().filter(line => line.contains("unrenamed"))
    expected = names.map(name => "2 unrenamed{" {name}".repeat(cell_count)}")
    expect rows.map(row => row.words().list().join(" "))
      == List.filled(table_count, expected).join([])
  }
}
