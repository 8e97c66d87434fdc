import ./helpers { Samples, source_of }
import ./main { printed_by, report_on }
import ./plain { Program, is_word }
import ./selection
import ./tokenizer { Lexeme }

with main

test "a family is printed with its locations and what varies" {
  Fs.write_file("src/a.py", "import os\n\ntotal = f(\n  10,\n)\nprint(total)\n")
  Fs.write_file("src/empty.py", "")
  Fs.write_file("src/b/c.py", "if x:\n  # Pasted.\n  größe = f(2.5,)\n  print(größe)")
  expect printed_by("src -m 8") == """
    Family 1: 2 copies of 11 tokens
      #1  a.py:3-6
      #2  b/c.py:3-4

      line in #1  kind     #1     #2
      3           name     total  größe
      4           literal  10     2.5

    1 family of copies in 3 files.

    """
}

test "exact copies have no table, and a file's name can't break the layout" {
  Fs.write_file("src/a\n.py", "f(1)\nf(1)")
  expect printed_by("src -m 4") == """
    Family 1: 2 copies of 4 tokens
      #1  a\\x0a.py:1-1
      #2  a\\x0a.py:2-2

      Nothing varies.

    1 family of copies in 1 file.

    """
}

test "a large family's table comes in parts" {
  expect report_on(["f(1)\nf(2)\nf(3)\nf(4)\nf(5)"], 4).ends_with("""
      line in #1  kind     #1  #2  #3  #4
      1           literal  1   2   3   4

      line in #5  kind     #5
      5           literal  5

    1 family of copies in 1 file.

    """)
}

test "each part has every row, at the lines of its own first member" {
  a = "reply = send(host, 80)\nassert reply.ok\nlog(reply, 'web')"
  e = "import mail\n\nanswer = send(host, 25)\nassert answer.ok\nlog(answer, 'mail')"
  expect report_on([a, a, a.replace("80", "443"), a, e], 15) == """
    Family 1: 5 copies of 18 tokens
      #1  a.py:1-3
      #2  b.py:1-3
      #3  c.py:1-3
      #4  d.py:1-3
      #5  e.py:3-5

      line in #1  kind     #1     #2     #3     #4
      1           name     reply  reply  reply  reply
      1           literal  80     80     443    80
      3           literal  'web'  'web'  'web'  'web'

      line in #5  kind     #5
      3           name     answer
      3           literal  25
      5           literal  'mail'

    1 family of copies in 5 files.

    """
}

test "a value is cut to fit its cell, and marked if it then looks like another" {
  a = "page = fetch(\"home\")\nshow(page, \"x\")"
  b = "page = fetch(\"https://example.org/reports/monthly/sales\")\nshow(page, \"\"\"x\ny\"\"\")"
  c = "page = fetch(\"https://example.org/reports/monthly/stock\")\nshow(page, \"x\")"
  expect report_on([a, b, c], 12) == """
    Family 1: 3 copies of 12 tokens
      #1  a.py:1-2
      #2  b.py:1-3
      #3  c.py:1-2

      line in #1  kind     #1      #2                                 #3
      1           literal  "home"  "https://example.org/reports/mon…  "https://example.org/reports/mon… (variant 2)
      2           literal  "x"     \"\"\"x↵y\"\"\"                          "x"

    1 family of copies in 3 files.

    """
}

test "a copy's lines run to the end of a string that closes it" {
  report = report_on(["x = '''a\nb'''\ny = 'c'"], 3)
  expect report.contains("#1  a.py:1-2\n") and report.contains("#2  a.py:3-3\n")
}

test "lines that are left out give no rows, and the rows after them keep their lines" {
  Fs.write_file("src/a.py", "if a:\n  log(b, c,\n    f'\{a}', 1)\nshow(\n  b, f'\{c} \{b}')")
  Fs.write_file("src/b\n.py", "if x:\n  del y, z[f'\{a}'], w[2]\nshow(y, f'\{c} \{b}')")
  expect printed_by("src -m 9 --at a.py:2") == """
    Place 1: b\\x0a.py:2, changed, 9 tokens
      #1  a.py:1-5
      #2  b\\x0a.py:1-3

      line in #1  kind       #1  #2
      1           name       a   x
      5           name       b   y
      5           unrenamed  b   b

    1 place in 2 files.

    """
}

test "ten places are shown in full, and one blank line comes before the count" {
  (count, last) = each((10, "  Nothing varies."), (11, "Place 11: l.py:1, same, 1 token"))
  report = report_on(List<Str>.filled(count + 1, "a"), 1, "--at a.py:1")
  expect report.count("  #2  ") == 10
  expect report.ends_with("\n\n{last}\n\n{count} places in {count + 1} files.\n")
}

// The rest of this file compares the report with one that's worked out from the lexemes.

// The names that a test has put inside each of its f-strings.
pub type NamesByString = Map<Text, List<Text>>

data ExpectedRow { offset: Size, kind: Text, values: List<Text> }

fn expected_rows(members: [[Lexeme]], inside: NamesByString) -> List<ExpectedRow> {
  columns = List.filled_by(members[0].size, offset => ExpectedRow {
    offset,
    kind: members[0][offset].kind.name,
    values: members.map(member => copy member[offset].text),
  })

  name_rows = columns.filter(column => column.kind == "name" and Set.of(column.values).size > 1)
  var rows = List<ExpectedRow>()
  for column in columns {
    if Set.of(column.values).size > 1 {
      rows.push(column)
    } else if inside.get(column.values[0]) is some(names) {
      for name in names {
        if not name_rows.any(row => row.values.has(name)) { continue }
        values = List.filled(members.size, name)
        rows.push(ExpectedRow { offset: column.offset, kind: "unrenamed", values })
      }
    }
  }

  var first_uses = List<ExpectedRow>()
  for row in rows {
    if first_uses.all(earlier => earlier.values != row.values) { first_uses.push(row) }
  }

  first_uses
}

// What a family's part of the report has to say, worked out from the lexemes' own texts and rows.
fn expected_lines(
  program: Program,
  inside: NamesByString,
  number: Int,
  found: Family,
) -> List<Text> {
  members = found.starts.map(start => program.lexemes[start..start + found.size])
  words = members[0].count(is_word).with_noun("token", "tokens")
  var lines: List<Text> = ["Family {number}: {members.size} copies of {words}"]
  for at, member in members {
    file = program.file_at(found.starts[at])
    lines.push("#{at + 1} {file}.py:{member[0].row}-{member[found.size - 1].row}")
  }

  rows = expected_rows(members, inside)
  if rows.is_empty() { return lines + ["Nothing varies."] }
  for part in List.filled_by(members.size, at => at).chunks(4) {
    lines.push("line in #{part[0] + 1} kind {part.map(at => "#{at + 1}").join(" ")}")
    for row in rows {
      // How long values are cut is left to cells.tests.
      is_long = row.kind != "unrenamed" and row.values.any(value => value.char_count() > 32)
      shown = if is_long { cells.fit(row.values.map(value => value[..])) } else { row.values }
      values = part.map(at => shown[at][..]).join(" ")
      lines.push("{members[part[0]][row.offset].row} {row.kind} {values}")
    }
  }

  lines
}

pub fn expect_whole_report(sources: [Text], inside: NamesByString) {
  var all_files = Corpus.new()
  for at, source in sources { all_files.add("{at}.py", source) }
  families = selection.find_families(all_files.code, 5)

  program = Program.new(sources)
  var expected = List<Text>()
  for at, found in families {
    expected.append(expected_lines(program, inside, at + 1, found))
  }

  count = families.size.with_noun("family", "families")
  expected.push("{count} of copies in {sources.size} files.")

  printed = describe(all_files, families).lines().filter(line => not line.is_blank())
  expect printed.map(line => line.words().list().join(" ")) == expected
}

test "every family is printed, with all of its places and differences" (
  first: Samples,
  pasted: Samples,
  last: Samples,
) {
  renamed = source_of(pasted + last).replace("b", "x").replace("(a", "(y").replace("1", "2")
  expect_whole_report([source_of(first + pasted), "", renamed], Map())
}
