import codec
import system
import ./code { Span }
import ./helpers { Part, Samples, corpus_of, f_string_of, names_of, source_of }
import ./places
import ./plain { Program, is_word }
import ./selection
import ./tokenizer { Lexeme }

fn report_on(files: [(Str, Str)], min_words: Int) -> Text {
  all_files = corpus_of(files)
  describe(all_files, selection.find_families(all_files.code, min_words))
}

test "a family is printed with its locations and what varies" {
  first = "import os\n\ntotal = f(\n  10,\n)\nprint(total)\n"
  second = "if x:\n  # Pasted.\n  größe = f(2.5,)\n  print(größe)"
  expect report_on([("a.py", first), ("empty.py", ""), ("b/c.py", second)], 8) == """
    Family 1: 2 copies of 11 tokens
      #1  a.py:3-6
      #2  b/c.py:3-4

      line in #1  kind     #1     #2
      3           name     total  größe
      4           literal  10     2.5

    1 family of copies in 3 files.

    """
}

test "exact copies have no table, and a file's name can't break the layout" {
  expect report_on([("a\n.py", "f(1)\nf(1)")], 4) == """
    Family 1: 2 copies of 4 tokens
      #1  a\\x0a.py:1-1
      #2  a\\x0a.py:2-2

      Nothing varies.

    1 family of copies in 1 file.

    """
}

// What a file's name may be made of: text that's printed as it is, text that looks like an escape,
// each kind of character that isn't safe to print, and bytes that aren't UTF-8.
table NamePiece   | hex: Str   | printed: Str {
  letter          | "c3a9"     | "é"
  space           | "20"       | " "
  slash           | "2f"       | "/"
  replacement     | "efbfbd"   | "\u{fffd}"
  backslash       | "5c"       | `\\`
  rest_of_escape  | "786539"   | "xe9"
  line_end        | "0a"       | `\x0a`
  delete          | "7f"       | `\x7f`
  wide_control    | "c285"     | `\xc2\x85`
  direction_mark  | "e2808e"   | `\xe2\x80\x8e`
  line_separator  | "e280a8"   | `\xe2\x80\xa8`
  latin1          | "e9"       | `\xe9`
  cut_short       | "e282"     | `\xe2\x82`
  surrogate       | "eda080"   | `\xed\xa0\x80`
  stand_in_for_e9 | "f48fbba9" | `\xf4\x8f\xbb\xa9`
}

fn printed_name(name: [u8]) -> Text {
  report = report_on([(system.decode_file_name(name)[..], "f(1)\nf(1)")], 4)
  report.lines()[1].trim_prefix("  #1  ").trim_suffix(":1-1")
}

// Undoes the escapes, as a reader would. Two names that both read back can't be printed alike.
fn read_back(printed: [u8]) -> List<u8> {
  match printed {
    [] => []
    ['\\', '\\', ..] => concat([`\`, read_back(printed[2..])])
    ['\\', 'x', ..] => concat([
      codec.from_hex(printed[2..4]) else panic("two digits follow"),
      read_back(printed[4..]),
    ])
    else => concat([printed[..1], read_back(printed[1..])])
  }
}

test "a location spells out just the parts of a name that it has to" (pieces: List<NamePiece>) {
  name = codec.from_hex(pieces.map(piece => piece.hex).join("")) else panic("the table has hex")
  expect printed_name(name) == pieces.map(piece => piece.printed).join("")
  expect read_back(printed_name(name)) == name
}

test "any file's name can be read back from its location" (name: List<u8>) {
  expect read_back(printed_name(name)) == name
}

test "a large family's table comes in parts" {
  expect report_on([("a.py", "f(1)\nf(2)\nf(3)\nf(4)\nf(5)")], 4).ends_with("""
      line in #1  kind     #1  #2  #3  #4
      1           literal  1   2   3   4

      line in #5  kind     #5
      5           literal  5

    1 family of copies in 1 file.

    """)
}

test "a copy's lines run to the end of a string that closes it" {
  report = report_on([("a.py", "x = '''a\nb'''\ny = 'c'")], 3)
  expect report.contains("#1  a.py:1-2\n") and report.contains("#2  a.py:3-3\n")
}

test "an unrenamed name is found in any spelling, and is shown as its name row spells it" {
  (outside, inside) = each(("ﬁle", "file"), ("file", "ﬁle"), ("\u{b5}", "\u{3bc}"))
  source = "print(N, f'\{{inside}}')"
  report =
    report_on([("a.py", source.replace("N", "x")), ("b.py", source.replace("N", outside))], 5)
  expect report.lines()[5..8].map(line => line.words().list().join(" "))
    == ["1 name x {outside}", "1 unrenamed {outside} {outside}", ""]
}

// Asks about one logical line.
fn places_report(files: [(Str, Str)], line: Size, min_words: Int) -> Text {
  all_files = corpus_of(files)
  found = places.find_places(all_files.code, Span { from: line, to: line + 1 }, min_words)
  describe_places(all_files, found)
}

test "lines that are left out give no rows, and the rows after them keep their lines" {
  ours = "if a:\n  log(b, c,\n    f'\{a}', 1)\nshow(\n  b, f'\{c} \{b}')"
  theirs = "if x:\n  del y, z[f'\{a}'], w[2]\nshow(y, f'\{c} \{b}')"
  expect places_report([("a.py", ours), ("b\n.py", theirs)], 1, 9) == """
    Place 1: b\\x0a.py:2, changed, 9 tokens
      #1  a.py:1-5
      #2  b\\x0a.py:1-3

      line in #1  kind       #1  #2
      1           name       a   x
      5           name       b   y
      5           unrenamed  b   b

    1 place in 2 files.

    """
}

test "ten places are shown in full, and one blank line comes before the count" {
  (count, last) = each((10, "  Nothing varies."), (11, "Place 11: a.py:1, same, 1 token"))
  report = places_report(List<(Str, Str)>.filled(count + 1, ("a.py", "a")), 0, 1)
  expect report.count("  #2  ") == 10
  expect report.ends_with("\n\n{last}\n\n{count} places in {count + 1} files.\n")
}

// The names that a test has put inside each of its f-strings.
type NamesByString = Map<Text, List<Text>>

data ExpectedRow { offset: Size, kind: Text, values: List<Text> }

fn expected_rows(members: [[Lexeme]], inside: NamesByString) -> List<ExpectedRow> {
  columns = List.filled_by(members[0].size, offset => ExpectedRow {
    offset,
    kind: members[0][offset].kind.name,
    values: members.map(member => copy member[offset].text),
  })

  name_rows = columns.filter(column => column.kind == "name" and Set.of(column.values).size > 1)
  var rows = List<ExpectedRow>()
  for column in columns {
    if Set.of(column.values).size > 1 {
      rows.push(column)
    } else if inside.get(column.values[0]) is some(names) {
      for name in names {
        if not name_rows.any(row => row.values.has(name)) { continue }
        values = List.filled(members.size, name)
        rows.push(ExpectedRow { offset: column.offset, kind: "unrenamed", values })
      }
    }
  }

  var first_uses = List<ExpectedRow>()
  for row in rows {
    if first_uses.all(earlier => earlier.values != row.values) { first_uses.push(row) }
  }

  first_uses
}

// What a family's part of the report has to say, worked out from the lexemes' own texts and rows.
fn expected_lines(
  program: Program,
  inside: NamesByString,
  number: Int,
  found: Family,
) -> List<Text> {
  members = found.starts.map(start => program.lexemes[start..start + found.size])
  words = members[0].count(is_word).with_noun("token", "tokens")
  var lines: List<Text> = ["Family {number}: {members.size} copies of {words}"]
  for at, member in members {
    file = program.file_at(found.starts[at])
    lines.push("#{at + 1} {file}.py:{member[0].row}-{member[found.size - 1].row}")
  }

  rows = expected_rows(members, inside)
  if rows.is_empty() { return lines + ["Nothing varies."] }
  for part in List.filled_by(members.size, at => at).chunks(4) {
    lines.push("line in #{part[0] + 1} kind {part.map(at => "#{at + 1}").join(" ")}")
    for row in rows {
      // How long values are cut is left to cells.tests.
      is_long = row.kind != "unrenamed" and row.values.any(value => value.char_count() > 32)
      shown = if is_long { cells.fit(row.values.map(value => value[..])) } else { row.values }
      values = part.map(at => shown[at][..]).join(" ")
      lines.push("{members[part[0]][row.offset].row} {row.kind} {values}")
    }
  }

  lines
}

fn expect_whole_report(sources: [Text], inside: NamesByString) {
  var all_files = Corpus.new()
  for at, source in sources { all_files.add("{at}.py", source) }
  families = selection.find_families(all_files.code, 5)

  program = Program.new(sources)
  var expected = List<Text>()
  for at, found in families {
    expected.append(expected_lines(program, inside, at + 1, found))
  }

  count = families.size.with_noun("family", "families")
  expected.push("{count} of copies in {sources.size} files.")

  printed = describe(all_files, families).lines().filter(line => not line.is_blank())
  expect printed.map(line => line.words().list().join(" ")) == expected
}

test "every family is printed, with all of its places and differences" (
  first: Samples,
  pasted: Samples,
  last: Samples,
) {
  renamed = source_of(pasted + last).replace("b", "x").replace("(a", "(y").replace("1", "2")
  expect_whole_report([source_of(first + pasted), "", renamed], Map())
}

// Each of these is a name in some Part, and only looks like one in another.
type Variable = a | b | r | f | e1 | dagger

// A line that assigns an f-string, which is kept in every copy or is reworded in the last.
type Message = kept(List<Part>) | reworded
type Assignments = List<(Variable, Message)> where it.size <= 8

// For each copy, how many places its variables are moved along. Equal shifts rename nothing.
type Shifts = List<u8> where 2 <= it.size <= 6

test "every renamed name in an f-string leaves a sign, and nothing else does" (
  assignments: Assignments,
  shifts: Shifts,
) {
  var sources = List<Text>(), inside = Map<Text, List<Text>>()
  for member, shift in shifts {
    var source = "del a\n".repeat(member % 3)
    for (variable, message) in assignments {
      parts: List<Part> = match message {
        :kept(given) => given
        :reworded => if member == shifts.size - 1 { [:width] } else { [:comparison] }
      }

      target = Variable.all[(Int(variable) + shift) % Variable.all.size]
      source.add("{target.name} = {f_string_of(parts)}\n")
      inside[f_string_of(parts)] = names_of(parts)
    }

    sources.push(source)
  }

  expect_whole_report(sources, inside)
}

// Names of any length, some of which differ only at their start, and some only at their end.
type LongNames = List<(u8, u8)> where 1 <= it.size <= 5

test "every unrenamed row shows its whole name in every cell" (shapes: LongNames, more_copies: u8) {
  names = Set.of(shapes.map(((before, after)) => "{"é".repeat(before)}x{"y".repeat(after)}")).keys()
  message = "print(f'{names.map(name => "\{{name}}").join(" ")}')"
  ours = "del {names.join(", ")}\n{message}"
  theirs = "del {names.map(name => "new_{name}").join(", ")}\n{message}"
  files = [("a.py", ours[..])] + List.filled(1 + more_copies % 3, ("b.py", theirs[..]))

  for (report, cell_count, table_count) in [
    (report_on(files, 6), files.size, 1),
    (places_report(files, 0, 6), 2, files.size - 1),
  ] {
    rows = report.lines().filter(line => line.contains("unrenamed"))
    expected = names.map(name => "2 unrenamed{" {name}".repeat(cell_count)}")
    expect rows.map(row => row.words().list().join(" "))
      == List.filled(table_count, expected).join([])
  }
}

// Ways to write two names. `normal` is the form by which Python compares them.
table Spelling | written: Str | normal: Str {
  micro        | "\u{b5}"     | "\u{3bc}"
  mu           | "\u{3bc}"    | "\u{3bc}"
  bold_mu      | "\u{1d6cd}"  | "\u{3bc}"
  ligature     | "ﬁle"        | "file"
  letters      | "file"       | "file"
}

// How a file spells a name before its copy, and then in each of the copy's two statements.
type Spellings = List<(Spelling, Spelling, Spelling)> where 2 <= it.size <= 4

fn reports_with(spellings: Spellings, spell: fn(Spelling) -> Text) -> Text {
  sources = spellings.map(
    ((earlier, first, second)) => "import {spell(earlier)}\n"
      + "{spell(first)} = 1\nprint({spell(second)}, f'\{\u{3bc}} \{file}')"
  )

  files = sources.map(source => ("a.py", source[..]))
  (report_on(files, 3) + places_report(files, 1, 3)).words().list().join(" ")
}

test "how names are spelled changes no row, but only how its cells are" (spellings: Spellings) {
  var printed = reports_with(spellings, spelling => spelling.written)
  for spelling in Spelling.all { printed = printed.replace(spelling.written, spelling.normal) }
  expect printed == reports_with(spellings, spelling => spelling.normal)
}

test "but a literal varies if it's spelled another way" {
  literal = each("'N'", `f'{N}'`)
  (ours, theirs) = (literal.replace("N", "\u{b5}"), literal.replace("N", "\u{3bc}"))
  expect report_on([("a.py", "g({ours})\ng({theirs})")], 4).contains("literal  {ours}  {theirs}\n")
}
