// Lays out the families for a person to read.
import system
import unicode
import ./cells
import ./corpus { Corpus }
import ./differences
import ./family { Family }
import ./unrenamed

// A larger family's table is printed in parts, one below the other.
const copies_per_table = 4

pub fn describe(corpus: Corpus, families: [Family]) -> Text {
  var text = ""
  for at, found in families {
    words = corpus.code.tokens[found.starts[0]..].first_items(found.size)
      .count(token => token.kind is :name | :literal | :syntax)

    text.add(
      "Family {at + 1}: {found.starts.size} copies of {words.with_noun("token", "tokens")}\n"
    )
    text.add("{locations(corpus, found)}\n{variations(corpus, found)}")
  }

  count = families.size.with_noun("family", "families")
  text + "{count} of copies in {corpus.file_count().with_noun("file", "files")}.\n"
}

fn locations(corpus: Corpus, found: Family) -> Text {
  var rows = List<List<Text>>()
  for member, start in found.starts {
    file = escaped_path(corpus.file_of(start))
    rows.push([
      label(member),
      "{file}:{corpus.row_of(start)}-{corpus.row_of(start + found.size - 1)}",
    ])
  }

  indented_table(rows)
}

// Makes a path safe to print. Its own backslashes are doubled, so no two paths come out the same.
pub fn escaped_path(path: Str) -> Text {
  var text = ""
  for char in path.chars {
    if char == '\\' {
      text.add(`\\`)
    } else if char.is_unsafe_to_print() {
      for byte in system.raw_name_bytes("{char}") { text.add("\\x{byte.hex(2)}") }
    } else {
      text.push_char(char)
    }
  }

  text
}

fn variations(corpus: Corpus, found: Family) -> Text {
  findings = findings_in(corpus, found)
  if findings.is_empty() { return "  Nothing varies.\n\n" }

  var text = ""
  for from in 0..found.starts.size by copies_per_table {
    to = min(from + copies_per_table, found.starts.size)
    var rows: List<List<Text>> = [["line in {label(from)}", "kind"]]
    for member in from..to { rows[0].push(label(member)) }
    for finding in findings {
      token = found.starts[from] + finding.offset
      var row: List<Text> = ["{corpus.row_of(token)}", finding.kind]
      row.extend(finding.values[from..to])
      rows.push(row)
    }

    text.add("{indented_table(rows)}\n")
  }

  text
}

// One row of a family's table, with a value for each member.
data Finding { offset: Size, kind: Text, values: List<Text> }

fn findings_in(corpus: Corpus, found: Family) -> List<Finding> {
  tokens = corpus.code.tokens
  var findings = differences.find_differences(tokens, found).map(difference => Finding {
    offset: difference.offset,
    kind: tokens[found.starts[0] + difference.offset].kind.name,
    values: values_of(corpus, difference.spellings),
  })

  for missed in unrenamed.find_unrenamed(tokens, corpus.names_in, found) {
    values = values_of(corpus, List.filled(found.starts.size, missed.spelling))
    findings.push(Finding { offset: missed.offset, kind: "unrenamed", values })
  }

  // The sort is stable, so one string's names stay in their order.
  findings.sort_by_int(finding => finding.offset)
  findings
}

fn values_of(corpus: Corpus, spellings: [Size]) -> List<Text> {
  cells.fit(spellings.map(spelling => corpus.code.texts[spelling][..]))
}

fn label(member: Size) -> Text { "#{member + 1}" }

fn indented_table(rows: [List<Text>]) -> Text {
  unicode.format_table(rows, []).lines().map(line => "  {line}\n").join("")
}
