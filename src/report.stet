// Lays out the families for a person to read.
import printf
import unicode
import ./cells
import ./corpus { Corpus }
import ./differences { Difference }
import ./family { Family }

// A larger family's table is printed in parts, one below the other.
const copies_per_table = 4

pub fn describe(corpus: Corpus, families: [Family]) -> Text {
  var text = ""
  for at, found in families {
    words = corpus.code.tokens[found.starts[0]..].first_items(found.size)
      .count(token => token.kind is :name | :literal | :syntax)

    text.add(
      "Family {at + 1}: {found.starts.size} copies of {words.with_noun("token", "tokens")}\n"
    )
    text.add("{locations(corpus, found)}\n{variations(corpus, found)}")
  }

  count = families.size.with_noun("family", "families")
  text + "{count} of copies in {corpus.file_count().with_noun("file", "files")}.\n"
}

fn locations(corpus: Corpus, found: Family) -> Text {
  var rows = List<List<Text>>()
  for member, start in found.starts {
    file = printf.replace_control_chars(corpus.file_of(start))
    rows.push([
      label(member),
      "{file}:{corpus.row_of(start)}-{corpus.row_of(start + found.size - 1)}",
    ])
  }

  indented_table(rows)
}

fn variations(corpus: Corpus, found: Family) -> Text {
  varying = differences.find_differences(corpus.code.tokens, found)
  if varying.is_empty() { return "  Nothing varies.\n\n" }

  values = varying.map(difference => values_of(corpus, difference))
  var text = ""
  for from in 0..found.starts.size by copies_per_table {
    to = min(from + copies_per_table, found.starts.size)
    var rows: List<List<Text>> = [["line in {label(from)}", "kind"]]
    for member in from..to { rows[0].push(label(member)) }
    for at, difference in varying {
      token = found.starts[from] + difference.offset
      var row: List<Text> = ["{corpus.row_of(token)}", "{corpus.code.tokens[token].kind.name}"]
      row.extend(values[at][from..to])
      rows.push(row)
    }

    text.add("{indented_table(rows)}\n")
  }

  text
}

fn values_of(corpus: Corpus, difference: Difference) -> List<Text> {
  cells.fit(difference.spellings.map(spelling => corpus.code.texts[spelling][..]))
}

fn label(member: Size) -> Text { "#{member + 1}" }

fn indented_table(rows: [List<Text>]) -> Text {
  unicode.format_table(rows, []).lines().map(line => "  {line}\n").join("")
}
