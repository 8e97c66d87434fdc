// Lays out the families, or the places, for a person to read.
import unicode
import ./cells
import ./code { count_words }
import ./comparison { Comparison }
import ./corpus { Corpus }
import ./differences
import ./escapes { escaped_path }
import ./family { Family }
import ./place { Place }
import ./unrenamed

// A larger family's table is printed in parts, one below the other.
const copies_per_table = 4

// Any further places get only their headings.
const places_in_full = 10

pub fn describe(corpus: Corpus, families: [Family]) -> Text {
  var text = ""
  for at, found in families {
    words = count_words(corpus.code.tokens[found.starts[0]..].first_items(found.size))
    text.add(
      "Family {at + 1}: {found.starts.size} copies of {words.with_noun("token", "tokens")}\n"
    )
    text.add(locations(corpus, found.starts.map(start => (start, Size(start + found.size)))))
    compared = Comparison.new(found, corpus.code.tokens, corpus.names_in)
    text.add(variations(corpus, compared, token => corpus.row_of(token)))
  }

  count = families.size.with_noun("family", "families")
  text + "{count} of copies in {corpus.file_count().with_noun("file", "files")}.\n"
}

pub fn describe_places(corpus: Corpus, places: [Place]) -> Text {
  var text = ""
  for at, found in places {
    start = corpus.code.lines[found.line].start
    location = "{escaped_path(corpus.path_of(start))}:{corpus.row_of(start)}"
    size = found.words.with_noun("token", "tokens")
    text.add("Place {at + 1}: {location}, {found.kind.name}, {size}\n")
    if at < places_in_full { text.add(passages_of(corpus, found)) }
  }

  if places.size > places_in_full { text.add("\n") }
  count = places.size.with_noun("place", "places")
  text + "{count} in {corpus.file_count().with_noun("file", "files")}.\n"
}

// What's compared of a place's two passages is laid end to end, where it makes a family of two.
fn passages_of(corpus: Corpus, found: Place) -> Text {
  Place { ours, theirs, .. } = found
  tokens = ours.compared(corpus.code.tokens) + theirs.compared(corpus.code.tokens)
  both = Family { starts: [0, tokens.size / 2], size: tokens.size / 2 }
  compared = Comparison.new(both, tokens, corpus.names_in)
  locations(corpus, [(ours.start, ours.end), (theirs.start, theirs.end)])
    + variations(corpus, compared, offset => corpus.row_of(ours.position_of(offset)))
}

// Each passage is given by its first token, and the one just past its end.
fn locations(corpus: Corpus, passages: [(Size, Size)]) -> Text {
  var rows = List<List<Text>>()
  for member, (start, end) in passages {
    path = escaped_path(corpus.path_of(start))
    rows.push([label(member), "{path}:{corpus.row_of(start)}-{corpus.row_of(end - 1)}"])
  }

  indented_table(rows) + "\n"
}

// `row_of` is only asked about the first member of each table.
fn variations(corpus: Corpus, compared: Comparison, row_of: fn(Size) -> Size) -> Text {
  findings = findings_in(corpus, compared)
  if findings.is_empty() { return "  Nothing varies.\n\n" }

  starts = compared.starts
  var text = ""
  for from in 0..starts.size by copies_per_table {
    to = min(from + copies_per_table, starts.size)
    var rows: List<List<Text>> = [["line in {label(from)}", "kind"]]
    for member in from..to { rows[0].push(label(member)) }
    for finding in findings {
      token = starts[from] + finding.offset
      var row: List<Text> = ["{row_of(token)}", finding.kind]
      row.extend(finding.values[from..to])
      rows.push(row)
    }

    text.add("{indented_table(rows)}\n")
  }

  text
}

// One row of a family's table, with a value for each member.
data Finding { offset: Size, kind: Text, values: List<Text> }

fn findings_in(corpus: Corpus, compared: Comparison) -> List<Finding> {
  var findings = differences.find_differences(compared).map(difference => Finding {
    offset: difference.offset,
    kind: compared.first_at(difference.offset).kind.name,
    values: cells.fit(difference.spellings.map(spelling => corpus.code.texts[spelling][..])),
  })

  for missed in unrenamed.find_unrenamed(compared) {
    // The name is what to look for in the string, so it's never cut.
    values = List.filled(compared.starts.size, corpus.code.texts[missed.spelling])
    findings.push(Finding { offset: missed.offset, kind: "unrenamed", values })
  }

  // The sort is stable, so one string's names stay in their order.
  findings.sort_by_int(finding => finding.offset)
  findings
}

fn label(member: Size) -> Text { "#{member + 1}" }

fn indented_table(rows: [List<Text>]) -> Text {
  unicode.format_table(rows, []).lines().map(line => "  {line}\n").join("")
}
