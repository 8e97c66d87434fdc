// Comments and blank lines never change what's found.
import ./asked { Range }
import ./helpers { Samples, corpus_of, source_of }
import ./length
import ./place { Place }
import ./places
import ./selection

// What may follow a line's code, up to where the next line starts.
table Filler       | source: Str {
  nothing          | "\n"
  blank_lines      | "\n\n   \n\t\n"
  trailing_comment | "  # it's (unclosed \\\n"
  comment_line     | "\n# coding: utf-16\n"
  indented_comment | "\n       # a = b\r\n"
  form_feed        | "\n\x0c\n"
}

fn with_fillers(plain: Str, fillers: [Filler]) -> Text {
  var commented = ""
  for at, line in ("\n" + plain).lines() {
    commented.add(line + (fillers.get(at % (fillers.size + 1)) else Filler.nothing).source)
  }

  commented
}

test "comments and blank lines never change the copies" (samples: Samples, fillers: List<Filler>) {
  plain = source_of(samples + samples).replace("(", "(\n")
  commented = with_fillers(plain, fillers)
  (before, after) = (corpus_of([("a.py", plain)]).code, corpus_of([("a.py", commented)]).code)
  expect after.tokens == before.tokens and after.lines == before.lines
  expect selection.find_families(after, 6) == selection.find_families(before, 6)
}

test "nor do they change which are long enough" (samples: Samples, fillers: List<Filler>) {
  plain = source_of(samples + samples).replace("(", "(\n")
  before = corpus_of([("a.py", plain)])
  after = corpus_of([("a.py", with_fillers(plain, fillers))])
  families = selection.find_families(before.code, 6)
  for min_lines in 1..=plain.lines().size {
    expect length.long_enough(after, families, min_lines)
      == length.long_enough(before, families, min_lines)
  }
}

// Asks about the rows from the one that has `fix_start` to the one that has `fix_end`.
fn places_of_fix(source: Str) -> List<Place> {
  rows = ["fix_start", "fix_end"].map(
    marker => source.lines().find_where(line => line.contains(marker)) else panic("it has the fix")
  )
  all_files = corpus_of([("a.py", source)])
  lines = Range { path: "a.py", from: rows[0] + 1, to: rows[1] + 1 }.lines_in(all_files)
  places.find_places(all_files.code, lines, 3)
}

test "nor do they change the places" (before: Samples, after: Samples, fillers: List<Filler>) {
  plain = ["f(fix_start)\nfix_end(1)\n", "f(a)\ng(2)\n", "f(a)\npass\n", ""]
    .map(middle => source_of(before) + middle + source_of(after))
    .join("")
    .replace("(", "(\n")

  expected = places_of_fix(plain)
  expect not expected.is_empty() and places_of_fix(with_fillers(plain, fillers)) == expected
}
