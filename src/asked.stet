// Reads the value of --at, and finds the logical lines that it asks about.
import ./code { Span }
import ./corpus { Corpus }
import ./digits
import ./escapes { escaped_path }

// The rows `from..=to` of a file, whose path is spelled as locations print it.
pub data Range { path: Text, from: Int, to: Int }

pub table Refusal | message: LogLine {
  malformed       | "expected FILE:LINE or FILE:FROM-TO"
  under_one       | "lines are numbered from 1"
  backward        | "FROM is over TO"
  not_searched    | "that file wasn't searched, or isn't spelled as locations print it"
  no_code         | "that range holds no code"
}

pub fn parse(value: Str) -> Range {
  (path, some(rows)) = value.cut_last(':') else fail Refusal.malformed
  if path.is_empty() { fail Refusal.malformed }

  (first, last) = rows.cut('-')
  (from, to) = (parse_row(first), parse_row(last else first))
  if from < 1 { fail Refusal.under_one }
  if from > to { fail Refusal.backward }
  Range { path, from, to }
}

fn parse_row(text: Str) -> Int { digits.to_number(text) else fail Refusal.malformed }

// The logical lines that lie wholly or partly in the range.
pub fn Range.lines_in(self, corpus: Corpus) -> Span {
  file = corpus.paths.find_where(path => escaped_path(path) == @path) else fail Refusal.not_searched

  whole = corpus.code.lines_of(file)
  lines = corpus.code.lines[whole.from..whole.to]
  from = lines.partition_point(line => corpus.row_of(line.end - 1) < @from)
  to = lines.partition_point(line => corpus.row_of(line.start) <= @to)
  if from >= to { fail Refusal.no_code }
  Span { from: whole.from + from, to: whole.from + to }
}
