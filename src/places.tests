import random
import ./helpers { Sample, code_of, source_of }
import ./plain { Program }

// A place, with its passages in logical lines.
data Entry { kind: Kind, line: Size, words: Int, ours: Span, theirs: Span }

fn entries(code: Code, asked: Span, min_words: Int) -> List<Entry> {
  find_places(code, asked, min_words).map(found => Entry {
    kind: found.kind,
    line: found.line,
    words: found.words,
    ours: span_of(code, found.ours),
    theirs: span_of(code, found.theirs),
  })
}

fn span_of(code: Code, passage: Passage) -> Span {
  from = code.lines.find_where(line => line.start == passage.start) else panic("it starts a line")
  last = code.lines.find_where(line => line.end == passage.end) else panic("it ends a line")
  Span { from, to: last + 1 }
}

// Asks about the lines `from..to`, and shows each place with the lines of its two passages.
fn shown(files: [Str], from: Size, to: Size, min_words: Int) -> List<Text> {
  entries(code_of(files), Span { from, to }, min_words).map(entry => {
    Entry { kind, line, ours, theirs, .. } = entry
    "{kind.name} at {line}: {ours.from}..{ours.to} {theirs.from}..{theirs.to}"
  })
}

test "where the lines before and after clash, the larger side is kept, or on a tie the earlier" {
  (last, expected) = each(("X + 1", "0..2 3..5"), ("X + 1 + 1", "1..3 4..6"))
  (ours, theirs) = (last.replace("X", "a"), last.replace("X", "c"))
  expect shown(["a = 1\npass\n{ours}", "b = 1\npass\n{theirs}"], 1, 2, 4)
    == ["same at 4: {expected}"]
}

test "a later start may run further, past a definition that would stop an earlier one" {
  body = "  del a\npass\ndef f(): return 1"
  expect shown(["if a:\n{body}", "while a:\n{body}"], 2, 3, 3) == ["same at 6: 2..4 6..8"]
}

test "a changed line may come first or last" {
  expect shown(["pass\nf(a)", "raise\ng(b)"], 0, 1, 4) == ["changed at 2: 0..2 2..4"]
  expect shown(["f(a)\npass", "g(b)\nraise"], 1, 2, 4) == ["changed at 3: 0..2 2..4"]
}

test "a line that only breaks how the names correspond is changed" {
  expect shown(["f(a)\ndel a", "g(b)\ndel c"], 1, 2, 4) == ["changed at 3: 0..2 2..4"]
}

test "a changed line has to be in the same block, and one that a passage may end with" {
  expect shown(["if f(a):\n  b\n  pass", "if f(a):\n  b\nraise"], 2, 3, 7).is_empty()
  expect shown(["f(a)\nif b:\n  pass", "f(a)\ndel b\nraise"], 1, 3, 4).is_empty()
  expect shown(["f(a)\npass", "g(b)\n{each("def h():", "@h", "'Doc.'")}"], 1, 2, 4).is_empty()
}

test "a missing line needs a line on each side" {
  expect shown(["f(a)\npass\ndel a", "g(b)\ndel b"], 1, 2, 5) == ["missing at 4: 0..3 3..5"]
  expect shown(["f(a)\npass", "g(b)"], 1, 2, 4).is_empty()
  expect shown(["pass\nf(a)", "g(b)"], 0, 1, 4).is_empty()
}

test "blocks have to agree across a gap" {
  unfixed = "g(b)\ndel b"
  expect shown(["f(a)\nif a:\n  pass\ndel a", unfixed], 1, 3, 6) == ["missing at 5: 0..4 4..6"]
  expect shown(["f(a)\nif a:\n  del a", unfixed], 1, 2, 6).is_empty()
}

test "the two sides of a gap aren't listed again as changed places" {
  expect shown(["f(a)\npass\ndel a, c", "raise\ng(b)\ndel b, d"], 1, 2, 4)
    == ["missing at 5: 0..3 4..6"]
}

// The rest of this file compares the places with a search that tries every two passages.

// An entry, with each line of #1 that it compares and the line of #2 that it's compared with.
data Candidate { entry: Entry, compared: List<(Size, Size)> }

fn numbers_in(span: Span, left_out: Span = Span {}) -> List<Size> {
  List
    .filled_by(span.size(), at => Size(span.from + at))
    .filter(number => not (left_out.from <= number < left_out.to))
}

// What two passages show, if it's a place of this kind.
fn candidate(program: Program, asked: Span, kind: Kind, ours: Span, theirs: Span) -> Candidate? {
  if ours.size() - theirs.size() != (if kind == :missing { asked.size() } else { 0 }) {
    return none
  }

  if kind == :missing and (ours.from == asked.from or ours.to == asked.to) { return none }
  if kind == :changed
      and program.blocks_of(numbers_in(ours)) != program.blocks_of(numbers_in(theirs)) {
    return none
  }

  line = theirs.from + asked.from - ours.from
  facing = Span { from: line, to: line + asked.size() }
  (left, right) = match kind {
    :same => (numbers_in(ours), numbers_in(theirs))
    :changed => (numbers_in(ours, asked), numbers_in(theirs, facing))
    :missing => (numbers_in(ours, asked), numbers_in(theirs))
  }

  if program.shape_of(left) != program.shape_of(right) { return none }
  Candidate {
    entry: Entry { kind, line, words: program.words_in(left), ours, theirs },
    compared: List.filled_by(left.size, at => (left[at], right[at])),
  }
}

fn candidates(program: Program, asked: Span) -> List<Candidate> {
  passages = program.passages()
  var found = List<Candidate>()
  for ours in passages.filter(span => span.from <= asked.from and asked.to <= span.to) {
    for theirs in passages.filter(span => span.to <= ours.from or ours.to <= span.from) {
      found.append(Kind.all.filter_map(kind => candidate(program, asked, kind, ours, theirs)))
    }
  }

  found
}

// The entries that the rules ask for, in order.
fn expected_entries(found: [Candidate]) -> List<Entry> {
  var largest = Map<(Size, Kind), Candidate>()
  for next in found.sorted_by(next => (-next.entry.words, next.entry.ours.from)) {
    key = (next.entry.line, next.entry.kind)
    if not largest.has(key) { largest[key] = next }
  }

  in_order = largest.values().sorted_by(next => {
    Entry { kind, words, line, .. } = next.entry
    (kind != :same, -words, line, kind == :missing)
  })

  var listed = List<Candidate>()
  for next in in_order {
    if listed.any(earlier => earlier.entry.line == next.entry.line) { continue }
    if listed.any(earlier => earlier.compared.any(lines => next.compared.has(lines))) { continue }
    listed.push(next)
  }

  listed.map(next => next.entry)
}

// Asks about each run of up to three lines.
fn expect_complete(files: [Text]) {
  program = Program.new(files)
  code = code_of(files.map(source => source[..]))
  classes = program.classes(1)
  for from in 0..code.lines.size {
    for to in from + 1..=min(from + 3, code.lines.size) {
      if code.file_of(code.lines[from].start) != code.file_of(code.lines[to - 1].start) { break }
      asked = Span { from, to }
      found = candidates(program, asked)
      for min_words in [1, 4, 9] {
        listed = entries(code, asked, min_words)
        expect listed == expected_entries(found.filter(next => next.entry.words >= min_words))

        // However the finer rules are drawn, whoever mends a bug is led to each copy of it, once.
        for class in classes.filter(class => class.words >= min_words) {
          (firsts, count) = (class.all.firsts[..], class.all.count)
          for ours in firsts.filter(first => first <= from and to <= first + count) {
            for theirs in firsts.filter(first => (first - ours).abs() >= count) {
              at_copy = listed.filter(entry => entry.line == theirs + from - ours)
              expect at_copy.map(entry => entry.kind) == [:same]
            }
          }
        }
      }
    }
  }
}

type Few = List<Sample> where it.size <= 3

test "no place is missed, made up or repeated" (
  before: Few,
  fix: Sample,
  bug: Sample?,
  after: Few,
  is_one_file: Bool,
) {
  fixed = source_of(before) + fix.source + source_of(after)
  unfixed = source_of(before) + (bug?.source else "") + source_of(after)
  files: List<Text> = if is_one_file { [fixed + unfixed] } else { [fixed, unfixed] }
  expect_complete(files)
}

test "nor is one in any short program of three kinds of line, which is full of repeats" {
  set_time_limit(120s)
  lines = ["a = a\n", "a = b\n", "pass\n"]
  for number in 0..3.pow(6) {
    expect_complete([List.filled_by(7, at => lines[number / 3.pow(at) % 3]).join("")])
  }
}

test "nor where most lines look alike, and it's the names that clash" {
  set_time_limit(120s)
  lines = ["a\n", "b\n", "c\n", "a\n", "b\n", "a = b\n", "c = a\n", "1\n", "if a:\n  b\n"]
  var rng = random.new(1)
  for _ in 0..100 {
    expect_complete([List.filled_by(12, _ => lines[rng.below(9)]).join("")])
  }
}
