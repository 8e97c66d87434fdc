import ./helpers { code_of }

// A place, with its passages in logical lines.
data Entry { kind: Kind, line: Size, words: Int, ours: Span, theirs: Span }

fn entries(code: Code, asked: Span, min_words: Int) -> List<Entry> {
  find_places(code, asked, min_words).map(found => Entry {
    kind: found.kind,
    line: found.line,
    words: found.words,
    ours: span_of(code, found.ours),
    theirs: span_of(code, found.theirs),
  })
}

fn span_of(code: Code, passage: Passage) -> Span {
  from = code.lines.find_where(line => line.start == passage.start) else panic("it starts a line")
  last = code.lines.find_where(line => line.end == passage.end) else panic("it ends a line")
  Span { from, to: last + 1 }
}

// Asks about the lines `from..to`, and shows each place with the lines of its two passages.
fn shown(files: [Str], from: Size, to: Size, min_words: Int) -> List<Text> {
  entries(code_of(files), Span { from, to }, min_words).map(entry => {
    Entry { kind, line, ours, theirs, .. } = entry
    "{kind.name} at {line}: {ours.from}..{ours.to} {theirs.from}..{theirs.to}"
  })
}

test "where the lines before and after clash, the larger side is kept, or on a tie the earlier" {
  (last, expected) = each(("X + 1", "0..2 3..5"), ("X + 1 + 1", "1..3 4..6"))
  (ours, theirs) = (last.replace("X", "a"), last.replace("X", "c"))
  expect shown(["a = 1\npass\n{ours}", "b = 1\npass\n{theirs}"], 1, 2, 4)
    == ["same at 4: {expected}"]
}

test "a later start may run further, past a definition that would stop an earlier one" {
  body = "  del a\npass\ndef f(): return 1"
  expect shown(["if a:\n{body}", "while a:\n{body}"], 2, 3, 3) == ["same at 6: 2..4 6..8"]
}

test "a changed line may come first or last" {
  expect shown(["pass\nf(a)", "raise\ng(b)"], 0, 1, 4) == ["changed at 2: 0..2 2..4"]
  expect shown(["f(a)\npass", "g(b)\nraise"], 1, 2, 4) == ["changed at 3: 0..2 2..4"]
}

test "a line that only breaks how the names correspond is changed" {
  expect shown(["f(a)\ndel a", "g(b)\ndel c"], 1, 2, 4) == ["changed at 3: 0..2 2..4"]
}

test "a changed line has to be in the same block, and one that a passage may end with" {
  expect shown(["if f(a):\n  b\n  pass", "if f(a):\n  b\nraise"], 2, 3, 7).is_empty()
  expect shown(["f(a)\nif b:\n  pass", "f(a)\ndel b\nraise"], 1, 3, 4).is_empty()
  expect shown(["f(a)\npass", "g(b)\n{each("def h():", "@h", "'Doc.'")}"], 1, 2, 4).is_empty()
}

test "a missing line needs a line on each side" {
  expect shown(["f(a)\npass\ndel a", "g(b)\ndel b"], 1, 2, 5) == ["missing at 4: 0..3 3..5"]
  expect shown(["f(a)\npass", "g(b)"], 1, 2, 4).is_empty()
  expect shown(["pass\nf(a)", "g(b)"], 0, 1, 4).is_empty()
}

test "blocks have to agree across a gap" {
  unfixed = "g(b)\ndel b"
  expect shown(["f(a)\nif a:\n  pass\ndel a", unfixed], 1, 3, 6) == ["missing at 5: 0..4 4..6"]
  expect shown(["f(a)\nif a:\n  del a", unfixed], 1, 2, 6).is_empty()
}

test "the two sides of a gap aren't listed again as changed places" {
  expect shown(["f(a)\npass\ndel a, c", "raise\ng(b)\ndel b, d"], 1, 2, 4)
    == ["missing at 5: 0..3 4..6"]
}
