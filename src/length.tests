// Takes all of `source` as one passage. Another file comes before it.
fn measured(source: Str) -> Int {
  var found = Corpus.new()
  found.add("a.py", "a\nb\nc\n")
  found.add("b.py", source)
  lines = found.code.lines_of(1)
  length_of(
    found,
    found.code.lines[lines.from].start,
    found.code.tokens_in(lines.from, lines.size()),
  )
}

test "a line counts once, however many statements it has" {
  expect measured(each("a", "a = 1; b = 2", "if a: b", `a = 'b\nc'`, "'a\x0cb\u{2028}c'")) == 1
}

test "a statement that's wrapped over three lines counts as three" {
  expect measured(each("f(a,\n  b,\n  c)", "f(\n  a\n)", "a = \\\n  b + \\\n  c")) == 3
}

test "so does a string that runs over three, whatever they hold and however they end" {
  string = each("'''a\nb\nc'''", "'''\n\n'''", "'''\n# b\n'''", "f'''\{a\n}\n'''", "'a\\\nb\\\nc'")
  expect measured("x = {string}".replace("\n", each("\n", "\r\n", "\r"))) == 3
}

test "a line that a string shares with other code counts once" {
  expect measured("f('''a\nb''', '''c\nd''', e)") == 3
  expect measured("'''a\nb'''\nc") == 3
}

test "comments and blank lines don't count, even inside brackets" {
  gap = each("\n", "  \n\n", "# Note.\n", "\x0c\n", "\\\n\n")
  expect measured("{gap}if a:\n{gap}  f(\n{gap}    1)\n{gap}b\n{gap}") == 4
}

test "nor does one that a backslash joins to the end of a statement" {
  expect measured("a = 1 \\\n{each("", "# Note.")}\nb") == 2
}
