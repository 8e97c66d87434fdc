test "a value has one line or a range, after its last colon" {
  expect parse("a.py:7") == Range { path: "a.py", from: 7, to: 7 }
  expect parse("a:1-2/b-c.py:07-12") == Range { path: "a:1-2/b-c.py", from: 7, to: 12 }
}

test "anything else is malformed" {
  for value in ["", "a.py", "7", ":7"] { expect parse(value) fails :malformed }
  for rows in ["", "-", "1-", "-1", "1--2", "1-2-3", "+1", "1-+2", " 1", "1 ", "1_0", "1.0", "٣"] {
    expect parse("a.py:{rows}") fails :malformed
  }
}

test "a range starts at 1 or later, and runs forward" {
  expect parse(each("a.py:0", "a.py:0-3")) fails :under_one
  expect parse(each("a.py:3-2", "a.py:1-0")) fails :backward
}

fn lines_at(value: Str) -> (Int, Int) {
  var found = Corpus.new()
  found.add("a\t\\.py", "a\nb\n")
  found.add("empty.py", "")
  found.add("b/c.py", "# One.\nf(\n  # Three.\n  4)\n\nif a:\n  '''7\n8'''\n# Nine.\n")
  found.add("d.py", "a; b")
  lines = parse(value).lines_in(found)
  (lines.from, lines.to)
}

test "any row of a logical line asks for all of it" {
  expect lines_at("b/c.py:{each("2", "3", "4", "1-2", "4-5")}") == (2, 3)
  expect lines_at("b/c.py:6") == (3, 4) and lines_at("b/c.py:8") == (4, 5)
  expect lines_at("b/c.py:4-7") == (2, 5)
}

test "a range may end however far past its file, and takes nothing from the next" {
  to = each("10", "9223372036854775807", "99999999999999999999999")
  expect lines_at("b/c.py:5-{to}") == (3, 5) and lines_at("d.py:1-{to}") == (5, 6)
}

test "a range has to hold code" {
  value = each("b/c.py:1", "b/c.py:5", "b/c.py:9-99", "d.py:2", "empty.py:1-9")
  expect lines_at(value) fails :no_code
}

test "a file is spelled just as locations print it" {
  expect lines_at(`a\x09\\.py:2`) == (1, 2)
  expect lines_at("{each("a\t\\.py", `a\x09\.py`, "./d.py", "c.py", "b")}:1") fails :not_searched
}
