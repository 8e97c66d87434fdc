import ./helpers { code_of }

fn passes(code: Code, starts: [Size], size: Size, min_words: Int = 0) -> Bool {
  var checker = Checker.new(code)
  checker.passes(Family { starts: copy starts, size }, min_words)
}

// Takes each file, whole, as a member.
fn is_family(files: [Str]) -> Bool {
  code = code_of(files)
  passes(code, code.lines.map(line => line.start), code.lines[0].end)
}

test "names may be changed or swapped, and literals may differ freely" {
  expect is_family(["a = f(a, 1, 1)", "b = g(b, 'x', None)", "f = a(f, 1, 2)"])
}

test "a name can't have two partners, in either direction" {
  expect not is_family(["a + a", "b + c"])
  expect not is_family(["b + c", "a + a"])
  expect not is_family(["a + b", "c + d", "e + e"])
}

test "keywords, operators and kinds of token have to agree" {
  expect not is_family(["a and b", each("a or b", "a + b", "a and 1")])
}

test "members may touch, but not overlap or run past the end" {
  code = code_of(["a\na\na\na"])
  expect passes(code, [0, 4], 4)
  expect not passes(code, [0, each(0, 2, 6)], 4)
}

test "parts of a long copy pass, but not if they're shifted or run past either of its ends" {
  middle = "a = b + 1\n".repeat(200)
  code = code_of(["pass\n{middle}pass", "raise\n{middle}raise"])
  var checker = Checker.new(code)
  answers = [
    (2, 1206, 1200),
    (602, 1806, 600),
    (602, 1807, 500),
    (0, 1204, 600),
    (602, 1806, 601),
  ].map(((a, b, size)) => checker.passes(Family { starts: [a, b], size }, 0))

  expect answers == [true, true, false, false, false]
}

test "a family needs two members with something in them" {
  expect not is_family(["a"])
  expect not passes(code_of([]), [0, 0], 0)
}

test "a member needs the minimum in words, which its layout doesn't count toward" {
  code = code_of(["if a:\n  b\nc", "", "if d:\n  e\nf"])
  expect passes(code, [0, 10], 10, min_words: 5)
  expect not passes(code, [0, 10], 10, min_words: 6)
}

test "a member may touch the end of its file, but can't run into the next or past the last" {
  code = code_of(["a\nb\nc", "", "d\ne\nf\ng"])
  expect passes(code, [4, 6, 8, 12], 2, min_words: 1)
  expect passes(code, [2, 6, 10], 4, min_words: 1)
  (first, second) = each((4, 8), (0, 4), (6, 12))
  expect not passes(code, [first, second], 4, min_words: 1)
}
