import ./helpers { code_of }

// Takes each file, whole, as a member.
fn is_family(files: [Str]) -> Bool {
  code = code_of(files)
  Family { starts: code.lines.map(line => line.start), size: code.lines[0].end }.passes_check(
    code.tokens
  )
}

test "names may be changed or swapped, and literals may differ freely" {
  expect is_family(["a = f(a, 1, 1)", "b = g(b, 'x', None)", "f = a(f, 1, 2)"])
}

test "a name can't have two partners, in either direction" {
  expect not is_family(["a + a", "b + c"])
  expect not is_family(["b + c", "a + a"])
  expect not is_family(["a + b", "c + d", "e + e"])
}

test "keywords, operators and kinds of token have to agree" {
  expect not is_family(["a and b", each("a or b", "a + b", "a and 1")])
}

test "members may touch, but not overlap or run past the end" {
  tokens = code_of(["a\na\na\na"]).tokens
  expect Family { starts: [0, 4], size: 4 }.passes_check(tokens)
  expect not Family { starts: [0, each(0, 2, 6)], size: 4 }.passes_check(tokens)
}

test "parts of a long copy pass, but not if they're shifted or run past either of its ends" {
  middle = "a = b + 1\n".repeat(200)
  tokens = code_of(["pass\n{middle}pass", "raise\n{middle}raise"]).tokens
  var checker = Checker.new(tokens)
  passes = [
    (2, 1206, 1200),
    (602, 1806, 600),
    (602, 1807, 500),
    (0, 1204, 600),
    (602, 1806, 601),
  ].map(((a, b, size)) => checker.passes(Family { starts: [a, b], size }))

  expect passes == [true, true, false, false, false]
}

test "a family needs two members with something in them" {
  expect not is_family(["a"])
  expect not Family { starts: [0, 0], size: 0 }.passes_check([])
}

test "a member needs the minimum in words, and can't run into the next file" {
  code = code_of(["if a:\n  b\nc", "", "d\ne"])
  expect Family { starts: [0], size: 10 }.can_be_reported(code, 5)
  expect not Family { starts: [0], size: 10 }.can_be_reported(code, 6)
  expect Family { starts: [8, 10, 12], size: 2 }.can_be_reported(code, 1)
  expect not Family { starts: [10, each(8, 12)], size: 4 }.can_be_reported(code, 1)
}
