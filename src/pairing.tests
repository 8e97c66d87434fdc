import ./helpers { code_of }

// Adds these lines of two files that are equally long. For each, it gives the first line that a
// copy which holds it may start at.
fn earliest_starts(ours: Str, theirs: Str, order: [Size]) -> List<Size> {
  code = code_of([ours, theirs])
  var pairing = Pairing.new(code), starts = List<Size>()
  for line in order {
    token = pairing.add(line, line + code.lines.size / 2)
    starts.push(code.lines.partition_point(earlier => earlier.start < token))
  }

  starts
}

test "a line's names and literals may differ, and nothing else" {
  expect earliest_starts("a = a + 1", "b = b + 's'", [0]) == [0]
  expect earliest_starts("a = a + 1", each("a = b + 1", "a = a - 1", "a = a + b", "a"), [0]) == [1]
}

test "a name with a second partner moves the start past its last use with the first" {
  (ours, theirs) = each(("a\na\nb\na", "x\nx\ny\nz"), ("x\nx\ny\nz", "a\na\nb\na"))
  expect earliest_starts(ours, theirs, [0, 1, 2, 3]) == [0, 0, 0, 2]
  expect earliest_starts(ours, theirs, [2, 1, 0, 3]) == [0, 0, 0, 2]
}

test "a line that isn't added plays no part" {
  expect earliest_starts("a\na + b\na", "x\ny\nx", [0, 2]) == [0, 0]
}

test "the blocks have to agree" {
  expect earliest_starts("if a:\n  b\n  c", "if a:\n  b\nc", [0, 1, 2]) == [0, 0, 3]
}

test "a restart forgets the names, and sets how much deeper the other passage is" {
  code = code_of(["a\nb\nif c:\n  d"])
  var pairing = Pairing.new(code)
  expect pairing.add(0, 1) == 0
  pairing.restart(1)
  expect pairing.add(0, 3) == 0
}
