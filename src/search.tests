import ./helpers { code_of }

fn groups(files: [Str], min_words: Int) -> List<Group> { find_groups(code_of(files), min_words) }

test "a match grows as far as it goes, and its tails are found too" {
  expect groups(["a = 1\nf(a)\ndel a\npass", "b = 2\ng(b)\ndel b\nraise"], 6)
    == [Group { firsts: [0, 4], count: 3 }, Group { firsts: [1, 5], count: 2 }]
}

test "a passage needs the least number of tokens" {
  expect groups(["a = 1", "b = 2"], 3).size == 1
  expect groups(["a = 1", "b = 2"], 4).is_empty()
}

test "a group splits where its members part" {
  found = groups(["a = f(1)\npass", "a = f(1)\nraise", "a = f(1)\nraise", "a = f(1)\npass"], 6)
  expect found.size == 3
  expect found.has(Group { firsts: [0, 2, 4, 6], count: 1 })
  expect found.has(Group { firsts: [0, 6], count: 2 })
  expect found.has(Group { firsts: [2, 4], count: 2 })
}

test "the head of the next function isn't taken along" {
  expect groups(["f(1, 2, 3)\ndef a():\n  pass", "f(1, 2, 3)\ndef b():\n  raise"], 8)
    == [Group { firsts: [0, 3], count: 1 }]
}

test "repeats that are back to back stop where the next one starts" {
  expect groups(["a = 1\nf(a)\n".repeat(4)], 7)
    == [Group { firsts: [0, 2, 4, 6], count: 2 }, Group { firsts: [1, 3, 5], count: 2 }]
}

test "short repeats are taken several at a time" {
  expect groups(["a = 1\n".repeat(9)], 7)
    == [Group { firsts: [0, 3, 6], count: 3, overlapped: [1, 2, 4, 5] }]
}

test "a run isn't matched with itself" { expect groups(["a = 1\n".repeat(5)], 7).is_empty() }

test "a copy that starts with repeats is still found whole" {
  found = groups(["a = 1\n".repeat(8) + "f(a)", "a = 1\n".repeat(4) + "f(a)"], 3)
  expect found.has(Group { firsts: [4, 9], count: 5 })
}
