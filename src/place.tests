import ./helpers { code_of }

// Takes two files of three lines as the passages, and leaves out their middle lines.
fn is_place(files: [Str], words: Int, min_words: Int = 1) -> Bool {
  code = code_of(files)
  passages = [0, 3].map(first => Passage {
    start: code.lines[first].start,
    gap_start: code.lines[first].end,
    gap_end: code.lines[first + 2].start,
    end: code.lines[first + 2].end,
  })

  found = Place { kind: :changed, line: 4, words, ours: passages[0], theirs: passages[1] }
  found.passes_check(code.tokens, min_words)
}

test "what's left out plays no part, and the rest has to be a copy" {
  expect is_place(["a + b\nf(a, a)\na", "x + y\ndel x, y\nx"], 4)
  expect not is_place(["a + b\npass\na", each("x - y\npass\nx", "x + y\npass\nx; x")], 4)
}

test "a name keeps its partner across the gap, in both directions" {
  expect not is_place(["a\npass\na", "x\npass\ny"], 2)
  expect not is_place(["a\npass\nb", "x\npass\nx"], 2)
}

test "a place has the size that it says, and at least the minimum" {
  files = ["a\npass\na", "x\npass\nx"]
  expect is_place(files, 2, min_words: 2) and not is_place(files, 2, min_words: 3)
  expect not is_place(files, each(1, 3))
}

test "passages may touch, but not overlap, even where one of them is left out" {
  tokens = code_of(["a\na\na"]).tokens
  (start, is_apart) = each((0, false), (2, false), (4, true))
  ours = Passage { start: 0, gap_start: 2, gap_end: 4, end: 4 }
  theirs = Passage { start, gap_start: start, gap_end: start, end: start + 2 }
  found = Place { kind: :changed, line: 0, words: 1, ours, theirs }
  expect found.passes_check(tokens, 1) == is_apart
  expect Place { ..found, ours: theirs, theirs: ours }.passes_check(tokens, 1) == is_apart
}
