import ./helpers { Samples, code_of, code_of_samples }

fn chosen(files: [Str], min_words: Int) -> List<Group> {
  code = code_of(files)
  without_redundant(code, search.find_groups(code, min_words))
}

test "matches inside a larger one are discarded" {
  expect chosen(["a = 1\nf(a)\ndel a", "b = 2\ng(b)\ndel b"], 2)
    == [Group { firsts: [0, 3], count: 3 }]
}

test "a part with a third copy is a family of its own" {
  expect chosen(["a = 1\nf(a)", "b = 2\ng(b)", "h(c)"], 4)
    == [Group { firsts: [0, 2], count: 2 }, Group { firsts: [1, 3, 4], count: 1 }]
}

test "a copy within each of two larger copies is kept" {
  expect chosen(["f(a)\npass\ng(b)", "f(a)\npass\ng(b)"], 4)
    == [Group { firsts: [0, 3], count: 3 }, Group { firsts: [0, 2, 3, 5], count: 1 }]
}

test "matches that only share some lines are both kept" {
  expect chosen(["del a\nb + 1\na()", "del x\ny + 1\nz()"], 5)
    == [Group { firsts: [1, 4], count: 2 }, Group { firsts: [0, 3], count: 2 }]
}

test "copies that are back to back make one family" {
  copies = each(2..8)
  expect chosen(["a = 1\nf(a)\ndel a\n".repeat(copies)], 7)
    == [Group { firsts: List.filled_by(copies, number => Size(3 * number)), count: 3 }]
}

test "functions that are back to back aren't shifted by a like ending above them" {
  source = "def e():\n  return a\n" + "def f(a):\n  a += 1\n  return a\n".repeat(3)
  expect chosen([source], 8) == [Group { firsts: [2, 5, 8], count: 3 }]
}

// The rest of this file compares the families with a search that tries every passage.

type MinWords = Int where 1 <= it <= 14

// Each set of passages that are alike once their names are numbered in order of first use.
fn all_copies(code: Code, min_words: Int) -> List<Family> {
  var classes = Map<List<Text>, Family>()
  for first, line in code.lines {
    for last in code.lines[first..line.limit] {
      var names = List<Size>(), shape = List<Text>(), words = 0
      for token in code.tokens[line.start..last.end] {
        if token.kind is :name | :literal | :syntax { words += 1 }
        if token.kind == :name { names.push_unique(token.spelling) }
        shape.push(match token.kind {
          :name => "name {names.find(token.spelling) else -1}"
          :syntax => code.texts[token.spelling]
          else => "{token.kind.name}"
        })
      }

      if words < min_words or not last.can_end { continue }
      classes.get_or_insert(shape, Family { starts: [], size: shape.size }).starts.push(line.start)
    }
  }

  classes.values().filter(class => class.starts.size >= 2)
}

// Whether each member of `inner` has its first `size` tokens in a different member of `outer`.
fn lies_in(inner: Family, size: Int, outer: Family) -> Bool {
  holders = inner.starts.filter_map(
    start => outer.starts.first_where(
      holder => holder <= start and start + size <= holder + outer.size
    )
  )

  Set.of(holders).size == inner.starts.size
}

fn has_overlap(found: Family) -> Bool {
  found.starts.any(a => found.starts.any(b => a < b < a + found.size))
}

// Whether a member of `inner` starts in one member of `outer` and runs on into another.
fn straddles(inner: Family, outer: Family) -> Bool {
  inner.starts.any(
    start => outer.starts.count(other => start < other + outer.size and other < start + inner.size)
      >= 2
  )
}

fn expect_complete(code: Code, min_words: Int) {
  families = find_families(code, min_words)
  classes = all_copies(code, min_words)
  for at, found in families {
    expect classes.any(
      class => class.size == found.size and found.starts.all(start => class.starts.has(start))
    )
    for other_at, other in families {
      expect other_at == at or not lies_in(found, found.size, other)
    }
  }

  for class in classes {
    if has_overlap(class) {
      // Repeats may be cut up in another way, but they're still pointed out.
      if class.starts[0] + class.size <= class.starts[class.starts.size - 1] {
        expect families.any(
          found => lies_in(Family { ..class, starts: [class.starts[0]] }, 1, found)
        )
      }
    } else {
      expect families.any(
        found => lies_in(class, class.size, found)
          or (lies_in(class, 1, found) and straddles(class, found))
      )
    }
  }
}

test "nothing is missed, made up or repeated" (
  first: Samples,
  pasted: Samples,
  last: Samples,
  min_words: MinWords,
) {
  expect_complete(code_of_samples([first + pasted, pasted + last]), min_words)
}

test "nor is it in any short program of three kinds of line" {
  set_time_limit(120s)
  lines = ["a = a\n", "a = b\n", "pass\n"]
  for number in 0..3.pow(7) {
    source = List.filled_by(7, place => lines[number / 3.pow(place) % 3]).join("")
    code = code_of([source])
    for min_words in [1, 4, 7] { expect_complete(code, min_words) }
  }
}
