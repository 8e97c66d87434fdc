import ./helpers { Samples, code_of, source_of }
import ./plain { Program }

fn chosen(files: [Str], min_words: Int) -> List<Group> {
  code = code_of(files)
  without_redundant(code, search.find_groups(code, min_words))
}

test "matches inside a larger one are discarded" {
  expect chosen(["a = 1\nf(a)\ndel a", "b = 2\ng(b)\ndel b"], 2)
    == [Group { firsts: [0, 3], count: 3 }]
}

test "a part with a third copy is a family of its own" {
  expect chosen(["a = 1\nf(a)", "b = 2\ng(b)", "h(c)"], 4)
    == [Group { firsts: [0, 2], count: 2 }, Group { firsts: [1, 3, 4], count: 1 }]
}

test "a copy within each of two larger copies is kept" {
  expect chosen(["f(a)\npass\ng(b)", "f(a)\npass\ng(b)"], 4)
    == [Group { firsts: [0, 3], count: 3 }, Group { firsts: [0, 2, 3, 5], count: 1 }]
}

test "matches that only share some lines are both kept" {
  expect chosen(["del a\nb + 1\na()", "del x\ny + 1\nz()"], 5)
    == [Group { firsts: [1, 4], count: 2 }, Group { firsts: [0, 3], count: 2 }]
}

test "copies that are back to back make one family" {
  copies = each(2..8)
  expect chosen(["a = 1\nf(a)\ndel a\n".repeat(copies)], 7)
    == [Group { firsts: List.filled_by(copies, number => Size(3 * number)), count: 3 }]
}

test "a run of short repeats is one family, of the smallest bundles that are long enough" {
  lines = ["a = 1\n", "a += 1\n", "a < 1\n"].first_items(each(1..=3))
  repeats = each(1..=14)
  code = code_of([lines.join("").repeat(repeats)])
  for min_lines in 1..=8 {
    bundle = min_lines.ceil_div(lines.size)
    count = bundle * lines.size
    run = Group { firsts: List.filled_by(repeats / bundle, number => Size(count * number)), count }
    expected: List<Group> = if run.firsts.size >= 2 { [run] } else { [] }
    expect without_redundant(code, search.find_groups(code, 3 * min_lines)) == expected
  }
}

test "functions that are back to back aren't shifted by a like ending above them" {
  source = "def e():\n  return a\n" + "def f(a):\n  a += 1\n  return a\n".repeat(3)
  expect chosen([source], 8) == [Group { firsts: [2, 5, 8], count: 3 }]
}

// The rest of this file compares the families with a search that tries every passage.

type MinWords = Int where 1 <= it <= 14

// Whether each member of `inner` has its first `count` lines in a different member of `outer`.
fn lies_in(inner: Group, count: Int, outer: Group) -> Bool {
  holders = inner.firsts.filter_map(
    first => outer.firsts.first_where(
      holder => holder <= first and first + count <= holder + outer.count
    )
  )

  Set.of(holders).size == inner.firsts.size
}

fn has_overlap(group: Group) -> Bool {
  group.firsts.any(a => group.firsts.any(b => a < b < a + group.count))
}

// Whether a member of `inner` starts in one member of `outer` and runs on into another.
fn straddles(inner: Group, outer: Group) -> Bool {
  inner.firsts.any(
    first => outer.firsts.count(
      other => first < other + outer.count and other < first + inner.count
    ) >= 2
  )
}

fn expect_complete(files: [Text], min_words: Int) {
  program = Program.new(files)
  code = code_of(files.map(source => source[..]))
  families = find_families(code, min_words).map(found => program.lines_of(found))
  classes = program.classes(min_words).map(class => copy class.all)
  for at, found in families {
    expect classes.any(
      class => class.count == found.count and found.firsts.all(first => class.firsts.has(first))
    )
    for other_at, other in families {
      expect other_at == at or not lies_in(found, found.count, other)
    }
  }

  for class in classes {
    if has_overlap(class) {
      // Repeats may be cut up in another way, but they're still pointed out.
      if class.firsts[0] + class.count <= class.firsts[class.firsts.size - 1] {
        expect families.any(
          found => lies_in(Group { ..class, firsts: [class.firsts[0]] }, 1, found)
        )
      }
    } else {
      expect families.any(
        found => lies_in(class, class.count, found)
          or (lies_in(class, 1, found) and straddles(class, found))
      )
    }
  }
}

test "nothing is missed, made up or repeated" (
  first: Samples,
  pasted: Samples,
  last: Samples,
  min_words: MinWords,
) {
  expect_complete([source_of(first + pasted), source_of(pasted + last)], min_words)
}

test "nor is it in any short program of three kinds of line" {
  set_time_limit(120s)
  lines = ["a = a\n", "a = b\n", "pass\n"]
  for number in 0..3.pow(7) {
    source = List.filled_by(7, place => lines[number / 3.pow(place) % 3]).join("")
    for min_words in [1, 4, 7] { expect_complete([source], min_words) }
  }
}
