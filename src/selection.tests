import ./helpers { Sample, Samples, code_of, source_of }
import ./main { printed_by, report_on }
import ./plain { Class, Program }

fn chosen(files: [Str], min_words: Int) -> List<Group> { chosen_in(code_of(files), min_words) }

// Leaves out the overlapped copies, which aren't reported.
fn chosen_in(code: Code, min_words: Int) -> List<Group> {
  without_redundant(code, search.find_groups(code, min_words))
    .map(group => Group { ..group, overlapped: [] })
}

test "matches inside a larger one are discarded" {
  expect chosen(["a = 1\nf(a)\ndel a", "b = 2\ng(b)\ndel b"], 2)
    == [Group { firsts: [0, 3], count: 3 }]
}

test "a part with a third copy is a family of its own" {
  expect chosen(["a = 1\nf(a)", "b = 2\ng(b)", "h(c)"], 4)
    == [Group { firsts: [0, 2], count: 2 }, Group { firsts: [1, 3, 4], count: 1 }]
}

test "a copy within each of two larger copies is kept" {
  expect chosen(["f(a)\npass\ng(b)", "f(a)\npass\ng(b)"], 4)
    == [Group { firsts: [0, 3], count: 3 }, Group { firsts: [0, 2, 3, 5], count: 1 }]
}

test "matches that only share some lines are both kept" {
  expect chosen(["del a\nb + 1\na()", "del x\ny + 1\nz()"], 5)
    == [Group { firsts: [1, 4], count: 2 }, Group { firsts: [0, 3], count: 2 }]
}

test "a name that's written in two ways is still one name" {
  // Python takes the micro sign and the Greek letter for the same variable.
  source = "\u{b5} = f(\u{3bc})"
  expect chosen([source, "a = f(b)"], 6).is_empty()
  expect chosen([source, "a = f(a)"], 6).size == 1
}

test "copies that are back to back make one family" {
  copies = each(2..8)
  expect chosen(["a = 1\nf(a)\ndel a\n".repeat(copies)], 7)
    == [Group { firsts: List.filled_by(copies, number => Size(3 * number)), count: 3 }]
}

test "a run of short repeats is one family, of the smallest bundles that are long enough" {
  lines = ["a = 1\n", "a += 1\n", "a < 1\n"].first_items(each(1..=3))
  repeats = each(1..=14)
  code = code_of([lines.join("").repeat(repeats)])
  for min_lines in 1..=8 {
    bundle = min_lines.ceil_div(lines.size)
    count = bundle * lines.size
    run = Group { firsts: List.filled_by(repeats / bundle, number => Size(count * number)), count }
    expected: List<Group> = if run.firsts.size >= 2 { [run] } else { [] }
    expect chosen_in(code, 3 * min_lines) == expected
  }
}

test "functions that are back to back aren't shifted by a like ending above them" {
  source = "def e():\n  return a\n" + "def f(a):\n  a += 1\n  return a\n".repeat(3)
  expect chosen([source], 8) == [Group { firsts: [2, 5, 8], count: 3 }]
}

test "a copy that's beyond a run isn't lost with a shift of that run" {
  (a, b) = ("f(1)\n", "del x, y\n")
  expect chosen([[a, a, b, a, a, b, a, b, a].join("")], 12)
    == [Group { firsts: [0, 3], count: 3 }, Group { firsts: [1, 4], count: 3 }]
}

test "copies with a line between them aren't a run, so a match across that line is kept" {
  expect chosen(["pass\ndel c\nraise\ndel a\npass\ndel a\nraise\ndel a\npass"], 3)
    == [Group { firsts: [0, 4], count: 3 }, Group { firsts: [2, 6], count: 3 }]
}

test "a match that starts at different places in the repeats isn't a shift of them" {
  (a, b) = ("f(1)\n", "del x, y\n")
  expect chosen([[a, b, b, a, b, b, b, a].join("")], 12)
    == [Group { firsts: [0, 3], count: 3 }, Group { firsts: [1, 5], count: 3 }]
}

test "forks that each add a line give a family for each stretch that some of them share" with main {
  a = """
    def report(rows, out):
        rows = sorted(rows, key=len)
        assert rows
        for row in rows:
            out.write(row + END)
        if not rows:
            raise Empty(out.name)
        out.flush()
        return len(rows) * 2
    """

  b = """
    def report(rows, out):
        rows = sorted(rows, key=len)
        for row in rows:
            out.write(row + END)
        del row
        if not rows:
            raise Empty(out.name)
        out.flush()
        return len(rows) * 2
    """

  c = """
    def report(rows, out):
        rows = sorted(rows, key=len)
        for row in rows:
            out.write(row + END)
        if not rows:
            raise Empty(out.name)
        out.flush()
        pass
        return len(rows) * 2
    """

  expect report_on([a, b, c], 12) == """
    Family 1: 2 copies of 31 tokens
      #1  b.py:1-4
      #2  c.py:1-4

      Nothing varies.

    Family 2: 2 copies of 29 tokens
      #1  a.py:4-8
      #2  c.py:3-7

      Nothing varies.

    Family 3: 2 copies of 23 tokens
      #1  a.py:6-9
      #2  b.py:6-9

      Nothing varies.

    Family 4: 3 copies of 18 tokens
      #1  a.py:1-2
      #2  b.py:1-2
      #3  c.py:1-2

      Nothing varies.

    Family 5: 3 copies of 16 tokens
      #1  a.py:6-8
      #2  b.py:6-8
      #3  c.py:5-7

      Nothing varies.

    Family 6: 3 copies of 13 tokens
      #1  a.py:4-5
      #2  b.py:3-4
      #3  c.py:3-4

      Nothing varies.

    6 families of copies in 3 files.

    """
}

test "a table of constants is reported in bundles, without the line that's left over" with main {
  codes = "OK = 200\nMOVED = 301\nDENIED = 403\nLOST = 404\nGONE = 410\nBUSY = 429\nDOWN = 503\n"
  Fs.write_file("src/codes.py", codes)
  expect printed_by("--min-tokens 5 src") == """
    Family 1: 3 copies of 6 tokens
      #1  codes.py:1-2
      #2  codes.py:3-4
      #3  codes.py:5-6

      line in #1  kind     #1     #2      #3
      1           name     OK     DENIED  GONE
      1           literal  200    403     410
      2           name     MOVED  LOST    BUSY
      2           literal  301    404     429

    1 family of copies in 1 file.

    """
}

// The rest of this file compares the families with a search that tries every passage.

type MinWords = Int where 1 <= it <= 14

// How far each member of `inner` starts into a member of `outer`, if each has one to itself.
fn offsets_in(inner: Group, outer: Group) -> List<Int>? {
  var holders = Set<Size>(), offsets = List<Int>()
  for first in inner.firsts {
    holder = try outer.firsts.first_where(holder => holder <= first < holder + outer.count)
    holders.add(holder)
    offsets.push(first - holder)
  }

  if holders.size == inner.firsts.size { offsets } else { none }
}

fn lies_in(inner: Group, outer: Group) -> Bool {
  offsets = offsets_in(inner, outer) else return false
  offsets.all(offset => offset + inner.count <= outer.count)
}

// Whether `inner` is the repeats of `outer` again, all moved down by the same number of lines.
fn is_shift_of(inner: Group, outer: Group) -> Bool {
  offsets = offsets_in(inner, outer) else return false
  is_in_run = inner.firsts.any(first => outer.firsts.has(first - offsets[0] + outer.count))
  Set.of(offsets).size == 1 and is_in_run and inner.count <= outer.count
}

fn has_overlap(group: Group) -> Bool {
  group.firsts.any(a => group.firsts.any(b => a < b < a + group.count))
}

// Whether one member of `found` has some of the `count` lines at `a`, and another some at `b`.
fn connects(found: Group, a: Size, b: Size, count: Size) -> Bool {
  at_a = found.firsts.find_where(first => first < a + count and a < first + found.count)
  at_b = found.firsts.find_last_where(first => first < b + count and b < first + found.count)
  at_a is some(earlier) and at_b is some(later) and earlier < later
}

// Takes the copies in order, and leaves out any that overlaps the last one taken.
fn earliest_apart(class: Group) -> Group {
  var apart = Group { firsts: [], count: class.count }
  for first in class.firsts {
    is_free = apart.firsts.all(taken => taken + class.count <= first)
    if is_free { apart.firsts.push(first) } else { apart.overlapped.push(first) }
  }

  apart
}

// The families that NOTES.md asks for, in order.
fn expected_families(classes: [Class]) -> List<Group> {
  var candidates = List<Class>()
  for class in classes {
    apart = earliest_apart(class.all)
    shortest = classes
        .filter(other => other.all.firsts.has(class.all.firsts[0]))
        .min_by(other => other.all.count)
      else panic("the class itself is among them")

    is_bigger_bundle =
      has_overlap(class.all) and apart.firsts != earliest_apart(shortest.all).firsts
    if apart.firsts.size >= 2 and not is_bigger_bundle {
      candidates.push(Class { ..class, all: apart })
    }
  }

  var families = List<Group>()
  for Class { all: group, .. } in candidates.sorted_by(
    class => (-class.words, -class.all.firsts.size, class.all.firsts[0])
  ) {
    if families.any(found => lies_in(group, found)) { continue }
    if families.any(
      found => is_shift_of(group, found)
        and group.overlapped.all(first => lies_in(Group { firsts: [first], count: 1 }, found))
    ) {
      continue
    }

    families.push(Group { ..group, overlapped: [] })
  }

  families
}

fn expect_complete(files: [Text], min_words: Int) {
  program = Program.new(files)
  code = code_of(files.map(source => source[..]))
  families = find_families(code, min_words).map(found => program.lines_of(found))
  classes = program.classes(min_words)
  expect families == expected_families(classes)
  expect_no_harm(families, classes.map(class => copy class.all))
}

// What has to hold however the finer rules are drawn.
fn expect_no_harm(families: [Group], classes: [Group]) {
  for at, found in families {
    expect classes.any(
      class => class.count == found.count and found.firsts.all(first => class.firsts.has(first))
    )
    for other_at, other in families { expect other_at == at or not lies_in(found, other) }
  }

  for class in classes {
    if not has_overlap(class) {
      expect families.any(found => lies_in(class, found) or is_shift_of(class, found))
    }

    // However repeats are cut up, someone who mends a bug in one copy is led to each other copy.
    for a in class.firsts {
      for b in class.firsts.filter(b => a + class.count <= b) {
        expect families.any(found => connects(found, a, b, class.count))
      }
    }

    // The first copy is always shown from its start.
    if class.firsts[0] + class.count <= class.firsts[class.firsts.size - 1] {
      expect families.any(found => lies_in(Group { firsts: [class.firsts[0]], count: 1 }, found))
    }
  }
}

test "nothing is missed, made up or repeated" (
  first: Samples,
  pasted: Samples,
  last: Samples,
  min_words: MinWords,
) {
  expect_complete([source_of(first + pasted), source_of(pasted + last)], min_words)
}

type Spots = List<u8> where 2 <= it.size <= 6
type Original = List<Sample> where it.size <= 8

test "nor among forks, which each add a line to the same code" (
  original: Original,
  spots: Spots,
  min_words: MinWords,
) {
  forks = spots.map(spot => {
    at = Int(spot) % (original.size + 1)
    source_of(original[..at]) + "pass\n" + source_of(original[at..])
  })

  expect_complete(forks, min_words)
}

test "nor is it in any short program of three kinds of line" {
  set_time_limit(120s)
  lines = ["a = a\n", "a = b\n", "pass\n"]
  for number in 0..3.pow(7) {
    source = List.filled_by(7, place => lines[number / 3.pow(place) % 3]).join("")
    for min_words in [1, 4, 7] { expect_complete([source], min_words) }
  }
}

test "nor in any program of two kinds of line, where nearly every copy overlaps another" {
  set_time_limit(120s)
  lines = ["pass\n", "raise\n"]
  for number in 0..2.pow(10) {
    source = List.filled_by(11, place => lines[number / 2.pow(place) % 2]).join("")
    for min_words in 2..=4 { expect_complete([source], min_words) }
  }
}

// Some of a passage that repeats without end, and perhaps some other code after it.
data Stretch { skipped: Short, size: Long, after: Sample? }
type Short = Int where 0 <= it <= 3
type Long = Int where 1 <= it <= 10
type Stretches = List<Stretch> where it.size <= 3
type Repeat = List<Sample> where 1 <= it.size <= 4

fn source_of_runs(repeat: Repeat, stretches: Stretches) -> Text {
  var samples = List<Sample>()
  for stretch in stretches {
    for at in 0..stretch.size { samples.push(repeat[(stretch.skipped + at) % repeat.size]) }
    if stretch.after is some(other) { samples.push(other) }
  }

  source_of(samples)
}

test "nor where runs of repeats start and stop partway through one" (
  repeat: Repeat,
  first: Stretches,
  second: Stretches,
  min_words: MinWords,
) {
  expect_complete([source_of_runs(repeat, first), source_of_runs(repeat, second)], min_words)
}
