// A proved test of the rules in family.stet. The search only proposes families, and none is
// reported that hasn't passed this test.
import ./code { Code, count_words }
import ./copies { check_copies }
import ./family { Family, are_copies, is_reportable, is_sound }
import ./known_copies { KnownCopies }

pub type Checker { pub readonly code: read Code, known: KnownCopies }
  claim @known.tokens == @code.tokens

pub fn Checker.new(code: Code) -> Checker { Checker { code, known: KnownCopies.new(code.tokens) } }

pub fn Checker.passes(edit self, family: Family, min_words: Int) -> Bool {
  claim result == (is_sound(@code.tokens, family) and is_reportable(@code, family, min_words))

  Family { starts, size } = family
  if size == 0 or starts.size < 2 { return false }

  // Being copies and being apart are both transitive, so it's enough to compare neighbors.
  for next in 1..starts.size {
    if starts[next - 1] + size > starts[next] { return false }
    if not @check_pair(starts[next - 1], starts[next], size) { return false }
  }

  for start in starts {
    if @code.file_of(start) != @code.file_of(start + size - 1) { return false }
  }

  // Copies have equally many words, so only one member's are counted.
  count_words(@code.tokens[starts[0]..starts[0] + size]) >= min_words
}

fn Checker.check_pair(edit self, a: Size, b: Size, size: Size) -> Bool {
  claim result == are_copies(@code.tokens, a, b, size)

  if @known.has(a, b, size) { return true }
  if not check_copies(@code.tokens, a, b, size) { return false }
  @known.add(a, b, size)
  true
}
