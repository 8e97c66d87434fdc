// What it means for passages to be copies, and a proved test of it. The search only proposes
// families, and nothing is reported that hasn't passed this test.
import ./code { Code, Token, count_words }

// Passages of `size` tokens, by their first tokens.
pub data Family { starts: List<Size>, size: Size }

// Two passages are copies if only their names and literals differ, and each name in one
// corresponds to exactly one name in the other.
pub spec fn are_copies(tokens: [Token], a: Int, b: Int, size: Int) -> Bool {
  0 <= a
    and a + size <= tokens.size
    and 0 <= b
    and b + size <= tokens.size
    and every i in 0..size {
      tokens[a + i].kind == tokens[b + i].kind
        and (tokens[a + i].kind is :name | :literal or tokens[a + i] == tokens[b + i])
    }
    and every i in 0..size {
      every j in 0..size {
        if tokens[a + i].kind == :name and tokens[a + j].kind == :name {
          (tokens[a + i].spelling == tokens[a + j].spelling)
            == (tokens[b + i].spelling == tokens[b + j].spelling)
        }
      }
    }
}

// A family has at least two members. Any two are copies, and the earlier ends before the later
// starts.
pub spec fn is_sound(tokens: [Token], family: Family) -> Bool {
  family.size > 0 and family.starts.size >= 2 and every later in 0..family.starts.size {
    every earlier in 0..later {
      family.starts[earlier] + family.size <= family.starts[later]
        and are_copies(tokens, family.starts[earlier], family.starts[later], family.size)
    }
  }
}

// Each member has at least `min_words` names, literals, keywords and operators, all in one file.
pub spec fn is_reportable(code: Code, family: Family, min_words: Int) -> Bool {
  family.size > 0 and every start in family.starts {
    start + family.size <= code.tokens.size
      and code.tokens[start..start + family.size].count(
        token => token.kind is :name | :literal | :syntax
      ) >= min_words
      and every boundary in code.file_starts {
        boundary <= start or start + family.size <= boundary
      }
  }
}

// This is for a family that has passed its check. Copies have equally many words, so only one
// member's are counted.
pub fn Family.can_be_reported(self, code: Code, min_words: Int) -> Bool {
  claim if is_sound(code.tokens, self) { result == is_reportable(code, self, min_words) }

  if @size == 0 { return false }
  for start in @starts {
    end = start + @size
    if end > code.tokens.size or code.file_of(start) != code.file_of(end - 1) { return false }
  }

  count_words(code.tokens[@starts[0]..@starts[0] + @size]) >= min_words
}

pub fn Family.passes_check(self, tokens: [Token]) -> Bool {
  claim result == is_sound(tokens, self)

  var checker = Checker.new(tokens)
  checker.passes(self)
}

// Checks many families of the same tokens. Forks of a file make thousands of long families that
// share their lines. But any part of a copy is a copy, so two passages are only read once.
pub type Checker {
  pub readonly tokens: [Token],
  // Long copies, by the distance between them, and by the blocks that a long part may start in.
  known: Map<(Int, Size), Copies> = Map(),
}
  claim every _, copies in @known { are_copies(@tokens, copies.a, copies.b, copies.size) }

const block_tokens = 256

// Two passages of `size` tokens, by their first tokens.
data Copies { a: Size, b: Size, size: Size }

pub fn Checker.new(tokens: [Token]) -> Checker { Checker { tokens } }

pub fn Checker.passes(edit self, family: Family) -> Bool {
  claim result == is_sound(@tokens, family)

  Family { starts, size } = family
  if size == 0 or starts.size < 2 { return false }

  // Both rules are transitive, so it's enough to compare neighbors.
  for next in 1..starts.size {
    if starts[next - 1] + size > starts[next] { return false }
    if not @check(starts[next - 1], starts[next], size) { return false }
  }

  true
}

fn Checker.check(edit self, a: Size, b: Size, size: Size) -> Bool {
  claim result == are_copies(@tokens, a, b, size)

  first_block = a / block_tokens
  if @known.get((b - a, first_block)) is some(known) and known.include(a, b, size) { return true }
  if not check_copies(@tokens, a, b, size) { return false }
  for block in first_block..first_block + size / block_tokens {
    @known[(b - a, block)] = Copies { a, b, size }
  }

  true
}

// Whether the passages at `a` and `b` are the same part of each of these.
fn Copies.include(self, a: Size, b: Size, size: Size) -> Bool {
  a - @a == b - @b and @a <= a and a + size <= @a + @size
}

fn check_copies(tokens: [Token], a: Size, b: Size, size: Size) -> Bool {
  claim result == are_copies(tokens, a, b, size)

  if a + size > tokens.size or b + size > tokens.size { return false }
  for i in 0..size {
    (left, right) = (tokens[a + i], tokens[b + i])
    if left.kind != right.kind { return false }
    if left.kind is not :name | :literal and left != right { return false }
  }

  has_one_partner_each(tokens, a, b, size) and has_one_partner_each(tokens, b, a, size)
}

// Whether each name in the passage at `a` always faces the same spelling in the passage at `b`.
fn has_one_partner_each(tokens: [Token], a: Size, b: Size, size: Size) -> Bool {
  require a + size <= tokens.size, b + size <= tokens.size
  claim result == every i in 0..size {
    every j in 0..size {
      if tokens[a + i].kind == :name and tokens[a + j] == tokens[a + i] {
        tokens[b + i].spelling == tokens[b + j].spelling
      }
    }
  }

  var first_uses = Map<Size, Size>()
  for at in 0..size {
    invariant every spelling, first in first_uses {
      first < at and tokens[a + first] == Token { kind: :name, spelling }
    }

    invariant every i in 0..at {
      if tokens[a + i].kind == :name {
        first_uses.get(tokens[a + i].spelling) is some(first)
          and tokens[b + first].spelling == tokens[b + i].spelling
      }
    }

    if tokens[a + at].kind != :name { continue }
    if first_uses.get(tokens[a + at].spelling) is some(first) {
      if tokens[b + first].spelling != tokens[b + at].spelling { return false }
    } else {
      first_uses[tokens[a + at].spelling] = at
    }
  }

  true
}
