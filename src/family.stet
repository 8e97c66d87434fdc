// What it means for passages to be copies, and a proved test of it. The search only proposes
// families, and nothing is reported that hasn't passed this test.
import ./code { Code, Token }

// Passages of `size` tokens, by their first tokens.
pub data Family { starts: List<Size>, size: Size }

// Two passages are copies if only their names and literals differ, and each name in one
// corresponds to exactly one name in the other.
pub spec fn are_copies(tokens: [Token], a: Int, b: Int, size: Int) -> Bool {
  0 <= a
    and a + size <= tokens.size
    and 0 <= b
    and b + size <= tokens.size
    and every i in 0..size {
      tokens[a + i].kind == tokens[b + i].kind
        and (tokens[a + i].kind is :name | :literal or tokens[a + i] == tokens[b + i])
    }
    and every i in 0..size {
      every j in 0..size {
        if tokens[a + i].kind == :name and tokens[a + j].kind == :name {
          (tokens[a + i].spelling == tokens[a + j].spelling)
            == (tokens[b + i].spelling == tokens[b + j].spelling)
        }
      }
    }
}

// A family has at least two members. Any two are copies, and the earlier ends before the later
// starts.
pub spec fn is_sound(tokens: [Token], family: Family) -> Bool {
  family.size > 0 and family.starts.size >= 2 and every later in 0..family.starts.size {
    every earlier in 0..later {
      family.starts[earlier] + family.size <= family.starts[later]
        and are_copies(tokens, family.starts[earlier], family.starts[later], family.size)
    }
  }
}

// Each member has at least `min_words` names, literals, keywords and operators, all in one file.
pub spec fn is_reportable(code: Code, family: Family, min_words: Int) -> Bool {
  family.size > 0 and every start in family.starts {
    start + family.size <= code.tokens.size
      and code.tokens[start..start + family.size].count(
        token => token.kind is :name | :literal | :syntax
      ) >= min_words
      and every boundary in code.file_starts {
        boundary <= start or start + family.size <= boundary
      }
  }
}

pub fn Family.can_be_reported(self, code: Code, min_words: Int) -> Bool {
  claim result == is_reportable(code, self, min_words)

  if @size == 0 { return false }
  for start in @starts {
    end = start + @size
    if end > code.tokens.size or code.file_of(start) != code.file_of(end - 1) { return false }
    words = code.tokens[start..end].count(token => token.kind is :name | :literal | :syntax)
    if words < min_words { return false }
  }

  true
}

pub fn Family.passes_check(self, tokens: [Token]) -> Bool {
  claim result == is_sound(tokens, self)

  if @size == 0 or @starts.size < 2 { return false }

  // Both rules are transitive, so it's enough to compare neighbors.
  for next in 1..@starts.size {
    if @starts[next - 1] + @size > @starts[next] { return false }
    if not check_copies(tokens, @starts[next - 1], @starts[next], @size) { return false }
  }

  true
}

fn check_copies(tokens: [Token], a: Size, b: Size, size: Size) -> Bool {
  claim result == are_copies(tokens, a, b, size)

  if a + size > tokens.size or b + size > tokens.size { return false }
  for i in 0..size {
    (left, right) = (tokens[a + i], tokens[b + i])
    if left.kind != right.kind { return false }
    if left.kind is not :name | :literal and left != right { return false }
  }

  has_one_partner_each(tokens, a, b, size) and has_one_partner_each(tokens, b, a, size)
}

// Whether each name in the passage at `a` always faces the same spelling in the passage at `b`.
fn has_one_partner_each(tokens: [Token], a: Size, b: Size, size: Size) -> Bool {
  require a + size <= tokens.size, b + size <= tokens.size
  claim result == every i in 0..size {
    every j in 0..size {
      if tokens[a + i].kind == :name and tokens[a + j] == tokens[a + i] {
        tokens[b + i].spelling == tokens[b + j].spelling
      }
    }
  }

  var first_uses = Map<Size, Size>()
  for at in 0..size {
    invariant every spelling, first in first_uses {
      first < at and tokens[a + first] == Token { kind: :name, spelling }
    }

    invariant every i in 0..at {
      if tokens[a + i].kind == :name {
        first_uses.get(tokens[a + i].spelling) is some(first)
          and tokens[b + first].spelling == tokens[b + i].spelling
      }
    }

    if tokens[a + at].kind != :name { continue }
    if first_uses.get(tokens[a + at].spelling) is some(first) {
      if tokens[b + first].spelling != tokens[b + at].spelling { return false }
    } else {
      first_uses[tokens[a + at].spelling] = at
    }
  }

  true
}
