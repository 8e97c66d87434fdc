// A proved test of whether two passages are copies. The checks of families and of places rest on
// it.
import ./code { Token }
import ./family { are_copies }

pub fn check_copies(tokens: [Token], a: Size, b: Size, size: Size) -> Bool {
  claim result == are_copies(tokens, a, b, size)

  if a + size > tokens.size or b + size > tokens.size { return false }
  for i in 0..size {
    (left, right) = (tokens[a + i], tokens[b + i])
    if left.kind != right.kind { return false }
    if left.kind is not :name | :literal and left != right { return false }
  }

  has_one_partner_each(tokens, a, b, size) and has_one_partner_each(tokens, b, a, size)
}

// Whether each name in the passage at `a` always faces the same spelling in the passage at `b`.
fn has_one_partner_each(tokens: [Token], a: Size, b: Size, size: Size) -> Bool {
  require a + size <= tokens.size, b + size <= tokens.size
  claim result == every i in 0..size {
    every j in 0..size {
      if tokens[a + i].kind == :name and tokens[a + j] == tokens[a + i] {
        tokens[b + i].spelling == tokens[b + j].spelling
      }
    }
  }

  var first_uses = Map<Size, Size>()
  for at in 0..size {
    invariant every spelling, first in first_uses {
      first < at and tokens[a + first] == Token { kind: :name, spelling }
    }

    invariant every i in 0..at {
      if tokens[a + i].kind == :name {
        first_uses.get(tokens[a + i].spelling) is some(first)
          and tokens[b + first].spelling == tokens[b + i].spelling
      }
    }

    if tokens[a + at].kind != :name { continue }
    if first_uses.get(tokens[a + at].spelling) is some(first) {
      if tokens[b + first].spelling != tokens[b + at].spelling { return false }
    } else {
      first_uses[tokens[a + at].spelling] = at
    }
  }

  true
}
