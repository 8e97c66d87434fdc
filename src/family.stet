// What it means for passages to be copies, and for a family of them to be reported. These are just
// the rules. checker.stet tests them.
import ./code { Code, Token }

// Passages of `size` tokens, by their first tokens.
pub data Family { starts: List<Size>, size: Size }

// Two passages are copies if only their names and literals differ, and each name in one
// corresponds to exactly one name in the other.
pub spec fn are_copies(tokens: [Token], a: Int, b: Int, size: Int) -> Bool {
  0 <= a
    and a + size <= tokens.size
    and 0 <= b
    and b + size <= tokens.size
    and every i in 0..size {
      tokens[a + i].kind == tokens[b + i].kind
        and (tokens[a + i].kind is :name | :literal or tokens[a + i] == tokens[b + i])
    }
    and every i in 0..size {
      every j in 0..size {
        if tokens[a + i].kind == :name and tokens[a + j].kind == :name {
          (tokens[a + i].spelling == tokens[a + j].spelling)
            == (tokens[b + i].spelling == tokens[b + j].spelling)
        }
      }
    }
}

// A family has at least two members. Any two are copies, and the earlier ends before the later
// starts.
pub spec fn is_sound(tokens: [Token], family: Family) -> Bool {
  family.size > 0 and family.starts.size >= 2 and every later in 0..family.starts.size {
    every earlier in 0..later {
      family.starts[earlier] + family.size <= family.starts[later]
        and are_copies(tokens, family.starts[earlier], family.starts[later], family.size)
    }
  }
}

// Each member has at least `min_words` names, literals, keywords and operators, all in one file.
pub spec fn is_reportable(code: Code, family: Family, min_words: Int) -> Bool {
  family.size > 0 and every start in family.starts {
    start + family.size <= code.tokens.size
      and code.tokens[start..start + family.size].count(
        token => token.kind is :name | :literal | :syntax
      ) >= min_words
      and every boundary in code.file_starts {
        boundary <= start or start + family.size <= boundary
      }
  }
}
