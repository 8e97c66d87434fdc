// Lays a family's members side by side, and works out where they differ. Every row of a table is
// found from this.
import ./code { Token }
import ./family { Family }

pub type Comparison {
  pub readonly starts: [Size],          // the first token of each member
  pub readonly size: Size,              // how many tokens each has
  pub readonly tokens: [Token],         // those that the members are in
  pub readonly names_in: [List<Text>],  // by spelling, as Tokenizer.names_in gives them
  pub readonly varies: List<Bool>,      // by offset into a member
}
  claim @starts.size > 0
  claim every start in @starts { start + @size <= @tokens.size }
  claim every token in @tokens { token.spelling < @names_in.size }
  claim @varies.size == @size and every offset in 0..@size { @varies[offset] == @varies_at(offset) }

// Literals are compared as they're spelled, and names as Python compares them.
pub spec fn Comparison.varies_at(self, offset: Int) -> Bool {
  any start in @starts {
    (first, other) = (@tokens[@starts[0] + offset], @tokens[start + offset])
    if first.kind == :name {
      @names_in[other.spelling] != @names_in[first.spelling]
    } else {
      other.spelling != first.spelling
    }
  }
}

pub fn Comparison.new(family: Family, tokens: [Token], names_in: [List<Text>]) -> Comparison {
  require family.starts.size > 0
  require every start in family.starts { start + family.size <= tokens.size }
  proved require every token in tokens { token.spelling < names_in.size }
  claim result.starts == family.starts and result.size == family.size
  claim result.tokens == tokens and result.names_in == names_in

  // Reading one member after another is much quicker than reading across hundreds of them.
  var varies = List.filled(family.size, false)
  for start in family.starts {
    firsts = tokens[family.starts[0]..family.starts[0] + family.size]
    for offset, other in tokens[start..start + family.size] {
      first = firsts[offset]
      if other.spelling == first.spelling or varies[offset] { continue }
      varies[offset] = first.kind != :name or names_in[other.spelling] != names_in[first.spelling]
    }
  }

  Comparison { starts: family.starts, size: family.size, tokens, names_in, varies }
}

// The first member's token at `offset`.
pub fn Comparison.first_at(self, offset: Size) -> Token { @tokens[@starts[0] + offset] }
