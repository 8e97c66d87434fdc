// Works out what varies between the members of a family. `names` has the names in each spelling, as
// Tokenizer.names_in gives them.
import ./code { Token }
import ./family { Family }

// One parameter that a shared helper would need. It has a spelling for each member, and `offset` is
// the first place in a passage where they're used.
pub data Difference { offset: Size, spellings: List<Size> }

// Literals are compared as they're spelled, and names as Python compares them.
pub spec fn varies_at(tokens: [Token], names: [List<Text>], family: Family, offset: Int) -> Bool {
  any start in family.starts {
    (first, other) = (tokens[family.starts[0] + offset], tokens[start + offset])
    if first.kind == :name {
      names[other.spelling] != names[first.spelling]
    } else {
      other.spelling != first.spelling
    }
  }
}

spec fn is_spelled_at(tokens: [Token], family: Family, offset: Int, spellings: [Size]) -> Bool {
  spellings.size == family.starts.size and every member, start in family.starts {
    spellings[member] == tokens[start + offset].spelling
  }
}

pub spec fn marks_what_varies(
  tokens: [Token],
  names: [List<Text>],
  family: Family,
  varies: [Bool],
) -> Bool {
  varies.size == family.size and every offset in 0..family.size {
    varies[offset] == varies_at(tokens, names, family, offset)
  }
}

// Says for each offset whether the members differ there. It reads one member after another, which
// is much quicker than reading across hundreds of them.
pub fn mark_what_varies(tokens: [Token], names: [List<Text>], family: Family) -> List<Bool> {
  require every start in family.starts { start + family.size <= tokens.size }
  proved require every token in tokens { token.spelling < names.size }
  claim marks_what_varies(tokens, names, family, result)

  var varies = List.filled(family.size, false)
  for start in family.starts {
    firsts = tokens[family.starts[0]..family.starts[0] + family.size]
    for offset, other in tokens[start..start + family.size] {
      first = firsts[offset]
      if other.spelling == first.spelling or varies[offset] { continue }
      varies[offset] = first.kind != :name or names[other.spelling] != names[first.spelling]
    }
  }

  varies
}

// Places that vary in the same way share one Difference. They're in order of first use.
pub fn find_differences(
  tokens: [Token],
  names: [List<Text>],
  family: Family,
  varies: [Bool],
) -> List<Difference> {
  require every start in family.starts { start + family.size <= tokens.size }
  proved require every token in tokens { token.spelling < names.size }
  proved require marks_what_varies(tokens, names, family, varies)

  // Nothing that differs is left out.
  claim every offset in 0..family.size {
    if varies_at(tokens, names, family, offset) {
      any found in result { is_spelled_at(tokens, family, offset, found.spellings) }
    }
  }

  // Nothing is made up.
  claim every found in result {
    found.offset < family.size
      and varies_at(tokens, names, family, found.offset)
      and is_spelled_at(tokens, family, found.offset, found.spellings)
  }

  // No row is repeated, and they're in order.
  claim every later in 0..result.size {
    every earlier in 0..later {
      result[earlier].spellings != result[later].spellings
        and result[earlier].offset < result[later].offset
    }
  }

  // Each is at its first use.
  claim every found in result {
    every offset in 0..found.offset {
      if varies_at(tokens, names, family, offset) {
        not is_spelled_at(tokens, family, offset, found.spellings)
      }
    }
  }

  var differences = List<Difference>(), seen = Set<List<Size>>()
  for offset in 0..family.size {
    invariant every found in differences { found.offset < offset and seen.has(found.spellings) }
    invariant every spellings in seen {
      any found in differences { found.spellings == spellings }
    }

    invariant every at in 0..offset {
      if varies_at(tokens, names, family, at) {
        any found in differences {
          found.offset <= at and is_spelled_at(tokens, family, at, found.spellings)
        }
      }
    }

    if not varies[offset] { continue }
    spellings = family.starts.map(start => tokens[start + offset].spelling)
    prove is_spelled_at(tokens, family, offset, spellings)
    if not seen.has(spellings) {
      seen.add(spellings)
      differences.push(Difference { offset, spellings })
    }
  }

  differences
}
