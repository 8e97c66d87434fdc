// Works out what varies between the members of a family.
import ./code { Token }
import ./family { Family }

// One parameter that a shared helper would need. It has a spelling for each member, and `offset` is
// the first place in a passage where they're used.
pub data Difference { offset: Size, spellings: List<Size> }

spec fn varies_at(tokens: [Token], family: Family, offset: Int) -> Bool {
  any start in family.starts {
    tokens[start + offset].spelling != tokens[family.starts[0] + offset].spelling
  }
}

spec fn is_spelled_at(tokens: [Token], family: Family, offset: Int, spellings: [Size]) -> Bool {
  spellings.size == family.starts.size and every member, start in family.starts {
    spellings[member] == tokens[start + offset].spelling
  }
}

// Places that vary in the same way share one Difference. They're in order of first use.
pub fn find_differences(tokens: [Token], family: Family) -> List<Difference> {
  require every start in family.starts { start + family.size <= tokens.size }

  // Nothing that differs is left out.
  claim every offset in 0..family.size {
    if varies_at(tokens, family, offset) {
      any found in result { is_spelled_at(tokens, family, offset, found.spellings) }
    }
  }

  // Nothing is made up.
  claim every found in result {
    found.offset < family.size
      and varies_at(tokens, family, found.offset)
      and is_spelled_at(tokens, family, found.offset, found.spellings)
  }

  var first_offsets = Map<List<Size>, Size>()
  for offset in 0..family.size {
    spellings = family.starts.map(start => tokens[start + offset].spelling)
    if spellings.any(spelling => spelling != spellings[0]) and not first_offsets.has(spellings) {
      first_offsets[spellings] = offset
    }
  }

  first_offsets.map((spellings, offset) => Difference { offset, spellings })
}
