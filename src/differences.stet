// Finds the `name` and `literal` rows of a table.
import ./comparison { Comparison }

// One parameter that a shared helper would need. It has a spelling for each member, and `offset` is
// the first place in a passage where they're used.
pub data Difference { offset: Size, spellings: List<Size> }

spec fn is_spelled_at(compared: Comparison, offset: Int, spellings: [Size]) -> Bool {
  spellings.size == compared.starts.size and every member, start in compared.starts {
    spellings[member] == compared.tokens[start + offset].spelling
  }
}

// Places that vary in the same way share one Difference. They're in order of first use.
pub fn find_differences(compared: Comparison) -> List<Difference> {
  // Nothing that differs is left out.
  claim every offset in 0..compared.size {
    if compared.varies_at(offset) {
      any found in result { is_spelled_at(compared, offset, found.spellings) }
    }
  }

  // Nothing is made up.
  claim every found in result {
    found.offset < compared.size
      and compared.varies_at(found.offset)
      and is_spelled_at(compared, found.offset, found.spellings)
  }

  // No row is repeated, and they're in order.
  claim every later in 0..result.size {
    every earlier in 0..later {
      result[earlier].spellings != result[later].spellings
        and result[earlier].offset < result[later].offset
    }
  }

  // Each is at its first use.
  claim every found in result {
    every offset in 0..found.offset {
      if compared.varies_at(offset) { not is_spelled_at(compared, offset, found.spellings) }
    }
  }

  var differences = List<Difference>(), seen = Set<List<Size>>()
  for offset in 0..compared.size {
    invariant every found in differences { found.offset < offset and seen.has(found.spellings) }
    invariant every spellings in seen {
      any found in differences { found.spellings == spellings }
    }

    invariant every at in 0..offset {
      if compared.varies_at(at) {
        any found in differences {
          found.offset <= at and is_spelled_at(compared, at, found.spellings)
        }
      }
    }

    if not compared.varies[offset] { continue }
    spellings = compared.starts.map(start => compared.tokens[start + offset].spelling)
    prove is_spelled_at(compared, offset, spellings)
    if not seen.has(spellings) {
      seen.add(spellings)
      differences.push(Difference { offset, spellings })
    }
  }

  differences
}
