// Finds the names that a family renames, but that are still in an f-string which no member changed.
import ./comparison { Comparison }

// `offset` is the first such string's place in a passage. `spelling` is how a member spells the
// name outside its strings.
pub data Unrenamed { name: Text, offset: Size, spelling: Size }

// Whether the members' names differ at `offset`.
spec fn is_renamed_at(compared: Comparison, offset: Int) -> Bool {
  compared.tokens[compared.starts[0] + offset].kind == :name and compared.varies_at(offset)
}

spec fn is_in_name_row(compared: Comparison, spelling: Int) -> Bool {
  any offset in 0..compared.size {
    is_renamed_at(compared, offset)
      and any start in compared.starts { compared.tokens[start + offset].spelling == spelling }
  }
}

// Whether every member has the same literal at `offset`, with `name` inside it.
spec fn is_kept_at(compared: Comparison, offset: Int, name: Text) -> Bool {
  token = compared.tokens[compared.starts[0] + offset]
  token.kind == :literal
    and not compared.varies_at(offset)
    and compared.names_in[token.spelling].has(name)
}

// They're in the order of the code, even within one string.
pub fn find_unrenamed(compared: Comparison) -> List<Unrenamed> {
  // No renamed name is left out, or is listed later than a string that keeps it.
  claim every at in 0..compared.size {
    if is_renamed_at(compared, at) {
      every start in compared.starts {
        every name in compared.names_in[compared.tokens[start + at].spelling] {
          every offset in 0..compared.size {
            if is_kept_at(compared, offset, name) {
              any found in result { found.name == name and found.offset <= offset }
            }
          }
        }
      }
    }
  }

  // Nothing is made up.
  claim every found in result {
    found.offset < compared.size
      and is_kept_at(compared, found.offset, found.name)
      and is_in_name_row(compared, found.spelling)
      and compared.names_in[found.spelling].has(found.name)
  }

  // No name is repeated, and their strings are in order.
  claim every later in 0..result.size {
    every earlier in 0..later {
      result[earlier].name != result[later].name and result[earlier].offset <= result[later].offset
    }
  }

  var waiting = renamed_names(compared), missed = List<Unrenamed>()
  spec renamed = waiting
  for offset in 0..compared.size {
    // Each renamed name is either still waiting for a string, or listed.
    invariant every name, _ in renamed {
      waiting.has(name) or any found in missed { found.name == name }
    }

    // A name stops waiting once it's listed, so it's never listed twice.
    invariant every found in missed { found.offset < offset and not waiting.has(found.name) }
    invariant every name, _ in renamed {
      every at in 0..offset {
        if is_kept_at(compared, at, name) {
          any found in missed { found.name == name and found.offset <= at }
        }
      }
    }

    token = compared.first_at(offset)
    if token.kind != :literal or compared.varies[offset] { continue }
    spec before = missed
    for done, name in compared.names_in[token.spelling] {
      invariant before.is_prefix_of(missed)
      invariant every other, spelling in waiting { renamed.get(other) == spelling }
      invariant every other, _ in renamed {
        waiting.has(other) or any found in missed { found.name == other }
      }

      invariant every found in missed { found.offset <= offset and not waiting.has(found.name) }
      invariant every at in 0..done { not waiting.has(compared.names_in[token.spelling][at]) }

      if waiting.swap_remove(name) is some(spelling) {
        missed.push(Unrenamed { name, offset, spelling })
      }
    }
  }

  missed
}

// Gives the first spelling of each name that any member has where the members' names differ.
fn renamed_names(compared: Comparison) -> Map<Text, Size> {
  claim every name, spelling in result {
    is_in_name_row(compared, spelling) and compared.names_in[spelling].has(name)
  }

  claim every at in 0..compared.size {
    if is_renamed_at(compared, at) {
      every start in compared.starts {
        every name in compared.names_in[compared.tokens[start + at].spelling] { result.has(name) }
      }
    }
  }

  var renamed = Map<Text, Size>()
  for offset in 0..compared.size {
    if compared.first_at(offset).kind != :name or not compared.varies[offset] { continue }

    for start in compared.starts {
      spelling = compared.tokens[start + offset].spelling
      for name in compared.names_in[spelling] {
        if not renamed.has(name) { renamed[name] = spelling }
      }
    }
  }

  renamed
}
