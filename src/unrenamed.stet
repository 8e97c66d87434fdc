// Finds the names that a family renames, but that are still in an f-string which no member changed.
// `names` has the names in each spelling, as Tokenizer.names_in gives them.
import ./code { Token }
import ./differences { marks_what_varies, varies_at }
import ./family { Family }

// `offset` is the first such string's place in a passage. `spelling` is how a member spells the
// name outside its strings.
pub data Unrenamed { name: Text, offset: Size, spelling: Size }

// Whether the members' names differ at `offset`.
spec fn is_renamed_at(tokens: [Token], names: [List<Text>], family: Family, offset: Int) -> Bool {
  tokens[family.starts[0] + offset].kind == :name and varies_at(tokens, names, family, offset)
}

spec fn is_in_name_row(
  tokens: [Token],
  names: [List<Text>],
  family: Family,
  spelling: Int,
) -> Bool {
  any offset in 0..family.size {
    is_renamed_at(tokens, names, family, offset)
      and any start in family.starts { tokens[start + offset].spelling == spelling }
  }
}

// Whether every member has the same literal at `offset`, with `name` inside it.
spec fn is_kept_at(
  tokens: [Token],
  names: [List<Text>],
  family: Family,
  offset: Int,
  name: Text,
) -> Bool {
  token = tokens[family.starts[0] + offset]
  token.kind == :literal
    and not varies_at(tokens, names, family, offset)
    and names[token.spelling].has(name)
}

// They're in the order of the code, even within one string.
pub fn find_unrenamed(
  tokens: [Token],
  names: [List<Text>],
  family: Family,
  varies: [Bool],
) -> List<Unrenamed> {
  require family.starts.size > 0
  require every start in family.starts { start + family.size <= tokens.size }
  proved require every token in tokens { token.spelling < names.size }
  proved require marks_what_varies(tokens, names, family, varies)

  // No renamed name is left out, or is listed later than a string that keeps it.
  claim every at in 0..family.size {
    if is_renamed_at(tokens, names, family, at) {
      every start in family.starts {
        every name in names[tokens[start + at].spelling] {
          every offset in 0..family.size {
            if is_kept_at(tokens, names, family, offset, name) {
              any found in result { found.name == name and found.offset <= offset }
            }
          }
        }
      }
    }
  }

  // Nothing is made up.
  claim every found in result {
    found.offset < family.size
      and is_kept_at(tokens, names, family, found.offset, found.name)
      and is_in_name_row(tokens, names, family, found.spelling)
      and names[found.spelling].has(found.name)
  }

  // No name is repeated, and their strings are in order.
  claim every later in 0..result.size {
    every earlier in 0..later {
      result[earlier].name != result[later].name and result[earlier].offset <= result[later].offset
    }
  }

  var waiting = renamed_names(tokens, names, family, varies), missed = List<Unrenamed>()
  spec renamed = waiting
  for offset in 0..family.size {
    invariant every name, _ in renamed {
      waiting.has(name) or any found in missed { found.name == name }
    }

    invariant every found in missed { found.offset < offset and not waiting.has(found.name) }
    invariant every name, _ in renamed {
      every at in 0..offset {
        if is_kept_at(tokens, names, family, at, name) {
          any found in missed { found.name == name and found.offset <= at }
        }
      }
    }

    token = tokens[family.starts[0] + offset]
    if token.kind != :literal or varies[offset] { continue }
    spec before = missed
    for done, name in names[token.spelling] {
      invariant before.is_prefix_of(missed)
      invariant every other, spelling in waiting { renamed.get(other) == spelling }
      invariant every other, _ in renamed {
        waiting.has(other) or any found in missed { found.name == other }
      }

      invariant every found in missed { found.offset <= offset and not waiting.has(found.name) }
      invariant every at in 0..done { not waiting.has(names[token.spelling][at]) }

      if waiting.swap_remove(name) is some(spelling) {
        missed.push(Unrenamed { name, offset, spelling })
      }
    }
  }

  missed
}

// Gives the first spelling of each name that any member has where the members' names differ.
fn renamed_names(
  tokens: [Token],
  names: [List<Text>],
  family: Family,
  varies: [Bool],
) -> Map<Text, Size> {
  require family.starts.size > 0
  require every start in family.starts { start + family.size <= tokens.size }
  proved require every token in tokens { token.spelling < names.size }
  proved require marks_what_varies(tokens, names, family, varies)
  claim every name, spelling in result {
    is_in_name_row(tokens, names, family, spelling) and names[spelling].has(name)
  }

  claim every at in 0..family.size {
    if is_renamed_at(tokens, names, family, at) {
      every start in family.starts {
        every name in names[tokens[start + at].spelling] { result.has(name) }
      }
    }
  }

  var renamed = Map<Text, Size>()
  for offset in 0..family.size {
    if tokens[family.starts[0] + offset].kind != :name or not varies[offset] { continue }

    for start in family.starts {
      spelling = tokens[start + offset].spelling
      for name in names[spelling] {
        if not renamed.has(name) { renamed[name] = spelling }
      }
    }
  }

  renamed
}
