// Finds the names that a family renames, but that are still in an f-string which no member changed.
// `names` has the names in each spelling, as Tokenizer.names_in gives them.
import ./code { Token }
import ./family { Family }

// `offset` is the first such string's place in a passage. `spelling` is how a member spells the
// name outside its strings.
pub data Unrenamed { name: Text, offset: Size, spelling: Size }

// They're in the order of the code, even within one string.
pub fn find_unrenamed(tokens: [Token], names: [List<Text>], family: Family) -> List<Unrenamed> {
  var waiting = renamed_names(tokens, names, family), missed = List<Unrenamed>()
  for offset in 0..family.size {
    token = tokens[family.starts[0] + offset]
    if token.kind != :literal or varies(tokens, family, offset) { continue }
    for name in names[token.spelling] {
      if waiting.swap_remove(name) is some(spelling) {
        missed.push(Unrenamed { name, offset, spelling })
      }
    }
  }

  missed
}

// Gives the first spelling of each name that any member has where the members' names differ.
fn renamed_names(tokens: [Token], names: [List<Text>], family: Family) -> Map<Text, Size> {
  var renamed = Map<Text, Size>()
  for offset in 0..family.size {
    if tokens[family.starts[0] + offset].kind != :name or not varies(tokens, family, offset) {
      continue
    }

    for start in family.starts {
      spelling = tokens[start + offset].spelling
      for name in names[spelling] {
        if not renamed.has(name) { renamed[name] = spelling }
      }
    }
  }

  renamed
}

fn varies(tokens: [Token], family: Family, offset: Size) -> Bool {
  first = tokens[family.starts[0] + offset]
  family.starts.any(start => tokens[start + offset].spelling != first.spelling)
}
