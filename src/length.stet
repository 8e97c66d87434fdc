// Leaves out the families that are too short for --min-lines.
import ./corpus { Corpus }
import ./family { Family }

// This comes after the families are chosen, so that nothing takes the place of one that's left out.
pub fn long_enough(corpus: Corpus, families: [Family], min_lines: Int) -> List<Family> {
  // Those that remain are whole, and in the same order.
  claim result == families.filter(found => has_long_member(corpus, found, min_lines))

  // Someone who doesn't use the option loses nothing.
  claim if min_lines == 1 and every found in families { found.starts.size > 0 } {
    result == families
  }

  families.filter(found => has_long_member(corpus, found, min_lines))
}

fn has_long_member(corpus: Corpus, found: Family, min_lines: Int) -> Bool {
  claim result == any start in found.starts { length_of(corpus, start, found.size) >= min_lines }

  found.starts.any(start => length_of(corpus, start, found.size) >= min_lines)
}

// How many lines hold part of a word, in the passage of `size` tokens whose first word is `start`.
// Comments and blank lines aren't counted, since they mustn't change what's called a copy.
fn length_of(corpus: Corpus, start: Size, size: Size) -> Int {
  claim result >= 1

  var length = 1, last_row: Int = corpus.row_of(start)
  for at in start..start + size {
    token = corpus.code.tokens[at]
    if not token.kind.is_word() { continue }
    if corpus.row_of(at) > last_row { length += 1 }

    // A string may run over several lines. The tokenizer writes each of their ends as "\n".
    further_lines = corpus.code.texts[token.spelling].count("\n")
    length += further_lines
    last_row = corpus.row_of(at) + further_lines
  }

  length
}
