// Measures passages in lines of their files, for --min-lines.
import ./corpus { Corpus }

// How many lines hold part of a word, in the passage of `size` tokens whose first word is `start`.
// Comments and blank lines aren't counted, since they mustn't change what's called a copy.
fn length_of(corpus: Corpus, start: Size, size: Size) -> Int {
  var length = 1, last_row: Int = corpus.row_of(start)
  for at in start..start + size {
    token = corpus.code.tokens[at]
    if token.kind is not :name | :literal | :syntax { continue }
    if corpus.row_of(at) > last_row { length += 1 }

    // A string may run over several lines. The tokenizer writes each of their ends as "\n".
    further_lines = corpus.code.texts[token.spelling].count("\n")
    length += further_lines
    last_row = corpus.row_of(at) + further_lines
  }

  length
}
