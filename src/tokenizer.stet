// Splits Python source into tokens, with Python's own tokenize module. tokenizer.py answers the
// port.

pub type Kind =
  | name
  | literal  // a number, a string, True, False or None
  | syntax   // a keyword, an operator or punctuation
  | newline  // the end of a logical line
  | indent
  | dedent

// A word is a name, a literal, a keyword or an operator. The report and --min-tokens call these
// tokens, since a user doesn't see the others, which only give the layout.
pub fn Kind.is_word(self) -> Bool { self is :name | :literal | :syntax }

// The text of a newline, an indent or a dedent is empty. `row` is the line of the file that the
// token starts on.
pub data Lexeme { kind: Kind, text: Text, row: Size }

pub data NotPython { row: Size, reason: Text }

pub port Tokenizer {
  // Comments and blank lines are left out.
  read(source: [u8]) readonly -> List<Lexeme> fails NotPython

  // Gives the names in each token's text, in the order that they're written, and in the normal form
  // by which Python compares them. A name has itself, and an f-string has those of the code in its
  // braces. Other tokens have none.
  names_in(texts: [Text]) readonly -> List<List<Text>>
    guarded claim result.size == texts.size
}
