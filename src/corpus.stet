// The code that's searched, along with where each of its tokens came from.
import ./code { Code }
import ./tokenizer { Tokenizer }

pub type Corpus {
  pub readonly code: Code = Code.new(),
  pub readonly names_in: List<List<Text>> = [],  // by spelling
  rows: List<Size> = [],                         // by token
  pub readonly paths: List<Text> = [],           // by file
}
  claim @rows.size == @code.tokens.size and @paths.size == @code.file_starts.size
  claim @names_in.size == @code.texts.size

pub fn Corpus.new() -> Corpus { Corpus {} }

// Adds every token of `source`. If it can't be tokenized, this fails and adds nothing.
pub fn Corpus.add(edit self, path: Str, source: [u8]) {
  claim if fails { identical(self, old self) }
  claim if succeeds {
    any Tokenizer.read(given) returned lexemes {
      given == source and @code.ends_with_file(lexemes, (old @code.tokens).size)
    }
  }

  lexemes = Tokenizer.read(source)
  @paths.push(path)
  @rows.append(lexemes.map(lexeme => lexeme.row))
  @code.add_file(lexemes)
  @names_in.append(Tokenizer.names_in(@code.texts[@names_in.size..]))
}

pub fn Corpus.file_count(self) -> Size { @paths.size }

pub fn Corpus.path_of(self, token: Size) -> Str { @paths[@code.file_of(token)] }

pub fn Corpus.row_of(self, token: Size) -> Size { @rows[token] }
