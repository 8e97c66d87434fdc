// The code that's searched, along with where each of its tokens came from.
import ./code { Code }
import ./tokenizer { Tokenizer }

pub type Corpus {
  pub readonly code: Code = Code.new(),
  rows: List<Size> = [],  // by token
  files: List<File> = [],
}

data File { name: Text, first_token: Size }

pub fn Corpus.new() -> Corpus { Corpus {} }

// A file that can't be tokenized adds nothing.
pub fn Corpus.add(edit self, name: Str, source: [u8]) {
  lexemes = Tokenizer.read(source)
  @files.push(File { name, first_token: @rows.size })
  @rows.append(lexemes.map(lexeme => lexeme.row))
  @code.add_file(lexemes)
}

pub fn Corpus.file_count(self) -> Size { @files.size }

pub fn Corpus.file_of(self, token: Size) -> Str {
  @files[@files.partition_point(file => file.first_token <= token) - 1].name
}

pub fn Corpus.row_of(self, token: Size) -> Size { @rows[token] }
