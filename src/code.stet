// The tokens and logical lines of every file, end to end. This is all that the search sees. It has
// no line numbers, which are the only trace that comments and blank lines leave.
import ./tokenizer { Kind, Lexeme }

// `spelling` numbers the token's text.
pub data Token { kind: Kind, spelling: Size }

pub fn count_words(tokens: [Token]) -> Size { tokens.count(token => token.kind.is_word()) }

// A logical line. The indents and dedents between two lines belong to neither, so a passage can
// match a copy that was pasted at another depth.
pub data Line {
  start: Size,         // its first token
  end: Size,           // just past its newline
  words_before: Size,  // how many words the lines before it have
  words: Size,         // how many it has, which is all of its tokens but the newline
  depth: Int,          // how many blocks it's in
  can_end: Bool,       // whether a passage may end with it
  limit: Size,         // the first line that a passage which starts here can't include
}

// The logical lines `from..to`.
pub data Span { from: Size = 0, to: Size = 0 }

pub fn Span.size(self) -> Size { @to - @from }

pub type Code {
  pub readonly tokens: List<Token> = [],
  pub readonly lines: List<Line> = [],
  pub readonly texts: List<Text> = [],        // by spelling
  pub readonly file_starts: List<Size> = [],  // each file's first token
  spellings: Map<Text, Size> = Map(),
}
  claim @file_starts.is_sorted() and every start in @file_starts { start <= @tokens.size }
  claim @tokens.is_empty() or @file_starts.first() == 0
  claim every token in @tokens { token.spelling < @texts.size }
  claim every spelling, text in @texts { @spellings.get(text) == spelling }
  claim every text, spelling in @spellings { spelling < @texts.size and @texts[spelling] == text }

  // Two tokens have the same spelling exactly when they have the same text.
  claim every a in @tokens {
    every b in @tokens {
      (a.spelling == b.spelling) == (@texts[a.spelling] == @texts[b.spelling])
    }
  }

pub fn Code.new() -> Code { Code {} }

// Whether the last file starts at the token `start`, and has just the kinds and texts of `lexemes`.
pub spec fn Code.ends_with_file(self, lexemes: [Lexeme], start: Int) -> Bool {
  @file_starts.last() == start
    and @tokens.size == start + lexemes.size
    and every at, lexeme in lexemes {
      token = @tokens[start + at]
      token.kind == lexeme.kind and @texts[token.spelling] == lexeme.text
    }
}

// Adds one token for each lexeme.
pub fn Code.add_file(edit self, lexemes: [Lexeme]) {
  claim @file_starts == old @file_starts + [(old @tokens).size]
  claim @ends_with_file(lexemes, (old @tokens).size)

  // The earlier files' tokens keep their texts.
  claim (old @tokens).is_prefix_of(@tokens) and (old @texts).is_prefix_of(@texts)

  offset = @tokens.size
  @file_starts.push(offset)
  for done, lexeme in lexemes {
    invariant @tokens.size == offset + done
    invariant every at in 0..done {
      @tokens[offset + at].kind == lexemes[at].kind
        and @texts[@tokens[offset + at].spelling] == lexemes[at].text
    }

    spelling = @spelling_of(lexeme.text)
    @tokens.push(Token { kind: lexeme.kind, spelling })
  }

  statements = split_lines(lexemes)
  limits = limits_of(statements)
  first_line = @lines.size
  for at, statement in statements {
    words_before = if @lines.last() is some(last) { last.words_before + last.words } else { 0 }
    @lines.push(Line {
      start: offset + statement.start,
      end: offset + statement.start + statement.words.size + 1,
      words_before,
      words: statement.words.size,
      depth: statement.depth,
      can_end: not statement.is_introduction(),
      limit: first_line + limits[at],
    })
  }
}

// The number of the file that `token` came from.
pub fn Code.file_of(self, token: Size) -> Size {
  require token < @tokens.size
  claim result < @file_starts.size
  claim every file, start in @file_starts { (start <= token) == (file <= result) }

  @file_starts.partition_point(start => start <= token) - 1
}

pub fn Code.lines_of(self, file: Size) -> Span {
  Span {
    from: @lines.partition_point(line => @file_of(line.start) < file),
    to: @lines.partition_point(line => @file_of(line.start) <= file),
  }
}

// Counts the words in `count` lines from `first` on.
pub fn Code.words_in(self, first: Size, count: Size) -> Int {
  require count > 0

  last = @lines[first + count - 1]
  last.words_before + last.words - @lines[first].words_before
}

// Counts all the tokens that `count` lines from `first` on span.
pub fn Code.tokens_in(self, first: Size, count: Size) -> Size {
  if count == 0 { 0 } else { @lines[first + count - 1].end - @lines[first].start }
}

fn Code.spelling_of(edit self, text: Str) -> Size {
  claim result < @texts.size and @texts[result] == text
  claim (old @texts).is_prefix_of(@texts)

  if @spellings.get(text) is some(known) { return known }
  @spellings[text] = @texts.size
  @texts.push(text)
  @texts.size - 1
}

// A logical line of one file.
type Statement { start: Size, depth: Int, words: [Lexeme] } where words.size > 0

fn split_lines(lexemes: [Lexeme]) -> List<Statement> {
  var statements = List<Statement>(), start = 0, depth = 0
  for at, lexeme in lexemes {
    if lexeme.kind.is_word() { continue }
    if lexeme.kind == :indent { depth += 1 }
    if lexeme.kind == :dedent { depth -= 1 }
    if lexeme.kind == :newline and start < at {
      statements.push(Statement { start, depth, words: lexemes[start..at] })
    }

    start = at + 1
  }

  statements
}

// Whether it's the first line of a function or a class, or a decorator.
fn Statement.is_definition(self) -> Bool {
  keyword = if @words[0].text == "async" and @words.size > 1 { 1 } else { 0 }
  @words[keyword].text is "def" | "class" | "@"
}

// Whether it only leads up to other code, as a `def` line, a decorator or a docstring does. Those
// of the next function often match by chance, and shouldn't be counted as part of a copy.
fn Statement.is_introduction(self) -> Bool {
  if @words.size == 1 and @words[0].kind == :literal { return true }
  @words[0].text == "@" or (@is_definition() and @words[@words.size - 1].text == ":")
}

// For each line, finds the next definition that's less indented, or else the end of the file. The
// tail of one function and the head of the next could never become a helper.
fn limits_of(statements: [Statement]) -> List<Size> {
  var limits = List<Size>.filled(statements.size, statements.size)
  var ahead = List<Size>()  // Later definitions, each nearer and deeper than the one before.
  for at, statement in reverse statements {
    if ahead.last_where(later => statements[later].depth < statement.depth) is some(limit) {
      limits[at] = limit
    }

    if statement.is_definition() {
      ahead.retain(later => statements[later].depth < statement.depth)
      ahead.push(at)
    }
  }

  limits
}
