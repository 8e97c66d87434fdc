// A search that tries every passage, written from NOTES.md. It shares only the tokenizer with the
// real one, and reads the rules about definitions from the source text. So each logical line of its
// input has to be one line of the file, with no comments.
import ./code { Span }
import ./family { Family }
import ./search { Group }
import ./tokenizer { Lexeme, Tokenizer }

// The lexemes and lines of every file, end to end.
pub type Program { pub readonly lexemes: List<Lexeme> = [], lines: List<SourceLine> = [] }

data SourceLine { file: Size, indent: Size, depth: Int, text: Text, start: Size, end: Size }

// All the passages that are copies of each other, even if they overlap.
pub data Class { all: Group, words: Int }

pub fn Program.new(files: [Text]) -> Program {
  var program = Program {}
  for file, source in files {
    offset = program.lexemes.size
    lexemes = Tokenizer.read(source)
    for at, line in source.lines() {
      start = lexemes.find_where(lexeme => lexeme.row == at + 1 and is_word(lexeme))
        else panic("every line has a word")

      last = lexemes.find_where(lexeme => lexeme.row == at + 1 and lexeme.kind == :newline)
        else panic("every line is a logical line")

      text = line.trim_start()
      indent = line.size - text.size
      program.lines.push(SourceLine {
        file,
        indent,
        depth: lexemes[..start].count(lexeme => lexeme.kind == :indent)
          - lexemes[..start].count(lexeme => lexeme.kind == :dedent),
        text,
        start: offset + start,
        end: offset + last + 1,
      })
    }

    program.lexemes.append(lexemes)
  }

  program
}

// Passages are in one class if they're alike once their names are numbered in order of first use.
pub fn Program.classes(self, min_words: Int) -> List<Class> {
  var classes = Map<Text, Class>()
  for first, head in @lines {
    var names = List<Str>(), shape = "", words = 0, done = head.start
    for at, line in @lines[first..] {
      if line.file != head.file or (line.is_definition() and line.indent < head.indent) { break }
      for lexeme in @lexemes[done..line.end] {
        if is_word(lexeme) { words += 1 }
        if lexeme.kind == :name { names.push_unique(lexeme.text) }
        shape.add(shape_of_one(lexeme, names))
      }

      done = line.end
      if words < min_words or not @can_end(line) { continue }
      all = Group { firsts: [], count: at + 1 }
      classes.get_or_insert(shape, Class { all, words }).all.firsts.push(first)
    }
  }

  classes.values().filter(class => class.all.firsts.size >= 2)
}

// Gives a family's place in lines, and expects its members to be whole ones.
pub fn Program.lines_of(self, found: Family) -> Group {
  firsts: List<Size> =
    found.starts.filter_map(start => @lines.find_where(line => line.start == start))
  expect firsts.size == found.starts.size
  count = @lines[firsts[0]..].count(line => line.end <= found.starts[0] + found.size)
  expect firsts.all(first => @lines[first + count - 1].end == @lines[first].start + found.size)
  Group { firsts, count }
}

// The number of the file that has the line which starts with this lexeme.
pub fn Program.file_at(self, start: Size) -> Size {
  line = @lines.first_where(line => line.start == start) else panic("a line starts there")
  line.file
}

// Every run of lines that keeps the rules on where a passage may run and end, earliest first.
pub fn Program.passages(self) -> List<Span> {
  var passages = List<Span>()
  for from, head in @lines {
    for at, line in @lines[from..] {
      if line.file != head.file or (line.is_definition() and line.indent < head.indent) { break }
      if @can_end(line) { passages.push(Span { from, to: from + at + 1 }) }
    }
  }

  passages
}

// Two lists of lines are copies if they have the same shape. They may have gaps.
pub fn Program.shape_of(self, numbers: [Size]) -> Text {
  var names = List<Str>(), shape = "{@blocks_of(numbers)}"
  for number in numbers {
    for lexeme in @lexemes[@lines[number].start..@lines[number].end] {
      if lexeme.kind == :name { names.push_unique(lexeme.text) }
      shape.add(shape_of_one(lexeme, names))
    }
  }

  shape
}

fn shape_of_one(lexeme: Lexeme, names: [Str]) -> Text {
  match lexeme.kind {
    :name => "name{names.find(lexeme.text) else -1} "
    :syntax => "{lexeme.text} "
    else => "{lexeme.kind.name} "
  }
}

// How many blocks deeper each of these lines is than the first.
pub fn Program.blocks_of(self, numbers: [Size]) -> List<Int> {
  numbers.map(number => @lines[number].depth - @lines[numbers[0]].depth)
}

pub fn Program.words_in(self, numbers: [Size]) -> Int {
  numbers.sum(number => @lexemes[@lines[number].start..@lines[number].end].count(is_word))
}

pub fn is_word(lexeme: Lexeme) -> Bool { lexeme.kind is :name | :literal | :syntax }

fn SourceLine.is_definition(self) -> Bool {
  ["def ", "async def ", "class ", "@"].any(opening => @text.starts_with(opening))
}

fn Program.can_end(self, line: SourceLine) -> Bool {
  is_lone_literal = line.end - line.start == 2 and @lexemes[line.start].kind == :literal
  opens_definition = line.is_definition() and line.text.ends_with(":")
  not (line.text.starts_with("@") or opens_definition or is_lone_literal)
}
