import ./code { Code }
import ./corpus { Corpus }
import ./tokenizer { Tokenizer }

pub fn code_of(files: [Str]) -> Code {
  var result = Code.new()
  for source in files { result.add_file(Tokenizer.read(source)) }
  result
}

pub fn corpus_of(files: [(Str, Str)]) -> Corpus {
  var result = Corpus.new()
  for (path, source) in files { result.add(path, source) }
  result
}

// Generated programs are built from these, so that they often hold copies, near misses and runs.
pub table Sample | source: Str {
  assign         | "a = b\n"
  assign_back    | "b = a\n"
  assign_self    | "a = a\n"
  call           | "c(a, 1)\n"
  other_call     | "b(c, 'x')\n"
  branch         | "if a:\n  b = c\n"
  long_branch    | "if b:\n  a = c\n  a = b\n"
  function       | "def c(a):\n  'Doc.'\n  a = b\n"
  class_body     | "class a:\n  a = b\n"
  method         | "  def c(a):\n    a = b\n"
  decorated      | "@b\nasync def c(a):\n  a = b\n"
  one_liner      | "def c(a): a = b\n"
  async_block    | "async with a:\n  None\n"
}

// The plain versions that tests compare with try every pair of passages, so programs are kept
// short.
pub type Samples = List<Sample> where it.size <= 24

pub fn source_of(samples: [Sample]) -> Text { samples.map(sample => sample.source).join("") }

// Each kind of thing that an f-string can hold, with the names that Python finds there. Any run of
// them makes a well-formed one between `f"""` and `"""`.
pub table Part  | source: Str                    | names: Str {
  plain_text    | "a #b's"                       | ""
  doubled       | `{{a}}`                        | ""
  character     | `\N{dagger}`                   | ""
  backslashes   | `\\N{dagger}\"`                | "dagger"
  field         | `{a}`                          | "a"
  tripled       | `{{{b}}}`                      | "b"
  attribute     | `{b.r = }`                     | "b r"
  conversion    | `{a!r}`                        | "a"
  comparison    | `{a!=r}`                       | "a r"
  format        | `{a:'>#9b}`                    | "a"
  width         | `{b:{r}.{a:b}f}`               | "b r a"
  brackets      | `{r[b:a] + {1: f}[1]:b}`       | "r b a f"
  call          | `{f(r=lambda b: 1)}`           | "f r b"
  keywords      | `{r if b else None}`           | "r b"
  numbers       | `{0xf + 0b1 + 1.e1}`           | ""
  longer_names  | `{ab + a1 + _a + e1}`          | "ab a1 _a e1"
  plain_strings | `{r'a{b}' + b'}' + '''':a'''}` | ""
  nested        | `{f'a{r!r:{b}}' + e1}`         | "r b e1"
}

pub fn f_string_of(parts: [Part]) -> Text {
  `f"""` + parts.map(piece => piece.source).join("") + `"""`
}

pub fn names_of(parts: [Part]) -> List<Text> {
  parts.flat_map(piece => piece.names.words().map(name => "{name}"))
}
