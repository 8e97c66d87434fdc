import ./code { Code }
import ./tokenizer { Tokenizer }

pub fn code_of(files: [Str]) -> Code {
  var result = Code.new()
  for source in files { result.add_file(Tokenizer.read(source)) }
  result
}

// Generated programs are built from these, so that they often hold copies, near misses and runs.
pub table Sample | source: Str {
  assign         | "a = b\n"
  assign_back    | "b = a\n"
  assign_self    | "a = a\n"
  call           | "c(a, 1)\n"
  other_call     | "b(c, 'x')\n"
  branch         | "if a:\n  b = c\n"
  long_branch    | "if b:\n  a = c\n  a = b\n"
  function       | "def c(a):\n  'Doc.'\n  a = b\n"
  class_body     | "class a:\n  a = b\n"
  method         | "  def c(a):\n    a = b\n"
  decorated      | "@b\nasync def c(a):\n  a = b\n"
  one_liner      | "def c(a): a = b\n"
  async_block    | "async with a:\n  None\n"
}

// The plain versions that tests compare with try every pair of passages, so programs are kept
// short.
pub type Samples = List<Sample> where it.size <= 24

pub fn source_of(samples: [Sample]) -> Text { samples.map(sample => sample.source).join("") }
