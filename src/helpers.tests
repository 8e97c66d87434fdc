import ./code { Code }
import ./tokenizer { Tokenizer }

pub fn code_of(files: [Str]) -> Code {
  var result = Code.new()
  for source in files { result.add_file(Tokenizer.read(source)) }
  result
}
