import ./helpers { code_of }
import ./tokenizer { Tokenizer }

// Takes each file, whole, as a member, and shows each difference as in `2: a b`.
fn differences_of(files: [Str]) -> List<Text> {
  code = code_of(files)
  whole = Family { starts: code.lines.map(line => line.start), size: code.lines[0].end }
  names = Tokenizer.names_in(code.texts)
  find_differences(code.tokens, names, whole, mark_what_varies(code.tokens, names, whole)).map(
    found => "{found.offset}: {found.spellings.map(spelling => code.texts[spelling]).join(" ")}"
  )
}

test "exact copies have no differences" { expect differences_of(["f(a, 1)", "f(a, 1)"]).is_empty() }

test "a renamed name is listed once, where it's first used" {
  expect differences_of(["f(a, a, b)", "f(b, b, a)"]) == ["2: a b", "6: b a"]
}

test "a literal is one parameter only where it varies in the same way" {
  expect differences_of(["1, 1, 1, 1", "2, 3, 1, 2"]) == ["0: 1 2", "2: 1 3"]
}

test "one odd member is enough" {
  expect differences_of(["a < 1", "a < 1", "a < 0"]) == ["2: 1 1 0"]
}
