import ./family { Family }
import ./helpers { code_of }
import ./main { report_on }
import ./tokenizer { Tokenizer }

with main

// Takes each file, whole, as a member, and shows each difference as in `2: a b`.
fn differences_of(files: [Str]) -> List<Text> {
  code = code_of(files)
  whole = Family { starts: code.lines.map(line => line.start), size: code.lines[0].end }
  names_in = Tokenizer.names_in(code.texts)
  find_differences(Comparison.new(whole, code.tokens, names_in)).map(
    found => "{found.offset}: {found.spellings.map(spelling => code.texts[spelling]).join(" ")}"
  )
}

test "exact copies have no differences" { expect differences_of(["f(a, 1)", "f(a, 1)"]).is_empty() }

test "a renamed name is listed once, where it's first used" {
  expect differences_of(["f(a, a, b)", "f(b, b, a)"]) == ["2: a b", "6: b a"]
}

test "a literal is one parameter only where it varies in the same way" {
  expect differences_of(["1, 1, 1, 1", "2, 3, 1, 2"]) == ["0: 1 2", "2: 1 3"]
}

test "one odd member is enough" {
  expect differences_of(["a < 1", "a < 1", "a < 0"]) == ["2: 1 1 0"]
}

test "nothing varies between the same text, though one file spelled a name otherwise before it" {
  a = """
    import \u{b5}
    \u{3bc} = f(1)
    print(f"\{\u{3bc}}")
    """

  b = """
    \u{3bc} = f(1)
    print(f"\{\u{3bc}}")
    """

  expect report_on([a, b], 5) == """
    Family 1: 2 copies of 10 tokens
      #1  a.py:2-3
      #2  b.py:1-2

      Nothing varies.

    1 family of copies in 2 files.

    """
}

test "a name's spellings are only shown where some member has another name" {
  a = """
    \u{b5} = load(file)
    print(f"\{file} \{\u{3bc}}")
    """

  b = """
    \u{3bc} = load(\u{fb01}le)
    print(f"\{file} \{\u{3bc}}")
    """

  c = """
    mean = load(file)
    print(f"\{file} \{\u{3bc}}")
    """

  expect report_on([a, b, c], 10) == """
    Family 1: 3 copies of 10 tokens
      #1  a.py:1-2
      #2  b.py:1-2
      #3  c.py:1-2

      line in #1  kind       #1  #2  #3
      1           name       \u{b5}   \u{3bc}   mean
      2           unrenamed  \u{b5}   \u{b5}   \u{b5}

    1 family of copies in 3 files.

    """
}

// Ways to write two names. `normal` is the form by which Python compares them.
table Spelling | written: Str | normal: Str {
  micro        | "\u{b5}"     | "\u{3bc}"
  mu           | "\u{3bc}"    | "\u{3bc}"
  bold_mu      | "\u{1d6cd}"  | "\u{3bc}"
  ligature     | "ﬁle"        | "file"
  letters      | "file"       | "file"
}

// How a file spells a name before its copy, and then in each of the copy's two statements.
type Spellings = List<(Spelling, Spelling, Spelling)> where 2 <= it.size <= 4

fn reports_with(spellings: Spellings, spell: fn(Spelling) -> Text) -> Text {
  sources = spellings.map(
    ((earlier, first, second)) => "import {spell(earlier)}\n"
      + "{spell(first)} = 1\nprint({spell(second)}, f'\{\u{3bc}} \{file}')"
  )

  files = sources.map(source => source[..])
  (report_on(files, 3) + report_on(files, 3, "--at a.py:2")).words().list().join(" ")
}

test "how names are spelled changes no row, but only how its cells are" (spellings: Spellings) {
  var printed = reports_with(spellings, spelling => spelling.written)
  for spelling in Spelling.all { printed = printed.replace(spelling.written, spelling.normal) }
  expect printed == reports_with(spellings, spelling => spelling.normal)
}

test "but a literal varies if it's spelled another way" {
  literal = each("'N'", `f'{N}'`)
  (ours, theirs) = (literal.replace("N", "\u{b5}"), literal.replace("N", "\u{3bc}"))
  expect report_on(["g({ours})\ng({theirs})"], 4).contains("literal  {ours}  {theirs}\n")
}
