// These tests call the real tokenize module.
import codec
import ./helpers { Part, Samples, f_string_of, names_of, source_of }

// Shows the tokens on one line, as in `name:x = literal:1 newline`.
fn shown(source: [u8]) -> Text {
  tokens = Tokenizer.read(source).map(lexeme => match lexeme.kind {
    :syntax => "{lexeme.text}"
    :name | :literal => "{lexeme.kind.name}:{lexeme.text}"
    :newline | :indent | :dedent => "{lexeme.kind.name}{lexeme.text}"
  })

  tokens.join(" ")
}

test "names, literals and syntax are told apart" {
  expect shown("if x is None:\n\tf(1.5, 'a')\n")
    == "if name:x is literal:None : newline indent name:f ( literal:1.5 , literal:'a' ) newline dedent"
}

test "every form of constant is a literal" {
  text = each("True", "False", "None", "7", "0x1F", "1e3", "2j", "'a'", `b"a"`, "r'''a'''")
  expect shown(text) == "literal:{text} newline"
}

const keywords = """
  and as assert async await break class continue def del elif else except finally for from global
  if import in is lambda nonlocal not or pass raise return try while with yield
  """

test "every other keyword is syntax, and so is an operator" {
  for text in "{keywords} + ** // -> := ... @".words() { expect shown(text) == "{text} newline" }
}

test "built-ins and names that are only sometimes keywords are names" {
  text = each("print", "self", "true", "NONE", "match", "case", "type", "_")
  expect shown(text) == "name:{text} newline"
}

test "an empty file has no tokens" { expect shown(each("", "\n\n", "# note")) == "" }

test "comments, blank lines and line ends leave no trace" {
  source = each(
    "x = [1]",
    "x = [1]  # note",
    "\n  # note\nx = [  # note\n\n  1]\n   \n\x0c\n  # note",
    "\u{feff}# note\r\nx = [1]\r\n",
    "# note\rx = [1]\r",
  )

  expect shown(source) == "name:x = [ literal:1 ] newline"
}

test "nor do they after a line that has nothing but a backslash" {
  expect shown("a\n\\\n{each("", "\n", "# note\n")}b") == "name:a newline name:b newline"
}

// Every kind of line that Python passes over between two statements.
table Gap        | source: Str {
  blank          | "\n"
  spaces         | "   \n"
  form_feed      | "\x0c\n"
  comment        | "# note \\\n"
  deep_comment   | "\t\t# note\r"
  joined_to_next | "\\\n"
  joined_blank   | " \\\r\n\\\n\n"
  joined_comment | "       \\\n# note\n"
}

test "nothing that Python passes over between statements leaves a trace" (
  samples: Samples,
  gaps: List<List<Gap>>,
) {
  var spaced = ""
  for at, line in source_of(samples).lines() {
    if gaps.get(at) is some(above) { spaced.add(above.map(gap => gap.source).join("")) }
    spaced.add("{line}\n")
  }

  expect shown(spaced) == shown(source_of(samples))
}

test "a lone backslash still gives the next line its indent, and is kept in a statement" {
  expect shown("if a:\n  b\n  \\\n{each("", "\\\n", "    ")}c") == shown("if a:\n  b\n  c")
  expect shown("a = \\\n\\\n{each("1", " \\\n1")}") == shown("a = 1")
  string = each("'''a\n\\\n'''", "'a\\\n \\\nb'", "f'''\n\\\n'''")
  expect shown("a\n{string}") == "name:a newline literal:{string} newline"
}

test "a token knows the line that it starts on" {
  expect Tokenizer.read("# note\nx = '''a\n# b'''").map(lexeme => lexeme.row) == [2, 2, 2, 3]
}

test "an f-string is one literal" {
  expect shown(`f"é{a:{b}}" + c`) == `literal:f"é{a:{b}}" + name:c newline`
}

// From Python 3.12 on, a line is tokenized in pieces of about 1,000 characters. The blanks move
// the first piece's end through all of the code after them.
test "a long line is read as a short one is, wherever it's cut" {
  code = each(
    "1.5, 1.e5, .5, 1e-5, 1_0.0E+1j, 0xe+1, a.b, a1.e, ..., a**b, c->d",
    `rb'a, \'b\', \\', '', """c, ""d""", f'{a!r:>{b},} {{c}}, \N{EM DASH}'`,
    "é, 名,  # it's a, (b\n  c,",
    "'''a,\n# b, c''', 'd,\\\ne',",
  )

  short = Tokenizer.read("if a:\n  [{code}\n]; b,\nc")
  for blanks in 990 - code.size..1010 {
    expect Tokenizer.read("if a:\n  [{" ".repeat(blanks)}{code}\n]; b,\nc") == short
  }
}

test "nor does a long indent, or a long comment at any depth, change anything" {
  (indent, note) = (" ".repeat(3000), "# it's (a, ".repeat(300))
  expect Tokenizer.read("if a:\n{indent}b {note}\n{note}\n{indent}[c, {note}\nd]")
    == Tokenizer.read("if a:\n b\n\n [c,\nd]")
}

fn refusal_of(source: Str) -> NotPython? {
  _ = Tokenizer.read(source) catch NotPython(error) { return error }
  none
}

test "a fault on or after a long line is reported as with a short one" {
  fault = each("'open", ")", "\n'''open\n", "\nf(", "\nif a:\n    b\n  c", "\n\n€")
  short = refusal_of("a, {fault}")
  expect short is not none and refusal_of("{"a, ".repeat(2000)}{fault}") == short
}

test "a name with combining marks is one name" { expect shown("नाम1") == "name:नाम1 newline" }

test "so is one that has a digit after a mark" {
  expect shown("ชื่อที่1.upper") == "name:ชื่อที่1 . name:upper newline"
  expect shown("संख्या१") == "name:संख्या१ newline"
}

test "a name keeps its first spelling, but a keyword or a string isn't taken for it" {
  (first, later) = each(("\u{b5}", "\u{3bc}"), ("e\u{301}", "\u{e9}"), ("ﬁle", "file"))
  expect shown("{first} {later} '{later}'") == "name:{first} name:{first} literal:'{later}' newline"
  expect shown("ｉｆ if") == "name:ｉｆ if newline"
}

// Each kind of character that Python lets a name start with, and each that it may only go on with.
const name_starts = "a_ejéक名℘𠮷"
const name_parts = "01१\u{301}\u{93e}·‿"

fn pick(chars: Str, number: u8) -> Char { chars.char_list()[Int(number) % chars.char_count()] }

test "any name that Python allows is read as a plain one is, wherever it stands" (
  first: u8,
  rest: List<u8>,
) {
  var name = "{pick(name_starts, first)}"
  for number in rest { name.push_char(pick(name_starts + name_parts, number)) }
  source = "if N.N+1:\n  N(N-2, 'N', N)[N.e1]  # N\nN = '''N\nN''' + N"
  expect shown(source.replace("N", name)) == shown(source).replace("N", name)
}

test "no comment changes how UTF-8 code is read" {
  comment = each("coding: ascii", "coding: latin-1", "coding: runes")
  expect shown("# {comment}\né = 'ü'") == "name:é = literal:'ü' newline"
  expect shown(concat(["# {comment} ", [0xff], "\né = 'ü'"])) == "name:é = literal:'ü' newline"
}

test "nor does one where the code holds a real replacement character" {
  expect shown(concat(["# coding: latin-1\né = '\u{fffd}'  # ", [0xff]]))
    == "name:é = literal:'\u{fffd}' newline"
}

test "other code is read as its coding line says" {
  expect shown(concat(["# coding: latin-1\ncaf", [0xe9]])) == "name:café newline"
}

test "an accent in a comment doesn't hide the coding line" {
  expect shown(concat(["# Jos", [0xe9], "\n# coding: latin-1\ncaf", [0xe9]])) == "name:café newline"
}

test "nor is it ignored where the encoding only uses ASCII's bytes" {
  expect shown("# coding: iso-2022-jp\n\"\x1b$B$\"\x1b(B\"") == `literal:"あ" newline`
}

// A letter, and its bytes in each family of encodings. Some look like a quote or a backslash.
table Encoding | label: Str    | letter: Str | hex: Str {
  utf8         | "utf-8"       | "é"         | "c3a9"
  western      | "latin-1"     | "é"         | "e9"
  cyrillic     | "cp1251"      | "я"         | "ff"
  chinese      | "gbk"         | "中"        | "d6d0"
  shifted      | "shift_jis"   | "表"        | "955c"
  escaped      | "iso-2022-jp" | "あ"        | "1b244224221b2842"
}

test "code reads the same in any encoding, whatever its comments say and however its lines end" {
  encoding = each(Encoding.all)
  header = each("# C", "# C N", "\n# C", "# N\n# C", "#!/N\n  # -*- C -*- N", "# C\n# N\n")
  code = "N = \"N\""
  source = "{header.replace("C", "coding: {encoding.label}")}\n{code}{each("", "  # N")}\n".replace(
    "\n",
    each("\n", "\r\n", "\r"),
  )

  letter = codec.from_hex(encoding.hex) else panic("the table has hex")
  expect shown(source.bytes.replace("N", letter)) == shown(code.replace("N", encoding.letter))
}

test "a string's undecodable bytes are spelled out" {
  header = each("", "# coding: runes\n", "# coding: hex\n")
  expect shown(concat([header, "'", [0xe9], "'"])) == `literal:'\xe9' newline`
}

test "so is half of a surrogate pair, which some encodings can write" {
  expect shown(concat(["# coding: utf-7\n'+2AA-", [0xe9], "'"])) == `literal:'\ud800\xe9' newline`
}

test "text that can't be tokenized is refused" {
  expect shown("x = 1\ny = 'open\n") fails NotPython { row: 2, .. }
  expect shown("x = 1\ny = {each("€", "a²", "a\u{a0}b", "१")}\n") fails NotPython { row: 2, .. }
  expect shown("if x:\n    a\n  b\n") fails NotPython { row: 3, .. }
  expect shown(each("f(", "'''open", "x = \0")) fails NotPython { .. }
}

test "a zero byte is refused in code, and passed over in a comment" {
  expect shown("if a:\n  b\n\0") fails NotPython { row: 3, .. }
  expect shown("if a:\n  b\n# \0") == shown("if a:\n  b")
}

test "an f-string that's never closed is refused" {
  source = each("if a:\n  f'''\{)\nb\n", " f'''\{)\n# note: 0")
  expect shown(source) fails NotPython { .. }
}

fn expect_read_to_end_or_refused(source: [u8]) {
  lexemes = Tokenizer.read(concat([source, "\nlast\n"])) catch NotPython(error) {
    expect error.row >= 1 and not error.reason.is_empty()
    return
  }

  expect lexemes.any(lexeme => lexeme.text == "last")
}

test "damaged code is read to its end or refused, and never ends the search" (
  samples: Samples,
  damage: List<(u8, u8)>,
) {
  var source = copy source_of(samples).bytes
  for (at, byte) in damage { source.insert(Int(at) % (source.size + 1), byte) }
  expect_read_to_end_or_refused(source)
}

test "so is any short jumble of things that open and close" {
  pieces = ["f'\{", "f'''\{", "'", "'''", "\}", "(", ")", "]", ":", "\\", "#", "\n", "\n "]
  for number in 0..pieces.size.pow(3) {
    jumble = List.filled_by(3, place => pieces[number / pieces.size.pow(place) % pieces.size])
    expect_read_to_end_or_refused("if a:\n  {jumble.join("")}")
  }
}

test "a coding line can't turn broken code into something else" {
  header = "# coding: {each("utf-16", "utf-16-be", "utf-32", "cp037", "latin-1")}"
  expect shown("{header}\nx = 'open{each("", " ")}\n") fails NotPython { row: 2, .. }
}

test "a bracket that closes nothing is refused, even if a later one evens the count" {
  (close, open) = each((")", "("), ("]", "["), ("}", "\{"))
  gap = each("", "\n", "# note\n")
  expect shown("f(x)\n{close}\na = 1\n{gap}f(a)\n{open}\n") fails NotPython { row: 2, .. }
}

fn names_shown(text: Str) -> Text { Tokenizer.names_in([text])[0].join(" ") }

test "a name has itself, in its normal form, and only an f-string has others" {
  expect names_shown("ﬁle") == "file" and names_shown("ｉｆ") == "if"
  expect names_shown(each("", "if", "None", "+", "1e5", `'{a}'`, `rb'{a}'`, `'f"{a}"'`)) == ""
  (prefix, quote) = (each("f", "F", "rf", "fR", "Rf"), each("'", `"`, "'''", `"""`))
  expect names_shown("{prefix}{quote}a\{ﬁle.ชื่อที่1}{quote}") == "file ชื่อที่1"
}

test "an f-string has the names of its parts, in order" (parts: List<Part>) {
  expect Tokenizer.names_in([f_string_of(parts)]) == [names_of(parts)]
}

test names_shown {
  `rf'\N{a}\{b}'`          => "a b"
  `f'{a:{{b}}}{{c}}'`      => "a b"
  `f'{a:\N{EM DASH}>{b}}'` => "a b"
  `f'{1if"{a}"else b}'`    => "b"
  "f'''a\n\{b +\n c}'''"   => "b c"
}

test "quotes, backslashes and comments in braces are read as Python 3.12 does" {
  expect names_shown(`f"{a["b\"}"] + f"c{d}"}e"`) == "a d"
  expect names_shown("f'''\{a  # b's }\n + c}'''") == "a c"
}

test "no nesting is too deep" {
  expect names_shown("f'\{{"(".repeat(50_000)}a{")".repeat(50_000)}}b\{c}'") == "a c"
}

test "damage to an f-string never ends the search, or hides the names before it" (
  damage: List<u8>,
) {
  var literal = `f'{a}`
  for number in damage {
    literal.push_char(pick("\{\{}}()[]'\"\\:!#fN1 \n\0€", number))
  }

  expect Tokenizer.names_in(["{literal}'"])[0].first() == "a"
}
