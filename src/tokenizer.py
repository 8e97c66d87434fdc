"""The Python side of tokenizer.stet."""
from __future__ import annotations

import io
import keyword
import re
import sys
import tokenize
import unicodedata
import warnings
from collections.abc import Iterable, Iterator

# stet writes this package.
from stet import Kind, Lexeme, NotPython

# From 3.12 on, tokenize warns of an escape such as \{ in the code that it reads.
warnings.simplefilter("ignore", SyntaxWarning)

IGNORED = {tokenize.COMMENT, tokenize.NL, tokenize.ENDMARKER}
LAYOUT = {tokenize.NEWLINE: Kind.newline, tokenize.INDENT: Kind.indent, tokenize.DEDENT: Kind.dedent}
KEYWORDS = dict.fromkeys(keyword.kwlist, Kind.syntax) | dict.fromkeys(["True", "False", "None"], Kind.literal)
BRACKETS = dict.fromkeys("([{", 1) | dict.fromkeys(")]}", -1)
STRING_STARTS = {n for n, name in tokenize.tok_name.items() if name.endswith("STRING_START")}
STRING_ENDS = {n for n, name in tokenize.tok_name.items() if name.endswith("STRING_END")}
BAD_BYTE = re.compile(r"[\udc80-\udcff]")  # as surrogateescape decodes one
LONE_BACKSLASH = re.compile(r"(?:[ \t]*\f)*([ \t]*)\\\n")  # a form feed starts the indent over
MASKED = re.compile(r"[^\x01-\x7f]")
PIECE_CHARS = 1000
# Where a line can be continued on another, whether that's between two tokens or inside a string.
CUT = re.compile("|".join([
    r"(?<=[,;)\]])",
    r"(?<!\\)(?<!\d\.)\b(?=[A-Za-z_])",  # before an identifier, but not in \N or 1.e5
    r"(?<![\\.])(?<![eE][+-])\b(?=\d)",  # before a number, but not in 1.5 or 1e-5
]))
F_STRING = re.compile(r"""(?i:fr?|rf)['"]""")
TEXT_MARK = re.compile(r"""\\[^{}]|[{}'"]""")  # a backslash can't escape a brace
CHARACTER_NAME = re.compile(r"(?:\{[\w -]*\})?")  # as in \N{EM DASH}
CODE_MARK = re.compile("|".join([
    r"(?P<prefix>(?i:[bf]r?|r[bf]?|u)?)(?P<quote>'{3}|\"{3}|['\"])",
    tokenize.Number,
    r"(?P<identifier>[\w\x80-\U0010ffff]+)",
    r"![rsa]|#.*|[][(){}:]",
]))


def read(source: bytes) -> list[Lexeme]:
    # A coding line is a comment, and comments mustn't matter. So it's only consulted when the code
    # itself, apart from its comments, can't be read as UTF-8.
    try:
        return lexemes(source.decode("utf-8-sig", "surrogateescape"))
    except NotPython:
        pass  # It may read well in its own encoding. If not, the next try reports it.

    return lexemes(decode_as_declared(source))


def decode_as_declared(source: bytes) -> str:
    # Unlike Python itself, detect_encoding gives up at a comment that isn't UTF-8.
    lines = (line.decode("utf-8", "replace").encode() for line in source.splitlines(keepends=True))
    try:
        encoding, _ = tokenize.detect_encoding(lines.__next__)
        if b"# coding\n".decode(encoding) != "# coding\n":
            raise LookupError("the coding line itself isn't written in that encoding")
        text = source.decode(encoding, "backslashreplace")
    except (SyntaxError, LookupError, UnicodeError):
        text = source.decode("utf-8-sig", "backslashreplace")

    # A few codecs can produce lone surrogates, which aren't text.
    return text.encode("utf-8", "backslashreplace").decode()


def lexemes(text: str) -> list[Lexeme]:
    # The added line end keeps the last line's tokens from depending on what follows it.
    lines = io.StringIO(text + "\n", newline=None).readlines()
    names = {}
    # This stops at the first fault. After an unclosed string, tokenize reads the rest of the line
    # again from each quote in it.
    found = (lexeme(token, lines, names) for token in whole_tokens(lines) if token.type not in IGNORED)
    try:
        return list(check_brackets(found))
    except tokenize.TokenError as error:
        reason, (row, _) = error.args
        raise NotPython(min(row, len(lines)), reason)
    except SyntaxError as error:
        raise NotPython(error.lineno or 1, error.msg)


def check_brackets(found: Iterator[Lexeme]) -> Iterator[Lexeme]:
    """After a bracket that closes nothing, tokenize gives a token for each blank line or comment."""
    depth = 0
    for each in found:
        depth += BRACKETS.get(each.text, 0)
        if depth < 0:
            raise NotPython(each.row, f"unmatched '{each.text}'")
        yield each


def lexeme(token: tokenize.TokenInfo, lines: list[str], names: dict[str, str]) -> Lexeme:
    """`names` has the file's first spelling of each name, by the form that Python compares."""
    row = token.start[0]
    if token.type in LAYOUT:
        return Lexeme(LAYOUT[token.type], "", row)

    text = text_of(token, lines)
    if token.type == tokenize.NAME and text in KEYWORDS:
        return Lexeme(KEYWORDS[text], text, row)
    if token.type == tokenize.NAME and text.isidentifier():
        return Lexeme(Kind.name_, names.setdefault(normal_form(text), text), row)
    if token.type == tokenize.OP:
        return Lexeme(Kind.syntax, text, row)
    if token.type in (tokenize.NUMBER, tokenize.STRING) and not BAD_BYTE.search(text):
        return Lexeme(Kind.literal, text, row)
    raise NotPython(row, "unexpected character or unclosed string")


def whole_tokens(lines: list[str]) -> Iterator[tokenize.TokenInfo]:
    """Joins the parts that an f-string comes in from Python 3.12 on."""
    open_strings = []
    for token in raw_tokens(lines):
        if token.type in STRING_STARTS:
            open_strings.append(token.start)
        elif token.type in STRING_ENDS:
            start = open_strings.pop()
            if not open_strings:
                yield token._replace(type=tokenize.STRING, start=start)
        elif not open_strings:
            yield token

    if open_strings:
        raise NotPython(open_strings[0][0], "unclosed string")


def raw_tokens(lines: list[str]) -> Iterator[tokenize.TokenInfo]:
    """Runs tokenize, around the faults of its versions. Use `text_of` for a token's text.

    3.11 cuts some names that aren't ASCII, and later ones can crash at a zero byte, so it's shown a
    plain letter for each such character. 3.11 also starts a statement at a lone backslash, even if
    only a blank line follows. So it's shown a blank line, and any indent moves to the next of `lines`.
    """
    ended = 0  # the last line whose end was a token, and so wasn't in a string or joined to the next

    def shown_lines() -> Iterator[str]:
        for at, line in enumerate(lines):
            lone = at == ended and LONE_BACKSLASH.fullmatch(line)
            if lone and lone[1] and at + 1 < len(lines):
                lines[at + 1] = lone[1] + lines[at + 1].lstrip(" \t\f")
            yield "\n" if lone else MASKED.sub("z", line)

    if sys.version_info >= (3, 12) and max(map(len, lines)) > PIECE_CHARS:
        tokens = tokens_by_pieces(shown_lines())
    else:
        tokens = tokenize.generate_tokens(shown_lines().__next__)

    try:
        for token in tokens:
            if token.type in (tokenize.NEWLINE, tokenize.NL):
                ended = token.start[0]
            yield token
    except SystemError:  # From 3.12 on, this is how it reports some broken code.
        raise NotPython(min(ended + 1, len(lines)), "tokenize failed here or further on")


def tokens_by_pieces(lines: Iterator[str]) -> Iterator[tokenize.TokenInfo]:
    """Shows tokenize a long line as short ones that backslashes join, and gives each token its real place.

    3.12.1 reads the whole line again for each token, and 3.13 the rest of it for each f-string.
    """
    origins = []  # the row and the column that each piece starts at
    commented = 0  # the last row with a comment, whose other pieces would be taken for code

    def pieces() -> Iterator[str]:
        for row, line in enumerate(lines, 1):
            start, end = 0, len(line) - len(line.lstrip())  # An indent is never cut.
            while start < len(line) and row != commented:
                cut = CUT.search(line, end + PIECE_CHARS)
                end = cut.start() if cut else len(line)
                origins.append((row, start))
                yield line[start:end] + ("\\\n" if cut else "")
                start = end

        origins.append((row + 1, 0))  # Some tokens and faults come after the last line.

    def place(piece: int, column: int = 0) -> tuple[int, int]:
        row, start = origins[piece - 1]
        return row, start + column

    try:
        for token in tokenize.generate_tokens(pieces().__next__):
            if token.type == tokenize.COMMENT:
                commented, _ = place(*token.start)
            yield token._replace(start=place(*token.start), end=place(*token.end))
    except tokenize.TokenError as error:
        reason, (piece, _) = error.args
        reason = re.sub(r"(?<=line )\d+", lambda number: str(place(int(number[0]))[0]), reason)
        raise tokenize.TokenError(reason, place(piece))
    except SyntaxError as error:
        error.lineno, _ = place(error.lineno or 1)
        raise


def text_of(token: tokenize.TokenInfo, lines: list[str]) -> str:
    (first, start), (last, end) = token.start, token.end
    if first == last:
        return lines[first - 1][start:end]
    return "".join([lines[first - 1][start:], *lines[first : last - 1], lines[last - 1][:end]])


def names_in(texts: list[str]) -> list[list[str]]:
    return [[normal_form(name) for name in identifiers_in(text) if name not in KEYWORDS] for text in texts]


def normal_form(name: str) -> str:
    return unicodedata.normalize("NFKC", name)


def identifiers_in(text: str) -> Iterable[str]:
    if text.isidentifier():
        return [text]
    return identifiers_in_braces(text) if F_STRING.match(text) else []


def identifiers_in_braces(literal: str) -> Iterator[str]:
    """Finds the names and keywords of the code in an f-string, in one pass that can't fail.

    tokenize 3.11 doesn't look inside one. ast does, but it prints warnings, gives up on a long
    expression, and in 3.11 takes time by the square of the number of braces.
    """
    # What's open, innermost last, each with the prefix and the quote of the string that it's in.
    # A field is the code in a pair of braces, and its format is what follows the colon.
    stack = [("outside", "", "")]
    at = 0
    while True:
        place, prefix, quote = stack[-1]
        is_text = place in ("string", "format")
        found = (TEXT_MARK if is_text else CODE_MARK).search(literal, at)
        if not found:
            return

        mark, at = found[0], found.end()
        if not is_text:
            if found["identifier"]:
                yield mark
            elif found["quote"]:
                stack.append(("string", found["prefix"].lower(), found["quote"]))
            elif BRACKETS.get(mark) == 1:
                stack.append(("brackets", prefix, quote))
            elif BRACKETS.get(mark) == -1 and place != "outside":
                stack.pop()
            elif mark == ":" and place == "field":
                stack[-1] = ("format", prefix, quote)
        elif place == "string" and literal.startswith(quote, found.start()):
            stack.pop()
            at = found.start() + len(quote)
        elif "f" in prefix:
            if mark == "\\N" and "r" not in prefix:
                at = CHARACTER_NAME.match(literal, at).end()
            elif mark == "{" and place == "string" and literal.startswith("{", at):
                at += 1
            elif mark == "{":
                stack.append(("field", prefix, quote))
            elif mark == "}" and place == "format":
                stack.pop()
