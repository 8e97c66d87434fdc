"""Makes the lexemes of a file's text, or refuses it."""
import io
import keyword
import tokenize
import unicodedata
from collections.abc import Iterator

from stet import Kind, Lexeme, NotPython

from .decoding import BAD_BYTE
from .versions import text_of, whole_tokens

IGNORED = {tokenize.COMMENT, tokenize.NL, tokenize.ENDMARKER}
LAYOUT = {tokenize.NEWLINE: Kind.newline, tokenize.INDENT: Kind.indent, tokenize.DEDENT: Kind.dedent}
KEYWORDS = dict.fromkeys(keyword.kwlist, Kind.syntax) | dict.fromkeys(["True", "False", "None"], Kind.literal)
BRACKETS = dict.fromkeys("([{", 1) | dict.fromkeys(")]}", -1)


def lexemes(text: str) -> list[Lexeme]:
    # The added line end keeps the last line's tokens from depending on what follows it.
    lines = io.StringIO(text + "\n", newline=None).readlines()
    names = {}
    # This stops at the first fault. After an unclosed string, tokenize reads the rest of the line
    # again from each quote in it.
    found = (lexeme(token, lines, names) for token in whole_tokens(lines) if token.type not in IGNORED)
    try:
        return list(check_brackets(found))
    except tokenize.TokenError as error:
        reason, (row, _) = error.args
        raise NotPython(min(row, len(lines)), reason)
    except SyntaxError as error:
        raise NotPython(error.lineno or 1, error.msg)


def check_brackets(found: Iterator[Lexeme]) -> Iterator[Lexeme]:
    """After a bracket that closes nothing, tokenize gives a token for each blank line or comment."""
    depth = 0
    for each in found:
        depth += BRACKETS.get(each.text, 0)
        if depth < 0:
            raise NotPython(each.row, f"unmatched '{each.text}'")
        yield each


def lexeme(token: tokenize.TokenInfo, lines: list[str], names: dict[str, str]) -> Lexeme:
    """`names` has the file's first spelling of each name, by the form that Python compares."""
    row = token.start[0]
    if token.type in LAYOUT:
        return Lexeme(LAYOUT[token.type], "", row)

    text = text_of(token, lines)
    if token.type == tokenize.NAME and text in KEYWORDS:
        return Lexeme(KEYWORDS[text], text, row)
    if token.type == tokenize.NAME and text.isidentifier():
        return Lexeme(Kind.name_, names.setdefault(normal_form(text), text), row)
    if token.type == tokenize.OP:
        return Lexeme(Kind.syntax, text, row)
    if token.type in (tokenize.NUMBER, tokenize.STRING) and not BAD_BYTE.search(text):
        return Lexeme(Kind.literal, text, row)
    raise NotPython(row, "unexpected character or unclosed string")


def normal_form(name: str) -> str:
    return unicodedata.normalize("NFKC", name)
