"""Makes the lexemes of a file's text, or refuses it."""
import keyword
import tokenize
import unicodedata
from collections.abc import Iterator

from stet import Kind, Lexeme, NotPython

from .decoding import BAD_BYTE
from .versions import Reader

IGNORED = {tokenize.COMMENT, tokenize.NL, tokenize.ENDMARKER}
LAYOUT = {tokenize.NEWLINE: Kind.newline, tokenize.INDENT: Kind.indent, tokenize.DEDENT: Kind.dedent}
KEYWORDS = dict.fromkeys(keyword.kwlist, Kind.syntax) | dict.fromkeys(["True", "False", "None"], Kind.literal)
BRACKETS = dict.fromkeys("([{", 1) | dict.fromkeys(")]}", -1)


def lexemes(text: str) -> list[Lexeme]:
    reader = Reader(text)
    first_spellings = {}
    # This stops at the first fault. After an unclosed string, tokenize reads the rest of the line
    # again from each quote in it.
    found = (lexeme(token, reader, first_spellings) for token in reader.tokens() if token.type not in IGNORED)
    return list(check_brackets(found))


def check_brackets(found: Iterator[Lexeme]) -> Iterator[Lexeme]:
    """After a bracket that closes nothing, tokenize gives a token for each blank line or comment."""
    depth = 0
    for each in found:
        depth += BRACKETS.get(each.text, 0)
        if depth < 0:
            raise NotPython(each.row, f"unmatched '{each.text}'")
        yield each


def lexeme(token: tokenize.TokenInfo, reader: Reader, first_spellings: dict[str, str]) -> Lexeme:
    """Every use of a name gets the file's first spelling of it, which `first_spellings` has by normal form.

    The search compares the texts within a passage, so it would take two spellings for two names. The
    normal form itself won't do as the text, since the report has to show what the file says.
    """
    row = token.start[0]
    if token.type in LAYOUT:
        return Lexeme(LAYOUT[token.type], "", row)

    text = reader.text_of(token)
    if token.type == tokenize.NAME and text in KEYWORDS:
        return Lexeme(KEYWORDS[text], text, row)
    if token.type == tokenize.NAME and text.isidentifier():
        return Lexeme(Kind.name_, first_spellings.setdefault(normal_form(text), text), row)
    if token.type == tokenize.OP:
        return Lexeme(Kind.syntax, text, row)
    if token.type in (tokenize.NUMBER, tokenize.STRING) and not BAD_BYTE.search(text):
        return Lexeme(Kind.literal, text, row)
    raise NotPython(row, "unexpected character or unclosed string")


def normal_form(name: str) -> str:
    """Python takes two spellings for one name if they have the same normal form."""
    return unicodedata.normalize("NFKC", name)
