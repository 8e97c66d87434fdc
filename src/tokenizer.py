"""The Python side of tokenizer.stet. Each of its jobs has a module in lexer/."""
from collections.abc import Iterable

# stet writes this package.
from stet import Lexeme, NotPython

from lexer.decoding import decode_as_declared, decode_as_utf8
from lexer.f_strings import F_STRING, identifiers_in_braces
from lexer.lexemes import KEYWORDS, lexemes, normal_form


def read(source: bytes) -> list[Lexeme]:
    # A coding line is a comment, and comments mustn't matter. So it's only consulted when the code
    # itself, apart from its comments, can't be read as UTF-8.
    try:
        return lexemes(decode_as_utf8(source))
    except NotPython:
        pass  # It may read well in its own encoding. If not, the next try reports it.

    return lexemes(decode_as_declared(source))


def names_in(texts: list[str]) -> list[list[str]]:
    # `lexeme` has only made a name's spellings agree within one file, and outside its f-strings. A
    # table compares names across files and with those in f-strings, so it needs their normal forms.
    return [[normal_form(name) for name in identifiers_in(text) if name not in KEYWORDS] for text in texts]


def identifiers_in(text: str) -> Iterable[str]:
    if text.isidentifier():
        return [text]
    return identifiers_in_braces(text) if F_STRING.match(text) else []
