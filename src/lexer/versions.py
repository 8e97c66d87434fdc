"""Runs tokenize, around the faults and the differences of Python's versions."""
import re
import sys
import tokenize
import warnings
from collections.abc import Iterator

from stet import NotPython

from .long_lines import PIECE_CHARS, tokens_by_pieces

# From 3.12 on, tokenize warns of an escape such as \{ in the code that it reads.
warnings.simplefilter("ignore", SyntaxWarning)

STRING_STARTS = {n for n, name in tokenize.tok_name.items() if name.endswith("STRING_START")}
STRING_ENDS = {n for n, name in tokenize.tok_name.items() if name.endswith("STRING_END")}
LONE_BACKSLASH = re.compile(r"(?:[ \t]*\f)*([ \t]*)\\\n")  # a form feed starts the indent over
MASKED = re.compile(r"[^\x01-\x7f]")


def whole_tokens(lines: list[str]) -> Iterator[tokenize.TokenInfo]:
    """Joins the parts that an f-string comes in from Python 3.12 on."""
    open_strings = []
    for token in raw_tokens(lines):
        if token.type in STRING_STARTS:
            open_strings.append(token.start)
        elif token.type in STRING_ENDS:
            start = open_strings.pop()
            if not open_strings:
                yield token._replace(type=tokenize.STRING, start=start)
        elif not open_strings:
            yield token

    if open_strings:
        raise NotPython(open_strings[0][0], "unclosed string")


def raw_tokens(lines: list[str]) -> Iterator[tokenize.TokenInfo]:
    """Runs tokenize, around the faults of its versions. Use `text_of` for a token's text.

    3.11 cuts some names that aren't ASCII, and later ones can crash at a zero byte, so it's shown a
    plain letter for each such character. 3.11 also starts a statement at a lone backslash, even if
    only a blank line follows. So it's shown a blank line, and any indent moves to the next of `lines`.
    """
    ended = 0  # the last line whose end was a token, and so wasn't in a string or joined to the next

    def shown_lines() -> Iterator[str]:
        for at, line in enumerate(lines):
            lone = at == ended and LONE_BACKSLASH.fullmatch(line)
            if lone and lone[1] and at + 1 < len(lines):
                lines[at + 1] = lone[1] + lines[at + 1].lstrip(" \t\f")
            yield "\n" if lone else MASKED.sub("z", line)

    if sys.version_info >= (3, 12) and max(map(len, lines)) > PIECE_CHARS:
        tokens = tokens_by_pieces(shown_lines())
    else:
        tokens = tokenize.generate_tokens(shown_lines().__next__)

    try:
        for token in tokens:
            if token.type in (tokenize.NEWLINE, tokenize.NL):
                ended = token.start[0]
            yield token
    except SystemError:  # From 3.12 on, this is how it reports some broken code.
        raise NotPython(min(ended + 1, len(lines)), "tokenize failed here or further on")


def text_of(token: tokenize.TokenInfo, lines: list[str]) -> str:
    (first, start), (last, end) = token.start, token.end
    if first == last:
        return lines[first - 1][start:end]
    return "".join([lines[first - 1][start:], *lines[first : last - 1], lines[last - 1][:end]])
