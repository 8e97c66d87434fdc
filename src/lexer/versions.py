"""Runs tokenize, around the faults and the differences of Python's versions."""
import io
import re
import tokenize
import warnings
from collections.abc import Iterator

from stet import NotPython

from .long_lines import needs_pieces, tokens_by_pieces

# From 3.12 on, tokenize warns of an escape such as \{ in the code that it reads.
warnings.simplefilter("ignore", SyntaxWarning)

LINE_ENDS = {tokenize.NEWLINE, tokenize.NL}
LONE_BACKSLASH = re.compile(r"(?:[ \t]*\f)*([ \t]*)\\\n")  # a form feed starts the indent over
MASKED = re.compile(r"[^\x01-\x7f]")
STRING_STARTS = {n for n, name in tokenize.tok_name.items() if name.endswith("STRING_START")}
STRING_ENDS = {n for n, name in tokenize.tok_name.items() if name.endswith("STRING_END")}


class Reader:
    """Reads one file's tokens, once. tokenize is shown altered lines, so get a token's text from `text_of`."""

    def __init__(self, text: str):
        # The added line end keeps the last line's tokens from depending on what follows it.
        self._lines = io.StringIO(text + "\n", newline=None).readlines()
        self._lines_read = []  # with the columns that tokenize saw, which differ where an indent has moved
        self._ended = 0  # the last line whose end was a token, and so wasn't in a string or joined to the next

    def tokens(self) -> Iterator[tokenize.TokenInfo]:
        """Raises NotPython when it comes to code that tokenize refuses."""
        return with_whole_f_strings(self._raw_tokens())

    def text_of(self, token: tokenize.TokenInfo) -> str:
        lines = self._lines_read
        (first, start), (last, end) = token.start, token.end
        if first == last:
            return lines[first - 1][start:end]
        return "".join([lines[first - 1][start:], *lines[first : last - 1], lines[last - 1][:end]])

    def _raw_tokens(self) -> Iterator[tokenize.TokenInfo]:
        shown = map(masked, self._without_lone_backslashes())
        tokens = tokens_by_pieces(shown) if needs_pieces(self._lines) else tokenize.generate_tokens(shown.__next__)
        try:
            for token in tokens:
                if token.type in LINE_ENDS:
                    self._ended = token.start[0]
                yield token
        except (tokenize.TokenError, SyntaxError, SystemError) as error:
            raise self._refusal(error)

    def _without_lone_backslashes(self) -> Iterator[str]:
        """3.11 starts a statement at a lone backslash, even if only a blank line follows.

        So this gives a blank line in its place, and moves any indent to the next line.
        """
        indent = ""
        for at, line in enumerate(self._lines):
            if indent:
                line = indent + line.lstrip(" \t\f")
            self._lines_read.append(line)
            lone = at == self._ended and LONE_BACKSLASH.fullmatch(line)
            indent = lone[1] if lone else ""
            yield "\n" if lone else line

    def _refusal(self, error: tokenize.TokenError | SyntaxError | SystemError) -> NotPython:
        if isinstance(error, SyntaxError):
            return NotPython(error.lineno or 1, error.msg)
        if isinstance(error, SystemError):  # From 3.12 on, this is how it reports some broken code.
            return NotPython(min(self._ended + 1, len(self._lines)), "tokenize failed here or further on")
        reason, (row, _) = error.args
        return NotPython(min(row, len(self._lines)), reason)


def masked(line: str) -> str:
    """3.11 cuts some names that aren't ASCII, and later versions can crash at a zero byte.

    So this puts a plain letter in place of each such character.
    """
    return MASKED.sub("z", line)


def with_whole_f_strings(tokens: Iterator[tokenize.TokenInfo]) -> Iterator[tokenize.TokenInfo]:
    """Joins the parts that an f-string comes in from 3.12 on."""
    open_strings = []
    for token in tokens:
        if token.type in STRING_STARTS:
            open_strings.append(token.start)
        elif token.type in STRING_ENDS:
            start = open_strings.pop()
            if not open_strings:
                yield token._replace(type=tokenize.STRING, start=start)
        elif not open_strings:
            yield token

    if open_strings:
        raise NotPython(open_strings[0][0], "unclosed string")
