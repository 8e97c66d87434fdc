"""Keeps tokenize quick on a long line, from Python 3.12 on."""
import re
import sys
import tokenize
from collections.abc import Iterator

PIECE_CHARS = 1000
# Where a line can be continued on another, whether that's between two tokens or inside a string.
CUT = re.compile("|".join([
    r"(?<=[,;)\]])",
    r"(?<!\\)(?<!\d\.)\b(?=[A-Za-z_])",  # before an identifier, but not in \N or 1.e5
    r"(?<![\\.])(?<![eE][+-])\b(?=\d)",  # before a number, but not in 1.5 or 1e-5
]))


def needs_pieces(lines: list[str]) -> bool:
    return sys.version_info >= (3, 12) and max(map(len, lines)) > PIECE_CHARS


def tokens_by_pieces(lines: Iterator[str]) -> Iterator[tokenize.TokenInfo]:
    """Shows tokenize a long line as short ones that backslashes join, and gives each token its real place.

    3.12.1 reads the whole line again for each token, and 3.13 the rest of it for each f-string.
    """
    origins = []  # the row and the column that each piece starts at
    commented = 0  # the last row with a comment, whose other pieces would be taken for code

    def pieces() -> Iterator[str]:
        for row, line in enumerate(lines, 1):
            start, end = 0, len(line) - len(line.lstrip())  # An indent is never cut.
            while start < len(line) and row != commented:
                cut = CUT.search(line, end + PIECE_CHARS)
                end = cut.start() if cut else len(line)
                origins.append((row, start))
                yield line[start:end] + ("\\\n" if cut else "")
                start = end

        origins.append((row + 1, 0))  # Some tokens and faults come after the last line.

    def place(piece: int, column: int = 0) -> tuple[int, int]:
        row, start = origins[piece - 1]
        return row, start + column

    try:
        for token in tokenize.generate_tokens(pieces().__next__):
            if token.type == tokenize.COMMENT:
                commented, _ = place(*token.start)
            yield token._replace(start=place(*token.start), end=place(*token.end))
    except tokenize.TokenError as error:
        reason, (piece, _) = error.args
        reason = re.sub(r"(?<=line )\d+", lambda number: str(place(int(number[0]))[0]), reason)
        raise tokenize.TokenError(reason, place(piece))
    except SyntaxError as error:
        error.lineno, _ = place(error.lineno or 1)
        raise
