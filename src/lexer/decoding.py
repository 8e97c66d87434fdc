"""Turns a file's bytes into text."""
import re
import tokenize

BAD_BYTE = re.compile(r"[\udc80-\udcff]")  # as surrogateescape decodes one


def decode_as_utf8(source: bytes) -> str:
    """Each byte that isn't UTF-8 becomes a BAD_BYTE, which does no harm in a comment."""
    return source.decode("utf-8-sig", "surrogateescape")


def decode_as_declared(source: bytes) -> str:
    # Unlike Python itself, detect_encoding gives up at a comment that isn't UTF-8.
    lines = (line.decode("utf-8", "replace").encode() for line in source.splitlines(keepends=True))
    try:
        encoding, _ = tokenize.detect_encoding(lines.__next__)
        if b"# coding\n".decode(encoding) != "# coding\n":
            raise LookupError("the coding line itself isn't written in that encoding")
        text = source.decode(encoding, "backslashreplace")
    except (SyntaxError, LookupError, UnicodeError):
        text = source.decode("utf-8-sig", "backslashreplace")

    # A few codecs can produce lone surrogates, which aren't text.
    return text.encode("utf-8", "backslashreplace").decode()
