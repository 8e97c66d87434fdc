"""Scans the code in an f-string's braces."""
import re
import tokenize
from collections.abc import Iterator

F_STRING = re.compile(r"""(?i:fr?|rf)['"]""")
TEXT_MARK = re.compile(r"""\\[^{}]|[{}'"]""")  # a backslash can't escape a brace
CHARACTER_NAME = re.compile(r"(?:\{[\w -]*\})?")  # as in \N{EM DASH}
CODE_MARK = re.compile("|".join([
    r"(?P<prefix>(?i:[bf]r?|r[bf]?|u)?)(?P<quote>'{3}|\"{3}|['\"])",
    tokenize.Number,
    r"(?P<identifier>[\w\x80-\U0010ffff]+)",
    r"![rsa]|#.*|[][(){}:]",
]))


def identifiers_in_braces(literal: str) -> Iterator[str]:
    """Finds the names and keywords of the code in an f-string, in one pass that can't fail.

    tokenize 3.11 doesn't look inside one. ast does, but it prints warnings, gives up on a long
    expression, and in 3.11 takes time by the square of the number of braces.
    """
    # What's open, innermost last, each with the prefix and the quote of the string that it's in.
    # A field is the code in a pair of braces, and its format is what follows the colon.
    stack = [("outside", "", "")]
    at = 0
    while True:
        place, prefix, quote = stack[-1]
        is_text = place in ("string", "format")
        found = (TEXT_MARK if is_text else CODE_MARK).search(literal, at)
        if not found:
            return

        mark, at = found[0], found.end()
        if not is_text:
            if found["identifier"]:
                yield mark
            elif found["quote"]:
                stack.append(("string", found["prefix"].lower(), found["quote"]))
            elif mark in ("(", "[", "{"):
                stack.append(("brackets", prefix, quote))
            elif mark in (")", "]", "}") and place != "outside":
                stack.pop()
            elif mark == ":" and place == "field":
                stack[-1] = ("format", prefix, quote)
        elif place == "string" and literal.startswith(quote, found.start()):
            stack.pop()
            at = found.start() + len(quote)
        elif "f" in prefix:
            if mark == "\\N" and "r" not in prefix:
                at = CHARACTER_NAME.match(literal, at).end()
            elif mark == "{" and place == "string" and literal.startswith("{", at):
                at += 1
            elif mark == "{":
                stack.append(("field", prefix, quote))
            elif mark == "}" and place == "format":
                stack.pop()
