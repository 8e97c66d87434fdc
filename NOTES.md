# Notes

## Open questions
None.

## Rules that must always hold
1. Within a match, each name corresponds to exactly one name in the other copy, and only names and
   literals differ.
2. A passage is never matched with text that overlaps it.
3. Changing comments or blank lines never changes which passages are called copies. So they don't
   count toward `--min-lines`, even inside a statement's brackets.
4. No copy is missed, unless its family has no member of `--min-lines` lines or more. No family is
   printed that a larger one already contains, even if that one is left out as too short.
5. The table shows everything that differs between the copies, and apart from its `unrenamed` rows,
   nothing that doesn't. A family whose members all have the same text says `Nothing varies.`
6. A file that couldn't be searched is never passed over in silence.
7. If a family renames a name, no well-formed f-string that uses that name goes without a sign in
   the table.
8. Two different files never have the same name in the report.
9. With `--at`, every line that faces the first asked line, in a copy of any passage that holds the
   asked lines and has the minimum size, is listed exactly once, as `same`.
10. In every entry of `--at`, the two passages don't overlap, and each name in the compared lines
    corresponds to exactly one name in the other copy. Rules 1, 5 and 7 are about those lines only.
11. Changing comments or blank lines never changes which places are listed for the same asked lines.
12. With any `--min-lines`, each family that's printed is, apart from its number, exactly one that's
    printed without the option, and they come in the same order. Without it, none is left out for
    its length.
13. Every `unrenamed` row shows its whole name, in every cell.

## Other rules
- A passage is whole logical lines, so a long expression that was pasted into two different kinds of
  statement isn't found.
- A passage's size counts its names, literals, keywords and operators.
- Its length, for `--min-lines`, counts the lines of the file that hold any part of one of those. So
  a line with only a bracket counts, and one with only a backslash doesn't. Every line of a string,
  a docstring or an f-string counts, even if it's empty or looks like a comment.
- Spellings that Python takes for one name, such as `ﬁle` and `file`, are one name, even in two
  files. They give no `name` row by themselves, and so no `unrenamed` row. Where some member has
  another name, each cell has its name as its own file first spells it.
- Attributes, built-ins, keyword arguments, and the `match` and `case` of a match statement are names
  like any other.
- Numbers, strings, `True`, `False` and `None` are literals, and any literal matches any other. The
  minus of `-1` is an operator, so `-1` doesn't match `1`.
- A docstring is a literal and not a comment. Rewording one changes no match, but adding one to a
  single copy splits the match there.
- Tables of constants are copies of each other, and are reported, even if they swamp the rest.
- A symbolic link is passed over with no message, even if it leads to code outside the folder.
- A blank line after a backslash is just a blank line between statements. Partway through one it ends
  the statement, as a comment does, so adding one there is a change to the code.
- A `# coding:` line is ignored if the code can be read as UTF-8. Otherwise it says how to read the
  file, so changing it there can change the result.
- A file with a bracket that closes nothing, or with a name that Python doesn't allow, is skipped as
  one that can't be tokenized.
- The blocks within two copies have to agree, but the copies may be indented differently.
- A passage doesn't end with a decorator, a line that opens a `def` or a `class`, or a lone literal
  such as a docstring. Nor does it run into a definition that's less indented than its first line.
- A family is contained in a larger one if each of its members lies in a different member of that
  one. So a part that has a further copy is reported too, with all of its copies.
- Code that repeats back to back is reported as single repeats, or as several at a time if one is
  under the minimum. The same repeats aren't reported again shifted, or in bigger bundles, unless a
  bundle's copies don't overlap anywhere, or that's what leads to a copy beyond their run, or a run
  that stops partway through a repeat has room for one more copy of a shorter passage. The lines
  left over at the end of a run aren't listed if they're under the minimum.
- Of two copies that overlap, a family lists only the earlier. But any two copies that don't overlap
  each other are connected: some family has one member that shares lines with the first, and another
  that shares lines with the second.
- The table has one row for each distinct way of varying, at its first use. Local variables are
  listed too, and literals are compared as they're spelled, so `'a'` differs from `"a"`.
- An f-string is one literal, so the names inside it play no part in matching.
- A name gets an `unrenamed` row if it's inside an f-string that's spelled the same in every member,
  and is also any member's value in a `name` row. It gets one in a family, at the line where the
  first such string starts. Rows are in the order of the code, even within one string. An f-string
  that varies has only its `literal` row.
- An `unrenamed` row spells its name as the first `name` row with that name does, in every cell, even
  if the string has another spelling of it.
- The names inside an f-string are those of the code in its braces, including attributes, keyword
  arguments, nested f-strings and the `width` of `{x:{width}}`. Its plain text, `{{x}}`, `\N{DASH}`,
  a plain string or a comment in the braces, `!r` and `:d` hold none. A malformed f-string may give
  rows or not, and its file is searched so long as it can be tokenized.
- The Python that built the program says whether an f-string is well-formed. 3.11 cuts
  `f"{row["id"]} {total}"`, which reuses its own quotes, into two strings and a name, so its `total`
  gets no `unrenamed` row. A build with 3.12 or later gives the row.
- File names that only look alike aren't escaped, such as an `é` that's one character and an `e` with
  a combining accent. A `�` that's really in a name is also printed as it is.
- A table has at most four copies, and a larger family's goes on below. A value in a `name` or
  `literal` row is cut to 32 characters, and is marked `(variant N)` if that would make it look like
  a different value.
- The lines of `--at` follow its last colon, and are plain digits, however many. `./a.py` isn't how
  a location spells `a.py`, so it's a file that wasn't searched.
- A comment or a blank line inside a statement's brackets asks `--at` for that statement.
- If `--at` names a file that wasn't searched or a range with no code, everything that was skipped
  is still named. A malformed value, or a second `--at` even with the same value, is refused before
  anything is read.
- The blocks of a place's two passages agree if each line is as many blocks deeper or shallower than
  its passage's first line as the line that it faces is.
- A line that's compared keeps its depth, even if the line that opens its block is left out. So once
  a fix has wrapped old lines in a new `if` or `try`, an unfixed copy isn't listed as `missing`.
- Lines that are left out still count for where a passage may run and end, and for whether two
  overlap. So a `changed` passage can't end with a `def` line that faces the last asked line.
