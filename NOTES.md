# Notes

## Open questions
None.

## Rules that must always hold
1. Two passages that are shown as copies don't overlap, only their names and literals differ, and
   each name in one corresponds to exactly one name in the other. Lines that `--at` leaves out count
   toward an overlap, but play no part in the rest of this rule, or in rules 5 and 6.
2. Changing comments or blank lines never changes which passages are called copies, which of them
   are long enough for `--min-lines`, or which places are listed for the same asked lines.
3. No copy is missed, and no family is printed that a larger one contains. `--min-lines` then only
   leaves out the families that have no member of that length. The rest are printed as they are
   without it, apart from their numbers, and in the same order.
4. With `--at`, every line that faces the first asked line, in a copy of any passage that holds the
   asked lines and has the minimum size, is listed exactly once, as `same`.
5. The table shows everything that differs between the copies, and apart from its `unrenamed` rows,
   nothing that doesn't. A family whose members all have the same text says `Nothing varies.`
6. If a family renames a name, no well-formed f-string that uses that name goes without a sign in
   the table. An `unrenamed` row shows its whole name, in every cell.
7. A file that couldn't be searched is never passed over in silence.
8. Two different files never have the same name in the report.

## Other rules

### Reading a file
- A `# coding:` line is ignored if the code can be read as UTF-8. Otherwise it says how to read the
  file, so changing it there can change the result.
- A file with a bracket that closes nothing, or with a name that Python doesn't allow, is skipped as
  one that can't be tokenized. A malformed f-string doesn't stop a file from being searched, so long
  as it can be tokenized.
- A blank line after a backslash is just a blank line between statements. Partway through one it ends
  the statement, as a comment does, so adding one there is a change to the code.

### Names and literals
- Attributes, built-ins, keyword arguments, and the `match` and `case` of a match statement are names
  like any other.
- Spellings that Python takes for one name, such as `ﬁle` and `file`, are one name, even in two
  files. They give no `name` row by themselves, and so no `unrenamed` row.
- Numbers, strings, `True`, `False` and `None` are literals, and any literal matches any other. The
  minus of `-1` is an operator, so `-1` doesn't match `1`.
- A docstring is a literal and not a comment. Rewording one changes no match, but adding one to a
  single copy splits the match there.

### Passages
- A passage's length, for `--min-lines`, counts the lines of the file that hold any part of a token.
  So a line with only a bracket counts, and one with only a backslash doesn't. A line of a string
  counts even if it's empty or looks like a comment.
- Two copies may be indented differently, but their blocks have to agree: each line is as many blocks
  deeper or shallower than its passage's first line as the line that it faces is. With `--at`, a line
  keeps its depth even if the line that opens its block is left out.
- A passage doesn't end with a decorator, a line that opens a `def` or a `class`, or a lone literal
  such as a docstring. Nor does it run into a definition that's less indented than its first line.
  Lines that `--at` leaves out count here too, so a `changed` passage can't end with a `def` line
  that faces the last asked line.

### Families
- A family is contained in a larger one if each of its members lies in a different member of that
  one. So a part that has a further copy is reported too, with all of its copies.
- Code that repeats back to back, such as a table of constants, is reported as single repeats, or as
  several at a time if one is under the minimum. The same repeats aren't reported again shifted, or in
  bigger bundles, unless a bundle's copies don't overlap anywhere, or that's what leads to a copy
  beyond their run, or a run that stops partway through a repeat has room for one more copy of a
  shorter passage. The lines left over at the end of a run aren't listed if they're under the minimum.
- Of two copies that overlap, a family lists only the earlier. But any two copies that don't overlap
  each other are connected: some family has one member that shares lines with the first, and another
  that shares lines with the second.

### The report
- A table has at most four copies, and a larger family's goes on below. A value in a `name` or
  `literal` row is cut to 32 characters, and is marked `(variant N)` if that would make it look like
  a different value.
- A `name` row has each name as its own file first spells it. An `unrenamed` row spells its name as
  the first `name` row with that name does, even if the string has another spelling of it.
- An `unrenamed` row has the line where its string starts. The rows of one string are in the order
  that their names are written.
- The names inside an f-string are those of the code in its braces, including attributes, keyword
  arguments, nested f-strings and the `width` of `{x:{width}}`. Its plain text, `{{x}}`, `\N{DASH}`,
  a plain string or a comment in the braces, `!r` and `:d` hold none. An f-string that's malformed,
  for the Python that built the program, may give rows or not.
- File names that only look alike aren't escaped, such as an `é` that's one character and an `e` with
  a combining accent. A `�` that's really in a name is also printed as it is.

### The value of `--at`
- Its lines follow its last colon, and are plain digits, however many. `./a.py` isn't how a location
  spells `a.py`, so it's a file that wasn't searched.
- A comment or a blank line inside a statement's brackets asks for that statement.
- If it names a file that wasn't searched or a range with no code, everything that was skipped is
  still named. A malformed value, or a second `--at` even with the same value, is refused before
  anything is read.
