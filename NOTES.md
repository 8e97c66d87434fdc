# Notes

## Open questions
- **Is a passage any run of tokens, or whole lines?** The spec doesn't say. Here it's whole logical
  lines, since those can be moved to a helper. So a long expression that was pasted into two
  different kinds of statement isn't found.
- **Is an attribute the same name as a variable that's spelled like it?** Here it is, and so are
  built-ins, keyword arguments, and the `match` and `case` of a match statement. So if a copy turns
  `self.name = name` into `self.name = title`, `name` has two partners, and that copy isn't found.
- **Should tables of constants be left out?** By the spec's rules they're copies of each other, so
  they're reported, and can swamp the rest: 120 tables of different lengths (86 KB) can print 10 MB.
- **What about links?** A symbolic link is passed over with no message, even if it leads to code
  outside the folder. Two hard links to one file are two files, and so are copies of each other.
- **How short can a copy be?** The spec gives no size. It's 50 tokens, unless `--min-tokens` says
  otherwise.
- **Is a docstring a comment?** Here it's a literal, as it is to tokenize. Rewording one changes no
  match, but adding one to a single copy splits the match there.
- **Is a blank line after a backslash just a blank line?** Only between statements. Partway through
  one it ends the statement, as a comment does, so adding one there is a change to the code.
- **Is a `# coding:` line a comment?** It's ignored if the code can be read as UTF-8. Otherwise it
  says how to read the file, so changing it there can change the result. The price is that code in
  another encoding which passes for UTF-8 is shown wrongly, as GBK's `'谢谢'` is shown as `'лл'`.
  Always obeying the line would mend that, and would let a comment change the copies in any file.
- **May repeats be reported twice, so that no copy is missed?** Here they may. They're reported again
  shifted if that's what leads to a copy beyond their run, or if a run that stops partway through a
  repeat has room for one more copy of a shorter passage.

## Rules that must always hold
1. Within a match, each name corresponds to exactly one name in the other copy, and only names and
   literals differ.
2. A passage is never matched with text that overlaps it.
3. Changing comments or blank lines never changes which passages are called copies.
4. No copy is missed, and no family is printed that a larger one already contains.
5. The table shows everything that differs between the copies, and apart from its `unrenamed` rows,
   nothing that doesn't.
6. A file that couldn't be searched is never passed over in silence.
7. If a family renames a name, no well-formed f-string that uses that name goes without a sign in
   the table.
8. Two different files never have the same name in the report.

## Other rules
- A passage's size counts its names, literals, keywords and operators.
- Spellings that Python takes for one name, such as `ﬁle` and `file`, are one name. It's shown as
  its file first spells it.
- Numbers, strings, `True`, `False` and `None` are literals, and any literal matches any other. The
  minus of `-1` is an operator, so `-1` doesn't match `1`.
- A file with a bracket that closes nothing, or with a name that Python doesn't allow, is skipped as
  one that can't be tokenized.
- The blocks within two copies have to agree, but the copies may be indented differently.
- A passage doesn't end with a decorator, a line that opens a `def` or a `class`, or a lone literal
  such as a docstring. Nor does it run into a definition that's less indented than its first line.
- A family is contained in a larger one if each of its members lies in a different member of that
  one. So a part that has a further copy is reported too, with all of its copies.
- Code that repeats back to back is reported as single repeats, or as several at a time if one is
  under the minimum. The same repeats aren't reported again shifted, or in bigger bundles, unless a
  bundle's copies don't overlap anywhere, or as the last open question says. The lines left over at
  the end of a run aren't listed if they're under the minimum.
- Of two copies that overlap, a family lists only the earlier. But any two copies that don't overlap
  each other are connected: some family has one member that shares lines with the first, and another
  that shares lines with the second.
- The table has one row for each distinct way of varying, at its first use. Local variables are
  listed too, and literals are compared as they're spelled, so `'a'` differs from `"a"`.
- An f-string is one literal. A name gets an `unrenamed` row if it's inside an f-string that's spelled
  the same in every member, and is also any member's value in a `name` row. It gets one in a family,
  at the line where the first such string starts. Rows are in the order of the code, even within one
  string. An f-string that varies has only its `literal` row.
- An `unrenamed` row spells its name as the first `name` row with that name does, in every cell, even
  if the string has another spelling of it.
- The names inside an f-string are those of the code in its braces, including attributes, keyword
  arguments, nested f-strings and the `width` of `{x:{width}}`. Its plain text, `{{x}}`, `\N{DASH}`,
  a plain string or a comment in the braces, `!r` and `:d` hold none. A malformed f-string may give
  rows or not, and its file is searched so long as it can be tokenized.
- A table has at most four copies, and a larger family's goes on below. A value is cut to 32
  characters, and is marked `(variant N)` if that would make it look like a different value.
