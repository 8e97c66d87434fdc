# Copied Block Finder

Finds passages of Python code that were pasted and lightly renamed, and shows the differences that a
shared helper would need as parameters.

Build it with `stet build`, which needs Python 3.11 or later and a C compiler. That writes tmp/main,
and tmp/main.foreign, which has to stay beside it.

    $ tmp/main example
    Family 1: 2 copies of 62 tokens
      #1  orders.py:1-9
      #2  refunds.py:3-13

      line in #1  kind     #1           #2
      1           name     order_total  amount_due
      1           name     items        lines
      2           name     total        due
      3           name     item         line
      4           literal  10           12
      8           literal  "order"      "refund"

    1 family of copies in 2 files.

A row of the kind `unrenamed` warns of a rename that may have missed an f-string. If a copy turns
`total` into `due`, and both print `f"Total: {total}"` on line 3, the table has:

      2           name       total  due
      3           unrenamed  total  total

It searches the `.py` files in the folder and below it, apart from symbolic links and folders whose
names start with a dot. Copies are whole logical lines, of at least 50 tokens unless you pass
`--min-tokens N`. The longest come first. NOTES.md has the finer rules.

`--min-lines N` leaves out each family that has no member of N lines or more, and nothing takes its
place. The others are printed whole, and only they are numbered and counted. A statement or a string
that runs over three lines counts as three. Comments and blank lines don't count, so a member may be
shorter than its location suggests. N is a whole number, at least 1, and is 1 by default. The option
can't be given with `--at`, since a short copy needs a fix as much as a long one.

In a location, each byte of a path that isn't UTF-8, or that's part of a control character, a line
or paragraph separator or a direction mark, is printed as in `caf\xe9.py`. A path's own backslash is
printed as `\\`.

`--at` can only be given once. If another option is repeated, its last value counts.

It exits with 0 after a full search, whether or not it found copies. If a file or a folder can't be
read, or a file can't be tokenized, it says so on standard error, reports on the rest and exits with
1. It exits with 2 for a wrong command line, or if it can't read FOLDER or write the report.

Python's own library (1,788 files, with its tests) takes 20 to 50 seconds, depending on the machine,
and 220 MB. 400 forks of a 2,630-line module, each with a line added, take 250 MB, and about a
quarter longer than 400 unedited copies. Limits, below, has the shapes that are slow.

## Places that need the same fix
`--at FILE:LINE` or `--at FILE:FROM-TO` lists the copies of some lines instead of families, whether or
not you've fixed them yet. Spell FILE as locations print it. It asks about every logical line that's
wholly or partly in the range, and TO may be past the file's end.

    $ tmp/main example --at orders.py:4
    Place 1: refunds.py:8, same, 62 tokens
      #1  orders.py:1-9
      #2  refunds.py:3-13

      line in #1  kind     #1           #2
      1           name     order_total  amount_due
      1           name     items        lines
      2           name     total        due
      3           name     item         line
      4           literal  10           12
      8           literal  "order"      "refund"

    1 place in 2 files.

#1 holds the asked lines, and #2 is another passage that doesn't overlap it.

| Kind | #2 is | The place is |
|-|-|-|
| `same` | a copy of #1 | the line that faces the first asked line |
| `changed` | a copy apart from the lines that face the asked ones, whose blocks still agree | the same |
| `missing` | a copy of the lines before and after the asked ones, with nothing between | the line after the gap |

Lines that are left out play no part in the size, the table or how names correspond, and the rest has
to have the minimum number of tokens. Each place is shown with its largest pair, or on a tie the
earliest. The `same` places come first and then the others, each with the largest first. An entry is
left out if an earlier one has its place, or compares some line of #1 with the same line as it does.
Those after the tenth get only their headings.

It exits with 2 and prints no report if the value is malformed, FROM is under 1 or over TO, the range
holds no code, or FILE wasn't searched. Other exits are as above, even if there are no places.

On Python's library it takes about as long as the full report, and 160 MB. Asking inside a run of
back-to-back repeats, such as a table of constants, takes time by the square of the run's length,
since nearly every repeat is a place with a long pair of its own: 2 seconds for 9,000 lines, and 25
for 30,000.

## Limits
- A long expression that was pasted into two different kinds of statement isn't found, since copies
  are whole logical lines.
- A symbolic link is passed over with no message, even if it leads to code outside the folder.
- `--at` can miss the unfixed copies once a fix has wrapped old lines in a new block, such as an `if`
  or a `try`, has turned one line into two, or has added a last line. So ask before fixing. It can
  also miss them if the range ends with a lone string.
- An f-string that varies gets no `unrenamed` row, so a missed rename may lie in the part that's
  cut.
- `--min-lines` can hide a long copy that's made of short repeats.
- Definitions that hold only docstrings aren't found by themselves.
- Tables of constants are copies of each other, and are reported even if they swamp the rest. A
  nearly uniform table can give a huge report. So can hundreds of forks that each rename things, or
  whose code isn't in functions or classes. Such a report can take minutes, and two or three times
  its size in memory.
- Hundreds of versions of a growing table are slow if the shortest comes first (minutes for 800). So
  are very long runs of definitions with only docstrings (over a minute for 40,000) or of statements
  that are each just a literal (20 seconds for 50,000), and with Python 3.11, a string of many
  megabytes and many lines.
- An attribute and a variable that are spelled alike are one name. So a copy that turns
  `self.name = name` into `self.name = title` isn't found.
- Hard links are separate files, so two links to one file are reported as copies of each other.
- Text in another encoding that passes for UTF-8 is shown as UTF-8, as GBK's `'谢谢'` is shown as
  `'лл'`.
- An f-string that reuses its own quotes within its braces is only read as one string if the program
  was built with Python 3.12 or later. With 3.11, its file may be skipped. Or, with no warning, a
  copy, a difference on that line or an `unrenamed` row may be missed.

## What's proved
The proofs are about the tokens that Python hands over, and stop before the report is laid out. So
tokenizing is only tested, and so is all that's printed, including file names, line numbers and
tables. An f-string counts as one literal, whatever names are inside it.

Nothing proves that every copy or place is found, or that every one that's found is kept. The search
itself is only tested.

- **A family's members are copies.** Any two differ only in names and literals, each name in one
  corresponds to exactly one name in the other, and they don't overlap. Each has at least
  `--min-tokens` tokens, and lies in one file.
- **A place's two passages are copies, apart from any lines that are left out.** They don't overlap.
  The rest differs only in names and literals, its names correspond one to one, and it has the size
  that's given, which is at least `--min-tokens`. It's only tested that #1 holds the asked lines,
  that each passage lies in one file, and that the place has the right line, kind and left-out lines.
- **Those two rules are checked on every run,** for each family or place in the report. If the search
  broke one, the program would stop and print no report. The checks are proved to accept just what
  keeps the rules.
- **No logical line is listed as a place twice.**
- **`--min-lines` only leaves out families.** It keeps just those with a member of N lines or more,
  whole and in the same order. Without the option, it keeps them all. Counting a member's lines is
  only tested.
- **The `name` and `literal` rows** that are worked out for a table cover every token that varies
  between the members, and none that doesn't. Literals are compared as they're spelled, and names by
  the normal forms that Python gives, which are only tested. Each row has every member's value. Each
  way of varying has one row, at its first use, and they're in the order of the code.
- **The `unrenamed` rows** that are worked out cover just the names that are in a `name` row, and
  also in an f-string that's the same in every member. Each has one row, at the first such string,
  and they're in the order of those strings. Finding the names inside an f-string, and their order
  within it, are only tested.
- **No token is lost or mixed up as a file is read.** Each file that's read is tokenized whole, and
  all of its tokens are stored with their kind and text. A file that can't be tokenized adds none.
  That the search is then given all of the stored files is only tested.
- **A search only exits with 0 or 1 if the whole report was written.** It only exits with 0 if every
  file that it tried to read was read and tokenized. Choosing those files is only tested.

## What's only tested
- No copy is missed, and no family is contained in another. On small programs, many of them full of
  repeats, the families have to be exactly those of a search that tries every passage and shares
  only the tokenizer. Apart from that, any two copies that don't overlap have to be connected by a
  family. The same tests check that passages are whole lines, and where they may run and end.
- No place is missed. On small programs, the places, their kinds, passages and order have to be exactly
  those of a search that tries every two passages. Apart from that, every copy of a passage that holds
  the asked lines has to give one `same` place. This also covers where a place's passages may run and
  end, and that their blocks agree across a gap.
- Which logical lines `--at` asks about, and that a place's table is made from just its compared lines.
- How many lines a member has. On small programs, the report with `--min-lines` has to be the full
  one, less the families that are too short, and renumbered.
- Comments and blank lines don't change the copies, which of them are long enough, or the places.
- Tokenizing, which Python does in a sandbox, and which words are names, keywords or literals. That
  includes encodings, names in other scripts, and that damaged code is read to its end or refused.
  The tests use the Python that builds the program, which `PYTHON` chooses. Some of the code only
  runs from 3.12 on, so after changing src/lexer/, run `slow/newer_pythons.py` too. It runs the
  tests and scripts with each such Python on the PATH or in pyenv, and fails if there's none.
- Which names are inside an f-string, and that they're kept with the right text. On random f-strings,
  the `unrenamed` rows have to name just what Python's own parser finds.
- Runs of repeats, and long lines, names and f-strings, take about as long as other code of their
  size, unless `--at` asks inside a run or Limits says otherwise. A long line has the same tokens as
  a short one.
- Forks take little longer than unedited copies. `slow/forks.py`, which the gate doesn't run, tries
  400 of them and checks their memory too.
- Reading the command line, choosing the files, reporting a folder that can't be read, and naming
  what's skipped.
- Printing the locations and tables. On small programs, each line of the report is compared with the
  files' own tokens. A file's name has to read back from its location, so no two are printed alike.
  An `unrenamed` row has its whole name, and respelling a name changes no row.
