# Copied Block Finder

This command finds passages of Python code that were pasted and lightly renamed. Use it when you
suspect that one bug lives in several copies, or when you want to replace the copies with a shared
helper. It shows where the copies are and what differs between them, which is what that helper would
need as parameters.

## Finding copies
Build it with `stet build`, which needs Python 3.11 or later and a C compiler. That writes the
program to tmp/main, along with the folder tmp/main.foreign, which has to stay beside it. Then give
the program a folder to search, such as this project's example/.

    $ tmp/main example
    Family 1: 2 copies of 62 tokens
      #1  orders.py:1-9
      #2  refunds.py:3-13

      line in #1  kind     #1           #2
      1           name     order_total  amount_due
      1           name     items        lines
      2           name     total        due
      3           name     item         line
      4           literal  10           12
      8           literal  "order"      "refund"

    1 family of copies in 2 files.

Passages that are copies of each other make a *family*, and the families with the most tokens come
first. Each is printed with the locations of its members, and a table of what varies between them.
Here, `total` in orders.py became `due` in refunds.py, and the number 10 became 12.

Two passages are copies if only their names and literals differ, and each name in one corresponds to
exactly one name in the other. Comments and blank lines make no difference. A passage is made of
whole *logical lines*. A statement that's wrapped over several lines of a file is one logical line.

A row of the kind `unrenamed` warns of a rename that may have missed an f-string. If a copy turns
`total` into `due`, and both print `f"Total: {total}"` on line 3, the table has these rows.

      2           name       total  due
      3           unrenamed  total  total

The program searches the `.py` files in the folder and below it, apart from symbolic links and
folders whose names start with a dot. NOTES.md has the finer rules.

## Finding the places that need the same fix
If you've found a bug, ask about its lines with `--at FILE:LINE` or `--at FILE:FROM-TO`. The program
then lists the copies of those lines instead of families. You can ask after you've fixed the bug, but
it's safer to ask first, as Limits explains.

    $ tmp/main example --at orders.py:4
    Place 1: refunds.py:8, same, 62 tokens
      #1  orders.py:1-9
      #2  refunds.py:3-13

      line in #1  kind     #1           #2
      1           name     order_total  amount_due
      1           name     items        lines
      2           name     total        due
      3           name     item         line
      4           literal  10           12
      8           literal  "order"      "refund"

    1 place in 2 files.

So line 8 of refunds.py needs the same fix as line 4 of orders.py. A pair of passages shows why. #1
holds the asked lines, and #2 is another passage that doesn't overlap it. There are three kinds of
place.

| Kind | #2 is | The place is |
|-|-|-|
| `same` | a copy of #1 | the line that faces the first asked line |
| `changed` | a copy apart from the lines that face the asked ones, whose blocks still agree | the line that faces the first asked line |
| `missing` | a copy of the lines before and after the asked ones, with nothing between | the line after the gap |

For `changed` and `missing`, the asked lines and any that face them are left out. They play no part
in the size, the table or how names correspond, and the rest has to have the minimum number of tokens.

Each place is shown with its largest pair, or on a tie the earliest. The `same` places come first and
then the others, each with the largest first. An entry is left out if an earlier one has its place,
or compares some line of #1 with the same line as it does. Those after the tenth get only their
headings.

## Options
- **`--min-tokens N`**, or `-m N`, reports only passages of at least N tokens. N is 50 by default.
  Each name, literal, keyword and operator counts as one token.
- **`--min-lines N`** leaves out each family that has no member of N lines or more, and nothing takes
  its place. The others are printed whole, and only they are numbered and counted. N is a whole
  number, at least 1, and is 1 by default. A statement or a string that runs over three lines counts
  as three. Comments and blank lines don't count, so a member may be shorter than its location
  suggests. This option can't be given with `--at`, since a short copy needs a fix as much as a long
  one.
- **`--at FILE:LINE`**, or `--at FILE:FROM-TO`, asks about every logical line that's wholly or partly
  in that range. TO may be past the end of the file. Spell FILE as locations print it.

`--at` can only be given once. If another option is repeated, its last value counts.

A location prints a path with escapes where it has to. Each byte that isn't UTF-8, or that's part of
a control character, a line or paragraph separator or a direction mark, is printed as in
`caf\xe9.py`. A path's own backslash is printed as `\\`.

## Exit statuses
- The program exits with **0** after a full search, whether or not it found any copies or places.
- It exits with **1** if a file or a folder can't be read, or a file can't be tokenized. It names
  each of those on standard error, and reports on the rest.
- It exits with **2** if the command line is wrong, or if it can't read the folder that it was given
  or write the report. It also does so, with no report, if the value of `--at` is malformed, FROM is
  under 1 or over TO, the range holds no code, or FILE wasn't searched.
- It exits with **101**, and prints no report, if its Python process is killed while the files are
  being read.

## Time and memory
Python's own library, which has 1,788 files with its tests, takes 20 to 50 seconds, depending on the
machine, and 220 MB. With `--at` it takes about as long, and 160 MB.

Forks of one file take longer than unedited copies of it, by an amount that depends on the file. 400
forks of argparse.py, each with one line added, take 250 MB and about a third longer than 400 copies.
Such forks of inspect.py took 2.1 to 2.3 times as long as its copies in three tries, and 1.5 times
in a fourth. So that case can miss the limits of slow/forks.py, which allows twice the time, and
make that script fail.

These shapes of code are slow too.
- A nearly uniform table can give a huge report. So can hundreds of forks that each rename things,
  or whose code isn't in functions or classes. Such a report can take minutes, and two or three
  times its size in memory.
- Hundreds of versions of a growing table are slow if the shortest comes first. 800 take minutes.
- A very long run of definitions that have only docstrings is slow, and 40,000 take over a minute. So
  is a run of statements that are each just a literal, and 50,000 take 20 seconds.
- With Python 3.11, a string of many megabytes and many lines is slow.
- Asking `--at` inside or just above a run of back-to-back repeats, such as a table of constants,
  takes time by the square of the run's length. Nearly every repeat is a place with a long pair of
  its own, so 9,000 lines take 2 seconds and 30,000 take 25.

## Limits
Some copies aren't found.
- A long expression that was pasted into two different kinds of statement isn't found, since copies
  are whole logical lines.
- Definitions that hold only docstrings aren't found by themselves.
- An attribute and a variable that are spelled alike are one name. So a copy that turns
  `self.name = name` into `self.name = title` isn't found.
- A symbolic link is passed over with no message, even if it leads to code outside the folder.
- `--min-lines` can hide a long copy that's made of short repeats.
- `--at` can miss the unfixed copies once a fix has wrapped old lines in a new block, such as an `if`
  or a `try`, has turned one line into two, or has added a last line. So ask before fixing. It can
  also miss them if the range ends with a lone string.
- An f-string that reuses its own quotes within its braces is only read as one string if the program
  was built with Python 3.12 or later. With 3.11, its file may be skipped. Or, with no warning, a
  copy, a difference on that line or an `unrenamed` row may be missed.

Some reports can mislead.
- Tables of constants are copies of each other, and are reported even if they swamp the rest.
- An f-string that varies gets no `unrenamed` row, so a missed rename may lie in the part of it
  that's cut to fit the table.
- Hard links are separate files, so two links to one file are reported as copies of each other.
- Text in another encoding that passes for UTF-8 is shown as UTF-8, as GBK's `'谢谢'` is shown as
  `'лл'`.

## What's proved
In short, it's proved that what the program reports really are copies. It isn't proved that it finds
them all. The proofs start from the tokens that Python hands over, in which an f-string is one
literal whatever names are inside it. They stop before the report is laid out.

**Two rules are checked on every run,** for each family or place in the report. The checks are proved
to accept just what keeps the rules. If the search broke one, the program would stop and print no
report.
- A family's members are copies of each other, and don't overlap. Each has at least `--min-tokens`
  tokens, and lies in one file.
- A place's two passages don't overlap, and are copies apart from any lines that are left out. What's
  compared of them has the size that's given, which is at least `--min-tokens`.

**These are proved of what's listed.**
- No logical line is listed as a place twice.
- `--min-lines` keeps just the families with a member of N lines or more, whole and in the same
  order. Without the option, they're all kept. Counting a member's lines is only tested.

**These are proved of the rows that are worked out for a table.**
- The `name` and `literal` rows cover every token that varies between the members, and none that
  doesn't. Literals are compared as they're spelled, so `'a'` differs from `"a"`. Names are compared
  by the normal forms that Python gives, which are only tested.
- Each way of varying has one row, at its first use, with every member's value. The rows are in the
  order of the code.
- The `unrenamed` rows cover just the names that are in a `name` row, and also in an f-string that's
  the same in every member. Each name has one row, at the first such string, and the rows are in the
  order of those strings. Finding the names inside an f-string is only tested.

**These are proved of reading and writing.**
- Each file that's read is tokenized whole, and all of its tokens are stored with their kind and
  text. A file that can't be tokenized adds none.
- A search only exits with 0 or 1 if the whole report was written. It only exits with 0 if every file
  that it tried to read was read and tokenized.

## What's only tested
**The search** is tested on small programs. Its answers have to be exactly those of slow searches that
try every passage, and that share only the tokenizer with it.
- No copy is missed, no family is contained in another, and any two copies that don't overlap are
  connected by a family.
- No place is missed, and each has the right line, kind, passages, left-out lines and order. #1 holds
  the asked lines, and each passage lies in one file.
- Passages are whole logical lines, run and end only where they may, and have blocks that agree, even
  across lines that are left out.
- Comments and blank lines don't change the copies, which of them are long enough, or the places.

**The options** are tested with examples and with generated inputs.
- The command line is read as this page says, and `--at` asks about the right logical lines.
- The report with `--min-lines` is the full one, less the families that are too short.

**Reading the files** is tested with the real Python, which runs in a sandbox.
- The right files are chosen, all that are read are searched, and whatever is skipped is named.
- Names, keywords and literals are told apart, in many encodings and scripts. Damaged code is read to
  its end or refused, and a long line has the same tokens as a short one.
- The names inside an f-string are found in order, and kept with the right string. On random
  f-strings, the `unrenamed` rows name just what Python's own parser finds.

**All that's printed** is only tested, including file names, line numbers and tables.
- On small programs, each line of the report agrees with the files' own tokens. A place's table is
  made from just its compared lines.
- A file's name can be read back from its location, so no two are printed alike.
- An `unrenamed` row has its whole name, and respelling a name changes no row.

**Speed** is tested against ordinary code of the same size.
- Runs of repeats, and long lines, names and f-strings, take at most five times as long, apart from
  the slow shapes above.
- 160 forks of a short script take less than 2.5 times as long as unedited copies.

## Working on it
Run `stet prove --thorough` and `stet test --thorough --scripts` before you land a change. The tests
are in src/, in a .tests file for each subject, and the scripts in test/ run the built program. In
the code, a *word* is what this page calls a token, since the code's tokens also include line ends
and indents.

Those commands don't run the two scripts in slow/.
- Run `slow/newer_pythons.py` after you change src/tokenizer.py or src/lexer/. The tests use the
  Python that builds the program, which `PYTHON` chooses, and some of that code only runs from 3.12
  on. This script runs the tests and scripts with each such Python on the PATH or in pyenv, and fails
  if there's none.
- Run `slow/forks.py` to check the time and memory of 400 forks of real modules. As Time and memory
  says, it can fail on inspect.py.
