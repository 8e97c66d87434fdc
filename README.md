# Copied Block Finder

Finds passages of Python code that were pasted and lightly renamed, and shows the differences that a
shared helper would need as parameters.

Build it with `stet build`, which needs Python 3.11 or later and a C compiler. That writes tmp/main,
and tmp/main.foreign, which has to stay beside it.

    $ tmp/main example
    Family 1: 2 copies of 62 tokens
      #1  orders.py:1-9
      #2  refunds.py:3-13

      line in #1  kind     #1           #2
      1           name     order_total  amount_due
      1           name     items        lines
      2           name     total        due
      3           name     item         line
      4           literal  10           12
      8           literal  "order"      "refund"

    1 family of copies in 2 files.

A row of the kind `unrenamed` warns of a rename that may have missed an f-string. If a copy turns
`total` into `due`, and both print `f"Total: {total}"` on line 3, the table has:

      2           name       total  due
      3           unrenamed  total  total

It searches the `.py` files in the folder and below it, apart from symbolic links and folders whose
names start with a dot. Copies are whole logical lines, of at least 50 tokens unless you pass
`--min-tokens N`. The longest come first. NOTES.md has the finer rules.

In a location, each byte of a path that isn't UTF-8, or that's part of a control character, a line
or paragraph separator or a direction mark, is printed as in `caf\xe9.py`. A path's own backslash is
printed as `\\`.

It exits with 0 after a full search, whether or not it found copies. If a file or a folder can't be
read, or a file can't be tokenized, it says so on standard error, reports on the rest and exits with
1. It exits with 2 for a wrong command line, or if it can't read FOLDER or write the report.

Python's own library (1,788 files, with its tests) takes 20 to 50 seconds, depending on the machine,
and 220 MB. Two odd shapes take time by the square of their length: a run of statements that are
each just a literal (20 seconds for 50,000), and with Python 3.11, a string of many megabytes and
many lines.

## Limits
- An attribute and a variable that are spelled alike are one name. So a copy that turns
  `self.name = name` into `self.name = title` isn't found.
- Hard links are separate files, so two links to one file are reported as copies of each other.
- Text in another encoding that passes for UTF-8 is shown as UTF-8, as GBK's `'谢谢'` is shown as
  `'лл'`.
- An f-string that reuses its own quotes within its braces is only read as one string if the program
  was built with Python 3.12 or later. With 3.11, it may miss its `unrenamed` rows.

## What's proved
The proofs start from the tokens that Python hands over, and stop before the report is laid out.

- **Checked on every run, by checks that are proved:** any two members of a family differ only in
  names and literals, each name in one corresponds to exactly one name in the other, and they don't
  overlap. Each member has the minimum number of tokens, and lies in one file. The search itself
  isn't proved. If it proposed a family that broke these rules, the program would stop and print no
  report. The checks accept every family that keeps them. An f-string counts as one literal, so
  this says nothing of the names inside it.
- **What's checked is what's reported.** The families that are handed over to be laid out are just
  those that passed, for the same code, and for the minimum that the command line gave.
- **The differences** worked out for a family include every token that varies between its members,
  with each member's own spelling, and none that doesn't vary. Each way of varying is listed once,
  at its first use, and in the order of those uses.
- **The unrenamed names** worked out for a family are just those that some member has where the
  members' names differ, and that were found inside a literal which is the same in every member.
  Each is listed once, at the first such literal, and in the order of those literals. Finding the
  names inside an f-string, and their order within one string, are only tested.
- **The numbers stand for the text.** The checks and the differences compare numbered tokens. Each
  token keeps the kind and the text that it was added with, and two have the same number exactly
  when they have the same text.
- **The exit status** of a search is only 0 or 1 if the whole report was written. It's only 0 if
  every file that the program tried to read was read and tokenized. Each file that's read is given
  whole to the tokenizer, and all of its tokens are added to the search. A file that can't be
  tokenized adds nothing.

## What's only tested
- No copy is missed, and no family is contained in another. On small programs, many of them full of
  repeats, the families have to be exactly those of a search that tries every passage and shares
  only the tokenizer. Apart from that, any two copies that don't overlap have to be connected by a
  family. The same tests check that passages are whole lines, and where they may run and end.
- Comments and blank lines don't change the copies.
- Tokenizing, which Python does in a sandbox, and which words are names, keywords or literals. That
  includes encodings, names in other scripts, and that damaged code is read to its end or refused.
  The tests use the Python that builds the program, which `PYTHON` chooses. Some of the code only
  runs from 3.12 on, so after changing src/tokenizer.py, run `slow/newer_pythons.py` too. It runs the
  tests with each such Python on the PATH or in pyenv, and fails if there's none.
- Which names are inside an f-string, and that they're kept with the right text. On random f-strings,
  the `unrenamed` rows have to name just what Python's own parser finds.
- Runs of repeats, and long lines, names and f-strings, take about as long as other code of their
  size.
- Reading the command line, choosing the files, reporting a folder that can't be read, and naming
  what's skipped.
- Printing the locations and tables. On small programs, each line of the report is compared with the
  files' own tokens. A file's name has to read back from its location, so no two are printed alike.
