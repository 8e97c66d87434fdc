# Copied Block Finder

Finds passages of Python code that were pasted and lightly renamed, and shows the differences that a
shared helper would need as parameters.

Build it with `stet build`, which needs Python 3.11 or later and a C compiler. That writes tmp/main,
and tmp/main.foreign, which has to stay beside it.

    $ tmp/main example
    Family 1: 2 copies of 62 tokens
      #1  orders.py:1-9
      #2  refunds.py:3-13

      line in #1  kind     #1           #2
      1           name     order_total  amount_due
      1           name     items        lines
      2           name     total        due
      3           name     item         line
      4           literal  10           12
      8           literal  "order"      "refund"

    1 family of copies in 2 files.

It searches the `.py` files in the folder and below it, apart from symbolic links and folders whose
names start with a dot. Copies are whole logical lines, of at least 50 tokens unless you pass
`--min-tokens N`. The longest come first. NOTES.md has the finer rules.

It exits with 0 after a full search, whether or not it found copies. If a file or a folder can't be
read, or a file can't be tokenized, it says so on standard error, reports on the rest and exits with
1. It exits with 2 for a wrong command line, or if it can't read FOLDER or write the report.

Python's own library (1,788 files, with its tests) takes about 20 seconds and 220 MB. An unbroken
run of statements of one shape takes time by the square of its length: 3 seconds for 20,000 of them,
and 40 for 80,000.

## What's proved
- **Checked on every run, by a check that's proved:** any two members of a family differ only in
  names and literals, each name in one corresponds to exactly one name in the other, and they don't
  overlap. The search itself isn't proved. If it proposed a family that broke these rules, the
  program would stop and print no report.
- **Proved:** the differences worked out for a family include every token that varies between its
  members, with each member's own spelling, and none that doesn't vary.

## What's only tested
- Comments and blank lines don't change the copies.
- No copy is missed, and no family is contained in another. This is compared with a search that
  tries every passage of small programs.
- Tokenizing, which Python does in a sandbox, and turning its answer into the numbered tokens that
  the proofs are about.
- Choosing the files, reporting those that are skipped, and printing the locations and tables.
