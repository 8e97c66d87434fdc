# Reviews

## 2027-01-07, at 6438a7c
Two bugs, neither of them in the search itself. The program was built with Python 3.11.7 unless a
line says otherwise.

### Bugs
**1. Built with Python 3.12.1, one long line takes minutes.** Generated data is often written so.

    python3 -c 'print("DATA =", list(range(100000, 350000)))' > data/d.py    # 2 MB, one line
    tmp/main data

- Right: a few seconds. README.md allows any Python from 3.11 on, and says that long lines and
  f-strings take about as long as other code of their size. The same build reads the same numbers in
  3 seconds if each has its own line. Builds with 3.11.7 and 3.13.0 read the one line in 2 to 4.
- Seen: 238 seconds, for the right answer. 100,000 numbers take 28 seconds, and 40,000 take 5.
- One long f-string slows down too. `a = f"{b:{c}} {b:{c}} …"` with 60,000 fields takes 43 seconds
  with 3.12.1, 4 with 3.13.0 and 0.5 with 3.11.7. test/growth.py fails at "one f-string" on both
  newer builds, and slow/newer_pythons.py doesn't run it.

**2. Two identical passages can get a `name` row and a false `unrenamed` warning.** It's minor, and
needs a name that's spelled in two ways, such as the micro sign and the Greek mu.

    printf 'import \u00b5\n\u03bc = f(1)\nprint(f"{\u03bc}")\n' > mu/a.py
    printf '\u03bc = f(1)\nprint(f"{\u03bc}")\n' > mu/b.py
    tmp/main mu -m 5

- Right: `Nothing varies.` a.py:2-3 and b.py:1-2 are the same byte for byte. NOTES.md says that
  spellings which Python takes for one name are one name, and that the table shows nothing that
  doesn't differ (rule 5).
- Seen: the rows `2 name µ μ` and `3 unrenamed µ µ`, though nothing was renamed. The `name` row also
  appears if each file keeps to one spelling and the two files differ.

### For the owner to decide
Each of these follows the written rules or a stated limit, but could hurt. All exit with 0 and give
no warning. orders.py is the one in example/.

1. **Should `--at` say when it can't see the unfixed copies?** README.md offers it "whether or not
   you've fixed them yet", and warns only of a fix that adds a block. Two more ordinary fixes give
   `0 places`, with an untouched copy of orders.py beside the fixed one:
   - Line 5 is rewritten as two lines, `price = item.price * 0.9` and
     `total += price * item.quantity`. Asking for 5-6, 5 or 6 finds nothing, even with `-m 30`.
   - A line is added at the end of the function, where the file ends too, and is asked for.
2. **Should a 3.11 build refuse a file whose f-string reuses its own quotes?** Such code is valid
   from 3.12 on. The limit in README.md only spoke of `unrenamed` rows, but more is lost. A 3.13
   build gets both of these right:
   - One copy of orders.py gains the line `bar = f"{"#" * width}"`, and another
     `bar = f"{"#" * height}"`. The family covers those lines, and says `Nothing varies.`
   - A copy of orders.py has `f"{item["id"]}"` in place of `"order"`. It isn't found.
3. **Should `--min-lines` hide a long copy that's made of short repeats?** a.py has 40 lines like
   `r0 = load(cfg["k0"], default=0, lo=0, hi=9)`. If b.py has the same 40, `--min-lines 5` reports
   them. If b.py has those and one more, it reports nothing, since the only family is then 26 copies
   of three lines.
4. **Should a second `--at` be refused?** `--at a.py:2 --at a.py:4` answers only for line 4, so
   someone who asks about both parts of a fix gets half of the answer.
5. **Should a symbolic link be named as skipped?** A copy in a linked folder isn't searched, and the
   exit status still says that the search was full.
6. **Should a nearly uniform table be reported more briefly?** One file of 20,000 lines like
   `ERR_7 = 7`, with a minus sign on one line in 50, gives 1,211 families and a report of 105 MB.

### What was tried, and held
- The libraries of Python 2.7, 3.11 and 3.13, with up to 11,657 files. For the last two, a separate
  check found about 4,000 sets of functions that are copies. Any two of a set lay in different
  members of one family, and no family was contained in another.
- About 400 real files, each beside a renamed copy, on builds with 3.11, 3.12 and 3.13. Odd comments
  and blank lines changed no family, at several values of `--min-lines` and `--min-tokens`. About 800
  planted `same`, `changed` and `missing` places were all found.
- The edges of `--min-lines`, wrong command lines, and output that's full or closed.
- 1,559 odd file names and 1,427 odd literals, which were all printed differently.
- Hidden folders, a linked FOLDER, a link loop, a named pipe, a path that's too long, files that are
  empty or cut short, CR and CRLF, a byte order mark, UTF-16, tabs, and code in a string or comments.
- A data file of 600,000 lines, and long tables with repeated names. `--at` on the line just above a
  table of 30,000 lines is as slow as inside it (20 seconds).

Not tried: a file or a folder that's closed by its permissions, since the review ran as root.
