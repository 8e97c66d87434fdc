# Reviews

## 2027-01-07, at 6438a7c
Two bugs, neither of them in the search itself. The program was built with Python 3.11.7 unless a
line says otherwise.

### Bugs
**1. Built with Python 3.12.1, one long line takes minutes.** Generated data is often written so.

    python3 -c 'print("DATA =", list(range(100000, 350000)))' > data/d.py    # 2 MB, one line
    tmp/main data

- Right: a few seconds. README.md allows any Python from 3.11 on, and says that long lines and
  f-strings take about as long as other code of their size. The same build reads the same numbers in
  3 seconds if each has its own line. Builds with 3.11.7 and 3.13.0 read the one line in 2 to 4.
- Seen: 238 seconds, for the right answer. 100,000 numbers take 28 seconds, and 40,000 take 5.
- One long f-string slows down too. `a = f"{b:{c}} {b:{c}} …"` with 60,000 fields takes 43 seconds
  with 3.12.1, 4 with 3.13.0 and 0.5 with 3.11.7. test/growth.py fails at "one f-string" on both
  newer builds, and slow/newer_pythons.py doesn't run it.

**2. Two identical passages can get a `name` row and a false `unrenamed` warning.** It's minor, and
needs a name that's spelled in two ways, such as the micro sign and the Greek mu.

    printf 'import \u00b5\n\u03bc = f(1)\nprint(f"{\u03bc}")\n' > mu/a.py
    printf '\u03bc = f(1)\nprint(f"{\u03bc}")\n' > mu/b.py
    tmp/main mu -m 5

- Right: `Nothing varies.` a.py:2-3 and b.py:1-2 are the same byte for byte. NOTES.md says that
  spellings which Python takes for one name are one name, and that the table shows nothing that
  doesn't differ (rule 5).
- Seen: the rows `2 name µ μ` and `3 unrenamed µ µ`, though nothing was renamed. The `name` row also
  appears if each file keeps to one spelling and the two files differ.

### For the owner to decide
Each of these follows the written rules or a stated limit, but could hurt. All exit with 0 and give
no warning. orders.py is the one in example/.

1. **Should `--at` say when it can't see the unfixed copies?** README.md offers it "whether or not
   you've fixed them yet", and warns only of a fix that adds a block. Two more ordinary fixes give
   `0 places`, with an untouched copy of orders.py beside the fixed one:
   - Line 5 is rewritten as two lines, `price = item.price * 0.9` and
     `total += price * item.quantity`. Asking for 5-6, 5 or 6 finds nothing, even with `-m 30`.
   - A line is added at the end of the function, where the file ends too, and is asked for.
2. **Should a 3.11 build refuse a file whose f-string reuses its own quotes?** Such code is valid
   from 3.12 on. The limit in README.md only spoke of `unrenamed` rows, but more is lost. A 3.13
   build gets both of these right:
   - One copy of orders.py gains the line `bar = f"{"#" * width}"`, and another
     `bar = f"{"#" * height}"`. The family covers those lines, and says `Nothing varies.`
   - A copy of orders.py has `f"{item["id"]}"` in place of `"order"`. It isn't found.
3. **Should `--min-lines` hide a long copy that's made of short repeats?** a.py has 40 lines like
   `r0 = load(cfg["k0"], default=0, lo=0, hi=9)`. If b.py has the same 40, `--min-lines 5` reports
   them. If b.py has those and one more, it reports nothing, since the only family is then 26 copies
   of three lines.
4. **Should a second `--at` be refused?** `--at a.py:2 --at a.py:4` answers only for line 4, so
   someone who asks about both parts of a fix gets half of the answer.
5. **Should a symbolic link be named as skipped?** A copy in a linked folder isn't searched, and the
   exit status still says that the search was full.
6. **Should a nearly uniform table be reported more briefly?** One file of 20,000 lines like
   `ERR_7 = 7`, with a minus sign on one line in 50, gives 1,211 families and a report of 105 MB.

### What was tried, and held
- The libraries of Python 2.7, 3.11 and 3.13, with up to 11,657 files. For the last two, a separate
  check found about 4,000 sets of functions that are copies. Any two of a set lay in different
  members of one family, and no family was contained in another.
- About 400 real files, each beside a renamed copy, on builds with 3.11, 3.12 and 3.13. Odd comments
  and blank lines changed no family, at several values of `--min-lines` and `--min-tokens`. About 800
  planted `same`, `changed` and `missing` places were all found.
- The edges of `--min-lines`, wrong command lines, and output that's full or closed.
- 1,559 odd file names and 1,427 odd literals, which were all printed differently.
- Hidden folders, a linked FOLDER, a link loop, a named pipe, a path that's too long, files that are
  empty or cut short, CR and CRLF, a byte order mark, UTF-16, tabs, and code in a string or comments.
- A data file of 600,000 lines, and long tables with repeated names. `--at` on the line just above a
  table of 30,000 lines is as slow as inside it (20 seconds).

Not tried: a file or a folder that's closed by its permissions, since the review ran as root.

## 2027-01-07, at 6561cc2
A second look at the same code, built with Python 3.11.7. It found four more bugs: three shapes that
are slow, and a table row that hides its name. The two bugs above haven't been fixed yet.

### Bugs
**1. Versions of a growing table take minutes if the shortest comes first.** That's the order of
numbered snapshots of a table that's only ever added to.

    mkdir up down
    for n in $(seq 800); do
      seq $n | sed 's/.*/ERR_& = &/' | tee up/$((1000+n)).py > down/$((2000-n)).py
    done
    tmp/main up

- Right: about 6 seconds, which is what `tmp/main down` takes for the same files in the other order.
  README.md says that runs of repeats take about as long as other code of their size.
- Seen: 229 seconds, for one family. 600 such files take 70 seconds. 200 that start at 500 lines and
  grow by five each aren't slow.

**2. Many copies of a file, each with its own small edit, take minutes and gigabytes.** A folder of
forks, or of students' answers to one exercise, is like that. This makes 400 copies of argparse.py,
and adds one line to each:

    import argparse, os, random, re
    lines = open(argparse.__file__).readlines()
    spots = [n for n, line in enumerate(lines) if re.match(r" +(return |[\w.]+ = )", line)]
    random.seed(1); os.mkdir("forks")
    for k in range(400):
        n = random.choice(spots)
        added = re.match(" +", lines[n])[0] + "print(1)\n"
        open(f"forks/{k}.py", "w").writelines(lines[:n] + [added] + lines[n:])

- Right: not far from the 35 seconds and 181 MB that 400 unedited copies take. The report is 50 MB,
  so its size doesn't account for the rest, and README.md gives no such limit.
- Seen: `tmp/main forks` takes 152 seconds and 4.9 GB. The first 100 files take 0.4 GB, and the first
  200 take 1.7 GB, so a few hundred more would fill most machines.

**3. An `unrenamed` row shows only the last eight characters of a name that has over 32.**

    mkdir long
    cat > long/a.py <<'END'
    maximum_number_of_retries_per_host = 3
    print(f"{maximum_number_of_retries_per_host} {minimum_number_of_retries_per_host}")
    minimum_number_of_retries_per_host = 1
    END
    sed '1s/^[a-z_]*/hi/; 3s/^[a-z_]*/lo/' long/a.py > long/b.py
    tmp/main long -m 5

- Right: each warning says which name it's about. NOTES.md says that the row spells its name as the
  `name` row does, that a value is cut to 32 characters, and that it's marked if that makes it look
  like a different value.
- Seen: two warnings that read the same, and that match neither `name` row.

      1           name       maximum_number_of_retries_per_ho…  hi
      2           unrenamed  …per_host                          …per_host
      2           unrenamed  …per_host                          …per_host
      3           name       minimum_number_of_retries_per_ho…  lo

**4. A long run of functions that have only a docstring takes time by the square of its length.** It's
minor, since it needs a very large file of generated stubs. Classes with only a docstring do it too.

    mkdir st
    python3 -c 'for n in range(40000): print(f"def api_{n}(handle, flags=0):\n    \"Call {n}.\"")' > st/s.py
    echo 'VERSION = 1' >> st/s.py
    tmp/main st

- Right: about 4 seconds, as with `return 1` in place of each docstring. README.md names two shapes
  that are slow in this way, and this isn't one of them.
- Seen: 87 seconds, for `0 families`.

### For the owner to decide
Each of these follows the written rules, exits with 0 and gives no warning.

1. **Should a long f-string that varies still show a missed rename?** One copy has `total = …` and
   `print(f"Order accepted for processing, amount {total}")`. The other has `due = …` and
   `print(f"Refund accepted for processing, amount {total}")`. The only sign is a `literal` row with
   `f"Order accepted for processing,…` and `f"Refund accepted for processing…`, which looks like a
   harmless rewording. That's the bug that `unrenamed` rows were added to show.
2. **Should `--at` find a copy when the range ends with a lone string?** Add some old code in triple
   quotes to the end of orders.py, and copy the file. `--at orders.py:1-99` gives `0 places`, though
   the two files are the same byte for byte. `--at orders.py:1-9` finds the copy.
3. **Should a pasted interface be found?** Two identical files hold a class of six methods, each with
   just a docstring. The report has `0 families`, even with `-m 5`, since no line of them can end a
   passage.
4. **Should the report have a limit on its size?** This adds to question 6 above. One file of 4,950
   lines, `d{i}_{j} = dist(p{i}, p{j})` for each `j < i < 100`, gives 4,642 families and 161 MB. With
   140 points it's 677 MB. 1,000 generated model classes, of 1 to 60 fields each, give 190 MB.

### What was tried, and held
- Files and folders that are closed by their permissions, with root's override dropped. Each is named
  as skipped, and a closed FOLDER exits with 2.
- A file that's removed, cut short or turned into a folder during a search, and a report that's
  written into the searched folder. If the Python process is killed, the program exits with 101 and
  prints no report. README.md doesn't give that status.
- Starting the program through a link or the PATH, with no environment, with odd `PYTHON…` variables,
  and from a folder that has its own tokenize.py. A FOLDER that's `.`, `..`, hidden or not UTF-8.
- Twelve third-party packages, including sympy, moto and generated tables, all without a skipped
  file. Those two took about as long with `-m` at 5, 20 and 3,000. 100,000 tiny files, and a 40 MB
  string.
- 1.9 million jumbles of indents, backslashes, comments and quotes, through src/tokenizer.py on
  Python 3.11, 3.12 and 3.13. None crashed it. The tokens of about 185,000 valid ones parsed to the
  same tree as their source, apart from 16 that 3.12 or 3.13 refused. Those that I read had a tab
  before a lone backslash.
- 1,255 random folders of repeats within repeats, of up to 390 lines. A separate check found that any
  two copies that don't overlap were connected by a family.
- Every Unicode character that a file's name can hold. Each name read back from its location.
