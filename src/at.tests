// What the whole command prints with --at, and when it refuses to.
import file_details
import ./main { orders, run }

with main

const order_total = """
  def order_total(items):
      total = 0
      for item in items:
          total += item.price * item.count
      mean = round(total /
                   len(items), 2)
      log("order", mean)
      return total, mean
  """

const amount_due = """
  import money

  def amount_due(lines):
      due = 0
      for line in lines:
          due += line.price * line.count
      # The mean is for the log.
      mean = round(due / len(lines), 2)
      log("refund", mean)
      return due, mean
  """

const clamp = """
  def clamp(x, low, high):
      if x < low or x > high:
          raise ValueError("out of range", x, low, high)
      return x
  """

test "the copies of any part of a logical line are listed, and no others" {
  Fs.write_file("src/orders.py", order_total)
  Fs.write_file("src/refunds.py", amount_due)
  Fs.write_file(
    "src/web/quote.py",
    """
      def quote(rows, fee):
          for row in rows:
              fee += row.price * row.count
          each = round(fee / len(rows), 3)
          yield each
      """,
  )

  Fs.write_file("src/x.py", clamp)
  Fs.write_file("src/y.py", clamp)
  expect run("--min-tokens 25 --at orders.py:6 src") == 0
  expect Log.lines.is_empty()
  expect Stdout.out == """
    Place 1: refunds.py:8, same, 46 tokens
      #1  orders.py:1-8
      #2  refunds.py:3-10

      line in #1  kind     #1           #2
      1           name     order_total  amount_due
      1           name     items        lines
      2           name     total        due
      3           name     item         line
      7           literal  "order"      "refund"

    Place 2: web/quote.py:4, same, 27 tokens
      #1  orders.py:3-6
      #2  web/quote.py:2-4

      line in #1  kind     #1     #2
      3           name     item   row
      3           name     items  rows
      4           name     total  fee
      5           name     mean   each
      6           literal  2      3

    2 places in 5 files.

    """
}

test "a copy that lacks the fix is listed as changed, after those that have it" {
  Fs.write_file(
    "src/orders.py",
    """
      def order_total(items):
          total = 0
          for item in items:
              total += item.price * item.count
          mean = round(total /
                       max(len(items), 1), 2)
          log("order", mean)
          return total, mean
      """,
  )

  Fs.write_file("src/refunds.py", amount_due)
  Fs.write_file(
    "src/web/quote.py",
    """
      def quote(rows, fee):
          for row in rows:
              fee += row.price * row.count
          each = round(fee / max(len(rows), 1), 3)
          yield each
      """,
  )

  expect run("--min-tokens 30 --at orders.py:5 src") == 0
  expect Log.lines.is_empty()
  expect Stdout.out == """
    Place 1: web/quote.py:4, same, 32 tokens
      #1  orders.py:3-6
      #2  web/quote.py:2-4

      line in #1  kind     #1     #2
      3           name     item   row
      3           name     items  rows
      4           name     total  fee
      5           name     mean   each
      6           literal  2      3

    Place 2: refunds.py:8, changed, 33 tokens
      #1  orders.py:1-8
      #2  refunds.py:3-10

      line in #1  kind     #1           #2
      1           name     order_total  amount_due
      1           name     items        lines
      2           name     total        due
      3           name     item         line
      7           literal  "order"      "refund"

    2 places in 3 files.

    """
}

test "a copy that lacks added lines is listed as missing" {
  Fs.write_file(
    "src/orders.py",
    """
      def order_total(items):
          total = 0
          for item in items:
              total += item.price * item.count
          if not items:
              return 0, 0

          mean = round(total /
                       len(items), 2)
          log("order", mean)
          return total, mean
      """,
  )

  Fs.write_file("src/refunds.py", amount_due)
  expect run("--min-tokens 20 --at orders.py:5-7 src") == 0
  expect Log.lines.is_empty()
  expect Stdout.out == """
    Place 1: refunds.py:8, missing, 46 tokens
      #1  orders.py:1-11
      #2  refunds.py:3-10

      line in #1  kind     #1           #2
      1           name     order_total  amount_due
      1           name     items        lines
      2           name     total        due
      3           name     item         line
      10          literal  "order"      "refund"

    1 place in 2 files.

    """
}

test "names have to agree across the lines that are left out" {
  Fs.write_file(
    "src/a.py",
    """
      x = load(p, 1)
      y = load(q, 2)
      assert x
      save(x, y, 3)
      del x, y
      """,
  )

  Fs.write_file(
    "src/b.py",
    """
      x = load(p, 1)
      y = load(q, 2)
      pass
      save(y, x, 3)
      del y, x
      """,
  )

  expect run("--min-tokens 20 --at a.py:3 src") == 0
  expect Log.lines.is_empty()
  expect Stdout.out == "0 places in 2 files.\n"
}

test "every repeat is a place, and those after the tenth get only their headings" {
  Fs.write_file("src/a.py", "step(1)\n".repeat(13))
  expect run("--min-tokens 4 --at a.py:3 src") == 0
  expect Log.lines.is_empty()
  expect Stdout.out == """
    Place 1: a.py:9, same, 24 tokens
      #1  a.py:1-6
      #2  a.py:7-12

      Nothing varies.

    Place 2: a.py:10, same, 24 tokens
      #1  a.py:1-6
      #2  a.py:8-13

      Nothing varies.

    Place 3: a.py:8, same, 20 tokens
      #1  a.py:1-5
      #2  a.py:6-10

      Nothing varies.

    Place 4: a.py:11, same, 20 tokens
      #1  a.py:1-5
      #2  a.py:9-13

      Nothing varies.

    Place 5: a.py:7, same, 16 tokens
      #1  a.py:1-4
      #2  a.py:5-8

      Nothing varies.

    Place 6: a.py:12, same, 16 tokens
      #1  a.py:1-4
      #2  a.py:10-13

      Nothing varies.

    Place 7: a.py:6, same, 12 tokens
      #1  a.py:1-3
      #2  a.py:4-6

      Nothing varies.

    Place 8: a.py:13, same, 12 tokens
      #1  a.py:1-3
      #2  a.py:11-13

      Nothing varies.

    Place 9: a.py:1, same, 8 tokens
      #1  a.py:3-4
      #2  a.py:1-2

      Nothing varies.

    Place 10: a.py:5, same, 8 tokens
      #1  a.py:2-3
      #2  a.py:4-5

      Nothing varies.

    Place 11: a.py:2, same, 4 tokens
    Place 12: a.py:4, same, 4 tokens

    12 places in 1 file.

    """
}

test "the asked file is spelled as it's printed, and another that's skipped is still named" {
  Fs.write_file(
    "src/a\tb.py",
    """
      def show(items):
          total = sum(items)
          print(f"Total: \{total}")
          return total - 1
      """,
  )

  Fs.write_file(
    "src/c.py",
    """
      def show(items):
          due = sum(items)
          print(f"Total: \{total}")
          return due + 1
      """,
  )

  Fs.write_file("src/bad.py", "x = )\n")
  expect run("--min-tokens 15 --at a\\x09b.py:4-99 src") == 1
  expect Log.lines.size == 1 and Log.lines[0].contains("bad.py")
  expect Stdout.out == """
    Place 1: c.py:4, changed, 16 tokens
      #1  a\\x09b.py:1-4
      #2  c.py:1-4

      line in #1  kind       #1     #2
      2           name       total  due
      3           unrenamed  total  total

    1 place in 2 files.

    """
}

test "the asked file's name may start with a dash, and hold a colon" {
  Fs.write_file("shop/-a:1.py", orders)
  expect run("shop -m 23 --at -a:1.py:2") == 0 and Stdout.out.ends_with("2 places in 3 files.\n")
}

test "a range with no code gives no report" {
  Fs.write_file("src/orders.py", order_total)
  Fs.write_file("src/refunds.py", amount_due)
  expect run("--min-tokens 25 --at refunds.py:7 src") == 2
  expect Log.lines == ["copied-blocks: --at: that range holds no code"]
  expect Stdout.out == ""
}

test "nor does a file that was skipped" {
  Fs.write_file("src/orders.py", order_total)
  Fs.write_file("src/bad.py", "x = 1\ny = )\n")
  expect run("--min-tokens 25 --at bad.py:1 src") == 2
  expect Log.lines == [
    `copied-blocks: skipped "bad.py": line 2: unmatched ')'`,
    "copied-blocks: --at: that file wasn't searched, or isn't spelled as locations print it",
  ]
  expect Stdout.out == ""
}

test "nor does a value that's malformed or out of order, or a file that wasn't searched" {
  for name in ["notes.txt", ".venv/a.py"] { Fs.write_file("shop/{name}", orders) }
  file_details.make_symlink("orders.py", "shop/link.py")
  value = each(
    "",
    "orders.py",
    "orders.py:0",
    "orders.py:2-1",
    "shop/orders.py:1",
    "notes.txt:1",
    ".venv/a.py:1",
    "link.py:1",
  )
  expect run("shop -m 10 --at={value}") == 2 and Stdout.out == "" and Log.lines.size == 1
}

test "if the asked file's folder couldn't be read, that's given as the reason" {
  file_details.chmod("shop/sales", 0)
  expect run("shop --at sales/refunds.py:4") == 2 and Stdout.out == ""
  expect Log.lines.size == 2 and Log.lines[0].starts_with(`copied-blocks: skipped "shop/sales"`)
}

test "a list of places that can't be written is an error" {
  Stdout.write_unbuffered.answer_next(:failed(:full))
  expect run("shop -m 10 --at orders.py:2") == 2 and Log.lines.size == 1
}
