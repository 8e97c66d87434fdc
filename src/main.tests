import file_details
import system { FakeDisk, FakeEnv, FakeLog, FakeStdout }

const orders = """
  def total(items):
      amount = 0
      for item in items:
          amount += item.price * 1.2
      return amount
  """

const refunds = """
  class Refund:
      def owed(lines):
          # Pasted from orders.py.
          due = 0

          for line in lines:
              due += line.price * 1.1
          return due
  """

const expected = """
  Family 1: 2 copies of 23 tokens
    #1  orders.py:1-5
    #2  sales/refunds.py:2-8

    line in #1  kind     #1      #2
    1           name     total   owed
    1           name     items   lines
    2           name     amount  due
    3           name     item    line
    4           literal  1.2     1.1

  1 family of copies in 2 files.

  """

fn shop() -> FakeDisk {
  var disk = FakeDisk.new()
  disk.write_file("shop/orders.py", orders)
  disk.write_file("shop/sales/refunds.py", refunds)
  disk
}

with Env = FakeEnv.new(),
  Fs, Disk, FileInfo, FileControl = shop(),
  Log = FakeLog.new(),
  Stdout, Console = FakeStdout.new()

fn run(command: Str) -> u8 {
  Env.arguments = command.words().map(word => "{word}")
  main()
}

test "a renamed copy is found across folders" {
  expect run("shop --min-tokens 23") == 0 and Stdout.out == expected and Log.lines.is_empty()
}

test "shorter copies than the minimum aren't reported" {
  expect run(each("shop", "shop -m 24", "shop -m 9223372036854775807")) == 0
  expect Stdout.out == "0 families of copies in 2 files.\n"
}

test "other files, hidden folders and links aren't searched" {
  for name in ["notes.txt", ".venv/a.py", "sales/.old/a.py"] {
    Fs.write_file("shop/{name}", orders)
  }

  file_details.make_symlink("orders.py", "shop/link.py")
  expect run("shop -m 10") == 0 and Stdout.out == expected
}

test "a file that isn't Python is named, and the rest are searched" {
  Fs.write_file("shop/broken.py", orders + "\n  x = 1\n")
  expect run("shop -m 10") == 1 and Stdout.out == expected
  expect Log.lines == [
    `copied-blocks: skipped "broken.py": line 6: unindent does not match any outer indentation level`,
  ]
}

test "so is a file or a folder that can't be read" {
  Fs.write_file("shop/private/a.py", orders)
  denied = each("shop/private", "shop/private/a.py")
  file_details.chmod(system.any_path(denied), 0)
  expect run("shop -m 10") == 1 and Stdout.out == expected
  expect Log.lines.size == 1 and Log.lines[0].contains(denied)
}

test "a wrong command line gives no report" {
  expect run(each("", "missing", "shop/orders.py", "shop -m 0", "shop -m few")) == 2
  expect Stdout.out == "" and not Log.lines.is_empty()
}

test "a report that can't be written is an error, whether or not a file was skipped" {
  if each(false, true) { Fs.write_file("shop/broken.py", "f(") }
  Stdout.write_unbuffered.answer_next(each(:failed(:full), :failed(:closed), :torn(1)))
  expect run("shop -m 10") == 2
  expect Log.lines.any(line => line.starts_with("copied-blocks: the report is incomplete: "))
}
