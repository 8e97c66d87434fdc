// Runs the whole command on a fake disk, which starts with the folder shop/. A test file gets these
// fakes by `with main`.
import system { FakeDisk, FakeEnv, FakeLog, FakeStdout }

pub const orders = """
  def total(items):
      amount = 0
      for item in items:
          amount += item.price * 1.2
      return amount
  """

const refunds = """
  class Refund:
      def owed(lines):
          # Pasted from orders.py.
          due = 0

          for line in lines:
              due += line.price * 1.1
          return due
  """

pub const shop_report = """
  Family 1: 2 copies of 23 tokens
    #1  orders.py:1-5
    #2  sales/refunds.py:2-8

    line in #1  kind     #1      #2
    1           name     total   owed
    1           name     items   lines
    2           name     amount  due
    3           name     item    line
    4           literal  1.2     1.1

  1 family of copies in 2 files.

  """

fn shop() -> FakeDisk {
  var disk = FakeDisk.new()
  disk.write_file("shop/orders.py", orders)
  disk.write_file("shop/sales/refunds.py", refunds)
  disk
}

with Env = FakeEnv.new(),
  Fs, Disk, FileInfo, FileControl = shop(),
  Log = FakeLog.new(),
  Stdout, Console = FakeStdout.new()

pub fn run(command: Str) -> u8 {
  Env.arguments = command.words().map(word => "{word}")
  main()
}

pub fn printed_by(command: Str) -> Text {
  earlier = Stdout.out.size
  expect run(command) == 0
  Stdout.out[earlier..].utf8() else panic("a report is text")
}

// Searches a.py, b.py and so on, one for each source. None of them may be skipped.
pub fn report_on(sources: [Str], min_tokens: Int, options: Str = "") -> Text {
  for at, source in sources { Fs.write_file("src/{Char(u8('a' + at))}.py", "{source}\n") }
  report = printed_by("--min-tokens {min_tokens} {options} src")
  expect Log.lines.is_empty()
  report
}

pub fn write_five_line_copies() {
  Fs.write_file(
    "src/orders.py",
    """
      def total(items):
          result = 0
          for item in items:
              result += item.price
          return result

      """,
  )

  Fs.write_file(
    "src/refunds.py",
    """
      def due(lines):
          result = 0
          for line in lines:
              result += line.price
          return result

      """,
  )
}
