// Which files are searched, and how a run ends.
import file_details
import system

with main

test "a renamed copy is found across folders" {
  expect run("shop --min-tokens 23") == 0 and Stdout.out == shop_report and Log.lines.is_empty()
}

test "every Python file is searched, even if it's empty, hidden or under a name with dots" {
  for name in ["v1.2/a.py", "a/b/c/d.py", ".a.py", "a.py/a.b.py"] {
    Fs.write_file("shop/{name}", orders)
  }

  Fs.write_file("shop/__init__.py", "")
  expect run("shop -m 10") == 0 and Stdout.out.starts_with("Family 1: 6 copies of 23 tokens\n")
  expect Stdout.out.ends_with("1 family of copies in 7 files.\n")
}

test "other files, hidden folders and links aren't searched" {
  for name in ["notes.txt", "copy", "a.pyc", "a.py.bak", ".venv/a.py", "sales/.old/a.py"] {
    Fs.write_file("shop/{name}", orders)
  }

  file_details.make_symlink("orders.py", "shop/link.py")
  expect run("shop -m 10") == 0 and Stdout.out == shop_report
}

test "only the files that were searched are counted" {
  source = """
    def total(items):
        result = 0
        for item in items:
            result += item.price
        return result

    """

  for name in [
    ".old.py", "shop/orders.py", ".venv/orders.py", "shop/.cache/orders.py", "shop/orders.py.bak",
  ] {
    Fs.write_file("src/{name}", source)
  }

  Fs.write_file("src/shop/__init__.py", "")
  Fs.write_file("src/notes.txt", "f(\n")
  expect run("-m 15 src") == 0 and Log.lines.is_empty()
  expect Stdout.out == """
    Family 1: 2 copies of 21 tokens
      #1  .old.py:1-5
      #2  shop/orders.py:1-5

      Nothing varies.

    1 family of copies in 3 files.

    """
}

test "a file that isn't Python is named, and the rest are searched" {
  Fs.write_file("shop/broken.py", orders + "\n  x = 1\n")
  expect run("shop -m 10") == 1 and Stdout.out == shop_report
  expect Log.lines == [
    `copied-blocks: skipped "broken.py": line 6: unindent does not match any outer indentation level`,
  ]
}

test "so is a file or a folder that can't be read" {
  Fs.write_file("shop/private/a.py", orders)
  denied = each("shop/private", "shop/private/a.py")
  file_details.chmod(system.any_path(denied), 0)
  expect run("shop -m 10") == 1 and Stdout.out == shop_report
  expect Log.lines.size == 1 and Log.lines[0].contains(denied)
}

test "everything that's skipped is named, and not just the first" {
  for name in ["a.py", "b/c.py", "d.py", "z.py"] { Fs.write_file("shop/{name}", "f(") }
  file_details.chmod("shop/b", 0)
  file_details.chmod("shop/d.py", 0)
  expect run("shop -m 10") == 1 and Stdout.out == shop_report and Log.lines.size == 4
  for name in ["a.py", "shop/b", "d.py", "z.py"] {
    expect Log.lines.count(line => line.contains(name)) == 1
  }
}

// Python 3.11 refuses this file by itself. slow/newer_pythons.py tries the versions that don't.
test "a file that ends inside an f-string is named, and the rest are searched" {
  for name in ["a", "b"] { Fs.write_file("src/{name}.py", "x = go(1, 2)\n") }
  Fs.write_file("src/bad.py", "if a:\n  f'''\{)\nx = go(1, 2)\n")
  expect run("--min-tokens 5 src") == 1
  expect Log.lines.size == 1 and Log.lines[0].contains("bad.py")
  expect Stdout.out == """
    Family 1: 2 copies of 8 tokens
      #1  a.py:1-1
      #2  b.py:1-1

      Nothing varies.

    1 family of copies in 2 files.

    """
}

test "a file is still searched if Python would refuse or warn of its f-string" {
  source = "x = go(f'{each(`{}`, `{a b}`, `{a!}`, `{a +}`, `{a²}`, `\d{a}`, `{1 is 1}`)}')"
  expect report_on([source, source], 5).starts_with("Family 1: 2 copies of 6 tokens\n")
}

test "a report that can't be written is an error, whether or not a file was skipped" {
  if each(false, true) { Fs.write_file("shop/broken.py", "f(") }
  Stdout.write_unbuffered.answer_next(each(:failed(:full), :failed(:closed), :torn(1)))
  expect run("shop -m 10") == 2
  expect Log.lines.any(line => line.starts_with("copied-blocks: the report is incomplete: "))
}

test "whatever fails, a status of 0 comes with the full report, and any other with a reason" {
  status = simulate(() => run("shop -m 10"))
  expect (status == 0) == Log.lines.is_empty()
  if status == 0 { expect Stdout.out == shop_report }
  if status == 1 { expect Stdout.out.contains(" of copies in ") }
}
