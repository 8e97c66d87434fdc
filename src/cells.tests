test "short values are shown whole, on one line" {
  expect fit(["1", "'''a\nb'''", "'\u{1b}[0m'"]) == ["1", "'''a↵b'''", "'\u{fffd}[0m'"]
}

test "a value is only cut if it has more than 32 characters" {
  start = "é".repeat(31)
  expect fit(["{start}1", "{start}2"]) == ["{start}1", "{start}2"]
  expect fit(["1{start}", "22{start}"]) == ["1{start}", "22{"é".repeat(30)}…"]
}

test "long values are shown from just before they differ" {
  (start, end) = ("é".repeat(40), "z".repeat(40))
  expect fit(["{start}1{end}", "{start}2"]) == ["…éééééééé1{"z".repeat(23)}…", "…éééééééé2"]
}

test "values that would look the same are numbered" {
  long = "a".repeat(32)
  expect fit(["b", "{long}1", "{long}2", "{long}1"])
    == ["b", "{long}…", "{long}… (variant 2)", "{long}…"]
}

table Piece | source: Str {
  short     | "a"
  long      | "the quick brown fox jumps over it"
  line      | "\n"
  arrow     | "↵"
  tab       | "\t"
  bell      | "\x07"
}

test "cells are equal only where the values are" (a: List<Piece>, b: List<Piece>, c: List<Piece>) {
  values = [a + b, a + c, c, a + b].map(pieces => pieces.map(piece => piece.source).join(""))
  cells = fit(values.map(value => value[..]))
  for i in 0..4 {
    for j in 0..i { expect (cells[i] == cells[j]) == (values[i] == values[j]) }
  }
}
