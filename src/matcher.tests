import random
import ./checker { Checker }
import ./family { Family }
import ./helpers { Samples, code_of, source_of }

test "a match ends at the line where a name would get a second partner" {
  code = code_of(["a = f(1)\nb = a\nc = a", "x = g('s')\ny = x\nz = y"])
  var matcher = Matcher.new(code)
  expect matcher.common_lines(0, 3) == 2
  expect matcher.common_lines(1, 4) == 1
  expect matcher.common_lines(2, 5) == 1
}

test "a match may go further once its first line is left out" {
  code = code_of(["a\nb + 1\na()", "x\ny + 1\nz()"])
  var matcher = Matcher.new(code)
  expect matcher.common_lines(0, 3) == 2
  expect matcher.common_lines(1, 4) == 2
}

test "a match ends where the blocks differ" {
  code = code_of(["if a:\n  b\n  c", "if a:\n  b\nc"])
  var matcher = Matcher.new(code)
  expect matcher.common_lines(0, 3) == 2
}

test "what's left of a match still stops at a definition that's less indented" {
  source = "if a:\n  b\ndef c():\n  d"
  code = code_of([source, source])
  var matcher = Matcher.new(code)
  expect matcher.common_lines(0, 4) == 4
  expect matcher.common_lines(1, 5) == 1
}

test "it agrees with the proved check" (samples: Samples) {
  code = code_of([source_of(samples)])
  var matcher = Matcher.new(code)
  for a in 0..code.lines.size {
    for b in a + 1..code.lines.size {
      common = matcher.common_lines(a, b)
      room = min(code.lines[a].limit - a, code.lines[b].limit - b)
      expect common <= room
      for count in 1..=min(room, b - a) {
        family = Family {
          starts: [code.lines[a].start, code.lines[b].start],
          size: code.tokens_in(a, count),
        }

        var checker = Checker.new(code)
        expect checker.passes(family, 0) == (count <= common)
        expect (matcher.pattern(a, 0, count) == matcher.pattern(b, 0, count)) == (count <= common)
      }
    }
  }
}

test "what it remembers never changes an answer, in whatever order it's asked" {
  lines = ["a = a\n", "a = b\n"]
  for number in 0..2.pow(8) {
    code = code_of([List.filled_by(8, place => lines[number / 2.pow(place) % 2]).join("")])
    var matcher = Matcher.new(code), rng = random.new(u64(number))
    for _ in 0..100 {
      b = 1 + rng.below(7)
      a = rng.below(b)
      var fresh = Matcher.new(code)
      expect matcher.common_lines(a, b) == fresh.common_lines(a, b)
    }
  }
}
