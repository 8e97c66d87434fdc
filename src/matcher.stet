// Compares passages up to renaming, with Brenda Baker's encoding: a name is replaced by the
// distance back to its last use in the passage, or by 0 if it has none. Two passages then have the
// same symbols exactly when they're copies.
import ./code { Code, Span, Token }

pub type Matcher {
  code: read Code,
  // One for each token. A name has the distance back to its last use anywhere, and the other
  // tokens have negative numbers.
  symbols: List<Int>,
  // For each distance between two passages, the lines that last matched at that distance. What's
  // left of a match after its first line still matches, so a long copy is read once, and not once
  // for each of its lines.
  last_matches: List<Span>,
  // Of the matches with one earlier passage, the one that has reached furthest. The lines in it
  // match whatever their counterparts do, so a run of repeats is read once too, and not once for
  // each repeat.
  furthest: Match = Match {},
}

// The passage that starts at line `earlier` is a copy of the lines in `later`.
data Match { earlier: Size = 0, later: Span = Span {} }

pub fn Matcher.new(code: Code) -> Matcher {
  var last_uses = List<Size?>.filled(code.texts.size, none), symbols = List<Int>()
  for at, token in code.tokens {
    distance = if last_uses[token.spelling] is some(last) { at - last } else { 0 }
    symbols.push(symbol_of(token, distance))
    if token.kind == :name { last_uses[token.spelling] = at }
  }

  Matcher { code, symbols, last_matches: List.filled(code.lines.size, Span {}) }
}

fn symbol_of(token: Token, distance: Size) -> Int {
  match token.kind {
    :name => distance
    :literal => -1
    :newline => -2
    :indent => -3
    :dedent => -4
    :syntax => -5 - token.spelling
  }
}

// No token is taken for one of another kind, and no keyword or operator for another.
pub proof fn symbols_are_distinct(a: Token, b: Token, distance_a: Size, distance_b: Size) {
  claim if symbol_of(a, distance_a) == symbol_of(b, distance_b) {
    a.kind == b.kind and (a.kind != :syntax or a.spelling == b.spelling)
  }
}

// The symbols of the passage that starts at line `first`, from where it has `from` lines to where
// it has `to`.
pub fn Matcher.pattern(self, first: Size, from: Size, to: Size) -> List<Int> {
  origin = @code.lines[first].start
  var pattern = List<Int>()
  for offset in @code.tokens_in(first, from)..@code.tokens_in(first, to) {
    pattern.push(@symbol(origin, offset))
  }

  pattern
}

// Counts the whole lines for which the passages that start at lines `a` and `b` are copies. They
// may overlap.
pub fn Matcher.common_lines(edit self, a: Size, b: Size) -> Size {
  require a < b

  room = min(@code.lines[a].limit - a, @code.lines[b].limit - b)
  var count = min(room, max(@remembered_lines(a, b), @implied_lines(a, b)))
  while count < room and @next_line_matches(a, b, count) { count += 1 }
  @last_matches[b - a] = Span { from: a, to: a + count }
  if @furthest.earlier != a or b + count > @furthest.later.to {
    @furthest = Match { earlier: a, later: Span { from: b, to: b + count } }
  }

  count
}

// How many lines at `a` and `b` are known to match, from the last match at their distance.
fn Matcher.remembered_lines(self, a: Size, b: Size) -> Size {
  known = @last_matches[b - a]
  if known.from <= a < known.to { known.to - a } else { 0 }
}

// How many are known to match because `b` is inside a copy of the passage at `a`.
fn Matcher.implied_lines(self, a: Size, b: Size) -> Size {
  later = @furthest.later
  if @furthest.earlier != a or not (later.from < b < later.to) { return 0 }
  min(@remembered_lines(a, a + b - later.from), later.to - b)
}

fn Matcher.next_line_matches(self, a: Size, b: Size, matched: Size) -> Bool {
  end = @code.tokens_in(a, matched + 1)
  if end != @code.tokens_in(b, matched + 1) { return false }

  (origin_a, origin_b) = (@code.lines[a].start, @code.lines[b].start)
  for offset in @code.tokens_in(a, matched)..end {
    if @symbol(origin_a, offset) != @symbol(origin_b, offset) { return false }
  }

  true
}

fn Matcher.symbol(self, origin: Size, offset: Size) -> Int {
  symbol = @symbols[origin + offset]
  if symbol > offset { 0 } else { symbol }
}
