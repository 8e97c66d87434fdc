// Finds the places that need the same fix as the asked lines. Every line is tried as a place, by
// growing one passage around it and another around the asked lines. Most part within a line.
import ./code { Code, Span }
import ./pairing { Pairing }
import ./place { Kind, Passage, Place, is_sound }

// Returns the places in the order that they're listed.
pub fn find_places(code: Code, asked: Span, min_words: Int) -> List<Place> {
  require asked.from < asked.to <= code.lines.size, min_words >= 1
  claim every found in result { is_sound(code.tokens, found, min_words) }
  claim every later in 0..result.size {
    every earlier in 0..later { result[earlier].line != result[later].line }
  }

  var search = Search.new(code, asked, min_words), pairs = List<Pair>()
  for line in 0..code.lines.size {
    for kind in Kind.all {
      pairs.push(search.largest_pair(kind, line) else continue)
      if kind == :same { break }  // It's always listed, so no other kind at this line can be.
    }
  }

  // The sort is stable, so ties stay in the order of their lines, and then of their kinds.
  pairs.sort_by(pair => (pair.kind != :same, -pair.words))

  var places = List<Place>(), listed = Set<Size>(), resumed_at = Set<Size>()
  for pair in pairs {
    invariant every earlier in places { listed.has(earlier.line) }

    // Two pairs that compare the same lines before the asked ones have the same place. Two that
    // compare the same lines after them both do so from the first of those on.
    if listed.has(pair.facing.from) or (pair.after > 0 and resumed_at.has(pair.facing.to)) {
      continue
    }

    found = search.place_of(pair)
    if not found.passes_check(code.tokens, min_words) {
      panic("the search proposed a place that its passages don't show")
    }

    listed.add(found.line)
    if pair.after > 0 { resumed_at.add(pair.facing.to) }
    places.push(found)
  }

  places
}

// Two passages, by how many lines they have before and after the asked lines and those `facing`
// them. For a missing place no lines face them, and `facing` is just where they'd go.
data Pair { kind: Kind, facing: Span, before: Size, after: Size, words: Int }

type Search {
  code: read Code,
  asked: Span,
  min_words: Int,
  file: Span,  // the lines of the asked file
  // For each number of lines after the asked ones, how many are left once those that a passage
  // can't end with are dropped.
  trimmed: List<Size>,
  pairing: Pairing,
}

fn Search.new(code: Code, asked: Span, min_words: Int) -> Search {
  file = code.lines_of(code.file_of(code.lines[asked.from].start))
  var trimmed: List<Size> = [0]
  for at, line in code.lines[asked.to..file.to] {
    trimmed.push(if line.can_end { at + 1 } else { trimmed[at] })
  }

  Search { code, asked, min_words, file, trimmed, pairing: Pairing.new(code) }
}

// Of the pairs that show this kind of place at `line`, finds the largest, or on a tie the earliest.
fn Search.largest_pair(edit self, kind: Kind, line: Size) -> Pair? {
  facing = Span { from: line, to: if kind == :missing { line } else { line + @asked.size() } }

  // How many lines the passages can grow by before they overlap.
  room = max(facing.from - @asked.to, @asked.from - facing.to)
  if room < 0 or facing.to > @code.lines.size or not @start_pair(kind, facing) { return none }

  // A name before the asked lines may clash with one after them, so the earliest start isn't always
  // the best. Each later one is tried too, and reaches at least as far.
  most_before = @grow_before(facing, room)
  var best: Pair? = none, reach = 0, earliest_start = @add_after(facing, 0)
  for before in reverse 0..=most_before {
    while before + reach < room and earliest_start <= @code.lines[@asked.from - before].start {
      reach += 1
      earliest_start = @add_after(facing, reach)
    }

    pair = @trimmed_pair(kind, facing, before, reach) else continue
    if best is not some(larger) or pair.words > larger.words { best = pair }
  }

  if best is not none and @blocks_agree(facing) { best } else { none }
}

// Starts a new pair with the asked lines. Returns false if there can't be one.
fn Search.start_pair(edit self, kind: Kind, facing: Span) -> Bool {
  opposite = if kind == :missing { @asked.to } else { @asked.from }
  if opposite == @file.to { return false }

  @pairing.restart(@code.lines[facing.from].depth - @code.lines[opposite].depth)
  if kind != :same { return true }
  for at in 0..facing.size() {
    if @pairing.add(@asked.from + at, facing.from + at) != 0 { return false }
  }

  true
}

// Adds lines before the asked ones for as long as they're copies, and counts them.
fn Search.grow_before(edit self, facing: Span, room: Size) -> Size {
  most = min(room, min(@asked.from - @file.from, facing.from))
  for before in 1..=most {
    if @pairing.add(@asked.from - before, facing.from - before) != 0 { return before - 1 }
  }

  most
}

// Adds the next line after the asked ones, when `reach` have been added. Returns the first token
// that our passage may start at if it's to hold that line, or one past them all if there's no such
// line.
fn Search.add_after(edit self, facing: Span, reach: Size) -> Int {
  (ours, theirs) = (@asked.to + reach, facing.to + reach)
  if ours == @file.to or theirs == @code.lines.size { return @code.tokens.size }
  @pairing.add(ours, theirs)
}

// Cuts copies that go on for `reach` lines after the asked ones back to where both may run and end.
// Returns none if too little is left.
fn Search.trimmed_pair(self, kind: Kind, facing: Span, before: Size, reach: Size) -> Pair? {
  lines = @code.lines
  first = @asked.from - before
  allowed = min(lines[first].limit - @asked.to, lines[facing.from - before].limit - facing.to)
  if allowed < 0 { return none }

  after = @trimmed[min(reach, allowed)]
  if kind == :missing and (before == 0 or after == 0) { return none }
  if not lines[@asked.to + after - 1].can_end or not lines[facing.to + after - 1].can_end {
    return none
  }

  left_out = if kind == :same { 0 } else { @code.words_in(@asked.from, @asked.size()) }
  words = @code.words_in(first, before + @asked.size() + after) - left_out
  if words >= @min_words { Pair { kind, facing, before, after, words } } else { none }
}

// Whether the asked lines and those facing them open and close the same blocks.
fn Search.blocks_agree(self, facing: Span) -> Bool {
  (ours, theirs) = (@code.lines[@asked.from..], @code.lines[facing.from..facing.to])
  for at, line in theirs {
    if line.depth - theirs[0].depth != ours[at].depth - ours[0].depth { return false }
  }

  true
}

fn Search.place_of(self, pair: Pair) -> Place {
  Place {
    kind: pair.kind,
    line: pair.facing.from,
    words: pair.words,
    ours: @passage_around(@asked, pair),
    theirs: @passage_around(pair.facing, pair),
  }
}

// Where `middle` is left out, so are the indents and dedents on both sides of it.
fn Search.passage_around(self, middle: Span, pair: Pair) -> Passage {
  first = middle.from - pair.before
  (start, end) = (@code.lines[first].start, @code.lines[middle.to + pair.after - 1].end)
  if pair.kind == :same { return Passage { start, gap_start: end, gap_end: end, end } }

  gap_start = start + @code.tokens_in(first, pair.before)
  Passage { start, gap_start, gap_end: end - @code.tokens_in(middle.to, pair.after), end }
}
