// A place that needs the same fix as the asked lines, and a proved test of the two passages that
// show it. As with a family, nothing is listed that hasn't passed this test.
import ./code { Token, count_words }
import ./copies { check_copies }
import ./family { are_copies }

// What the other passage has where the asked lines are: a copy of them, other lines, or nothing.
pub type Kind = same | changed | missing

// The tokens `start..end`. Those in `gap_start..gap_end` are left out when it's compared.
pub data Passage { start: Size, gap_start: Size, gap_end: Size, end: Size }
  where start <= gap_start <= gap_end <= end

pub data Place {
  kind: Kind,
  line: Size,       // the logical line that needs the fix
  words: Int,       // how many words of each passage are compared
  ours: Passage,    // #1, which holds the asked lines
  theirs: Passage,  // #2, which holds the place
}

spec fn without_gap(tokens: [Token], passage: Passage) -> [Token] {
  tokens[passage.start..passage.gap_start] + tokens[passage.gap_end..passage.end]
}

// The passages don't overlap, even in their gaps. What's compared of them makes two copies, which
// have the size that the place says, and at least `min_words`.
pub spec fn is_sound(tokens: [Token], place: Place, min_words: Int) -> Bool {
  if place.ours.end > tokens.size or place.theirs.end > tokens.size { return false }

  (ours, theirs) = (without_gap(tokens, place.ours), without_gap(tokens, place.theirs))
  (place.ours.end <= place.theirs.start or place.theirs.end <= place.ours.start)
    and ours.size == theirs.size
    and ours.size > 0
    and are_copies(ours + theirs, 0, ours.size, ours.size)
    and place.words == ours.count(token => token.kind is :name | :literal | :syntax)
    and place.words >= min_words
}

pub fn Place.passes_check(self, tokens: [Token], min_words: Int) -> Bool {
  claim result == is_sound(tokens, self, min_words)

  if @ours.end > tokens.size or @theirs.end > tokens.size { return false }
  if @ours.start < @theirs.end and @theirs.start < @ours.end { return false }

  (ours, theirs) = (@ours.compared(tokens), @theirs.compared(tokens))
  ours.size == theirs.size
    and ours.size > 0
    and @words == count_words(ours)
    and @words >= min_words
    and check_copies(ours + theirs, 0, ours.size, ours.size)
}

pub fn Passage.compared(self, tokens: [Token]) -> List<Token> {
  tokens[@start..@gap_start] + tokens[@gap_end..@end]
}

// Where in the code the token at `offset` of those that are compared is.
pub fn Passage.position_of(self, offset: Size) -> Size {
  position = @start + offset
  if position < @gap_start { position } else { position + @gap_end - @gap_start }
}
