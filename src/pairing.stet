// Compares two passages, ours and theirs, as they grow a line at a time at either end. A Matcher
// can't do that, since it knows a name by the distance to its last use, which a gap would change.
import ./code { Code }

pub type Pairing {
  code: read Code,
  // For each spelling, where its passage last uses it as a name. That's `base` plus the end of our
  // token at that use, so two names are partners if they have the same number.
  our_uses: List<Int>,
  their_uses: List<Int>,
  // Numbers up to this one are left from earlier pairs, which saves clearing the lists.
  base: Int = 0,
  // How many blocks deeper their passage is than ours.
  shift: Int = 0,
}

pub fn Pairing.new(code: Code) -> Pairing {
  unused = List<Int>.filled(code.texts.size, 0)
  Pairing { code, our_uses: unused, their_uses: unused }
}

// Starts on two empty passages.
pub fn Pairing.restart(edit self, shift: Int) {
  @base += @code.tokens.size
  @shift = shift
}

// Adds a line to each passage. Returns the first token that ours may start at, if it's to hold this
// line and be a copy of theirs. That's 0 if the lines clash with nothing that was added, and is
// past our line's start if they aren't copies even by themselves.
pub fn Pairing.add(edit self, our_line: Size, their_line: Size) -> Int {
  (ours, theirs) = (@code.lines[our_line], @code.lines[their_line])
  if ours.words != theirs.words or ours.depth + @shift != theirs.depth { return ours.end }

  var clash = @base
  for offset in 0..ours.words {
    (left, right) = (@code.tokens[ours.start + offset], @code.tokens[theirs.start + offset])
    if left.kind != right.kind or (left.kind == :syntax and left != right) { return ours.end }
    if left.kind != :name { continue }

    (our_use, their_use) = (@our_uses[left.spelling], @their_uses[right.spelling])
    if our_use != their_use { clash = max(clash, max(our_use, their_use)) }

    // A line that's added at the start mustn't hide a later use.
    here = @base + ours.start + offset + 1
    @our_uses[left.spelling] = max(our_use, here)
    @their_uses[right.spelling] = max(their_use, here)
  }

  clash - @base
}
