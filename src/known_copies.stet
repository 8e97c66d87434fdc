// Remembers long copies. Forks of a file make thousands of long families that share their lines.
// But any part of a copy is a copy, so those lines needn't be read again for each family.
import ./code { Token }
import ./family { are_copies }

// A copy is filed once for each block of this many tokens that it fills, so that a part of it is
// found by one lookup of the block where that part starts. Smaller blocks would take more memory,
// and larger ones would leave more copies too short to be filed. It changes no answer.
const block_tokens = 256

pub type KnownCopies {
  pub readonly tokens: [Token],
  // By the distance between the two passages, and by a block of the first.
  filed: Map<(Int, Size), Copies> = Map(),
}
  claim every _, copies in @filed { are_copies(@tokens, copies.a, copies.b, copies.size) }

// Two passages of `size` tokens, by their first tokens.
data Copies { a: Size, b: Size, size: Size }

pub fn KnownCopies.new(tokens: [Token]) -> KnownCopies { KnownCopies { tokens } }

pub fn KnownCopies.add(edit self, a: Size, b: Size, size: Size) {
  proved require are_copies(@tokens, a, b, size)

  first_block = a / block_tokens
  for block in first_block..first_block + size / block_tokens {
    @filed[(b - a, block)] = Copies { a, b, size }
  }
}

// Whether the passages at `a` and `b` are the same part of two that were added. False only means
// that they aren't known to be copies.
pub fn KnownCopies.has(self, a: Size, b: Size, size: Size) -> Bool {
  claim if result { are_copies(@tokens, a, b, size) }

  known = @filed.get((b - a, a / block_tokens)) else return false
  a - known.a == b - known.b and known.a <= a and a + size <= known.a + known.size
}
