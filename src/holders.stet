// Finds the groups that may hold a line. A member is filed under the one or two blocks of lines
// that it lies in, among blocks of about its own length. So a long one takes no more room than a
// short one, however many groups share its lines.
import ./search { Group }

// By the blocks' length, and then by block, the numbers of the groups with a member there.
pub type Holders { numbers: Map<Size, Map<Size, List<Size>>> = Map() }

pub fn Holders.new() -> Holders { Holders {} }

pub fn Holders.add(edit self, number: Size, group: Group) {
  var block_lines = 1
  while block_lines < group.count { block_lines *= 2 }

  edit blocks = @numbers.get_or_insert(block_lines, Map())
  for first in group.firsts {
    for block in first / block_lines..=(first + group.count - 1) / block_lines {
      blocks.get_or_insert(block, []).push(number)
    }
  }
}

// Tries each group that has a member with `line` in it, and some that only have one nearby.
pub fn Holders.any_near(self, line: Size, accepts: fn(Size) -> Bool) -> Bool {
  @numbers.any(
    (block_lines, blocks) => blocks.get(line / block_lines) is some(near) and near.any(accepts)
  )
}
