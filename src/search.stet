// Finds the passages that have copies. Each line is indexed by the shortest run of tokens that's
// long enough to report. Lines with the same run then grow as one group, which splits where its
// members part, so a thousand copies don't cost a million comparisons.
import splitmix
import ./code { Code }
import ./matcher { Matcher }

// Passages of `count` logical lines that are copies of each other, by their first lines in order.
pub data Group {
  firsts: List<Size>,
  count: Size,
  overlapped: List<Size> = [],  // further copies, which are left out because they start in a member
}

// Returns groups whose members don't overlap, each grown as far as it goes. Most of them are only
// the tail of another.
pub fn find_groups(code: Code, min_words: Int) -> List<Group> {
  var search = Search { code, min_words, matcher: Matcher.new(code) }
  for _, firsts in search.index() {
    if firsts.size < 2 { continue }
    for seed in search.split(firsts, 0) { search.grow(seed) }
  }

  take search.found
}

type Search { code: read Code, min_words: Int, matcher: Matcher, found: List<Group> = [] }

// A passage that's a copy of its group's first member for `reach` lines.
data Member { first: Size, reach: Size }

// Only hashes are kept, to save memory. `split` tells apart any runs that share one.
fn Search.index(self) -> Map<u64, List<Size>> {
  var index = Map<u64, List<Size>>()
  for first in 0..@code.lines.size {
    count = @next_count(first, 0) else continue
    var hash: u64 = 0
    for symbol in @matcher.pattern(first, 0, count) {
      hash = splitmix.mix(hash +% u64.wrap(symbol))
    }

    index.get_or_insert(hash, []).push(first)
  }

  index
}

// Takes passages that match for `matched` lines, and groups them by what comes next.
fn Search.split(self, firsts: [Size], matched: Size) -> List<Group> {
  var groups = Map<List<Int>, Group>()
  for first in firsts {
    count = @next_count(first, matched) else continue
    pattern = @matcher.pattern(first, matched, count)
    groups.get_or_insert(pattern, Group { firsts: [], count }).firsts.push(first)
  }

  groups.values().filter(group => group.firsts.size >= 2)
}

fn Search.grow(edit self, seed: Group) {
  seed_apart = without_overlaps(seed.firsts, seed.count)
  var pending: List<Group> = [seed]
  while pending.pop() is some(group) {
    leader = group.firsts[0]
    var members = List<Member>(), count = group.count
    for first in group.firsts { members.push(Member { first, reach: @reach(leader, first) }) }

    while members.size >= 2 {
      // Code that repeats back to back matches itself, shifted by one repeat. Four repeats are best
      // reported as four copies, and not also as two copies of twice the size. So passages that
      // overlap only grow for as long as they can be cut where the seed's were.
      firsts = members.map(member => member.first)
      apart = without_overlaps(firsts, count)
      is_made_of_repeats = apart.size < firsts.size and apart != seed_apart
      reached = if is_made_of_repeats {
        overlap_reach(members, count)
      } else {
        least_reach(members)
      }

      if apart.size >= 2 and not is_made_of_repeats { @propose(firsts, apart, reached) }

      // Those that have parted from the leader may still be copies of each other.
      parted = members.filter(member => member.reach <= reached).sorted_by(member => member.reach)
      for parting in parted.chunks_by(member => member.reach) {
        pending.append(@split(parting.map(member => member.first), parting[0].reach))
      }

      members.retain(member => member.reach > reached)
      count = @next_count(leader, reached) else break
    }
  }
}

fn least_reach(members: [Member]) -> Size {
  members.map(member => member.reach).min() else panic("there are members")
}

// How far two members that overlap at `count` lines both reach. Until then the group only makes
// bigger bundles of repeats, so those lengths can all be passed over in one step.
fn overlap_reach(members: [Member], count: Size) -> Size {
  var reach = 0
  for next in 1..members.size {
    (earlier, later) = (members[next - 1], members[next])
    if later.first < earlier.first + count { reach = max(reach, min(earlier.reach, later.reach)) }
  }

  reach
}

// Records the passages at `apart`, which are copies of those at `firsts` for up to `longest` lines.
fn Search.propose(edit self, firsts: [Size], take apart: List<Size>, longest: Size) {
  var count = longest
  for next in 1..apart.size { count = min(count, apart[next] - apart[next - 1]) }
  overlapped =
    firsts.filter(first => apart[apart.partition_point(kept => kept <= first) - 1] != first)
  @found.push(Group { count: @trimmed(apart[0], count), firsts: apart, overlapped })
}

// Keeps as many passages of `count` lines as fit without overlapping, earliest first.
fn without_overlaps(firsts: [Size], count: Size) -> List<Size> {
  var kept = List<Size>(), free_from = 0
  for first in firsts {
    if first < free_from { continue }
    kept.push(first)
    free_from = first + count
  }

  kept
}

fn Search.reach(edit self, leader: Size, first: Size) -> Size {
  if first == leader { return @trimmed(leader, @code.lines[leader].limit - leader) }
  @trimmed(leader, @matcher.common_lines(leader, first))
}

// The fewest lines above `count` that a reported passage starting at `first` can have.
fn Search.next_count(self, first: Size, count: Size) -> Size? {
  for longer in count + 1..=@code.lines[first].limit - first {
    if @code.lines[first + longer - 1].can_end and @code.words_in(first, longer) >= @min_words {
      return longer
    }
  }

  none
}

// Drops any lines at the end of a passage that it can't end with.
fn Search.trimmed(self, first: Size, count: Size) -> Size {
  last = @code.lines[first..first + count].find_last_where(line => line.can_end)
    else panic("a passage only grows from a line that it can end with")

  last + 1
}
