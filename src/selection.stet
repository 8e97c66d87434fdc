// Chooses which of the search's groups are reported as families.
import ./checker { Checker }
import ./code { Code }
import ./family { Family, is_reportable, is_sound }
import ./holders { Holders }
import ./search { Group }

// Returns the families whose passages have at least `min_words` words, longest passage first.
pub fn find_families(code: Code, min_words: Int) -> List<Family> {
  claim every each_family in result { is_sound(code.tokens, each_family) }
  claim every each_family in result { is_reportable(code, each_family, min_words) }

  var families = List<Family>(), checker = Checker.new(code)
  for group in without_redundant(code, search.find_groups(code, min_words)) {
    found = Family {
      starts: group.firsts.map(first => code.lines[first].start),
      size: code.tokens_in(group.firsts[0], group.count),
    }

    if not checker.passes(found, min_words) {
      panic("the search proposed passages that aren't copies, are too short or are in two files")
    }

    families.push(found)
  }

  families
}

fn without_redundant(code: Code, take groups: List<Group>) -> List<Group> {
  // A group can only be made redundant by one that comes before it in this order.
  groups.sort_by(
    group => (-code.words_in(group.firsts[0], group.count), -group.firsts.size, group.firsts[0])
  )

  var kept = List<Group>(), holders = Holders.new()
  for group in take groups {
    if holders.any_near(group.firsts[0], larger => is_redundant(group, kept[larger])) { continue }
    holders.add(kept.size, group)
    kept.push(group)
  }

  kept
}

// Whether `larger` already tells what `group` does. Each of the group's members has to start in a
// different one of its members, since two in the same one are a match that it doesn't show.
fn is_redundant(group: Group, larger: Group) -> Bool {
  if group.firsts.size > larger.firsts.size { return false }

  var offsets = List<Int>(), previous_holder = -1, is_in_run = false
  for first in group.firsts {
    holder = holder_of(first, larger) else return false
    if holder == previous_holder { return false }
    previous_holder = holder
    offsets.push(first - larger.firsts[holder])
    if larger.firsts.get(holder + 1) == larger.firsts[holder] + larger.count { is_in_run = true }
  }

  if offsets.all(offset => offset + group.count <= larger.count) { return true }

  // Where copies are back to back, the end of one and the start of the next repeat as well. But the
  // group also stands for the copies that it overlaps, and one of those may be beyond the run.
  is_in_run
    and offsets.all(offset => offset == offsets[0])
    and group.overlapped.all(first => holder_of(first, larger) is not none)
}

// Finds the member of `group` that `line` is in.
fn holder_of(line: Size, group: Group) -> Size? {
  member = try Size.of(group.firsts.partition_point(first => first <= line) - 1)
  if line < group.firsts[member] + group.count { member } else { none }
}
