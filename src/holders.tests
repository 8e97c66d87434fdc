type Count = Int where 1 <= it <= 70

test "a group is tried for every line that it holds, and for none that's far from it" (
  shapes: List<(List<u8>, Count)>,
) {
  groups =
    shapes.map(((firsts, count)) => Group { firsts: firsts.map(first => Size(first)), count })
  var holders = Holders.new()
  for number, group in groups { holders.add(number, group) }

  for number, Group { firsts, count, .. } in groups {
    for line in 0..400 {
      is_tried = holders.any_near(line, near => near == number)
      if firsts.any(first => first <= line < first + count) { expect is_tried }
      if firsts.all(first => (line - first).abs() > 3 * count) { expect not is_tried }
    }
  }
}
