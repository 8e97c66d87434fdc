// Fits one row's values into a table's cells. A string can be pages long, so it's cut down, but two
// values that differ never look the same.
import printf

const max_chars = 32
const context_chars = 8

pub fn fit(values: [Str]) -> List<Text> {
  flattened =
    values.map(value => printf.replace_control_chars(value.replace("\n", "↵")).char_list())
  skipped = if flattened.all(chars => chars.size <= max_chars) { 0 } else { dull_start(flattened) }

  var look_alikes = Map<Text, Map<Text, Size>>(), cells = List<Text>()
  for at, chars in flattened {
    cell = excerpt(chars, skipped)
    edit variants = look_alikes.get_or_insert(cell, Map())
    next = variants.size + 1
    variant = variants.get_or_insert(values[at], next)
    cells.push(if variant == 1 { cell } else { "{cell} (variant {variant})" })
  }

  cells
}

// How many characters can be left out at the start, where all the values agree.
fn dull_start(values: [List<Char>]) -> Size {
  var common = 0
  while values.all(chars => common < chars.size and chars[common] == values[0][common]) {
    common += 1
  }

  if common > 2 * context_chars { common - context_chars } else { 0 }
}

fn excerpt(chars: [Char], skipped: Size) -> Text {
  var text: Text = if skipped > 0 { "…" } else { "" }
  for char in chars[skipped..].first_items(max_chars) { text.push_char(char) }
  if chars.size > skipped + max_chars { text.add("…") }
  text
}
