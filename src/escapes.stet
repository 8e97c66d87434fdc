// Spells a path as locations print it, which is also how --at is given one.
import system

// Makes a path safe to print. Its own backslashes are doubled, so no two paths come out the same.
pub fn escaped_path(path: Str) -> Text {
  var text = ""
  for char in path.chars {
    if char == '\\' {
      text.add(`\\`)
    } else if char.is_unsafe_to_print() {
      for byte in system.raw_name_bytes("{char}") { text.add("\\x{byte.hex(2)}") }
    } else {
      text.push_char(char)
    }
  }

  text
}
