// Reads the numbers and counts of lines that the command line gives.

// Takes plain digits, however many. No file has as many lines as the largest Int, so that stands
// for any larger number.
pub fn to_number(digits: Str) -> Int? {
  if digits.is_empty() or not digits.bytes.all(byte => byte.is_digit()) { return none }
  digits.to_int() else Int.max_value()
}
