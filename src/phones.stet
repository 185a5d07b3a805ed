// The number in an entry's `phone`.
import unicode

const min_digits = 7

// Returns a phone's digits as 0 to 9, or none if they're too few to be a whole number.
pub fn number(field: Str) -> Text? {
  var digits = ""
  for c in field.chars {
    if unicode.digit_value(c) is some(digit) { digits.add_int(digit) }
  }

  if digits.size < min_digits { none } else { digits }
}
