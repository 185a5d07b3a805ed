// Refuses a name or a reason that nobody could read. These aren't rules on the saved types, since
// earlier releases saved such text, and it has to stay readable.
import error
import ./spelling

pub fn check_name(field: Str, name: Str) {
  _ = error.check_field(
    field,
    if spelling.has_letter_or_digit(name) { name } else { none },
    "must have a letter or a digit",
  )
}

pub fn check_reason(field: Str, reason: Str) {
  _ = error.check_field(
    field,
    if spelling.has_anything_visible(reason) { reason } else { none },
    "must have something visible",
  )
}
