// Refuses a name or a reason that nobody could read. These aren't rules on the saved types, since
// earlier releases saved such text, and it has to stay readable.
import error
import unicode
import ./spelling { is_invisible, plain }

pub fn check_name(field: Str, name: Str) {
  _ = error.check_field(
    field,
    if has_letter_or_digit(name) { name } else { none },
    "must have a letter or a digit",
  )
}

pub fn check_reason(field: Str, reason: Str) {
  _ = error.check_field(
    field,
    if has_anything_visible(reason) { reason } else { none },
    "must have something visible",
  )
}

// Whether a name has a character that's a letter or a digit, both as it was typed and once it's
// plain. Some letters are invisible, and some symbols turn into letters.
fn has_letter_or_digit(name: Str) -> Bool {
  name.chars.any(
    c => is_letter_or_digit(c) and plain("{c}").chars.any(it => is_letter_or_digit(it))
  )
}

fn is_letter_or_digit(c: Char) -> Bool { unicode.is_letter(c) or unicode.is_digit(c) }

// The blank Braille pattern is a symbol, but there's nothing to see of it.
fn has_anything_visible(text: Str) -> Bool {
  text.chars.any(c => not (is_invisible(c) or c.is_space() or c == '\u{2800}'))
}
