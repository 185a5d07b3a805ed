// What's left of a person's details once the way that they were typed is taken out.
import text_search
import unicode

// Leaves out case, accents and anything invisible. Accents go with case, since capitals drop them
// in Greek and often in French, and Turkish has its own capitals for i and ı.
pub fn plain(text: Str) -> Text {
  visible = unicode.split_where(text, c => is_invisible(c)).join("")
  text_search.fold(unicode.name_key(unicode.nfkc(visible)))
}

fn is_invisible(c: Char) -> Bool {
  unicode.is_default_ignorable(c) or not (unicode.is_printable(c) or c.is_space())
}

// Returns a person's name as plain words, without punctuation. A hyphen counts as a space.
pub fn words(name: Str) -> List<Text> {
  typed = name.replace("´", "'")  // Otherwise `plain` would turn it into a space.
  unicode
    .split_where(plain(typed), c => c.is_space() or unicode.category(c) is :dash_punctuation)
    .map(word => unicode.split_where(word, c => unicode.is_punctuation_or_symbol(c)).join(""))
    .filter(word => not word.is_empty())
}

// The blank Braille pattern is a symbol, but there's nothing to see of it.
pub fn has_anything_visible(text: Str) -> Bool {
  text.chars.any(c => not (is_invisible(c) or c.is_space() or c == '\u{2800}'))
}

// Whether a name has a character that's a letter or a digit, both as it was typed and once it's
// plain. Some letters are invisible, and some symbols turn into letters.
pub fn has_letter_or_digit(name: Str) -> Bool {
  name.chars.any(
    c => is_letter_or_digit(c) and plain("{c}").chars.any(it => is_letter_or_digit(it))
  )
}

fn is_letter_or_digit(c: Char) -> Bool { unicode.is_letter(c) or unicode.is_digit(c) }

// What the directory is sorted and searched by.
pub fn directory_key(name: Str) -> Text { words(name).join(" ") }

// An organization's plain words with nothing between them, and the offset where each one ends.
pub data Organization { letters: Text, word_ends: List<Size> }

pub fn Organization.new(name: Str) -> Organization {
  // Symbols have to go before `plain`, which spells some out, such as ™. It can also make new ones.
  spaced = unicode.split_where(name, c => unicode.is_punctuation_or_symbol(c)).join(" ")
  var letters = "", word_ends = List<Size>()
  for word in unicode.split_where(plain(spaced), c => ends_a_word(c)) {
    if word.is_empty() { continue }
    letters.add(word)
    word_ends.push(letters.size)
  }

  Organization { letters, word_ends }
}

fn ends_a_word(c: Char) -> Bool { c.is_space() or unicode.is_punctuation_or_symbol(c) }

// Whether it begins with another's `letters`, and one of its words ends there.
pub fn Organization.begins_with(self, letters: Str) -> Bool {
  @letters == letters or (@letters.starts_with(letters) and @word_ends.has(letters.size))
}

const min_phone_digits = 7

// Returns a phone's digits as 0 to 9, or none if they're too few to be a whole number.
pub fn phone_number(field: Str) -> Text? {
  var digits = ""
  for c in field.chars {
    if unicode.digit_value(c) is some(digit) { digits.add_int(digit) }
  }

  if digits.size < min_phone_digits { none } else { digits }
}
