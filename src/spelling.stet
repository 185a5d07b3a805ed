// What's left of a name, a phone or an email address once the way that it was typed is taken out.
import text_search
import unicode

// Leaves out case, accents and anything invisible. Accents go with case, since capitals drop them
// in Greek and often in French, and Turkish has its own capitals for i and ı.
fn plain(text: Str) -> Text {
  visible = unicode.split_where(text, c => is_invisible(c)).join("")
  text_search.fold(unicode.name_key(unicode.nfkc(visible)))
}

fn is_invisible(c: Char) -> Bool {
  unicode.is_default_ignorable(c) or not (unicode.is_printable(c) or c.is_space())
}

// Returns a name's plain words, without punctuation. A hyphen counts as a space.
pub fn words(name: Str) -> List<Text> {
  unicode
    .split_where(plain(name), c => c.is_space() or unicode.category(c) is :dash_punctuation)
    .map(word => unicode.split_where(word, c => unicode.is_punctuation_or_symbol(c)).join(""))
    .filter(word => not word.is_empty())
}

// Whether a name has a letter or a digit, both as it was typed and in its plain words. Some letters
// are invisible, and some symbols turn into letters.
pub fn has_letter_or_digit(name: Str) -> Bool {
  name.chars.any(c => is_letter_or_digit(c)) and plain(name).chars.any(c => is_letter_or_digit(c))
}

fn is_letter_or_digit(c: Char) -> Bool { unicode.is_letter(c) or unicode.is_digit(c) }

// What the directory is sorted and searched by.
pub fn directory_key(name: Str) -> Text { words(name).join(" ") }

// Ends the last word with a space too, so that one name's is a prefix of another's only if its
// whole words are.
pub fn whole_words(name: Str) -> Text { directory_key(name) + " " }

const min_phone_digits = 7

// Returns a phone's digits as 0 to 9, or none if they're too few to be a whole number.
pub fn phone_number(field: Str) -> Text? {
  var digits = ""
  for c in field.chars {
    if unicode.digit_value(c) is some(digit) { digits.add_int(digit) }
  }

  if digits.size < min_phone_digits { none } else { digits }
}

// Returns the addresses in an email field, which may also hold a name, a remark or just "n/a". A
// space may end an address or be a slip inside one, so it's read both ways.
pub fn addresses(field: Str) -> Set<Text> {
  var found = Set<Text>()
  for piece in unicode.split_where(plain(field), c => ends_an_address(c)) {
    parts = unicode.words(piece)
    for reading in [parts.join("")] + parts.map(part => Text(part)) {
      address = unicode.trim_where(reading, c => unicode.is_punctuation_or_symbol(c))
      if address.has('@') { found.add(address) }
    }
  }

  found
}

fn ends_an_address(c: Char) -> Bool {
  unicode.is_punctuation_or_symbol(c) and c is not '@' | '.' | '-' | '_' | '+' | '\'' | '&'
}
