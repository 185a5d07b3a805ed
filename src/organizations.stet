// Compares an entry's organization with the name on a bar.
import unicode
import ./spelling { plain }

// An organization's plain words with nothing between them, and the offset where each one ends.
pub data Organization { letters: Text, word_ends: List<Size> }

// Unlike in `names.words`, any punctuation ends a word, so that a bar on Quay covers "Quay.com". An
// extra break never lets anyone past a bar, since the letters are compared without the breaks.
pub fn Organization.new(name: Str) -> Organization {
  // Symbols have to go before `plain`, which spells some out, such as ™. It can also make new ones.
  spaced = unicode.split_where(name, c => unicode.is_punctuation_or_symbol(c)).join(" ")
  var letters = "", word_ends = List<Size>()
  for word in unicode.split_where(plain(spaced), c => ends_a_word(c)) {
    if word.is_empty() { continue }
    letters.add(word)
    word_ends.push(letters.size)
  }

  Organization { letters, word_ends }
}

fn ends_a_word(c: Char) -> Bool { c.is_space() or unicode.is_punctuation_or_symbol(c) }

// Whether it begins with another's `letters`, and one of its words ends there.
pub fn Organization.begins_with(self, letters: Str) -> Bool {
  @letters == letters or (@letters.starts_with(letters) and @word_ends.has(letters.size))
}
