// The words of a person's name, which the directory and the likenesses go by.
import unicode
import ./spelling { plain }

// Returns a name as plain words. Only a space or a hyphen ends one. Other punctuation is dropped,
// so that "O'Vane" is one word, and doesn't have the last word of "Vane". `Organization.new`
// differs.
pub fn words(name: Str) -> List<Text> {
  typed = name.replace("´", "'")  // Otherwise `plain` would turn it into a space.
  unicode
    .split_where(plain(typed), c => c.is_space() or unicode.category(c) is :dash_punctuation)
    .map(word => unicode.split_where(word, c => unicode.is_punctuation_or_symbol(c)).join(""))
    .filter(word => not word.is_empty())
}

// What the directory is sorted and searched by.
pub fn directory_key(name: Str) -> Text { words(name).join(" ") }
