// What's left of a text once the way that it was typed is taken out. Names, addresses and
// organizations are all compared in this form.
import text_search
import unicode

// Leaves out case, accents and anything invisible. Accents go with case, since capitals drop them
// in Greek and often in French, and Turkish has its own capitals for i and ı.
pub fn plain(text: Str) -> Text {
  visible = unicode.split_where(text, c => is_invisible(c)).join("")
  text_search.fold(unicode.name_key(unicode.nfkc(visible)))
}

pub fn is_invisible(c: Char) -> Bool {
  unicode.is_default_ignorable(c) or not (unicode.is_printable(c) or c.is_space())
}
