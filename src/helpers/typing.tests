// Ways to type the same details, and whether two entries then look alike.
import unicode
import ../lookalikes { likenesses_in }
import ../state { Details }

pub fn look_alike(one: Details, other: Details) -> Bool {
  likenesses_in(one).any(likeness => likenesses_in(other).has(likeness))
}

// What a keyboard, a word processor or a web page may do to a name.
pub type Habit =
  | capitals
  | small_letters
  | no_accents
  | loose_accents
  | wide_spaces
  | typeset
  | acute
  | hidden

pub type Habits = List<Habit> where it.size <= 3

fn Habit.retype(self, name: Str) -> Text {
  match self {
    :capitals => unicode.upper(name)
    :small_letters => unicode.lower(name)
    :no_accents => unicode.split_where(unicode.nfd(name), c => c is '\u{300}'..='\u{36f}').join("")
    :loose_accents => unicode.nfd(name)
    :wide_spaces => name.replace(" ", " \u{a0}")
    :typeset => name.replace("'", "’").replace("-", "\u{2011}")
    :acute => name.replace("'", "´")
    :hidden => "\u{202a}{name}\u{1f}\u{202c}"
  }
}

pub fn retyped(name: Str, habits: [Habit]) -> Text {
  var typed: Text = name
  for habit in habits { typed = habit.retype(typed) }
  typed
}
