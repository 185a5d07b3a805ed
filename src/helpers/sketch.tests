// A short way to write a search's fieldwork in a test.
import ../fieldwork { Call, Fieldwork, Starter, Suggestion }
import ../places { Place, Places }

pub fn at(listed: [Place]) -> Places {
  var found = Places()
  for place in listed { found.add(place) }
  found
}

// Reads a call about "ports", such as "a>bc", in which a named b and c. Each letter is a person.
pub fn call(text: Str) -> Call {
  (source, named) = text.cut('>')
  suggestions = (named else "").char_list()
    .map(letter => Suggestion { person: "{letter}", sector: 0, experience: at([0]) })
  Call { source, sector: 0, outcome: :answered, suggestions, at: Moment.epoch() }
}

// `starters` has a letter for each starting source, and `calls` is like "a>bc b>a".
pub fn search(starters: Str, calls: Str) -> Fieldwork {
  Fieldwork {
    sectors: ["ports"],
    experience: ["audit"],
    starters: starters.char_list().map(letter => Starter { person: "{letter}", sectors: at([0]) }),
    calls: calls.words().map(word => call(word)),
    contactable: Set.of((starters + calls).char_list().map(letter => "{letter}")),
  }
}
