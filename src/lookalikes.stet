// Who is held back for looking like someone who declined, and the namesakes who aren't. A likeness
// is something that two entries can have in common. A colleague marks someone as a namesake, which
// settles the likenesses that the two share.
import ./addresses
import ./directory { entries_of, entry, person_of }
import ./names
import ./phones
import ./state { Details, State }

// What would give away another entry as the same person's. A phone number only counts along with
// the name's last word, since colleagues often share one. `State.settled` saves these texts, so
// changing how one is written would hold its namesakes back again.
pub fn likenesses_in(details: Details) -> List<Text> {
  words = names.words(details.name)
  var found =
    ["name {words.join("")}"] + addresses.in_field(details.email).map(address => "email {address}")

  if phones.number(details.phone) is some(number) and words.last() is some(last_word) {
    found.push("phone {number} {last_word}")
  }

  found
}

fn is_by_name(likeness: Str) -> Bool { likeness.starts_with("name ") }

// Returns someone else who declined contact, and has a likeness of this person's that isn't
// settled. They may be one person with two entries, so this one isn't offered until somebody has
// said which it is.
pub fn declined_lookalike(state: State, person: Str) -> Text? {
  claim if result is some(other) {
    resembles(state, person, other)
  } else {
    not is_lookalike(state, person)
  }

  own = entries_of(state, person)
  settled = settled_for(state, person, own)
  for done, id in own {
    invariant every earlier in own[..done] {
      state.entries.row(earlier) is some(row)
        and every likeness in likenesses_in(row.details) { is_clear(state, person, likeness) }
    }

    likenesses = likenesses_in(entry(state, id).details)
    for at, likeness in likenesses {
      invariant every earlier in likenesses[..at] { is_clear(state, person, earlier) }

      for row in state.entries.all_with_key(it => it.declined_likeness, likeness) {
        other = row.value().person
        if other != person and not settled.has((other, likeness)) { return other }
      }
    }
  }

  none
}

// Returns each declined person and likeness that any of this person's `own` entries has settled.
fn settled_for(state: State, person: Str, own: [Text]) -> Set<(Text, Text)> {
  proved require every id: Text { own.has(id) == (state.entries.row(id)?.person == person) }
  claim every other: Text, likeness: Text {
    result.has((other, likeness)) == is_settled(state, person, other, likeness)
  }

  var settled = Set<(Text, Text)>()
  for done, id in own {
    invariant every other: Text, likeness: Text {
      settled.has((other, likeness))
        == any one in own[..done] { has_settled(state, one, other, likeness) }
    }

    settled.extend(settled_by(state, id))
  }

  settled
}

fn settled_by(state: State, id: Text) -> List<(Text, Text)> {
  claim every other: Text, likeness: Text {
    result.has((other, likeness)) == has_settled(state, id, other, likeness)
  }

  keys = state.settled.all().under(id).keys()
  prove every key in keys { key.0 == id and state.settled.row(key) is not none }

  keys.map(((_, other, likeness)) => (person_of(state, other), likeness))
}

// Settles what this person has in common with `other` now, and nothing that they come to share.
pub fn mark_namesake(edit state: State, person: Str, other: Str, marked_by: Str) {
  claim identical(state, State { ..old state, settled: state.settled })
  claim every one: Text, of: Text, likeness: Text {
    (state.settled.row((one, of, likeness)) is not none)
      == ((old state).settled.row((one, of, likeness)) is not none
        or (one == person
          and of == other
          and has_likeness(old state, person, likeness)
          and has_likeness(old state, other, likeness)))
  }

  likenesses = shared_likenesses(state, person, other)
  for done, shared in likenesses {
    invariant every one: Text, of: Text, likeness: Text {
      (state.settled.row((one, of, likeness)) is not none)
        == ((old state).settled.row((one, of, likeness)) is not none
          or (one == person and of == other and likenesses[..done].has(likeness)))
    }

    state.settled.put((person, other, shared), marked_by)
  }
}

// An old namesake doesn't say what was shared, so it settles the names that are shared now.
pub fn upgrade_namesake(edit state: State, ids: (Text, Text)) {
  marked_by = state.old_namesakes.get(ids) else return
  (person, other) = (person_of(state, ids.0), person_of(state, ids.1))
  for likeness in shared_likenesses(state, person, other) {
    if is_by_name(likeness) { state.settled.put((person, other, likeness), marked_by) }
  }

  state.old_namesakes.remove(ids)
}

fn shared_likenesses(state: State, person: Str, other: Str) -> List<Text> {
  claim every likeness: Text {
    result.has(likeness)
      == (has_likeness(state, person, likeness) and has_likeness(state, other, likeness))
  }

  likenesses_of(state, person).intersection(likenesses_of(state, other)).keys()
}

fn likenesses_of(state: State, person: Str) -> Set<Text> {
  claim every likeness: Text {
    result.has(likeness) == has_likeness(state, person, likeness)
  }

  ids = entries_of(state, person)
  var likenesses = Set<Text>()
  for done, id in ids {
    invariant every likeness: Text {
      likenesses.has(likeness) == any one in ids[..done] {
        state.entries.row(one) is some(row) and likenesses_in(row.details).has(likeness)
      }
    }

    likenesses.extend(likenesses_in(entry(state, id).details))
  }

  likenesses
}

pub spec fn is_lookalike(state: State, person: Str) -> Bool {
  any other: Text { resembles(state, person, other) }
}

// Whether this person shares a likeness with a declined entry of `other`'s, and that very likeness
// hasn't been settled between them.
pub spec fn resembles(state: State, person: Str, other: Str) -> Bool {
  other != person and any id: Text, likeness: Text {
    has_likeness(state, person, likeness)
      and state.entries.row(id) is some(row)
      and row.person == other
      and row.has_declined
      and likenesses_in(row.details).has(likeness)
      and not is_settled(state, person, other, likeness)
  }
}

spec fn is_settled(state: State, person: Str, other: Str, likeness: Text) -> Bool {
  any id: Text {
    state.entries.row(id)?.person == person and has_settled(state, id, other, likeness)
  }
}

spec fn has_settled(state: State, id: Text, other: Str, likeness: Text) -> Bool {
  any other_id: Text {
    state.settled.row((id, other_id, likeness)) is not none
      and state.entries.row(other_id)?.person == other
  }
}

// Whether this likeness is no reason to hold the person back.
spec fn is_clear(state: State, person: Str, likeness: Text) -> Bool {
  every id: Text {
    if state.entries.row(id) is some(row)
        and row.has_declined
        and likenesses_in(row.details).has(likeness) {
      row.person == person or is_settled(state, person, row.person, likeness)
    }
  }
}

spec fn has_likeness(state: State, person: Str, likeness: Text) -> Bool {
  any id: Text {
    state.entries.row(id) is some(row)
      and row.person == person
      and likenesses_in(row.details).has(likeness)
  }
}
