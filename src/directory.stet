// Who is who in the directory. A person has one entry, or several once duplicates are merged, and
// goes by the id of the one that was kept.
import error
import ./state { Details, Entry, State }

const max_entries_per_person = 100

pub fn add(edit state: State, id: Str, details: Details) {
  state.entries.insert(id, Entry { details, person: id })
}

// Returns the person for an id that came from a client.
pub fn find(state: State, id: Str) -> Text? { state.entries.get(id)?.person }

// The same, for an id in a request's body.
pub fn find_in_field(state: State, id: Str, field: Str) -> Text {
  error.check_field(field, find(state, id), "isn't in the directory")
}

// Returns the entry for an id that came from the store.
pub fn entry(state: State, id: Str) -> Entry {
  state.entries.get(id) else panic("entries are never removed")
}

pub fn person_of(state: State, id: Str) -> Text { entry(state, id).person }

// Returns the ids of all of a person's entries.
pub fn entries_of(state: State, person: Str) -> List<Text> {
  claim every id: Text { result.has(id) == (state.entries.row(id)?.person == person) }

  state.entries.all_with_key(it => it.person, person).keys()
}

pub fn correct(edit state: State, id: Str, details: Details) {
  // It changes this entry's details and nothing else, or else nothing at all.
  claim identical(state, State { ..old state, entries: state.entries })
  claim every other: Text {
    was = (old state).entries.row(other)
    state.entries.row(other) == if succeeds and other == id { corrected(was, details) } else { was }
  }

  Entry { person, has_declined, .. } = error.found(state.entries.get(id))
  if has_declined {
    fail error.conflict("They declined contact, so their entry is kept as it is.", code: "declined")
  }

  if person != id {
    // The id is one that the server made, so it's safe to send and to log.
    reason = error.any_text("This entry was merged into {person}, so correct that one.")
    fail error.conflict(reason, code: "merged")
  }

  _ = state.entries.update(id, row => { row.details = details })
}

// Records a decline on all of this person's entries, and changes nothing else.
pub fn decline(edit state: State, person: Str) {
  claim identical(state, State { ..old state, entries: state.entries })
  claim every id: Text {
    was = (old state).entries.row(id)
    state.entries.row(id) == if was?.person == person { declined(was) } else { was }
  }

  ids = entries_of(state, person)
  for done, id in ids {
    invariant every other: Text {
      was = (old state).entries.row(other)
      state.entries.row(other) == if ids[..done].has(other) { declined(was) } else { was }
    }

    _ = state.entries.update(id, row => { row.has_declined = true })
  }
}

// Makes two people one, who keeps the id and details of `kept`, with any blanks filled from the
// duplicate's. If either had declined contact, that person has.
pub fn merge(edit state: State, duplicate: Str, kept: Str) {
  claim identical(state, State { ..old state, entries: state.entries })
  claim if duplicate == kept { identical(state, old state) }

  // Every entry of either person ends up with `kept`, and nobody else's is touched. No details
  // change but the kept entry's blanks.
  claim if succeeds and duplicate != kept {
    every id: Text {
      before = (old state).entries.row(id)
      was = if id == kept {
        filled_from(before, (old state).entries.row(duplicate))
      } else {
        before
      }

      state.entries.row(id)
        == if was?.person != duplicate and was?.person != kept {
          was
        } else if has_declined(old state, duplicate) or has_declined(old state, kept) {
          declined(moved_to(was, kept))
        } else {
          moved_to(was, kept)
        }
    }
  }

  if duplicate == kept { return }
  moved = entries_of(state, duplicate)
  if moved.size + entries_of(state, kept).size > max_entries_per_person {
    fail error.conflict("A person can have at most 100 entries.", code: "too_many_entries")
  }

  either_declined = entry(state, duplicate).has_declined or entry(state, kept).has_declined
  for done, id in moved {
    invariant every other: Text {
      was = (old state).entries.row(other)
      state.entries.row(other) == if moved[..done].has(other) { moved_to(was, kept) } else { was }
    }

    _ = state.entries.update(id, row => { row.person = kept })
  }

  details = entry(state, duplicate).details
  _ = state.entries.update(kept, row => { row.details = row.details.filled_from(details) })
  if either_declined { decline(edit state, kept) }
}

spec fn corrected(row: Entry?, details: Details) -> Entry? { Entry { ..try row, details } }
spec fn declined(row: Entry?) -> Entry? { Entry { ..try row, has_declined: true } }
spec fn moved_to(row: Entry?, person: Str) -> Entry? { Entry { ..try row, person } }

spec fn filled_from(row: Entry?, other: Entry?) -> Entry? {
  own = try row
  Entry { ..own, details: own.details.filled_from((try other).details) }
}

pub spec fn has_declined(state: State, person: Str) -> Bool {
  state.entries.row(person) is some(row) and row.has_declined
}
