// Who is held back for looking like someone who declined, and the namesakes who aren't.
// `Details.marks` says what two entries can have in common.
import ./directory { entries_of, entry, has_declined, person_of }
import ./state { is_name, State }

pub fn may_contact(state: State, person: Str) -> Bool {
  claim result == not (has_declined(state, person) or is_lookalike(state, person))

  not entry(state, person).has_declined and declined_lookalike(state, person) is none
}

// Returns someone else who declined contact, and has a mark of this person's that isn't settled.
// They may be one person with two entries, so this one isn't offered until somebody has said which
// it is.
pub fn declined_lookalike(state: State, person: Str) -> Text? {
  claim if result is some(other) {
    resembles(state, person, other)
  } else {
    not is_lookalike(state, person)
  }

  own = entries_of(state, person)
  settled = settled_for(state, person, own)
  for done, id in own {
    invariant every earlier in own[..done] {
      state.entries.row(earlier) is some(row)
        and every mark in row.details.marks() { is_clear(state, person, mark) }
    }

    marks = entry(state, id).details.marks()
    for at, mark in marks {
      invariant every earlier in marks[..at] { is_clear(state, person, earlier) }

      for row in state.entries.all_with_key(it => it.declined_mark, mark) {
        other = row.value().person
        if other != person and not settled.has((other, mark)) { return other }
      }
    }
  }

  none
}

// Returns each declined person and mark that any of this person's `own` entries has settled.
fn settled_for(state: State, person: Str, own: [Text]) -> Set<(Text, Text)> {
  proved require every id: Text { own.has(id) == (state.entries.row(id)?.person == person) }
  claim every other: Text, mark: Text {
    result.has((other, mark)) == is_settled(state, person, other, mark)
  }

  var settled = Set<(Text, Text)>()
  for done, id in own {
    invariant every other: Text, mark: Text {
      settled.has((other, mark)) == any one in own[..done] { has_settled(state, one, other, mark) }
    }

    settled.extend(settled_by(state, id))
  }

  settled
}

fn settled_by(state: State, id: Text) -> List<(Text, Text)> {
  claim every other: Text, mark: Text {
    result.has((other, mark)) == has_settled(state, id, other, mark)
  }

  keys = state.settled.all().under(id).keys()
  prove every key in keys { key.0 == id and state.settled.row(key) is not none }

  keys.map(((_, other, mark)) => (person_of(state, other), mark))
}

// Settles what this person has in common with `other` now, and nothing that they come to share.
pub fn mark_namesake(edit state: State, person: Str, other: Str, marked_by: Str) {
  claim identical(state, State { ..old state, settled: state.settled })
  claim every one: Text, of: Text, mark: Text {
    (state.settled.row((one, of, mark)) is not none)
      == ((old state).settled.row((one, of, mark)) is not none
        or (one == person
          and of == other
          and has_mark(old state, person, mark)
          and has_mark(old state, other, mark)))
  }

  marks = shared_marks(state, person, other)
  for done, shared in marks {
    invariant every one: Text, of: Text, mark: Text {
      (state.settled.row((one, of, mark)) is not none)
        == ((old state).settled.row((one, of, mark)) is not none
          or (one == person and of == other and marks[..done].has(mark)))
    }

    state.settled.put((person, other, shared), marked_by)
  }
}

// An old namesake doesn't say what was shared, so it settles the names that are shared now.
pub fn upgrade_namesake(edit state: State, ids: (Text, Text)) {
  marked_by = state.old_namesakes.get(ids) else return
  (person, other) = (person_of(state, ids.0), person_of(state, ids.1))
  for mark in shared_marks(state, person, other) {
    if is_name(mark) { state.settled.put((person, other, mark), marked_by) }
  }

  state.old_namesakes.remove(ids)
}

fn shared_marks(state: State, person: Str, other: Str) -> List<Text> {
  claim every mark: Text {
    result.has(mark) == (has_mark(state, person, mark) and has_mark(state, other, mark))
  }

  marks_of(state, person).intersection(marks_of(state, other)).keys()
}

fn marks_of(state: State, person: Str) -> Set<Text> {
  claim every mark: Text { result.has(mark) == has_mark(state, person, mark) }

  ids = entries_of(state, person)
  var marks = Set<Text>()
  for done, id in ids {
    invariant every mark: Text {
      marks.has(mark) == any one in ids[..done] {
        state.entries.row(one) is some(row) and row.details.marks().has(mark)
      }
    }

    marks.extend(entry(state, id).details.marks())
  }

  marks
}

pub spec fn is_lookalike(state: State, person: Str) -> Bool {
  any other: Text { resembles(state, person, other) }
}

// Whether this person shares a mark with a declined entry of `other`'s, and that very mark hasn't
// been settled between them.
spec fn resembles(state: State, person: Str, other: Str) -> Bool {
  other != person and any id: Text, mark: Text {
    has_mark(state, person, mark)
      and state.entries.row(id) is some(row)
      and row.person == other
      and row.has_declined
      and row.details.marks().has(mark)
      and not is_settled(state, person, other, mark)
  }
}

spec fn is_settled(state: State, person: Str, other: Str, mark: Text) -> Bool {
  any id: Text {
    state.entries.row(id)?.person == person and has_settled(state, id, other, mark)
  }
}

spec fn has_settled(state: State, id: Text, other: Str, mark: Text) -> Bool {
  any other_id: Text {
    state.settled.row((id, other_id, mark)) is not none
      and state.entries.row(other_id)?.person == other
  }
}

// Whether this mark is no reason to hold the person back.
spec fn is_clear(state: State, person: Str, mark: Text) -> Bool {
  every id: Text {
    if state.entries.row(id) is some(row) and row.has_declined and row.details.marks().has(mark) {
      row.person == person or is_settled(state, person, row.person, mark)
    }
  }
}

spec fn has_mark(state: State, person: Str, mark: Text) -> Bool {
  any id: Text {
    state.entries.row(id) is some(row) and row.person == person and row.details.marks().has(mark)
  }
}
