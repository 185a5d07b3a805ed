// Which bars apply to a person in one search, on one day.
import time
import ./directory { entries_of, entry, person_of }
import ./fieldwork { Level }
import ./organizations { Organization }
import ./state { OrganizationBar, Ruling, State, whole_firm }

// A bar on an organization, in the form that it's compared in. `except` has people, not entries.
data Listed { letters: Text, level: Level, reason: Text, except: Set<Text> }

data Ruled { person: Text, ruling: Ruling }

// `ruled` is by person.
pub type Bars { listed: List<Listed>, ruled: Map<Text, List<Ruled>> }

pub fn Bars.empty() -> Bars { Bars { listed: [], ruled: Map() } }

pub fn in_force(state: State, search: Str, now: Moment) -> Bars {
  claim every person: Text, level: Level {
    result.has(state, person, level) == has_bar(state, search, now, person, level)
  }

  Bars {
    listed: listed_in(state, whole_firm, now) + listed_in(state, search, now),
    ruled: rulings_in(state, search).group_by(one => one.person),
  }
}

fn rulings_in(state: State, search: Str) -> List<Ruled> {
  claim every person: Text, level: Level {
    result.any(one => one.person == person and one.ruling.level == level)
      == is_ruled_out(state, search, person, level)
  }

  state.rulings.all().under(search).keys().map(key => Ruled {
    person: person_of(state, key.1),
    ruling: state.rulings.get(key) else panic("its key was just found"),
  })
}

fn listed_in(state: State, scope: Str, now: Moment) -> List<Listed> {
  claim every person: Text, level: Level {
    has_listed(state, result, person, level) == is_off_limits(state, scope, now, person, level)
  }

  state.off_limits_for(scope).organizations
    .filter(bar => not has_expired(bar, time.date(now)))
    .map(bar => prepare(state, bar))
}

fn has_expired(bar: OrganizationBar, today: time.Date) -> Bool {
  bar.until is some(last) and last < today
}

fn prepare(state: State, bar: OrganizationBar) -> Listed {
  claim result.level == bar.level and result.letters == Organization(bar.name).letters
  claim every person: Text { result.except.has(person) == is_excepted(state, person, bar) }

  Listed {
    letters: Organization(bar.name).letters,
    level: bar.level,
    reason: bar.reason,
    except: Set.of(bar.except.map(id => person_of(state, id))),
  }
}

// Returns the level of the strictest bar that applies to this person.
pub fn Bars.level_of(self, state: State, person: Str) -> Level? {
  claim (result == :no_contact) == @has(state, person, :no_contact)
  claim (result is none)
    == not (@has(state, person, :no_contact) or @has(state, person, :source_only))

  // Reading the organizations is the slow part, and most searches can do without it.
  employers: List<Organization> = if @listed.is_empty() {
    []
  } else {
    organizations_of(state, person)
  }

  strictest_first: [Level; 2] = [:no_contact, :source_only]
  for level in strictest_first {
    if @ruled.get(person) is some(theirs) and theirs.any(one => one.ruling.level == level) {
      return level
    }

    if @listed.any(bar => bar.level == level and bar.covers(person, employers)) { return level }
  }

  none
}

// Returns the reasons of all the bars that apply to this person, sorted and without repeats.
pub fn Bars.reasons_for(self, state: State, person: Str) -> List<Text> {
  employers = organizations_of(state, person)
  var reasons = Set.of(@listed.filter(bar => bar.covers(person, employers)).map(bar => bar.reason))
  if @ruled.get(person) is some(theirs) {
    for one in theirs { reasons.add(one.ruling.reason) }
  }

  reasons.keys().sorted()
}

pub fn Bars.ruled_people(self) -> List<Text> { @ruled.keys() }

fn organizations_of(state: State, person: Str) -> List<Organization> {
  claim every letters: Text {
    result.any(employer => employer.begins_with(letters)) == works_at(state, person, letters)
  }

  entries_of(state, person).map(id => Organization(entry(state, id).details.organization))
}

fn Listed.covers(self, person: Str, employers: [Organization]) -> Bool {
  employers.any(employer => employer.begins_with(@letters)) and not @except.has(person)
}

pub spec fn Bars.has(self, state: State, person: Str, level: Level) -> Bool {
  (@ruled.get(person) is some(theirs) and any one in theirs { one.ruling.level == level })
    or has_listed(state, @listed, person, level)
}

spec fn has_listed(state: State, listed: [Listed], person: Str, level: Level) -> Bool {
  any bar in listed {
    bar.level == level and works_at(state, person, bar.letters) and not bar.except.has(person)
  }
}

pub spec fn is_barred(state: State, search: Str, now: Moment, person: Str) -> Bool {
  has_bar(state, search, now, person, :no_contact)
    or has_bar(state, search, now, person, :source_only)
}

// Whether a bar of just this level applies to a person, as README.md defines it.
pub spec fn has_bar(state: State, search: Str, now: Moment, person: Str, level: Level) -> Bool {
  is_ruled_out(state, search, person, level)
    or is_off_limits(state, whole_firm, now, person, level)
    or is_off_limits(state, search, now, person, level)
}

spec fn is_ruled_out(state: State, search: Str, person: Str, level: Level) -> Bool {
  any id: Text {
    state.entries.row(id)?.person == person and state.rulings.row((search, id))?.level == level
  }
}

spec fn is_off_limits(state: State, scope: Str, now: Moment, person: Str, level: Level) -> Bool {
  state.off_limits.row(scope) is some(list) and any bar in list.organizations {
    bar.level == level
      and (if bar.until is some(last) { time.date(now) <= last })
      and works_at(state, person, Organization(bar.name).letters)
      and not is_excepted(state, person, bar)
  }
}

// Whether the organization of any of a person's entries begins with these letters, up to the end of
// one of its words.
spec fn works_at(state: State, person: Str, letters: Str) -> Bool {
  any id: Text {
    state.entries.row(id) is some(row)
      and row.person == person
      and Organization(row.details.organization).begins_with(letters)
  }
}

spec fn is_excepted(state: State, person: Str, bar: OrganizationBar) -> Bool {
  any id in bar.except { state.entries.row(id)?.person == person }
}
