// Which bars apply to a person in one search, on one day.
import time
import ./directory { entries_of, entry, person_of }
import ./fieldwork { Level }
import ./off_limits
import ./spelling
import ./state { OrganizationBar, Ruling, State, whole_firm }

// A bar on an organization, in the form that it's compared in. `except` has people, not entries.
data Listed { words: Text, level: Level, reason: Text, except: Set<Text> }

data Ruled { person: Text, ruling: Ruling }

// `ruled` is by person.
pub type Bars { listed: List<Listed>, ruled: Map<Text, List<Ruled>> }

pub fn in_force(state: State, search: Str, now: Moment) -> Bars {
  today = time.date(now)
  all = off_limits.list_for(state, whole_firm).organizations
    + off_limits.list_for(state, search).organizations
  rulings = state.rulings.all()
    .under(search)
    .to_list()
    .map((((_, id), ruling)) => { Ruled { person: person_of(state, id), ruling } })

  Bars {
    listed: all.filter(bar => not has_expired(bar, today)).map(bar => prepare(state, bar)),
    ruled: rulings.group_by(one => one.person),
  }
}

fn has_expired(bar: OrganizationBar, today: time.Date) -> Bool {
  bar.until is some(last) and last < today
}

fn prepare(state: State, bar: OrganizationBar) -> Listed {
  Listed {
    words: spelling.whole_words(bar.name),
    level: bar.level,
    reason: bar.reason,
    except: Set.of(bar.except.map(id => person_of(state, id))),
  }
}

// Returns the level of the strictest bar that applies to this person, if any does.
pub fn Bars.level_of(self, state: State, person: Str) -> Level? {
  // Reading the organizations is the slow part, and most searches can do without it.
  employers = if @listed.is_empty() { List<Text>() } else { organizations_of(state, person) }
  strictest_first: [Level; 2] = [:no_contact, :source_only]
  for level in strictest_first {
    if @ruled.get(person) is some(theirs) and theirs.any(one => one.ruling.level == level) {
      return level
    }

    if @listed.any(bar => bar.level == level and bar.covers(person, employers)) { return level }
  }

  none
}

// Returns the reasons of all the bars that apply to this person, sorted and without repeats.
pub fn Bars.reasons_for(self, state: State, person: Str) -> List<Text> {
  employers = organizations_of(state, person)
  var reasons = Set.of(@listed.filter(bar => bar.covers(person, employers)).map(bar => bar.reason))
  if @ruled.get(person) is some(theirs) {
    for one in theirs { reasons.add(one.ruling.reason) }
  }

  reasons.keys().sorted()
}

pub fn Bars.ruled_people(self) -> List<Text> { @ruled.keys() }

fn organizations_of(state: State, person: Str) -> List<Text> {
  entries_of(state, person).map(id => spelling.whole_words(entry(state, id).details.organization))
}

fn Listed.covers(self, person: Str, employers: [Text]) -> Bool {
  employers.any(employer => employer.starts_with(@words)) and not @except.has(person)
}
