// These tests break the rules in `State.rules` on purpose. The routes never do, so nothing else
// would notice if a rule were weakened.

// Returns whether the rules let a researcher make this edit.
fn is_allowed(before: State, make_edit: fn(edit State)) -> Bool {
  var after = copy before, tx = saved_state.fake_tx("rae", Moment.epoch())
  make_edit(edit after)
  saved_state.run_rules(before, after, edit tx)
  tx.broken_rule is none
}

fn entry(person: Str) -> Entry { Entry { details: Details { name: "Ada" }, person } }

// Has the people "a" and "b", and a duplicate "a2" that was merged into "a".
fn directory() -> State {
  var state = State {}
  for (id, person) in [("a", "a"), ("a2", "a"), ("b", "b")] { state.entries.put(id, entry(person)) }
  state
}

test "a researcher can add a person, but not a search" {
  search = Search { title: "CFO", sectors: ["ports"], experience: ["audit"] }
  expect is_allowed(State {}, state => state.entries.insert("a", entry("a")))
  expect not is_allowed(State {}, state => state.searches.insert("s", search))
}

test "a researcher can't add, change or remove an off-limits list" {
  bar = OrganizationBar { name: "Quay", level: :no_contact, reason: "client" }
  var before = State {}
  before.off_limits.put("s", OffLimits { organizations: [bar] })
  empty = OffLimits { organizations: [] }
  expect not is_allowed(before, state => state.off_limits.put(whole_firm, empty))
  expect not is_allowed(before, state => state.off_limits.put("s", empty))
  expect not is_allowed(before, state => state.off_limits.remove("s"))
}

test "a researcher can change or remove a ruling, unless it's no_contact" {
  var before = State {}
  level = each(Level.all)
  before.rulings.put(("s", "a"), Ruling { level, reason: "asked" })
  other = Ruling { level: each(Level.all), reason: "another" }
  may_change = level is :source_only
  expect is_allowed(before, state => state.rulings.put(("s", "b"), other))
  expect is_allowed(before, state => state.rulings.put(("s", "a"), other)) == may_change
  expect is_allowed(before, state => state.rulings.remove(("s", "a"))) == may_change
}

test "an entry stays, and leads straight to one that isn't merged" {
  expect is_allowed(directory(), state => state.entries.put("b", entry("a")))
  expect not is_allowed(directory(), state => state.entries.put("b", entry("a2")))
  expect not is_allowed(directory(), state => state.entries.put("a", entry("b")))
  expect not is_allowed(directory(), state => state.entries.remove("b"))
}

test "a person's entries only move together" {
  expect is_allowed(
    directory(),
    state => for id in ["a", "a2"] { state.entries.put(id, entry("b")) },
  )
  expect not is_allowed(directory(), state => state.entries.put("a2", entry("b")))
  expect not is_allowed(directory(), state => state.entries.put("a2", entry("a2")))
}

fn declined(person: Str) -> Entry { Entry { ..entry(person), has_declined: true } }

test "a decline is never undone, and follows its entry through a merge" {
  var before = directory()
  before.entries.put("b", declined("b"))
  renamed = Entry { ..declined("b"), details: Details { name: "Bo" } }
  expect not is_allowed(before, state => state.entries.put("b", entry("b")))
  expect not is_allowed(before, state => state.entries.put("b", renamed))
  expect not is_allowed(before, state => state.entries.put("b", declined("a")))
  expect is_allowed(
    before,
    state => for id in ["a", "a2", "b"] { state.entries.put(id, declined("a")) },
  )
}

test "a declined entry's blanks can be filled, but its details can't be changed or cleared" {
  var before = directory()
  before.entries.put("b", Entry { ..declined("b"), details: Details { name: "Ada", email: "a@b" } })
  for (email, phone, is_filling) in [("a@b", "555", true), ("c@d", "", false), ("", "", false)] {
    after = Entry { ..declined("b"), details: Details { name: "Ada", email, phone } }
    expect is_allowed(before, state => state.entries.put("b", after)) == is_filling
  }
}

test "a source who declines in a call has declined" {
  call = LoggedCall {
    source: "b",
    sector: "ports",
    outcome: :declined,
    suggestions: [],
    notes: "",
    at: Moment.epoch(),
    recorded_by: "rae",
  }

  expect not is_allowed(directory(), state => state.calls.insert(("s", "c"), call))
  expect is_allowed(directory(), state => {
    state.calls.insert(("s", "c"), call)
    state.entries.put("b", declined("b"))
  })
}
