// These tests break the rules in `State.rules` on purpose. The routes never do, so nothing else
// would notice if a rule were weakened.

// Returns whether the rules let a researcher make this edit.
fn is_allowed(before: State, make_edit: fn(edit State)) -> Bool {
  var after = copy before, tx = saved_state.fake_tx("rae", Moment.epoch())
  make_edit(edit after)
  saved_state.run_rules(before, after, edit tx)
  tx.broken_rule is none
}

fn entry(name: Name) -> Entry { Entry { details: Details { name } } }

test "a researcher can add a person, but not a search" {
  search = Search { title: "CFO", sectors: ["ports"], experience: ["audit"] }
  expect is_allowed(State {}, state => state.entries.insert("a", entry("Ada")))
  expect not is_allowed(State {}, state => state.searches.insert("s", search))
}
