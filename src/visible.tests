// A person's name and a bar's reason have to have something to read in them.
import json
import server/scenarios
import ./client { add_person, add_search, Bar, list_body, log_in, put_bars, rule_out, with_server }

// Tries both routes that take a name, and returns whether they took it.
fn takes_name(name: Str) -> Bool {
  owner = log_in("owner")
  (ada, body) = (add_person(owner, "Ada"), json.object().put("name", name).finish())
  before = owner.get("/people").body
  statuses = (owner.post("/people", body).status(), owner.put("/people/{ada}", body).status())
  if statuses == (201, 200) { return true }

  expect statuses == (400, 400) and owner.get("/people").body == before
  false
}

// Tries both lists and a ruling, and returns whether they took it.
fn takes_reason(reason: Str) -> Bool {
  owner = log_in("owner")
  (search, ada) = (add_search(owner), add_person(owner, "Ada"))
  for scope in ["", search] { put_bars(owner, scope, [Bar { name: "Dock" }]) }
  expect rule_out(owner, search, ada, :no_contact, "asked") == 204

  paths: List<Text> = ["/off-limits", "{search}/off-limits", "{search}/barred"]
  before = paths.map(path => owner.get(path).body)
  body = list_body([Bar { name: "Pier" }, Bar { name: "Quay", reason }])
  statuses = (
    owner.put(paths[0], body).status(),
    owner.put(paths[1], body).status(),
    rule_out(owner, search, ada, :source_only, reason),
  )

  if statuses == (200, 200, 204) { return true }

  expect statuses == (400, 400, 400) and paths.map(path => owner.get(path).body) == before
  false
}

test "a name needs a visible letter or digit, and a reason anything visible" with scenarios {
  with_server(() => {
    for name in ["\u{200b}", "?"] { expect not takes_name(name) }
    for name in ["李", "X"] { expect takes_name(name) }
    for reason in [" ", "\u{200b}"] { expect not takes_reason(reason) }
    expect takes_reason("-")
  })
}
