// A person's name and a bar's reason have to have something to read in them.
import json
import server/scenarios { TestClient }
import ./helpers/client {
  add_person, add_search, Bar, list_body, log_in, put_bars, rule_out, with_server,
}

// Tries both routes that take a name, and returns whether they took it.
fn takes_name(owner: TestClient, name: Str) -> Bool {
  (ada, body) = (add_person(owner, "Ada"), json.object().put("name", name).finish())
  before = owner.get("/people").body
  statuses = (owner.post("/people", body).status(), owner.put("/people/{ada}", body).status())
  if statuses == (201, 200) { return true }

  expect statuses == (400, 400) and owner.get("/people").body == before
  false
}

// Tries both lists and a ruling, and returns whether they took it.
fn takes_reason(owner: TestClient, reason: Str) -> Bool {
  (search, ada) = (add_search(owner), add_person(owner, "Ada"))
  for scope in ["", search] { put_bars(owner, scope, [Bar { name: "Dock" }]) }
  expect rule_out(owner, search, ada, :no_contact, "asked") == 204

  paths: List<Text> = ["/off-limits", "{search}/off-limits", "{search}/barred"]
  before = paths.map(path => owner.get(path).body)
  body = list_body([Bar { name: "Pier" }, Bar { name: "Quay", reason }])
  statuses = (
    owner.put(paths[0], body).status(),
    owner.put(paths[1], body).status(),
    rule_out(owner, search, ada, :source_only, reason),
  )

  if statuses == (200, 200, 204) { return true }

  expect statuses == (400, 400, 400) and paths.map(path => owner.get(path).body) == before
  false
}

test "a name needs a visible letter or digit, and a reason anything visible" with scenarios {
  with_server(() => {
    owner = log_in("owner")
    for name in ["\u{200b}", "?"] { expect not takes_name(owner, name) }
    for name in ["李", "X"] { expect takes_name(owner, name) }
    for reason in [" ", "\u{200b}"] { expect not takes_reason(owner, reason) }
    expect takes_reason(owner, "-")
  })
}

table Glyph     | typed: Str | is_visible: Bool | is_letter_or_digit: Bool {
  space         | " "        | false            | false
  wide_space    | "\u{3000}" | false            | false
  new_line      | "\n"       | false            | false
  control       | "\u{1f}"   | false            | false
  zero_width    | "\u{200b}" | false            | false
  selector      | "\u{fe0f}" | false            | false
  filler_letter | "\u{3164}" | false            | false
  blank_braille | "\u{2800}" | false            | false
  dash          | "-"        | true             | false
  acute         | "´"        | true             | false
  trademark     | "™"        | true             | false
  emoji         | "🙂"       | true             | false
  letter        | "é"        | true             | true
  ideograph     | "李"       | true             | true
  digit         | "٣"        | true             | true
}

// Each pair is tried, since one character may be visible and another a letter.
test "a name is taken just if it has a visible letter or digit, and a reason if anything is visible"
    with scenarios {
  set_time_limit(2m)
  first = each(Glyph.all)
  with_server(() => {
    owner = log_in("owner")
    for second in Glyph.all {
      text = "{first.typed}{second.typed}"
      is_name = first.is_letter_or_digit or second.is_letter_or_digit
      expect takes_name(owner, text) == is_name
      expect takes_reason(owner, text) == (first.is_visible or second.is_visible)
      expect owner.put("/off-limits", list_body([Bar { name: text }])).status()
        == if is_name { 200 } else { 400 }
    }
  })
}
