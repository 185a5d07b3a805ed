import server/scenarios
import ./helpers/client {
  add_person, add_search, Bar, hire, list_body, log_in, put_bars, with_server,
}

const empty = `{"organizations":[]}`

test "each list starts empty, is replaced whole by a partner, and is read by anyone in the firm"
    with scenarios {
  with_server(() => {
    owner = log_in("owner")
    rae = hire(owner, "rae", "researcher")
    scopes: List<Text> = ["", add_search(owner), add_search(owner)]
    scope = scopes[each(0, 1)]
    bars = [
      Bar { name: "Quay", until: "2020-06-30", except: [add_person(owner, "Ivo")] },
      Bar { name: "Quay", level: :source_only, reason: "old client" },
    ]

    put_bars(owner, scope, [Bar { name: "Dock" }])
    put_bars(owner, scope, bars)
    expect rae.put("{scope}/off-limits", empty).status() == 403

    scenarios.power_loss()
    scenarios.start([])
    for other in scopes {
      expect rae.get("{other}/off-limits").body
        == if other == scope { list_body(bars) } else { empty }
    }
  })
}

test "the firm's list can't be reached as a search's" with scenarios {
  with_server(() => {
    owner = log_in("owner")
    for id in ["nothing", whole_firm] {
      expect owner.get("/searches/{id}/off-limits").status() == 404
      expect owner.put("/searches/{id}/off-limits", empty).status() == 404
    }
  })
}

test "a list with a bad bar gets 400, and changes nothing" with scenarios {
  with_server(() => {
    owner = log_in("owner")
    scope = if each(true, false) { add_search(owner) } else { "" }
    quay = Bar { name: "QUAY" }
    put_bars(owner, scope, [quay])
    mistakes = [
      (Bar { name: "--" }, "name"),
      (Bar { name: "" }, "name"),
      (Bar { name: "™" }, "name"),
      (Bar { name: "\u{3164}" }, "name"),  // This is a letter, but an invisible one.
      (Bar { ..quay, until: "2027-02-30" }, "until"),
      (Bar { ..quay, except: ["nobody"] }, "except[0]"),
      (Bar { ..quay, reason: "" }, "reason"),
      (Bar { ..quay, reason: "r".repeat(201) }, "reason"),
    ]

    for (bar, field) in mistakes {
      refused = owner.put("{scope}/off-limits", list_body([Bar { name: "3" }, bar]))
      expect refused.status() == 400 and refused.text_at("field") == "organizations[1].{field}"
    }

    for body in ["\{}", list_body([quay]).replace("no_contact", "never")] {
      expect owner.put("{scope}/off-limits", body).status() == 400
    }

    expect owner.get("{scope}/off-limits").body == list_body([quay])
  })
}

test "a list holds 200 bars with long names and reasons, and no more" with scenarios {
  with_server(() => {
    owner = log_in("owner")
    bar = Bar { name: "港".repeat(200), reason: "é".repeat(200) }
    put_bars(owner, "", List.filled(200, bar))
    expect owner.put("/off-limits", list_body(List.filled(201, bar))).status() == 400
    expect owner.get("/off-limits").int_at("organizations.size") == 200
  })
}
