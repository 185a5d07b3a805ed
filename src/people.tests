// What corrections, merges and namesakes do to a person.
import server/rules
import server/saved_state
import server/scenarios
import ./helpers/client {
  add_entry, add_person, add_search, add_starter, log_in, record, with_server,
}
import ./main
import ./helpers/scene { Scene }

// Two people are called Ada Vale. The scene's "Ada Vale" has declined, and Ann has named the other,
// whom it calls what's returned.
fn add_two_adas(edit scene: Scene) -> Text {
  scene.add_declined(Details { name: "Ada Vale", email: "ada@example.com" })
  scene.add_named(Details { name: "Ada Vale" })
}

test "a namesake who is given the declined person's address is held back until she's marked again"
    with scenarios {
  is_corrected = each(true, false)
  with_server(() => {
    var scene = Scene()
    second = add_two_adas(edit scene)
    scene.mark_namesake(second, of: "Ada Vale")
    scene.correct(second, Details { name: "Ada Vale", phone: "555 0100" })
    expect scene.standing(second) == :offered

    with_address = Details { name: "Ada Vale", email: "ada@example.com" }
    if is_corrected {
      scene.correct(second, with_address)
    } else {
      third = scene.add(with_address)
      scene.merge(third, into: second)
    }

    expect scene.standing(second) == :held_back("Ada Vale")
    scene.mark_namesake(second, of: "Ada Vale")
    expect scene.standing(second) == :offered
    scenarios.power_loss()
    scenarios.start([])
    expect scene.standing(second) == :offered
  })
}

test "a namesake is held back when a merge gives the declined person her address" with scenarios {
  with_server(() => {
    var scene = Scene()
    second = add_two_adas(edit scene)
    scene.correct(second, Details { name: "Ada Vale", email: "vale@example.com" })
    scene.mark_namesake(second, of: "Ada Vale")
    scene.add(Details { name: "A. Vale", email: "vale@example.com" })
    scene.merge("A. Vale", into: "Ada Vale")
    expect scene.standing(second) == :held_back("Ada Vale")
  })
}

// Starts the server on two namesakes of Ada's, as an earlier release would have saved them.
fn main_after_old_release() -> u8 {
  with saved_state.Store = database.open() {
    database.change(rules.no_caller(), (state, _) => {
      if state.entries.has("ada") { return }
      directory.add(edit state, "ada", Details { name: "Ada Vale", email: "ada@example.com" })
      directory.add(edit state, "name", Details { name: "Ada Vale" })
      directory.add(edit state, "both", Details { name: "Ada Vale", email: "ada@example.com" })
      directory.decline(edit state, "ada")
      for id in ["name", "both"] { state.old_namesakes.put((id, "ada"), "rae") }
    })
  } catch _ {
    return 1
  }

  main.main()
}

test "a mark from an earlier release settles the names that were shared, and no more"
    with scenarios {
  settings = ["OWNER_NAME=owner", "OWNER_PASSWORD=owner password"]
  scenarios.run(main_after_old_release, settings: settings, () => {
    owner = log_in("owner")
    expect not owner.get("/people/name").contains("resembles_declined")
    expect owner.get("/people/both").text_at("resembles_declined") == "ada"

    client.merge(owner, add_person(owner, "Ada Quill"), into: "ada")
    client.merge(owner, add_person(owner, "Ada Quill"), into: "name")
    scenarios.kill()
    scenarios.start([])
    expect owner.get("/people/name").text_at("resembles_declined") == "ada"
  })
}

test "the longest name, address and phone can be settled" with scenarios {
  with_server(() => {
    owner = log_in("owner")

    // No character grows more than this one as it's made plain.
    details = Details {
      name: "\u{fdfa}".repeat(120),
      email: "a@b.{"\u{fdfa}".repeat(196)}",
      phone: "5".repeat(200),
    }

    (declined, second) = (add_entry(owner, details), add_entry(owner, details))
    client.decline(owner, declined)
    marked = client.mark_namesake(owner, second, of: declined)
    expect marked.status() == 200 and not marked.contains("resembles_declined")
  })
}

fn details_in(person: json.Node) -> Text {
  fields = ["name", "title", "organization", "email", "phone"]
  fields.map(field => person.at(field).text()).join("|")
}

// Returns each merged entry's id and details.
fn merged_in(person: json.Doc) -> List<(Text, Text)> {
  person.at("merged").items().map(entry => (entry.at("id").text(), details_in(entry)))
}

test "a merge fills the kept entry's blanks, and the duplicates can still be read" with scenarios {
  with_server(() => {
    owner = log_in("owner")
    search = add_search(owner)
    lind = add_entry(owner, Details { name: "Bo Lind", title: "CFO" })
    lindt = add_entry(owner, Details {
      name: "Bo Lindt",
      title: "Finance chief",
      organization: "Quay",
      email: "bo@example.com",
      phone: "555 0100",
    })

    record(owner, search, add_starter(owner, search, "Ada"), [lind])
    client.merge(owner, lindt, into: lind)
    filled = "Bo Lind|CFO|Quay|bo@example.com|555 0100"
    (shown, next, listed) = (
      json.parse(owner.get("/people/{lind}").body),
      json.parse(owner.get("{search}/next").body),
      json.parse(owner.get("{search}/candidates").body),
    )

    expect details_in(shown.root()) == filled
    expect details_in(next.at("calls").item(0).at("source")) == filled
    expect details_in(listed.at("candidates").item(0).at("person")) == filled
    as_entered = "Bo Lindt|Finance chief|Quay|bo@example.com|555 0100"
    expect merged_in(shown) == [(lindt, as_entered)]

    bodil = add_entry(owner, Details { name: "Bodil Lind", phone: "555 0199" })
    expect owner.get("/people/{bodil}").json_at("merged") == "[]"
    client.merge(owner, lind, into: bodil)
    for id in [lind, lindt, bodil] {
      person = json.parse(owner.get("/people/{id}").body)
      expect details_in(person.root()) == "Bodil Lind|CFO|Quay|bo@example.com|555 0199"
      expect merged_in(person) == [(lind, filled), (lindt, as_entered)]
    }
  })
}

test "a correction that's sent to a merged entry is refused, and changes nothing" with scenarios {
  with_server(() => {
    var scene = Scene()
    owner = scene.partner
    details = Details {
      name: "Ivo Marsh",
      title: "CFO",
      organization: "Quay",
      email: "im@quay.example",
      phone: "555 0102",
    }

    scene.add_named(details)
    (ivo, duplicate) = (scene.ids["Ivo Marsh"], add_person(owner, "I Mrash"))
    client.put_bars(owner, scene.search, [client.Bar { name: "Quay" }])
    client.merge(owner, duplicate, into: ivo)
    before = owner.get("/people/{ivo}").body

    refused = owner.put("/people/{duplicate}", `{"name":"I Marsh"}`)
    expect refused.status() == 409 and refused.text_at("error") == "merged"
    expect refused.text_at("message").contains(ivo)
    for id in [ivo, duplicate] { expect owner.get("/people/{id}").body == before }
    expect scene.standing("Ivo Marsh") == :barred

    expect owner.put("/people/{ivo}", json.encode(details)).status() == 200
    client.decline(owner, duplicate)
    expect owner.get("/people/{ivo}").json_at("has_declined") == "true"
    for id in [ivo, duplicate] {
      declined = owner.put("/people/{id}", `{"name":"I Marsh"}`)
      expect declined.status() == 409 and declined.text_at("error") == "declined"
    }
  })
}

test "a lookalike is reported until she's marked, in the searches that know her" with scenarios {
  with_server(() => {
    var scene = Scene()
    second = add_two_adas(edit scene)
    report = scene.get("coverage")
    held = json.object()
      .put("person", scene.ids[second])
      .put("resembles_declined", scene.ids["Ada Vale"])
    expect report.int_at("held_back_total") == 1
    expect report.json_at("held_back") == "[{held.finish()}]"
    expect scene.with_new_search().get("coverage").json_at("held_back") == "[]"

    scene.mark_namesake(second, of: "Ada Vale")
    after = scene.get("coverage")
    expect after.int_at("held_back_total") == 0 and after.json_at("held_back") == "[]"
  })
}

test "all who are held back are counted, and the first 50 by id are listed" with scenarios {
  with_server(() => {
    var scene = Scene()
    second = add_two_adas(edit scene)
    more = List.filled_by(50, _ => scene.add(Details { name: "Ada Vale" }))
    scene.record("Ann", more.reversed())
    report = json.parse(scene.get("coverage").body)
    expect report.at("held_back_total").int() == 51
    expect report.at("held_back").items().map(held => held.at("person").text())
      == (more + [second]).map(name => scene.ids[name]).sorted().first_items(50)
  })
}
