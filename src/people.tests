// Adding and finding people, and what corrections, merges and declines do to them.
import tasks
import server/scenarios { anonymous }
import ./helpers/client {
  add_entry, add_person, add_search, add_starter, call_body, log_in, record, with_server,
}
import ./helpers/scene { Scene }

test "only someone who has logged in can add a person, who needs a name" with scenarios {
  with_server(() => {
    expect anonymous().post("/people", `{"name":"Ada Quill"}`).status() == 401
    owner = log_in("owner")
    expect owner.post("/people", `{"name":" "}`).status() == 400
    added = owner.post("/people", `{"name":"Ada Quill"}`)
    expect added.status() == 201 and added.text_at("name") == "Ada Quill"
  })
}

test "a name can have 120 characters and a title 200, and no more" with scenarios {
  (extra, status) = each((0, 201), (1, 400))
  with_server(() => {
    owner = log_in("owner")
    for (name, title) in [
      ("é".repeat(120 + extra), Text("")),
      (Text("Ada"), "é".repeat(200 + extra)),
    ] {
      body = json.object().put("name", name).put("title", title).finish()
      expect owner.post("/people", body).status() == status
    }
  })
}

test "people are found by the start of their name, and can be corrected" with scenarios {
  with_server(() => {
    owner = log_in("owner")
    ids = ["Bo Wren", "Ada Quill", "Adam Vale"].map(name => add_person(owner, name))
    found = owner.get("/people?name=ADA&limit=1")
    expect found.text_at("people.0.id") == ids[1]
    rest = owner.get("/people?name=ADA&from={found.text_at("next")}")
    expect rest.int_at("people.size") == 1 and rest.text_at("people.0.id") == ids[2]

    expect owner.put("/people/{ids[0]}", `{"name":"Bo Wren","title":"CFO"}`).status() == 200
    expect owner.get("/people/{ids[0]}").text_at("title") == "CFO"
    expect owner.get("/people/nobody").status() == 404
  })
}

test "a name that was pasted with a no-break space is found by typing it" with scenarios {
  with_server(() => {
    owner = log_in("owner")
    ada = add_person(owner, "Ada\u{a0}Quill")
    expect owner.get("/people?name=Ada+Quill").contains(ada)
  })
}

test "an apostrophe that's typed as an acute accent is found as an apostrophe" with scenarios {
  with_server(() => {
    owner = log_in("owner")
    (sam, tam) = (add_person(owner, "Sam O'Neil"), add_person(owner, "Tam O´Hara"))
    for (typed, id) in [("Sam O´Neil", sam), ("Tam O'Hara", tam), ("Tam OHara", tam)] {
      expect owner.get("/people?name={typed.percent_encode()}").contains(id)
    }
  })
}

test "every id of a merged person leads to the entry that was kept" with scenarios {
  with_server(() => {
    owner = log_in("owner")
    ids = ["A Quill", "Ada Q", "Ada Quill"].map(name => add_person(owner, name))
    client.merge(owner, ids[0], into: ids[1])
    client.merge(owner, ids[0], into: ids[2])

    // They're already one person, so this changes nothing.
    client.merge(owner, ids[2], into: ids[0])
    for id in ids { expect owner.get("/people/{id}").text_at("id") == ids[2] }
    expect owner.get("/people").int_at("people.size") == 1
    expect owner.post("/people/{ids[0]}/merge", `{"into":"nobody"}`).status() == 400
  })
}

test "a merged name can't be looked up, and a correction blanks what it leaves out" with scenarios {
  with_server(() => {
    owner = log_in("owner")
    wed = add_entry(owner, Details { name: "Jane Wed", title: "CFO", phone: "555 0100" })
    maiden = add_person(owner, "Jane Maiden")
    for (refused, code) in [
      (owner.post("/sample", ""), "not_empty"),
      (client.mark_namesake(owner, maiden, of: wed), "not_alike"),
    ] {
      expect refused.status() == 409 and refused.text_at("error") == code
    }

    client.merge(owner, maiden, into: wed)
    expect owner.get("/people?name=Jane+Maiden").int_at("people.size") == 0
    found = owner.get("/people?name=Jane")
    expect found.int_at("people.size") == 1 and found.text_at("people.0.id") == wed

    expect owner.put("/people/{wed}", `{"name":"Jane Wed"}`).status() == 200
    expect details_in(json.parse(owner.get("/people/{wed}").body).root()) == "Jane Wed||||"
  })
}

fn details_in(person: json.Node) -> Text {
  fields = ["name", "title", "organization", "email", "phone"]
  fields.map(field => person.at(field).text()).join("|")
}

// Returns each merged entry's id and details.
fn merged_in(person: json.Doc) -> List<(Text, Text)> {
  person.at("merged").items().map(entry => (entry.at("id").text(), details_in(entry)))
}

test "a merge fills the kept entry's blanks, and the duplicates can still be read" with scenarios {
  with_server(() => {
    owner = log_in("owner")
    search = add_search(owner)
    lind = add_entry(owner, Details { name: "Bo Lind", title: "CFO" })
    lindt = add_entry(owner, Details {
      name: "Bo Lindt",
      title: "Finance chief",
      organization: "Quay",
      email: "bo@example.com",
      phone: "555 0100",
    })

    record(owner, search, add_starter(owner, search, "Ada"), [lind])
    client.merge(owner, lindt, into: lind)
    filled = "Bo Lind|CFO|Quay|bo@example.com|555 0100"
    (shown, next, listed) = (
      json.parse(owner.get("/people/{lind}").body),
      json.parse(owner.get("{search}/next").body),
      json.parse(owner.get("{search}/candidates").body),
    )

    expect details_in(shown.root()) == filled
    expect details_in(next.at("calls").item(0).at("source")) == filled
    expect details_in(listed.at("candidates").item(0).at("person")) == filled
    as_entered = "Bo Lindt|Finance chief|Quay|bo@example.com|555 0100"
    expect merged_in(shown) == [(lindt, as_entered)]

    bodil = add_entry(owner, Details { name: "Bodil Lind", phone: "555 0199" })
    expect owner.get("/people/{bodil}").json_at("merged") == "[]"
    client.merge(owner, lind, into: bodil)
    for id in [lind, lindt, bodil] {
      person = json.parse(owner.get("/people/{id}").body)
      expect details_in(person.root()) == "Bodil Lind|CFO|Quay|bo@example.com|555 0199"
      expect merged_in(person) == [(lind, filled), (lindt, as_entered)]
    }
  })
}

test "a correction that's sent to a merged entry is refused, and changes nothing" with scenarios {
  with_server(() => {
    var scene = Scene()
    owner = scene.partner
    details = Details {
      name: "Ivo Marsh",
      title: "CFO",
      organization: "Quay",
      email: "im@quay.example",
      phone: "555 0102",
    }

    scene.add_named(details)
    (ivo, duplicate) = (scene.ids["Ivo Marsh"], add_person(owner, "I Mrash"))
    client.put_bars(owner, scene.search, [client.Bar { name: "Quay" }])
    client.merge(owner, duplicate, into: ivo)
    before = owner.get("/people/{ivo}").body

    refused = owner.put("/people/{duplicate}", `{"name":"I Marsh"}`)
    expect refused.status() == 409 and refused.text_at("error") == "merged"
    expect refused.text_at("message").contains(ivo)
    for id in [ivo, duplicate] { expect owner.get("/people/{id}").body == before }
    expect scene.standing("Ivo Marsh") == :barred

    expect owner.put("/people/{ivo}", json.encode(details)).status() == 200
    client.decline(owner, duplicate)
    expect owner.get("/people/{ivo}").json_at("has_declined") == "true"
    for id in [ivo, duplicate] {
      declined = owner.put("/people/{id}", `{"name":"I Marsh"}`)
      expect declined.status() == 409 and declined.text_at("error") == "declined"
    }
  })
}

test "a person can have 100 entries, and a merge that would give them more changes nothing"
    with scenarios {
  with_server(() => {
    owner = log_in("owner")
    ids = List.filled_by(101, at => add_person(owner, "Ada {at}"))
    for id in ids[1..100] { client.merge(owner, id, into: ids[0]) }
    client.decline(owner, ids[100])
    refused = owner.post("/people/{ids[100]}/merge", json.object().put("into", ids[1]).finish())
    expect refused.text_at("error") == "too_many_entries"
    expect owner.get("/people/{ids[100]}").text_at("id") == ids[100]
    expect owner.get("/people/{ids[99]}").json_at("has_declined") == "false"
  })
}

test "two entries that are merged into each other at once become one person" with scenarios {
  with_server(() => {
    owner = log_in("owner")
    ids = ["A Quill", "Ada Quill"].map(name => add_person(owner, name))
    _ = simulate(
      only: [],
      () => tasks.map_index(2, i => client.merge(owner, ids[i], into: ids[1 - i])),
    )
    expect owner.get("/people/{ids[0]}").body == owner.get("/people/{ids[1]}").body
  })
}

test "a correction that crosses a merge changes the duplicate or nothing" with scenarios {
  with_server(() => {
    owner = log_in("owner")
    (duplicate, kept) = (add_person(owner, "I Mrash"), add_person(owner, "Ivo Marsh"))
    statuses = simulate(only: [], () => tasks.map_index(2, i => if i == 0 {
      owner.put("/people/{duplicate}", `{"name":"I Marsh"}`).status()
    } else {
      owner.post("/people/{duplicate}/merge", json.object().put("into", kept).finish()).status()
    }))

    shown = owner.get("/people/{kept}")
    expect shown.text_at("name") == "Ivo Marsh"
    expect (statuses[0], shown.text_at("merged.0.name")) is (200, "I Marsh") | (409, "I Mrash")
  })
}

test "a decline outlasts a merge in either direction, even one at the same moment" with scenarios {
  with_server(() => {
    owner = log_in("owner")
    ids = ["A Quill", "Ada Quill"].map(name => add_person(owner, name))
    declining = ids[each(0, 1)]
    _ = simulate(only: [], () => tasks.map_index(2, i => {
      if i == 0 {
        client.decline(owner, declining)
      } else {
        client.merge(owner, ids[0], into: ids[1])
      }
    }))

    for id in ids {
      expect owner.get("/people/{id}").json_at("has_declined") == "true"
      expect owner.put("/people/{id}", `{"name":"Bo Wren"}`).status() == 409
    }
  })
}

test "whatever fails, an accepted decline or merge is kept, and neither is half made"
    with scenarios {
  with_server(() => {
    owner = log_in("owner")
    search = add_search(owner)
    ids = ["Ada", "A. Quill", "Adaline"].map(name => add_starter(owner, search, name))
    client.merge(owner, ids[0], into: ids[1])
    replies = simulate(() => tasks.map_index(2, i => {
      if i == 0 {
        owner.post("{search}/calls", call_body(ids[0], [], :declined))
      } else {
        owner.post("/people/{ids[1]}/merge", json.object().put("into", ids[2]).finish())
      }
    }))

    shown = ids.map(id => owner.get("/people/{id}"))
    has_declined = owner.get("{search}/calls").int_at("calls.size") == 1
    is_merged = shown[0].text_at("id") == ids[2]
    expect has_declined or replies[0].end is not :status(201)
    expect is_merged or replies[1].end is not :status(200)
    expect shown[0].body == shown[1].body and shown[0].json_at("has_declined") == "{has_declined}"
    expect shown[2].json_at("has_declined") == "{has_declined and is_merged}"
    expect owner.get("{search}/next?limit=20").int_at("calls.size")
      == (if has_declined { 0 } else { 1 }) + (if is_merged { 0 } else { 1 })
  })
}
