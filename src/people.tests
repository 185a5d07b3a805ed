// What corrections and merges do to a person.
import server/scenarios
import ./helpers/client {
  add_entry, add_person, add_search, add_starter, log_in, record, with_server,
}
import ./helpers/scene { Scene }

fn details_in(person: json.Node) -> Text {
  fields = ["name", "title", "organization", "email", "phone"]
  fields.map(field => person.at(field).text()).join("|")
}

// Returns each merged entry's id and details.
fn merged_in(person: json.Doc) -> List<(Text, Text)> {
  person.at("merged").items().map(entry => (entry.at("id").text(), details_in(entry)))
}

test "a merge fills the kept entry's blanks, and the duplicates can still be read" with scenarios {
  with_server(() => {
    owner = log_in("owner")
    search = add_search(owner)
    lind = add_entry(owner, Details { name: "Bo Lind", title: "CFO" })
    lindt = add_entry(owner, Details {
      name: "Bo Lindt",
      title: "Finance chief",
      organization: "Quay",
      email: "bo@example.com",
      phone: "555 0100",
    })

    record(owner, search, add_starter(owner, search, "Ada"), [lind])
    client.merge(owner, lindt, into: lind)
    filled = "Bo Lind|CFO|Quay|bo@example.com|555 0100"
    (shown, next, listed) = (
      json.parse(owner.get("/people/{lind}").body),
      json.parse(owner.get("{search}/next").body),
      json.parse(owner.get("{search}/candidates").body),
    )

    expect details_in(shown.root()) == filled
    expect details_in(next.at("calls").item(0).at("source")) == filled
    expect details_in(listed.at("candidates").item(0).at("person")) == filled
    as_entered = "Bo Lindt|Finance chief|Quay|bo@example.com|555 0100"
    expect merged_in(shown) == [(lindt, as_entered)]

    bodil = add_entry(owner, Details { name: "Bodil Lind", phone: "555 0199" })
    expect owner.get("/people/{bodil}").json_at("merged") == "[]"
    client.merge(owner, lind, into: bodil)
    for id in [lind, lindt, bodil] {
      person = json.parse(owner.get("/people/{id}").body)
      expect details_in(person.root()) == "Bodil Lind|CFO|Quay|bo@example.com|555 0199"
      expect merged_in(person) == [(lind, filled), (lindt, as_entered)]
    }
  })
}

test "a correction that's sent to a merged entry is refused, and changes nothing" with scenarios {
  with_server(() => {
    var scene = Scene()
    owner = scene.partner
    details = Details {
      name: "Ivo Marsh",
      title: "CFO",
      organization: "Quay",
      email: "im@quay.example",
      phone: "555 0102",
    }

    scene.add_named(details)
    (ivo, duplicate) = (scene.ids["Ivo Marsh"], add_person(owner, "I Mrash"))
    client.put_bars(owner, scene.search, [client.Bar { name: "Quay" }])
    client.merge(owner, duplicate, into: ivo)
    before = owner.get("/people/{ivo}").body

    refused = owner.put("/people/{duplicate}", `{"name":"I Marsh"}`)
    expect refused.status() == 409 and refused.text_at("error") == "merged"
    expect refused.text_at("message").contains(ivo)
    for id in [ivo, duplicate] { expect owner.get("/people/{id}").body == before }
    expect scene.standing("Ivo Marsh") == :barred

    expect owner.put("/people/{ivo}", json.encode(details)).status() == 200
    client.decline(owner, duplicate)
    expect owner.get("/people/{ivo}").json_at("has_declined") == "true"
    for id in [ivo, duplicate] {
      declined = owner.put("/people/{id}", `{"name":"I Marsh"}`)
      expect declined.status() == 409 and declined.text_at("error") == "declined"
    }
  })
}
