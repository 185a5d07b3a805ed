// What corrections, merges and namesakes do to a person.
import server/scenarios { TestClient }
import ./client { add_person, add_search, add_starter, log_in, record, with_server }

fn add(owner: TestClient, details: Details) -> Text {
  owner.post("/people", json.encode(details)).text_at("id")
}

// Ada Vale has declined, and a second Ada Vale has been named as a candidate.
type TwoAdas { owner: TestClient, search: Text, declined: Text, second: Text }

fn TwoAdas.new() -> TwoAdas {
  owner = log_in("owner")
  search = add_search(owner)
  declined = add(owner, Details { name: "Ada Vale", email: "ada@example.com" })
  client.decline(owner, declined)
  second = add_person(owner, "Ada Vale")
  record(owner, search, add_starter(owner, search, "Cy"), [second])
  TwoAdas { owner, search, declined, second }
}

fn TwoAdas.mark(self) {
  body = json.object().put("of", @declined).finish()
  expect @owner.post("/people/{@second}/namesake", body).status() == 200
}

fn TwoAdas.correct(self, details: Details) {
  expect @owner.put("/people/{@second}", json.encode(details)).status() == 200
}

// The two lists and her own entry have to agree about it.
fn TwoAdas.is_offered(self) -> Bool {
  resembled = json.parse(@owner.get("/people/{@second}").body).at("resembles_declined").opt_text()
  expect resembled is none or resembled == @declined
  for route in ["next", "candidates"] {
    expect @owner.get("{@search}/{route}").contains(@second) == (resembled is none)
  }

  resembled is none
}

test "a namesake who is given the declined person's address is held back until she's marked again"
    with scenarios {
  is_corrected = each(true, false)
  with_server(() => {
    adas = TwoAdas()
    adas.mark()
    adas.correct(Details { name: "Ada Vale", phone: "555 0100" })
    expect adas.is_offered()

    with_address = Details { name: "Ada Vale", email: "ada@example.com" }
    if is_corrected {
      adas.correct(with_address)
    } else {
      client.merge(adas.owner, add(adas.owner, with_address), into: adas.second)
    }

    expect not adas.is_offered()
    adas.mark()
    expect adas.is_offered()
    scenarios.power_loss()
    scenarios.start([])
    expect adas.is_offered()
  })
}

test "a namesake is held back when a merge gives the declined person her address" with scenarios {
  with_server(() => {
    adas = TwoAdas()
    adas.correct(Details { name: "Ada Vale", email: "vale@example.com" })
    adas.mark()
    third = add(adas.owner, Details { name: "A. Vale", email: "vale@example.com" })
    client.merge(adas.owner, third, into: adas.declined)
    expect not adas.is_offered()
  })
}
