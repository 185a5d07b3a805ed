// The checks of every route, which find a new one by themselves.
import server/access_test { Customer }
import server/request_search
import server/scenarios { anonymous }
import server/two_worlds
import ./helpers/client {
  add_colleague, add_person, add_search, add_starter, Bar, decline, hire, log_in, merge, put_bars,
  record, rule_out, with_server,
}

// Adds a partner and a researcher. If a test below can't make a request work by itself, send that
// route one here.
fn set_up_team(name: Str) -> Customer {
  owner = log_in("owner")
  (partner, researcher) =
    (hire(owner, "{name}-partner", "partner"), hire(owner, name, "researcher"))
  search = add_search(partner)
  people = ["Ada", "Bo", "Cy", "Di"].map(first => add_person(researcher, "{first} {name}"))
  record(researcher, search, add_starter(researcher, search, "Eve {name}"), people)
  record(researcher, search, people[0], people[1..])
  merge(researcher, people[3], into: people[2])
  decline(researcher, people[3])
  namesake = add_person(researcher, "Di {name}")
  _ = client.mark_namesake(researcher, namesake, of: people[2])
  for scope in ["", search] {
    put_bars(partner, scope, [Bar { name: "Quay {name}", except: [people[0]] }])
  }

  for person in people[..2] {
    expect rule_out(researcher, search, person, :source_only, "asked {name}") == 204
  }

  Customer {
    people: [partner, researcher],
    refused: [
      (researcher, "POST DELETE /colleagues/*"),
      (researcher, "POST PUT /searches /searches/:id /sample"),
      (researcher, "PUT /off-limits /searches/:id/off-limits"),
    ],
  }
}

// The firm shares everything, so this is about strangers and roles.
test "no route lets in a stranger, or lets a researcher do a partner's job" with scenarios {
  set_time_limit(5m)
  access_test.run(with_server, set_up_team, [:shared("/*")])
}

test "neither a stranger nor someone who has left can tell what the firm has recorded"
    with scenarios {
  set_time_limit(5m)
  two_worlds.run(with_server, worlds => {
    owner = log_in("owner")
    rae_id = add_colleague(owner, "rae", "researcher")
    (rae, search) = (log_in("rae"), add_search(owner))
    ada = add_starter(rae, search, "Ada")
    expect owner.delete("/colleagues/{rae_id}").status() == 204

    _ = worlds.secretly(owner: owner, outsiders: [rae, anonymous()], () => {
      record(owner, search, ada, [add_person(owner, "Bo")])
      owner.post("/people/{ada}/decline", "")
    })

    // It can't make up these three requests by itself.
    for outsider in [rae, anonymous()] {
      _ = outsider.put("/people/{ada}", `{"name":"Ada"}`)
      _ = client.mark_namesake(outsider, ada, of: ada)
      _ = outsider.post("/sample", "")
    }
  })
}

test "no sequence of requests breaks a rule or gets a 500" (seed: request_search.Seed)
    with scenarios {
  set_time_limit(5m)

  // The sample needs an empty directory, so sample.tests covers it.
  request_search.run(with_server, seed, set_up_team, except: ["POST /sample"])
}
