// These tests run the real server on a simulated network, disk and clock.
import json
import tasks
import server/access_test { Customer }
import server/request_search
import server/scenarios { anonymous, as_user }
import server/two_worlds
import ./helpers/client {
  add_colleague, add_person, add_search, add_starter, Bar, decline, hire, log_in, merge, put_bars,
  record, rule_out, with_server,
}

test "only someone who has logged in can add a person, who needs a name" with scenarios {
  with_server(() => {
    expect anonymous().post("/people", `{"name":"Ada Quill"}`).status() == 401
    owner = log_in("owner")
    expect owner.post("/people", `{"name":" "}`).status() == 400
    added = owner.post("/people", `{"name":"Ada Quill"}`)
    expect added.status() == 201 and added.text_at("name") == "Ada Quill"
  })
}

test "partners add and remove researchers, and only the owner removes a partner" with scenarios {
  with_server(() => {
    owner = log_in("owner")
    (pat_id, rae_id) =
      (add_colleague(owner, "pat", "partner"), add_colleague(owner, "rae", "researcher"))
    (pat, rae) = (log_in("pat"), log_in("rae"))
    expect rae.get("/colleagues").text_at("colleagues.1.role") == "partner"
    expect rae.post("/colleagues", `{"name":"x","password":"x password","role":"partner"}`).status()
      == 403

    expect pat.delete("/colleagues/{rae_id}").status() == 204
    expect rae.get("/colleagues").status() == 401
    expect hire(owner, "pia", "partner").delete("/colleagues/{pat_id}").status() == 403
    expect owner.delete("/colleagues/{pat_id}").status() == 204
  })
}

test "a new password ends the old sessions" with scenarios {
  with_server(() => {
    owner = log_in("owner")
    changed =
      owner.post("/password", `{"old_password":"owner password","new_password":"a better one"}`)
    expect owner.get("/colleagues").status() == 401
    expect as_user("owner").with_login(changed).get("/colleagues").status() == 200
  })
}

test "a partner defines a search, and can change it later" with scenarios {
  with_server(() => {
    owner = log_in("owner")
    (search, rae) = (add_search(owner), hire(owner, "rae", "researcher"))
    expect rae.get(search).text_at("sectors.1") == "rail"

    changed = `{"title":"COO","sectors":["air"],"experience":["safety"]}`
    expect rae.put(search, changed).status() == 403
    expect owner.put("/searches/nothing", changed).status() == 404
    expect owner.put(search, changed).status() == 200
    expect rae.get("/searches").text_at("searches.0.title") == "COO"

    for sectors in [`[]`, `["air","Air "]`, `[""]`] {
      expect owner.post("/searches", changed.replace(`["air"]`, sectors)).status() == 400
    }
  })
}

test "people are found by the start of their name, and can be corrected" with scenarios {
  with_server(() => {
    owner = log_in("owner")
    ids = ["Bo Wren", "Ada Quill", "Adam Vale"].map(name => add_person(owner, name))
    found = owner.get("/people?name=ADA&limit=1")
    expect found.text_at("people.0.id") == ids[1]
    rest = owner.get("/people?name=ADA&from={found.text_at("next")}")
    expect rest.int_at("people.size") == 1 and rest.text_at("people.0.id") == ids[2]

    expect owner.put("/people/{ids[0]}", `{"name":"Bo Wren","title":"CFO"}`).status() == 200
    expect owner.get("/people/{ids[0]}").text_at("title") == "CFO"
    expect owner.get("/people/nobody").status() == 404
  })
}

test "a name that was pasted with a no-break space is found by typing it" with scenarios {
  with_server(() => {
    owner = log_in("owner")
    ada = add_person(owner, "Ada\u{a0}Quill")
    expect owner.get("/people?name=Ada+Quill").contains(ada)
  })
}

test "an apostrophe that's typed as an acute accent is found as an apostrophe" with scenarios {
  with_server(() => {
    owner = log_in("owner")
    (sam, tam) = (add_person(owner, "Sam O'Neil"), add_person(owner, "Tam O´Hara"))
    for (typed, id) in [("Sam O´Neil", sam), ("Tam O'Hara", tam), ("Tam OHara", tam)] {
      expect owner.get("/people?name={typed.percent_encode()}").contains(id)
    }
  })
}

test "every id of a merged person leads to the entry that was kept" with scenarios {
  with_server(() => {
    owner = log_in("owner")
    ids = ["A Quill", "Ada Q", "Ada Quill"].map(name => add_person(owner, name))
    merge(owner, ids[0], into: ids[1])
    merge(owner, ids[0], into: ids[2])
    merge(owner, ids[2], into: ids[0])  // They're already one person, so this changes nothing.
    for id in ids { expect owner.get("/people/{id}").text_at("id") == ids[2] }
    expect owner.get("/people").int_at("people.size") == 1
    expect owner.post("/people/{ids[0]}/merge", `{"into":"nobody"}`).status() == 400
  })
}

test "a person can have 100 entries, and a merge that would give them more changes nothing"
    with scenarios {
  with_server(() => {
    owner = log_in("owner")
    ids = List.filled_by(101, at => add_person(owner, "Ada {at}"))
    for id in ids[1..100] { merge(owner, id, into: ids[0]) }
    decline(owner, ids[100])
    refused = owner.post("/people/{ids[100]}/merge", json.object().put("into", ids[1]).finish())
    expect refused.text_at("error") == "too_many_entries"
    expect owner.get("/people/{ids[100]}").text_at("id") == ids[100]
    expect owner.get("/people/{ids[99]}").json_at("has_declined") == "false"
  })
}

test "two entries that are merged into each other at once become one person" with scenarios {
  with_server(() => {
    owner = log_in("owner")
    ids = ["A Quill", "Ada Quill"].map(name => add_person(owner, name))
    _ = simulate(only: [], () => tasks.map_index(2, i => merge(owner, ids[i], into: ids[1 - i])))
    expect owner.get("/people/{ids[0]}").body == owner.get("/people/{ids[1]}").body
  })
}

test "a correction that crosses a merge changes the duplicate or nothing" with scenarios {
  with_server(() => {
    owner = log_in("owner")
    (duplicate, kept) = (add_person(owner, "I Mrash"), add_person(owner, "Ivo Marsh"))
    statuses = simulate(only: [], () => tasks.map_index(2, i => if i == 0 {
      owner.put("/people/{duplicate}", `{"name":"I Marsh"}`).status()
    } else {
      owner.post("/people/{duplicate}/merge", json.object().put("into", kept).finish()).status()
    }))

    shown = owner.get("/people/{kept}")
    expect shown.text_at("name") == "Ivo Marsh"
    expect (statuses[0], shown.text_at("merged.0.name")) is (200, "I Marsh") | (409, "I Mrash")
  })
}

test "a decline outlasts a merge in either direction, even one at the same moment" with scenarios {
  with_server(() => {
    owner = log_in("owner")
    ids = ["A Quill", "Ada Quill"].map(name => add_person(owner, name))
    declining = ids[each(0, 1)]
    _ = simulate(only: [], () => tasks.map_index(2, i => {
      if i == 0 { decline(owner, declining) } else { merge(owner, ids[0], into: ids[1]) }
    }))

    for id in ids {
      expect owner.get("/people/{id}").json_at("has_declined") == "true"
      expect owner.put("/people/{id}", `{"name":"Bo Wren"}`).status() == 409
    }
  })
}

// Adds a partner and a researcher. The next two tests find each route by themselves. If one of them
// can't make a request work, send that route one here.
fn set_up_team(name: Str) -> Customer {
  owner = log_in("owner")
  (partner, researcher) =
    (hire(owner, "{name}-partner", "partner"), hire(owner, name, "researcher"))
  search = add_search(partner)
  people = ["Ada", "Bo", "Cy", "Di"].map(first => add_person(researcher, "{first} {name}"))
  record(researcher, search, add_starter(researcher, search, "Eve {name}"), people)
  record(researcher, search, people[0], people[1..])
  merge(researcher, people[3], into: people[2])
  decline(researcher, people[3])
  namesake = add_person(researcher, "Di {name}")
  _ = researcher.post("/people/{namesake}/namesake", json.object().put("of", people[2]).finish())
  for scope in ["", search] {
    put_bars(partner, scope, [Bar { name: "Quay {name}", except: [people[0]] }])
  }

  for person in people[..2] {
    expect rule_out(researcher, search, person, :source_only, "asked {name}") == 204
  }

  Customer {
    people: [partner, researcher],
    refused: [
      (researcher, "POST DELETE /colleagues/*"),
      (researcher, "POST PUT /searches /searches/:id /sample"),
      (researcher, "PUT /off-limits /searches/:id/off-limits"),
    ],
  }
}

// The firm shares everything, so this is about strangers and roles.
test "no route lets in a stranger, or lets a researcher do a partner's job" with scenarios {
  set_time_limit(5m)
  access_test.run(with_server, set_up_team, [:shared("/*")])
}

test "neither a stranger nor someone who has left can tell what the firm has recorded"
    with scenarios {
  set_time_limit(5m)
  two_worlds.run(with_server, worlds => {
    owner = log_in("owner")
    rae_id = add_colleague(owner, "rae", "researcher")
    (rae, search) = (log_in("rae"), add_search(owner))
    ada = add_starter(rae, search, "Ada")
    expect owner.delete("/colleagues/{rae_id}").status() == 204

    _ = worlds.secretly(owner: owner, outsiders: [rae, anonymous()], () => {
      record(owner, search, ada, [add_person(owner, "Bo")])
      owner.post("/people/{ada}/decline", "")
    })

    // It can't make up these three requests by itself.
    for outsider in [rae, anonymous()] {
      _ = outsider.put("/people/{ada}", `{"name":"Ada"}`)
      _ = outsider.post("/people/{ada}/namesake", json.object().put("of", ada).finish())
      _ = outsider.post("/sample", "")
    }
  })
}

test "no sequence of requests breaks a rule or gets a 500" (seed: request_search.Seed)
    with scenarios {
  set_time_limit(5m)

  // The sample needs an empty directory, so sample.tests covers it.
  request_search.run(with_server, seed, set_up_team, except: ["POST /sample"])
}
