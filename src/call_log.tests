import tasks
import server/scenarios { TestClient }
import ./helpers/client {
  add_person, add_search, add_starter, call_body, hire, log_in, merge, record, with_server,
}
import ./helpers/scene { Scene }

test "a call is recorded with a starting source, or with someone who has been named"
    with scenarios {
  with_server(() => {
    owner = log_in("owner")
    (search, other_search) = (add_search(owner), add_search(owner))
    (ada, bo) = (add_starter(owner, search, "Ada"), add_person(owner, "Bo"))
    expect owner.post("{search}/calls", call_body(bo, [])).text_at("error") == "unknown_source"

    record(owner, search, ada, [bo])
    robert = add_person(owner, "Robert")
    merge(owner, bo, into: robert)
    record(owner, search, robert, [])
    expect owner.post("{other_search}/calls", call_body(bo, [])).status() == 409

    listed = owner.get("{search}/calls")
    expect listed.int_at("calls.size") == 2
    expect listed.text_at("calls.0.suggestions.0.person") == robert
  })
}

test "a call has to fit its search" with scenarios {
  with_server(() => {
    owner = log_in("owner")
    search = add_search(owner)
    (ada, bo) = (add_starter(owner, search, "Ada"), add_person(owner, "Bo"))
    mistakes = [
      (ada, "nobody", "source"),
      (bo, "nobody", "suggestions[0].person"),
      ("ports", "air", "sector"),
      ("audit", "juggling", "suggestions[0].experience[0]"),
    ]

    body = call_body(ada, [bo])
    for (right, wrong, field) in mistakes {
      expect owner.post("{search}/calls", body.replace(right, wrong)).text_at("field") == field
    }

    expect owner.post("{search}/calls", body.replace("answered", "no_answer")).status() == 400
    expect owner.put("{search}/sources/{bo}", `{"sectors":["air"]}`).status() == 400
    expect owner.get("{search}/calls").int_at("calls.size") == 0
  })
}

fn with_notes(source: Str, notes: Str) -> Text {
  json.object()
    .put("source", source)
    .put("sector", "ports")
    .put("outcome", "answered")
    .put("notes", notes)
    .finish()
}

test "a call can have 4,000 characters of notes and 50 suggestions, and no more" with scenarios {
  (extra, status) = each((0, 201), (1, 400))
  with_server(() => {
    scene = Scene()
    ann = scene.ids["Ann"]
    named = List.filled_by(50 + extra, at => add_person(scene.researcher, "Bo {at}"))
    for body in [with_notes(ann, "é".repeat(4_000 + extra)), call_body(ann, named)] {
      expect scene.researcher.post("{scene.search}/calls", body).status() == status
    }
  })
}

test "calls are listed a page at a time, oldest first" with scenarios {
  with_server(() => {
    scene = Scene()
    Scene { researcher, search, ids, .. } = scene
    for _ in 0..2 { _ = add_search(scene.partner) }
    paths = List.filled_by(3, _ => record(researcher, search, ids["Ann"], []))
    expect client.pages_of_two(researcher, "{search}/calls", "calls") == [paths[..2], paths[2..]]
  })
}

test "a call that ends in a decline is a decline" with scenarios {
  with_server(() => {
    owner = log_in("owner")
    search = add_search(owner)
    ada = add_starter(owner, search, "Ada")
    expect owner.post("{search}/calls", call_body(ada, [], :declined)).status() == 201
    expect owner.get("/people/{ada}").json_at("has_declined") == "true"
  })
}

test "a call can be corrected or deleted, unless that cuts a later call off from its chain"
    with scenarios {
  with_server(() => {
    owner = log_in("owner")
    search = add_search(owner)
    (ada, bo, cy) =
      (add_starter(owner, search, "Ada"), add_person(owner, "Bo"), add_person(owner, "Cy"))
    first = record(owner, search, ada, [bo, cy])
    second = record(owner, search, bo, [])
    expect owner.delete(first).status() == 409
    expect owner.put(first, call_body(ada, [cy])).status() == 409
    expect owner.put(first, call_body(cy, [bo, cy])).status() == 409
    expect owner.get("{search}/candidates").int_at("total") == 2

    expect owner.put(first, call_body(ada, [bo])).status() == 200
    expect owner.get("{search}/candidates").int_at("total") == 1
    expect owner.put(second, call_body(bo, [], :declined)).status() == 200
    expect owner.delete(second).status() == 204 and owner.delete(second).status() == 404
    expect owner.get("/people/{bo}").json_at("has_declined") == "true"
  })
}

test "a corrected call keeps its place, id and time, and is recorded by whoever corrected it"
    with scenarios {
  with_server(() => {
    scene = Scene()
    Scene { partner, researcher, search, ids, .. } = scene
    sol_id = client.add_colleague(partner, "sol", "researcher")
    rae_id = client.colleague_id("rae", partner)
    first = record(researcher, search, ids["Ann"], [])
    scenarios.wait(1m)
    scene.record("Ann", [])
    before = scene.get("calls")

    scenarios.wait(1m)
    expect log_in("sol").put(first, with_notes(ids["Ann"], "Ring after 5")).status() == 200
    expect partner.delete("/colleagues/{rae_id}").status() == 204
    after = partner.get("{search}/calls")
    for field in ["size", "0.id", "0.at", "1.id", "1.at"] {
      expect after.text_at("calls.{field}") == before.text_at("calls.{field}")
    }

    expect after.text_at("calls.0.notes") == "Ring after 5"
    expect after.text_at("calls.0.recorded_by") == sol_id
    expect after.text_at("calls.1.recorded_by") == rae_id
  })
}

test "a call isn't deleted while another that depends on it is being recorded" with scenarios {
  with_server(() => {
    owner = log_in("owner")
    search = add_search(owner)
    bo = add_person(owner, "Bo")
    first = record(owner, search, add_starter(owner, search, "Ada"), [bo])
    statuses = simulate(only: [], () => tasks.map_index(2, i => {
      if i == 0 {
        owner.delete(first).status()
      } else {
        owner.post("{search}/calls", call_body(bo, [])).status()
      }
    }))

    expect statuses == [204, 409] or statuses == [409, 201]
  })
}

fn record_once(client: TestClient, search: Str, source: Str, number: Int) -> scenarios.Reply {
  client.with_header("idempotency-key", "key-{number}")
    .post("{search}/calls", call_body(source, []))
}

test "whatever fails, an accepted call is kept and a retry doesn't record it twice" with scenarios {
  with_server(() => {
    owner = log_in("owner")
    search = add_search(owner)
    ada = add_starter(owner, search, "Ada")
    replies = simulate(() => tasks.map_index(3, i => record_once(owner, search, ada, i)))

    saved = owner.get("{search}/calls")
    for reply in replies {
      if reply.end is :status(201) { expect saved.contains(reply.text_at("id")) }
    }

    retries = tasks.map_index(3, i => record_once(owner, search, ada, i))
    expect retries.all(reply => reply.status() == 201)
    expect owner.get("{search}/calls").int_at("calls.size") == 3
  })
}

test "a retry is recognized after a power cut, for a day" with scenarios {
  with_server(() => {
    owner = log_in("owner")
    search = add_search(owner)
    ada = add_starter(owner, search, "Ada")
    first = record_once(owner, search, ada, 0).text_at("id")
    scenarios.power_loss()
    scenarios.start([])
    scenarios.wait(23h + 59m)
    expect record_once(owner, search, ada, 0).text_at("id") == first
    expect owner.get("{search}/calls").int_at("calls.size") == 1
  })
}

test "a key only recognizes a retry by the colleague who first sent it" with scenarios {
  with_server(() => {
    scene = Scene()
    sol = hire(scene.partner, "sol", "researcher")
    ids = [sol, sol, scene.partner].map(sender => {
      record_once(sender, scene.search, scene.ids["Ann"], 0).text_at("id")
    })

    expect ids[0] == ids[1] and ids[2] != ids[0]
    expect scene.get("calls").int_at("calls.size") == 2
  })
}
