import server/scenarios
import ./helpers/client {
  add_person, add_search, add_starter, call_body, decline, log_in, merge, record, with_server,
}
import ./helpers/scene { Scene }

test "a source counts once after duplicates are merged, on either side of the call" with scenarios {
  with_server(() => {
    owner = log_in("owner")
    search = add_search(owner)
    (ada, adaline) = (add_starter(owner, search, "Ada"), add_starter(owner, search, "Adaline"))
    (bo, robert) = (add_person(owner, "Bo"), add_person(owner, "Robert"))
    record(owner, search, ada, [bo, robert])
    record(owner, search, adaline, [robert, ada])
    expect owner.get("{search}/candidates").int_at("total") == 3
    expect owner.get("{search}/candidates?skip=2").text_at("candidates.0.person.name") == "Ada"
    expect owner.get("{search}/candidates?skip=9").int_at("candidates.size") == 0

    merge(owner, bo, into: robert)
    expect owner.get("{search}/candidates").int_at("candidates.0.recommendations") == 2

    merge(owner, ada, into: adaline)
    listed = owner.get("{search}/candidates")
    expect listed.int_at("total") == 1 and listed.text_at("candidates.0.person.name") == "Robert"
    expect listed.int_at("candidates.0.recommendations") == 1
  })
}

test "someone who declined isn't a candidate, even when a later search names them" with scenarios {
  with_server(() => {
    owner = log_in("owner")
    (bo, cy) = (add_person(owner, "Bo"), add_person(owner, "Cy"))
    decline(owner, bo)
    search = add_search(owner)
    record(owner, search, add_starter(owner, search, "Ada"), [bo, cy])
    listed = owner.get("{search}/candidates")
    expect listed.contains(cy) and not listed.contains(bo)
  })
}

test "a sector stops being well covered when a merge shows that it had one chain" with scenarios {
  with_server(() => {
    owner = log_in("owner")
    search = add_search(owner)
    named = ["Bo", "Cy", "Di", "Ed", "Flo"].map(name => add_person(owner, name))
    record(owner, search, add_starter(owner, search, "Ada"), named)
    for source in named[..4] { record(owner, search, source, named) }
    florence = add_starter(owner, search, "Florence")
    record(owner, search, florence, named[..4])

    report = owner.get("{search}/coverage")
    expect report.text_at("sectors.0.status") == "well_covered"
    expect report.text_at("sectors.1.status") == "unexplored"
    expect report.int_at("circles.size") == 1 and report.int_at("circles.0.size") == 4

    merge(owner, named[4], into: florence)
    expect owner.get("{search}/coverage").text_at("sectors.0.shortfalls.0") == "single_chain"
  })
}

test "a source who turns out to have named only their own duplicate began no chain" with scenarios {
  with_server(() => {
    owner = log_in("owner")
    search = add_search(owner)
    (pia, duplicate) = (add_starter(owner, search, "Pia"), add_person(owner, "P. Lark"))
    named = [pia] + ["Quin", "Ros", "Sam", "Tam"].map(name => add_person(owner, name))
    record(owner, search, pia, [duplicate])
    record(owner, search, add_starter(owner, search, "Ada"), named)
    for source in named[..4] { record(owner, search, source, named) }
    expect owner.get("{search}/coverage").text_at("sectors.0.status") == "well_covered"

    merge(owner, duplicate, into: pia)
    expect owner.get("{search}/coverage").text_at("sectors.0.shortfalls.0") == "single_chain"
  })
}

test "the next source is never someone who declined, whatever is merged or restarted"
    with scenarios {
  with_server(() => {
    owner = log_in("owner")
    search = add_search(owner)
    (ada, bo) = (add_starter(owner, search, "Ada"), add_starter(owner, search, "Bo"))
    expect owner.get("{search}/next").text_at("calls.0.source.id") == ada

    expect owner.post("{search}/calls", call_body(ada, [], :declined)).status() == 201
    expect owner.get("{search}/next").text_at("calls.0.source.id") == bo

    adaline = add_person(owner, "Adaline")
    record(owner, search, bo, [adaline])
    expect owner.put("{search}/sources/{adaline}", `{"sectors":["rail"]}`).status() == 204
    merge(owner, ada, into: adaline)
    scenarios.power_loss()
    scenarios.start([])
    scenarios.wait(48h)
    expect owner.get("{search}/next?limit=20").int_at("calls.size") == 0
  })
}

test "a source who didn't pick up is offered again the next day" with scenarios {
  with_server(() => {
    owner = log_in("owner")
    search = add_search(owner)
    ada = add_starter(owner, search, "Ada")
    expect owner.post("{search}/calls", call_body(ada, [], :no_answer)).status() == 201
    expect owner.get("{search}/next").int_at("resting") == 1
    scenarios.wait(24h)
    expect owner.get("{search}/next").text_at("calls.0.source.id") == ada
  })
}

test "a source who has missed three calls is dropped until they answer one" with scenarios {
  with_server(() => {
    scene = Scene(wanted: ["listing"])
    for resting in [1, 1, 0] {
      scene.record("Ann", [], :no_answer)
      next = scene.get("next")
      expect next.int_at("calls.size") == 0 and next.int_at("resting") == resting
    }

    scene.start_with("Ann")
    expect scene.get("next").int_at("resting") == 0
    scene.record("Ann", [], sector: "rail")
    expect scene.get("next").int_at("resting") == 1
  })
}

test "the first question is open, and a circle's lead is asked to look outside it" with scenarios {
  with_server(() => {
    var scene = Scene(wanted: ["listing"])
    expect scene.get("next").text_at("calls.0.question.text")
      == "Who stands out in ports, and whom else should we call?"

    scene.add_named(Details { name: "Bo" })
    scene.add(Details { name: "Cy" })
    scene.record("Bo", ["Ann", "Cy"])
    next = scene.get("next?limit=20")
    expect next.int_at("calls.size") == 1 and next.text_at("calls.0.source.name") == "Cy"
    expect next.text_at("calls.0.question.text")
      == "Outside the people you usually work with, whom should we call in ports about listing?"
  })
}

test "/next takes a limit of 1 to 20" with scenarios {
  with_server(() => {
    scene = Scene()
    for (limit, status) in [(0, 400), (1, 200), (20, 200), (21, 400)] {
      expect scene.get("next?limit={limit}").status() == status
    }
  })
}

test "retiring a starting source retires the entries that were merged into them" with scenarios {
  with_server(() => {
    owner = log_in("owner")
    search = add_search(owner)
    (ada, adaline) = (add_starter(owner, search, "Ada"), add_person(owner, "Adaline"))
    merge(owner, ada, into: adaline)
    expect owner.get("{search}/next").text_at("calls.0.source.id") == adaline
    expect owner.put("{search}/sources/{adaline}", `{"sectors":[]}`).status() == 204
    expect owner.get("{search}/next").int_at("calls.size") == 0
  })
}

test "a sector that's dropped leaves the reports, and returns with it wherever it's listed"
    with scenarios {
  with_server(() => {
    owner = log_in("owner")
    search = add_search(owner)
    record(owner, search, add_starter(owner, search, "Ada"), [add_person(owner, "Bo")])
    _ = owner.put(search, `{"title":"CFO","sectors":["rail"],"experience":["audit"]}`)
    expect owner.get("{search}/candidates").int_at("total") == 0
    expect owner.get("{search}/next").int_at("calls.size") == 0

    _ = owner.put(search, `{"title":"CFO","sectors":["rail","ports"],"experience":["tax","audit"]}`)
    expect owner.get("{search}/candidates").json_at("candidates.0.experience") == `["audit"]`
    expect owner.get("{search}/next").text_at("calls.0.sector") == "ports"
  })
}
