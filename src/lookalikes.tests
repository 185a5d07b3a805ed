// Who is held back after a decline, and who isn't.
import json
import server/scenarios
import ./helpers/client {
  add_entry, add_person, add_search, add_starter, decline, log_in, merge, record, with_server,
}
import ./helpers/scene { Scene }
import ./state { Details }

test "someone with a declined phone and last name is held back until he's marked" with scenarios {
  with_server(() => {
    var scene = Scene()
    robert = scene.add_declined(Details { name: "Robert Vane", phone: "+44 20 7946 0101" })
    scene.add_declined(Details { name: "Ed Moss", phone: "ext 12" })
    bob = scene.add_named(Details { name: "Bob Vane", phone: "+44 (20) 7946-0101" })
    for other in [
      Details { name: "Cy Dunn", phone: "+44 20 7946 0101" },
      Details { name: "Di Vane", phone: "+44 20 7946 0102" },
      Details { name: "Flo Moss", phone: "ext 12" },
    ] {
      expect scene.standing(scene.add_named(other)) == :offered
    }

    expect scene.standing(bob) == :held_back(robert)
    if each(true, false) {
      expect not scene.becomes_referee(bob)
      return
    }

    scene.mark_namesake(bob, of: robert)
    expect scene.standing(bob) == :offered
    scenarios.start([])
    expect scene.standing(bob) == :offered and scene.becomes_referee(bob)
  })
}

test "a declined address is recognized beside a remark or another address" with scenarios {
  with_server(() => {
    var scene = Scene()
    joanna = scene.add_declined(Details { name: "Joanna Reed", email: "jo@quay.example" })
    for email in [
      "jo@quay.example—work",
      "work–jo@quay.example",
      "jo@quay.example…ask first",
      "jo@quay.example&pa@dock.example",
      "pa@dock.example&jo@quay.example",
      "jo@ quay.example or ring her PA",
    ] {
      expect scene.standing(scene.add_named(Details { name: "Jo Reed", email }))
        == :held_back(joanna)
    }

    for email in ["mary-jo@quay.example", "r&jo@quay.example", "jo@quay.example.uk"] {
      expect scene.standing(scene.add_named(Details { name: "Jo Reed", email })) == :offered
    }
  })
}

test "a remark with an @ in it holds no stranger back" with scenarios {
  with_server(() => {
    var scene = Scene()
    email = "via PA @ head office"
    scene.add_declined(Details { name: "Xan", email })
    expect scene.standing(scene.add_named(Details { name: "Yul", email })) == :offered
  })
}

test "no kind of spacing gets a declined name offered again" with scenarios {
  with_server(() => {
    owner = log_in("owner")
    search = add_search(owner)
    decline(owner, add_person(owner, "Ada De Vries"))

    // Text that's pasted from a page or a mail often has a no-break or an invisible space.
    spellings = ["Ada\u{a0}De Vries", "Ada\u{3000}De\tVries", "Ada De Vries\u{200b}", "Ada DeVries"]

    for name in spellings {
      _ = add_starter(owner, search, name)
      expect owner.get("{search}/next").int_at("calls.size") == 0
    }

    _ = add_starter(owner, search, "Ida De Vries")
    expect owner.get("{search}/next?limit=20").int_at("calls.size") == 1
  })
}

test "a declined name isn't offered again in capitals, or as a word processor would set it"
    with scenarios {
  (declined, entered) = each(
    ("Ayşe Yıldız", "AYŞE YILDIZ"),
    ("Νίκος Βλάχος", "ΝΙΚΟΣ ΒΛΑΧΟΣ"),
    ("Pat O'Neil", "Pat O’Neil"),
    ("Ada Quill", "Ada Quill\u{1f}"),
  )

  with_server(() => {
    owner = log_in("owner")
    search = add_search(owner)
    decline(owner, add_person(owner, declined))
    _ = add_starter(owner, search, entered)
    expect owner.get("{search}/next").int_at("calls.size") == 0
  })
}

// Returns whether someone is offered after a person with another name has declined.
fn is_offered(email: Str, declined_email: Str) -> Bool {
  owner = log_in("owner")
  search = add_search(owner)
  (declined, other) = (add_person(owner, "Ada"), add_starter(owner, search, "Bo"))
  for (id, name, text) in [(declined, "Ada", declined_email), (other, "Bo", email)] {
    body = json.object().put("name", name).put("email", text).finish()
    expect owner.put("/people/{id}", body).status() == 200
  }

  decline(owner, declined)
  owner.get("{search}/next").contains(other)
}

test "a declined address is recognized when it's pasted from a mail's header" with scenarios {
  with_server(() => {
    expect not is_offered("Ada <ada@example.com>", "ada@example.com")
  })
}

test "a decline doesn't hold back everyone whose address is unknown too" with scenarios {
  with_server(() => { expect is_offered("n/a", "n/a") })
}

test "an entry that looks like someone who declined is held back until that's settled"
    with scenarios {
  with_server(() => {
    owner = log_in("owner")
    search = add_search(owner)
    ada = owner.post("/people", `{"name":"Ada Quill","email":"ada@example.com"}`).text_at("id")
    same_name = add_starter(owner, search, " ada  QUILL")
    decline(owner, ada)
    added = owner.post("/people", `{"name":"A. Vale","email":"Ada@Example.com"}`)
    expect added.text_at("resembles_declined") == ada

    // The name still counts after its entry has been merged into one with another name.
    merge(owner, ada, into: add_person(owner, "Adaline Quill"))
    record(owner, search, add_starter(owner, search, "Bo"), [added.text_at("id")])
    expect owner.get("{search}/next").int_at("calls.size") == 0
    expect owner.get("{search}/candidates").int_at("total") == 0

    expect client.mark_namesake(owner, ada, of: ada).status() == 409
    expect client.mark_namesake(owner, same_name, of: ada).status() == 200
    merge(owner, ada, into: add_person(owner, "Lady Quill"))
    offered = owner.get("{search}/next?limit=20")
    expect offered.int_at("calls.size") == 1 and offered.contains(same_name)
  })
}

test "a lookalike stays held back through a merge, and a namesake stays settled" with scenarios {
  with_server(() => {
    owner = log_in("owner")
    search = add_search(owner)
    (ada, lookalike) = (add_person(owner, "Ada Quill"), add_starter(owner, search, "Ada Quill"))
    decline(owner, ada)
    merge(owner, lookalike, into: add_person(owner, "A. Quill"))
    expect owner.get("{search}/next").int_at("calls.size") == 0

    expect client.mark_namesake(owner, lookalike, of: ada).status() == 200
    kept = add_person(owner, "Adele Quill")
    merge(owner, lookalike, into: kept)
    expect owner.get("{search}/next").text_at("calls.0.source.id") == kept
  })
}

// Two people are called Ada Vale. The scene's "Ada Vale" has declined, and Ann has named the other,
// whom it calls what's returned.
fn add_two_adas(edit scene: Scene) -> Text {
  scene.add_declined(Details { name: "Ada Vale", email: "ada@example.com" })
  scene.add_named(Details { name: "Ada Vale" })
}

test "a namesake who is given the declined person's address is held back until she's marked again"
    with scenarios {
  is_corrected = each(true, false)
  with_server(() => {
    var scene = Scene()
    second = add_two_adas(edit scene)
    scene.mark_namesake(second, of: "Ada Vale")
    scene.correct(second, Details { name: "Ada Vale", phone: "555 0100" })
    expect scene.standing(second) == :offered

    with_address = Details { name: "Ada Vale", email: "ada@example.com" }
    if is_corrected {
      scene.correct(second, with_address)
    } else {
      third = scene.add(with_address)
      scene.merge(third, into: second)
    }

    expect scene.standing(second) == :held_back("Ada Vale")
    scene.mark_namesake(second, of: "Ada Vale")
    expect scene.standing(second) == :offered
    scenarios.power_loss()
    scenarios.start([])
    expect scene.standing(second) == :offered
  })
}

test "a namesake is held back when a merge gives the declined person her address" with scenarios {
  with_server(() => {
    var scene = Scene()
    second = add_two_adas(edit scene)
    scene.correct(second, Details { name: "Ada Vale", email: "vale@example.com" })
    scene.mark_namesake(second, of: "Ada Vale")
    scene.add(Details { name: "A. Vale", email: "vale@example.com" })
    scene.merge("A. Vale", into: "Ada Vale")
    expect scene.standing(second) == :held_back("Ada Vale")
  })
}

test "the longest name, address and phone can be settled" with scenarios {
  with_server(() => {
    owner = log_in("owner")

    // No character grows more than this one as it's made plain.
    details = Details {
      name: "\u{fdfa}".repeat(120),
      email: "a@b.{"\u{fdfa}".repeat(196)}",
      phone: "5".repeat(200),
    }

    (declined, second) = (add_entry(owner, details), add_entry(owner, details))
    client.decline(owner, declined)
    marked = client.mark_namesake(owner, second, of: declined)
    expect marked.status() == 200 and not marked.contains("resembles_declined")
  })
}

test "a lookalike is reported until she's marked, in the searches that know her" with scenarios {
  with_server(() => {
    var scene = Scene()
    second = add_two_adas(edit scene)
    report = scene.get("coverage")
    held = json.object()
      .put("person", scene.ids[second])
      .put("resembles_declined", scene.ids["Ada Vale"])
    expect report.int_at("held_back_total") == 1
    expect report.json_at("held_back") == "[{held.finish()}]"
    expect scene.with_new_search().get("coverage").json_at("held_back") == "[]"

    scene.mark_namesake(second, of: "Ada Vale")
    after = scene.get("coverage")
    expect after.int_at("held_back_total") == 0 and after.json_at("held_back") == "[]"
  })
}

test "all who are held back are counted, and the first 50 by id are listed" with scenarios {
  with_server(() => {
    var scene = Scene()
    second = add_two_adas(edit scene)
    more = List.filled_by(50, _ => scene.add(Details { name: "Ada Vale" }))
    scene.record("Ann", more.reversed())
    report = json.parse(scene.get("coverage").body)
    expect report.at("held_back_total").int() == 51
    expect report.at("held_back").items().map(held => held.at("person").text())
      == (more + [second]).map(name => scene.ids[name]).sorted().first_items(50)
  })
}
