// Whom each candidate is listed with, to ring for a reference.
import json
import server/scenarios
import ./helpers/client { log_in, search_body, with_server }
import ./helpers/scene { Scene }
import ./state { Details, Name }

const kinds: List<Text> = ["listing", "refinancing"]

// Ann, Bob, Cy and Di are the starting sources, and have each named Ivo. Di named Oda too.
fn with_four_sources() -> Scene {
  var scene = Scene(wanted: kinds)
  for name in ["Bob", "Cy", "Di", "Ivo", "Oda"] { scene.add(Details { name }) }
  scene.correct("Cy", Details { name: "Cy", phone: "555 0103" })
  for name in ["Ann", "Bob", "Cy", "Di"] { scene.start_with(name, ["ports", "rail"]) }
  scene.record_vouching("Ann", [("Ivo", [])])
  scene.record_vouching("Bob", [("Ivo", ["refinancing"])])
  scene.record_vouching("Cy", [("Ivo", ["refinancing", "listing"])])
  scene.record_vouching("Di", [("Ivo", ["listing"]), ("Oda", ["listing"])])
  scene
}

// Each is like `Bob ["refinancing"]`.
fn referees_in(reply: scenarios.Reply, candidate: Str) -> List<Text> {
  listed = json.parse(reply.body)
  for item in listed.at("candidates").items() {
    if item.at("person").at("name").text() != candidate { continue }
    return item.at("referees").items().map(referee => {
      "{referee.at("source").at("name").text()} {referee.at("experience").json()}"
    })
  }

  panic("{candidate} isn't a candidate")
}

fn Scene.referees(self, candidate: Str) -> List<Text> { referees_in(@get("candidates"), candidate) }

const both = `["listing","refinancing"]`
const at_first: List<Text> = ["Cy {both}", `Bob ["refinancing"]`, `Di ["listing"]`]

test "the three who vouched for the most are a candidate's referees" with scenarios {
  with_server(() => {
    scene = with_four_sources()
    listed = scene.get("candidates")
    expect listed.int_at("candidates.0.recommendations") == 4
    expect scene.referees("Ivo") == at_first
    expect listed.text_at("candidates.0.referees.0.source.phone") == "555 0103"
    expect scene.referees("Oda") == [`Di ["listing"]`]
    expect referees_in(scene.get("candidates?skip=1&limit=1"), "Oda") == [`Di ["listing"]`]

    scenarios.wait(24h)
    expect scene.get("next?limit=20").body
      .contains(listed.json_at("candidates.0.referees.0.source"))
  })
}

fn with_calls_about_rail() -> Scene {
  scene = with_four_sources()
  scene.record_vouching("Ann", [("Ivo", ["listing"])], sector: "rail")
  scene.record_vouching("Ann", [("Ivo", ["refinancing"])], sector: "rail")
  scene
}

test "a referee is listed once, with what they said over all their calls" with scenarios {
  with_server(() => {
    scene = with_calls_about_rail()
    expect scene.get("candidates").int_at("candidates.0.recommendations") == 4
    expect scene.referees("Ivo") == ["Ann {both}", "Cy {both}", `Bob ["refinancing"]`]
  })
}

test "a dropped sector or kind plays no part in the referees" with scenarios {
  with_server(() => {
    scene = with_calls_about_rail()
    expect scene.partner.put(scene.search, search_body(["ports"], kinds)).status() == 200
    expect scene.referees("Ivo") == at_first
    expect scene.partner.put(scene.search, search_body(["ports"], ["listing"])).status() == 200
    expect scene.referees("Ivo") == [`Cy ["listing"]`, `Di ["listing"]`, "Ann []"]
  })
}

test "merged referees are one, under the kept entry" with scenarios {
  with_server(() => {
    scene = with_four_sources()
    scene.merge("Di", into: "Bob")
    listed = scene.get("candidates")
    expect listed.int_at("candidates.0.recommendations") == 3
    expect scene.referees("Ivo") == ["Bob {both}", "Cy {both}", "Ann []"]
    expect scene.referees("Oda") == [`Bob ["listing"]`]
    expect listed.text_at("candidates.1.referees.0.source.id") == scene.ids["Bob"]
  })
}

test "the referees follow a deleted call and a corrected phone" with scenarios {
  with_server(() => {
    scene = with_four_sources()
    with_cy = scene.get("calls").text_at("calls.2.id")
    expect scene.partner.delete("{scene.search}/calls/{with_cy}").status() == 204
    scene.correct("Bob", Details { name: "Bob", phone: "555 0199" })
    listed = scene.get("candidates")
    expect scene.referees("Ivo") == [`Bob ["refinancing"]`, `Di ["listing"]`, "Ann []"]
    expect listed.text_at("candidates.0.referees.0.source.phone") == "555 0199"

    scenarios.kill()
    scenarios.start([])
    expect scene.get("candidates").body == listed.body
  })
}

test "nobody is their own referee, or a referee for what they said in another search"
    with scenarios {
  with_server(() => {
    scene = with_four_sources()
    scene.record_vouching("Oda", [("Oda", kinds), ("Ivo", kinds)])
    expect scene.referees("Oda") == [`Di ["listing"]`]
    expect scene.referees("Ivo") == ["Cy {both}", "Oda {both}", `Bob ["refinancing"]`]

    second = scene.with_new_search()
    second.record_vouching("Ann", [("Oda", ["listing"])])
    expect second.referees("Oda") == [`Ann ["listing"]`]
    expect scene.referees("Oda") == [`Di ["listing"]`]
  })
}

test "the sample's candidates have referees, in a covered sector and in a circle" with scenarios {
  with_server(() => {
    owner = log_in("owner")
    listed = owner.get("/searches/{owner.post("/sample", "").text_at("id")}/candidates")
    expect referees_in(listed, "Oona Thistlewood")
      == ["Marit Oakhollow", "Tobias Fennimore", "Ines Calloway-Reed"].map(
        name => "{name} " + `["listed company","refinancing"]`
      )
    expect referees_in(listed, "Yara Quillfeather")
      == ["Petra Vandermoss", "Callum Ironside-Bey", "Anselm Drayworth"].map(
        name => "{name} " + `["acquisitions"]`
      )
  })
}

type Obstacle = declined | held_back | ruled_out | off_limits

fn Scene.rule_out_contact(self, name: Name, obstacle: Obstacle) {
  match obstacle {
    :declined => @decline(name)
    :held_back => client.decline(@partner, client.add_person(@partner, name))
    :ruled_out => expect client.rule_out(@partner, @search, @ids[name], :no_contact, "asked") == 204
    :off_limits => {
      @correct(name, Details { name, organization: "Quay Holdings" })
      client.put_bars(@partner, "", [client.Bar { name: "Quay", level: :no_contact }])
    }
  }
}

test "someone who mustn't be contacted gives way to the next referee, and their word still counts"
    with scenarios {
  obstacle = each(Obstacle.all)
  with_server(() => {
    scene = with_four_sources()
    scene.rule_out_contact("Cy", obstacle)
    expect scene.referees("Ivo") == [`Bob ["refinancing"]`, `Di ["listing"]`, "Ann []"]

    scene.rule_out_contact("Di", obstacle)
    expect scene.referees("Ivo") == [`Bob ["refinancing"]`, "Ann []"]
    expect scene.referees("Oda").is_empty()

    listed = scene.get("candidates")
    expect listed.int_at("candidates.0.recommendations") == 4
    expect listed.json_at("candidates.1.experience") == `["listing"]`
    expect not listed.contains(scene.ids["Cy"]) and not listed.contains("555 0103")
  })
}

test "a source who is source_only, retired or never picks up is still a referee" with scenarios {
  with_server(() => {
    scene = with_four_sources()
    Scene { partner, search, ids, .. } = scene
    expect client.rule_out(partner, search, ids["Cy"], :source_only, "client") == 204
    scene.start_with("Bob", [])
    for _ in 0..3 { scene.record("Di", [], :no_answer) }
    expect scene.referees("Ivo") == at_first
  })
}
