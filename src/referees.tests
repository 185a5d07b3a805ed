// The numbered cases are those of the ticket that added referees.
import json { Json }
import server/scenarios { TestClient }
import ./helpers/client { log_in, merge, with_server }

// Ann, Bob, Cy and Di are a search's starting sources, and have each named Ivo. Di named Oda too.
type Scene { partner: TestClient, ids: Map<Text, Text> = Map(), search: Text = "" }

const sectors: List<Text> = ["ports", "rail"]
const kinds: List<Text> = ["listing", "refinancing"]

fn Scene.new() -> Scene {
  var scene = Scene { partner: log_in("owner") }
  for name in ["Ann", "Bob", "Cy", "Di", "Ivo", "Oda"] {
    scene.ids[name] = client.add_person(scene.partner, name)
  }

  scene.correct("Cy", "phone", "555 0103")
  scene.start_search()
  scene.record("Ann", "ports", [("Ivo", [])])
  scene.record("Bob", "ports", [("Ivo", ["refinancing"])])
  scene.record("Cy", "ports", [("Ivo", ["refinancing", "listing"])])
  scene.record("Di", "ports", [("Ivo", ["listing"]), ("Oda", ["listing"])])
  scene
}

fn search_body(in_sectors: [Text], wanted: [Text]) -> Text {
  json.object().put("title", "CFO").put("sectors", in_sectors).put("experience", wanted).finish()
}

fn Scene.start_search(edit self) {
  @search = "/searches/{@partner.post("/searches", search_body(sectors, kinds)).text_at("id")}"
  known = json.object().put("sectors", sectors).finish()
  for name in ["Ann", "Bob", "Cy", "Di"] {
    expect @partner.put("{@search}/sources/{@ids[name]}", known).status() == 204
  }
}

fn Scene.correct(self, name: Str, field: Str, value: Str) {
  body = json.object().put("name", name).put(field, value).finish()
  expect @partner.put("/people/{@ids[name]}", body).status() == 200
}

data Named is Json { person: Text, experience: List<Text> }

fn Scene.record(self, source: Str, sector: Str, named: [(Text, List<Text>)]) {
  body = json.object()
    .put("source", @ids[source])
    .put("sector", sector)
    .put("outcome", "answered")
    .put("suggestions", named.map(((name, experience)) => Named { person: @ids[name], experience }))
  expect @partner.post("{@search}/calls", body.finish()).status() == 201
}

fn Scene.get(self, route: Str) -> scenarios.Reply { @partner.get("{@search}/{route}") }

// Each is like `Bob ["refinancing"]`.
fn referees_in(reply: scenarios.Reply, candidate: Str) -> List<Text> {
  listed = json.parse(reply.body)
  for item in listed.at("candidates").items() {
    if item.at("person").at("name").text() != candidate { continue }
    return item.at("referees").items().map(referee => {
      "{referee.at("source").at("name").text()} {referee.at("experience").json()}"
    })
  }

  panic("{candidate} isn't a candidate")
}

fn Scene.referees(self, candidate: Str) -> List<Text> { referees_in(@get("candidates"), candidate) }

const both = `["listing","refinancing"]`
const at_first: List<Text> = ["Cy {both}", `Bob ["refinancing"]`, `Di ["listing"]`]

test "1: the three who vouched for the most are a candidate's referees" with scenarios {
  with_server(() => {
    scene = Scene()
    listed = scene.get("candidates")
    expect listed.int_at("candidates.0.recommendations") == 4
    expect scene.referees("Ivo") == at_first
    expect listed.text_at("candidates.0.referees.0.source.phone") == "555 0103"
    expect scene.referees("Oda") == [`Di ["listing"]`]
    expect referees_in(scene.get("candidates?skip=1&limit=1"), "Oda") == [`Di ["listing"]`]

    scenarios.wait(24h)
    expect scene.get("next?limit=20").body
      .contains(listed.json_at("candidates.0.referees.0.source"))
  })
}

fn with_calls_about_rail() -> Scene {
  scene = Scene()
  scene.record("Ann", "rail", [("Ivo", ["listing"])])
  scene.record("Ann", "rail", [("Ivo", ["refinancing"])])
  scene
}

test "2: a referee is listed once, with what they said over all their calls" with scenarios {
  with_server(() => {
    scene = with_calls_about_rail()
    expect scene.get("candidates").int_at("candidates.0.recommendations") == 4
    expect scene.referees("Ivo") == ["Ann {both}", "Cy {both}", `Bob ["refinancing"]`]
  })
}

test "3: a dropped sector or kind plays no part in the referees" with scenarios {
  with_server(() => {
    scene = with_calls_about_rail()
    expect scene.partner.put(scene.search, search_body(["ports"], kinds)).status() == 200
    expect scene.referees("Ivo") == at_first
    expect scene.partner.put(scene.search, search_body(["ports"], ["listing"])).status() == 200
    expect scene.referees("Ivo") == [`Cy ["listing"]`, `Di ["listing"]`, "Ann []"]
  })
}

test "4: merged referees are one, under the kept entry" with scenarios {
  with_server(() => {
    scene = Scene()
    merge(scene.partner, scene.ids["Di"], into: scene.ids["Bob"])
    listed = scene.get("candidates")
    expect listed.int_at("candidates.0.recommendations") == 3
    expect scene.referees("Ivo") == ["Bob {both}", "Cy {both}", "Ann []"]
    expect scene.referees("Oda") == [`Bob ["listing"]`]
    expect listed.text_at("candidates.1.referees.0.source.id") == scene.ids["Bob"]
  })
}

test "5: the referees follow a deleted call and a corrected phone" with scenarios {
  with_server(() => {
    scene = Scene()
    with_cy = scene.get("calls").text_at("calls.2.id")
    expect scene.partner.delete("{scene.search}/calls/{with_cy}").status() == 204
    scene.correct("Bob", "phone", "555 0199")
    listed = scene.get("candidates")
    expect scene.referees("Ivo") == [`Bob ["refinancing"]`, `Di ["listing"]`, "Ann []"]
    expect listed.text_at("candidates.0.referees.0.source.phone") == "555 0199"

    scenarios.kill()
    scenarios.start([])
    expect scene.get("candidates").body == listed.body
  })
}

test "6: nobody is their own referee, or a referee for what they said in another search"
    with scenarios {
  with_server(() => {
    scene = Scene()
    scene.record("Oda", "ports", [("Oda", kinds), ("Ivo", kinds)])
    expect scene.referees("Oda") == [`Di ["listing"]`]
    expect scene.referees("Ivo") == ["Cy {both}", "Oda {both}", `Bob ["refinancing"]`]

    var second = copy scene
    second.start_search()
    second.record("Ann", "ports", [("Oda", ["listing"])])
    expect second.referees("Oda") == [`Ann ["listing"]`]
    expect scene.referees("Oda") == [`Di ["listing"]`]
  })
}

test "7: the sample's candidates have referees, in a covered sector and in a circle"
    with scenarios {
  with_server(() => {
    owner = log_in("owner")
    listed = owner.get("/searches/{owner.post("/sample", "").text_at("id")}/candidates")
    expect referees_in(listed, "Oona Thistlewood")
      == ["Marit Oakhollow", "Tobias Fennimore", "Ines Calloway-Reed"].map(
        name => "{name} " + `["listed company","refinancing"]`
      )
    expect referees_in(listed, "Yara Quillfeather")
      == ["Petra Vandermoss", "Callum Ironside-Bey", "Anselm Drayworth"].map(
        name => "{name} " + `["acquisitions"]`
      )
  })
}

type Obstacle = declined | held_back | ruled_out | off_limits

fn Scene.rule_out_contact(self, name: Str, obstacle: Obstacle) {
  match obstacle {
    :declined => client.decline(@partner, @ids[name])
    :held_back => client.decline(@partner, client.add_person(@partner, name))
    :ruled_out => expect client.rule_out(@partner, @search, @ids[name], :no_contact, "asked") == 204
    :off_limits => {
      @correct(name, "organization", "Quay Holdings")
      client.put_bars(@partner, "", [client.Bar { name: "Quay", level: :no_contact }])
    }
  }
}

test "someone who mustn't be contacted gives way to the next referee, and their word still counts"
    with scenarios {
  obstacle = each(Obstacle.all)
  with_server(() => {
    scene = Scene()
    scene.rule_out_contact("Cy", obstacle)
    expect scene.referees("Ivo") == [`Bob ["refinancing"]`, `Di ["listing"]`, "Ann []"]

    scene.rule_out_contact("Di", obstacle)
    expect scene.referees("Ivo") == [`Bob ["refinancing"]`, "Ann []"]
    expect scene.referees("Oda").is_empty()

    listed = scene.get("candidates")
    expect listed.int_at("candidates.0.recommendations") == 4
    expect listed.json_at("candidates.1.experience") == `["listing"]`
    expect not listed.contains(scene.ids["Cy"]) and not listed.contains("555 0103")
  })
}

test "a source who is source_only, retired or never picks up is still a referee" with scenarios {
  with_server(() => {
    scene = Scene()
    (partner, search, ids) = (scene.partner, scene.search, scene.ids)
    expect client.rule_out(partner, search, ids["Cy"], :source_only, "client") == 204
    expect partner.put("{search}/sources/{ids["Bob"]}", `{"sectors":[]}`).status() == 204
    missed = client.call_body(ids["Di"], [], :no_answer)
    for _ in 0..3 {
      expect partner.post("{search}/calls", missed).status() == 201
    }

    expect scene.referees("Ivo") == at_first
  })
}
