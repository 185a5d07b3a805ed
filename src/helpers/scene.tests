// A search on the real server, for tests that call its people by name.
import json
import server/scenarios { TestClient }
import ../fieldwork { Outcome }
import ../state { Details }
import ./client { hire, log_in, Named, usual_kinds, usual_sectors }

// `search` is the search's path, and `ids` has each person's id by the name that `add` returned.
// The researcher, rae, sends every request that doesn't need a partner.
pub data Scene {
  partner: TestClient,
  researcher: TestClient,
  sectors: List<Text>,
  wanted: List<Text>,
  search: Text = "",
  ids: Map<Text, Text> = Map(),
}

// Ann is the only person so far, and is the search's starting source for ports.
pub fn Scene.new(sectors: [Text] = usual_sectors, wanted: [Text] = usual_kinds) -> Scene {
  partner = log_in("owner")
  var scene = Scene { partner, researcher: hire(partner, "rae", "researcher"), sectors, wanted }
  scene.add(Details { name: "Ann" })
  scene.with_new_search()
}

// The same people, in a search that wants the same and starts with Ann again.
pub fn Scene.with_new_search(self) -> Scene {
  scene = Scene { ..self, search: client.add_search(@partner, @sectors, @wanted) }
  scene.start_with("Ann")
  scene
}

// Returns what the scene calls them. That's their name, with a number if someone else has it.
pub fn Scene.add(edit self, details: Details) -> ignorable Text {
  name: Text = if @ids.has(details.name) { "{details.name} {@ids.size}" } else { details.name }
  @ids[name] = client.add_entry(@researcher, details)
  name
}

// Adds someone whom Ann names.
pub fn Scene.add_named(edit self, details: Details) -> ignorable Text {
  name = @add(details)
  @record("Ann", [name])
  name
}

pub fn Scene.add_declined(edit self, details: Details) -> ignorable Text {
  name = @add(details)
  @decline(name)
  name
}

pub fn Scene.correct(self, name: Str, details: Details) {
  expect @researcher.put("/people/{@ids[name]}", json.encode(details)).status() == 200
}

pub fn Scene.merge(self, duplicate: Str, into: Str) {
  client.merge(@researcher, @ids[duplicate], @ids[into])
}

pub fn Scene.decline(self, name: Str) { client.decline(@researcher, @ids[name]) }

pub fn Scene.mark_namesake(self, name: Str, of: Str) {
  expect client.mark_namesake(@researcher, @ids[name], @ids[of]).status() == 200
}

pub fn Scene.start_with(self, name: Str, sectors: [Text] = ["ports"]) {
  client.put_starter(@researcher, @search, @ids[name], sectors)
}

// Records a call in which everyone who's named is said to have the first kind that's wanted.
pub fn Scene.record(
  self,
  source: Str,
  named: [Text],
  outcome: Outcome = :answered,
  sector: Str = "ports",
) {
  @record_vouching(source, named.map(name => (name, [@wanted[0]])), outcome, sector)
}

// Records a call in which each person is named with their own experience.
pub fn Scene.record_vouching(
  self,
  source: Str,
  named: [(Text, List<Text>)],
  outcome: Outcome = :answered,
  sector: Str = "ports",
) {
  suggestions = named.map(((name, experience)) => Named { person: @ids[name], experience })
  body = client.vouching_call_body(@ids[source], suggestions, outcome, sector)
  expect @researcher.post("{@search}/calls", body).status() == 201
}

// Asks for one of the search's own routes, such as "coverage".
pub fn Scene.get(self, route: Str) -> scenarios.Reply { @researcher.get("{@search}/{route}") }

// Someone who's held back has the name of whom they resemble.
pub type Standing = offered | held_back(Text) | barred

// All four reports, and the person's own entry, have to agree about it.
pub fn Scene.standing(self, name: Str) -> Standing {
  person = @ids[name]
  entry = json.parse(@researcher.get("/people/{person}").body)
  resembled = entry.at("resembles_declined").opt_text()
  coverage = json.parse(@get("coverage").body)
  held = coverage.at("held_back").items().filter(item => item.at("person").text() == person)
  expect held.map(item => item.at("resembles_declined").opt_text())
    == if resembled is none { [] } else { [resembled] }

  is_barred = @get("barred").contains(person)
  for route in ["next?limit=20", "candidates"] {
    expect @get(route).contains(person) == (resembled is none and not is_barred)
  }

  if resembled is some(id) { return :held_back(@name_of(id)) }
  if is_barred { :barred } else { :offered }
}

fn Scene.name_of(self, id: Str) -> Text {
  @ids.keys().first_where(name => @ids[name] == id) else panic("{id} isn't in the scene")
}

// Has this person name someone new, and returns whether they're then listed as that one's referee.
pub fn Scene.becomes_referee(edit self, name: Str) -> Bool {
  oda = @add(Details { name: "Oda" })
  @record(name, [oda])
  listed = json.parse(@get("candidates").body)
  listed.at("candidates").items().any(item => {
    item.at("person").at("id").text() == @ids[oda]
      and item.at("referees").json().contains(@ids[name])
  })
}
