// Helpers for the scenes, which call the real server.
import json
import server/scenarios { TestClient, anonymous, as_user }
import ../fieldwork { Level, Outcome }
import ../main
import ../state { Details, Name }

pub const owner_settings: List<Text> = ["OWNER_NAME=owner", "OWNER_PASSWORD=owner password"]

pub fn with_server(scene: fn()) { scenarios.run(main.main, settings: owner_settings, scene) }

pub fn log_in(name: Str) -> TestClient {
  as_user(name)
    .with_login(anonymous().post("/login", "name={name}&password={name}+password", :form))
}

// Adds an account, and returns its id.
pub fn add_colleague(partner: TestClient, name: Str, role: Str) -> Text {
  body = json.object().put("name", name).put("password", "{name} password").put("role", role)
  partner.post("/colleagues", body.finish()).text_at("id")
}

pub fn hire(partner: TestClient, name: Str, role: Str) -> TestClient {
  _ = add_colleague(partner, name, role)
  log_in(name)
}

pub fn colleague_id(name: Str, asked_by: TestClient) -> Text {
  listed = json.parse(asked_by.get("/colleagues").body)
  found = listed.at("colleagues").items().first_where(item => item.at("name").text() == name)
  (found else panic("{name} has no account")).at("id").text()
}

pub const usual_sectors: List<Text> = ["ports", "rail"]
pub const usual_kinds: List<Text> = ["audit", "mergers"]

pub fn search_body(sectors: [Text], wanted: [Text]) -> Text {
  json.object().put("title", "CFO").put("sectors", sectors).put("experience", wanted).finish()
}

// Adds a search, and returns its path.
pub fn add_search(
  partner: TestClient,
  sectors: [Text] = usual_sectors,
  wanted: [Text] = usual_kinds,
) -> Text {
  "/searches/{partner.post("/searches", search_body(sectors, wanted)).text_at("id")}"
}

// Adds a person to the directory, and returns their id.
pub fn add_entry(client: TestClient, details: Details) -> Text {
  client.post("/people", json.encode(details)).text_at("id")
}

pub fn add_person(client: TestClient, name: Name) -> Text { add_entry(client, Details { name }) }

pub fn merge(client: TestClient, duplicate: Str, into: Str) {
  body = json.object().put("into", into).finish()
  expect client.post("/people/{duplicate}/merge", body).status() == 200
}

pub fn decline(client: TestClient, person: Str) {
  expect client.post("/people/{person}/decline", "").status() == 200
}

pub fn mark_namesake(client: TestClient, person: Str, of: Str) -> scenarios.Reply {
  client.post("/people/{person}/namesake", json.object().put("of", of).finish())
}

pub fn put_starter(client: TestClient, search: Str, person: Str, sectors: [Text]) {
  body = json.object().put("sectors", sectors).finish()
  expect client.put("{search}/sources/{person}", body).status() == 204
}

// Adds a person as a starting source for "ports", and returns their id.
pub fn add_starter(client: TestClient, search: Str, name: Name) -> Text {
  id = add_person(client, name)
  put_starter(client, search, id, ["ports"])
  id
}

pub data Named is json.Json { person: Text, experience: List<Text> }

// A call in which everyone who's named is said to know "audit".
pub fn call_body(
  source: Str,
  named: [Text],
  outcome: Outcome = :answered,
  sector: Str = "ports",
) -> Text {
  suggestions = named.map(person => Named { person, experience: ["audit"] })
  vouching_call_body(source, suggestions, outcome, sector)
}

pub fn vouching_call_body(
  source: Str,
  suggestions: [Named],
  outcome: Outcome,
  sector: Str,
) -> Text {
  json.object()
    .put("source", source)
    .put("sector", sector)
    .put("outcome", outcome.name)
    .put("suggestions", suggestions)
    .finish()
}

// Records a call, and returns its path.
pub fn record(client: TestClient, search: Str, source: Str, named: [Text]) -> ignorable Text {
  "{search}/calls/{client.post("{search}/calls", call_body(source, named)).text_at("id")}"
}

// Follows a list's `next` to its end, and returns the paths of the items on each page.
pub fn pages_of_two(client: TestClient, path: Str, field: Str) -> List<List<Text>> {
  var pages = List<List<Text>>(), query: Text = "limit=2"
  loop {
    page = json.parse(client.get("{path}?{query}").body)
    pages.push(page.at(field).items().map(item => "{path}/{item.at("id").text()}"))
    next = page.at("next").opt_text() else return pages
    query = "limit=2&from={next}"
  }
}

pub data Bar is json.Json {
  name: Text,
  level: Level = :no_contact,
  reason: Text = "client",
  until: Text? = none,
  except: List<Text> = [],
}

pub fn list_body(bars: [Bar]) -> Text { json.object().put("organizations", bars).finish() }

// `scope` is a search's path, or "" for the firm's list.
pub fn put_bars(partner: TestClient, scope: Str, bars: [Bar]) {
  expect partner.put("{scope}/off-limits", list_body(bars)).status() == 200
}

// Returns the reply's status.
pub fn rule_out(client: TestClient, search: Str, person: Str, level: Level, reason: Str) -> Int {
  body = json.object().put("level", level.name).put("reason", reason).finish()
  client.put("{search}/ruled-out/{person}", body).status()
}
