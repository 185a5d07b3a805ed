import json
import server/scenarios { TestClient }
import ./helpers/client { add_person, add_search, call_body, log_in, with_server }
import ./helpers/sketch { search }

// Writes each person, and then their chain.
fn traced(calls: Str) -> Text {
  of(search("", calls).calls, :whole_search).map((person, chain) => "{person}{chain}").join(" ")
}

test "a chain takes in everyone who was reached through its first source" {
  expect traced("a>bc b>d d>a") == "aa ba ca da"
}

test "chains stay apart when they meet" { expect traced("a>x b>xa x>y") == "aa xa bb ya" }

test "someone who is named before they give any names doesn't begin a chain" {
  expect traced("a>b b>x") == "aa ba xa"
  expect traced("b> a>b b>x") == "aa ba xa"
}

test "naming yourself doesn't begin a chain" {
  expect traced("b>b") == ""
  expect traced("b>b a>b b>x") == "aa ba xa"
  expect traced("b>by a>b b>x") == "bb yb aa xb"
}

// A search on the server, in which each letter is a person.
type Scene { owner: TestClient, path: Text, ids: Map<Char, Text> }

// A is a starting source for ports, and P for rail.
fn Scene.new() -> Scene {
  owner = log_in("owner")
  ids = Map.of("ABCDPQRVWXYZ".char_list(), letter => (letter, add_person(owner, "{letter}")))
  scene = Scene { owner, path: add_search(owner), ids }
  scene.start('A', "ports")
  scene.start('P', "rail")
  scene
}

fn Scene.start(self, person: Char, sector: Text) {
  body = json.object().put("sectors", [sector]).finish()
  expect @owner.put("{@path}/sources/{@ids[person]}", body).status() == 204
}

// Records calls such as "A>BC B>A".
fn Scene.record(self, sector: Str, calls: Str) {
  for call in calls.words() {
    people = call.replace(">", "").char_list().map(letter => @ids[letter])
    body = call_body(people[0], people[1..], sector: sector)
    expect @owner.post("{@path}/calls", body).status() == 201
  }
}

fn Scene.ports(self, field: Str) -> Text {
  @owner.get("{@path}/coverage").json_at("sectors.0.{field}")
}

const friends_of_a = "B>VWXYZCD C>VWXYZ D>VWXYZ"

test "a name given in another sector doesn't make someone a second chain in this one"
    with scenarios {
  with_server(() => {
    scene = Scene()
    scene.record("rail", "P>R")
    scene.record("ports", "A>BCDP {friends_of_a} P>VWXYZ")
    expect scene.ports("status") == `"partly_covered"`
    expect scene.ports("tally")
      == `{"sources":5,"chains":1,"names":9,"heard_once":2,"heard_twice":2,"heard_across_chains":0}`
    expect scene.ports("estimate.percent_heard") == "90"
    expect scene.ports("shortfalls") == `["single_chain","little_overlap"]`
    expect scene.owner.get("{scene.path}/next").json_at("needs_new_sources") == `["ports","rail"]`

    // A candidate's chains are still those of the whole search.
    listed = scene.owner.get("{scene.path}/candidates")
    expect listed.text_at("candidates.0.person.name") == "V"
    expect listed.int_at("candidates.0.recommendations") == 4
    expect listed.int_at("candidates.0.chains") == 2

    scene.start('Q', "ports")
    scene.record("ports", "Q>VWXYZ")
    expect scene.ports("tally.sources") == "6" and scene.ports("tally.chains") == "2"
    expect scene.ports("tally.heard_across_chains") == "5"
    expect scene.ports("status") == `"well_covered"`
  })
}

test "someone who wasn't named in a sector brings their chain from the whole search"
    with scenarios {
  with_server(() => {
    scene = Scene()
    scene.record("rail", "P>R A>B")
    scene.record("ports", "A>CDP {friends_of_a} P>VWXYZ")
    expect scene.ports("status") == `"partly_covered"`
    expect scene.ports("tally.sources") == "5" and scene.ports("tally.chains") == "1"
    expect scene.ports("tally.names") == "8" and scene.ports("tally.heard_across_chains") == "0"
  })
}

test "someone who gave names in a sector before being named there keeps their own chain"
    with scenarios {
  with_server(() => {
    scene = Scene()
    scene.record("rail", "P>R")
    scene.record("ports", "P>VWXYZ A>BCDP {friends_of_a}")
    expect scene.ports("tally.chains") == "2" and scene.ports("tally.heard_across_chains") == "5"
    expect scene.ports("status") == `"well_covered"`
  })
}
