import server/scenarios
import ./helpers/client { with_server }
import ./helpers/scene { Scene }
import ./helpers/sketch { search }
import ./state { Details }

// Writes each person, and then their chain.
fn traced(calls: Str) -> Text {
  of(search("", calls).calls, :whole_search).map((person, chain) => "{person}{chain}").join(" ")
}

test "a chain takes in everyone who was reached through its first source" {
  expect traced("a>bc b>d d>a") == "aa ba ca da"
}

test "chains stay apart when they meet" { expect traced("a>x b>xa x>y") == "aa xa bb ya" }

test "someone who is named before they give any names doesn't begin a chain" {
  expect traced("a>b b>x") == "aa ba xa"
  expect traced("b> a>b b>x") == "aa ba xa"
}

test "naming yourself doesn't begin a chain" {
  expect traced("b>b") == ""
  expect traced("b>b a>b b>x") == "aa ba xa"
  expect traced("b>by a>b b>x") == "bb yb aa xb"
}

// Each letter is a person. A is Ann, the starting source for ports, and P is the one for rail.
fn with_letters() -> Scene {
  var scene = Scene()
  scene.ids["A"] = scene.ids["Ann"]
  for letter in "BCDPQRVWXYZ".chars { scene.add(Details { name: "{letter}" }) }
  scene.start_with("P", ["rail"])
  scene
}

// Records calls such as "A>BC B>A".
fn Scene.record_all(self, sector: Str, calls: Str) {
  for call in search("", calls).calls {
    @record(call.source, call.suggestions.map(named => named.person), sector: sector)
  }
}

fn Scene.ports(self, field: Str) -> Text { @get("coverage").json_at("sectors.0.{field}") }

const friends_of_a = "B>VWXYZCD C>VWXYZ D>VWXYZ"

test "a name given in another sector doesn't make someone a second chain in this one"
    with scenarios {
  with_server(() => {
    scene = with_letters()
    scene.record_all("rail", "P>R")
    scene.record_all("ports", "A>BCDP {friends_of_a} P>VWXYZ")
    expect scene.ports("status") == `"partly_covered"`
    expect scene.ports("tally")
      == `{"sources":5,"chains":1,"names":9,"heard_once":2,"heard_twice":2,"heard_across_chains":0}`
    expect scene.ports("estimate.percent_heard") == "90"
    expect scene.ports("shortfalls") == `["single_chain","little_overlap"]`
    expect scene.get("next").json_at("needs_new_sources") == `["ports","rail"]`

    // A candidate's chains are still those of the whole search.
    listed = scene.get("candidates")
    expect listed.text_at("candidates.0.person.name") == "V"
    expect listed.int_at("candidates.0.recommendations") == 4
    expect listed.int_at("candidates.0.chains") == 2

    scene.start_with("Q")
    scene.record_all("ports", "Q>VWXYZ")
    expect scene.ports("tally.sources") == "6" and scene.ports("tally.chains") == "2"
    expect scene.ports("tally.heard_across_chains") == "5"
    expect scene.ports("status") == `"well_covered"`
  })
}

test "someone who wasn't named in a sector brings their chain from the whole search"
    with scenarios {
  with_server(() => {
    scene = with_letters()
    scene.record_all("rail", "P>R A>B")
    scene.record_all("ports", "A>CDP {friends_of_a} P>VWXYZ")
    expect scene.ports("status") == `"partly_covered"`
    expect scene.ports("tally.sources") == "5" and scene.ports("tally.chains") == "1"
    expect scene.ports("tally.names") == "8" and scene.ports("tally.heard_across_chains") == "0"
  })
}

test "someone who gave names in a sector before being named there keeps their own chain"
    with scenarios {
  with_server(() => {
    scene = with_letters()
    scene.record_all("rail", "P>R")
    scene.record_all("ports", "P>VWXYZ A>BCDP {friends_of_a}")
    expect scene.ports("tally.chains") == "2" and scene.ports("tally.heard_across_chains") == "5"
    expect scene.ports("status") == `"well_covered"`
  })
}
