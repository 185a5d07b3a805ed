// Whom the off-limits lists and the rulings keep out of each report.
import json
import tasks
import time
import unicode
import server/scenarios
import ./helpers/client { Bar, list_body, log_in, put_bars, rule_out, with_server }
import ./helpers/scene { Scene }
import ./plain
import ./state { Details, Line, Name, OffLimits }

const quay_bar = Bar { name: "QUAY", level: :no_contact, reason: "client" }

fn employee(name: Name, organization: Line) -> Details { Details { name, organization } }

// Ann has named four people, in a search that has one sector and wants one kind of experience.
fn with_four_named() -> Scene {
  var scene = Scene(["ports"], ["refinancing"])
  scene.correct("Ann", employee("Ann", "Bank"))
  scene.add(employee("Ivo", "Quay Holdings Ltd"))
  scene.add(employee("Oda", "Dock AS"))
  scene.add(employee("Pia", "Quayside Marine"))
  scene.add(employee("Rex", "North Quay"))
  scene.record("Ann", ["Ivo", "Oda", "Pia", "Rex"])
  scene
}

fn with_quay_bar() -> Scene {
  scene = with_four_named()
  put_bars(scene.partner, scene.search, [quay_bar])
  scene
}

fn Scene.candidates(self) -> Text {
  reply = json.parse(@get("candidates").body)
  names = reply.at("candidates").items().map(item => item.at("person").at("name").text())
  expect reply.at("total").int() == names.size
  names.sorted().join(" ")
}

// A star follows someone who's `source_only`.
fn Scene.sources(self) -> Text {
  reply = json.parse(@get("next?limit=20").body)
  names = reply.at("calls").items().map(item => {
    item.at("source").at("name").text() + if item.at("source_only").bool() { "*" } else { "" }
  })

  names.sorted().join(" ")
}

// Each is like `Ivo no_contact ["client"]`.
fn Scene.barred(self) -> List<Text> {
  reply = json.parse(@get("barred").body)
  listed = reply.at("barred").items().map(item => {
    name = item.at("name").text()
    expect item.at("person").text() == @ids[name]
    "{name} {item.at("level").text()} {item.at("reasons").json()}"
  })

  expect reply.at("total").int() == listed.size
  listed
}

const ivo_is_barred = `Ivo no_contact ["client"]`

fn Scene.questions(self) -> List<Text> {
  reply = json.parse(@get("next?limit=20").body)
  reply.at("calls").items().map(item => item.at("question").at("kind").text())
}

test "a search's bar takes an organization's people out of that search alone" with scenarios {
  with_server(() => {
    scene = with_quay_bar()
    expect scene.candidates() == "Oda Pia Rex" and scene.sources() == "Oda Pia Rex"
    expect scene.questions() == ["open", "open", "open"]
    expect scene.barred() == [ivo_is_barred]
    expect scene.get("coverage").int_at("sectors.0.tally.names") == 4

    other = scene.with_new_search()
    other.record("Ann", ["Ivo"])
    expect other.candidates() == "Ivo" and other.sources() == "Ivo"

    path = "{scene.search}/off-limits"
    expect scene.researcher.put(path, list_body([])).status() == 403
    for bad in [Bar { name: "--" }, Bar { ..quay_bar, until: "2027-02-30" }] {
      expect scene.partner.put(path, list_body([bad])).status() == 400
    }

    expect scene.researcher.get(path).body == list_body([quay_bar])
  })
}

test "the firm's bar applies to every search, through its last day" with scenarios {
  with_server(() => {
    scene = with_quay_bar()
    other = scene.with_new_search()
    other.record("Ann", ["Oda"])
    dock = Bar {
      name: "Dock",
      level: :source_only,
      reason: "placed their CEO",
      until: "2027-03-01",
    }

    put_bars(scene.partner, "", [dock])
    expect scene.candidates() == "Pia Rex" and other.candidates() == ""
    expect scene.sources() == "Oda* Pia Rex"
    expect scene.questions() == ["fill_gap", "fill_gap", "fill_gap"]

    midnight = time.parse("2027-03-02T00:00:00Z") else panic("that's a time")
    scenarios.wait(midnight - Clock.now() - 1s)
    expect scene.candidates() == "Pia Rex"
    scenarios.wait(1s)
    expect scene.candidates() == "Oda Pia Rex" and other.candidates() == "Oda"
    expect scene.researcher.get("/off-limits").body == list_body([dock])
  })
}

test "a bar follows a merged entry, and an exception lifts only its own bar" with scenarios {
  with_server(() => {
    var scene = with_quay_bar()
    scene.add(employee("Ivor", "Harbour Trust"))
    scene.merge("Ivo", into: "Ivor")
    expect scene.barred() == [`Ivor no_contact ["client"]`]
    expect scene.candidates() == "Oda Pia Rex" and scene.sources() == "Oda Pia Rex"

    put_bars(scene.partner, scene.search, [Bar { ..quay_bar, except: [scene.ids["Ivo"]] }])
    expect scene.candidates() == "Ivor Oda Pia Rex" and scene.sources() == "Ivor Oda Pia Rex"

    old_client = Bar { name: "Quay Holdings", level: :source_only, reason: "old client" }
    put_bars(scene.partner, "", [old_client])
    expect scene.candidates() == "Oda Pia Rex" and scene.sources() == "Ivor* Oda Pia Rex"
    expect scene.barred() == [`Ivor source_only ["old client"]`]
  })
}

test "a bar follows a corrected organization" with scenarios {
  with_server(() => {
    scene = with_quay_bar()
    scene.correct("Pia", employee("Pia", "Quáy-Marine"))
    expect scene.candidates() == "Oda Rex" and scene.sources() == "Oda Rex"
    expect scene.barred() == [ivo_is_barred, `Pia no_contact ["client"]`]

    scene.correct("Pia", employee("Pia", ""))
    expect scene.candidates() == "Oda Pia Rex" and scene.sources() == "Oda Pia Rex"
  })
}

test "a merge keeps both people's rulings, and only a partner lifts a no_contact one"
    with scenarios {
  with_server(() => {
    scene = with_four_named()
    Scene { partner, researcher, search, ids, .. } = scene
    expect rule_out(researcher, search, ids["Pia"], :source_only, "not interested") == 204
    expect rule_out(researcher, search, ids["Rex"], :no_contact, "knows the chairman") == 204
    expect scene.candidates() == "Ivo Oda" and scene.sources() == "Ivo Oda Pia*"

    scene.merge("Rex", into: "Pia")
    both = `Pia no_contact ["knows the chairman","not interested"]`
    expect scene.barred() == [both]
    scenarios.power_loss()
    scenarios.start([])
    expect scene.barred() == [both]
    for id in [ids["Pia"], ids["Rex"]] {
      for level in Level.all {
        expect rule_out(researcher, search, id, level, "again") == 403
      }

      expect researcher.delete("{search}/ruled-out/{id}").status() == 403
    }

    expect scene.candidates() == "Ivo Oda" and scene.sources() == "Ivo Oda"

    path = "{search}/ruled-out/{ids[each("Pia", "Rex")]}"
    expect partner.delete(path).status() == 204
    expect scene.candidates() == "Ivo Oda Pia" and scene.sources() == "Ivo Oda Pia"
    expect partner.delete(path).status() == 404
  })
}

test "someone barred isn't left to ask, but what they say still counts" with scenarios {
  with_server(() => {
    var scene = with_four_named()
    scene.add(employee("Bea", "Quay Holdings"))
    scene.start_with("Bea")
    scene.record("Bea", [], :no_answer)
    before = scene.get("next")
    expect before.int_at("resting") == 1 and before.json_at("needs_new_sources") == "[]"

    put_bars(scene.partner, scene.search, [quay_bar])
    after = scene.get("next")
    expect after.int_at("resting") == 0 and after.json_at("needs_new_sources") == `["ports"]`

    scene.record("Bea", ["Oda"])
    listed = scene.get("candidates")
    expect listed.text_at("candidates.0.person.name") == "Oda"
    expect listed.int_at("candidates.0.recommendations") == 2
    expect listed.int_at("candidates.0.chains") == 2
  })
}

fn without_referee(candidate: json.Node, name: Str) -> json.Tree {
  kept = candidate.at("referees").items().filter(one => one.at("source").at("name").text() != name)
  var shown = candidate.tree()
  expect shown.put("referees", :list(kept.map(one => one.tree())))
  shown
}

test "bars take two of the sample's candidates out, and change none of its figures" with scenarios {
  with_server(() => {
    owner = log_in("owner")
    search = "/searches/{owner.post("/sample", "").text_at("id")}"
    before = json.parse(owner.get("{search}/candidates").body)
    sectors = owner.get("{search}/coverage").json_at("sectors")

    put_bars(owner, "", [Bar { name: "Kittiwake" }, Bar { name: "Saltmarsh" }])
    after = json.parse(owner.get("{search}/candidates").body)
    others = before.at("candidates").items().filter(item => {
      item.at("person").at("name").text() is not "Oona Thistlewood" | "Dev Ashgrove"
    })

    expect before.at("total").int() == 9 and after.at("total").int() == 7
    expect after.at("candidates").items().map(item => item.tree())
      == others.map(item => without_referee(item, "Dev Ashgrove"))

    report = owner.get("{search}/coverage")
    expect report.json_at("sectors") == sectors
    expect report.text_at("sectors.0.status") == "well_covered"
  })
}

test "no exception or lifting brings back someone who declined" with scenarios {
  with_server(() => {
    scene = with_quay_bar()
    scene.decline("Ivo")
    expect scene.barred().is_empty()
    lists: List<List<Bar>> = [[Bar { ..quay_bar, except: [scene.ids["Ivo"]] }], []]
    for list in lists {
      put_bars(scene.partner, scene.search, list)
      expect scene.candidates() == "Oda Pia Rex" and scene.sources() == "Oda Pia Rex"
    }
  })
}

test "a bar's name has to begin the organization, and end where one of its words does"
    with scenarios {
  with_server(() => {
    scene = with_four_named()
    for (name, organization, is_barred) in [
      ("Quay Holdings", "quay\u{a0} HOLDINGS, Ltd.", true),
      ("Quay Holdings", "Quay Holdings", true),
      ("Larch & Tern", "Larch – Tern LLP", true),
      ("O'Neil", "“O’Neil” Freight", true),
      ("3M", "３Ｍ Norge", true),
      ("Quay Holdings", "Quay", false),
      ("Quay Hold", "Quay Holdings", false),
      ("Quay Holdings", "QuayHoldings", true),
      ("Quay", "The Quay", false),
      ("Quay", " - ", false),
    ] {
      scene.correct("Ivo", employee("Ivo", organization))
      put_bars(scene.partner, "", [Bar { name }])
      expect scene.candidates().contains("Ivo") != is_barred
    }
  })
}

test "spaces, punctuation and symbols get nobody past a bar" with scenarios {
  with_server(() => {
    first = Scene()
    for (name, organization, is_barred) in [
      ("Quay Holdings", "Quay Holdings/Dock AS", true),
      ("Quay Holdings", "Quay Holdings,Ltd", true),
      ("Quay Holdings", "Quay Holdings(UK) Ltd", true),
      ("Quay Holdings", "Quay Holdings™", true),
      ("Quay", "Quay.com, Inc.", true),
      ("Quay", "Quay's Marine", true),
      ("AT&T", "AT & T", true),
      ("AT & T", "AT&T", true),
      ("J.P. Morgan", "J. P. Morgan", true),
      ("J.P. Morgan", "JP Morgan", true),
      ("J.P. Morgan", "JPMorgan Chase", true),
      ("L'Orient", "L´Orient SA", true),
      ("L´Orient", "L'Orient SA", true),
      ("H&M", "HM Treasury", true),
      ("Quay", "Quayside Marine", false),
      ("Quay", "The Quay Group", false),
      ("Quay", "Dock AS/Quay", false),
      ("Quay Holdings Ltd", "Quay Holdings", false),
      ("三菱", "三菱商事", false),
    ] {
      var scene = first.with_new_search()
      ivo = scene.add_named(Details { name: "Ivo", organization })
      put_bars(scene.partner, scene.search, [Bar { name }])
      expect scene.standing(ivo) == if is_barred { :barred } else { :offered }
      expect scene.becomes_referee(ivo) != is_barred
    }
  })
}

fn bar_applies(name: Str, organization: Line) -> Bool {
  var state = State {}
  directory.add(edit state, "ivo", Details { name: "Ivo", organization })
  bar = OrganizationBar { name, level: :no_contact, reason: "client" }
  state.off_limits.put(whole_firm, OffLimits { organizations: [bar] })
  in_force(state, "search", Moment.epoch()).level_of(state, "ivo") is not none
}

test "every space, punctuation mark and symbol ends a word, and nothing invisible does" {
  set_time_limit(2m)
  for code in 0..0x20000 {
    c = Char.of(u32(code)) else continue
    group = unicode.category(c).label[0]
    ends_a_word = group is 'Z' | 'P' | 'S' or c.is_space()
    if ends_a_word or unicode.category(c).label is "Cc" | "Cf" or unicode.is_default_ignorable(c) {
      expect bar_applies("Quay Holdings", "{c}Qu{c}ay{c}HOLDÍNGS{c}")
      expect bar_applies("{c}Qu{c}ay{c}HOLDÍNGS{c}", "QuayHoldings Ltd")
      expect bar_applies("Quay", "Quay{c}side") == ends_a_word
    }
  }
}

// Returns every text of up to this many characters, from a few that matter in different ways.
fn short_texts(size: Int) -> List<Text> {
  if size == 0 { return [""] }
  [Text("")] + short_texts(size - 1).flat_map(rest => ["a{rest}", "B{rest}", " {rest}", "/{rest}"])
}

test "a bar applies to just the organizations that the plain model says" {
  set_time_limit(2m)
  for name in short_texts(3).filter(text => text.has('a') or text.has('B')) {
    for organization in short_texts(4) {
      expect bar_applies(name, organization) == plain.is_named_by(organization, name)
    }
  }
}

test "a circle keeps its size and its counts when a member may not be contacted" with scenarios {
  with_server(() => {
    scene = with_four_named()
    scene.record("Ivo", ["Oda"])
    scene.record("Oda", ["Ivo"])
    put_bars(scene.partner, "", [quay_bar, Bar { name: "Dock", level: :source_only }])
    report = scene.get("coverage")
    expect report.json_at("circles.0.members") == json.encode([scene.ids["Oda"]])
    expect report.int_at("circles.0.size") == 2
    expect report.int_at("circles.0.recommendations_inside") == 2
  })
}

test "a bar puts nobody in held_back, and takes nobody out" with scenarios {
  with_server(() => {
    var scene = with_four_named()
    scene.add(employee("ODA", ""))
    scene.decline("ODA")
    before = scene.get("coverage")
    expect before.int_at("held_back_total") == 1
    put_bars(scene.partner, "", [quay_bar, Bar { name: "Dock" }])
    expect scene.get("coverage").body == before.body
    expect scene.barred() == [ivo_is_barred]
  })
}

test "a ruling is for one search, and a later one replaces all of the person's" with scenarios {
  with_server(() => {
    scene = with_four_named()
    Scene { partner, researcher, search, ids, .. } = scene
    other = scene.with_new_search()
    other.record("Ann", ["Rex"])
    expect rule_out(researcher, search, ids["Rex"], :source_only, "asked") == 204
    expect rule_out(researcher, search, ids["Rex"], :no_contact, "asked again") == 204
    expect scene.sources() == "Ivo Oda Pia" and other.candidates() == "Rex"
    expect partner.delete("{other.search}/ruled-out/{ids["Rex"]}").status() == 404

    scene.merge("Rex", into: "Pia")
    expect rule_out(partner, search, ids[each("Pia", "Rex")], :source_only, "will talk") == 204
    expect scene.barred() == [`Pia source_only ["will talk"]`]
    expect scene.sources() == "Ivo Oda Pia*"
    expect researcher.delete("{search}/ruled-out/{ids["Rex"]}").status() == 204
    expect scene.sources() == "Ivo Oda Pia"
  })
}

test "a ruling needs a search, a person and a reason" with scenarios {
  with_server(() => {
    scene = with_four_named()
    Scene { researcher, search, ids, .. } = scene
    for (path, person) in [(search, Text("nobody")), (Text("/searches/nothing"), ids["Rex"])] {
      expect rule_out(researcher, path, person, :no_contact, "asked") == 404
      expect researcher.delete("{path}/ruled-out/{person}").status() == 404
    }

    for (size, status) in [(0, 400), (201, 400), (200, 204)] {
      expect rule_out(researcher, search, ids["Rex"], :no_contact, "é".repeat(size)) == status
    }
  })
}

test "a researcher can't weaken a no_contact ruling by acting as it's made or merged"
    with scenarios {
  with_server(() => {
    scene = with_four_named()
    Scene { partner, researcher, search, ids, .. } = scene
    _ = simulate(only: [], () => tasks.map_index(4, i => match i {
      0 => expect rule_out(partner, search, ids["Rex"], :no_contact, "knows the chairman") == 204
      1 => scene.merge("Rex", into: "Pia")
      2 => expect rule_out(researcher, search, ids["Pia"], :source_only, "asked") is 204 | 403
      else =>
        expect researcher.delete("{search}/ruled-out/{ids["Pia"]}").status() is 204 | 403 | 404
    }))

    expect scene.candidates() == "Ivo Oda" and scene.sources() == "Ivo Oda"
  })
}

test "/barred has those whom the search knows or has ruled out, with every reason once"
    with scenarios {
  with_server(() => {
    var scene = with_quay_bar()
    for name in ["Starter", "Retired", "Stranger", "Ruled"] { scene.add(employee(name, "Quay")) }
    Scene { partner, researcher, search, ids, .. } = scene
    scene.start_with("Starter")
    scene.start_with("Retired", [])
    scene.record("Retired", ["Retired"])
    expect rule_out(researcher, search, ids["Ruled"], :source_only, "asked") == 204
    put_bars(partner, "", [
      Bar { name: "Quay Holdings", level: :source_only, reason: "bid" },
      Bar { name: "Quay", level: :source_only, reason: "client" },
      Bar { name: "Quay", reason: "expired", until: "2027-02-28" },
    ])

    expect scene.barred() == [
      `Ivo no_contact ["bid","client"]`,
      `Starter no_contact ["client"]`,
      `Ruled no_contact ["asked","client"]`,
    ]

    page = scene.get("barred?skip=1&limit=1")
    expect page.int_at("total") == 3
    expect page.json_at("barred").replace(ids["Starter"], "ID")
      == `[{"person":"ID","name":"Starter","level":"no_contact","reasons":["client"]}]`
    expect scene.get("barred?skip=9").body == `{"total":3,"barred":[]}`
    expect scene.get("barred?limit=201").status() == 400
    expect researcher.get("/searches/nothing/barred").status() == 404
  })
}
