// What the last release saved, before phones were compared and blank text was refused.
import server/members
import server/saved_state
import server/scenarios
import ./helpers/client { Bar, list_body }
import ./directory
import ./main
import ./helpers/scene as named { Scene }
import ./state { database, Details, OffLimits, OrganizationBar, State, whole_firm }

fn add_old_people(edit state: State) {
  ada = Details { name: "Ada Vale", phone: "555 0100" }
  for (id, details) in [
    ("unnamed", Details { name: "?" }),
    ("tam", Details { name: "Tam O´Hara" }),
    ("ivo-1", Details { name: "Ivo", organization: "Quay/Dock JV" }),
    ("ada-1", ada),
    ("ada-2", ada),
    ("jo-1", Details { name: "Jo Reed", email: "jo@quay.example" }),
    ("jo-2", Details { name: "Jo Reed", email: "jo@quay.example—work" }),
    ("pat-1", Details { name: "Pat O´Neil", email: "pat@quay.example" }),
    ("pat-2", Details { name: "Pat O´Neil", email: "pat@quay.example" }),
  ] {
    directory.add(edit state, id, details)
  }

  for id in ["ada-1", "jo-1", "pat-1"] { directory.decline(edit state, id) }
  state.settled.put(("ada-2", "ada-1", "name adavale"), "rae")
  state.settled.put(("jo-2", "jo-1", "name joreed"), "rae")
  for mark in ["name patoneil", "email pat@quay.example"] {
    state.settled.put(("pat-2", "pat-1", mark), "rae")
  }
}

fn main_after_last_release() -> u8 {
  with saved_state.Store = database.open() {
    members.add_admin_from_env_with(
      "OWNER_NAME",
      "OWNER_PASSWORD",
      database,
      2,
      (saved_state.Draft { state, .. }, _) => {
        add_old_people(edit state)
        bar = OrganizationBar { name: "Quay", level: :no_contact, reason: " " }
        state.off_limits.put(whole_firm, OffLimits { organizations: [bar] })
      },
    )
  } catch _ {
    return 1
  }

  main.main()
}

test "the last release's data is read as it was, and judged by today's rules" with scenarios {
  settings = ["OWNER_NAME=owner", "OWNER_PASSWORD=owner password"]
  scenarios.run(main_after_last_release, settings: settings, () => {
    var scene = Scene()
    for id in ["ivo-1", "ada-1", "ada-2", "jo-1", "jo-2", "pat-2"] { scene.ids[id] = id }
    owner = scene.partner
    scene.record("Ann", ["ivo-1", "ada-2", "jo-2", "pat-2"])
    expect owner.get("/people/unnamed").text_at("name") == "?"
    expect owner.get("/off-limits").body == list_body([Bar { name: "Quay", reason: " " }])
    expect owner.get("/people?name=Tam+O'Hara").text_at("people.0.id") == "tam"
    expect scene.standing("ivo-1") == :barred

    // A mark still settles what it did, and nothing that's newly recognized.
    expect scene.standing("pat-2") == :offered
    for (namesake, declined) in [("ada-2", "ada-1"), ("jo-2", "jo-1")] {
      expect scene.standing(namesake) == :held_back(declined)
      scene.mark_namesake(namesake, of: declined)
      expect scene.standing(namesake) == :offered
    }
  })
}
