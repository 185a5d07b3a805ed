// Starts the server on data as earlier releases saved it.
import server/members
import server/rules
import server/saved_state
import server/scenarios
import ./directory
import ./helpers/client { add_person, Bar, list_body, log_in }
import ./helpers/scene { Scene }
import ./main
import ./state { database, Details, OffLimits, OrganizationBar, State, whole_firm }

// Ada has two namesakes, from when a mark had just the two ids and not what they shared.
fn main_on_marks_with_only_ids() -> u8 {
  with saved_state.Store = database.open() {
    database.change(rules.no_caller(), (state, _) => {
      if state.entries.has("ada") { return }
      directory.add(edit state, "ada", Details { name: "Ada Vale", email: "ada@example.com" })
      directory.add(edit state, "name", Details { name: "Ada Vale" })
      directory.add(edit state, "both", Details { name: "Ada Vale", email: "ada@example.com" })
      directory.decline(edit state, "ada")
      for id in ["name", "both"] { state.old_namesakes.put((id, "ada"), "rae") }
    })
  } catch _ {
    return 1
  }

  main.main()
}

test "a mark that has only ids settles the names that were shared, and no more" with scenarios {
  scenarios.run(main_on_marks_with_only_ids, settings: client.owner_settings, () => {
    owner = log_in("owner")
    expect not owner.get("/people/name").contains("resembles_declined")
    expect owner.get("/people/both").text_at("resembles_declined") == "ada"

    client.merge(owner, add_person(owner, "Ada Quill"), into: "ada")
    client.merge(owner, add_person(owner, "Ada Quill"), into: "name")
    scenarios.kill()
    scenarios.start([])
    expect owner.get("/people/name").text_at("resembles_declined") == "ada"
  })
}

fn add_people_from_before_phones(edit state: State) {
  ada = Details { name: "Ada Vale", phone: "555 0100" }
  for (id, details) in [
    ("unnamed", Details { name: "?" }),
    ("tam", Details { name: "Tam O´Hara" }),
    ("ivo-1", Details { name: "Ivo", organization: "Quay/Dock JV" }),
    ("ada-1", ada),
    ("ada-2", ada),
    ("jo-1", Details { name: "Jo Reed", email: "jo@quay.example" }),
    ("jo-2", Details { name: "Jo Reed", email: "jo@quay.example—work" }),
    ("pat-1", Details { name: "Pat O´Neil", email: "pat@quay.example" }),
    ("pat-2", Details { name: "Pat O´Neil", email: "pat@quay.example" }),
  ] {
    directory.add(edit state, id, details)
  }

  for id in ["ada-1", "jo-1", "pat-1"] { directory.decline(edit state, id) }
  state.settled.put(("ada-2", "ada-1", "name adavale"), "rae")
  state.settled.put(("jo-2", "jo-1", "name joreed"), "rae")
  for likeness in ["name patoneil", "email pat@quay.example"] {
    state.settled.put(("pat-2", "pat-1", likeness), "rae")
  }
}

// This data is from before phones were compared and blank text was refused.
fn main_on_data_from_before_phones() -> u8 {
  with saved_state.Store = database.open() {
    members.add_admin_from_env_with(
      "OWNER_NAME",
      "OWNER_PASSWORD",
      database,
      2,
      (saved_state.Draft { state, .. }, _) => {
        add_people_from_before_phones(edit state)
        bar = OrganizationBar { name: "Quay", level: :no_contact, reason: " " }
        state.off_limits.put(whole_firm, OffLimits { organizations: [bar] })
      },
    )
  } catch _ {
    return 1
  }

  main.main()
}

test "data from before phones were compared is read as it was, and judged by today's rules"
    with scenarios {
  scenarios.run(main_on_data_from_before_phones, settings: client.owner_settings, () => {
    var scene = Scene()
    for id in ["ivo-1", "ada-1", "ada-2", "jo-1", "jo-2", "pat-2"] { scene.ids[id] = id }
    owner = scene.partner
    scene.record("Ann", ["ivo-1", "ada-2", "jo-2", "pat-2"])
    expect owner.get("/people/unnamed").text_at("name") == "?"
    expect owner.get("/off-limits").body == list_body([Bar { name: "Quay", reason: " " }])
    expect owner.get("/people?name=Tam+O'Hara").text_at("people.0.id") == "tam"
    expect scene.standing("ivo-1") == :barred

    // A mark still settles what it did, and nothing that's newly recognized.
    expect scene.standing("pat-2") == :offered
    for (namesake, declined) in [("ada-2", "ada-1"), ("jo-2", "jo-1")] {
      expect scene.standing(namesake) == :held_back(declined)
      scene.mark_namesake(namesake, of: declined)
      expect scene.standing(namesake) == :offered
    }
  })
}
