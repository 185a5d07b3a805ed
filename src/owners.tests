// What a start of the server does to the firm's accounts.
import json
import server/scenarios { anonymous, as_user, TestClient }
import ./client { add_person, hire, log_in, with_server }

fn start_with_owner(name: Str) {
  scenarios.start(["OWNER_NAME={name}", "OWNER_PASSWORD={name} password"])
}

fn id_of(name: Str, asked_by: TestClient) -> Text {
  listed = json.parse(asked_by.get("/colleagues").body)
  found = listed.at("colleagues").items().first_where(item => item.at("name").text() == name)
  (found else panic("{name} has no account")).at("id").text()
}

// Returns the reply's status.
fn remove(name: Str, by: TestClient) -> Int { by.delete("/colleagues/{id_of(name, by)}").status() }

fn login_status(name: Str, password: Str) -> Int {
  anonymous()
    .post("/login", json.object().put("name", name).put("password", password).finish())
    .status()
}

test "a start with a new owner lets the firm shut out the earlier one, and keep its data"
    with scenarios {
  with_server(() => {
    owner = log_in("owner")
    (pat, ivo) = (hire(owner, "pat", "partner"), add_person(owner, "Ivo"))
    change = `{"old_password":"owner password","new_password":"nobody else knows"}`
    first = as_user("owner").with_login(owner.post("/password", change))

    start_with_owner("owner2")
    second = log_in("owner2")
    for caller in [first, pat, second] { expect remove("owner2", by: caller) == 403 }
    expect remove("owner", by: pat) == 403
    expect remove("owner", by: second) == 204

    for has_restarted in [false, true] {
      if has_restarted { start_with_owner("owner") }
      expect first.get("/people/{ivo}").status() == 401
      for password in ["owner password", "nobody else knows"] {
        expect login_status("owner", password) == 401
      }

      expect pat.get("/people/{ivo}").text_at("name") == "Ivo"
    }

    start_with_owner("owner3")
    expect remove("owner3", by: second) == 403
    expect remove("owner2", by: log_in("owner3")) == 204
  })
}
