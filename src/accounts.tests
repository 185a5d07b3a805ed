// Logging in, and who may add or remove a colleague. owners.tests has what a start does to
// accounts.
import server/scenarios { as_user }
import ./helpers/client { hire, with_server }

test "partners add and remove researchers, and only the owner removes a partner" with scenarios {
  with_server(() => {
    owner = client.log_in("owner")
    (pat_id, rae_id) = (
      client.add_colleague(owner, "pat", "partner"),
      client.add_colleague(owner, "rae", "researcher"),
    )
    (pat, rae) = (client.log_in("pat"), client.log_in("rae"))
    expect rae.get("/colleagues").text_at("colleagues.1.role") == "partner"
    expect rae.post("/colleagues", `{"name":"x","password":"x password","role":"partner"}`).status()
      == 403

    expect pat.delete("/colleagues/{rae_id}").status() == 204
    expect rae.get("/colleagues").status() == 401
    expect hire(owner, "pia", "partner").delete("/colleagues/{pat_id}").status() == 403
    expect owner.delete("/colleagues/{pat_id}").status() == 204
  })
}

test "a new password ends the old sessions" with scenarios {
  with_server(() => {
    owner = client.log_in("owner")
    changed =
      owner.post("/password", `{"old_password":"owner password","new_password":"a better one"}`)
    expect owner.get("/colleagues").status() == 401
    expect as_user("owner").with_login(changed).get("/colleagues").status() == 200
  })
}

test "logging out ends that one session, for good" with scenarios {
  with_server(() => {
    first = hire(client.log_in("owner"), "sol", "researcher")
    second = client.log_in("sol")
    expect second.post("/logout", "").status() == 204
    for has_restarted in [false, true] {
      if has_restarted { scenarios.start([]) }
      expect second.get("/colleagues").status() == 401
      expect first.get("/colleagues").status() == 200
    }
  })
}
