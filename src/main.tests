// These tests run the real server on a simulated network, disk and clock.
import server/scenarios { anonymous }
import ./client { log_in, server_settings }

fn with_server(scene: fn()) { scenarios.run(main, settings: server_settings, scene) }

test "only someone who has logged in can add a person, who needs a name" with scenarios {
  with_server(() => {
    expect anonymous().post("/people", `{"name":"Ada Quill"}`).status() == 401
    owner = log_in("owner")
    expect owner.post("/people", `{"name":" "}`).status() == 400
    added = owner.post("/people", `{"name":"Ada Quill"}`)
    expect added.status() == 201 and added.text_at("name") == "Ada Quill"
  })
}
