// Helpers for the scenes, which call the real server.
import server/scenarios { TestClient, anonymous, as_user }

pub const server_settings: List<Text> = ["OWNER_NAME=owner", "OWNER_PASSWORD=owner password"]

pub fn log_in(name: Str) -> TestClient {
  as_user(name)
    .with_login(anonymous().post("/login", "name={name}&password={name}+password", :form))
}
