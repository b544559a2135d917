// The people that the server's tests act as.
import json
import server/scenarios { Reply, TestClient, anonymous, as_user }

pub const admin_settings: List<Text> = ["ADMIN_NAME=ada", "ADMIN_PASSWORD=ada password"]

pub fn send_login(name: Str) -> Reply {
  anonymous().post("/login", "name={name}&password={name}+password", :form)
}

pub fn log_in(name: Str) -> TestClient { as_user(name).with_login(send_login(name)) }

// Has the admin add a member, and returns their id.
pub fn add_member(name: Str, role: Str) -> Text {
  body = json.object().put("name", name).put("password", "{name} password").put("role", role)
  log_in("ada").post("/members", body.finish()).text_at("id")
}

pub fn new_member(name: Str, role: Str) -> TestClient {
  _ = add_member(name, role)
  log_in(name)
}
