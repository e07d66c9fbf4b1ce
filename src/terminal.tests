// What the scenes share: the real server on a simulated network, disk and clock, and its clients.
import json
import server/scenarios { Reply, TestClient, anonymous, as_user }
import ./main

pub fn with_server(scene: fn()) {
  settings = ["ADMIN_EMAIL=boss@example.com", "ADMIN_PASSWORD=boss password"]
  scenarios.run(main.main, settings: settings, scene)
}

pub fn address_of(name: Str) -> Text { "{name}@example.com" }

fn login_of(name: Str) -> Text {
  json.object().put("name", address_of(name)).put("password", "{name} password").finish()
}

pub fn sign_up(name: Str) -> TestClient {
  as_user(name).with_login(anonymous().post("/join", login_of(name)))
}

pub fn log_in(name: Str) -> TestClient {
  as_user(name).with_login(anonymous().post("/login", login_of(name)))
}

pub fn admin() -> TestClient { log_in("boss") }

pub fn issue_key(boss: TestClient, label: Str) -> Reply {
  boss.post("/keys", json.object().put("label", label).put("password", "boss password").finish())
}

pub fn weighbridge() -> TestClient {
  as_user("bridge").with_login(issue_key(admin(), "north gate"), token_at: "key")
}

pub fn book(shipper: TestClient, number: Str, kg: Int) -> Reply {
  shipper.post("/boxes", json.object().put("number", number).put("declared_kg", kg).finish())
}

pub fn weigh(bridge: TestClient, number: Str, kg: Int) -> Reply {
  bridge.post("/weighings", json.object().put("number", number).put("verified_kg", kg).finish())
}

pub fn status_of(client: TestClient, number: Str) -> Text {
  client.get("/boxes/{number}").text_at("status")
}

pub fn is_refusal(reply: Reply, status: Int, code: Str) -> Bool {
  reply.status() == status and reply.text_at("error") == code
}
