// What the scenes share: the real server on a simulated network, disk and clock, and its clients.
import json
import server/scenarios {
  Reply, TestClient, anonymous, as_user, becomes_true, checkpoint, last_as_reply,
  mail_relay_address,
}
import ./main

pub fn settings() -> List<Text> {
  [
    "ADMIN_EMAIL=boss@example.com",
    "ADMIN_PASSWORD=boss password",
    "SMTP={mail_relay_address("smtp")}",
    "MAIL_FROM=terminal@example.com",
  ]
}

pub fn with_server(scene: fn()) { scenarios.run(main.main, settings: settings(), scene) }

pub fn address_of(name: Str) -> Text { "{name}@example.com" }

pub fn login_of(name: Str) -> Text {
  json.object().put("name", address_of(name)).put("password", "{name} password").finish()
}

pub fn sign_up(name: Str) -> TestClient {
  as_user(name).with_login(anonymous().post("/join", login_of(name)))
}

pub fn log_in(name: Str) -> TestClient {
  as_user(name).with_login(anonymous().post("/login", login_of(name)))
}

// Takes a step that leads to a mail for `name`, and returns the code that the mail ends with.
pub fn code_after(name: Str, step: fn() -> Reply) -> Text {
  since = checkpoint()
  expect step().status() == 202

  to = "MAIL {address_of(name)}"
  expect becomes_true(20s, () => not since.outgoing_calls(to).is_empty())
  last_as_reply(since.outgoing_calls(to)).body.words().last() else panic("the mail is empty")
}

pub fn mailed_code(member: TestClient) -> Text {
  code_after(member.name, () => member.post("/address/code", ""))
}

pub fn send_code(member: TestClient, code: Str) -> Reply {
  member.post("/address/confirm", json.object().put("code", code).finish())
}

pub fn confirmed(name: Str) -> TestClient {
  member = sign_up(name)
  expect send_code(member, mailed_code(member)).status() == 204
  member
}

// Sets the password that `log_in` uses, by a mailed code.
pub fn reset_password(name: Str) {
  forgot = json.object().put("name", address_of(name)).finish()
  code = code_after(name, () => anonymous().post("/forgot", forgot))
  reset = json.object().put("code", code).put("password", "{name} password").finish()
  expect anonymous().post("/reset", reset).status() == 204
}

pub fn admin() -> TestClient { log_in("boss") }

pub fn appoint(boss: TestClient, name: Str) -> Reply {
  boss.post("/planners", json.object().put("address", address_of(name)).finish())
}

pub fn planner(name: Str) -> TestClient {
  member = confirmed(name)
  expect appoint(admin(), name).status() == 200
  member
}

pub fn bar(boss: TestClient, name: Str) -> Reply {
  boss.post("/barred", json.object().put("address", address_of(name)).finish())
}

pub fn issue_key(boss: TestClient, label: Str) -> Reply {
  boss.post("/keys", json.object().put("label", label).put("password", "boss password").finish())
}

pub fn weighbridge() -> TestClient {
  as_user("bridge").with_login(issue_key(admin(), "north gate"), token_at: "key")
}

pub fn book(shipper: TestClient, number: Str, kg: Int) -> Reply {
  shipper.post("/boxes", json.object().put("number", number).put("declared_kg", kg).finish())
}

pub fn weigh(bridge: TestClient, number: Str, kg: Int) -> Reply {
  bridge.post("/weighings", json.object().put("number", number).put("verified_kg", kg).finish())
}

// `time` is sent as it is, so that it may be malformed.
pub fn weigh_at(bridge: TestClient, number: Str, kg: Int, time: Str) -> Reply {
  weighing = json.object().put("number", number).put("verified_kg", kg).put("weighed_at", time)
  bridge.post("/weighings", weighing.finish())
}

pub fn server_time() -> Moment { Moment.from_ms(checkpoint().at) }

// `verb` is "accept" or "dispute".
pub fn answer(shipper: TestClient, verb: Str, number: Str, kg: Int) -> Reply {
  shipper.post("/boxes/{number}/{verb}", json.object().put("verified_kg", kg).finish())
}

// Returns the new plan's path.
pub fn new_plan(pat: TestClient, vessel: Str) -> Text {
  id = pat.post("/plans", json.object().put("vessel", vessel).finish()).text_at("id")
  "/plans/{id}"
}

pub fn put_stack(pat: TestClient, plan: Str, name: Str, limit_kg: Int, boxes: List<Text>) -> Reply {
  pat.put(
    "{plan}/stacks/{name}",
    json.object().put("limit_kg", limit_kg).put("boxes", boxes).finish(),
  )
}

pub fn book_and_weigh(shipper: TestClient, bridge: TestClient, numbers: List<Text>) {
  for number in numbers {
    expect book(shipper, number, 10_000).status() == 201
    expect weigh(bridge, number, 10_000).status() == 201
  }
}

// Makes a plan of these stacks, which all have one limit, and returns its path. It's accepted if it
// can be.
pub fn plan_of(pat: TestClient, vessel: Str, limit_kg: Int, stacks: [(Text, List<Text>)]) -> Text {
  plan = new_plan(pat, vessel)
  for (name, boxes) in stacks {
    expect put_stack(pat, plan, name, limit_kg, boxes).status() == 200
  }

  _ = pat.post("{plan}/accept", "")
  plan
}

// The same for Aurora, with the one stack 01.
pub fn plan_with(pat: TestClient, limit_kg: Int, numbers: List<Text>) -> Text {
  plan_of(pat, "Aurora", limit_kg, [("01", numbers)])
}

// Expects the plan to sail. The reply shows it.
pub fn sail(pat: TestClient, plan: Str) -> Reply {
  sailed = pat.post("{plan}/sail", "")
  expect sailed.status() == 200
  sailed
}

pub fn shows_accepted(reply: Reply) -> Bool { reply.json_at("is_accepted") == "true" }

pub fn status_of(client: TestClient, number: Str) -> Text {
  client.get("/boxes/{number}").text_at("status")
}

pub fn is_refusal(reply: Reply, status: Int, code: Str) -> Bool {
  reply.status() == status and reply.text_at("error") == code
}

// One field of each item in a list.
pub fn column(reply: Reply, list: Str, field: Str) -> List<Text> {
  List.filled_by(reply.int_at("{list}.size"), i => reply.text_at("{list}.{i}.{field}"))
}

pub fn is_bad_field(reply: Reply, field: Str) -> Bool {
  reply.status() == 400 and reply.text_at("field") == field
}
