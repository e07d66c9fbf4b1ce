// The requests about boxes and plans that the scripts share. Each fails unless it gets a 2xx.
import json { Json }
import web

pub const bookings_per_shipper = 50_000

pub data FailingStack { name: Text, mass_kg: Int, limit_kg: Int }

pub data Plan is Json {
  id: Text,
  is_accepted: Bool,
  failing: List<FailingStack>,
  held_count: Int,
  sailed_at: Moment?,
}

pub data Bar is Json { id: Text, removed: Int, kept: Int }

// ## Bodies

pub fn booking(number: Str, kg: Int = 10_000) -> Text {
  json.object().put("number", number).put("declared_kg", kg).finish()
}

data Weighing is Json { number: Text, verified_kg: Int, weighed_at: Moment? }

pub fn weighing(number: Str, kg: Int, time: Moment? = none) -> Text {
  json.encode(Weighing { number, verified_kg: kg, weighed_at: time })
}

pub fn stack(limit_kg: Int, boxes: List<Text>) -> Text {
  json.object().put("limit_kg", limit_kg).put("boxes", boxes).finish()
}

// ## Requests

pub fn book(shipper: web.Client, number: Str, kg: Int = 10_000) {
  _ = shipper.post("/boxes", :json(booking(number, kg)))
}

pub fn weigh(bridge: web.Client, number: Str, kg: Int) {
  _ = bridge.post("/weighings", :json(weighing(number, kg)))
}

// Returns the new plan's id.
pub fn new_plan(planner: web.Client, vessel: Str) -> Text {
  planner.post_json<Plan>("/plans", json.object().put("vessel", vessel).finish()).id
}

pub fn get_plan(planner: web.Client, id: Str) -> Plan { planner.get_json<Plan>("/plans/{id}") }

pub fn put_stack(planner: web.Client, id: Str, name: Str, limit_kg: Int, boxes: List<Text>) {
  request = web.Request { method: "PUT", body: :json(stack(limit_kg, boxes)) }
  _ = planner.request("/plans/{id}/stacks/{name}", request)
}

pub fn accept(planner: web.Client, id: Str) {
  plan = planner.post_json<Plan>("/plans/{id}/accept", `{}`)
  if not plan.is_accepted { panic("it's not accepted") }
}

pub fn sail(planner: web.Client, id: Str) { _ = planner.post("/plans/{id}/sail", :empty) }

// Returns a client that sends this idempotency key.
pub fn keyed(client: web.Client, key: Str) -> web.Client {
  web.Client { ..client, headers: [("idempotency-key", key)] }
}
