// Sails the largest plan on the built server, while a weighbridge goes on working. It takes about
// two minutes, so run it by hand, as README.md says.
import json { Json }
import tasks
import web
import /test/built { in_parallel }

const stack_count = 5_000
const boxes_per_stack = 50
const box_count = stack_count * boxes_per_stack
const bookings_per_shipper = 50_000

data Plan is Json { id: Text, is_accepted: Bool, held_count: Int, sailed_at: Moment? }
data Box { number: Text }
data Boxes is Json { boxes: List<Box> }
data Shipment { number: Text, stack: Text }
data Shipments is Json { shipments: List<Shipment>, next: Text? }

fn number_of(i: Int) -> Text { i.zero_pad(20) }
fn stack_name(i: Int) -> Text { i.zero_pad(40) }

fn weigh(bridge: web.Client, number: Str) {
  weighing = json.object().put("number", number).put("verified_kg", 10_000)
  _ = bridge.post("/weighings", :json(weighing.finish()))
}

// Stows all the boxes, and returns the plan's id. A stack's numbers are far apart, as they would be
// on a ship, which makes a sailing slower.
fn fill(boss: web.Client) -> Text {
  id = boss.post_json<Plan>("/plans", `{"vessel":"Aurora"}`).id
  in_parallel(stack_count, i => {
    boxes = List.filled_by(boxes_per_stack, tier => number_of(tier * stack_count + i))
    stack = json.object().put("limit_kg", 500_000).put("boxes", boxes).finish()
    request = web.Request { method: "PUT", body: :json(stack) }
    _ = boss.request("/plans/{id}/stacks/{stack_name(i)}", request)
  })

  id
}

fn expect_all_records(boss: web.Client) {
  var count = 0, from = ""
  loop {
    page = boss.get_json<Shipments>("/shipments?limit=200&from={from}")
    for record in page.shipments {
      expected = Shipment { number: number_of(count), stack: stack_name(count % stack_count) }
      if record != expected { panic("a record is wrong") }
      count += 1
    }

    from = page.next else break
  }

  if count != box_count { panic("a record is missing") }
}

fn main() {
  var server = built.start()
  boss = web.Client { ..built.admin(), timeout: 5m }
  bridge = web.Client { ..built.weighbridge(boss), timeout: 5m }
  shippers = List.filled_by(box_count / bookings_per_shipper, i => built.sign_up("shipper{i}"))
  _ = boss.post("/boxes", :json(`{"number":"STAYS","declared_kg":10000}`))
  in_parallel(box_count, i => {
    booking = json.object().put("number", number_of(i)).put("declared_kg", 10_000)
    _ = shippers[i / bookings_per_shipper].post("/boxes", :json(booking.finish()))
    weigh(bridge, number_of(i))
  })

  (id, draft) = (fill(boss), fill(boss))
  for plan in [id, draft] { _ = boss.post("/plans/{plan}/accept", :empty) }
  _ = tasks.all(
    () => boss.post("/plans/{id}/sail", :empty),
    () => {
      while boss.get_json<Plan>("/plans/{id}").sailed_at is none { weigh(bridge, "STAYS") }
    },
  )

  server = built.kill_and_restart(server)
  expect_all_records(boss)
  if boss.get_json<Boxes>("/boxes").boxes != [Box { number: "STAYS" }] { panic("a box is left") }
  if boss.get_json<Plan>("/plans/{draft}").is_accepted
      or not boss.get_json<Boxes>("/plans/{draft}/stacks/{stack_name(0)}").boxes.is_empty() {
    panic("the other plan still has the boxes")
  }

  built.stop(server)
}
