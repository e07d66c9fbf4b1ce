// Filters 100,000 records on the built server, after a restart.
import json { Json }
import web
import ./built { in_parallel }

const sailing_count = 25
const stack_count = 400
const boxes_per_stack = 10
const box_count = stack_count * boxes_per_stack

data Plan is Json { id: Text }
data Shipment { number: Text, vessel: Text }
data Shipments is Json { shipments: List<Shipment>, next: Text? }

// Every sailing has the same numbers.
fn number_of(i: Int) -> Text { "MSCU{i.zero_pad(7)}" }

// The first sailing and the last share a name, so all the others lie between its records.
fn vessel_of(sailing: Int) -> Text { "Aurora{sailing % (sailing_count - 1)}" }

// Returns the plan's id.
fn sail(boss: web.Client, ann: web.Client, bridge: web.Client, vessel: Str) -> Text {
  in_parallel(box_count, i => {
    box = json.object().put("number", number_of(i))
    _ = ann.post("/boxes", :json(box.put("declared_kg", 10_000).finish()))
    _ = bridge.post("/weighings", :json(box.put("verified_kg", 10_000).finish()))
  })

  id = boss.post_json<Plan>("/plans", json.object().put("vessel", vessel).finish()).id
  in_parallel(stack_count, i => {
    boxes = List.filled_by(boxes_per_stack, tier => number_of(i * boxes_per_stack + tier))
    stack = json.object().put("limit_kg", 100_000).put("boxes", boxes).finish()
    _ = boss.request("/plans/{id}/stacks/{i}", web.Request { method: "PUT", body: :json(stack) })
  })

  _ = boss.post("/plans/{id}/accept", :empty)
  _ = boss.post("/plans/{id}/sail", :empty)
  id
}

// The records of these boxes on these sailings, the latest sailing first.
fn records(sailings: [Int], first_box: Int = 0, count: Int = box_count) -> List<Shipment> {
  sailings.reversed().flat_map(sailing => List.filled_by(count, i => {
    Shipment { number: number_of(first_box + i), vessel: vessel_of(sailing) }
  }))
}

fn expect_found(
  client: web.Client,
  expected: [Shipment],
  vessel: Str = "",
  plan_id: Str = "",
  stack: Str = "",
) {
  var found = List<Shipment>(), from = "", slowest = 0s
  loop {
    began = Clock.monotonic()
    page = client.get_json<Shipments>(
      "/shipments?vessel={vessel}&plan_id={plan_id}&stack={stack}&limit=150&from={from}"
    )

    slowest = max(slowest, Clock.monotonic() - began)
    found.extend(page.shipments)
    from = page.next else break
    if page.shipments.size != 150 { panic("a page isn't full") }
  }

  Console.print("vessel={vessel} plan_id={plan_id} stack={stack}: the slowest page took {slowest}")
  if found != expected { panic("the records are wrong") }
  if slowest >= 1s { panic("a page is too slow") }
}

fn main() {
  var server = built.start()
  (boss, ann) = (built.admin(), built.sign_up("ann"))
  bridge = built.weighbridge(boss)
  sailings = List.filled_by(sailing_count, sailing => sailing)
  ids = sailings.map(sailing => sail(boss, ann, bridge, vessel_of(sailing)))

  server = built.kill_and_restart(server)
  far_apart = records([0, sailing_count - 1])
  expect_found(ann, far_apart, vessel: vessel_of(0))
  expect_found(ann, [], vessel: "Borealis")
  expect_found(boss, far_apart, vessel: vessel_of(0))
  expect_found(boss, [], vessel: "Borealis")
  expect_found(boss, records([0]), plan_id: ids[0])
  expect_found(boss, records([0], 70, boxes_per_stack), plan_id: ids[0], stack: "7")
  expect_found(boss, records(sailings, 70, boxes_per_stack), stack: "7")
  expect_found(boss, [], stack: "none")
  built.stop(server)
}
