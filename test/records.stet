// Filters 100,000 records on the built server, after a restart.
import json { Json }
import web
import ./api
import ./built
import ./cargo { Cargo }

const sailing_count = 25

// Every sailing has the same numbers.
const load = Cargo { stack_count: 400, boxes_per_stack: 10 }

data Shipment { number: Text, vessel: Text }
data Shipments is Json { shipments: List<Shipment>, next: Text? }

// The first sailing and the last share a name, so all the others lie between its records.
fn vessel_of(sailing: Int) -> Text { "Aurora{sailing % (sailing_count - 1)}" }

// Returns the plan's id.
fn sail(boss: web.Client, ann: web.Client, bridge: web.Client, vessel: Str) -> Text {
  load.book(ann, bridge)
  id = load.stow(boss, vessel)
  api.accept(boss, id)
  api.sail(boss, id)
  id
}

// The records of these boxes on these sailings, the latest sailing first.
fn records(sailings: [Int], first_box: Int = 0, count: Int = load.box_count()) -> List<Shipment> {
  sailings.reversed().flat_map(sailing => List.filled_by(count, i => {
    Shipment { number: load.number(first_box + i), vessel: vessel_of(sailing) }
  }))
}

fn expect_found(
  client: web.Client,
  expected: [Shipment],
  vessel: Str = "",
  plan_id: Str = "",
  stack: Str = "",
) {
  var found = List<Shipment>(), from = "", slowest = 0s
  loop {
    began = Clock.monotonic()
    page = client.get_json<Shipments>(
      "/shipments?vessel={vessel}&plan_id={plan_id}&stack={stack}&limit=150&from={from}"
    )

    slowest = max(slowest, Clock.monotonic() - began)
    found.extend(page.shipments)
    from = page.next else break
    if page.shipments.size != 150 { panic("a page isn't full") }
  }

  Console.print("vessel={vessel} plan_id={plan_id} stack={stack}: the slowest page took {slowest}")
  if found != expected { panic("the records are wrong") }
  if slowest >= 1s { panic("a page is too slow") }
}

fn main() {
  var server = built.start()
  (boss, ann) = (built.admin(), built.sign_up("ann"))
  bridge = built.weighbridge(boss)
  sailings = List.filled_by(sailing_count, sailing => sailing)
  ids = sailings.map(sailing => sail(boss, ann, bridge, vessel_of(sailing)))

  server = built.kill_and_restart(server)
  far_apart = records([0, sailing_count - 1])
  expect_found(ann, far_apart, vessel: vessel_of(0))
  expect_found(ann, [], vessel: "Borealis")
  expect_found(boss, far_apart, vessel: vessel_of(0))
  expect_found(boss, [], vessel: "Borealis")
  expect_found(boss, records([0]), plan_id: ids[0])
  expect_found(boss, records([0], 70, load.boxes_per_stack), plan_id: ids[0], stack: "7")
  expect_found(boss, records(sailings, 70, load.boxes_per_stack), stack: "7")
  expect_found(boss, [], stack: "none")
  built.stop(server)
}
