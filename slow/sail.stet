// Sails the largest plan on the built server, while a weighbridge goes on working. It takes about
// two minutes, so run it by hand, as README.md says.
import json { Json }
import tasks
import web
import /test/api
import /test/built
import /test/cargo { Cargo, most_stacks }

// Its numbers and names are as long as they can be.
const largest = Cargo {
  stack_count: most_stacks,
  layout: :far_apart,
  prefix: "",
  box_digits: 20,
  stack_digits: 40,
}

data Box { number: Text }
data Boxes is Json { boxes: List<Box> }
data Shipment { number: Text, stack: Text }
data Shipments is Json { shipments: List<Shipment>, next: Text? }

fn expect_all_records(boss: web.Client) {
  var count = 0, from = ""
  loop {
    page = boss.get_json<Shipments>("/shipments?limit=200&from={from}")
    for record in page.shipments {
      (number, stack) = (largest.number(count), largest.stack_name(count % largest.stack_count))
      if record != (Shipment { number, stack }) { panic("a record is wrong") }
      count += 1
    }

    from = page.next else break
  }

  if count != largest.box_count() { panic("a record is missing") }
}

fn main() {
  var server = built.start()
  boss = web.Client { ..built.admin(), timeout: 5m }
  bridge = web.Client { ..built.weighbridge(boss), timeout: 5m }
  api.book(boss, "STAYS")
  largest.book_by_new_shippers("shipper", bridge)

  (id, draft) = (largest.stow(boss), largest.stow(boss))
  for plan in [id, draft] { api.accept(boss, plan) }
  _ = tasks.all(
    () => api.sail(boss, id),
    () => {
      while api.get_plan(boss, id).sailed_at is none { api.weigh(bridge, "STAYS", 10_000) }
    },
  )

  server = built.kill_and_restart(server)
  expect_all_records(boss)
  if boss.get_json<Boxes>("/boxes").boxes != [Box { number: "STAYS" }] { panic("a box is left") }

  first_stack = largest.stack_name(0)
  if api.get_plan(boss, draft).is_accepted
      or not boss.get_json<Boxes>("/plans/{draft}/stacks/{first_stack}").boxes.is_empty() {
    panic("the other plan still has the boxes")
  }

  built.stop(server)
}
