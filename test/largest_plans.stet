// Runs the built server with the largest plans that the limits allow, on real sockets and files.
import json { Json }
import web
import ./api
import ./built { in_parallel }

const stack_count = 5_000
const boxes_per_stack = 50
const bookings_per_shipper = 50_000
const box_kg = 999_999

data FailingStack { mass_kg: Int }
data Plan is Json { id: Text, is_accepted: Bool, failing: List<FailingStack>, held_count: Int }
data Stack { mass_kg: Int }
data Stacks is Json { stacks: List<Stack> }
data Hold { stacks: List<Text> }
data Holds is Json { holds: List<Hold>, next: Text? }
data Refusal is Json { message: Text }

// A full plan's boxes, whose numbers begin with `prefix`.
data Cargo { prefix: Text, stacks_per_box: Int }

fn Cargo.box_count(self) -> Int { stack_count * boxes_per_stack / @stacks_per_box }

fn stack_name(i: Int) -> Text { i.zero_pad(40) }

// Makes a plan, fills each stack exactly to its limit, and returns the plan's id.
fn fill(boss: web.Client, cargo: Cargo) -> Text {
  box_count = cargo.box_count()
  shippers = List.filled_by(box_count.ceil_div(bookings_per_shipper), i => {
    built.sign_up("{cargo.prefix}{i}")
  })

  in_parallel(box_count, i => {
    booking = json.object().put("number", "{cargo.prefix}{i}").put("declared_kg", box_kg).finish()
    _ = shippers[i / bookings_per_shipper].post("/boxes", :json(booking))
  })

  id = boss.post_json<Plan>("/plans", `{"vessel":"Aurora"}`).id
  in_parallel(stack_count, i => {
    boxes = List.filled_by(boxes_per_stack, tier => {
      "{cargo.prefix}{(i * boxes_per_stack + tier) % box_count}"
    })

    stack = json.object().put("limit_kg", boxes_per_stack * box_kg).put("boxes", boxes).finish()
    _ = boss.request("/plans/{id}/stacks/{stack_name(i)}", web.Request {
      method: "PUT",
      body: :json(stack),
    })
  })

  id
}

// Finds one box of each stack a kilogram too heavy.
fn overload(bridge: web.Client, cargo: Cargo) {
  in_parallel(cargo.box_count() / boxes_per_stack, i => {
    number = "{cargo.prefix}{i * boxes_per_stack}"
    weighing = json.object().put("number", number).put("verified_kg", box_kg + 1)
    _ = bridge.post("/weighings", :json(weighing.finish()))
  })
}

fn expect_stowed_twice(boss: web.Client, id: Str, cargo: Cargo) {
  reply = boss.send("/plans/{id}/accept", web.Request { method: "POST" })
  :response(refused) = reply else panic("there's no reply")
  step = stack_count / cargo.stacks_per_box
  names = List.filled_by(cargo.stacks_per_box, i => stack_name(i * step)).join(", ")
  expected = "box {cargo.prefix}0 is in more than one stack: {names}"
  if refused.status != 409 or json.decode<Refusal>(refused.body).message != expected {
    panic("the refusal doesn't name the box and all its stacks")
  }
}

// None of the boxes has been weighed.
fn expect_all_held(boss: web.Client, id: Str, cargo: Cargo) {
  if boss.get_json<Plan>("/plans/{id}").held_count != cargo.box_count() {
    panic("the count is wrong")
  }

  // A page of holds that are in many stacks ends before its limit, as one of large stacks does.
  var count = 0, from = ""
  loop {
    page = boss.get_json<Holds>("/plans/{id}/holds?limit=200&from={from}")
    count += page.holds.count(hold => hold.stacks.size == cargo.stacks_per_box)
    from = page.next else break
  }

  if count != cargo.box_count() { panic("the holds are wrong") }
}

fn main() {
  var server = built.start()
  boss = built.admin()
  bridge = built.weighbridge(boss)

  // The first plan has the most boxes, and the second has each in the most stacks.
  single = Cargo { prefix: "ONE", stacks_per_box: 1 }
  repeated = Cargo { prefix: "BOX", stacks_per_box: 100 }
  (sound, unsound) = (fill(boss, single), fill(boss, repeated))
  if not boss.post_json<Plan>("/plans/{sound}/accept", `{}`).is_accepted {
    panic("it's not accepted")
  }

  expect_stowed_twice(boss, unsound, repeated)
  for (id, cargo) in [(sound, single), (unsound, repeated)] { expect_all_held(boss, id, cargo) }
  for cargo in [single, repeated] { overload(bridge, cargo) }

  // The weighings are really on the disk.
  server = built.kill_and_restart(server)
  for id in [sound, unsound] {
    plan = boss.get_json<Plan>("/plans/{id}")
    overloaded = plan.failing.count(stack => stack.mass_kg == boxes_per_stack * box_kg + 1)
    if plan.is_accepted or overloaded != stack_count { panic("an overload is lost") }
    if boss.get_json<Stacks>("/plans/{id}/stacks?limit=200").stacks.is_empty() {
      panic("no stacks")
    }

    _ = boss.request("/plans/{id}", web.Request { method: "DELETE" })
  }

  // This shipper has a full quota, of which one box in each stack was weighed.
  bar = boss.post_json<api.Bar>("/barred", `{"address":"ONE0@example.com"}`)
  if (bar.removed, bar.kept) != (49_000, 1_000) { panic("the bar removed the wrong bookings") }

  _ = boss.request("/boxes/BOX0", web.Request { method: "DELETE" })
  built.stop(server)
}
