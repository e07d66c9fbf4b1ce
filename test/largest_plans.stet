// Runs the built server with the largest plans that the limits allow, on real sockets and files.
import json { Json }
import web
import ./api
import ./built { in_parallel }
import ./cargo { Cargo, most_stacks }

data Stack { mass_kg: Int }
data Stacks is Json { stacks: List<Stack> }
data Hold { stacks: List<Text> }
data Holds is Json { holds: List<Hold>, next: Text? }
data Refusal is Json { message: Text }

// A full plan's boxes, each a kilogram under the largest mass, in stacks with the longest names.
fn full_cargo(prefix: Str, stacks_per_box: Int) -> Cargo {
  Cargo {
    stack_count: most_stacks,
    stacks_per_box,
    box_kg: 999_999,
    prefix,
    box_digits: 1,
    stack_digits: 40,
  }
}

// Returns the plan's id.
fn book_and_stow(boss: web.Client, cargo: Cargo) -> Text {
  cargo.book_by_new_shippers(cargo.prefix)
  cargo.stow(boss)
}

// Finds one box of each stack a kilogram too heavy.
fn overload(bridge: web.Client, cargo: Cargo) {
  in_parallel(cargo.box_count() / cargo.boxes_per_stack, i => {
    api.weigh(bridge, cargo.number(i * cargo.boxes_per_stack), cargo.box_kg + 1)
  })
}

fn expect_stowed_twice(boss: web.Client, id: Str, cargo: Cargo) {
  reply = boss.send("/plans/{id}/accept", web.Request { method: "POST" })
  :response(refused) = reply else panic("there's no reply")
  step = cargo.stack_count / cargo.stacks_per_box
  names = List.filled_by(cargo.stacks_per_box, i => cargo.stack_name(i * step)).join(", ")
  expected = "box {cargo.number(0)} is in more than one stack: {names}"
  if refused.status != 409 or json.decode<Refusal>(refused.body).message != expected {
    panic("the refusal doesn't name the box and all its stacks")
  }
}

// None of the boxes has been weighed.
fn expect_all_held(boss: web.Client, id: Str, cargo: Cargo) {
  if api.get_plan(boss, id).held_count != cargo.box_count() { panic("the count is wrong") }

  // A page of holds that are in many stacks ends before its limit, as one of large stacks does.
  var count = 0, from = ""
  loop {
    page = boss.get_json<Holds>("/plans/{id}/holds?limit=200&from={from}")
    count += page.holds.count(hold => hold.stacks.size == cargo.stacks_per_box)
    from = page.next else break
  }

  if count != cargo.box_count() { panic("the holds are wrong") }
}

fn main() {
  var server = built.start()
  boss = built.admin()
  bridge = built.weighbridge(boss)

  // The first plan has the most boxes, and the second has each in the most stacks.
  single = full_cargo("ONE", stacks_per_box: 1)
  repeated = full_cargo("BOX", stacks_per_box: 100)
  (sound, unsound) = (book_and_stow(boss, single), book_and_stow(boss, repeated))
  api.accept(boss, sound)
  expect_stowed_twice(boss, unsound, repeated)
  for (id, cargo) in [(sound, single), (unsound, repeated)] { expect_all_held(boss, id, cargo) }
  for cargo in [single, repeated] { overload(bridge, cargo) }

  // The weighings are really on the disk.
  server = built.kill_and_restart(server)
  for id in [sound, unsound] {
    plan = api.get_plan(boss, id)
    overloaded = plan.failing.count(stack => stack.mass_kg == single.limit_kg() + 1)
    if plan.is_accepted or overloaded != most_stacks { panic("an overload is lost") }
    if boss.get_json<Stacks>("/plans/{id}/stacks?limit=200").stacks.is_empty() {
      panic("no stacks")
    }

    _ = boss.request("/plans/{id}", web.Request { method: "DELETE" })
  }

  // This shipper has a full quota, of which one box in each stack was weighed.
  bar = boss.post_json<api.Bar>("/barred", `{"address":"ONE0@example.com"}`)
  if (bar.removed, bar.kept) != (49_000, 1_000) { panic("the bar removed the wrong bookings") }

  _ = boss.request("/boxes/BOX0", web.Request { method: "DELETE" })
  built.stop(server)
}
