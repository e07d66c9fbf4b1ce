// Strangers book boxes until the built server's memory is full. The weighbridges and the planners
// have to be able to go on working, and the admin has to be able to bar a stranger.
import exec
import web
import ./api { bookings_per_shipper, keyed }
import ./built { in_parallel }
import ./cargo { Cargo }
import ./crowd

// This is about the least at which the library keeps memory aside for logins.
const memory_limit = "120M"

// The library rations the idempotency keys of a caller who has 1,000, so the weighbridge passes
// that number before the flood, as it would in a busy day.
const earlier_weighings = 1_100

// A few writes may fit in what's left over, so each kind is made this many times.
const rounds = 200

// 30,000 boxes, whose numbers are as long as they can be.
const large_cargo = Cargo { stack_count: 600, prefix: "L", box_digits: 19 }

// Stows a box in a new plan, and finds it too heavy. Returns the plan's id.
fn overload(pat: web.Client, bridge: web.Client, number: Str) -> Text {
  id = api.new_plan(keyed(pat, "make-{number}"), "Aurora")
  api.put_stack(keyed(pat, "stow-{number}"), id, "01", 10_000, [number])
  api.accept(keyed(pat, "accept-{number}"), id)
  api.weigh(keyed(bridge, "heavy-{number}"), number, 12_000)
  id
}

// The large plan's boxes are all held, which takes no memory to find out. A small plan can sail.
fn expect_sailing_to_work(pat: web.Client, large: Str, number: Str) {
  if pat.send("/plans/{large}/sail", web.Request { method: "POST" }).status() != some(409) {
    panic("the held boxes weren't found")
  }

  id = api.new_plan(pat, "Corona")
  api.put_stack(keyed(pat, "load"), id, "01", 10_000, [number])
  api.accept(keyed(pat, "accept"), id)
  api.sail(keyed(pat, "sail"), id)
}

// Eve's numbers are as long as they can be.
fn eves_box(i: Int) -> Text { "E{i.zero_pad(19)}" }

fn bar_eve(boss: web.Client) -> api.Bar {
  keyed(boss, "bar-eve").post_json<api.Bar>("/barred", `{"address":"eve@example.com"}`)
}

// Eve has a full quota, which is far more than one change can remove from a full server.
fn expect_bar_to_work(pat: web.Client, bridge: web.Client) {
  api.weigh(keyed(bridge, "eve"), eves_box(0), 10_000)
  id = api.new_plan(pat, "Aurora")
  api.put_stack(keyed(pat, "eve"), id, "01", 10_000, [eves_box(25_000)])

  boss = built.admin()
  bar = bar_eve(boss)
  if (bar.removed, bar.kept) != (bookings_per_shipper - 2, 2) { panic("the counts are wrong") }
  for kept in [0, 25_000] { _ = pat.get("/boxes/{eves_box(kept)}") }
  if bar_eve(boss) != bar { panic("a repeat gets another reply") }

  _ = boss.request("/barred/{bar.id}", web.Request { method: "DELETE" })
  _ = built.log_in("eve")
}

fn main() {
  server = built.start([exec.EnvVar { name: "STET_MEMORY", value: memory_limit }])
  boss = built.admin()
  (pat, bridge, ann) = (built.planner(boss), built.weighbridge(boss), built.sign_up("ann"))
  in_parallel(earlier_weighings, i => {
    api.book(ann, "BOX{i}")
    api.weigh(keyed(bridge, "first-BOX{i}"), "BOX{i}", 10_000)
  })

  large_cargo.book(pat)
  large = large_cargo.stow(pat, "Borealis")
  eve = built.sign_up("eve")
  in_parallel(bookings_per_shipper, i => api.book(eve, eves_box(i)))
  crowd.flood(crowd.sign_up())

  _ = built.log_in("pat")
  for i in 0..rounds {
    id = overload(pat, bridge, "BOX{i}")

    // A late retry of a weighing from before the flood is still known for what it is.
    api.weigh(keyed(bridge, "first-BOX{i}"), "BOX{i}", 10_000)

    plan = api.get_plan(pat, id)
    if plan.is_accepted or plan.failing.map(stack => stack.mass_kg) != [12_000] {
      panic("an overload is lost")
    }
  }

  api.accept(pat, large)
  expect_sailing_to_work(pat, large, "BOX{rounds}")
  expect_bar_to_work(pat, bridge)
  built.stop(server)
}
