// Strangers book boxes until the built server's memory is full. The weighbridges and the planners
// have to be able to go on working, and the admin has to be able to bar a stranger.
import exec
import json { Json }
import tasks
import web
import ./built { in_parallel }

// This is about the least at which the library keeps memory aside for logins.
const memory_limit = "120M"

const stranger_count = 20
const bookings_per_shipper = 50_000

// The library rations the idempotency keys of a caller who has 1,000, so the weighbridge passes
// that number before the flood, as it would in a busy day.
const earlier_weighings = 1_100

// A few writes may fit in what's left over, so each kind is made this many times.
const rounds = 200

data FailingStack { mass_kg: Int }
data Plan is Json { id: Text, is_accepted: Bool, failing: List<FailingStack> }

pub fn write(client: web.Client, method: Str, path: Url, body: Str, key: Str) -> web.Response {
  client.request(path, web.Request {
    method,
    headers: [("idempotency-key", key)],
    body: :bytes("application/json", body),
  })
}

pub fn booking(number: Str) -> Text {
  json.object().put("number", number).put("declared_kg", 10_000).finish()
}

pub fn weigh(bridge: web.Client, number: Str, kg: Int, key: Str) {
  weighing = json.object().put("number", number).put("verified_kg", kg).finish()
  _ = write(bridge, "POST", "/weighings", weighing, key)
}

// Books boxes until they've gone on being refused for lack of room.
pub fn book_until_full(stranger: web.Client, prefix: Str, sends_keys: Bool) {
  var refusals = 0
  for i in 0..bookings_per_shipper {
    key = "{i}"
    headers: List<(Str, Str)> = if sends_keys { [("idempotency-key", key)] } else { [] }
    request = web.Request { method: "POST", headers, body: :json(booking("{prefix}{i}")) }
    match stranger.send("/boxes", request).status() {
      some(201) => continue
      some(507) => refusals += 1
      else => panic("a booking failed for another reason")
    }

    if refusals == 20 { return }
    _ = tasks.sleep(100ms)
  }

  panic("the memory never filled")
}

// An idempotency key fills memory faster than a booking, but it's refused a little sooner.
pub fn flood(strangers: [web.Client]) {
  _ = tasks.map_index(strangers.size, at => {
    book_until_full(strangers[at], "K{at}X", sends_keys: true)
    book_until_full(strangers[at], "N{at}X", sends_keys: false)
  })
}

// Stows a box in a new plan, and finds it too heavy. Returns the plan's id.
fn overload(pat: web.Client, bridge: web.Client, number: Str) -> Text {
  made = write(pat, "POST", "/plans", `{"vessel":"Aurora"}`, "make-{number}")
  id = json.decode<Plan>(made.body).id
  stack = json.object().put("limit_kg", 10_000).put("boxes", [number]).finish()
  _ = write(pat, "PUT", "/plans/{id}/stacks/01", stack, "stow-{number}")
  _ = write(pat, "POST", "/plans/{id}/accept", `{}`, "accept-{number}")
  weigh(bridge, number, 12_000, "heavy-{number}")
  id
}

// Fills a plan with 30,000 boxes, and returns its id.
fn large_plan(pat: web.Client) -> Text {
  id = pat.post_json<Plan>("/plans", `{"vessel":"Borealis"}`).id
  in_parallel(600, i => {
    boxes = List.filled_by(50, tier => "L{(i * 50 + tier).zero_pad(19)}")
    for number in boxes { _ = pat.post("/boxes", :json(booking(number))) }
    stack = json.object().put("limit_kg", 500_000).put("boxes", boxes).finish()
    _ = pat.request("/plans/{id}/stacks/{i}", web.Request { method: "PUT", body: :json(stack) })
  })

  id
}

// The large plan's boxes are all held, which takes no memory to find out. A small plan can sail.
fn expect_sailing_to_work(pat: web.Client, large: Str, number: Str) {
  if pat.send("/plans/{large}/sail", web.Request { method: "POST" }).status() != some(409) {
    panic("the held boxes weren't found")
  }

  id = pat.post_json<Plan>("/plans", `{"vessel":"Corona"}`).id
  stack = json.object().put("limit_kg", 10_000).put("boxes", [number]).finish()
  _ = write(pat, "PUT", "/plans/{id}/stacks/01", stack, "load")
  for verb in ["accept", "sail"] { _ = write(pat, "POST", "/plans/{id}/{verb}", `{}`, verb) }
}

// Eve's numbers are as long as they can be.
fn eves_box(i: Int) -> Text { "E{i.zero_pad(19)}" }

fn bar_eve(boss: web.Client) -> built.Bar {
  reply = write(boss, "POST", "/barred", `{"address":"eve@example.com"}`, "bar-eve")
  json.decode<built.Bar>(reply.body)
}

// Eve has a full quota, which is far more than one change can remove from a full server.
fn expect_bar_to_work(pat: web.Client, bridge: web.Client) {
  weigh(bridge, eves_box(0), 10_000, "eve")
  id = pat.post_json<Plan>("/plans", `{"vessel":"Aurora"}`).id
  stack = json.object().put("limit_kg", 10_000).put("boxes", [eves_box(25_000)]).finish()
  _ = write(pat, "PUT", "/plans/{id}/stacks/01", stack, "eve")

  boss = built.admin()
  bar = bar_eve(boss)
  if (bar.removed, bar.kept) != (bookings_per_shipper - 2, 2) { panic("the counts are wrong") }
  for kept in [0, 25_000] { _ = pat.get("/boxes/{eves_box(kept)}") }
  if bar_eve(boss) != bar { panic("a repeat gets another reply") }

  _ = boss.request("/barred/{bar.id}", web.Request { method: "DELETE" })
  _ = built.log_in("eve")
}

fn main() {
  server = built.start([exec.EnvVar { name: "STET_MEMORY", value: memory_limit }])
  boss = built.admin()
  (pat, bridge, ann) = (built.planner(boss), built.weighbridge(boss), built.sign_up("ann"))
  in_parallel(earlier_weighings, i => {
    _ = ann.post("/boxes", :json(booking("BOX{i}")))
    weigh(bridge, "BOX{i}", 10_000, "first-BOX{i}")
  })

  large = large_plan(pat)
  eve = built.sign_up("eve")
  in_parallel(bookings_per_shipper, i => _ = eve.post("/boxes", :json(booking(eves_box(i)))))
  flood(List.filled_by(stranger_count, i => built.sign_up("stranger{i}")))

  _ = built.log_in("pat")
  for i in 0..rounds {
    id = overload(pat, bridge, "BOX{i}")

    // A late retry of a weighing from before the flood is still known for what it is.
    weigh(bridge, "BOX{i}", 10_000, "first-BOX{i}")

    plan = pat.get_json<Plan>("/plans/{id}")
    if plan.is_accepted or plan.failing != [FailingStack { mass_kg: 12_000 }] {
      panic("an overload is lost")
    }
  }

  _ = pat.post("/plans/{large}/accept", :empty)
  expect_sailing_to_work(pat, large, "BOX{rounds}")
  expect_bar_to_work(pat, bridge)
  built.stop(server)
}
