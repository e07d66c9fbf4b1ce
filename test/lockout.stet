// Strangers fill the built server's memory. A shipper has to be able to answer for their box all
// the same, and to reset their password.
import exec
import json
import tasks
import web
import ./built
import ./flood { weigh }

const stranger_count = 20

fn expect_answer_to_work(ann: web.Client) {
  built.confirm_address(ann)
  _ = ann.post("/boxes/C1/accept", :json(`{"verified_kg":12000}`))
}

fn expect_reset_to_work() {
  guest = built.client_with(none)
  _ = guest.post("/forgot", :json(`{"name":"nobody@example.com"}`))
  code = built.code_after(() => _ = guest.post("/forgot", :json(`{"name":"bo@example.com"}`)))
  reset = json.object().put("code", code).put("password", "another long one").finish()
  _ = guest.post("/reset", :json(reset))
  _ = guest.post("/login", :json(`{"name":"bo@example.com","password":"another long one"}`))
}

// The idempotency key of a canceling takes more memory than the booking did.
fn book_cancel_and_join(strangers: [web.Client]) {
  _ = tasks.map_index(strangers.size, at => {
    flood.book_until_full(strangers[at], "K{at}X", sends_keys: false)
    for i in 1..2_000 {
      _ = flood.write(strangers[at], "DELETE", "/boxes/K{at}X{i}", "", i.zero_pad(200))
    }

    flood.book_until_full(strangers[at], "N{at}X", sends_keys: false)
  })

  for i in 0..100 {
    join = web.Request { method: "POST", body: :json(built.login_of("latecomer{i}")) }
    if built.client_with(none).send("/join", join).status() == some(507) { return }
  }

  panic("strangers can go on joining")
}

fn expect_no_lockout<E>(memory_limit: Setting, fill: fn([web.Client]) fails E) {
  server = built.start([
    exec.EnvVar { name: "STET_MEMORY", value: memory_limit },
    exec.EnvVar { name: "DATA", value: "data{memory_limit}" },
  ])

  (ann, boss) = (built.sign_up("ann"), built.admin())
  bridge = built.weighbridge(boss)
  built.confirm_address(built.sign_up("bo"))
  _ = ann.post("/boxes", :json(flood.booking("C1")))
  weigh(bridge, "C1", 12_000, "first")

  fill(List.filled_by(stranger_count, i => built.sign_up("stranger{i}")))
  expect_answer_to_work(ann)
  expect_reset_to_work()
  weigh(bridge, "K0X0", 10_000, "second")
  for i in 0..1_000 { _ = boss.post("/boxes", :json(flood.booking("STAFF{i}"))) }
  built.stop(server)
}

fn main() {
  expect_no_lockout("120M", strangers => flood.flood(strangers))
  expect_no_lockout("64M", strangers => book_cancel_and_join(strangers))
}
