// Strangers fill the built server's memory. A shipper has to be able to answer for their box all
// the same, and to reset their password.
import exec
import json
import tasks
import web
import ./api { keyed }
import ./built
import ./crowd

fn expect_answer_to_work(ann: web.Client) {
  built.confirm_address(ann)
  _ = ann.post("/boxes/C1/accept", :json(`{"verified_kg":12000}`))
}

fn expect_reset_to_work() {
  guest = built.client_with(none)
  _ = guest.post("/forgot", :json(`{"name":"nobody@example.com"}`))
  code = built.code_after(() => _ = guest.post("/forgot", :json(`{"name":"bo@example.com"}`)))
  reset = json.object().put("code", code).put("password", "another long one").finish()
  _ = guest.post("/reset", :json(reset))
  _ = guest.post("/login", :json(`{"name":"bo@example.com","password":"another long one"}`))
}

// The idempotency key of a canceling takes more memory than the booking did.
fn book_cancel_and_join(strangers: [web.Client]) {
  _ = tasks.map_index(strangers.size, at => {
    crowd.book_until_full(strangers[at], "K{at}X", sends_keys: false)
    for i in 1..2_000 {
      canceling = keyed(strangers[at], i.zero_pad(200))
      _ = canceling.request("/boxes/K{at}X{i}", web.Request { method: "DELETE" })
    }

    crowd.book_until_full(strangers[at], "N{at}X", sends_keys: false)
  })

  for i in 0..100 {
    join = web.Request { method: "POST", body: :json(built.login_of("latecomer{i}")) }
    if built.client_with(none).send("/join", join).status() == some(507) { return }
  }

  panic("strangers can go on joining")
}

fn expect_no_lockout<E>(memory_limit: Setting, fill: fn([web.Client]) fails E) {
  server = built.start([
    exec.EnvVar { name: "STET_MEMORY", value: memory_limit },
    exec.EnvVar { name: "DATA", value: "data{memory_limit}" },
  ])

  (ann, boss) = (built.sign_up("ann"), built.admin())
  bridge = built.weighbridge(boss)
  built.confirm_address(built.sign_up("bo"))
  api.book(ann, "C1")
  api.weigh(keyed(bridge, "first"), "C1", 12_000)

  fill(crowd.sign_up())
  expect_answer_to_work(ann)
  expect_reset_to_work()
  api.weigh(keyed(bridge, "second"), "K0X0", 10_000)
  for i in 0..1_000 { api.book(boss, "STAFF{i}") }
  built.stop(server)
}

fn main() {
  expect_no_lockout("120M", strangers => crowd.flood(strangers))
  expect_no_lockout("64M", strangers => book_cancel_and_join(strangers))
}
