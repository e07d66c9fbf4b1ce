// Writes to the built server while the largest plan sails. It takes several minutes, so run it by
// hand, as README.md says.
import tasks
import /test/api
import /test/built
import /test/cargo { most_stacks }
import /test/harbor { Harbor, run_case }
import /test/waits

fn expect_login_and_sailing(quay: Harbor) {
  run_case("a login just before the sailing", _ => {
    login = harbor.send(none, "POST /login", built.login_of("ann"))
    _ = tasks.sleep(5ms)
    sailing = quay.sail(quay.p)
    sailing.expect_status(200)
    sailing.expect_slower_than(15s)
    login.expect_status(200)
  })
}

fn expect_slow_body_and_sailing(quay: Harbor) {
  body = api.weighing("X0", 20_100)
  run_case("a weighing whose body comes just after the sailing", _ => {
    slow = harbor.begin(quay.key, "POST /weighings", body.size)
    _ = tasks.sleep(5ms)
    sailing = quay.sail(quay.p)
    _ = tasks.sleep(100ms)
    slow.finish(body)
    sailing.expect_status(200)
    sailing.expect_slower_than(15s)
    slow.expect_status(201)
  })

  run_case("a weighing whose body never comes", _ => {
    _stalled = harbor.begin(quay.key, "POST /weighings", body.size)
    _ = tasks.sleep(5ms)
    quay.sail(quay.p).expect_status(200)
    quay.weigh(20_100).expect_status(201)
  })
}

// The server writes too, to record that it has sent a mail.
fn expect_mail_and_sailing(quay: Harbor) {
  run_case("codes that are being mailed as the sailing begins", _ => {
    members = List.filled_by(200, i => built.sign_up("member{i}"))
    _ = tasks.map(members, member => member.post("/address/code", :empty))
    sailing = quay.sail(quay.p)
    sailing.expect_status(200)
    sailing.expect_slower_than(15s)
  })
}

data Write { token: Text?, route: Text, body: Text = "\{}", status: Int }

// None of these depends on another.
fn every_kind_of_write(quay: Harbor) -> List<Write> {
  (boss, key) = (quay.session, quay.key)
  (ann, leaver) = (built.session_from("/login", "ann"), built.session_from("/join", "leaver"))
  stack = `{"limit_kg":1,"boxes":[]}`
  [
    Write { token: none, route: "POST /join", body: built.login_of("bo"), status: 200 },
    Write { token: none, route: "POST /login", body: built.login_of("boss"), status: 200 },
    Write { token: none, route: "POST /forgot", body: `{"name":"ann@example.com"}`, status: 202 },
    Write { token: leaver, route: "POST /logout", status: 204 },
    Write { token: ann, route: "POST /address/code", status: 202 },
    Write { token: ann, route: "POST /boxes", body: `{"number":"A","declared_kg":1}`, status: 201 },
    Write { token: key, route: "POST /weighings", body: api.weighing("X0", 20_100), status: 201 },
    Write { token: boss, route: "POST /plans", body: `{"vessel":"Corona"}`, status: 201 },
    Write { token: boss, route: "POST /plans/{quay.q}/accept", status: 200 },
    Write { token: boss, route: "PUT /plans/{quay.q}/stacks/02", body: stack, status: 200 },
    Write { token: boss, route: "POST /keys", body: built.new_key, status: 201 },
    Write {
      token: boss,
      route: "POST /barred",
      body: `{"address":"shipper0@example.com"}`,
      status: 200,
    },
  ]
}

// Each write is begun before the sailing, and all its body has come by `lead` before that, which
// may be negative.
fn expect_all_writes_and_sailing(quay: Harbor, lead: Duration) {
  run_case("every kind of write, with a lead of {lead}", _ => {
    writes = every_kind_of_write(quay)
    begun = writes.map(write => harbor.begin(write.token, write.route, write.body.size))
    (sailing, _) = tasks.all(
      () => {
        _ = tasks.sleep(200ms)
        quay.sail(quay.p)
      },
      () => {
        _ = tasks.sleep(200ms - lead)
        for i, sent in begun { sent.finish(writes[i].body) }
      },
    )

    sailing.expect_status(200)
    sailing.expect_slower_than(15s)
    for i, sent in begun { sent.expect_status(writes[i].status) }
  })
}

fn expect_weighing_to_wait(quay: Harbor) {
  run_case("a weighing that waits for over 30 s", _ => {
    sailing = quay.sail(quay.p)
    _ = tasks.sleep(1s)
    quay.weigh(22_000).expect_status(201)
    sailing.expect_status(200)
    sailing.expect_slower_than(31s)
    waits.expect_overload(quay, 22_000, 21_000)
  })
}

fn main() {
  quay = harbor.prepare(most_stacks)
  waits.expect_order_of_arrival(quay)

  quay.add_drafts(9)
  expect_login_and_sailing(quay)
  expect_slow_body_and_sailing(quay)
  expect_mail_and_sailing(quay)
  for lead in [5ms, -20ms, -150ms] { expect_all_writes_and_sailing(quay, lead) }

  quay.add_drafts(12)
  expect_weighing_to_wait(quay)
}
