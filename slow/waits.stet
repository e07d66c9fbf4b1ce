// Writes to the built server while the largest plan sails. It takes several minutes, so run it by
// hand, as README.md says.
import tasks
import /test/api
import /test/built
import /test/cargo { most_stacks }
import /test/harbor { Harbor, run_case }
import /test/waits
import /test/wire

fn expect_login_and_sailing(harbor: Harbor) {
  run_case("a login just before the sailing", _ => {
    login = wire.send(none, "POST /login", built.login_of("ann"))
    _ = tasks.sleep(5ms)
    sailing = harbor.sail(harbor.p)
    sailing.expect_status(200)
    sailing.expect_slower_than(15s)
    login.expect_status(200)
  })
}

fn expect_slow_body_and_sailing(harbor: Harbor) {
  body = api.weighing("X0", 20_100)
  run_case("a weighing whose body comes just after the sailing", _ => {
    slow = wire.begin(harbor.key, "POST /weighings", body.size)
    _ = tasks.sleep(5ms)
    sailing = harbor.sail(harbor.p)
    _ = tasks.sleep(100ms)
    slow.finish(body)
    sailing.expect_status(200)
    sailing.expect_slower_than(15s)
    slow.expect_status(201)
  })

  run_case("a weighing whose body never comes", _ => {
    _stalled = wire.begin(harbor.key, "POST /weighings", body.size)
    _ = tasks.sleep(5ms)
    harbor.sail(harbor.p).expect_status(200)
    harbor.weigh(20_100).expect_status(201)
  })
}

// The server writes too, to record that it has sent a mail.
fn expect_mail_and_sailing(harbor: Harbor) {
  run_case("codes that are being mailed as the sailing begins", _ => {
    members = List.filled_by(200, i => built.sign_up("member{i}"))
    _ = tasks.map(members, member => member.post("/address/code", :empty))
    sailing = harbor.sail(harbor.p)
    sailing.expect_status(200)
    sailing.expect_slower_than(15s)
  })
}

data Write { token: Text?, route: Text, body: Text = "\{}", status: Int }

// None of these depends on another.
fn every_kind_of_write(harbor: Harbor) -> List<Write> {
  (boss, key) = (harbor.session, harbor.key)
  (ann, leaver) = (built.session_from("/login", "ann"), built.session_from("/join", "leaver"))
  stack = `{"limit_kg":1,"boxes":[]}`
  [
    Write { token: none, route: "POST /join", body: built.login_of("bo"), status: 200 },
    Write { token: none, route: "POST /login", body: built.login_of("boss"), status: 200 },
    Write { token: none, route: "POST /forgot", body: `{"name":"ann@example.com"}`, status: 202 },
    Write { token: leaver, route: "POST /logout", status: 204 },
    Write { token: ann, route: "POST /address/code", status: 202 },
    Write { token: ann, route: "POST /boxes", body: `{"number":"A","declared_kg":1}`, status: 201 },
    Write { token: key, route: "POST /weighings", body: api.weighing("X0", 20_100), status: 201 },
    Write { token: boss, route: "POST /plans", body: `{"vessel":"Corona"}`, status: 201 },
    Write { token: boss, route: "POST /plans/{harbor.q}/accept", status: 200 },
    Write { token: boss, route: "PUT /plans/{harbor.q}/stacks/02", body: stack, status: 200 },
    Write { token: boss, route: "POST /keys", body: built.new_key, status: 201 },
    Write {
      token: boss,
      route: "POST /barred",
      body: `{"address":"shipper0@example.com"}`,
      status: 200,
    },
  ]
}

// Each write is begun before the sailing, and all its body has come by `lead` before that, which
// may be negative.
fn expect_all_writes_and_sailing(harbor: Harbor, lead: Duration) {
  run_case("every kind of write, with a lead of {lead}", _ => {
    writes = every_kind_of_write(harbor)
    begun = writes.map(write => wire.begin(write.token, write.route, write.body.size))
    (sailing, _) = tasks.all(
      () => {
        _ = tasks.sleep(200ms)
        harbor.sail(harbor.p)
      },
      () => {
        _ = tasks.sleep(200ms - lead)
        for i, sent in begun { sent.finish(writes[i].body) }
      },
    )

    sailing.expect_status(200)
    sailing.expect_slower_than(15s)
    for i, sent in begun { sent.expect_status(writes[i].status) }
  })
}

fn expect_weighing_to_wait(harbor: Harbor) {
  run_case("a weighing that waits for over 30 s", _ => {
    sailing = harbor.sail(harbor.p)
    _ = tasks.sleep(1s)
    harbor.weigh(22_000).expect_status(201)
    sailing.expect_status(200)
    sailing.expect_slower_than(31s)
    waits.expect_overload(harbor, 22_000, 21_000)
  })
}

fn main() {
  harbor = Harbor.prepare(most_stacks)
  waits.expect_order_of_arrival(harbor)

  harbor.add_drafts(9)
  expect_login_and_sailing(harbor)
  expect_slow_body_and_sailing(harbor)
  expect_mail_and_sailing(harbor)
  for lead in [5ms, -20ms, -150ms] { expect_all_writes_and_sailing(harbor, lead) }

  harbor.add_drafts(12)
  expect_weighing_to_wait(harbor)
}
