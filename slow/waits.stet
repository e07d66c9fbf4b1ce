// Writes to the built server while the largest plan sails. It takes several minutes, so run it by
// hand, as README.md says.
import json { Json }
import tasks
import /test/api
import /test/built
import /test/cargo { most_stacks }
import /test/harbor { Harbor, run_case }
import /test/waits
import /test/wire { Sent }

// The store may drop a change of over 10 s, and most writes give up waiting after 30 s.
const long_sailing = 15s
const longer_sailing = 31s

data Plan {}
data Plans is Json { plans: List<Plan> }

// Runs a case that returns how long P's sailing took, which has to be over `least` for it to test
// what it says. Until that's so, this adds drafts and runs it again.
fn run_long_case<E>(harbor: Harbor, title: Str, least: Duration, case: fn() -> Duration fails E) {
  loop {
    var took = 0s, plans_with_cargo = 0
    run_case(title, _ => {
      plans_with_cargo = harbor.boss().get_json<Plans>("/plans?limit=200").plans.size - 1  // not Q
      took = case()
    })

    if took > least { return }

    // This is only an estimate, so it aims a little past the mark.
    time_per_plan = took / plans_with_cargo
    more = (least + 2s - took).ms().ceil_div(time_per_plan.ms())
    Console.print("the sailing took only {took}, so this adds {more.with_noun("draft", "drafts")}")
    harbor.add_drafts(more)
  }
}

// Waits for the sailing to succeed, and returns how long it took.
fn time_to_sail(sailing: Sent) -> Duration {
  sailing.expect_status(200)
  sailing.elapsed()
}

fn expect_login_and_sailing(harbor: Harbor) {
  run_long_case(harbor, "a login just before the sailing", long_sailing, () => {
    login = wire.send(none, "POST /login", built.login_of("ann"))
    _ = tasks.sleep(5ms)
    sailing = harbor.sail(harbor.p)
    took = time_to_sail(sailing)
    login.expect_status(200)
    took
  })
}

fn expect_slow_body_and_sailing(harbor: Harbor) {
  body = api.weighing("X0", 20_100)
  run_long_case(harbor, "a weighing whose body follows the sailing", long_sailing, () => {
    slow = wire.begin(harbor.key, "POST /weighings", body.size)
    _ = tasks.sleep(5ms)
    sailing = harbor.sail(harbor.p)
    _ = tasks.sleep(100ms)
    slow.finish(body)
    took = time_to_sail(sailing)
    slow.expect_status(201)
    took
  })

  run_case("a weighing whose body never comes", _ => {
    _stalled = wire.begin(harbor.key, "POST /weighings", body.size)
    _ = tasks.sleep(5ms)
    harbor.sail(harbor.p).expect_status(200)
    harbor.weigh(20_100).expect_status(201)
  })
}

// The server writes too, to record that it has sent a mail.
fn expect_mail_and_sailing(harbor: Harbor) {
  run_long_case(harbor, "codes being mailed as the sailing begins", long_sailing, () => {
    members = List.filled_by(200, i => built.sign_up("member{i}"))
    _ = tasks.map(members, member => member.post("/address/code", :empty))
    time_to_sail(harbor.sail(harbor.p))
  })
}

data Write { token: Text?, route: Text, body: Text = "\{}", status: Int }

// None of these depends on another.
fn every_kind_of_write(harbor: Harbor) -> List<Write> {
  (boss, key) = (harbor.session, harbor.key)
  (ann, leaver) = (built.session_from("/login", "ann"), built.session_from("/join", "leaver"))
  stack = `{"limit_kg":1,"boxes":[]}`
  [
    Write { token: none, route: "POST /join", body: built.login_of("bo"), status: 200 },
    Write { token: none, route: "POST /login", body: built.login_of("boss"), status: 200 },
    Write { token: none, route: "POST /forgot", body: `{"name":"ann@example.com"}`, status: 202 },
    Write { token: leaver, route: "POST /logout", status: 204 },
    Write { token: ann, route: "POST /address/code", status: 202 },
    Write { token: ann, route: "POST /boxes", body: `{"number":"A","declared_kg":1}`, status: 201 },
    Write { token: key, route: "POST /weighings", body: api.weighing("X0", 20_100), status: 201 },
    Write { token: boss, route: "POST /plans", body: `{"vessel":"Corona"}`, status: 201 },
    Write { token: boss, route: "POST /plans/{harbor.q}/accept", status: 200 },
    Write { token: boss, route: "PUT /plans/{harbor.q}/stacks/02", body: stack, status: 200 },
    Write { token: boss, route: "POST /keys", body: built.new_key, status: 201 },
    Write {
      token: boss,
      route: "POST /barred",
      body: `{"address":"shipper0@example.com"}`,
      status: 200,
    },
  ]
}

// Each write is begun before the sailing, and all its body has come by `lead` before that, which
// may be negative.
fn expect_all_writes_and_sailing(harbor: Harbor, lead: Duration) {
  run_long_case(harbor, "every kind of write, with a lead of {lead}", long_sailing, () => {
    writes = every_kind_of_write(harbor)
    begun = writes.map(write => wire.begin(write.token, write.route, write.body.size))
    (sailing, _) = tasks.all(
      () => {
        _ = tasks.sleep(200ms)
        harbor.sail(harbor.p)
      },
      () => {
        _ = tasks.sleep(200ms - lead)
        for i, sent in begun { sent.finish(writes[i].body) }
      },
    )

    took = time_to_sail(sailing)
    for i, sent in begun { sent.expect_status(writes[i].status) }
    took
  })
}

fn expect_weighing_to_wait(harbor: Harbor) {
  run_long_case(harbor, "a weighing that waits for over 30 s", longer_sailing, () => {
    sailing = harbor.sail(harbor.p)
    _ = tasks.sleep(1s)
    harbor.weigh(22_000).expect_status(201)
    took = time_to_sail(sailing)
    waits.expect_overload(harbor, 22_000, 21_000)
    took
  })
}

fn main() {
  harbor = Harbor.prepare(most_stacks)
  waits.expect_order_of_arrival(harbor)
  expect_login_and_sailing(harbor)
  expect_slow_body_and_sailing(harbor)
  expect_mail_and_sailing(harbor)
  for lead in [5ms, -20ms, -150ms] { expect_all_writes_and_sailing(harbor, lead) }
  expect_weighing_to_wait(harbor)
}
