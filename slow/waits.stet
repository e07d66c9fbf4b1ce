// Writes to the built server while the largest plan sails. It takes several minutes, so run it by
// hand, as README.md says.
import tasks
import /test/built
import /test/harbor { Harbor, run_case, weighing }

fn expect_login_and_sailing(quay: Harbor, over: Duration) {
  run_case("a login just before a sailing of over {over}", _ => {
    login = harbor.send(none, "POST /login", built.login_of("ann"))
    _ = tasks.sleep(5ms)
    sailing = quay.sail(quay.p)
    sailing.expect_status(200)
    sailing.expect_slower_than(over)
    login.expect_status(200)
  })
}

fn expect_slow_body_and_sailing(quay: Harbor) {
  body = weighing(20_100)
  run_case("a weighing whose body comes just after the sailing", _ => {
    slow = harbor.begin(quay.key, "POST /weighings", body.size)
    _ = tasks.sleep(5ms)
    sailing = quay.sail(quay.p)
    _ = tasks.sleep(100ms)
    slow.finish(body)
    sailing.expect_status(200)
    sailing.expect_slower_than(15s)
    slow.expect_status(201)
  })

  run_case("a weighing whose body never comes", _ => {
    _stalled = harbor.begin(quay.key, "POST /weighings", body.size)
    _ = tasks.sleep(5ms)
    quay.sail(quay.p).expect_status(200)
    quay.weigh(20_100).expect_status(201)
  })
}

fn main() {
  quay = harbor.prepare(250_000)
  quay.add_drafts(6)
  expect_login_and_sailing(quay, over: 15s)
  expect_slow_body_and_sailing(quay)
}
