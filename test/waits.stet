// Sends changes to the built server while a plan of 25,000 boxes sails or is deleted.
// slow/waits.stet does the same with the largest plan.
import exec
import json { Json }
import tasks
import ./api { FailingStack }
import ./harbor { Harbor, run_case, Sent }

data Weighing { verified_kg: Int }
data Box is Json { status: Text, weighing: Weighing }
data Shipments is Json { shipments: List<Box> }

fn pause() { _ = tasks.sleep(200ms) }

fn under_way(take sent: Sent) -> Sent {
  _ = tasks.sleep(100ms)
  sent
}

pub fn expect_overload(quay: Harbor, mass_kg: Int, limit_kg: Int) {
  q = quay.plan(quay.q)
  if q.is_accepted or q.failing != [FailingStack { name: "01", mass_kg, limit_kg }] {
    panic("the overload is lost")
  }
}

// While the server is stopped, the requests wait unread, as they do on a core that's busy.
fn expect_weighing_to_stop_sailing(quay: Harbor, is_read_late: Bool) {
  run_case("a weighing and then a sailing, read late: {is_read_late}", server => {
    long = under_way(quay.sail(quay.p))
    if is_read_late { _ = Exec.signal(server, :stop, false) }
    weighed = quay.weigh(22_000)
    pause()
    sailings = List.filled_by(8, _ => quay.sail(quay.q))
    if is_read_late { _ = Exec.signal(server, :cont, false) }
    long.expect_status(200)
    weighed.expect_status(201)
    for sailing in sailings { sailing.expect_status(409, "not_accepted") }
    expect_overload(quay, 22_000, 21_000)
  })
}

fn expect_sailing_to_stop_weighing(quay: Harbor) {
  run_case("a sailing and then a weighing", _ => {
    long = under_way(quay.sail(quay.p))
    sailing = quay.sail(quay.q)
    pause()
    quay.weigh(22_000).expect_status(404)
    for sent in [take long, take sailing] { sent.expect_status(200) }
    records = quay.boss().get_json<Shipments>("/shipments?number=X0").shipments
    if records.map(record => record.weighing.verified_kg) != [20_000] {
      panic("the record is wrong")
    }
  })
}

fn expect_last_weighing_to_stand(quay: Harbor, route: Str, status: Int, time: Moment?) {
  run_case("two weighings behind {route}, timed: {time is not none}", _ => {
    long = under_way(harbor.send(quay.session, route))
    first = quay.weigh(20_100, time)
    pause()
    second = quay.weigh(22_000, time)
    long.expect_status(status)
    for sent in [take first, take second] { sent.expect_status(201) }
    box = quay.boss().get_json<Box>("/boxes/X0")
    if box.status != "out_of_tolerance" or quay.plan(quay.q).held_count != 1 {
      panic("the box isn't held")
    }

    expect_overload(quay, 22_000, 21_000)
  })
}

fn save_stack(quay: Harbor, limit_kg: Int) -> Sent {
  harbor.send(quay.session, "PUT /plans/{quay.q}/stacks/01", api.stack(limit_kg, ["X0"]))
}

fn expect_last_stack_to_stand(quay: Harbor) {
  run_case("two saves of a stack", _ => {
    long = under_way(quay.sail(quay.p))
    first = save_stack(quay, 25_000)
    pause()
    second = save_stack(quay, 19_000)
    for sent in [take long, take first, take second] { sent.expect_status(200) }
    expect_overload(quay, 20_000, 19_000)
  })
}

pub fn expect_order_of_arrival(quay: Harbor) {
  for is_read_late in [false, true] { expect_weighing_to_stop_sailing(quay, is_read_late) }
  expect_sailing_to_stop_weighing(quay)
  expect_last_weighing_to_stand(quay, "POST /plans/{quay.p}/sail", 200, none)
  expect_last_weighing_to_stand(quay, "POST /plans/{quay.p}/sail", 200, Clock.now())
  expect_last_weighing_to_stand(quay, "DELETE /plans/{quay.p}", 204, none)
  expect_last_stack_to_stand(quay)
}

fn main() { expect_order_of_arrival(harbor.prepare(stack_count: 500)) }
