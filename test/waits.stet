// Sends changes to the built server while a plan of 25,000 boxes sails or is deleted.
// slow/waits.stet does the same with the largest plan.
import exec
import json { Json }
import tasks
import ./api { FailingStack }
import ./harbor { Harbor, run_case }
import ./wire { Sent }

data Weighing { verified_kg: Int }
data Box is Json { status: Text, weighing: Weighing }
data Shipments is Json { shipments: List<Box> }

fn pause() { _ = tasks.sleep(200ms) }

fn under_way(take sent: Sent) -> Sent {
  _ = tasks.sleep(100ms)
  sent
}

pub fn expect_overload(harbor: Harbor, mass_kg: Int, limit_kg: Int) {
  q = harbor.plan(harbor.q)
  if q.is_accepted or q.failing != [FailingStack { name: "01", mass_kg, limit_kg }] {
    panic("the overload is lost")
  }
}

// While the server is stopped, the requests wait unread, as they do on a core that's busy.
fn expect_weighing_to_stop_sailing(harbor: Harbor, is_read_late: Bool) {
  run_case("a weighing and then a sailing, read late: {is_read_late}", server => {
    long = under_way(harbor.sail(harbor.p))
    if is_read_late { _ = Exec.signal(server, :stop, false) }
    weighed = harbor.weigh(22_000)
    pause()
    sailings = List.filled_by(8, _ => harbor.sail(harbor.q))
    if is_read_late { _ = Exec.signal(server, :cont, false) }
    long.expect_status(200)
    weighed.expect_status(201)
    for sailing in sailings { sailing.expect_status(409, "not_accepted") }
    expect_overload(harbor, 22_000, 21_000)
  })
}

fn expect_sailing_to_stop_weighing(harbor: Harbor) {
  run_case("a sailing and then a weighing", _ => {
    long = under_way(harbor.sail(harbor.p))
    sailing = harbor.sail(harbor.q)
    pause()
    harbor.weigh(22_000).expect_status(404)
    for sent in [take long, take sailing] { sent.expect_status(200) }
    records = harbor.boss().get_json<Shipments>("/shipments?number=X0").shipments
    if records.map(record => record.weighing.verified_kg) != [20_000] {
      panic("the record is wrong")
    }
  })
}

fn expect_last_weighing_to_stand(harbor: Harbor, route: Str, status: Int, time: Moment?) {
  run_case("two weighings behind {route}, timed: {time is not none}", _ => {
    long = under_way(wire.send(harbor.session, route))
    first = harbor.weigh(20_100, time)
    pause()
    second = harbor.weigh(22_000, time)
    long.expect_status(status)
    for sent in [take first, take second] { sent.expect_status(201) }
    box = harbor.boss().get_json<Box>("/boxes/X0")
    if box.status != "out_of_tolerance" or harbor.plan(harbor.q).held_count != 1 {
      panic("the box isn't held")
    }

    expect_overload(harbor, 22_000, 21_000)
  })
}

fn save_stack(harbor: Harbor, limit_kg: Int) -> Sent {
  wire.send(harbor.session, "PUT /plans/{harbor.q}/stacks/01", api.stack(limit_kg, ["X0"]))
}

fn expect_last_stack_to_stand(harbor: Harbor) {
  run_case("two saves of a stack", _ => {
    long = under_way(harbor.sail(harbor.p))
    first = save_stack(harbor, 25_000)
    pause()
    second = save_stack(harbor, 19_000)
    for sent in [take long, take first, take second] { sent.expect_status(200) }
    expect_overload(harbor, 20_000, 19_000)
  })
}

pub fn expect_order_of_arrival(harbor: Harbor) {
  for is_read_late in [false, true] { expect_weighing_to_stop_sailing(harbor, is_read_late) }
  expect_sailing_to_stop_weighing(harbor)
  expect_last_weighing_to_stand(harbor, "POST /plans/{harbor.p}/sail", 200, none)
  expect_last_weighing_to_stand(harbor, "POST /plans/{harbor.p}/sail", 200, Clock.now())
  expect_last_weighing_to_stand(harbor, "DELETE /plans/{harbor.p}", 204, none)
  expect_last_stack_to_stand(harbor)
}

fn main() { expect_order_of_arrival(Harbor.prepare(stack_count: 500)) }
