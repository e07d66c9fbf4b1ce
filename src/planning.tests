import ./booking { Booking }
import ./stowage { Plan }

fn with_plan() -> State {
  var state = State {}
  state.bookings.insert("A", Booking { shipper_id: "ann", declared_kg: 1 })
  state.plans.insert("p", Plan { vessel: "Aurora" })
  state
}

test "a plan has at most 5,000 stacks, which can still be replaced" {
  var state = with_plan()
  for i in 0..5_000 { _ = put_stack(edit state, "p", "{i}", 1, []) }
  _ = put_stack(edit state, "p", "0", 2, [])
  expect put_stack(edit state, "p", "extra", 1, []) fails error.Error { status: 409, .. }
}

test "a box is in at most 100 stacks, which can still be replaced" {
  var state = with_plan()
  for i in 0..100 { _ = put_stack(edit state, "p", "{i}", 1, ["A"]) }
  _ = put_stack(edit state, "p", "0", 2, ["A"])
  expect put_stack(edit state, "p", "extra", 1, ["A"]) fails error.Error { status: 409, .. }
}
