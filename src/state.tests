// These tests break each rule in `State.rules` on purpose. The routes never do, so nothing else
// would notice if a rule were weakened or removed.

import ./booking { Answer, Weighing }
import ./mass { Kg, Tolerance }
import ./planning
import ./stowage { LimitKg }

const anns_booking = Booking { shipper_id: "ann", declared_kg: 10_000 }

fn with_booking(booking: Booking) -> State {
  var state = State {}
  state.bookings.insert("A", booking)
  state
}

// Returns the rule that `user_id` breaks by making this edit, or "" if there's none. Pat is
// the only planner.
fn broken_rule(
  user_id: Str,
  before: State = with_booking(anns_booking),
  make_edit: fn(edit State),
) -> Text {
  var after = copy before
  var tx = saved_state.fake_tx(
    user_id,
    Moment.epoch(),
    role: if user_id == "pat" { role.planner } else { role.shipper },
  )
  make_edit(edit after)
  saved_state.run_rules(before, after, edit tx)
  if tx.broken_rule is some(failure) { "{failure.text()}" } else { "" }
}

test "a barred account changes nothing" {
  var tx = saved_state.fake_tx("", Moment.epoch())
  id = members.add_account(edit tx, "eve@example.com", members.no_password(), database).id
  is_barred = each(false, true)
  if is_barred {
    members.disable(edit tx, id, members.allowed_by_app(), database)
  }

  saved_state.act_as(edit tx, id)

  (empty, booked) = (State {}, with_booking(Booking { ..anns_booking, shipper_id: id }))
  (before, after) = each((empty, booked), (booked, empty))
  saved_state.run_rules(before, after, edit tx)
  expect tx.broken_rule.map(failure => "{failure.text()}")
    == if is_barred { some("a barred account changes nothing") } else { none }
}

test "a booking stays as its shipper declared it" {
  rule = "a booking stays as its shipper declared it"
  expect broken_rule("ann", state => state.bookings.insert("B", anns_booking)) == ""
  expect broken_rule("bo", state => state.bookings.insert("B", anns_booking)) == rule

  lighter = Booking { ..anns_booking, declared_kg: 9_000 }
  expect broken_rule("ann", state => state.bookings.put("A", lighter)) == rule

  taken = Booking { ..anns_booking, shipper_id: "bo" }
  expect broken_rule("bo", state => state.bookings.put("A", taken)) == rule
}

test "only a planner removes a booking that's weighed, or someone else's" {
  rule = "a booking stays as its shipper declared it"
  is_weighed = each(false, true)
  before = with_booking(if is_weighed { weighed(12_000) } else { anns_booking })
  expect broken_rule("pat", before, state => state.bookings.remove("A")) == ""
  expect broken_rule("bo", before, state => state.bookings.remove("A")) == rule
  expect broken_rule("ann", before, state => state.bookings.remove("A"))
    == if is_weighed { rule } else { "" }
}

// The change is made at the epoch, so `after` is how far the weighing is from the server's time.
fn weighed(kg: Kg, after: Duration = 0s) -> Booking {
  tolerance = Tolerance { floor_kg: 500, basis_points: 200 }
  weighing = Weighing { verified_kg: kg, tolerance, key_id: "1", at: Moment.epoch() + after }
  Booking { ..anns_booking, weighing }
}

test "only a weighbridge sets a verified mass" {
  rule = "only a weighbridge sets a verified mass"
  expect broken_rule("key:1", state => state.bookings.put("A", weighed(10_000))) == ""
  expect broken_rule("ann", state => state.bookings.put("A", weighed(10_000))) == rule
  expect broken_rule("ann", state => state.bookings.put("B", weighed(10_000))) == rule
}

test "a weighing is never undone, or put down to another weighbridge" {
  rule = "only a weighbridge sets a verified mass"
  before = with_booking(weighed(12_000))
  for user_id in ["ann", "pat", "key:1"] {
    expect broken_rule(user_id, before, state => state.bookings.put("A", anns_booking)) == rule
  }

  expect broken_rule("key:2", before, state => state.bookings.put("A", weighed(13_000))) == rule
}

test "a weighing that gives its time replaces no later one" {
  rule = "a weighing that gives its time replaces no later one"
  before = with_booking(weighed(12_000, after: 2m))
  kg = each(10_000, 12_000)
  for (after, broken) in [(-1m, rule), (0s, ""), (2m - 1us, rule), (2m, ""), (3m, "")] {
    expect broken_rule("key:1", before, state => state.bookings.put("A", weighed(kg, after)))
      == broken
  }
}

fn answered(answer: Answer) -> Booking { Booking { ..weighed(12_000), answer } }

test "nobody wipes out an answer, or reopens an acceptance" {
  rule = "an answer stands until the mass changes"
  user_id = each("ann", "bo", "pat", "key:1")
  (accepted, disputed) = (answered(:accepted), answered(:disputed("wet")))
  for (was, now) in [
    (accepted, weighed(12_000)),
    (disputed, weighed(12_000)),
    (accepted, disputed),
  ] {
    expect broken_rule(user_id, with_booking(was), state => state.bookings.put("A", now)) == rule
  }
}

test "nobody else rewords a dispute, or turns it into an acceptance" {
  rule = "only a box's confirmed shipper answers for its mass"
  user_id = each("bo", "pat", "key:1")
  before = with_booking(answered(:disputed("wet")))
  for now in [answered(:disputed("dry")), answered(:accepted)] {
    expect broken_rule(user_id, before, state => state.bookings.put("A", now)) == rule
  }
}

test "only a box's confirmed shipper answers for its mass" {
  rule = "only a box's confirmed shipper answers for its mass"
  accepted = Booking { ..weighed(12_000), answer: :accepted }

  // No member of a fake change has a confirmed address, and that includes Ann.
  for user_id in ["ann", "bo", "key:1"] {
    expect broken_rule(
      user_id,
      with_booking(weighed(12_000)),
      state => state.bookings.put("A", accepted),
    ) == rule
  }

  carried_over = Booking { ..weighed(13_000), answer: :accepted }
  expect broken_rule(
    "key:1",
    with_booking(accepted),
    state => state.bookings.put("A", carried_over),
  ) == rule
  expect broken_rule(
    "key:1",
    with_booking(accepted),
    state => state.bookings.put("A", weighed(13_000)),
  ) == ""
}

fn stack_of_a(kg: Kg, limit_kg: LimitKg) -> Stack {
  Stack { limit_kg, slots: [Slot { number: "A", kg }] }
}

// The plan "p" has one stack, which Ann's box fills to its limit.
fn stowed() -> State {
  var state = with_booking(anns_booking)
  state.plans.insert("p", Plan { vessel: "Aurora" })
  state.stacks.insert(("p", "01"), stack_of_a(10_000, 10_000))
  state
}

fn add_stack(edit state: State, stack: Stack) {
  state.stacks.insert(("p", "02"), stack)
  _ = state.plans.update("p", plan => { plan.revision += 1 })
}

test "a stack counts each box at its current mass" {
  rule = "a stack counts each box at its current mass"
  expect broken_rule("pat", stowed(), state => add_stack(edit state, stack_of_a(10_000, 1))) == ""
  expect broken_rule("pat", stowed(), state => add_stack(edit state, stack_of_a(9_999, 1))) == rule
  expect broken_rule("key:1", stowed(), state => state.bookings.put("A", weighed(9_999))) == rule
  expect broken_rule("pat", stowed(), state => state.bookings.remove("A")) == rule
}

const accepted_plan = Plan { vessel: "Aurora", is_accepted: true, revision: 1 }

test "only a planner makes, accepts or deletes a plan" {
  user_id = each("pat", "ann", "key:1")
  rule = if user_id == "pat" { "" } else { "only a planner makes, accepts or deletes a plan" }
  expect broken_rule(user_id, state => state.plans.insert("p", Plan { vessel: "Aurora" })) == rule
  expect broken_rule(user_id, stowed(), state => state.plans.put("p", accepted_plan)) == rule

  var emptied = stowed()
  emptied.stacks.remove(("p", "01"))
  expect broken_rule(user_id, emptied, state => state.plans.remove("p")) == rule
}

test "a plan's stacks are deleted with it" {
  rule = "a plan's stacks are deleted with it"
  expect broken_rule("pat", stowed(), state => state.plans.remove("p")) == rule
}

test "anyone but a planner withdraws an acceptance only by a weighing that overloads the plan" {
  rule = "only a planner makes, accepts or deletes a plan"
  var before = stowed()
  before.plans.put("p", accepted_plan)
  withdrawn = Plan { vessel: "Aurora", revision: 2 }
  expect broken_rule("ann", before, state => state.plans.put("p", withdrawn)) == rule
  for (kg, broken) in [(10_000, rule), (10_001, "")] {
    expect broken_rule("key:1", before, state => {
      reweigh(edit state, kg, stack_of_a(kg, 10_000))
      state.plans.put("p", withdrawn)
    }) == broken
  }
}

// Replaces the stack 01, or removes it.
fn restow(edit state: State, stack: Stack?) {
  if stack is some(new) {
    state.stacks.put(("p", "01"), new)
  } else {
    state.stacks.remove(("p", "01"))
  }

  _ = state.plans.update("p", plan => { plan.revision += 1 })
}

test "only a planner adds, edits or removes a stack" {
  user_id = each("pat", "ann", "key:1")
  rule = if user_id == "pat" { "" } else { "a stack stays as a planner stowed it" }
  var before = stowed()
  before.bookings.insert("B", anns_booking)
  with_b = Stack { limit_kg: 10_000, slots: [Slot { number: "B", kg: 10_000 }] }
  for stack in [stack_of_a(10_000, 10_001), Stack { limit_kg: 10_000, slots: [] }, with_b] {
    expect broken_rule(user_id, before, state => restow(edit state, stack)) == rule
  }

  expect broken_rule(user_id, before, state => restow(edit state, none)) == rule
  expect broken_rule(user_id, before, state => add_stack(edit state, with_b)) == rule
}

// Weighs Ann's box at `kg`, and leaves its stack as `stack`.
fn reweigh(edit state: State, kg: Kg, stack: Stack?) {
  state.bookings.put("A", weighed(kg))
  restow(edit state, stack)
}

test "a weighing can't keep a plan accepted by making room in a stack" {
  rule = "a stack stays as a planner stowed it"
  var before = stowed()
  before.plans.put("p", accepted_plan)
  expect broken_rule(
    "key:1",
    before,
    state => reweigh(edit state, 9_000, stack_of_a(9_000, 10_000)),
  ) == ""
  ways: List<Stack?> = [stack_of_a(12_000, 12_000), Stack { limit_kg: 10_000, slots: [] }, none]
  for stack in ways {
    expect broken_rule("key:1", before, state => reweigh(edit state, 12_000, stack)) == rule
  }
}

test "an accepted plan has no failing stack" {
  rule = "an accepted plan has no failing stack"
  var accepted = stowed(), overloaded = stowed()
  accepted.plans.put("p", accepted_plan)
  overloaded.stacks.put(("p", "01"), stack_of_a(10_000, 9_999))
  expect broken_rule("pat", overloaded, state => state.plans.put("p", accepted_plan)) == rule
  expect broken_rule("pat", accepted, state => add_stack(edit state, stack_of_a(10_000, 1))) == rule
}

// The rule against accepting such a plan is proved and never run, so no test can break it.
test "a plan that was saved as accepted with a box in two stacks stays so when the box is weighed" {
  var before = stowed()
  add_stack(edit before, stack_of_a(10_000, 10_000))
  before.plans.put("p", accepted_plan)
  expect broken_rule("key:1", before, state => {
    state.bookings.put("A", weighed(9_000))
    planning.recheck_stacks(edit state, "A", 9_000)
    expect state.plans.get("p")?.is_accepted == some(true)
  }) == ""
}

test "a stack changes only along with its plan's revision" {
  rule = "a stack changes only along with its plan's revision"
  expect broken_rule("pat", stowed(), state => state.stacks.remove(("p", "01"))) == rule
  expect broken_rule("pat", state => add_stack(edit state, stack_of_a(10_000, 1))) == rule
}

test "each change to a plan raises its revision" {
  rule = "each change to a plan raises its revision"
  var before = stowed()
  before.plans.put("p", Plan { vessel: "Aurora", revision: 1 })
  expect broken_rule("pat", before, state => state.plans.put("p", accepted_plan)) == rule
  expect broken_rule("pat", before, state => state.plans.put("p", Plan { vessel: "Aurora" }))
    == rule
}

test "a confirmed shipper can change a plan's revision and its count of holds, and no more" {
  var tx = saved_state.fake_tx("", Moment.epoch())
  id = members.add_account(edit tx, "eve@example.com", members.no_password(), database).id
  saved_state.act_as(edit tx, id)
  expect role.has_confirmed_address(tx)

  revised = Plan { ..accepted_plan, revision: 2, held_count: 0 }
  expect may_plan(tx, accepted_plan, revised, is_overloaded: false)
  for other in [Plan { ..revised, is_accepted: false }, Plan { ..revised, vessel: "Borealis" }] {
    expect not may_plan(tx, accepted_plan, other, is_overloaded: true)
  }

  expect not may_plan(saved_state.fake_tx("ann", Moment.epoch()), accepted_plan, revised, false)
}

const departure = Moment.epoch()
const record_key: ShipmentKey = (0, "A")

fn record_of(booking: Booking) -> Shipment {
  Shipment { booking, was_confirmed: false, plan_id: "p", stack: "01" }
}

// The plan "p" is accepted, and its one stack has just this booking.
fn accepted_with(booking: Booking) -> State {
  var state = with_booking(booking)
  state.plans.insert("p", accepted_plan)
  state.stacks.insert(("p", "01"), stack_of_a(booking.counted_kg(), 20_000))
  state
}

// Sails that plan, without asking whether it may.
fn cast_off(edit state: State) {
  state.shipments.insert(record_key, record_of(state.bookings.get("A") else panic("it's booked")))
  state.bookings.remove("A")
  for key in state.stacks.keys_in(:under("p")) {
    _ = state.stacks.update(key, stack => { stack.sailed_at = departure })
  }

  state.plans.put("p", Plan { ..accepted_plan, revision: 9, sailed_at: departure })
}

test "no held box sails" {
  for booking in [anns_booking, weighed(12_000), answered(:disputed("wet"))] {
    expect broken_rule("pat", accepted_with(booking), cast_off) == "no held box sails"
  }

  for booking in [weighed(10_500), answered(:accepted)] {
    expect broken_rule("pat", accepted_with(booking), cast_off) == ""
    expect broken_rule("ann", accepted_with(booking), cast_off) != ""
  }
}

test "a plan sails as it was accepted, with a record of each box" {
  rule = "a plan sails as it was accepted, with a record of each box"
  ready = accepted_with(weighed(10_000))
  var unaccepted = copy ready, doubled = copy ready, with_empty = copy ready
  unaccepted.plans.put("p", Plan { vessel: "Aurora" })
  add_stack(edit doubled, stack_of_a(10_000, 10_000))
  for before in [unaccepted, doubled] { expect broken_rule("pat", before, cast_off) == rule }

  empty = Stack { limit_kg: 0, slots: [] }
  add_stack(edit with_empty, empty)
  expect broken_rule("pat", with_empty, cast_off) == ""
  slip = each(0..5)
  expect broken_rule("pat", with_empty, state => {
    cast_off(edit state)
    match slip {
      0 => state.shipments.remove(record_key)
      1 => state.stacks.put(("p", "02"), empty)
      2 => state.stacks.remove(("p", "02"))
      3 => state.stacks.put(("p", "02"), Stack { ..empty, limit_kg: 1, sailed_at: departure })
      else => state.plans.put("p", Plan { ..accepted_plan, revision: 9 })
    }
  }) == rule
}

test "no plan sails with a stack over its limit" {
  var before = accepted_with(weighed(10_000))
  before.stacks.put(("p", "01"), stack_of_a(10_000, 9_999))
  expect broken_rule("pat", before, cast_off) == "an accepted plan has no failing stack"
}

test "a booking sails once, and becomes its record" {
  slip = each(0..4)
  var before = accepted_with(weighed(10_000))
  before.bookings.insert("B", weighed(10_000))
  expect broken_rule("pat", before, state => {
    cast_off(edit state)
    match slip {
      0 => state.bookings.put("A", weighed(10_000))
      1 => state.shipments.put(record_key, record_of(weighed(10_001)))
      2 => state.shipments.insert((-1, "A"), record_of(weighed(10_000)))
      else => {
        state.bookings.remove("B")
        state.shipments.insert((0, "B"), record_of(weighed(10_000)))
      }
    }
  }) == "a booking sails once, and becomes its record"
}

test "what has sailed is never changed or lost" {
  var before = accepted_with(weighed(10_000))
  cast_off(edit before)
  slip = each(0..5)
  expect broken_rule("pat", before, state => match slip {
    0 => state.shipments.remove(record_key)
    1 => state.shipments.put(record_key, record_of(weighed(10_001)))
    2 => add_stack(edit state, Stack { limit_kg: 0, slots: [], sailed_at: departure })
    3 => restow(edit state, none)
    else => {
      state.stacks.remove(("p", "01"))
      state.plans.remove("p")
    }
  }) == "what has sailed is never changed or lost"
}
