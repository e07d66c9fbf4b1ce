// A plan's sailing, which turns its bookings into records.
import error
import server/saved_state { Tx }
import ./planning
import ./role
import ./shipment { rank, Shipment }
import ./state { State }
import ./stowage { Plan, Stack }

pub fn sail(edit state: State, tx: Tx, plan_id: Str) -> Plan {
  var plan = planning.unsailed_plan(state, plan_id)
  if not plan.is_accepted {
    fail error.conflict("the plan isn't accepted", code: "not_accepted")
  }

  planning.refuse_double_stowage(state, plan_id)
  if has_held_box(state, plan_id) {
    fail error.conflict("some of the plan's boxes are held", code: "boxes_held")
  }

  sailed_at = unused_time(state, tx.now)
  cargo = cargo_of(state, plan_id)
  ship_bookings(edit state, tx, plan_id, cargo, sailed_at)
  planning.unstow_elsewhere(edit state, plan_id, Set.of(cargo.map(box => box.0)))
  close_stacks(edit state, plan_id, sailed_at)

  plan.sailed_at = sailed_at
  plan.held_count = 0
  plan.revision += 1
  state.plans.put(plan_id, plan)
  plan
}

// It asks the bookings, so that what may sail doesn't depend on the count that the plan keeps.
fn has_held_box(state: State, plan_id: Str) -> Bool {
  for row in state.stacks.all().under(plan_id) {
    if row.value().slots.any(slot => state.is_held(slot.number)) { return true }
  }

  false
}

// Two changes can have the same time, which is in whole milliseconds and stands still while the
// clock is a little behind. Their records would then be mixed up, and could even share a key.
fn unused_time(state: State, now: Moment) -> Moment {
  var time = now
  while state.shipments.count_under(rank(time)) > 0 { time += 1us }
  time
}

// The plan's boxes, each with the name of its stack. They're sorted, since the store makes many
// edits several times faster in the order of their keys.
fn cargo_of(state: State, plan_id: Str) -> List<(Text, Text)> {
  var cargo = List<(Text, Text)>()
  for row in state.stacks.all().under(plan_id) {
    name = row.key().1
    for slot in row.value().slots { cargo.push((slot.number, name)) }
  }

  cargo.sort()
  cargo
}

fn ship_bookings(
  edit state: State,
  tx: Tx,
  plan_id: Str,
  cargo: [(Text, Text)],
  sailed_at: Moment,
) {
  for (number, stack) in cargo {
    booking = state.bookings.get(number) else panic("a stack has only booked boxes")
    was_confirmed = role.is_confirmed(tx, booking.shipper_id)
    record = Shipment { booking, was_confirmed, plan_id, stack }
    state.shipments.insert((rank(sailed_at), number), record)
    state.bookings.remove(number)
  }
}

fn close_stacks(edit state: State, plan_id: Str, sailed_at: Moment) {
  for key in state.stacks.keys_in(:under(plan_id)) {
    stack = state.stacks.get(key) else panic("its key has just been found")
    state.stacks.put(key, Stack { ..stack, sailed_at })
  }
}
