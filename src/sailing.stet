// A plan's sailing, which turns its bookings into records.
import error
import server/saved_state { Tx }
import ./planning
import ./role
import ./shipment { rank, Shipment, ShipmentKey }
import ./state { StackKey, State }
import ./stowage { Plan, Stack }

pub fn sail(edit state: State, tx: Tx, plan_id: Str) -> Plan {
  claim succeeds
    == ((old state).plans.row(plan_id) is some(was)
      and was.sailed_at is none
      and was.is_accepted
      and (old state).stows_each_once(plan_id)
      and every number: Text {
        not (carries(old state, plan_id, number) and (old state).is_held(number))
      })

  claim if succeeds {
    state.plans.row(plan_id) == some(result)
      and result.is_accepted
      and result.sailed_at is some(at)
      and is_loaded(old state, state, plan_id, at)
  }

  // Just the plan's bookings go.
  claim if succeeds {
    every number: Text {
      state.bookings.row(number)
        == if carries(old state, plan_id, number) { none } else { (old state).bookings.row(number) }
    }
  }

  // Another plan loses just those boxes, and is left alone if it has none of them.
  claim if succeeds {
    every key: StackKey, number: Text {
      state.stows(key, number)
        == ((old state).stows(key, number) and not carries(old state, plan_id, number))
    }
  }

  claim if succeeds {
    every id: Text {
      if id != plan_id {
        if shares_a_box(old state, id, plan_id) {
          planning.is_reopened(old state, state, id)
        } else {
          state.plans.row(id) == (old state).plans.row(id)
        }
      }
    }
  }

  var plan = planning.unsailed_plan(state, plan_id)
  if not plan.is_accepted {
    fail error.conflict("the plan isn't accepted", code: "not_accepted")
  }

  planning.refuse_double_stowage(state, plan_id)
  if has_held_box(state, plan_id) {
    fail error.conflict("some of the plan's boxes are held", code: "boxes_held")
  }

  sailed_at = unused_time(state, tx.now)
  cargo = cargo_of(state, plan_id)
  ship_bookings(edit state, tx, plan_id, cargo, sailed_at)
  prove every name: Text {
    if state.stacks.row((plan_id, name)) is some(stack) {
      every slot in stack.slots { cargo.has((slot.number, name)) }
    }
  }

  numbers = Set.of(cargo.map(box => box.0))
  prove every number: Text { numbers.has(number) == carries(old state, plan_id, number) }
  planning.unstow_elsewhere(edit state, plan_id, numbers)
  close_stacks(edit state, plan_id, sailed_at)

  plan.sailed_at = sailed_at
  plan.held_count = 0
  plan.revision += 1
  state.plans.put(plan_id, plan)
  plan
}

// Each of the plan's stacks is as it was, and each box in it has a record of its booking.
spec fn is_loaded(before: State, after: State, plan_id: Str, sailed_at: Moment) -> Bool {
  every name: Text {
    if before.stacks.row((plan_id, name)) is some(stack) {
      after.stacks.row((plan_id, name)) == some(Stack { ..stack, sailed_at })
        and every slot in stack.slots {
          after.shipments.row((rank(sailed_at), slot.number)) is some(record)
            and before.bookings.row(slot.number) == some(record.booking)
            and record.plan_id == plan_id
            and record.stack == name
        }
    }
  }
}

spec fn shares_a_box(state: State, other_id: Str, plan_id: Str) -> Bool {
  any key: StackKey, number: Text {
    key.0 == other_id and state.stows(key, number) and carries(state, plan_id, number)
  }
}

spec fn carries(state: State, plan_id: Str, number: Str) -> Bool {
  any name: Text {
    state.stacks.row((plan_id, name)) is some(stack) and stack.has_box(number)
  }
}

// It asks the bookings, so that what may sail doesn't depend on the count that the plan keeps.
fn has_held_box(state: State, plan_id: Str) -> Bool {
  claim result == any number: Text { carries(state, plan_id, number) and state.is_held(number) }

  for row in state.stacks.all().under(plan_id) {
    invariant every key: StackKey, number: Text {
      if key.0 == plan_id
          and state.stacks.row(key) is some(stack)
          and stack.has_box(number)
          and state.is_held(number) {
        _rest.rows_left().has(key)
      }
    }

    if row.value().slots.first_where(slot => state.is_held(slot.number)) is some(held) {
      prove state.stacks.row((plan_id, row.key().1)) is some(stack) and stack.has_box(held.number)
      prove carries(state, plan_id, held.number)
      return true
    }
  }

  false
}

// Two changes can have the same time, which is in whole milliseconds and stands still while the
// clock is a little behind. Their records would then be mixed up, and could even share a key.
fn unused_time(state: State, now: Moment) -> Moment {
  var time = now
  while state.shipments.count_under(rank(time)) > 0 { time += 1us }
  time
}

// The plan's boxes, each with the name of its stack. They're sorted, since the store makes many
// edits several times faster in the order of their keys.
fn cargo_of(state: State, plan_id: Str) -> List<(Text, Text)> {
  claim every number: Text, name: Text {
    result.has((number, name))
      == (state.stacks.row((plan_id, name)) is some(stack) and stack.has_box(number))
  }

  var cargo = List<(Text, Text)>()
  for row in state.stacks.all().under(plan_id) {
    invariant every number: Text, name: Text {
      cargo.has((number, name))
        == (not _rest.rows_left().has((plan_id, name))
          and state.stacks.row((plan_id, name)) is some(stack)
          and stack.has_box(number))
    }

    stack_name = row.key().1
    cargo.append(row.value().slots.map(slot => (slot.number, stack_name)))
  }

  cargo.sort()
  cargo
}

fn ship_bookings(
  edit state: State,
  tx: Tx,
  plan_id: Str,
  cargo: [(Text, Text)],
  sailed_at: Moment,
) {
  claim every number: Text {
    state.bookings.row(number)
      == if cargo.any(box => box.0 == number) { none } else { (old state).bookings.row(number) }
  }

  claim every (number, stack) in cargo {
    state.shipments.row((rank(sailed_at), number)) is some(record)
      and (old state).bookings.row(number) == some(record.booking)
      and record.was_confirmed == role.is_confirmed(tx, record.booking.shipper_id)
      and record.plan_id == plan_id
      and record.stack == stack
  }

  claim every key: ShipmentKey {
    state.shipments.row(key) == (old state).shipments.row(key)
      or (not (old state).shipments.has(key)
        and key.0 == rank(sailed_at)
        and cargo.any(box => box.0 == key.1))
  }

  for (number, stack) in cargo {
    booking = state.bookings.get(number) else panic("a stack has only booked boxes")
    was_confirmed = role.is_confirmed(tx, booking.shipper_id)
    record = Shipment { booking, was_confirmed, plan_id, stack }
    state.shipments.insert((rank(sailed_at), number), record)
    state.bookings.remove(number)
  }
}

fn close_stacks(edit state: State, plan_id: Str, sailed_at: Moment) {
  claim every key: StackKey {
    state.stacks.row(key)
      == if key.0 == plan_id and (old state).stacks.row(key) is some(stack) {
        some(Stack { ..stack, sailed_at })
      } else {
        (old state).stacks.row(key)
      }
  }

  keys = state.stacks.keys_in(:under(plan_id))
  for done, key in keys {
    invariant every other: StackKey {
      state.stacks.row(other)
        == if keys[..done].has(other) and (old state).stacks.row(other) is some(was) {
          some(Stack { ..was, sailed_at })
        } else {
          (old state).stacks.row(other)
        }
    }

    stack = state.stacks.get(key) else panic("its key has just been found")
    state.stacks.put(key, Stack { ..stack, sailed_at })
  }
}
