// The changes to stow plans. Each keeps the stacks in step with the bookings.
import error
import ./holds
import ./mass { Kg }
import ./state { StackKey, State }
import ./stowage { LimitKg, Plan, Slot, Stack }

// These keep each change short, even the one that deletes a plan or weighs a box.
const max_stacks_per_plan = 5_000
const max_stacks_per_box = 100

// Each of a planner's changes to a plan begins with this, since sailing is final.
pub fn unsailed_plan(state: State, plan_id: Str) -> Plan {
  plan = error.found(state.plans.get(plan_id))
  if plan.sailed_at is not none {
    fail error.conflict("the plan has sailed", code: "has_sailed")
  }

  plan
}

// Adds the stack, or replaces the one that has this name.
pub fn put_stack(
  edit state: State,
  plan_id: Str,
  name: Str,
  limit_kg: LimitKg,
  numbers: [Text],
) -> Stack {
  _ = unsailed_plan(state, plan_id)

  stack = Stack { limit_kg, slots: slots_for(state, numbers) }
  held_before = holds.count_only_in(state, (plan_id, name))
  state.stacks.put((plan_id, name), stack)
  more_held = holds.count_only_in(state, (plan_id, name)) - held_before
  revise(edit state, plan_id, withdraws_acceptance: true, more_held: more_held)
  if state.stacks.count_under(plan_id) > max_stacks_per_plan {
    fail error.conflict("a plan may have {max_stacks_per_plan} stacks", code: "too_many_stacks")
  }

  if numbers.any(number => state.stacks.count_by(it => it.box, number) > max_stacks_per_box) {
    fail error.conflict("a box may be in {max_stacks_per_box} stacks", code: "too_many_stacks")
  }

  stack
}

fn slots_for(state: State, numbers: [Text]) -> List<Slot> {
  claim if succeeds { result.map(slot => slot.number) == numbers }
  claim if succeeds {
    every slot in result { state.counts(slot) }
  }

  var slots = List<Slot>()
  for at, number in numbers {
    booking = state.bookings.get(number)
      else fail error.with_field(error.conflict("isn't booked", code: "not_booked"), "boxes[{at}]")
    slots.push(Slot { number, kg: booking.counted_kg() })
  }

  slots
}

pub fn remove_stack(edit state: State, plan_id: Str, name: Str) {
  _ = unsailed_plan(state, plan_id)
  if not state.stacks.has((plan_id, name)) { fail error.not_found() }
  more_held = -holds.count_only_in(state, (plan_id, name))
  state.stacks.remove((plan_id, name))
  revise(edit state, plan_id, withdraws_acceptance: true, more_held: more_held)
}

pub fn accept(edit state: State, plan_id: Str) -> Plan {
  claim succeeds
    == ((old state).plans.row(plan_id) is some(was)
      and was.sailed_at is none
      and (old state).is_within_limits(plan_id)
      and (old state).stows_each_once(plan_id))
  claim if succeeds {
    result.is_accepted and state.plans.row(plan_id) == some(result)
  }

  var plan = unsailed_plan(state, plan_id)
  failing = state.failing_count(plan_id)
  if failing > 0 {
    fail error.conflict("stacks over their limit: {failing}", code: "over_limit")
  }

  refuse_double_stowage(state, plan_id)
  plan.is_accepted = true
  plan.held_count = holds.count(state, plan_id, plan)
  plan.revision += 1
  state.plans.put(plan_id, plan)
  plan
}

pub fn refuse_double_stowage(state: State, plan_id: Str) {
  if lowest_stowed_twice(state, plan_id) is some(number) {
    names = state.stacks_with(plan_id, number).keys().map(key => key.1)
    fail error.with_sentence(
      error.conflict("a box is in more than one stack", code: "stowed_twice"),
      `box {number} is in more than one stack: {stacks}`,
      [("number", number), ("stacks", names.join(", "))],
    )
  }
}

// Returns the lowest number, in byte order, of a box that's in two of the plan's stacks. It asks
// the index about each box, since a full server has no room for a set of them all.
fn lowest_stowed_twice(state: State, plan_id: Str) -> Text? {
  claim (result is none) == state.stows_each_once(plan_id)
  claim if result is some(found) {
    state.stows_twice(plan_id, found) and every number: Text {
      if state.stows_twice(plan_id, number) { not number < found }
    }
  }

  var lowest: Text? = none
  for row in state.stacks.all().under(plan_id) {
    invariant every number: Text {
      if state.stows_twice(plan_id, number) {
        (lowest is some(found) and not number < found)
          or any key: StackKey { _rest.rows_left().has(key) and state.stows(key, number) }
      }
    }

    spec earlier = lowest
    slots = row.value().slots
    for done, slot in slots {
      invariant if earlier is some(first) { lowest is some(found) and not first < found }
      invariant every seen in slots[..done] {
        if state.stows_twice(plan_id, seen.number) {
          lowest is some(found) and not seen.number < found
        }
      }

      if lowest is some(found) and not slot.number < found { continue }
      if is_stowed_twice(state, plan_id, slot.number) { lowest = slot.number }
    }
  }

  lowest
}

// This goes through the box's stacks in every plan, since the prover can't tell that the narrower
// walk of `State.stacks_with` misses none.
fn is_stowed_twice(state: State, plan_id: Str, number: Str) -> Bool {
  claim result == state.stows_twice(plan_id, number)

  keys = state.stacks.all_with_key(it => it.box, number).keys().filter(key => key.0 == plan_id)
  prove every key: StackKey {
    keys.has(key) == (key.0 == plan_id and state.stows(key, number))
  }

  prove if keys.size > 1 {
    keys[0] != keys[1] and keys.has(keys[0]) and keys.has(keys[1])
  }

  keys.size > 1
}

// Records that one of the plan's stacks or boxes has changed.
fn revise(edit state: State, plan_id: Str, withdraws_acceptance: Bool, more_held: Int = 0) {
  var plan = state.plans.get(plan_id) else panic("a stack has a plan")
  plan.revision += 1
  plan.held_count = plan.held_count.map(count => count + more_held)
  if withdraws_acceptance { plan.is_accepted = false }
  state.plans.put(plan_id, plan)
}

pub fn remove_plan(edit state: State, plan_id: Str) {
  _ = unsailed_plan(state, plan_id)
  _ = state.stacks.remove_range(:under(plan_id))
  state.plans.remove(plan_id)
}

// Takes a plan's boxes out of every other plan that hasn't sailed. None of them is held, so no
// count of holds changes.
pub fn unstow_elsewhere(edit state: State, plan_id: Str, numbers: Set<Text>) {
  claim every key: StackKey {
    if key.0 != plan_id and stows_any(old state, key, numbers) {
      loses(old state, state, key, numbers)
    } else {
      state.stacks.row(key) == (old state).stacks.row(key)
    }
  }

  claim every id: Text {
    state.plans.row(id) == (old state).plans.row(id)
      or (id != plan_id
        and is_reopened(old state, state, id)
        and any key: StackKey { key.0 == id and stows_any(old state, key, numbers) })
  }

  keys = stacks_elsewhere(state, plan_id, numbers).keys()
  for done, key in keys {
    invariant every other: StackKey {
      if keys[..done].has(other) {
        loses(old state, state, other, numbers)
      } else {
        state.stacks.row(other) == (old state).stacks.row(other)
      }
    }

    invariant every id: Text {
      state.plans.row(id) == (old state).plans.row(id)
        or (is_reopened(old state, state, id) and any at in 0..done { keys[at].0 == id })
    }

    var stack = state.stacks.get(key) else panic("the index has just found it")
    stack.slots.retain(slot => not numbers.has(slot.number))
    state.stacks.put(key, stack)
    revise(edit state, key.0, withdraws_acceptance: true)
  }
}

fn stacks_elsewhere(state: State, plan_id: Str, numbers: Set<Text>) -> Set<StackKey> {
  claim every key: StackKey {
    result.has(key) == (key.0 != plan_id and stows_any(state, key, numbers))
  }

  var keys = Set<StackKey>()
  for number in numbers {
    invariant every key: StackKey {
      keys.has(key)
        == (key.0 != plan_id and any seen: Text {
          numbers.has(seen) and not _rest.has(seen) and state.stows(key, seen)
        })
    }

    keys.extend(
      state.stacks.all_with_key(it => it.box, number).keys().filter(key => key.0 != plan_id)
    )
  }

  keys
}

spec fn stows_any(state: State, key: StackKey, numbers: Set<Text>) -> Bool {
  any number: Text { numbers.has(number) and state.stows(key, number) }
}

// The stack keeps its limit and its other boxes in order, and its plan has to be accepted again.
spec fn loses(before: State, after: State, key: StackKey, numbers: Set<Text>) -> Bool {
  (some(first), some(last)) = (before.stacks.row(key), after.stacks.row(key)) else return false
  last.slots == first.slots.filter(slot => not numbers.has(slot.number))
    and last.limit_kg == first.limit_kg
    and last.sailed_at == first.sailed_at
    and is_reopened(before, after, key.0)
}

// The plan isn't accepted now, its revision has risen, and it's otherwise as it was.
pub spec fn is_reopened(before: State, after: State, plan_id: Str) -> Bool {
  (some(first), some(last)) =
    (before.plans.row(plan_id), after.plans.row(plan_id)) else return false
  last == Plan { ..first, is_accepted: false, revision: last.revision }
    and last.revision > first.revision
}

// Tells each plan that has a box that its status may have changed.
pub fn recheck_holds(edit state: State, number: Str, was_held: Bool) {
  claim state.has_same_plans(old state) and is_announced(old state, state)
  claim touches_only_box(old state, state, number)
  claim every key: StackKey {
    if state.stows(key, number) { is_revised(old state, state, key.0) }
  }

  more_held = match (was_held, state.is_held(number)) {
    (false, true) => 1
    (true, false) => -1
    else => 0
  }

  plan_ids = plans_with(state, number)
  for done, id in plan_ids {
    invariant is_announced(old state, state)
    invariant every earlier in plan_ids[..done] { is_revised(old state, state, earlier) }

    revise(edit state, id, withdraws_acceptance: false, more_held: more_held)
  }
}

fn plans_with(state: State, number: Str) -> List<Text> {
  claim every key: StackKey {
    if state.stows(key, number) { result.has(key.0) }
  }

  claim every id in result {
    any key: StackKey { key.0 == id and state.stows(key, number) }
  }

  // The keys are in order, so a plan's are together.
  var plan_ids = state.stacks.all_with_key(it => it.box, number).keys().map(key => key.0)
  plan_ids.dedup()
  plan_ids
}

// Checks again each stack that a box is in, now that it counts as `kg`. A weighing is a fact,
// so it's never refused for overloading a stack. The plan loses its acceptance instead.
pub fn recheck_stacks(edit state: State, number: Str, kg: Kg) {
  spec needs_only_this = lags_only_for(old state, number, kg)
  claim if needs_only_this { state.has_current_stacks() }
  claim is_announced(old state, state)
  claim touches_only_box(old state, state, number)
  claim every id: Text {
    is_left_alone(old state, state, id)
      or (is_withdrawn(old state, state, id) and state.failing_count(id) > 0)
  }

  keys = state.stacks.all_with_key(it => it.box, number).keys()
  for done, key in keys {
    invariant if needs_only_this {
      every other: StackKey {
        if state.stacks.row(other) is some(stack) and stack.sailed_at is none {
          every slot in stack.slots {
            state.counts(slot) or (slot.number == number and keys[done..].has(other))
          }
        }
      }
    }

    invariant touches_only_box(old state, state, number)

    // Each pass raises its plan's revision, and withdraws an acceptance only for a stack that no
    // later pass touches.
    invariant is_announced(old state, state)
    invariant every id: Text {
      is_left_alone(old state, state, id)
        or (is_withdrawn(old state, state, id) and any at in 0..done {
          keys[at].0 == id and state.stacks.row(keys[at]) is some(stack) and stack.is_failing()
        })
    }

    var stack = state.stacks.get(key) else panic("the index has just found it")
    stack.recount(number, kg)
    revise(edit state, key.0, withdraws_acceptance: stack.is_failing())
    state.stacks.put(key, stack)
  }
}

// The box's booking counts as `kg`, and the stacks are up to date for every other box.
spec fn lags_only_for(state: State, number: Str, kg: Kg) -> Bool {
  state.counts(Slot { number, kg }) and every key: StackKey {
    if state.stacks.row(key) is some(stack) and stack.sailed_at is none {
      every slot in stack.slots { slot.number == number or state.counts(slot) }
    }
  }
}

// No plan's revision has gone back, and it has risen for each stack that has changed.
spec fn is_announced(before: State, after: State) -> Bool {
  (every id: Text {
    match (before.plans.row(id), after.plans.row(id)) {
      (some(first), some(last)) => last.revision >= first.revision
      (none, none) => true
      else => false
    }
  })
    and every key: StackKey {
      after.stacks.row(key) == before.stacks.row(key) or is_revised(before, after, key.0)
    }
}

// Only the stacks that have the box, and their plans, may differ. None of them sails.
spec fn touches_only_box(before: State, after: State, number: Str) -> Bool {
  (every key: StackKey {
    after.stacks.row(key) == before.stacks.row(key)
      or (before.stows(key, number) and after.stows(key, number))
  })
    and every id: Text {
      after.plans.row(id) == before.plans.row(id)
        or any key: StackKey { key.0 == id and before.stows(key, number) }
    }
}

pub spec fn is_revised(before: State, after: State, plan_id: Str) -> Bool {
  before.plans.row(plan_id) is some(first)
    and after.plans.row(plan_id) is some(last)
    and last.revision > first.revision
}

// The plan is as it was, apart from its revision and its count of holds.
spec fn is_left_alone(before: State, after: State, plan_id: Str) -> Bool {
  (first, last) = (before.plans.row(plan_id), after.plans.row(plan_id))
  last?.vessel == first?.vessel
    and last?.is_accepted == first?.is_accepted
    and last?.sailed_at == first?.sailed_at
}

// The plan has lost its acceptance, and is otherwise left alone.
spec fn is_withdrawn(before: State, after: State, plan_id: Str) -> Bool {
  (some(first), some(last)) =
    (before.plans.row(plan_id), after.plans.row(plan_id)) else return false
  last.vessel == first.vessel
    and last.sailed_at == first.sailed_at
    and first.is_accepted
    and not last.is_accepted
}
