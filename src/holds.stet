// A plan's holds are its boxes that may not be loaded yet.
import server/store
import ./booking { Booking }
import ./state { StackKey, State }
import ./stowage { Plan }

// `stacks` has the names of the plan's stacks that the box is in.
pub data Hold { number: Text, booking: Booking, stacks: List<Text> }

// It goes through the bookings and not the plan's stacks, since they're in the order of their
// numbers, and so each page begins where the last one ended.
pub fn page(state: State, plan_id: Str, from: Str, limit: Int) -> store.Page<Hold> {
  state.bookings.all().page(from, limit, (number, booking) => {
    if not booking.is_held() { return none }

    keys = state.stacks_with(plan_id, number).keys()
    if keys.is_empty() { return none }
    Hold { number, booking, stacks: keys.map(key => key.1) }
  })
}

// Each held box counts once, however many of the plan's stacks it's in.
pub fn count(state: State, plan_id: Str, plan: Plan) -> Int {
  plan.held_count else count_afresh(state, plan_id)
}

// It counts a box in the first stack that has it, since a full server has no room for a set of
// them.
fn count_afresh(state: State, plan_id: Str) -> Int {
  var total = 0
  for row in state.stacks.all().under(plan_id) {
    key = row.key()
    total += row.value().slots.count(slot => {
      state.is_held(slot.number) and is_first_stack(state, key, slot.number)
    })
  }

  total
}

// What a stack adds to its plan's count, which is its held boxes that no other of the stacks has.
pub fn count_only_in(state: State, key: StackKey) -> Int {
  stack = state.stacks.get(key) else return 0
  stack.slots.count(slot => state.is_held(slot.number) and is_only_stack(state, key, slot.number))
}

// Whether this is the first of its plan's stacks to have the box.
fn is_first_stack(state: State, key: StackKey, number: Str) -> Bool {
  state.stacks_with(key.0, number).limit(1).keys() == [key]
}

// Whether this is the only one of its plan's stacks to have the box. A second would settle that, so
// it looks no further.
fn is_only_stack(state: State, key: StackKey, number: Str) -> Bool {
  state.stacks_with(key.0, number).limit(2).keys() == [key]
}
