// The stored data, and the rules that every change to it has to follow.
import system
import server/members
import server/saved_state { Tx }
import server/store
import ./booking { Booking }
import ./role
import ./shipment { Shipment, ShipmentKey }
import ./stowage { Plan, Slot, Stack }

pub data BookingIndexes {
  shipper: store.Index<Text>,
  status: store.Index<Text>,
  shipper_and_status: store.Index<(Text, Text)>,
}

pub BookingIndexes is store.Indexes<Text, Booking> {
  fn add_keys(edit self, _number: Text, booking: Booking) {
    status = booking.status().name
    @shipper.add(booking.shipper_id)
    @status.add(status)
    @shipper_and_status.add((booking.shipper_id, status))
  }
}

// A plan's id, and the name of one of its stacks.
pub type StackKey = (Text, Text)

pub data StackIndexes {
  box: store.Index<Text>,      // only of the stacks that haven't sailed
  failing: store.Index<Text>,  // by plan
}

pub StackIndexes is store.Indexes<StackKey, Stack> {
  fn add_keys(edit self, key: StackKey, stack: Stack) {
    claim every number: Text {
      @box.has(number)
        == ((old @box).has(number) or (stack.sailed_at is none and stack.has_box(number)))
    }

    claim every plan_id: Text {
      @failing.has(plan_id)
        == ((old @failing).has(plan_id) or (plan_id == key.0 and stack.is_failing()))
    }

    if stack.is_failing() { @failing.add(key.0) }
    if stack.sailed_at is none {
      for slot in stack.slots { @box.add(slot.number) }
    }
  }
}

pub data ShipmentIndexes { number: store.Index<Text>, shipper: store.Index<Text> }

pub ShipmentIndexes is store.Indexes<ShipmentKey, Shipment> {
  fn add_keys(edit self, key: ShipmentKey, record: Shipment) {
    @number.add(key.1)
    @shipper.add(record.booking.shipper_id)
  }
}

pub type State {
  // The key is the box's number.
  pub bookings: store.Table<Text, Booking, store.InMemory, BookingIndexes> = store.Table(),
  pub plans: store.Table<Text, Plan> = store.Table(),
  pub stacks: store.Table<StackKey, Stack, store.InMemory, StackIndexes> = store.Table(),
  pub shipments: store.Table<ShipmentKey, Shipment, store.InMemory, ShipmentIndexes> =
    store.Table(),
}

pub State is store.Tables

pub fn State.failing_count(self, plan_id: Str) -> Int {
  @stacks.count_by(it => it.failing, plan_id)
}

pub fn State.is_stowed(self, number: Str) -> Bool {
  claim result == any key: StackKey { @stows(key, number) }

  @stacks.count_by(it => it.box, number) > 0
}

// Walks the plan's stacks that have the box, in the order of their names. A plan that has sailed
// has none.
pub inline fn State.stacks_with(
  self,
  plan_id: Str,
  number: Str,
) -> store.Iter<StackKey, Stack, store.InMemory, store.ByIndex<StackKey>> {
  @stacks.all_with_key(it => it.box, number).under(plan_id)
}

pub fn State.is_held(self, number: Str) -> Bool {
  @bookings.get(number) is some(booking) and booking.is_held()
}

pub fn State.has_sailed_after(self, number: Str, time: Moment) -> Bool {
  claim result == any key: ShipmentKey {
    key.1 == number and @shipments.has(key) and key.0 < shipment.rank(time)
  }

  @shipments.all_with_key(it => it.number, number).keys().any(key => key.0 < shipment.rank(time))
}

pub const database = saved_state.Database<State>.new()

// A shipper may book before they confirm their address, so an unconfirmed one is allowed.
pub const store_options = saved_state.Options {
  members: members.Options { names: :emails },
  max_change_bytes: system.no_limit,  // A sailing is one change, however large its plan.
}

pub State is saved_state.Stored {
  keeps_members = true
  keeps_jobs = true  // for the codes that are waiting to be mailed

  // Anyone can sign up and fill the store, which mustn't stop the planners or the weighbridges.
  fn add_to_change(_before: State, edit _after: State, edit tx: Tx) {
    if tx.role >= role.planner or role.weighbridge_key(tx.user_id) is not none {
      tx.allow_when_full()
    }
  }

  // This runs after every change, whichever route made it. If a rule is broken, nothing is saved.
  //
  // Write a new rule with `keeps_rule` and a `proved require` of its result, so that it's also
  // proved that no route breaks it. That proof starts from any rows at all. So use `guard_rule`,
  // which only checks, for a rule that depends on the library or on what earlier changes have kept
  // true, and state what can be proved of it as this function's last lines do.
  fn rules(before: State, after: State, edit tx: Tx) {
    // A new table won't compile until it's listed here.
    State { bookings, plans, stacks, shipments } = after

    // The library refuses such a caller first, which a proof can't see.
    tx.guard_rule(
      "a barred account changes nothing",
      not role.is_barred(tx)
        or (bookings.all_changes(before.bookings, (_, _, _) => false)
          and plans.all_changes(before.plans, (_, _, _) => false)
          and stacks.all_changes(before.stacks, (_, _, _) => false)
          and shipments.all_changes(before.shipments, (_, _, _) => false)),
    )

    booking_rules(before, after, edit tx)
    plan_rules(before, after, edit tx)
    sailing_rules(before, after, edit tx)

    // The rules look only at the rows that changed. These lines, like those that end
    // `sailing_rules`, say what holds of all the rows, and are proved of every route but never run.
    // A new store starts out that way.
    if not tx.skips_proof {
      proved require if before.has_current_stacks() { after.has_current_stacks() }
      proved require if before.has_sound_plans() { after.has_sound_plans() }

      // This is said plan by plan, since saved data may have an accepted one that breaks it.
      proved require every id: Text {
        if after.accepts_double_stowage(id) { before.accepts_double_stowage(id) }
      }
    }
  }
}

// ## The rules for bookings

fn booking_rules(before: State, after: State, edit tx: Tx) {
  declarations_stand = tx.keeps_rule(
    "a booking stays as its shipper declared it",
    after.bookings.all_changes(before.bookings, (_, was, now) => may_declare(tx, was, now)),
  )
  proved require declarations_stand

  only_weighbridges_weigh = tx.keeps_rule(
    "only a weighbridge sets a verified mass",
    after.bookings.all_changes(before.bookings, (_, was, now) => may_weigh(tx, was, now)),
  )
  proved require only_weighbridges_weigh

  weighings_are_in_order = tx.keeps_rule(
    "a weighing that gives its time replaces no later one",
    after.bookings.all_changes(before.bookings, (_, was, now) => is_in_order(tx, was, now)),
  )
  proved require weighings_are_in_order

  answers_stand = tx.keeps_rule(
    "an answer stands until the mass changes",
    after.bookings.all_changes(before.bookings, (_, was, now) => answer_stands(was, now)),
  )
  proved require answers_stand

  only_shippers_answer = tx.keeps_rule(
    "only a box's confirmed shipper answers for its mass",
    after.bookings.all_changes(before.bookings, (_, was, now) => may_answer(tx, was, now)),
  )
  proved require only_shippers_answer
}

// A shipper can cancel their booking until it's weighed, and a planner can remove any.
fn may_declare(tx: Tx, was: Booking?, now: Booking?) -> Bool {
  match (was, now) {
    (none, some(added)) => added.shipper_id == tx.user_id
    (some(first), some(edited)) =>
      edited.shipper_id == first.shipper_id and edited.declared_kg == first.declared_kg
    (some(removed), none) =>
      tx.role >= role.planner or (removed.shipper_id == tx.user_id and removed.weighing is none)
    (none, none) => true
  }
}

// A weighing can only be replaced by another, which names the key that made it.
fn may_weigh(tx: Tx, was: Booking?, now: Booking?) -> Bool {
  booking = now else return true
  if booking.weighing == was?.weighing { return true }

  latest = booking.weighing else return false
  role.weighbridge_key(tx.user_id) is some(key_id) and latest.key_id == key_id
}

// A box's time of weighing goes back only to the server's own, which is what a weighing has if it
// gives none.
fn is_in_order(tx: Tx, was: Booking?, now: Booking?) -> Bool {
  (some(first), some(last)) = (was?.weighing, now?.weighing) else return true
  last.at >= first.at or last.at == tx.now
}

// While the verified mass stays the same, an acceptance is final and a dispute can only be
// replaced.
fn answer_stands(was: Booking?, now: Booking?) -> Bool {
  (some(first), some(last)) = (was, now) else return true
  if first.verified_kg() != last.verified_kg() { return true }

  match first.answer {
    none => true
    some(:accepted) => last.answer is some(:accepted)
    some(:disputed(_)) => last.answer is not none
  }
}

// An answer that's carried over to another mass counts as a new one.
fn may_answer(tx: Tx, was: Booking?, now: Booking?) -> Bool {
  booking = now else return true
  is_unchanged = was is some(first)
    and first.answer == booking.answer
    and first.verified_kg() == booking.verified_kg()
  is_theirs = booking.shipper_id == tx.user_id and role.has_confirmed_address(tx)
  booking.answer is none or is_unchanged or is_theirs
}

// ## The rules for plans and their stacks

fn plan_rules(before: State, after: State, edit tx: Tx) {
  only_planners_stow = tx.keeps_rule(
    "a stack stays as a planner stowed it",
    after.stacks.all_changes(before.stacks, (_, was, now) => may_stow(tx, was, now)),
  )
  proved require only_planners_stow

  only_planners_plan = tx.keeps_rule(
    "only a planner makes, accepts or deletes a plan",
    after.plans.all_changes(before.plans, (id, was, now) => {
      may_plan(tx, was, now, is_overloaded: after.failing_count(id) > 0)
    }),
  )
  proved require only_planners_plan

  // A stack can go out of date by its own change, or by one to a booking that it already had. The
  // index is slow to read once a sailing has edited it, so that's looked up in `before`.
  tx.guard_rule(
    "a stack counts each box at its current mass",
    after.stacks.all_changes(before.stacks, (key, _, _) => after.is_stack_current(key))
      and after.bookings.all_changes(before.bookings, (number, _, now) => {
        keys = before.stacks.all_with_key(it => it.box, number).keys()
        keys.all(key => after.is_slot_current(key, number, now))
      }),
  )

  tx.guard_rule(
    "an accepted plan has no failing stack",
    after.plans.all_changes(before.plans, (id, _, _) => after.is_plan_sound(id))
      and after.stacks.all_changes(before.stacks, (key, _, _) => after.is_plan_sound(key.0)),
  )

  // A stack that's left behind would keep its boxes booked, and make their weighings fail.
  no_stack_is_left = tx.keeps_rule(
    "a plan's stacks are deleted with it",
    after.plans.all_changes(before.plans, (id, _, now) => {
      now is not none or after.stacks.count_under(id) == 0
    }),
  )
  proved require no_stack_is_left

  stacks_raise_revision = tx.keeps_rule(
    "a stack changes only along with its plan's revision",
    after.stacks.all_changes(before.stacks, (key, _, _) => {
      plan = after.plans.get(key.0) else return not after.stacks.has(key)
      first = before.plans.get(key.0) else return true
      plan.revision > first.revision
    }),
  )
  proved require stacks_raise_revision

  plans_raise_revision = tx.keeps_rule(
    "each change to a plan raises its revision",
    after.plans.all_changes(before.plans, (_, was, now) => {
      (some(first), some(last)) = (was, now) else return true
      last.revision > first.revision
    }),
  )
  proved require plans_raise_revision
}

// A weighing or an answer can change a plan's revision and its count of holds. A weighing can also
// withdraw its acceptance, if it's now overloaded.
fn may_plan(tx: Tx, was: Plan?, now: Plan?, is_overloaded: Bool) -> Bool {
  if tx.role >= role.planner { return true }

  (some(first), some(last)) = (was, now) else return false
  revised = Plan { ..first, revision: last.revision, held_count: last.held_count }
  if role.weighbridge_key(tx.user_id) is none {
    return role.has_confirmed_address(tx) and last == revised
  }

  last == revised or (is_overloaded and last == Plan { ..revised, is_accepted: false })
}

// Only a planner adds or removes a stack, or changes its limit or its boxes. A weighing changes
// just the masses, and another rule says to what.
fn may_stow(tx: Tx, was: Stack?, now: Stack?) -> Bool {
  if tx.role >= role.planner { return true }

  (some(first), some(last)) = (was, now) else return false
  role.weighbridge_key(tx.user_id) is not none and last.is_stowed_as(first)
}

fn State.is_stack_current(self, key: StackKey) -> Bool {
  stack = @stacks.get(key) else return true
  stack.sailed_at is not none
    or stack.slots.all(slot => @bookings.get(slot.number)?.counted_kg() == some(slot.kg))
}

fn State.is_slot_current(self, key: StackKey, number: Str, booking: Booking?) -> Bool {
  is_stale = @stacks.read(key, stack => {
    stack.sailed_at is none
      and stack.slots.any(slot => slot.number == number and booking?.counted_kg() != some(slot.kg))
  })

  is_stale != some(true)
}

fn State.is_plan_sound(self, id: Str) -> Bool {
  @plans.get(id)?.is_accepted != some(true) or @failing_count(id) == 0
}

// ## The rules for sailings

fn sailing_rules(before: State, after: State, edit tx: Tx) {
  sailing_is_final = after.plans.all_old_rows(before.plans, plan => plan.sailed_at is none)
    and after.stacks.all_old_rows(before.stacks, stack => stack.sailed_at is none)
    and after.shipments.all_old_rows(before.shipments, _ => false)
  tx.guard_rule("what has sailed is never changed or lost", sailing_is_final)

  tx.guard_rule(
    "a plan sails as it was accepted, with a record of each box",
    after.plans.all_changes(before.plans, (id, was, now) => after.may_sail(id, was, now))
      and after.stacks.all_changes(before.stacks, (key, was, now) => {
        after.sails_with_plan(key, was, now)
      }),
  )

  no_held_box_sails = tx.keeps_rule(
    "no held box sails",
    after.shipments.all_changes(before.shipments, (_, _, now) => {
      now is not some(record) or not record.booking.is_held()
    }),
  )
  proved require no_held_box_sails

  // A sailing has one key for each number, so a second record would take a second sailing.
  sailings =
    after.plans.total_change(before.plans, plan => if plan.sailed_at is none { 0 } else { 1 })
  tx.guard_rule(
    "a booking sails once, and becomes its record",
    sailings <= 1 and after.shipments.all_changes(before.shipments, (key, _, now) => {
      record = now else return true
      before.bookings.get(key.1) == some(record.booking)
        and not after.bookings.has(key.1)
        and after.is_aboard(key, record)
    }),
  )

  if not tx.skips_proof {
    proved require if before.has_stacks_in_step() {
      after.has_stacks_in_step() and sailing_is_final
    }

    proved require every id: Text {
      if after.has_sailed(id) and not before.has_sailed(id) {
        after.plans.row(id)?.is_accepted == some(true) and before.stows_each_once(id)
      }
    }

    proved require every key: ShipmentKey {
      if after.shipments.row(key) is some(record) and not before.shipments.has(key) {
        before.bookings.row(key.1) == some(record.booking) and not after.bookings.has(key.1)
      }
    }
  }
}

// A plan sails only if it stood accepted, and then so do all its stacks.
fn State.may_sail(self, id: Str, was: Plan?, now: Plan?) -> Bool {
  plan = now else return true
  plan.sailed_at is none
    or (was?.is_accepted == some(true)
      and plan.is_accepted
      and @stacks.keys_in(:under(id)).all(key => @stacks.get(key)?.sailed_at == plan.sailed_at))
}

// A record names one stack, so a box that's in two can't sail.
fn State.sails_with_plan(self, key: StackKey, was: Stack?, now: Stack?) -> Bool {
  sailed_at = @plans.get(key.0)?.sailed_at else return now?.sailed_at is none
  (some(first), some(last)) = (was, now) else return false
  last == Stack { ..first, sailed_at } and last.slots.all(slot => {
    @shipments.get((shipment.rank(sailed_at), slot.number)) is some(record)
      and (record.plan_id, record.stack) == key
  })
}

// The record's box is in the stack that it names, which sailed at the time in its key.
fn State.is_aboard(self, key: ShipmentKey, record: Shipment) -> Bool {
  @stacks.read((record.plan_id, record.stack), stack => {
    stack.sailed_at.map(time => shipment.rank(time)) == some(key.0)
      and stack.slots.any(slot => slot.number == key.1)
  }) else false
}

// ## What's proved of all the rows

// Until it sails, each stack counts each of its boxes at the verified mass, or at the declared one
// if there's none.
pub spec fn State.has_current_stacks(self) -> Bool {
  every key: StackKey {
    if @stacks.row(key) is some(stack) and stack.sailed_at is none {
      every slot in stack.slots { @counts(slot) }
    }
  }
}

pub spec fn State.counts(self, slot: Slot) -> Bool {
  @bookings.row(slot.number) is some(booking)
    and slot.kg
      == if booking.weighing is some(latest) { latest.verified_kg } else { booking.declared_kg }
}

// A stack has sailed just when its plan has.
spec fn State.has_stacks_in_step(self) -> Bool {
  every key: StackKey {
    if @stacks.row(key) is some(stack) { (stack.sailed_at is not none) == @has_sailed(key.0) }
  }
}

pub spec fn State.has_sailed(self, plan_id: Str) -> Bool {
  @plans.row(plan_id) is some(plan) and plan.sailed_at is not none
}

// No accepted plan has a stack that's over its limit.
pub spec fn State.has_sound_plans(self) -> Bool {
  every id: Text {
    if @plans.row(id) is some(plan) and plan.is_accepted { @is_within_limits(id) }
  }
}

pub spec fn State.is_within_limits(self, plan_id: Str) -> Bool {
  every key: StackKey {
    if key.0 == plan_id and @stacks.row(key) is some(stack) {
      stack.slots.sum(slot => slot.kg) <= stack.limit_kg
    }
  }
}

// The plan is accepted, though it has a box in two of its stacks.
spec fn State.accepts_double_stowage(self, id: Str) -> Bool {
  @plans.row(id) is some(plan) and plan.is_accepted and not @stows_each_once(id)
}

pub spec fn State.stows_each_once(self, plan_id: Str) -> Bool {
  every number: Text { not @stows_twice(plan_id, number) }
}

pub spec fn State.stows_twice(self, plan_id: Str, number: Str) -> Bool {
  any one: StackKey, other: StackKey {
    one != other
      and one.0 == plan_id
      and other.0 == plan_id
      and @stows(one, number)
      and @stows(other, number)
  }
}

// The stack has the number's present booking, which one that has sailed never does.
pub spec fn State.stows(self, key: StackKey, number: Str) -> Bool {
  @stacks.row(key) is some(stack) and stack.sailed_at is none and stack.has_box(number)
}

pub proof fn new_state_is_valid() {
  claim State {}.has_current_stacks()
    and State {}.has_sound_plans()
    and State {}.has_stacks_in_step()
}

// ## What a route leaves alone
// The rules let a planner change any plan and remove any booking, so each route claims one of
// these.

// The two have the same rows, apart from the booking of this number.
pub spec fn State.differs_only_in_booking(self, other: State, number: Str) -> Bool {
  @bookings.differs_only_at(other.bookings, number)
    and @plans.contents() == other.plans.contents()
    and @stacks.contents() == other.stacks.contents()
    and @shipments.contents() == other.shipments.contents()
}

// The two have the same plans, apart from their revisions and their counts of holds.
pub spec fn State.has_same_plans(self, other: State) -> Bool {
  every id: Text {
    match (@plans.row(id), other.plans.row(id)) {
      (some(one), some(two)) => one
        == Plan { ..two, revision: one.revision, held_count: one.held_count }
      (none, none) => true
      else => false
    }
  }
}

// The two have the same rows, apart from this plan and its stacks.
pub spec fn State.differs_only_in_plan(self, other: State, id: Str) -> Bool {
  @bookings.contents() == other.bookings.contents()
    and @shipments.contents() == other.shipments.contents()
    and @plans.differs_only_at(other.plans, id)
    and every key: StackKey { key.0 == id or @stacks.row(key) == other.stacks.row(key) }
}
