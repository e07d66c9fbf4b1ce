// Who may do what. Handlers don't test the caller themselves.
import error
import server/http { SignedIn }
import server/members { Members }
import server/saved_state { Tx }
import server/verbs
import ./booking { Booking }
import ./role
import ./shipment { Filter }
import ./state { State }

// main.stet makes the admin's role the staff role.
pub type Admin = http.Staff<Text>

pub type Planner = verbs.HasRole<Text, role.planner>

// Each change that a planner makes begins with this. Its route has tested the role already, but a
// proof of `State.rules` only knows what the change itself tests.
pub fn permit_planning(tx: Tx) {
  if tx.role < role.planner { fail error.forbidden() }
}

// A stream outlasts the check that let its caller in, so it asks this before each event.
pub fn is_still_planner(planner: Planner, everyone: Members) -> Bool {
  everyone.get(planner.caller.id) is some(member) and member.role >= role.planner
}

// A planner sees every shipper's bookings and records, and anyone else sees only their own.
pub fn sees_every_shipper(caller: SignedIn<Text>) -> Bool { caller.role >= role.planner }

pub fn may_see(caller: SignedIn<Text>, booking: Booking) -> Bool {
  sees_every_shipper(caller) or booking.shipper_id == caller.id
}

// One that the caller may not see gets 404, as if it didn't exist.
pub fn booking_to_show(state: State, caller: SignedIn<Text>, number: Str) -> Booking {
  claim if succeeds {
    result.shipper_id == caller.id or caller.role >= role.planner
  }

  booking = error.found(state.bookings.get(number))
  if not may_see(caller, booking) { fail error.not_found() }
  booking
}

// Only a planner may know a record's plan and stack.
pub fn sees_stowage(caller: SignedIn<Text>) -> Bool { caller.role >= role.planner }

// A shipper could otherwise learn where their box was, by trying each name.
pub fn permit_filter(caller: SignedIn<Text>, filter: Filter) {
  if not sees_stowage(caller) and (filter.plan_id is not none or filter.stack is not none) {
    fail error.forbidden("only a planner may filter by plan_id or stack")
  }
}

// Anyone can become a shipper, so only a planner is known not to be a stranger.
pub fn may_be_stranger(caller: SignedIn<Text>) -> Bool { caller.role < role.planner }

// Returns the id of the key that a change is made with, and refuses anyone but a weighbridge.
pub fn weighbridge_key(tx: Tx) -> Text {
  role.weighbridge_key(tx.user_id) else fail error.forbidden("only a weighbridge may do that")
}

// Only its own shipper may accept or dispute a box's mass, and only with a confirmed address.
pub fn booking_to_answer(state: State, tx: Tx, number: Str) -> Booking {
  booking = error.found(state.bookings.get(number))
  if booking.shipper_id != tx.user_id { fail error.not_found() }
  if not role.has_confirmed_address(tx) {
    fail error.forbidden("confirm your address first", code: "address_unconfirmed")
  }

  booking
}

// A planner may remove any booking. A shipper may cancel their own until it's weighed, but not
// afterward, or they could wipe out a verified mass by booking the box again.
pub fn permit_removal(state: State, tx: Tx, number: Str) {
  booking = error.found(state.bookings.get(number))
  if tx.role >= role.planner { return }
  if booking.shipper_id != tx.user_id { fail error.not_found() }
  if booking.weighing is not none {
    fail error.forbidden("only a planner may remove a box that's been weighed", code: "weighed")
  }
}
