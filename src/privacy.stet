// Proves that what a shipper is sent doesn't depend on another shipper's boxes, or on a stow plan.
// Nothing calls this code. Each function makes one request of any two states that the shipper isn't
// meant to tell apart, and compares the replies or the refusals. Add one for each new route that a
// shipper may call.
part of boxes

import ./records
import ./shipment

type Outcome<T> = replied(T) | refused(error.Error)

fn outcome<T>(request: fn() -> T fails error.Error) -> Outcome<T> {
  :replied(request() catch refusal { return :refused(refusal) })
}

// This doesn't call access.stet, or a mistake there would change the rule along with the code.
fn own_booking(state: State, shipper_id: Str, number: Str) -> Booking? {
  booking = try state.bookings.get(number)
  if booking.shipper_id == shipper_id { booking } else { none }
}

fn look_alike(one: State, other: State, shipper_id: Str, number: Str) -> Bool {
  own_booking(one, shipper_id, number) == own_booking(other, shipper_id, number)
}

// Showing a box depends only on the shipper's own booking of that number.
pub fn showing_tells_nothing(
  one: State,
  other: State,
  caller: SignedIn<Text>,
  number: Str,
) -> ProofOnly<Bool> fails nothing {
  claim result

  if caller.role >= role.planner or not look_alike(one, other, caller.id, number) {
    return proof_only(true)
  }

  first = outcome(() => access.booking_to_show(one, caller, number))
  second = outcome(() => access.booking_to_show(other, caller, number))
  proof_only(identical(first, second))
}

// A list doesn't depend on the plans or their stacks. `bookings_to_list` says whose boxes it has.
pub fn listing_tells_nothing(
  one: State,
  edit other: State,
  caller: SignedIn<Text>,
  status: Status?,
  from: Str,
  limit: PageSize,
) -> ProofOnly<Bool> fails nothing {
  claim result

  other.bookings = copy one.bookings
  first = outcome(() => bookings_to_list(one, caller, status, from, limit))
  second = outcome(() => bookings_to_list(other, caller, status, from, limit))
  proof_only(identical(first, second))
}

// A list of records doesn't depend on any booking or stack. `records.page` says whose records
// it has, and what it takes from their plans.
pub fn listing_records_tells_nothing(
  one: State,
  edit other: State,
  caller: SignedIn<Text>,
  filter: shipment.Filter,
  from: Str,
  limit: PageSize,
) -> ProofOnly<Bool> fails nothing {
  claim result

  other.shipments = copy one.shipments
  other.plans = copy one.plans
  first = outcome(() => records.page(one, caller, filter, from, limit))
  second = outcome(() => records.page(other, caller, filter, from, limit))
  proof_only(identical(first, second))
}

// Answering depends only on their own booking of that number.
pub fn answering_tells_nothing(
  edit one: State,
  edit other: State,
  tx: Tx,
  number: Str,
  named_kg: Kg,
  answer: Answer,
) -> ProofOnly<Bool> fails nothing {
  claim result

  if not look_alike(one, other, tx.user_id, number) { return proof_only(true) }

  first = outcome(() => answer_box(edit one, tx, number, named_kg, answer))
  second = outcome(() => answer_box(edit other, tx, number, named_kg, answer))
  proof_only(identical(first, second))
}

// Booking depends only on whether the number is taken, and on how many bookings they have.
pub fn booking_tells_only_if_taken(
  edit one: State,
  edit other: State,
  tx: Tx,
  number: BoxNumber,
  declared_kg: Kg,
) -> ProofOnly<Bool> fails nothing {
  claim result

  if one.bookings.has(number) != other.bookings.has(number)
      or one.bookings.count_by(it => it.shipper, tx.user_id)
        != other.bookings.count_by(it => it.shipper, tx.user_id) {
    return proof_only(true)
  }

  first = outcome(() => book_box(edit one, tx, NewBooking { number, declared_kg }))
  second = outcome(() => book_box(edit other, tx, NewBooking { number, declared_kg }))
  proof_only(identical(first, second))
}

// Canceling depends only on their own booking and, if that's unweighed, on whether it's in any
// stack.
pub fn canceling_tells_only_if_stowed(
  edit one: State,
  edit other: State,
  tx: Tx,
  number: Str,
) -> ProofOnly<Bool> fails nothing {
  claim result

  if tx.role >= role.planner or not look_alike(one, other, tx.user_id, number) {
    return proof_only(true)
  }

  is_unweighed = own_booking(one, tx.user_id, number) is some(own) and own.weighing is none
  if is_unweighed and is_stowed(one, number) != is_stowed(other, number) { return proof_only(true) }

  first = outcome(() => remove_box(edit one, tx, number))
  second = outcome(() => remove_box(edit other, tx, number))
  proof_only(identical(first, second))
}

fn is_stowed(state: State, number: Str) -> Bool { state.stacks.count_by(it => it.box, number) > 0 }
