// Who may do what. Handlers don't test the caller themselves.
import error
import server/http { SignedIn }
import server/members { Members }
import server/saved_state { Tx }
import server/store
import server/verbs
import ./booking { Booking, Status }
import ./role
import ./shipment { Filter, Shipment, ShipmentKey }
import ./state { State }

// main.stet makes the admin's role the staff role.
pub type Admin = http.Staff<Text>

pub type Planner = verbs.HasRole<Text, role.planner>

// Each change that a planner makes begins with this. Its route has tested the role already, but a
// proof of `State.rules` only knows what the change itself tests.
pub fn permit_planning(tx: Tx) {
  if tx.role < role.planner { fail error.forbidden() }
}

// A stream outlasts the check that let its caller in, so it asks this before each event.
pub fn is_still_planner(planner: Planner, everyone: Members) -> Bool {
  everyone.get(planner.caller.id) is some(member) and member.role >= role.planner
}

// A planner sees every booking. To anyone else, another's gets 404, as if it didn't exist.
pub fn booking_to_show(state: State, caller: SignedIn<Text>, number: Str) -> Booking {
  claim if succeeds {
    result.shipper_id == caller.id or caller.role >= role.planner
  }

  booking = error.found(state.bookings.get(number))
  if booking.shipper_id != caller.id and caller.role < role.planner { fail error.not_found() }
  booking
}

// A page of the bookings that the caller may see, in the order of their numbers. With a `status`,
// it's only those that have it.
pub fn bookings_to_list(
  state: State,
  caller: SignedIn<Text>,
  status: Status?,
  from: Str,
  limit: Int,
) -> store.Page<(Text, Booking)> {
  claim if succeeds and caller.role < role.planner {
    every (number, booking) in result.items {
      state.bookings.row(number) == some(booking) and booking.shipper_id == caller.id
    }
  }

  rows = match (caller.role >= role.planner, status) {
    (true, none) => return state.bookings.all().page(from, limit, numbered)
    (true, some(wanted)) => state.bookings.all_with_key(it => it.status, wanted.name)
    (false, none) => state.bookings.all_with_key(it => it.shipper, caller.id)
    (false, some(wanted)) =>
      state.bookings.all_with_key(it => it.shipper_and_status, (caller.id, wanted.name))
  }

  rows.page(from, limit, numbered)
}

fn numbered(number: Text, booking: Booking) -> (Text, Booking)? { (number, booking) }

// What a caller may see of a record. The last two fields are only for a planner.
pub data VisibleShipment {
  number: Text,
  booking: Booking,
  was_confirmed: Bool,
  vessel: Text,
  sailed_at: Moment,
  plan_id: Text?,
  stack: Text?,
}

// A page of the records that the caller may see and that match the filter, the latest sailing
// first.
pub fn shipments_to_list(
  state: State,
  caller: SignedIn<Text>,
  filter: Filter,
  from: Str,
  limit: Int,
) -> store.Page<VisibleShipment> {
  claim if succeeds and caller.role < role.planner {
    every shown in result.items { is_own_record(state, caller.id, shown) }
  }

  claim succeeds
    == (caller.role >= role.planner or (filter.plan_id is none and filter.stack is none))

  // Each record shows the values that were asked for.
  claim if succeeds {
    every shown in result.items {
      (filter.number is none or filter.number == some(shown.number))
        and (filter.vessel is none or filter.vessel == some(shown.vessel))
        and (filter.plan_id is none or filter.plan_id == shown.plan_id)
        and (filter.stack is none or filter.stack == shown.stack)
    }
  }

  // A shipper could otherwise learn where their box was, by trying each name.
  is_planner = caller.role >= role.planner
  if not is_planner and (filter.plan_id is not none or filter.stack is not none) {
    fail error.forbidden("only a planner may filter by plan_id or stack")
  }

  page = records_to_list(state, caller, filter, from, limit)
  items = page.items.map(((key, record)) => visible(state, key, record, is_planner))
  store.Page { items, next: page.next }
}

fn records_to_list(
  state: State,
  caller: SignedIn<Text>,
  filter: Filter,
  from: Str,
  limit: Int,
) -> store.Page<(ShipmentKey, Shipment)> {
  claim if succeeds and caller.role < role.planner {
    every (key, record) in result.items {
      state.shipments.row(key) == some(record) and record.booking.shipper_id == caller.id
    }
  }

  claim if succeeds {
    every (key, record) in result.items { is_match(state, filter, key, record) }
  }

  rows = match (caller.role >= role.planner, filter.number) {
    (true, none) => {
      var all = state.shipments.all()

      // This only saves time. An empty plan can have the same rank as another.
      if filter.plan_id is some(id) {
        sailed_at = state.plans.get(id)?.sailed_at else return store.Page {}
        all = all.under(shipment.rank(sailed_at))
      }

      return all.page(from, limit, (key, record) => {
        if not is_match(state, filter, key, record) { return none }
        (key, record)
      })
    }
    (false, none) => state.shipments.all_with_key(it => it.shipper, caller.id)
    (_, some(wanted)) => state.shipments.all_with_key(it => it.number, wanted)
  }

  rows.page(from, limit, (key, record) => {
    if caller.role < role.planner and record.booking.shipper_id != caller.id { return none }
    if not is_match(state, filter, key, record) { return none }
    (key, record)
  })
}

fn is_match(state: State, filter: Filter, key: ShipmentKey, record: Shipment) -> Bool {
  (filter.number is not some(number) or key.1 == number)
    and (filter.plan_id is not some(id) or record.plan_id == id)
    and (filter.stack is not some(name) or record.stack == name)
    and (filter.vessel is not some(vessel)
      or state.plans.get(record.plan_id)?.vessel == some(vessel))
}

fn visible(state: State, key: ShipmentKey, record: Shipment, is_planner: Bool) -> VisibleShipment {
  plan = state.plans.get(record.plan_id) else panic("a plan that has sailed is never deleted")
  VisibleShipment {
    number: key.1,
    booking: record.booking,
    was_confirmed: record.was_confirmed,
    vessel: plan.vessel,
    sailed_at: plan.sailed_at else panic("a record's plan has sailed"),
    plan_id: if is_planner { record.plan_id } else { none },
    stack: if is_planner { record.stack } else { none },
  }
}

// It's one of this shipper's records, with nothing of its plan but the vessel and the time.
spec fn is_own_record(state: State, shipper_id: Str, shown: VisibleShipment) -> Bool {
  shown.booking.shipper_id == shipper_id
    and shown.plan_id is none
    and shown.stack is none
    and any key: ShipmentKey {
      key.1 == shown.number
        and state.shipments.row(key) is some(record)
        and record.booking == shown.booking
        and state.plans.row(record.plan_id) is some(plan)
        and plan.vessel == shown.vessel
        and plan.sailed_at == some(shown.sailed_at)
    }
}

// Returns the id of the key that a change is made with, and refuses anyone but a weighbridge.
pub fn weighbridge_key(tx: Tx) -> Text {
  role.weighbridge_key(tx.user_id) else fail error.forbidden("only a weighbridge may do that")
}

// Only its own shipper may accept or dispute a box's mass, and only with a confirmed address.
pub fn booking_to_answer(state: State, tx: Tx, number: Str) -> Booking {
  booking = error.found(state.bookings.get(number))
  if booking.shipper_id != tx.user_id { fail error.not_found() }
  if not role.has_confirmed_address(tx) {
    fail error.forbidden("confirm your address first", code: "address_unconfirmed")
  }

  booking
}

// A planner may remove any booking. A shipper may cancel their own until it's weighed, but not
// afterward, or they could wipe out a verified mass by booking the box again.
pub fn permit_removal(state: State, tx: Tx, number: Str) {
  booking = error.found(state.bookings.get(number))
  if tx.role >= role.planner { return }
  if booking.shipper_id != tx.user_id { fail error.not_found() }
  if booking.weighing is not none {
    fail error.forbidden("only a planner may remove a box that's been weighed", code: "weighed")
  }
}
