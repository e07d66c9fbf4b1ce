// Finding the records of what has sailed. src/access.stet says which of them a caller may see.
import server/http { SignedIn }
import server/store
import ./access
import ./booking { Booking }
import ./role
import ./shipment { Filter, Shipment, ShipmentKey }
import ./state { State }

// What a caller may see of a record. The last two fields are only for a planner.
pub data VisibleShipment {
  number: Text,
  booking: Booking,
  was_confirmed: Bool,
  vessel: Text,
  sailed_at: Moment,
  plan_id: Text?,
  stack: Text?,
}

// A page of the records that the caller may see and that match the filter, the latest sailing
// first.
pub fn page(
  state: State,
  caller: SignedIn<Text>,
  filter: Filter,
  from: Str,
  limit: Int,
) -> store.Page<VisibleShipment> {
  claim if succeeds and caller.role < role.planner {
    every shown in result.items { is_own_record(state, caller.id, shown) }
  }

  claim succeeds
    == (caller.role >= role.planner or (filter.plan_id is none and filter.stack is none))

  // Each record shows the values that were asked for.
  claim if succeeds {
    every shown in result.items {
      (filter.number is none or filter.number == some(shown.number))
        and (filter.vessel is none or filter.vessel == some(shown.vessel))
        and (filter.plan_id is none or filter.plan_id == shown.plan_id)
        and (filter.stack is none or filter.stack == shown.stack)
    }
  }

  access.permit_filter(caller, filter)
  found = find(state, Search { caller, filter, from, limit })
  shows_stowage = access.sees_stowage(caller)
  items = found.items.map(((key, record)) => visible(state, key, record, shows_stowage))
  store.Page { items, next: found.next }
}

type Search { caller: read SignedIn<Text>, filter: read Filter, from: Str, limit: Int }

// Which rows it goes through only saves time, since `matches_among` tests each of them.
fn find(state: State, search: Search) -> store.Page<(ShipmentKey, Shipment)> {
  claim if succeeds and search.caller.role < role.planner {
    every (key, record) in result.items {
      state.shipments.row(key) == some(record) and record.booking.shipper_id == search.caller.id
    }
  }

  claim if succeeds {
    every (key, record) in result.items { is_match(state, search.filter, key, record) }
  }

  if search.filter.number is some(number) {
    return matches_among(state.shipments.all_with_key(it => it.number, number), state, search)
  }

  if not access.sees_every_shipper(search.caller) {
    own = state.shipments.all_with_key(it => it.shipper, search.caller.id)
    return matches_among(own, state, search)
  }

  // An empty plan can have the same rank as another, so these rows may not be its own.
  if search.filter.plan_id is some(id) {
    sailed_at = state.plans.get(id)?.sailed_at else return store.Page {}
    return matches_among(state.shipments.all().under(shipment.rank(sailed_at)), state, search)
  }

  matches_among(state.shipments.all(), state, search)
}

inline fn matches_among<O: store.Order<ShipmentKey, Shipment, store.InMemory>>(
  take rows: store.Iter<ShipmentKey, Shipment, store.InMemory, O>,
  state: State,
  search: Search,
) -> store.Page<(ShipmentKey, Shipment)> {
  rows.page(search.from, search.limit, (key, record) => {
    if not access.may_see(search.caller, record.booking) { return none }
    if not is_match(state, search.filter, key, record) { return none }
    (key, record)
  })
}

fn is_match(state: State, filter: Filter, key: ShipmentKey, record: Shipment) -> Bool {
  (filter.number is not some(number) or key.1 == number)
    and (filter.plan_id is not some(id) or record.plan_id == id)
    and (filter.stack is not some(name) or record.stack == name)
    and (filter.vessel is not some(vessel)
      or state.plans.get(record.plan_id)?.vessel == some(vessel))
}

fn visible(
  state: State,
  key: ShipmentKey,
  record: Shipment,
  shows_stowage: Bool,
) -> VisibleShipment {
  plan = state.plans.get(record.plan_id) else panic("a plan that has sailed is never deleted")
  VisibleShipment {
    number: key.1,
    booking: record.booking,
    was_confirmed: record.was_confirmed,
    vessel: plan.vessel,
    sailed_at: plan.sailed_at else panic("a record's plan has sailed"),
    plan_id: if shows_stowage { record.plan_id } else { none },
    stack: if shows_stowage { record.stack } else { none },
  }
}

// It's one of this shipper's records, with nothing of its plan but the vessel and the time.
spec fn is_own_record(state: State, shipper_id: Str, shown: VisibleShipment) -> Bool {
  shown.booking.shipper_id == shipper_id
    and shown.plan_id is none
    and shown.stack is none
    and any key: ShipmentKey {
      key.1 == shown.number
        and state.shipments.row(key) is some(record)
        and record.booking == shown.booking
        and state.plans.row(record.plan_id) is some(plan)
        and plan.vessel == shown.vessel
        and plan.sailed_at == some(shown.sailed_at)
    }
}
