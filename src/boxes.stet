// The routes by which shippers book boxes, and answer for those that are out of tolerance.
part privacy

import error
import json { Json }
import server/http { Created, Reply, Request, Response, SignedIn }
import server/members { Members }
import server/saved_state { Tx }
import server/store
import server/verbs { Verbs }
import ./access
import ./booking { Answer, Booking, BoxNumber, Reason, Status }
import ./mass { Kg }
import ./paging { PageSize }
import ./planning
import ./role
import ./room
import ./saving
import ./state { database, StackKey, State }
import ./turns

const max_bookings_per_shipper = 50_000

pub fn add_routes(edit router: http.Router<Text>) {
  router.read("GET /boxes", list)
  router.read("GET /boxes/:number", show)
  router.with(turns.writes, group => {
    group.write("POST /boxes", book)
    group.write("POST /boxes/:number/accept", accept)
    group.write("POST /boxes/:number/dispute", dispute)
    group.write("DELETE /boxes/:number", remove)
  })
}

pub data ShipperView { address: Text, is_confirmed: Bool }

pub fn shipper_view(booking: Booking, everyone: Members) -> ShipperView {
  shipper = everyone.get(booking.shipper_id) else panic("no account is ever removed")
  ShipperView { address: shipper.name, is_confirmed: not shipper.unconfirmed }
}

pub data WeighingView { verified_kg: Int, allowed_gap_kg: Int, key_id: Text, at: Moment }

pub data BoxView is Json {
  number: Text,
  shipper: ShipperView,
  status: Status,
  declared_kg: Int,
  weighing: WeighingView?,
  dispute_reason: Text?,
}

pub fn box_view(number: Str, booking: Booking, everyone: Members) -> BoxView {
  weighing = booking.weighing.map(latest => WeighingView {
    verified_kg: latest.verified_kg,
    allowed_gap_kg: latest.tolerance.allowed_gap_kg(booking.declared_kg),
    key_id: latest.key_id,
    at: latest.at,
  })

  dispute_reason: Text? = if booking.answer is some(:disputed(reason)) { reason } else { none }
  BoxView {
    number,
    shipper: shipper_view(booking, everyone),
    status: booking.status(),
    declared_kg: booking.declared_kg,
    weighing,
    dispute_reason,
  }
}

data NewBooking is Json { number: BoxNumber, declared_kg: Kg }

fn book(caller: SignedIn<Text>, request: Request, new: NewBooking) -> Response {
  _turn = turns.wait_for_turn(request)
  is_full = room.is_full_for(caller)
  database.write(request, caller, (state, tx) => {
    claim if succeeds {
      state.bookings.row(new.number)
          == some(Booking { shipper_id: tx.user_id, declared_kg: new.declared_kg })
        and state.differs_only_in_booking(old state, new.number)
    }

    reply = book_box(edit state, tx, new)
    if is_full { fail room.refusal() }  // A repeat, or any other refusal, comes first.
    reply
  })
}

fn book_box(edit state: State, tx: Tx, new: NewBooking) -> Response {
  booking = Booking { shipper_id: tx.user_id, declared_kg: new.declared_kg }
  add_booking(edit state, new.number, booking, max_bookings_per_shipper)
  Created(box_view(new.number, booking, tx.members)).respond()
}

fn add_booking(edit state: State, number: Str, booking: Booking, quota: Int) {
  if state.bookings.has(number) {
    fail error.conflict("that box is already booked", code: "already_booked")
  }

  if state.bookings.count_by(it => it.shipper, booking.shipper_id) >= quota {
    fail error.conflict("a shipper may have {quota} bookings at a time", code: "too_many_bookings")
  }

  state.bookings.insert(number, booking)
}

fn show(caller: SignedIn<Text>, request: Request, number: BoxNumber) -> BoxView {
  booking = database.read(request, state => access.booking_to_show(state, caller, number))
  box_view(number, booking, database.members())
}

data Wanted is http.Query { status: Status?, from: Text = "", limit: PageSize = paging.usual_size }
data BoxList is Json { boxes: List<BoxView>, next: Text? }

fn list(caller: SignedIn<Text>, request: Request, wanted: Wanted) -> BoxList {
  page = database.read(request, state => {
    bookings_to_list(state, caller, wanted.status, wanted.from, wanted.limit)
  })

  everyone = database.members()
  boxes = page.items.map(((number, booking)) => box_view(number, booking, everyone))
  BoxList { boxes, next: page.next }
}

// A page of the bookings that the caller may see, in the order of their numbers. With a `status`,
// it's only those that have it.
fn bookings_to_list(
  state: State,
  caller: SignedIn<Text>,
  status: Status?,
  from: Str,
  limit: Int,
) -> store.Page<(Text, Booking)> {
  claim if succeeds and caller.role < role.planner {
    every (number, booking) in result.items {
      state.bookings.row(number) == some(booking) and booking.shipper_id == caller.id
    }
  }

  rows = match (access.sees_every_shipper(caller), status) {
    (true, none) => return state.bookings.all().page(from, limit, numbered)
    (true, some(wanted)) => state.bookings.all_with_key(it => it.status, wanted.name)
    (false, none) => state.bookings.all_with_key(it => it.shipper, caller.id)
    (false, some(wanted)) =>
      state.bookings.all_with_key(it => it.shipper_and_status, (caller.id, wanted.name))
  }

  rows.page(from, limit, numbered)
}

fn numbered(number: Text, booking: Booking) -> (Text, Booking)? { (number, booking) }

data Acceptance is Json { verified_kg: Kg }
data Dispute is Json { verified_kg: Kg, reason: Reason = "" }

fn accept(
  caller: SignedIn<Text>,
  request: Request,
  number: BoxNumber,
  sent: Acceptance,
) -> Response {
  claim before save_answer(_, _, box, kg, answer) {
    box == number and kg == sent.verified_kg and answer is :accepted
  }

  save_answer(caller, request, number, sent.verified_kg, :accepted)
}

fn dispute(caller: SignedIn<Text>, request: Request, number: BoxNumber, sent: Dispute) -> Response {
  claim before save_answer(_, _, box, kg, answer) {
    box == number and kg == sent.verified_kg and answer == :disputed(sent.reason)
  }

  save_answer(caller, request, number, sent.verified_kg, :disputed(sent.reason))
}

fn save_answer(
  caller: SignedIn<Text>,
  request: Request,
  number: Str,
  named_kg: Kg,
  answer: Answer,
) -> Response {
  _turn = turns.wait_for_turn(request)
  database.write(request, caller, (state, tx) => {
    // The box's confirmed shipper can always answer for its latest mass, while that's open.
    claim succeeds
      == ((old state).bookings.row(number) is some(was)
        and was.shipper_id == tx.user_id
        and role.has_confirmed_address(old tx)
        and was.verified_kg() == some(named_kg)
        and was.status() is :out_of_tolerance | :disputed)

    // What's saved is their answer, beside the mass that they named.
    claim if succeeds {
      state.bookings.row(number) is some(saved)
        and saved.answer == some(answer)
        and saved.verified_kg() == some(named_kg)
        and state.bookings.differs_only_at((old state).bookings, number)
        and state.stacks.contents() == (old state).stacks.contents()
        and state.has_same_plans(old state)
    }

    // The watchers of each plan that has the box are watching its revision.
    claim if succeeds {
      every key: StackKey {
        if state.stows(key, number) { planning.is_revised(old state, state, key.0) }
      }
    }

    answer_box(edit state, tx, number, named_kg, answer)
  })
}

fn answer_box(edit state: State, tx: Tx, number: Str, named_kg: Kg, answer: Answer) -> Response {
  var booking = access.booking_to_answer(state, tx, number)
  was_held = booking.is_held()
  booking.give_answer(named_kg, answer)
  state.bookings.put(number, booking)
  planning.recheck_holds(edit state, number, was_held)
  http.json_of(200, box_view(number, booking, tx.members))
}

// This frees the box's number for its next booking.
fn remove(caller: SignedIn<Text>, request: Request, number: BoxNumber) -> Response {
  _turn = turns.wait_for_turn(request)
  saving.write_removal(request, caller, (state, tx) => {
    claim if succeeds {
      not state.bookings.has(number) and state.differs_only_in_booking(old state, number)
    }

    remove_box(edit state, tx, number)
  })
}

fn remove_box(edit state: State, tx: Tx, number: Str) -> Response {
  access.permit_removal(state, tx, number)
  if state.is_stowed(number) {
    fail error.conflict("the box is in a stack", code: "in_a_stack")
  }

  state.bookings.remove(number)
  http.empty(204)
}
