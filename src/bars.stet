// The routes by which the admin bars an account. A bar is the library's `disabled`.
import error
import json { Json }
import runtime
import serving
import server/http { Request, Response }
import server/members { Member }
import server/saved_state { Tx }
import server/verbs { Verbs }
import ./access { Admin }
import ./role
import ./state { database, StackKey, State }
import ./turns

// The memory that a change holds for each booking that it removes. This is twice what was measured.
const bytes_per_removal = 2_000

pub fn add_routes(edit router: http.Router<Text>) {
  router.read("GET /barred", list)
  router.with(turns.writes, group => {
    group.write("POST /barred", impose)
    group.write("DELETE /barred/:id", lift)
  })
}

data NewBar is Json { address: Text }
data Receipt is Json { id: Text, address: Text, removed: Int, kept: Int }

// A bar and its removals are one change, unless memory is too short for that. Then the account is
// barred in the first of several, and the reply waits for the last.
fn impose(admin: Admin, request: Request, sent: NewBar) -> Response {
  claim before bar_in_full(_, _, address, _, _) { address == sent.address }
  claim before bar_in_part(_, address, _) { address == sent.address }

  _turn = turns.wait_for_turn(request)
  var removed = 0
  loop {
    most = removals_that_fit()
    if bar_in_full(admin, request, sent.address, most, removed) is some(reply) { return reply }
    removed += bar_in_part(admin, sent.address, most)
  }
}

// The runtime stops a request that takes too much of the memory that's left, even one that would
// free some. On a full server that's about a seventieth of the limit.
fn removals_that_fit() -> Int {
  (some(limit), some(in_use)) =
    (runtime.read(:memory_limit), runtime.read(:memory)) else return Size.max_items()
  max(serving.may_hold(in_use, limit) / bytes_per_removal, 1)
}

// Returns none, and saves nothing, if there are more than `most` bookings to remove.
fn bar_in_full(
  admin: Admin,
  request: Request,
  address: Str,
  most: Int,
  removed_earlier: Int,
) -> Response? {
  database.write(request, admin, (state, tx) => {
    claim if succeeds {
      (old tx).members.any_by_name(address) is some(barred)
        and lacks_only_unused(old state, state, barred.id)
        and every number: Text {
          if is_unused(old state, barred.id, number) { not state.bookings.has(number) }
        }
    }

    member = shut_out(edit tx, admin, address)
    unused = unused_bookings(state, member.id, most + 1)
    if unused.size > most {
      tx.rollback()  // This lets the request write again.
      fail error.conflict(code: "needs_batches")
    }

    remove_bookings(edit state, unused)
    removed = removed_earlier + unused.size
    kept = state.bookings.count_by(it => it.shipper, member.id)
    http.json_of(200, Receipt { id: member.id, address: member.name, removed, kept })
  }) catch refusal {
    if refusal.client_code() != "needs_batches" { fail refusal }
    return none
  }
}

// Returns how many bookings it removed.
fn bar_in_part(admin: Admin, address: Str, most: Int) -> Int {
  database.change(admin, (state, tx) => {
    claim if succeeds {
      (old tx).members.any_by_name(address) is some(barred)
        and lacks_only_unused(old state, state, barred.id)
    }

    member = shut_out(edit tx, admin, address)
    unused = unused_bookings(state, member.id, most)
    remove_bookings(edit state, unused)
    unused.size
  })
}

fn shut_out(edit tx: Tx, admin: Admin, address: Str) -> Member {
  access.permit_planning(tx)
  member = tx.members.any_by_name(address) else fail error.not_found("no member has that address")
  if member.role >= role.planner {
    fail error.conflict("a planner or an admin can't be barred", code: "is_staff")
  }

  members.disable(edit tx, member.id, members.as_staff(admin), database)
  member
}

// Returns the numbers of the shipper's unused bookings, or of the first `most` of them.
fn unused_bookings(state: State, shipper_id: Str, most: Int) -> List<Text> {
  claim every number in result { is_unused(state, shipper_id, number) }
  claim if result.size < most {
    every number: Text {
      if is_unused(state, shipper_id, number) { result.has(number) }
    }
  }

  var unused = List<Text>()
  for row in state.bookings.all_with_key(it => it.shipper, shipper_id) {
    invariant every number: Text {
      if is_unused(state, shipper_id, number) {
        unused.has(number) or _rest.rows_left().has(number)
      }
    }

    if unused.size >= most { break }
    box = row.key()
    if row.value().weighing is none and not state.is_stowed(box) { unused.push(box) }
  }

  unused
}

fn remove_bookings(edit state: State, numbers: [Text]) {
  claim every number: Text {
    state.bookings.row(number)
      == if numbers.has(number) { none } else { (old state).bookings.row(number) }
  }

  for removed in numbers { state.bookings.remove(removed) }
}

// Every plan, stack and booking is as it was, except that the shipper's unused ones may be gone.
spec fn lacks_only_unused(before: State, after: State, shipper_id: Str) -> Bool {
  after.plans.contents() == before.plans.contents()
    and after.stacks.contents() == before.stacks.contents()
    and every number: Text {
      after.bookings.row(number) == before.bookings.row(number)
        or (is_unused(before, shipper_id, number) and not after.bookings.has(number))
    }
}

// The box is this shipper's, and is neither weighed nor stowed.
spec fn is_unused(state: State, shipper_id: Str, number: Str) -> Bool {
  state.bookings.row(number) is some(booking)
    and booking.shipper_id == shipper_id
    and booking.weighing is none
    and every key: StackKey { not state.stows(key, number) }
}

data BarView { id: Text, address: Text }
data BarList is Json { barred: List<BarView> }

fn list(_: Admin, request: Request) -> BarList {
  everyone = database.members()
  request.compute(() => {
    barred = everyone.list().items.filter(member => member.disabled)
    BarList { barred: barred.map(member => BarView { id: member.id, address: member.name }) }
  })
}

fn lift(admin: Admin, request: Request, id: Str) -> Response {
  _turn = turns.wait_for_turn(request)
  database.write(request, admin, (_, tx) => {
    if tx.members.get(id)?.disabled != some(true) { fail error.not_found() }
    members.enable(edit tx, id, members.as_staff(admin), database)
    http.empty(204)
  })
}
