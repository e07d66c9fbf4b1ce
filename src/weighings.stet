// The route by which weighbridges post verified masses.
import error
import json { Json }
import settings
import server/http { Created, Reply, Request, Response, SignedIn }
import server/verbs { Verbs }
import ./access
import ./booking { BoxNumber, Status, Weighing }
import ./mass { Kg, Tolerance }
import ./planning
import ./saving
import ./turns

// How far a weighbridge's clock may be ahead of the server's.
const max_clock_lead = 5m

pub fn add_routes(edit router: http.Router<Text>) {
  // A device may hang up and never retry, so even a busy server finishes its write.
  for_devices = http.Options { ..turns.writes, caller_kinds: ["team_key"], slow: :finish }
  router.with(for_devices, group => group.write("POST /weighings", weigh))
}

data NewWeighing is Json { number: BoxNumber, verified_kg: Kg, weighed_at: Moment? }
data Receipt is Json { number: Text, verified_kg: Int, status: Status }

fn weigh(device: SignedIn<Text>, request: Request, new: NewWeighing) -> Response {
  _turn = turns.wait_for_turn(request, patience: forever)  // A device may never retry.
  tolerance = copy settings.Given<Tolerance>.get()
  saving.write_weighing(request, device, (state, tx) => {
    // A weighing of a booked box is refused only for the time that it gives, whatever its mass does
    // to a stack.
    claim succeeds
      == (tx.user_id.starts_with("key:")
        and (old state).bookings.row(new.number) is some(was)
        and if new.weighed_at is some(given) {
          given <= tx.now + 5m
            and not (was.weighing is some(latest) and latest.at > given)
            and not (old state).has_sailed_after(new.number, given)
        })

    // The posted mass and time are saved for the posted box, and for no other.
    claim if succeeds {
      state.bookings.row(new.number)?.weighing is some(saved)
        and saved.verified_kg == new.verified_kg
        and saved.at == (new.weighed_at else tx.now)
        and saved.tolerance == tolerance
        and state.bookings.differs_only_at((old state).bookings, new.number)
    }

    NewWeighing { number, verified_kg, weighed_at } = new
    key_id = access.weighbridge_key(tx)
    if weighed_at is some(given) and given > tx.now + max_clock_lead {
      fail error.with_field(error.bad_request("is ahead of the server's clock"), "weighed_at")
    }

    var booking = error.found(state.bookings.get(number))
    if weighed_at is some(given) and booking.was_weighed_after(given) {
      fail error.conflict("the box has been weighed since", code: "superseded")
    }

    if weighed_at is some(given) and state.has_sailed_after(number, given) {
      fail error.conflict("the box has sailed since", code: "superseded")
    }

    was_held = booking.is_held()
    booking.weigh(Weighing { verified_kg, tolerance, key_id, at: weighed_at else tx.now })
    state.bookings.put(number, booking)
    planning.recheck_stacks(edit state, number, booking.counted_kg())
    planning.recheck_holds(edit state, number, was_held)
    Created(Receipt { number, verified_kg, status: booking.status() }).respond()
  })
}
