// The writes that may be saved without their idempotency key.
//
// A route usually calls `database.write`, which keeps the request's key, so that a repeat gets the
// first reply. A request may call that only once, so a second try has to use `database.change`,
// which keeps no key. A repeat is then taken for a new request. These are all the cases:
//
// - A weighing, if the library has no memory for its key. A repeat is saved again.
// - A shipper's removal of a booking, while the server is full for strangers. A repeat gets 404.
// - A sailing, if the store dropped its first try. A repeat gets 409 `has_sailed`.
//
// A bar that's saved in batches isn't one of them, since its last batch keeps the key.
import tasks
import server/http { Request, Response, SignedIn }
import server/rules
import server/saved_state
import ./room
import ./state { database, State }

// When memory is short, the library refuses a busy device's new idempotency keys, even in a change
// that's allowed when full. The mass matters more than its key.
pub inline fn write_weighing(
  request: Request,
  device: SignedIn<Text>,
  change: saved_state.Edit<State, Response>,
) -> Response {
  database.write(request, device, change) catch refusal {
    if refusal.cause is not :no_memory or not refusal.had_no_effect() { fail refusal }
    database.change(rules.caller(device), change)
  }
}

// A removal's key takes more memory than its booking frees, so strangers could use keys to fill the
// room that's kept for members.
pub inline fn write_removal(
  request: Request,
  caller: SignedIn<Text>,
  change: saved_state.Edit<State, Response>,
) -> Response {
  if not room.is_full_for(caller) { return database.write(request, caller, change) }
  first_reply_if_repeat(request, caller) else database.change(caller, change)
}

// Returns the reply that was kept under the request's key, or none if it's a new request, and saves
// nothing. The library looks a key up only in `write`, which answers a repeat without running the
// change. So this gives it a change that refuses, which only a new request reaches.
fn first_reply_if_repeat(request: Request, caller: SignedIn<Text>) -> Response? {
  database.write(request, caller, (_, _) => fail room.refusal()) catch refusal {
    if refusal.status != 507 { fail refusal }
    return none
  }
}

// The store drops a change of over ten seconds for the library's record of a mail that was on its
// way. No new mail is asked for meanwhile, so another try soon gets through. But one of over two
// minutes is also dropped for the store's own upkeep, which comes round again.
pub inline fn write_sailing(
  request: Request,
  planner: SignedIn<Text>,
  change: saved_state.Edit<State, Response>,
) -> Response {
  var is_first = true
  loop {
    began = Clock.monotonic()
    {
      if is_first { return database.write(request, planner, change) }
      return database.change(planner, change)
    } catch refusal {
      was_dropped = refusal.cause is :slow and refusal.had_no_effect() and not tasks.is_canceled()
      if not was_dropped or Clock.monotonic() - began >= 2m { fail refusal }
      is_first = false
    }
  }
}
