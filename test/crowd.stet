// The strangers with whom a script fills the built server's memory.
import tasks
import web
import ./api { bookings_per_shipper }
import ./built

const stranger_count = 20

pub fn sign_up() -> List<web.Client> {
  List.filled_by(stranger_count, i => built.sign_up("stranger{i}"))
}

// Books boxes until they've gone on being refused for lack of room.
pub fn book_until_full(stranger: web.Client, prefix: Str, sends_keys: Bool) {
  var refusals = 0
  for i in 0..bookings_per_shipper {
    client = if sends_keys { api.keyed(stranger, "{i}") } else { stranger }
    request = web.Request { method: "POST", body: :json(api.booking("{prefix}{i}")) }
    match client.send("/boxes", request).status() {
      some(201) => continue
      some(507) => refusals += 1
      else => panic("a booking failed for another reason")
    }

    if refusals == 20 { return }
    _ = tasks.sleep(100ms)
  }

  panic("the memory never filled")
}

// An idempotency key fills memory faster than a booking, but it's refused a little sooner.
pub fn flood(strangers: [web.Client]) {
  _ = tasks.map_index(strangers.size, at => {
    book_until_full(strangers[at], "K{at}X", sends_keys: true)
    book_until_full(strangers[at], "N{at}X", sends_keys: false)
  })
}
