// Has writes take effect in the order of their arrival, which the store doesn't promise of those
// that wait for it. They wait in a line here instead.
import error
import runtime
import tasks
import server/http { Request }
import server/members

// The store drops a change after ten seconds for the sake of a waiting one that has under two
// minutes left. So each route that writes has one of these options, and time to outwait a sailing.
const time_limit = 1h
pub const writes = http.Options { time_limit }
pub const writes_with_password = http.Options { ..members.slow, time_limit }

// A write waits for those that arrived before the previous tick. So two that are two ticks apart
// keep their order, and closer ones can share a sync of the disk.
const tick_length = 40ms

const may_be_due = tasks.Notify.new()  // It has a key for each tick.

// The tick at which each unfinished write arrived, in order.
pub type Arrivals { first_tick_at: MonotonicTime, ticks: List<Int> = [] }

pub fn Arrivals.new() -> Arrivals { Arrivals { first_tick_at: Clock.monotonic() } }

pub locked port Line = Arrivals { join, is_due, leave }

fn Arrivals.join(edit self, arrived_at: MonotonicTime) -> Int {
  tick = (arrived_at - @first_tick_at).ms().floor_div(tick_length.ms())
  @ticks.insert(@ticks.partition_point(other => other <= tick), tick)
  tick
}

fn Arrivals.is_due(self, tick: Int) -> Bool { tick <= @ticks[0] + 1 }

fn Arrivals.leave(edit self, tick: Int) {
  _ = @ticks.remove(@ticks.partition_point(other => other < tick))
  if @ticks.first() is some(oldest) and oldest > tick {
    for due in oldest..=oldest + 1 { may_be_due.derive(due).wake_all() }
  }
}

unique type Place { tick: Int } cleanup Line.leave(tick)

// Later writes wait until this is dropped, so give it a name.
pub unique type Turn { place: Place, began: MonotonicTime } cleanup let_core_catch_up(began)

// Waits for the writes that arrived earlier, and fails with 503 once `patience` or the request's
// hour has run out. A handler isn't called until its body has come, so a slow one delays nobody.
pub fn wait_for_turn(request: Request, patience: Duration = 30s) -> Turn {
  if request.time_limit_ms() < time_limit.ms() { panic("its route lacks `turns.writes`") }

  // A core that's busy with a long change comes to a request late, so this asks the socket.
  unread_for = Duration.from_ms(runtime.read(:since_received_ms) else 0)
  place = Place { tick: Line.join(Clock.monotonic() - unread_for) }
  tick = place.tick
  if not may_be_due.derive(tick).wait_until(patience, () => Line.is_due(tick)) {
    fail error.new(503, code: "unavailable")
  }

  Turn { place, began: Clock.monotonic() }
}

// Waits as `wait_for_turn` does, but then lets later writes go ahead. It's for a write that changes
// no box or plan, and that anyone can make slow, as by guessing passwords.
pub fn wait_and_step_aside(request: Request) { _turn = wait_for_turn(request) }

// A long change keeps its core busy to the end. The requests that came to that core meanwhile have
// to join the line before it moves.
fn let_core_catch_up(began: MonotonicTime) {
  if Clock.monotonic() - began >= 100ms { _ = tasks.sleep(20ms) }
}
