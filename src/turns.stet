// Lets a sailing have the store to itself. Other writes wait here.
import error
import semaphore { Semaphore }
import tasks
import server/http { Order, Response }
import server/members

// The store drops a change after ten seconds for the sake of a waiting one that has under two
// minutes left. So each route that writes has one of these options, and time to outwait a sailing.
const time_limit = 1h
pub const writes = http.Options { time_limit }
pub const writes_with_password = http.Options { ..members.slow, time_limit }

pub locked port Sailings = Semaphore

pub fn run_alone<R: Any>(work: fn() -> R fails error.Error) -> R {
  semaphore.with_permit(Sailings, work) catch tasks.CancelReason(_) {
    fail error.new(503, code: "unavailable")
  }
}

pub data AfterSailings {}

pub AfterSailings is Order<Text> {
  fn answer(self, edit arrived: http.Arrived<Text>, steps: http.OrderSteps<Text>) -> Response {
    if arrived.request().method is not "GET" | "HEAD" and not Sailings.is_idle() {
      run_alone(() => {})
    }

    http.UsualOrder {}.answer(edit arrived, steps)
  }
}
