// Lets a sailing have the store to itself. The store drops a change once another has waited ten
// seconds for it, and the largest sailings take longer, so at a busy terminal they'd never be
// saved. Other writes wait here instead.
import error
import semaphore { Semaphore }
import tasks
import server/http { Order, Response }

pub locked port Sailings = Semaphore

pub fn run_alone<R: Any>(work: fn() -> R fails error.Error) -> R {
  semaphore.with_permit(Sailings, work) catch tasks.CancelReason(_) {
    fail error.new(503, code: "unavailable")
  }
}

pub data AfterSailings {}

pub AfterSailings is Order<Text> {
  fn answer(self, edit arrived: http.Arrived<Text>, steps: http.OrderSteps<Text>) -> Response {
    if arrived.request().method is not "GET" | "HEAD" and not Sailings.is_idle() {
      run_alone(() => {})
    }

    http.UsualOrder {}.answer(edit arrived, steps)
  }
}
