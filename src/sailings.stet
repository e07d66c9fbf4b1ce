// The route by which a planner sails a plan. src/sailing.stet has the change itself, and this sees
// to the time and the memory that it takes.
import error
import system
import tasks
import server/http { Request, Response }
import server/rules
import server/verbs { Verbs }
import ./access { Planner }
import ./plans { name_the_box, plan_view }
import ./room
import ./sailing
import ./saving
import ./state { database }
import ./turns

// This counts from when its turn comes.
const sailing_time_limit = 10m

pub fn add_routes(edit router: http.Router<Text>) {
  // A sailing goes through every plan that shares a box, and can't be done in parts. So only
  // the server's own memory limits it.
  router.with(http.Options { ..turns.writes, cpu: 60s, memory: system.no_limit }, large => {
    large.with_errors(name_the_box, group => group.write("POST /plans/:id/sail", sail))
  })
}

// Nothing but trying tells whether a sailing will fit in the memory, so it's tried in a task that
// can be stopped by itself.
fn sail(planner: Planner, request: Request, id: Str) -> Response {
  _turn = turns.wait_for_turn(request, patience: forever)
  tasks.limit_waits(
    sailing_time_limit,
    () => tasks.isolated(() => save_sailing(planner, request, id)),
  ) catch tasks.StopReport(stop) {
    report_stopped_sailing(stop, id)
  }
}

fn save_sailing(planner: Planner, request: Request, id: Str) -> Response {
  saving.write_sailing(request, planner.caller, (state, tx) => {
    // `sailing.sail` says when a plan may sail, and what that changes.
    claim if succeeds { state.has_sailed(id) and not (old state).has_sailed(id) }

    access.permit_planning(tx)
    plan = sailing.sail(edit state, tx, id)
    http.json_of(200, plan_view(state, id, plan))
  })
}

// If it had begun to be saved, only the store knows whether it was. A later change sees that.
fn report_stopped_sailing(stop: tasks.StopReport, id: Str) -> Response {
  if stop.had_side_effect {
    latest = database.change(rules.no_caller(), (state, _) => {
      state.plans.get(id).map(plan => plan_view(state, id, plan))
    }) catch failure {
      fail failure.as_partly_done()
    }

    if latest is some(view) and view.sailed_at is not none { return http.json_of(200, view) }
  }

  fail match stop.reason {
    :memory => room.refusal()
    :canceled | :shutdown => error.new(503, code: "unavailable")
    :panic | :cpu => error.new(500, "the sailing was stopped")
  }
}
