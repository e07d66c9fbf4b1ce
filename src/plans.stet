// The routes by which planners keep stow plans. All planners share all plans.
import error
import json { Json }
import server/http { Created, Reply, Request, Response }
import server/saved_state
import server/updates
import server/verbs { Verbs }
import ./access { Planner }
import ./booking { Status }
import ./boxes { ShipperView }
import ./holds
import ./paging { PageQuery }
import ./planning
import ./role
import ./state { database, StackKey, State }
import ./stowage { Plan, Vessel }
import ./turns

pub fn add_routes(edit router: http.Router<Text>) {
  router.read("GET /plans", list)
  router.read("GET /plans/:id", show)
  router.read("GET /plans/:id/holds", list_holds)
  router.stream("GET /plans/:id/live", watch)
  router.with(turns.writes, writes => {
    writes.write("POST /plans", create)
    writes.with_errors(name_the_box, group => group.write("POST /plans/:id/accept", accept))
    writes.write("DELETE /plans/:id", delete)
  })
}

pub data FailingStack { name: Text, mass_kg: Int, limit_kg: Int }

pub data PlanView is Json {
  id: Text,
  vessel: Text,
  is_accepted: Bool,
  failing: List<FailingStack>,
  held_count: Int,
  sailed_at: Moment?,
}

// The list has each of the plan's stacks that's over its limit, once and with its own mass and
// limit, and has nothing else.
spec fn lists_failing(failing: [FailingStack], state: State, id: Str) -> Bool {
  has_each = every key: StackKey {
    if key.0 == id
        and state.stacks.row(key) is some(stack)
        and stack.slots.sum(slot => slot.kg) > stack.limit_kg {
      any shown in failing { shown.name == key.1 }
    }
  }

  has_no_other = every shown in failing {
    state.stacks.row((id, shown.name)) is some(stack)
      and shown.mass_kg == stack.slots.sum(slot => slot.kg)
      and shown.limit_kg == stack.limit_kg
      and shown.mass_kg > shown.limit_kg
  }

  has_no_repeat = every j in 0..failing.size {
    every i in 0..j { failing[i].name != failing[j].name }
  }

  has_each and has_no_other and has_no_repeat
}

pub fn plan_view(state: State, id: Str, plan: Plan) -> PlanView {
  claim lists_failing(result.failing, state, id)

  keys = state.stacks.all_with_key(it => it.failing, id).keys()
  failing = keys.map(key => {
    stack = state.stacks.get(key) else panic("the index has just found it")
    FailingStack { name: key.1, mass_kg: stack.mass_kg(), limit_kg: stack.limit_kg }
  })

  PlanView {
    id,
    vessel: plan.vessel,
    is_accepted: plan.is_accepted,
    failing,
    held_count: holds.count(state, id, plan),
    sailed_at: plan.sailed_at,
  }
}

data NewPlan is Json { vessel: Vessel }

fn create(planner: Planner, request: Request, new: NewPlan) -> Response {
  _turn = turns.wait_for_turn(request)
  database.write(request, planner.caller, (state, tx) => {
    claim if succeeds {
      any id: Text {
        not (old state).plans.has(id)
          and state.plans.row(id) == some(Plan { vessel: new.vessel, held_count: 0 })
          and state.differs_only_in_plan(old state, id)
      }
    }

    access.permit_planning(tx)
    (id, plan) = (tx.new_id(), Plan { vessel: new.vessel, held_count: 0 })
    state.plans.insert(id, plan)
    Created(plan_view(state, id, plan)).respond()
  })
}

data PlanSummary {
  id: Text,
  vessel: Text,
  is_accepted: Bool,
  failing_count: Int,
  held_count: Int,
  sailed_at: Moment?,
}

data PlanList is Json { plans: List<PlanSummary>, next: Text? }

// The newest plan comes first.
fn list(_: Planner, request: Request, wanted: PageQuery) -> PlanList {
  database.read(request, state => {
    page = state.plans.all().reversed().page(wanted.from, wanted.limit, (id, plan) => PlanSummary {
      id,
      vessel: plan.vessel,
      is_accepted: plan.is_accepted,
      failing_count: state.failing_count(id),
      held_count: holds.count(state, id, plan),
      sailed_at: plan.sailed_at,
    })

    PlanList { plans: page.items, next: page.next }
  })
}

fn show(_: Planner, request: Request, id: Str) -> PlanView {
  database.read(request, state => {
    claim succeeds == state.plans.has(id)
    claim if succeeds {
      lists_failing(result.failing, state, id)
        and state.plans.row(id)?.is_accepted == some(result.is_accepted)
    }

    plan_view(state, id, error.found(state.plans.get(id)))
  })
}

data HoldView { number: Text, status: Status, shipper: ShipperView, stacks: List<Text> }
data HoldList is Json { holds: List<HoldView>, next: Text? }

fn list_holds(_: Planner, request: Request, id: Str, wanted: PageQuery) -> HoldList {
  page = database.read(request, state => {
    if not state.plans.has(id) { fail error.not_found() }
    holds.page(state, id, wanted.from, wanted.limit)
  })

  everyone = database.members()
  views = page.items.map(hold => HoldView {
    number: hold.number,
    status: hold.booking.status(),
    shipper: boxes.shipper_view(hold.booking, everyone),
    stacks: hold.stacks,
  })

  HoldList { holds: views, next: page.next }
}

// Sends an event at once and after each change, at which the planner's screen reads the plan again.
// So one who reconnects has missed nothing.
fn watch(planner: Planner, edit out: http.Stream, request: Request, id: Str) {
  updates.notify_on_change(request, planner.caller.id, edit out, () => {
    // What's watched is this plan's own revision.
    claim if succeeds and result is some(watched) {
      any saved_state.Database<State>.state(_) returned state {
        state.plans.row(id)?.revision == some(watched)
      }
    }

    revision = error.found(database.state().plans.get(id)).revision
    if access.is_still_planner(planner, database.members()) { some(revision) } else { none }
  })
}

fn accept(planner: Planner, request: Request, id: Str) -> Response {
  _turn = turns.wait_for_turn(request)
  database.write(request, planner.caller, (state, tx) => {
    // A planner is refused exactly when the plan is missing, has sailed, has a stack that's over
    // its limit, or has a box in two stacks.
    claim succeeds
      == (tx.role >= role.planner
        and (old state).plans.row(id) is some(was)
        and was.sailed_at is none
        and (old state).is_within_limits(id)
        and (old state).stows_each_once(id))

    // The stacks are accepted as they stand, and no other plan is.
    claim if succeeds {
      state.plans.row(id)?.is_accepted == some(true)
        and state.differs_only_in_plan(old state, id)
        and state.stacks.contents() == (old state).stacks.contents()
    }

    access.permit_planning(tx)
    plan = planning.accept(edit state, id)
    http.json_of(200, plan_view(state, id, plan))
  })
}

// An error's own message can't hold stored text, so `stowed_twice` brings its box and stacks in a
// sentence.
pub fn name_the_box(_: Request, refusal: error.Error) -> Response {
  if refusal.client_code() != "stowed_twice" { fail refusal }

  (sentence, values) = refusal.sentence() else panic("refuse_double_stowage gives it one")
  var message = sentence
  for (name, value) in values { message = message.replace("\{{name}}", value) }
  http.json(409, json.object().put("error", "stowed_twice").put("message", message).finish())
}

fn delete(planner: Planner, request: Request, id: Str) -> Response {
  _turn = turns.wait_for_turn(request)
  database.write(request, planner.caller, (state, tx) => {
    claim if succeeds {
      not state.plans.has(id) and state.differs_only_in_plan(old state, id)
    }

    access.permit_planning(tx)
    planning.remove_plan(edit state, id)
    http.empty(204)
  })
}
