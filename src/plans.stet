// The routes by which planners keep stow plans. All planners share all plans.
import error
import json { Json }
import server/http { Created, Reply, Request, Response }
import server/verbs { Verbs }
import ./access { Planner }
import ./paging { PageQuery }
import ./planning
import ./state { database }
import ./stowage { Plan, Vessel }

pub fn add_routes(edit router: http.Router<Text>) {
  router.write("POST /plans", create)
  router.read("GET /plans", list)
  router.read("GET /plans/:id", show)
  router.write("DELETE /plans/:id", delete)
}

data PlanView is Json { id: Text, vessel: Text }

fn plan_view(id: Str, plan: Plan) -> PlanView { PlanView { id, vessel: plan.vessel } }

data NewPlan is Json { vessel: Vessel }

fn create(planner: Planner, request: Request, new: NewPlan) -> Response {
  database.write(request, planner.caller, (state, tx) => {
    (id, plan) = (tx.new_id(), Plan { vessel: new.vessel })
    state.plans.insert(id, plan)
    Created(plan_view(id, plan)).respond()
  })
}

data PlanList is Json { plans: List<PlanView>, next: Text? }

// The newest plan comes first.
fn list(_: Planner, request: Request, wanted: PageQuery) -> PlanList {
  database.read(request, state => {
    page = state.plans.all()
      .reversed()
      .page(wanted.from, wanted.limit, (id, plan) => plan_view(id, plan))
    PlanList { plans: page.items, next: page.next }
  })
}

fn show(_: Planner, request: Request, id: Str) -> PlanView {
  database.read(request, state => plan_view(id, error.found(state.plans.get(id))))
}

fn delete(planner: Planner, request: Request, id: Str) -> Response {
  database.write(request, planner.caller, (state, _) => {
    planning.remove_plan(edit state, id)
    http.empty(204)
  })
}
