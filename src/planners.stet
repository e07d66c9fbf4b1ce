// The routes by which the admin says who the planners are.
import error
import json { Json }
import server/http { Request, Response }
import server/members
import server/verbs { Verbs }
import ./access { Admin }
import ./role
import ./state { database }
import ./turns

pub fn add_routes(edit router: http.Router<Text>) {
  router.read("GET /planners", list)
  router.with(turns.writes, group => {
    group.write("POST /planners", appoint)
    group.write("DELETE /planners/:id", dismiss)
  })
}

data PlannerView is Json { id: Text, address: Text }
data Appointment is Json { address: Text }

// `by_name` finds only a confirmed address, so the role can't go to a stranger who typed it.
fn appoint(admin: Admin, request: Request, sent: Appointment) -> Response {
  _turn = turns.wait_for_turn(request)
  database.write(request, admin, (_, tx) => {
    if tx.members.any_by_name(sent.address)?.disabled == some(true) {
      fail error.conflict("that account is barred", code: "is_barred")
    }

    member = tx.members.by_name(sent.address)
      else fail error.not_found("no member has confirmed that address")
    members.set_role(edit tx, member.id, role.planner, members.as_staff(admin), database)
    http.json_of(200, PlannerView { id: member.id, address: member.name })
  })
}

data PlannerList is Json { planners: List<PlannerView> }

fn list(_: Admin, request: Request) -> PlannerList {
  everyone = database.members()
  request.compute(() => {
    planners = everyone.list().items.filter(member => member.role == role.planner)
    PlannerList {
      planners: planners.map(member => PlannerView { id: member.id, address: member.name }),
    }
  })
}

fn dismiss(admin: Admin, request: Request, id: Str) -> Response {
  _turn = turns.wait_for_turn(request)
  database.write(request, admin, (_, tx) => {
    members.set_role(edit tx, id, role.shipper, members.as_staff(admin), database)
    http.empty(204)
  })
}
