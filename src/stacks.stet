// The routes for the stacks of a stow plan.
import error
import json { Json }
import server/http { Request, Response }
import server/verbs { Verbs }
import ./access { Planner }
import ./booking { BoxNumber, Status }
import ./paging { PageQuery }
import ./planning
import ./shipment
import ./state { database, State }
import ./stowage { LimitKg, Stack, StackName }
import ./turns

pub fn add_routes(edit router: http.Router<Text>) {
  router.read("GET /plans/:id/stacks", list)
  router.read("GET /plans/:id/stacks/:name", show)
  router.with(turns.writes, group => {
    group.write("PUT /plans/:id/stacks/:name", put)
    group.write("DELETE /plans/:id/stacks/:name", delete)
  })
}

data SlotView { number: Text, kg: Int, status: Status }

data StackView is Json {
  name: Text,
  mass_kg: Int,
  limit_kg: Int,
  is_failing: Bool,
  boxes: List<SlotView>,
}

fn stack_view(state: State, name: Str, stack: Stack) -> StackView {
  boxes = stack.slots.map(slot => {
    booking = if stack.sailed_at is some(at) {
      state.shipments.get((shipment.rank(at), slot.number))?.booking
        else panic("each box that has sailed has a record")
    } else {
      state.bookings.get(slot.number) else panic("a stack has only booked boxes")
    }

    SlotView { number: slot.number, kg: slot.kg, status: booking.status() }
  })

  StackView {
    name,
    mass_kg: stack.mass_kg(),
    limit_kg: stack.limit_kg,
    is_failing: stack.is_failing(),
    boxes,
  }
}

data StackList is Json { stacks: List<StackView>, next: Text? }

fn list(_: Planner, request: Request, id: Str, wanted: PageQuery) -> StackList {
  database.read(request, state => {
    if not state.plans.has(id) { fail error.not_found() }
    rows = state.stacks.all().under(id)
    page =
      rows.page(wanted.from, wanted.limit, ((_, name), stack) => stack_view(state, name, stack))
    StackList { stacks: page.items, next: page.next }
  })
}

fn show(_: Planner, request: Request, id: Str, name: StackName) -> StackView {
  database.read(
    request,
    state => stack_view(state, name, error.found(state.stacks.get((id, name)))),
  )
}

type BoxNumbers = List<BoxNumber>
  where it.size <= stowage.max_boxes_per_stack and Set.of(it).size == it.size,
    "must be at most 50 boxes, with none listed twice"

data NewStack is Json { limit_kg: LimitKg, boxes: BoxNumbers }

// A stack that's over its limit is saved too, so that a planner can work on it. The plan
// can't be accepted meanwhile.
fn put(planner: Planner, request: Request, id: Str, name: StackName, new: NewStack) -> Response {
  _turn = turns.wait_for_turn(request)
  database.write(request, planner.caller, (state, tx) => {
    // The stack is saved as it was sent, and a planner has to accept its plan again.
    claim if succeeds {
      state.stacks.row((id, name)) is some(saved)
        and saved.limit_kg == new.limit_kg
        and saved.slots.map(slot => slot.number) == new.boxes
        and state.stacks.differs_only_at((old state).stacks, (id, name))
        and state.differs_only_in_plan(old state, id)
        and state.plans.row(id)?.is_accepted == some(false)
    }

    access.permit_planning(tx)
    stack = planning.put_stack(edit state, id, name, new.limit_kg, new.boxes)
    http.json_of(200, stack_view(state, name, stack))
  })
}

fn delete(planner: Planner, request: Request, id: Str, name: StackName) -> Response {
  _turn = turns.wait_for_turn(request)
  database.write(request, planner.caller, (state, tx) => {
    claim if succeeds {
      not state.stacks.has((id, name))
        and state.stacks.differs_only_at((old state).stacks, (id, name))
        and state.differs_only_in_plan(old state, id)
        and state.plans.row(id)?.is_accepted == some(false)
    }

    access.permit_planning(tx)
    planning.remove_stack(edit state, id, name)
    http.empty(204)
  })
}
