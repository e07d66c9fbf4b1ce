import ./booking { Booking, Weighing }
import ./mass { Tolerance }
import ./planning

type Few = Int where 0 <= it <= 2

// Each Few is a plan, a stack or a box.
type Step = stow(Few, Few, boxes: Set<Few>) | unstow(Few, Few) | weigh(Few, is_exact: Bool)

fn take_step(edit state: State, step: Step) {
  match step {
    :stow(plan, stack, boxes) => {
      _ = planning.put_stack(edit state, "{plan}", "{stack}", 0, boxes.map(box => "{box}"))
    }
    :unstow(plan, stack) => if state.stacks.has(("{plan}", "{stack}")) {
      planning.remove_stack(edit state, "{plan}", "{stack}")
    }
    :weigh(box, is_exact) => {
      was_held = state.is_held("{box}")
      _ = state.bookings.update("{box}", booking => booking.weigh(Weighing {
        verified_kg: if is_exact { 1 } else { 2 },
        tolerance: Tolerance { floor_kg: 0, basis_points: 0 },
        key_id: "1",
        at: Moment.epoch(),
      }))

      planning.recheck_holds(edit state, "{box}", was_held)
    }
  }
}

test "each held box counts once, whether or not its plan keeps a count" (steps: List<Step>) {
  var state = State {}
  for i in 0..3 {
    state.bookings.insert("{i}", Booking { shipper_id: "ann", declared_kg: 1 })
    state.plans.insert("{i}", Plan { vessel: "Aurora", held_count: if i == 0 { none } else { 0 } })
  }

  for step in steps {
    take_step(edit state, step)
    for (id, plan) in state.plans.all().to_list() {
      slots = state.stacks.all().under(id).values().flat_map(stack => copy stack.slots)
      held = slots
        .map(slot => slot.number)
        .filter(number => { state.bookings.get(number)?.verified_kg() != some(1) })

      expect count(state, id, plan) == Set.of(held).size
    }
  }
}
