// Runs the built server with the largest plan that the limits allow, on real sockets and files.
import exec
import json { Json }
import web
import ./built { in_parallel }

const stack_count = 5_000
const boxes_per_stack = 50
const stacks_per_box = 100
const box_count = stack_count * boxes_per_stack / stacks_per_box
const box_kg = 999_999

data FailingStack { mass_kg: Int }
data Plan is Json { id: Text, is_accepted: Bool, failing: List<FailingStack> }
data Stack { mass_kg: Int }
data Stacks is Json { stacks: List<Stack> }

// Fills each stack exactly to its limit.
fn fill(boss: web.Client, plan_id: Str) {
  in_parallel(box_count, i => {
    booking = json.object().put("number", "BOX{i}").put("declared_kg", box_kg).finish()
    _ = boss.post("/boxes", :json(booking))
  })

  in_parallel(stack_count, i => {
    boxes = List.filled_by(boxes_per_stack, tier => "BOX{(i * boxes_per_stack + tier) % box_count}")
    stack = json.object().put("limit_kg", boxes_per_stack * box_kg).put("boxes", boxes).finish()
    _ = boss.request("/plans/{plan_id}/stacks/{i}", web.Request {
      method: "PUT",
      body: :json(stack),
    })
  })
}

// Finds one box of each stack a kilogram too heavy.
fn overload(bridge: web.Client) {
  in_parallel(box_count / boxes_per_stack, i => {
    weighing =
      json.object().put("number", "BOX{i * boxes_per_stack}").put("verified_kg", box_kg + 1)
    _ = bridge.post("/weighings", :json(weighing.finish()))
  })
}

fn main() {
  var server = built.start()
  boss = built.admin()
  bridge = built.weighbridge(boss)

  id = boss.post_json<Plan>("/plans", `{"vessel":"Aurora"}`).id
  fill(boss, id)
  if not boss.post_json<Plan>("/plans/{id}/accept", `{}`).is_accepted { panic("it's not accepted") }
  overload(bridge)

  // The weighings are really on the disk.
  _ = exec.stop(server, :kill, 0s)
  server = built.start()
  plan = boss.get_json<Plan>("/plans/{id}")
  overloaded = plan.failing.count(stack => stack.mass_kg == boxes_per_stack * box_kg + 1)
  if plan.is_accepted or overloaded != stack_count { panic("an overload is lost") }
  if boss.get_json<Stacks>("/plans/{id}/stacks?limit=200").stacks.is_empty() { panic("no stacks") }

  _ = boss.request("/plans/{id}", web.Request { method: "DELETE" })
  _ = boss.request("/boxes/BOX0", web.Request { method: "DELETE" })
  if exec.stop(server, :term, 10s) is not :exited(0) { panic("the server didn't stop cleanly") }
}
