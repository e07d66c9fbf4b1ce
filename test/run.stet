// Runs the built server with the largest plan that the limits allow, on real sockets and files.
import error
import exec
import json { Json }
import settings
import tasks
import web

const stack_count = 5_000
const boxes_per_stack = 50
const stacks_per_box = 100
const box_count = stack_count * boxes_per_stack / stacks_per_box
const box_kg = 999_999
const clients = 25

data Session is Json { token: Text }
data IssuedKey is Json { key: Text }
data FailingStack { mass_kg: Int }
data Plan is Json { id: Text, is_accepted: Bool, failing: List<FailingStack> }
data Stack { mass_kg: Int }
data Stacks is Json { stacks: List<Stack> }

// Starts the server, and waits until it says that it's ready.
fn start() -> exec.Child {
  program = settings.program("PROGRAM") else panic("PROGRAM isn't set")
  options = exec.Start {
    output: :pipe,
    settings: [
      exec.EnvVar { name: "ADMIN_EMAIL", value: "boss@example.com" },
      exec.EnvVar { name: "ADMIN_PASSWORD", value: "a long password" },
      exec.EnvVar { name: "SMTP", value: "log" },
      exec.EnvVar { name: "MAIL_FROM", value: "terminal@example.com" },
    ],
    overrides: exec.any_environment(),
  }

  :started(server) = exec.start(program, options) else panic("the server didn't start")
  if Exec.stream(server, :output)?.next() is none { panic("the server didn't start") }
  server
}

// Calls `step` with each number below `count`, from several clients at once.
fn in_parallel(count: Int, step: concurrent fn(Int) fails error.Error) {
  _ = tasks.map_index(clients, client => for i in client..count by clients { step(i) })
}

// Fills each stack exactly to its limit.
fn fill(boss: web.Client, plan_id: Str) {
  in_parallel(box_count, i => {
    booking = json.object().put("number", "BOX{i}").put("declared_kg", box_kg).finish()
    _ = boss.post("/boxes", :json(booking))
  })

  in_parallel(stack_count, i => {
    boxes = List.filled_by(boxes_per_stack, tier => "BOX{(i * boxes_per_stack + tier) % box_count}")
    stack = json.object().put("limit_kg", boxes_per_stack * box_kg).put("boxes", boxes).finish()
    _ = boss.request("/plans/{plan_id}/stacks/{i}", web.Request {
      method: "PUT",
      body: :json(stack),
    })
  })
}

// Finds one box of each stack a kilogram too heavy.
fn overload(bridge: web.Client) {
  in_parallel(box_count / boxes_per_stack, i => {
    weighing =
      json.object().put("number", "BOX{i * boxes_per_stack}").put("verified_kg", box_kg + 1)
    _ = bridge.post("/weighings", :json(weighing.finish()))
  })
}

fn main() {
  url = settings.url("URL") else panic("URL isn't set")
  var boss = web.Client { site: web.site(url) }, server = start()
  login = `{"name":"boss@example.com","password":"a long password"}`
  boss.auth = web.bearer_from_secret(boss.post_json<Session>("/login", login).token, url)
  key = boss.post_json<IssuedKey>("/keys", `{"label":"gate","password":"a long password"}`).key
  bridge = web.Client { site: web.site(url), auth: web.bearer_from_secret(key, url) }

  id = boss.post_json<Plan>("/plans", `{"vessel":"Aurora"}`).id
  fill(boss, id)
  if not boss.post_json<Plan>("/plans/{id}/accept", `{}`).is_accepted { panic("it's not accepted") }
  overload(bridge)

  // The weighings are really on the disk.
  _ = exec.stop(server, :kill, 0s)
  server = start()
  plan = boss.get_json<Plan>("/plans/{id}")
  overloaded = plan.failing.count(stack => stack.mass_kg == boxes_per_stack * box_kg + 1)
  if plan.is_accepted or overloaded != stack_count { panic("an overload is lost") }
  if boss.get_json<Stacks>("/plans/{id}/stacks?limit=200").stacks.is_empty() { panic("no stacks") }

  _ = boss.request("/plans/{id}", web.Request { method: "DELETE" })
  _ = boss.request("/boxes/BOX0", web.Request { method: "DELETE" })
  if exec.stop(server, :term, 10s) is not :exited(0) { panic("the server didn't stop cleanly") }
}
