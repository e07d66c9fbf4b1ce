// What the scripts share: the built server, and its clients.
import exec
import io
import json { Json }
import settings
import tasks
import web

const clients = 100
const log_file = "log"

// Starts the server, and waits until it says that it's ready.
pub fn start(more: [exec.EnvVar] = []) -> exec.Child {
  program = settings.program("PROGRAM") else panic("PROGRAM isn't set")
  usual = [
    exec.EnvVar { name: "ADMIN_EMAIL", value: "boss@example.com" },
    exec.EnvVar { name: "ADMIN_PASSWORD", value: "a long password" },
    exec.EnvVar { name: "SMTP", value: "log" },
    exec.EnvVar { name: "MAIL_FROM", value: "terminal@example.com" },
  ]

  options = exec.Start {
    output: :pipe,
    error: :file(log_file, :append),
    settings: usual + more,
    overrides: exec.any_environment(),
  }

  :started(server) = exec.start(program, options) else panic("the server didn't start")
  if Exec.stream(server, :output)?.next() is none { panic("the server didn't start") }
  server
}

// Expects the server to stop cleanly, within `grace`.
pub fn stop(server: exec.Child, grace: Duration = 10s) {
  if exec.stop(server, :term, grace) is not :exited(0) { panic("the server didn't stop cleanly") }
}

pub fn kill_and_restart(server: exec.Child, more: [exec.EnvVar] = []) -> exec.Child {
  _ = exec.stop(server, :kill, 0s)
  start(more)
}

pub fn client_with(token: Str?) -> web.Client {
  url = settings.url("URL") else panic("URL isn't set")
  web.Client { site: web.site(url), auth: token.map(secret => web.bearer_from_secret(secret, url)) }
}

data Session is Json { token: Text }
data IssuedKey is Json { key: Text }

pub fn login_of(name: Str) -> Text {
  json.object().put("name", "{name}@example.com").put("password", "a long password").finish()
}

pub fn session_from(path: Url, name: Str) -> Text {
  client_with(none).post_json<Session>(path, login_of(name)).token
}

fn sign_in(path: Url, name: Str) -> web.Client { client_with(session_from(path, name)) }

pub fn log_in(name: Str) -> web.Client { sign_in("/login", name) }

pub fn admin() -> web.Client { log_in("boss") }

pub fn sign_up(name: Str) -> web.Client { sign_in("/join", name) }

// The mail is printed in the log.
fn mailed_codes() -> List<Text> {
  io.read_text(log_file).lines().filter_map(line => {
    rest = try line.cut_text("within an hour: ").1
    copy rest.cut('"').0
  })
}

// Takes a step that leads to a mail, and returns its code.
pub fn code_after<E>(step: fn() fails E) -> Text {
  earlier = mailed_codes().size
  step()
  for _ in 0..300 {
    if mailed_codes().get(earlier) is some(code) { return code }
    _ = tasks.sleep(100ms)
  }

  panic("no code was mailed")
}

pub fn confirm_address(member: web.Client) {
  code = code_after(() => _ = member.post("/address/code", :empty))
  _ = member.post("/address/confirm", :json(json.object().put("code", code).finish()))
}

pub fn planner(boss: web.Client) -> web.Client {
  pat = sign_up("pat")
  confirm_address(pat)
  _ = boss.post("/planners", :json(`{"address":"pat@example.com"}`))
  pat
}

pub const new_key = `{"label":"gate","password":"a long password"}`

pub fn issue_key(boss: web.Client) -> Text { boss.post_json<IssuedKey>("/keys", new_key).key }

pub fn weighbridge(boss: web.Client) -> web.Client { client_with(issue_key(boss)) }

// Calls `step` with each number below `count`, from several clients at once.
pub fn in_parallel<E>(count: Int, step: concurrent fn(Int) fails E) {
  _ = tasks.map_index(clients, client => for i in client..count by clients { step(i) })
}
