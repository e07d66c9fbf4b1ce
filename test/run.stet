// A check of the built server, for what a simulation can't show: real sockets and files.
import exec
import json { Json }
import settings
import web

data Joined is Json { token: Text }

// Starts the server, and waits until it says that it's ready.
fn start() -> exec.Child {
  program = settings.program("PROGRAM") else panic("PROGRAM isn't set")
  options = exec.Start {
    output: :pipe,
    error: :inherit,
    settings: [
      exec.EnvVar { name: "SMTP", value: "log" },
      exec.EnvVar { name: "MAIL_FROM", value: "terminal@example.com" },
    ],
    overrides: exec.any_environment(),
  }

  :started(server) = exec.start(program, options) else panic("the server didn't start")
  if Exec.stream(server, :output)?.next() is none { panic("the server didn't start") }
  server
}

fn main() {
  url = settings.url("URL") else panic("URL isn't set")
  var api = web.Client { site: web.site(url) }, server = start()
  login = `{"name":"ann@example.com","password":"a long password"}`
  api.auth = web.bearer_from_secret(api.post_json<Joined>("/join", login).token, url)
  booking = web.Request { method: "POST", body: :json(`{"number":"A","declared_kg":20000}`) }
  _ = api.request("/boxes", booking)

  // The booking is really on the disk.
  _ = exec.stop(server, :kill, 0s)
  server = start()
  if api.send("/boxes", booking).status() != some(409) { panic("the booking is lost") }
  if exec.stop(server, :term, 10s) is not :exited(0) { panic("the server didn't stop cleanly") }
}
