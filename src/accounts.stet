// Signing up, logging in and out, and resetting a password. A member's name is their email address.
import settings
import server/account
import server/http { Anyone, NoLimit, Request, Response, SignedIn }
import server/members
import server/password_reset
import server/verbs { Verbs }
import ./addresses { Sender }
import ./room
import ./state { database }
import ./turns

pub fn add_routes(edit router: http.Router<Text>) {
  router.with(turns.writes, group => {
    group.write("POST /logout", log_out)
    group.write("POST /forgot", request_reset)
  })

  router.with(turns.writes_with_password, group => {
    group.write("POST /join", join)
    group.write("POST /login", log_in)
    group.write("POST /reset", reset)
  })

  router.background(() => mail_reset_codes())
}

// The library limits the rate of each public route here.
fn join(_: Anyone<NoLimit>, request: Request) -> Response {
  turns.wait_and_step_aside(request)
  if room.is_full_for_strangers() { fail room.refusal() }
  members.sign_up_by_name(request, database)
}

fn log_in(_: Anyone<NoLimit>, request: Request) -> Response {
  turns.wait_and_step_aside(request)
  members.log_in_by_name(request, database)
}

fn log_out(caller: SignedIn<Text>, request: Request) -> Response {
  _turn = turns.wait_for_turn(request)
  members.log_out(request, caller, database)
}

// Anyone can sign up with any address, so this is also how its real owner takes it back.
fn request_reset(_: Anyone<NoLimit>, request: Request) -> Response {
  turns.wait_and_step_aside(request)
  password_reset.request_code(request, account.text_in(request, "name"), database)
  http.empty(202)
}

fn mail_reset_codes() {
  sender = settings.Given<Sender>.get()
  password_reset.mail_codes(sender.address.as_str(), database, code => {
    "To choose a new password at the terminal, use this code within an hour: {code}\n"
  })
}

fn reset(_: Anyone<NoLimit>, request: Request) -> Response {
  turns.wait_and_step_aside(request)
  (code, password) = (account.text_in(request, "code"), account.password_in(request))
  password_reset.finish(request, code, password, database, (_, _) => http.empty(204))
}
