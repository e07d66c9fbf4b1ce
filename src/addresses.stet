// Confirming a member's email address by a mailed code.
import error
import json { Json }
import settings
import smtp
import server/email_codes
import server/http { Request, Response, SignedIn }
import server/jobs
import server/mail
import server/verbs { Verbs }
import ./state { database }
import ./turns

// The address that the terminal's mail comes from.
pub data Sender { address: smtp.Address }

pub fn read_sender() -> Sender {
  address = settings.parsed("MAIL_FROM", text => smtp.Address.parse(text), "an email address")
  Sender { address: address else fail settings.invalid("MAIL_FROM", "it isn't set") }
}

pub fn read_relay() -> mail.Relay {
  relay = mail.relay("SMTP")
  if settings.has("SMTP_LOGIN") { relay.with_login_from_env("SMTP_LOGIN") } else { relay }
}

pub fn add_routes(edit router: http.Router<Text>) {
  router.with(turns.writes, group => group.write("POST /address/code", request_code))
  router.with(
    http.Options { ..turns.writes, sensitive: true },
    group => group.write("POST /address/confirm", confirm),
  )
  router.background(
    () => email_codes.send_codes(database, (address, code) => mail_code(address, code))
  )
}

// The code goes to the address that the caller signed up with. That may be someone else's, so the
// library limits the mail to each address.
fn request_code(caller: SignedIn<Text>, request: Request) -> Response {
  _turn = turns.wait_for_turn(request)
  member = error.found(database.members().get(caller.id))
  email_codes.request(request, member.name, database)
  http.empty(202)
}

fn mail_code(address: smtp.Address, code: Str) {
  message = smtp.Mail {
    sender: smtp.Mailbox { name: "", address: settings.Given<Sender>.get().address },
    to: [smtp.Mailbox { name: "", address }],
    subject: "Confirm your address",
    text: "To confirm your address with the terminal, use this code within an hour: {code}\n",
  }

  // Each try has a new code, so there's no key by which a mailbox could hide it as a repeat.
  jobs.require_sent(mail.try_send("", message))
}

data Confirmation is Json { code: Text }

fn confirm(caller: SignedIn<Text>, request: Request, sent: Confirmation) -> Response {
  _turn = turns.wait_for_turn(request)
  owner = caller.owner()
  database.write(request, caller, (_, tx) => {
    email_codes.confirm(edit tx, owner, sent.code, database)
    http.empty(204)
  })
}
