// The routes by which the admin issues a key to each weighbridge.
import json { Json }
import server/account
import server/api_keys
import server/http { Created, Reply, Request, Response }
import server/verbs { Verbs }
import ./access { Admin }
import ./state { database }
import ./turns

// The keys belong to a team and not to the admin, so a new password doesn't stop the weighbridges.
const team = "weighbridges"

pub fn add_routes(edit router: http.Router<Text>) {
  router.with(turns.writes_with_password, group => group.write("POST /keys", create_key))
  router.read("GET /keys", list_keys)
  router.with(turns.writes, group => group.write("DELETE /keys/:id", revoke_key))
}

data NewKey is Json { label: Text, password: account.Password }

// This asks for the password, since a key outlasts the session that made it.
fn create_key(admin: Admin, request: Request, new: NewKey) -> Response {
  turns.wait_and_step_aside(request)
  api_keys.create(
    request,
    http.caller_of_staff(admin),
    new.password,
    new.label,
    database,
    password_grace: 0s,
    (_, _, key) => Created(key).respond(),
    rights: :team(team),
  )
}

data KeyList is Json { keys: List<api_keys.Key> }

fn list_keys(_: Admin) -> KeyList {
  KeyList { keys: api_keys.list(database.members(), :team(team)) }
}

// A revoked key stays in the list until its room is needed, so that its weighings can still be
// traced to a label.
fn revoke_key(admin: Admin, request: Request, id: Str) -> Response {
  _turn = turns.wait_for_turn(request)
  database.write(request, admin, (_, tx) => {
    api_keys.revoke(edit tx, :team(team), id, keep_listed: true)
    http.empty(204)
  })
}
