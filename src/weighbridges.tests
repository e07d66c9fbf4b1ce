import server/scenarios
import ./terminal { admin, is_refusal, issue_key, sign_up, with_server }

test "a key is shown once, and stays listed when it's revoked" with scenarios {
  with_server(() => {
    boss = admin()
    issued = issue_key(boss, "north gate")
    expect issued.status() == 201

    listed = boss.get("/keys")
    expect listed.text_at("keys.0.label") == "north gate"
    expect not listed.contains(issued.text_at("key"))

    expect boss.delete("/keys/{issued.text_at("id")}").status() == 204
    expect boss.get("/keys").json_at("keys.0.revoked") == "true"
  })
}

test "only the admin manages keys, and a new one takes their password" with scenarios {
  with_server(() => {
    (boss, ann) = (admin(), sign_up("ann"))
    id = issue_key(boss, "north gate").text_at("id")
    expect ann.post("/keys", `{"label":"mine","password":"ann password"}`).status() == 403
    expect ann.get("/keys").status() == 403 and ann.delete("/keys/{id}").status() == 403
    expect is_refusal(boss.post("/keys", `{"label":"a","password":"a guess"}`), 403, "bad_password")
  })
}
