import server/scenarios { anonymous, as_user }
import ./terminal { admin, book, reset_password, sign_up, weigh, weighbridge, with_server }

test "logging out ends only that session" with scenarios {
  with_server(() => {
    (first, second) = (sign_up("ann"), terminal.log_in("ann"))
    expect first.post("/logout", "").status() == 204
    expect first.get("/boxes").status() == 401 and second.get("/boxes").status() == 200
  })
}

test "an address's owner takes it back from a stranger who signed up with it" with scenarios {
  with_server(() => {
    strangers_login = `{"name":"ann@example.com","password":"not really ann"}`
    stranger = as_user("stranger").with_login(anonymous().post("/join", strangers_login))
    reset_password("ann")
    expect stranger.get("/boxes").status() == 401
    expect anonymous().post("/login", strangers_login).status() == 401
    expect book(terminal.log_in("ann"), "A", 1).json_at("shipper.is_confirmed") == "true"
  })
}

test "the weighbridges go on working when the admin's password is reset" with scenarios {
  with_server(() => {
    (boss, bridge) = (admin(), weighbridge())
    _ = book(sign_up("ann"), "A", 1)
    reset_password("boss")
    expect boss.get("/keys").status() == 401 and weigh(bridge, "A", 1).status() == 201
  })
}
