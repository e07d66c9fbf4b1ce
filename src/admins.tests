import server/scenarios { anonymous, kill, start }
import ./terminal {
  address_of, admin, book, confirmed, log_in, planner, weigh, weighbridge, with_server,
}

fn restart_with_admin(name: Str) {
  kill()
  start(["ADMIN_EMAIL={address_of(name)}", "ADMIN_PASSWORD={name} password"])
}

test "a new admin replaces the old one, but a member who's named doesn't" with scenarios {
  with_server(() => {
    (boss, bridge, pat, ann) = (admin(), weighbridge(), planner("pat"), confirmed("ann"))
    _ = book(ann, "A1", 10_000)

    restart_with_admin("new")
    expect boss.get("/boxes").status() == 401
    former = log_in("boss")
    for path in ["/keys", "/plans"] { expect former.get(path).status() == 403 }
    expect terminal.issue_key(former, "back door").status() == 403
    expect weigh(bridge, "A1", 10_000).status() == 201 and pat.get("/plans").status() == 200

    new = log_in("new")
    restart_with_admin("ann")
    expect new.get("/keys").status() == 200 and ann.get("/keys").status() == 403
  })
}
