import server/scenarios { anonymous, kill, start }
import ./terminal {
  address_of, admin, book, confirmed, log_in, planner, weigh, weighbridge, with_server,
}

fn restart_with_admin(name: Str) {
  kill()
  start(["ADMIN_EMAIL={address_of(name)}", "ADMIN_PASSWORD={name} password"])
}

test "a new admin replaces the old one, but a member who's named doesn't" with scenarios {
  with_server(() => {
    (boss, bridge, pat, ann) = (admin(), weighbridge(), planner("pat"), confirmed("ann"))
    _ = book(ann, "A1", 10_000)

    restart_with_admin("newcomer")
    expect boss.get("/boxes").status() == 401
    former = log_in("boss")
    for path in ["/keys", "/plans"] { expect former.get(path).status() == 403 }
    expect terminal.issue_key(former, "back door").status() == 403
    expect weigh(bridge, "A1", 10_000).status() == 201 and pat.get("/plans").status() == 200

    new = log_in("newcomer")
    restart_with_admin("ann")
    expect new.get("/keys").status() == 200 and ann.get("/keys").status() == 403
  })
}

// Pat is a planner, Ann is a shipper, and the last two have no account until they're named.
type Person = boss | pat | ann | second | third

test "after any series of starts, the admin is the last one who was added, and nobody else" (
  named: List<Person?>,
) with scenarios {
  set_time_limit(5m)
  with_server(() => {
    var clients = Map.of_pairs([
      (Person.boss, admin()),
      (Person.pat, planner("pat")),
      (Person.ann, confirmed("ann")),
    ])
    var current = Person.boss
    for choice in named {
      if choice is some(person) {
        restart_with_admin(person.name)
        if not clients.has(person) {
          expect clients[current].get("/boxes").status() == 401
          for who in [current, person] { clients[who] = log_in(who.name) }
          current = person
        }
      } else {
        start(["ADMIN_EMAIL="])
      }

      // Nobody else's session has ended.
      for person, client in clients {
        expect client.get("/keys").status() == if person == current { 200 } else { 403 }
        expect client.get("/plans").status()
          == if person == current or person is :pat { 200 } else { 403 }
      }
    }
  })
}

test "the new admin's address may be in any case" with scenarios {
  with_server(() => {
    boss = admin()
    start(["ADMIN_EMAIL=Newcomer@Example.com", "ADMIN_PASSWORD=newcomer password"])
    expect boss.get("/keys").status() == 401 and log_in("newcomer").get("/keys").status() == 200
  })
}

test "the admin stays if the new one can't be added" with scenarios {
  with_server(() => {
    boss = admin()
    start(["ADMIN_EMAIL=newcomer@example.com", "ADMIN_PASSWORD=short"])
    expect boss.get("/keys").status() == 200
  })
}

test "whatever fails as the admin is replaced, the next start finishes it" with scenarios {
  set_time_limit(120s)
  with_server(() => {
    boss = admin()
    simulate(() => restart_with_admin("newcomer"))
    restart_with_admin("newcomer")
    expect boss.get("/keys").status() == 401 and log_in("boss").get("/keys").status() == 403
    expect log_in("newcomer").get("/keys").status() == 200
  })
}
