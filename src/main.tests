// Tests of the whole server. Those that use `set_up_customer` find each route by themselves.
import json
import server/access_test { Customer }
import server/request_search
import server/scenarios { as_user, main_host, run_command, start }
import ./terminal {
  admin, answer, bar, sign_up, book, book_and_weigh, confirmed, issue_key, log_in, new_plan,
  planner, put_stack, reset_password, weigh, with_server,
}

// A customer is one shipper.
fn set_up_customer(name: Str) -> Customer {
  _ = confirmed(name)
  reset_password(name)
  (shipper, spare) = (log_in(name), log_in(name))

  // The tests try the first box first, so it's in no stack and can be removed.
  _ = book(shipper, "{name.upper_ascii()}0", 10_000)

  number = "{name.upper_ascii()}1"
  _ = book(shipper, number, 10_000)
  _ = shipper.get("/boxes/{number}")

  boss = admin()
  bridge = as_user("{name} gate").with_login(issue_key(boss, "{name} gate"), token_at: "key")
  _ = weigh(bridge, number, 11_000)
  _ = shipper.post(
    "/boxes/{number}/dispute",
    json.object().put("verified_kg", 11_000).put("reason", "{name} weighed it too").finish(),
  )

  _ = answer(shipper, "accept", number, 11_000)

  pat = planner("{name}-planner")
  plan = new_plan(pat, "{name} ship")
  unweighed = "{name.upper_ascii()}2"
  _ = book(shipper, unweighed, 10_000)
  _ = put_stack(pat, plan, "01", 21_000, [number, unweighed])
  _ = pat.post("{plan}/accept", "")

  shipped = "{name.upper_ascii()}4"
  book_and_weigh(shipper, bridge, [shipped])
  earlier = new_plan(pat, "{name} ferry")
  _ = put_stack(pat, earlier, "01", 10_000, [shipped])
  for verb in ["accept", "sail"] { _ = pat.post("{earlier}/{verb}", "") }

  _ = book(sign_up("{name}-stranger"), "{name.upper_ascii()}3", 10_000)
  _ = bar(boss, "{name}-stranger")
  Customer {
    people: [shipper],
    staff: [boss, pat, bridge],
    staff_only: ["/barred/*", "/keys/*", "/planners/*", "/plans/*", "/weighings"],
    leavers: [(spare, spare.new_request("POST", "/logout", ""))],
  }
}

test "each route keeps shippers apart" with scenarios {
  set_time_limit(5m)
  access_test.run(with_server, set_up_customer)
}

// This sends thousands of generated requests, and fails if one breaks a rule in state.stet, causes
// a panic or gets a 500.
test "no sequence of requests breaks a rule" (seed: request_search.Seed) with scenarios {
  set_time_limit(5m)
  request_search.run(with_server, seed, set_up_customer)
}

fn has_folder(name: Str) -> Bool { main_host().edit_disk(disk => disk.folders.has(name)) }

test "a bad setting is named, and stops the start before any data is made" with scenarios {
  (name, bad, good) = each(
    ("TOLERANCE_BASIS_POINTS", "TOLERANCE_BASIS_POINTS=10001", "10000"),
    ("TOLERANCE_FLOOR_KG", "TOLERANCE_FLOOR_KG=-1", "0"),
    ("MAIL_FROM", "", "terminal@example.com"),
  )

  // A scene makes the usual data folder itself, so this names another.
  others = terminal.settings().filter(setting => not setting.starts_with(name)) + ["DATA=fresh"]
  scenarios.run(main, autostart: false, settings: others, () => {
    ended = run_command(bad)
    expect ended.exit_code == 2 and ended.stderr.contains(name) and not has_folder("fresh")

    start(["{name}={good}"])
    expect has_folder("fresh")
  })
}
