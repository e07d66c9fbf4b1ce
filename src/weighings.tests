import tasks
import time
import server/scenarios { TestClient, anonymous, kill, start }
import ./terminal {
  admin, answer, book, book_and_weigh, plan_with, confirmed, is_refusal, issue_key, new_plan,
  planner, put_stack, sail, server_time, sign_up, status_of, weigh_at, weighbridge, with_server,
}

test "a weighing sets the box's status, and a later one replaces it" with scenarios {
  with_server(() => {
    (ann, bridge) = (sign_up("ann"), weighbridge())
    expect book(ann, "A", 30_049).text_at("status") == "awaiting_weighing"

    receipt = terminal.weigh(bridge, "A", 30_650)
    expect receipt.status() == 201 and receipt.text_at("status") == "out_of_tolerance"
    shown = ann.get("/boxes/A")
    expect shown.int_at("declared_kg") == 30_049 and shown.int_at("weighing.verified_kg") == 30_650
    expect shown.int_at("weighing.allowed_gap_kg") == 600

    _ = terminal.weigh(bridge, "A", 30_649)
    expect status_of(ann, "A") == "within_tolerance"
  })
}

test "a weighing needs a booked box and a mass in range" with scenarios {
  with_server(() => {
    bridge = weighbridge()
    _ = book(sign_up("ann"), "A", 10_000)
    expect terminal.weigh(bridge, "B", 10_000).status() == 404
    for kg in [0, 1_000_001] { expect terminal.weigh(bridge, "A", kg).status() == 400 }
  })
}

test "only a live key can weigh, and it can do nothing else" with scenarios {
  with_server(() => {
    (ann, boss) = (sign_up("ann"), admin())
    key = issue_key(boss, "north gate")
    bridge = anonymous().with_login(key, token_at: "key")
    _ = book(ann, "A", 10_000)
    for other in [anonymous(), ann, boss] { expect terminal.weigh(other, "A", 1).status() == 401 }
    expect book(bridge, "B", 1).status() == 401 and bridge.get("/boxes/A").status() == 401

    _ = terminal.weigh(bridge, "A", 10_000)
    expect ann.get("/boxes/A").text_at("weighing.key_id") == key.text_at("id")

    _ = boss.delete("/keys/{key.text_at("id")}")
    expect terminal.weigh(bridge, "A", 1).status() == 401
    expect status_of(ann, "A") == "within_tolerance"
  })
}

test "a late retry doesn't undo a newer weighing" with scenarios {
  with_server(() => {
    (ann, bridge) = (sign_up("ann"), weighbridge())
    _ = book(ann, "A", 10_000)
    retrying = bridge.with_header("idempotency-key", "ticket-1")
    _ = terminal.weigh(retrying, "A", 10_000)
    _ = terminal.weigh(bridge, "A", 12_000)
    expect terminal.weigh(retrying, "A", 10_000).status() == 201
    expect ann.get("/boxes/A").int_at("weighing.verified_kg") == 12_000
  })
}

const box = "MSCU1234566"

// Ann's box overloads its stack when it's weighed at this time, and she disputes the mass. Returns
// the plan.
fn disputed_overload(ann: TestClient, pat: TestClient, bridge: TestClient, at: Moment) -> Text {
  _ = book(ann, box, 20_000)
  plan = new_plan(pat, "Aurora")
  _ = put_stack(pat, plan, "01", 21_000, [box])
  expect weigh_at(bridge, box, 22_000, "{at}").status() == 201
  expect ann.get("/boxes/{box}").text_at("weighing.at") == "{at}"
  expect answer(ann, "dispute", box, 22_000).status() == 200
  plan
}

test "a weighing that arrives late doesn't hide an overload" with scenarios {
  with_server(() => {
    (ann, pat, bridge) = (confirmed("ann"), planner("pat"), weighbridge())
    (earlier, later) = (server_time() - 20m, server_time() - 10m)
    plan = disputed_overload(ann, pat, bridge, later)
    live = pat.stream("{plan}/live")
    _ = live.next(100ms)

    expect is_refusal(weigh_at(bridge, box, 20_100, "{earlier}"), 409, "superseded")
    shown = ann.get("/boxes/{box}")
    expect shown.text_at("status") == "disputed" and shown.int_at("weighing.verified_kg") == 22_000
    expect live.read_for(10s).is_empty()
    expect is_refusal(pat.post("{plan}/accept", ""), 409, "over_limit")

    kill()
    start([])
    expect is_refusal(weigh_at(bridge, box, 20_100, "{earlier}"), 409, "superseded")
  })
}

test "a weighing with the same time or with none is saved, and a bad time is refused"
    with scenarios {
  with_server(() => {
    (ann, pat, bridge) = (confirmed("ann"), planner("pat"), weighbridge())
    at = server_time() - 10m
    _ = disputed_overload(ann, pat, bridge, at)
    expect weigh_at(bridge, box, 22_000, "{at}").status() == 201
    expect status_of(ann, box) == "disputed"

    expect weigh_at(bridge, box, 20_100, "{server_time() + 1h}").status() == 400
    expect weigh_at(bridge, box, 20_100, "yesterday").status() == 400

    untimed = terminal.weigh(bridge, box, 20_100)
    expect untimed.status() == 201 and untimed.text_at("status") == "within_tolerance"
    expect is_refusal(weigh_at(bridge, box, 22_000, "{at}"), 409, "superseded")
  })
}

test "a time may be five minutes ahead, in any zone, and counts to the microsecond" with scenarios {
  with_server(() => {
    (ann, bridge) = (sign_up("ann"), weighbridge())
    _ = book(ann, "A", 10_000)
    for malformed in ["", "2027-01-07", "2027-01-07T10:38:52", "2027-02-30T10:38:52Z"] {
      expect weigh_at(bridge, "A", 1, malformed).status() == 400
    }

    expect weigh_at(bridge, "A", 1, "2027-01-07T12:38:52.000001+02:00").status() == 201
    expect ann.get("/boxes/A").text_at("weighing.at") == "2027-01-07T10:38:52.000001Z"
    expect is_refusal(weigh_at(bridge, "A", 1, "2027-01-07T10:38:52Z"), 409, "superseded")

    expect weigh_at(bridge, "A", 1, "{server_time() + 5m + 1s}").status() == 400
    expect weigh_at(bridge, "A", 1, "{server_time() + 5m}").status() == 201
  })
}

test "a weighing from before its number's latest sailing is refused, to the microsecond"
    with scenarios {
  with_server(() => {
    (ann, pat, bridge) = (sign_up("ann"), planner("pat"), weighbridge())
    times = List.filled_by(2, _ => {
      book_and_weigh(ann, bridge, ["A"])
      sailed = sail(pat, plan_with(pat, 10_000, ["A"]))
      time.parse(sailed.text_at("sailed_at")) else panic("it isn't a time")
    })

    expect weigh_at(bridge, "A", 1, "{times[0]}").status() == 404
    for number in ["A", "AB"] { _ = book(ann, number, 10_000) }
    for early in [times[0] - 1us, times[0], times[1] - 1us] {
      expect is_refusal(weigh_at(bridge, "A", 1, "{early}"), 409, "superseded")
    }

    expect status_of(ann, "A") == "awaiting_weighing"
    expect weigh_at(bridge, "A", 1, "{times[1]}").status() == 201
    expect weigh_at(bridge, "AB", 1, "{times[0]}").status() == 201
  })
}

test "when timed weighings race, the latest stands" with scenarios {
  with_server(() => {
    (ann, bridge) = (sign_up("ann"), weighbridge())
    _ = book(ann, "A", 10_000)
    began = server_time() - 1h
    _ = simulate(only: [], () => {
      tasks.map_index(3, i => weigh_at(bridge, "A", 10_000 + i, "{began + 1m * i}"))
    })

    expect ann.get("/boxes/A").int_at("weighing.verified_kg") == 10_002
  })
}

test "a new tolerance applies to later weighings only" with scenarios {
  with_server(() => {
    (ann, bridge) = (sign_up("ann"), weighbridge())
    _ = book(ann, "A", 10_000)
    _ = book(ann, "B", 1_000)
    expect terminal.weigh(bridge, "A", 10_500).text_at("status") == "within_tolerance"

    kill()
    start(["TOLERANCE_FLOOR_KG=20", "TOLERANCE_BASIS_POINTS=100"])
    expect status_of(ann, "A") == "within_tolerance"
    for (number, largest_kg) in [("A", 10_100), ("B", 1_020)] {
      expect terminal.weigh(bridge, number, largest_kg).text_at("status") == "within_tolerance"
      expect terminal.weigh(bridge, number, largest_kg + 1).text_at("status") == "out_of_tolerance"
    }
  })
}
