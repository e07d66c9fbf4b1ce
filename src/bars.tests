import json
import tasks
import server/scenarios { Reply, anonymous, checkpoint, consistently, kill, start }
import ./terminal {
  admin, appoint, code_after, bar, book, confirmed, is_refusal, log_in, login_of, new_plan, planner,
  put_stack, sign_up, weigh, weighbridge, with_server,
}

fn counts(barred: Reply) -> (Int, Int) { (barred.int_at("removed"), barred.int_at("kept")) }

fn login_status(name: Str) -> Int { anonymous().post("/login", login_of(name)).status() }

test "a bar shuts a stranger out, and frees their boxes that aren't weighed or stowed"
    with scenarios {
  with_server(() => {
    (eve, ann, pat, boss) = (sign_up("eve"), confirmed("ann"), planner("pat"), admin())
    for number in ["E1", "E2", "E3"] { _ = book(eve, number, 10_000) }
    _ = book(ann, "A1", 10_000)
    bridge = weighbridge()
    _ = weigh(bridge, "E2", 10_000)
    plan = new_plan(pat, "Aurora")
    _ = put_stack(pat, plan, "01", 10_000, ["E3"])
    _ = pat.post("{plan}/accept", "")
    kept = ["A1", "E2", "E3"]
    before = kept.map(number => pat.get("/boxes/{number}").body)

    barred = bar(boss, "eve")
    expect barred.status() == 200 and counts(barred) == (1, 2)
    expect barred.text_at("address") == "eve@example.com"
    expect book(eve, "E1", 10_000).status() == 401 and login_status("eve") == 403
    expect book(ann, "E1", 10_000).status() == 201
    expect kept.map(number => pat.get("/boxes/{number}").body) == before
    expect pat.get(plan).json_at("is_accepted") == "true"

    _ = pat.delete("{plan}/stacks/01")
    expect counts(bar(boss, "eve")) == (1, 1)
    expect weigh(bridge, "E2", 12_000).status() == 201
  })
}

test "only the admin bars, and only a shipper, until the bar is lifted" with scenarios {
  with_server(() => {
    (ann, pat, boss) = (confirmed("ann"), planner("pat"), admin())
    _ = book(ann, "A1", 10_000)
    expect bar(pat, "ann").status() == 403 and bar(boss, "nobody").status() == 404
    for name in ["pat", "boss"] { expect is_refusal(bar(boss, name), 409, "is_staff") }

    id = bar(boss, "ann").text_at("id")
    expect is_refusal(appoint(boss, "ann"), 409, "is_barred")

    kill()
    start([])
    listed = boss.get("/barred")
    expect listed.int_at("barred.size") == 1 and listed.text_at("barred.0.id") == id
    expect listed.text_at("barred.0.address") == "ann@example.com"
    expect login_status("ann") == 403
    expect pat.get("/barred").status() == 403 and pat.delete("/barred/{id}").status() == 403

    expect boss.delete("/barred/{id}").status() == 204
    for unbarred in [id, "nobody"] { expect boss.delete("/barred/{unbarred}").status() == 404 }
    expect ann.get("/boxes").status() == 401 and boss.get("/barred").json_at("barred") == "[]"
    expect book(log_in("ann"), "A1", 10_000).status() == 201
  })
}

test "neither a password reset nor joining again gets round a bar" with scenarios {
  with_server(() => {
    (_, boss) = (sign_up("eve"), admin())
    forgot = `{"name":"eve@example.com"}`
    code = code_after("eve", () => anonymous().post("/forgot", forgot))
    expect bar(boss, "EVE").status() == 200

    reset = json.object().put("code", code).put("password", "eve password").finish()
    expect is_refusal(anonymous().post("/reset", reset), 403, "bad_code")

    scenarios.move_clock(1h)
    since = checkpoint()
    expect anonymous().post("/forgot", forgot).status() == 202
    expect consistently(20s, () => since.outgoing_calls("MAIL").is_empty())

    expect anonymous().post("/join", login_of("eve")).status() == 409
    expect login_status("eve") == 403
    expect is_refusal(appoint(boss, "eve"), 409, "is_barred")
  })
}

test "a bar that races a booking, a weighing and a stack keeps just the boxes that are in use"
    with scenarios {
  with_server(() => {
    (eve, boss, bridge) = (sign_up("eve"), admin(), weighbridge())
    for number in ["E1", "E2"] { _ = book(eve, number, 10_000) }
    plan = new_plan(boss, "Aurora")
    (barred, weighed, (stowed, _)) = simulate(only: [], () => {
      tasks.all(
        () => bar(boss, "eve"),
        () => weigh(bridge, "E1", 10_000),
        () => tasks.all(
          () => put_stack(boss, plan, "01", 10_000, ["E2"]),
          () => book(eve, "E3", 10_000),
        ),
      )
    })

    in_use = [weighed.status() == 201, stowed.status() == 200, false]
    expect ["E1", "E2", "E3"].map(number => boss.get("/boxes/{number}").status() == 200) == in_use
    expect barred.int_at("kept") == in_use.count(is_used => is_used)
  })
}

test "a bar that races an appointment never leaves a barred planner" with scenarios {
  with_server(() => {
    (_, boss) = (confirmed("ann"), admin())
    statuses = simulate(only: [], () => {
      tasks.all(() => bar(boss, "ann").status(), () => appoint(boss, "ann").status())
    })

    expect statuses is (200, 409) | (409, 200)
  })
}

test "whatever fails, a bar and its removals are saved together or not at all" with scenarios {
  set_time_limit(120s)
  with_server(() => {
    (eve, boss) = (sign_up("eve"), admin())
    for number in ["E1", "E2"] { _ = book(eve, number, 10_000) }
    barred = simulate(() => bar(boss, "eve"))

    outcome = (login_status("eve"), boss.get("/boxes").int_at("boxes.size"))
    expect outcome == (403, 0) or (outcome == (200, 2) and barred.end is not :status(200))
  })
}
