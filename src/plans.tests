import tasks
import server/scenarios { OpenStream, TestClient }
import ./terminal {
  admin, answer, book, column, confirmed, is_bad_field, is_refusal, new_plan, planner, put_stack,
  shows_accepted, sign_up, weigh, weighbridge, with_server,
}

test "planners share their plans, which are listed newest first" with scenarios {
  with_server(() => {
    (pat, sam) = (planner("pat"), planner("sam"))
    (first, second) = (new_plan(pat, "Aurora"), new_plan(pat, "Borealis"))
    expect sam.get(first).text_at("vessel") == "Aurora"
    expect sam.get("/plans").text_at("plans.0.vessel") == "Borealis"

    expect sam.delete(second).status() == 204
    expect pat.get(second).status() == 404 and pat.delete(second).status() == 404
    expect pat.get("/plans").int_at("plans.size") == 1
    expect pat.post("/plans", `{"vessel":" "}`).status() == 400
  })
}

test "plans are listed a page at a time" with scenarios {
  with_server(() => {
    pat = planner("pat")
    for vessel in ["Aurora", "Borealis", "Corona"] { _ = new_plan(pat, vessel) }
    first = pat.get("/plans?limit=2")
    expect column(first, "plans", "vessel") == ["Corona", "Borealis"]

    last = pat.get("/plans?limit=2&from={first.text_at("next")}")
    expect column(last, "plans", "vessel") == ["Aurora"] and not last.body.contains(`"next"`)
  })
}

test "a vessel's name has at most 100 characters" with scenarios {
  with_server(() => {
    too_long = json.object().put("vessel", "a".repeat(101)).finish()
    expect is_bad_field(planner("pat").post("/plans", too_long), "vessel")
  })
}

test "a shipper can't see or change a plan" with scenarios {
  with_server(() => {
    (plan, ann) = (new_plan(planner("pat"), "Aurora"), sign_up("ann"))
    for path in ["/plans", plan, "{plan}/live", "{plan}/stacks", "{plan}/holds"] {
      expect ann.get(path).status() == 403
    }

    expect ann.delete(plan).status() == 403 and ann.post("{plan}/accept", "").status() == 403
    expect ann.post("{plan}/sail", "").status() == 403
    expect ann.post("/plans", `{"vessel":"Mine"}`).status() == 403
  })
}

// Returns a plan whose stack 01 has the box A, declared at 10,000 kg, and room for 100 kg more.
fn stowed_plan(pat: TestClient) -> Text {
  _ = book(sign_up("ann"), "A", 10_000)
  plan = new_plan(pat, "Aurora")
  _ = put_stack(pat, plan, "01", 10_100, ["A"])
  plan
}

test "a plan is accepted only once every stack is within its limit" with scenarios {
  with_server(() => {
    pat = planner("pat")
    plan = stowed_plan(pat)
    _ = book(pat, "B", 10_000)
    _ = put_stack(pat, plan, "02", 9_999, ["B"])
    expect is_refusal(pat.post("{plan}/accept", ""), 409, "over_limit")
    expect pat.get(plan).json_at("failing") == `[{"name":"02","mass_kg":10000,"limit_kg":9999}]`
    expect pat.get("/plans").int_at("plans.0.failing_count") == 1
    expect not shows_accepted(pat.get(plan))

    _ = put_stack(pat, plan, "02", 10_000, ["B"])
    expect shows_accepted(pat.post("{plan}/accept", "")) and shows_accepted(pat.get(plan))
  })
}

test "a plan isn't accepted with a box in two of its stacks" with scenarios {
  with_server(() => {
    (ann, pat) = (sign_up("ann"), planner("pat"))
    for number in ["A1", "B2"] { _ = book(ann, number, 10_000) }
    plan = new_plan(pat, "Aurora")
    expect put_stack(pat, plan, "01", 20_000, ["B2", "A1"]).status() == 200
    expect put_stack(pat, plan, "02", 20_000, ["A1", "B2"]).status() == 200
    refused = pat.post("{plan}/accept", "")
    expect is_refusal(refused, 409, "stowed_twice") and not shows_accepted(pat.get(plan))
    expect refused.text_at("message") == "box A1 is in more than one stack: 01, 02"

    _ = put_stack(pat, plan, "02", 19_999, ["A1", "B2"])
    expect is_refusal(pat.post("{plan}/accept", ""), 409, "over_limit")

    _ = put_stack(pat, plan, "02", 19_999, [])
    expect pat.post("{plan}/accept", "").status() == 200

    second = new_plan(pat, "Borealis")
    _ = put_stack(pat, second, "01", 20_000, ["A1"])
    expect pat.post("{second}/accept", "").status() == 200 and shows_accepted(pat.get(plan))
  })
}

test "the refusal names the lowest box in byte order, and all its stacks in that plan alone"
    with scenarios {
  with_server(() => {
    pat = planner("pat")
    for number in ["1", "A10", "A9"] { _ = book(pat, number, 1) }
    (plan, other) = (new_plan(pat, "Aurora"), new_plan(pat, "Borealis"))
    for name in ["x", "y"] { _ = put_stack(pat, other, name, 9, ["1", "A10"]) }
    _ = put_stack(pat, plan, "a", 9, ["A9", "1"])
    for name in ["d", "b", "c"] { _ = put_stack(pat, plan, name, 9, ["A9", "A10"]) }
    expect pat.post("{plan}/accept", "").text_at("message")
      == "box A10 is in more than one stack: b, c, d"
  })
}

test "holds are in byte order, each with its shipper and its stacks in that plan" with scenarios {
  with_server(() => {
    (ann, pat) = (sign_up("ann"), planner("pat"))
    for number in ["1", "A10", "A9", "B"] { _ = book(ann, number, 1) }
    (plan, other) = (new_plan(pat, "Aurora"), new_plan(pat, "Borealis"))
    _ = put_stack(pat, other, "x", 9, ["1", "A10"])
    for name in ["a", "B", "10"] { _ = put_stack(pat, plan, name, 9, ["A9", "A10"]) }
    expect pat.get(plan).int_at("held_count") == 2

    first = pat.get("{plan}/holds?limit=1")
    expect first.text_at("holds.0.number") == "A10" and first.int_at("holds.size") == 1
    expect first.json_at("holds.0.stacks") == `["10","B","a"]`
    expect first.json_at("holds.0.shipper") == pat.get("/boxes/A10").json_at("shipper")

    last = pat.get("{plan}/holds?limit=1&from={first.text_at("next")}")
    expect last.text_at("holds.0.number") == "A9" and not last.body.contains("next")
    expect pat.get("/plans/none/holds").status() == 404
    expect pat.get("{plan}/holds?limit=201").status() == 400
  })
}

test "an overload withdraws the acceptance, and only a planner restores it" with scenarios {
  with_server(() => {
    (pat, bridge) = (planner("pat"), weighbridge())
    plan = stowed_plan(pat)
    _ = pat.post("{plan}/accept", "")
    _ = weigh(bridge, "A", 10_100)
    expect shows_accepted(pat.get(plan))

    for kg in [10_101, 10_000] {
      expect weigh(bridge, "A", kg).status() == 201
      expect not shows_accepted(pat.get(plan))
    }

    expect shows_accepted(pat.post("{plan}/accept", ""))
  })
}

test "an edit withdraws the acceptance" with scenarios {
  with_server(() => {
    pat = planner("pat")
    plan = stowed_plan(pat)
    _ = pat.post("{plan}/accept", "")
    _ = put_stack(pat, plan, "02", 0, [])
    expect not shows_accepted(pat.get(plan))

    _ = pat.post("{plan}/accept", "")
    _ = pat.delete("{plan}/stacks/02")
    expect not shows_accepted(pat.get(plan))
  })
}

// `simulate` runs this in many orders, and with crashes, power failures and a bad disk.
test "whatever fails or races, a saved overload is in every stack and the plan isn't accepted"
    with scenarios {
  set_time_limit(120s)
  name = each("01", "02")  // The box is stowed again where it is, or in a second stack.
  with_server(() => {
    (pat, bridge) = (planner("pat"), weighbridge().with_header("idempotency-key", "ticket-1"))
    plan = stowed_plan(pat)
    (weighed, _, _) = simulate(
      () => tasks.all(
        () => weigh(bridge, "A", 12_000),
        () => pat.post("{plan}/accept", ""),
        () => put_stack(pat, plan, name, 10_100, ["A"]),
      )
    )

    // A weighbridge that got no receipt tries again.
    if weighed.end is not :status(201) { expect weigh(bridge, "A", 12_000).status() == 201 }

    shown = pat.get(plan)
    expect not shows_accepted(shown) and shown.int_at("failing.0.mass_kg") == 12_000
    expect shown.int_at("failing.size") == pat.get("{plan}/stacks").int_at("stacks.size")
  })
}

fn expect_event(watchers: [OpenStream]) {
  for live in watchers { expect live.next(100ms).header("event") == "changed" }
}

test "every watcher learns at once that a stack fails, and that it's mended" with scenarios {
  with_server(() => {
    (pat, sam, bridge) = (planner("pat"), planner("sam"), weighbridge())
    plan = stowed_plan(pat)
    watchers = [pat.stream("{plan}/live"), sam.stream("{plan}/live")]
    expect_event(watchers)
    expect sam.get(plan).json_at("failing") == "[]"

    _ = pat.post("{plan}/accept", "")
    expect_event(watchers)
    expect shows_accepted(sam.get(plan))

    for kg in [12_000, 13_000] {
      _ = weigh(bridge, "A", kg)
      expect_event(watchers)

      shown = sam.get(plan)
      expect shown.text_at("failing.0.name") == "01" and shown.int_at("failing.0.mass_kg") == kg
      expect not shows_accepted(shown)
    }

    // Someone who comes late is told to look too.
    expect_event([sam.stream("{plan}/live")])

    _ = pat.delete("{plan}/stacks/01")
    expect_event(watchers)
    expect sam.get(plan).json_at("failing") == "[]"
  })
}

test "a weighing reaches the watchers of each plan that has its box" with scenarios {
  with_server(() => {
    (pat, sam, bridge) = (planner("pat"), planner("sam"), weighbridge())
    (tight, roomy) = (stowed_plan(pat), new_plan(sam, "Borealis"))
    _ = put_stack(sam, roomy, "01", 12_000, ["A"])
    for plan in [tight, roomy] { expect shows_accepted(pat.post("{plan}/accept", "")) }
    watchers = [pat.stream("{tight}/live"), sam.stream("{roomy}/live")]
    expect_event(watchers)

    // Only the plan that's overloaded loses its acceptance.
    _ = weigh(bridge, "A", 12_000)
    expect_event(watchers)
    expect pat.get(tight).json_at("failing") == `[{"name":"01","mass_kg":12000,"limit_kg":10100}]`
    expect sam.get(roomy).json_at("failing") == "[]"
    expect not shows_accepted(pat.get(tight)) and shows_accepted(sam.get(roomy))

    _ = weigh(bridge, "A", 12_001)
    expect_event(watchers)
    expect pat.get(tight).int_at("failing.size") == 1 and sam.get(roomy).int_at("failing.size") == 1
    expect not shows_accepted(sam.get(roomy))
  })
}

test "an answer reaches the watchers of each plan that has its box, which stays accepted"
    with scenarios {
  with_server(() => {
    (ann, pat) = (confirmed("ann"), planner("pat"))
    _ = book(ann, "A", 10_000)
    _ = weigh(weighbridge(), "A", 12_000)
    plans = [new_plan(pat, "Aurora"), new_plan(pat, "Borealis")]
    for plan in plans {
      _ = put_stack(pat, plan, "01", 12_000, ["A"])
      expect pat.post("{plan}/accept", "").int_at("held_count") == 1
    }

    watchers = plans.map(plan => pat.stream("{plan}/live"))
    bystander = pat.stream("{new_plan(pat, "Corona")}/live")
    expect_event(watchers)
    expect_event([bystander])
    for (verb, held_count) in [("dispute", 1), ("dispute", 1), ("accept", 0)] {
      expect answer(ann, verb, "A", 12_000).status() == 200
      expect_event(watchers)
      for plan in plans {
        expect shows_accepted(pat.get(plan)) and pat.get(plan).int_at("held_count") == held_count
      }
    }

    expect bystander.read_for(1s).is_empty()
  })
}

// A stream that many saves have brought no news goes to sleep, and the overload has to wake it.
test "a watcher who has long heard nothing is still told at once" with scenarios {
  with_server(() => {
    (pat, bridge) = (planner("pat"), weighbridge())
    live = pat.stream("{stowed_plan(pat)}/live")
    expect_event([live])
    _ = book(pat, "B", 10_000)
    for kg in 1..=50 { _ = weigh(bridge, "B", kg) }
    expect live.read_for(10m + 300ms).is_empty()

    _ = weigh(bridge, "A", 12_000)
    expect_event([live])
  })
}

test "a watcher hears only of their plan, until it's deleted" with scenarios {
  with_server(() => {
    (pat, bridge) = (planner("pat"), weighbridge())
    (_, other) = (stowed_plan(pat), new_plan(pat, "Borealis"))
    live = pat.stream("{other}/live")
    _ = live.next(100ms)
    _ = weigh(bridge, "A", 12_000)
    expect live.read_for(1m).is_empty()

    _ = pat.delete(other)
    expect live.wait_for_close(1s) is not none
    expect pat.get("{other}/live").status() == 404
  })
}

test "a dismissed planner hears no more" with scenarios {
  with_server(() => {
    (boss, pat, bridge) = (admin(), planner("pat"), weighbridge())
    live = pat.stream("{stowed_plan(pat)}/live")
    _ = live.next(100ms)
    _ = boss.delete("/planners/{boss.get("/planners").text_at("planners.0.id")}")
    _ = weigh(bridge, "A", 12_000)
    expect live.next(1s).end is :truncated
  })
}
