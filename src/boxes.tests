import tasks
import server/scenarios { TestClient, anonymous, kill, start }
import ./terminal {
  answer, column, confirmed, is_bad_field, is_refusal, mailed_code, new_plan, put_stack, planner,
  send_code, sign_up, status_of, weigh, weighbridge, with_server,
}

test "a booking survives a crash, and its box can't be booked again" with scenarios {
  with_server(() => {
    ann = sign_up("ann")
    booked = terminal.book(ann, "MSCU1234565", 20_000)
    expect booked.status() == 201 and booked.int_at("declared_kg") == 20_000

    kill()
    start([])
    expect ann.get("/boxes/MSCU1234565").body == booked.body
    for shipper in [ann, sign_up("bo")] {
      expect is_refusal(terminal.book(shipper, "MSCU1234565", 1), 409, "already_booked")
    }
  })
}

test "a booking needs an account, a number and a mass" with scenarios {
  with_server(() => {
    ann = sign_up("ann")
    expect terminal.book(anonymous(), "A", 1).status() == 401
    for kg in [-1, 0, 1_000_001] { expect terminal.book(ann, "A", kg).status() == 400 }
    for number in ["", "a1", "A 1", "A/1", "A".repeat(21)] {
      expect terminal.book(ann, number, 1).status() == 400
    }

    expect ann.post("/boxes", `{"number":"A","declared_kg":1.5}`).status() == 400
    expect terminal.book(ann, "A".repeat(20), 1_000_000).status() == 201
  })
}

test "when two shippers book one box at once, only one gets it" with scenarios {
  with_server(() => {
    shippers = [sign_up("ann"), sign_up("bo")]
    statuses =
      simulate(only: [], () => tasks.map_index(2, i => terminal.book(shippers[i], "A", 1).status()))
    expect statuses.sorted() == [201, 409]
  })
}

test "each shipper has a quota of their own" {
  var state = State {}
  anns = Booking { shipper_id: "ann", declared_kg: 1 }
  for number in ["A", "B"] { add_booking(edit state, number, anns, quota: 2) }
  expect add_booking(edit state, "C", anns, quota: 2) fails error.Error { status: 409, .. }
  add_booking(edit state, "C", Booking { ..anns, shipper_id: "bo" }, quota: 2)
}

test "to another shipper, a booking looks like none at all" with scenarios {
  with_server(() => {
    bo = sign_up("bo")
    _ = terminal.book(sign_up("ann"), "A", 1)
    expect bo.get("/boxes/A").status() == 404
    expect bo.get("/boxes/A").body == bo.get("/boxes/B").body
  })
}

// Books the box A at 10,000 kg and weighs it at 12,000, and returns the weighbridge.
fn weigh_too_heavy(shipper: TestClient) -> TestClient {
  bridge = weighbridge()
  _ = terminal.book(shipper, "A", 10_000)
  expect weigh(bridge, "A", 12_000).text_at("status") == "out_of_tolerance"
  bridge
}

test "an answer takes the box's own shipper, and a confirmed address" with scenarios {
  (verb, status) = each(("accept", "accepted"), ("dispute", "disputed"))
  with_server(() => {
    ann = sign_up("ann")
    _ = weigh_too_heavy(ann)
    code = mailed_code(ann)
    expect is_refusal(answer(ann, verb, "A", 12_000), 403, "address_unconfirmed")
    expect answer(confirmed("bo"), verb, "A", 12_000).status() == 404
    expect status_of(ann, "A") == "out_of_tolerance"

    _ = send_code(ann, code)
    expect answer(ann, verb, "A", 12_000).text_at("status") == status
    expect status_of(ann, "A") == status
  })
}

test "only a box that's out of tolerance takes an answer" with scenarios {
  verb = each("accept", "dispute")
  with_server(() => {
    ann = confirmed("ann")
    _ = terminal.book(ann, "A", 10_000)
    expect is_refusal(answer(ann, verb, "A", 10_000), 409, "not_weighed")

    _ = weigh(weighbridge(), "A", 10_500)
    expect is_refusal(answer(ann, verb, "A", 10_500), 409, "within_tolerance")
  })
}

test "a dispute can be given up, but an acceptance is final" with scenarios {
  with_server(() => {
    ann = confirmed("ann")
    _ = weigh_too_heavy(ann)
    _ = ann.post("/boxes/A/dispute", `{"verified_kg":12000,"reason":"it was on its chassis"}`)
    expect ann.get("/boxes/A").text_at("dispute_reason") == "it was on its chassis"

    accepted = answer(ann, "accept", "A", 12_000)
    expect accepted.text_at("status") == "accepted" and not accepted.contains("chassis")
    expect is_refusal(answer(ann, "dispute", "A", 12_000), 409, "already_accepted")
  })
}

fn dispute_with(shipper: TestClient, reason: Str) -> scenarios.Reply {
  sent = json.object().put("verified_kg", 12_000).put("reason", reason)
  shipper.post("/boxes/A/dispute", sent.finish())
}

test "a dispute's reason has at most 500 characters, however many bytes they take" with scenarios {
  with_server(() => {
    (ann, longest) = (confirmed("ann"), "ø".repeat(500))
    _ = weigh_too_heavy(ann)
    expect dispute_with(ann, longest).status() == 200
    expect is_bad_field(dispute_with(ann, longest + "ø"), "reason")
    expect ann.get("/boxes/A").text_at("dispute_reason") == longest
  })
}

test "an answer stands until a weighing finds another mass" with scenarios {
  (verb, status) = each(("accept", "accepted"), ("dispute", "disputed"))
  with_server(() => {
    ann = confirmed("ann")
    bridge = weigh_too_heavy(ann)
    _ = answer(ann, verb, "A", 12_000)
    expect weigh(bridge, "A", 12_000).text_at("status") == status
    expect weigh(bridge, "A", 12_001).text_at("status") == "out_of_tolerance"
    expect is_refusal(answer(ann, verb, "A", 12_000), 409, "other_mass")
  })
}

test "an acceptance that races a weighing never covers the new mass" with scenarios {
  with_server(() => {
    ann = confirmed("ann")
    bridge = weigh_too_heavy(ann)
    _ = simulate(only: [], () => {
      tasks.all(() => answer(ann, "accept", "A", 12_000), () => weigh(bridge, "A", 15_000))
    })

    shown = ann.get("/boxes/A")
    expect shown.int_at("weighing.verified_kg") == 15_000
    expect shown.text_at("status") == "out_of_tolerance"
  })
}

fn listed(client: TestClient, query: Str) -> List<Text> {
  column(client.get("/boxes{query}"), "boxes", "number")
}

test "a shipper lists their own boxes, and a planner everyone's" with scenarios {
  with_server(() => {
    (ann, bo, pat, bridge) = (sign_up("ann"), sign_up("bo"), planner("pat"), weighbridge())
    for (shipper, number) in [(ann, "C"), (bo, "B"), (ann, "A")] {
      _ = terminal.book(shipper, number, 1)
    }

    for number in ["B", "C"] { _ = weigh(bridge, number, 9_000) }

    expect listed(ann, "") == ["A", "C"] and listed(pat, "") == ["A", "B", "C"]
    expect listed(ann, "?status=out_of_tolerance") == ["C"]
    expect listed(pat, "?status=out_of_tolerance") == ["B", "C"]
    expect ann.get("/boxes?status=lost").status() == 400

    next = ann.get("/boxes?limit=1").text_at("next")
    expect listed(ann, "?limit=1") == ["A"] and listed(ann, "?from={next}") == ["C"]
  })
}

test "a shipper cancels until the box is weighed, and then only a planner frees its number"
    with scenarios {
  with_server(() => {
    (ann, bo) = (sign_up("ann"), sign_up("bo"))
    _ = terminal.book(ann, "A", 5_000)
    expect bo.delete("/boxes/A").status() == 404
    expect ann.delete("/boxes/A").status() == 204

    _ = weigh_too_heavy(ann)
    expect is_refusal(ann.delete("/boxes/A"), 403, "weighed")
    expect planner("pat").delete("/boxes/A").status() == 204
    expect terminal.book(bo, "A", 7_000).text_at("status") == "awaiting_weighing"
    expect ann.get("/boxes/A").status() == 404
  })
}

test "a box that's in a stack stays booked, even if the two requests race" with scenarios {
  with_server(() => {
    (ann, pat) = (sign_up("ann"), planner("pat"))
    _ = terminal.book(ann, "A", 5_000)
    plan = new_plan(pat, "Aurora")
    statuses = simulate(
      only: [],
      () => tasks.all(
        () => put_stack(pat, plan, "01", 5_000, ["A"]).status(),
        () => ann.delete("/boxes/A").status(),
      ),
    )

    expect statuses is (200, 409) | (409, 204)
    if statuses.0 == 200 {
      expect is_refusal(pat.delete("/boxes/A"), 409, "in_a_stack")
      _ = pat.delete(plan)
      expect ann.delete("/boxes/A").status() == 204
    }
  })
}
