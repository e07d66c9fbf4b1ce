// Each of these runs in two worlds that differ only in a secret. Then Bo and a guest try every
// route, and the test fails if they're sent anything different.
import server/scenarios { Reply, TestClient, anonymous }
import server/two_worlds { Worlds }
import ./terminal {
  answer, book, book_and_weigh, confirmed, log_in, plan_of, plan_with, planner, reset_password,
  sail, shows_accepted, weigh, weighbridge, with_server,
}

// Bo's box B1 isn't weighed yet, and B2 is out of tolerance.
fn set_up_bo(bridge: TestClient) -> TestClient {
  _ = confirmed("bo")
  reset_password("bo")
  bo = log_in("bo")
  for number in ["B1", "B2"] { _ = book(bo, number, 10_000) }
  _ = weigh(bridge, "B2", 12_000)
  bo
}

// An answer needs both the box and its mass to be right, which the made-up requests wouldn't get.
fn pry(edit worlds: Worlds, bo: TestClient) {
  for verb in ["dispute", "accept"] {
    for kg in [10_000, 12_000] { _ = answer(bo, verb, "A1", kg) }
    expect answer(bo, verb, "B2", 12_000).status() == 200
  }

  statuses = ["awaiting_weighing", "within_tolerance", "out_of_tolerance", "accepted", "disputed"]
  worlds.also_get(statuses.map(status => "/boxes?limit=1&status={status}") + ["/boxes?limit=1"])
}

fn dispute(ann: TestClient) -> Reply {
  disputed = ann.post("/boxes/A1/dispute", `{"verified_kg":12000,"reason":"it was raining"}`)
  expect disputed.status() == 200
  disputed
}

// Booking the same box is meant to be refused.
test "no other shipper can tell that Ann has booked a box" with scenarios {
  is_disputed = each(false, true)
  two_worlds.run(
    with_server,
    worlds => {
      (ann, bridge) = (confirmed("ann"), weighbridge())
      bo = set_up_bo(bridge)
      _ = worlds.secretly(owner: ann, outsiders: [bo, anonymous()], () => {
        booked = book(ann, "A1", 10_000)
        if not is_disputed { return booked }
        _ = weigh(bridge, "A1", 12_000)
        dispute(ann)
      })

      pry(edit worlds, bo)
    },
    except: ["POST /boxes"],
  )
}

type Fate = weighed | disputed | accepted

// Bo knows of the booking here, so even the refusal to book it again has to be the same.
test "no other shipper can tell what has become of Ann's box, even from a stack that they share"
    with scenarios {
  fate = each(Fate.all)
  two_worlds.run(with_server, worlds => {
    (ann, pat, bridge) = (confirmed("ann"), planner("pat"), weighbridge())
    bo = set_up_bo(bridge)
    _ = book(ann, "A1", 10_000)
    expect shows_accepted(pat.get(plan_with(pat, 32_000, ["A1", "B1", "B2"])))

    _ = worlds.secretly(owner: ann, outsiders: [bo, anonymous()], () => {
      weighed = weigh(bridge, "A1", 12_000)
      match fate {
        :weighed => weighed
        :disputed => dispute(ann)
        :accepted => answer(ann, "accept", "A1", 12_000)
      }
    })

    expect book(bo, "A1", 10_000).status() == 409 and bo.delete("/boxes/B1").status() == 409
    pry(edit worlds, bo)
  })
}

// Returns a reply that shows the plan, so that the outsiders try its id. They only try a route that
// has worked for someone, so this also sails another plan.
fn bait_outsiders(pat: TestClient, plan: Str) -> Reply {
  _ = sail(pat, plan_with(pat, 0, []))
  pat.get(plan)
}

// Canceling a box of their own that's stowed is meant to be refused.
test "a shipper can't tell that there's a plan, even one that has their boxes" with scenarios {
  limit_kg = each(0, 50_000)
  two_worlds.run(
    with_server,
    worlds => {
      (ann, pat) = (confirmed("ann"), planner("pat"))
      bo = set_up_bo(weighbridge())
      _ = book(ann, "A1", 10_000)
      _ = worlds.secretly(owner: pat, outsiders: [bo, anonymous()], () => {
        bait_outsiders(pat, plan_with(pat, limit_kg, ["A1", "B1", "B2"]))
      })

      // It's refused only for their own boxes that they could otherwise cancel.
      for number in ["A1", "B2"] { _ = bo.delete("/boxes/{number}") }
      pry(edit worlds, bo)
    },
    except: ["DELETE /boxes/:number"],
  )
}

test "a shipper whose box is stowed can't tell where, or with what, or whether it fits"
    with scenarios {
  two_worlds.run(with_server, worlds => {
    (ann, pat) = (confirmed("ann"), planner("pat"))
    bo = set_up_bo(weighbridge())
    _ = book(ann, "A1", 10_000)
    _ = worlds.secretly_either(
      owner: pat,
      outsiders: [bo, anonymous()],
      () => bait_outsiders(pat, plan_with(pat, 10_000, ["B1"])),
      () => {
        boxes: List<Text> = ["A1", "B2", "B1"]
        bait_outsiders(pat, plan_of(pat, "Borealis", 0, [("02", boxes), ("03", boxes)]))
      },
    )

    expect terminal.is_refusal(bo.delete("/boxes/B1"), 409, "in_a_stack")
    pry(edit worlds, bo)
  })
}

test "a shipper can't tell that a number of theirs has since sailed for someone else"
    with scenarios {
  two_worlds.run(with_server, worlds => {
    (ann, pat, bridge) = (confirmed("ann"), planner("pat"), weighbridge())
    bo = set_up_bo(bridge)
    book_and_weigh(bo, bridge, ["A1", "B3"])
    _ = sail(pat, plan_with(pat, 20_000, ["A1", "B3"]))
    _ = worlds.secretly(owner: ann, outsiders: [bo, anonymous()], () => {
      book_and_weigh(ann, bridge, ["A1"])
      sail(pat, plan_with(pat, 10_000, ["A1"]))
    })

    queries = ["", "&number=A1", "&vessel=Aurora", "&vessel=Aurora&number=A1"]
    worlds.also_get(queries.map(query => "/shipments?limit=1{query}"))
    pry(edit worlds, bo)
  })
}

test "a shipper can't tell which stack their box sailed in" with scenarios {
  two_worlds.run(with_server, worlds => {
    (pat, bridge) = (planner("pat"), weighbridge())
    bo = set_up_bo(bridge)
    book_and_weigh(bo, bridge, ["B3"])
    sailed = worlds.secretly_either(
      owner: pat,
      outsiders: [bo, anonymous()],
      () => sail(pat, plan_of(pat, "Aurora", 10_000, [("01", ["B3"])])),
      () => sail(pat, plan_of(pat, "Aurora", 10_000, [("02", ["B3"])])),
    )

    _ = bo.delete("/plans/{sailed.text_at("id")}/stacks/01")
    worlds.also_get(["/shipments?stack=01", "/shipments?stack=02&number=B3"])
    pry(edit worlds, bo)
  })
}
