import server/scenarios { TestClient, anonymous, move_clock }
import ./terminal {
  book_and_weigh, mailed_code, plan_with, planner, send_code, sign_up, weighbridge, with_server,
}

// Returns the reply, which shows the plan.
fn sail(pat: TestClient, numbers: List<Text>) -> scenarios.Reply {
  sailed = pat.post("{plan_with(pat, 100_000, numbers)}/sail", "")
  expect sailed.status() == 200
  sailed
}

// Reads the list one record at a time.
fn paged(client: TestClient, query: Str = "") -> List<Text> {
  var numbers = List<Text>(), from = ""
  loop {
    page = client.get("/shipments?limit=1&from={from}&{query}")
    expect page.int_at("shipments.size") == 1
    numbers.push(page.text_at("shipments.0.number"))
    if not page.body.contains(`"next"`) { return numbers }
    from = page.text_at("next")
  }
}

test "records come by the latest sailing and then in byte order, a page at a time" with scenarios {
  is_clock_still = each(false, true)
  with_server(() => {
    (ann, bo, pat, bridge) = (sign_up("ann"), sign_up("bo"), planner("pat"), weighbridge())

    // The store's time stands still until the clock has caught up.
    if is_clock_still { move_clock(-50s) }
    book_and_weigh(ann, bridge, ["A9", "A10", "1"])
    _ = sail(pat, ["A9", "1", "A10"])
    book_and_weigh(bo, bridge, ["A9", "B"])
    _ = sail(pat, ["B", "A9"])
    book_and_weigh(ann, bridge, ["A9"])
    _ = sail(pat, ["A9"])

    expect paged(pat) == ["A9", "A9", "B", "1", "A10", "A9"]
    expect paged(ann) == ["A9", "1", "A10", "A9"] and paged(bo) == ["A9", "B"]
    expect [pat, ann, bo].map(client => paged(client, "number=A9").size) == [3, 2, 1]
    expect pat.get("/shipments?number=A").int_at("shipments.size") == 0
    expect pat.get("/shipments?number=a9").status() == 400
    expect anonymous().get("/shipments").status() == 401
  })
}

test "a record has what its box showed at sailing, and only a planner sees where it was"
    with scenarios {
  with_server(() => {
    (ann, pat) = (sign_up("ann"), planner("pat"))
    book_and_weigh(ann, weighbridge(), ["A"])
    box = ann.get("/boxes/A").body.trim_suffix("}")
    plan = sail(pat, ["A"])
    expect send_code(ann, mailed_code(ann)).status() == 204

    record = box + `,"vessel":"Aurora","sailed_at":` + plan.json_at("sailed_at")
    place = `,"plan_id":` + plan.json_at("id") + `,"stack":"01"`
    expect ann.get("/shipments").json_at("shipments.0") == record + "}"
    expect pat.get("/shipments").json_at("shipments.0") == record + place + "}"
  })
}
