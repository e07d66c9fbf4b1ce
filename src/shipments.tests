import json { Json }
import server/scenarios { TestClient, anonymous, kill, move_clock, start }
import ./terminal {
  book_and_weigh, mailed_code, new_plan, plan_with, planner, put_stack, send_code, sign_up,
  weighbridge, with_server,
}

// Returns the reply, which shows the plan.
fn sail(pat: TestClient, numbers: List<Text>) -> scenarios.Reply {
  sailed = pat.post("{plan_with(pat, 100_000, numbers)}/sail", "")
  expect sailed.status() == 200
  sailed
}

// Reads the list one record at a time.
fn paged(client: TestClient, query: Str = "") -> List<Text> {
  var numbers = List<Text>(), from = ""
  loop {
    page = client.get("/shipments?limit=1&from={from}&{query}")
    expect page.int_at("shipments.size") == 1
    numbers.push(page.text_at("shipments.0.number"))
    if not page.body.contains(`"next"`) { return numbers }
    from = page.text_at("next")
  }
}

test "records come by the latest sailing and then in byte order, a page at a time" with scenarios {
  is_clock_still = each(false, true)
  with_server(() => {
    (ann, bo, pat, bridge) = (sign_up("ann"), sign_up("bo"), planner("pat"), weighbridge())

    // The store's time stands still until the clock has caught up.
    if is_clock_still { move_clock(-50s) }
    book_and_weigh(ann, bridge, ["A9", "A10", "1"])
    _ = sail(pat, ["A9", "1", "A10"])
    book_and_weigh(bo, bridge, ["A9", "B"])
    _ = sail(pat, ["B", "A9"])
    book_and_weigh(ann, bridge, ["A9"])
    _ = sail(pat, ["A9"])

    expect paged(pat) == ["A9", "A9", "B", "1", "A10", "A9"]
    expect paged(ann) == ["A9", "1", "A10", "A9"] and paged(bo) == ["A9", "B"]
    expect [pat, ann, bo].map(client => paged(client, "number=A9").size) == [3, 2, 1]
    expect pat.get("/shipments?number=A").int_at("shipments.size") == 0
    expect pat.get("/shipments?number=a9").status() == 400
    expect anonymous().get("/shipments").status() == 401
  })
}

test "a record has what its box showed at sailing, and only a planner sees where it was"
    with scenarios {
  with_server(() => {
    (ann, pat) = (sign_up("ann"), planner("pat"))
    book_and_weigh(ann, weighbridge(), ["A"])
    box = ann.get("/boxes/A").body.trim_suffix("}")
    plan = sail(pat, ["A"])
    expect send_code(ann, mailed_code(ann)).status() == 204

    record = box + `,"vessel":"Aurora","sailed_at":` + plan.json_at("sailed_at")
    place = `,"plan_id":` + plan.json_at("id") + `,"stack":"01"`
    expect ann.get("/shipments").json_at("shipments.0") == record + "}"
    expect pat.get("/shipments").json_at("shipments.0") == record + place + "}"
  })
}

// ## Filters

// Returns the id of a new plan, which is accepted.
fn accepted(pat: TestClient, vessel: Str, stacks: [(Text, List<Text>)]) -> Text {
  plan = new_plan(pat, vessel)
  for (name, boxes) in stacks {
    expect put_stack(pat, plan, name, 40_000, boxes).status() == 200
  }

  pat.post("{plan}/accept", "").text_at("id")
}

fn sailed(pat: TestClient, vessel: Str, stacks: [(Text, List<Text>)]) -> Text {
  id = accepted(pat, vessel, stacks)
  expect pat.post("/plans/{id}/sail", "").status() == 200
  id
}

// The plans `p`, `q` and `r` have sailed in that order, and `s` hasn't.
type Season { ann: TestClient, bo: TestClient, pat: TestClient, p: Text, q: Text, r: Text, s: Text }

fn season() -> Season {
  (ann, bo, pat, bridge) = (sign_up("ann"), sign_up("bo"), planner("pat"), weighbridge())
  book_and_weigh(ann, bridge, ["A1", "B2", "C3", "F6"])
  book_and_weigh(bo, bridge, ["D4", "E5"])
  p = sailed(pat, "Aurora", [("01", ["B2", "D4"]), ("02", ["A1"])])
  q = sailed(pat, "Nørd Star", [("01", ["C3"])])
  book_and_weigh(bo, bridge, ["A1"])
  r = sailed(pat, "Aurora", [("01", ["E5", "A1"])])
  s = accepted(pat, "Aurora", [("01", ["F6"])])
  Season { ann, bo, pat, p, q, r, s }
}

data Shipper { address: Text }
data Record { number: Text, shipper: Shipper, vessel: Text, plan_id: Text?, stack: Text? }
data RecordPage is Json { shipments: List<Record>, next: Text? }

fn pages(client: TestClient, query: Str, first: Str = "") -> List<List<Record>> {
  var all = List<List<Record>>(), from = "{first}"
  loop {
    reply = client.get("/shipments?{query}&from={from}")
    expect reply.status() == 200
    page = json.decode<RecordPage>(reply.body)
    all.push(page.shipments)
    from = page.next else return all
  }
}

// It's written as in "ann A1, bo D4 | bo E5", with a bar between pages.
fn found(client: TestClient, query: Str, first: Str = "") -> Text {
  pages(client, query, first)
    .map(page => page.map(it => "{it.shipper.address.cut('@').0} {it.number}").join(", "))
    .join(" | ")
}

fn is_bad_field(client: TestClient, field: Str, value: Str) -> Bool {
  reply = client.get("/shipments?{field}={value}")
  reply.status() == 400 and reply.text_at("field") == field
}

test "a vessel's records are found on each of its sailings, and a shipper finds only their own"
    with scenarios {
  with_server(() => {
    Season { ann, bo, pat, .. } = season()
    expect found(pat, "vessel=Aurora") == "bo A1, bo E5, ann A1, ann B2, bo D4"
    expect found(pat, "vessel=Aurora&limit=2") == "bo A1, bo E5 | ann A1, ann B2 | bo D4"
    expect found(pat, "vessel=N%C3%B8rd%20Star") == "ann C3"
    expect found(pat, "vessel=aurora") == "" and found(pat, "vessel=Auror") == ""

    expect found(ann, "vessel=Aurora") == "ann A1, ann B2"
    expect found(ann, "vessel=Aurora&number=A1") == "ann A1"
    expect found(bo, "vessel=Aurora") == "bo A1, bo E5, bo D4"
    expect found(bo, "vessel=N%C3%B8rd%20Star") == ""

    expect is_bad_field(pat, "vessel", "%20") and is_bad_field(pat, "vessel", "a".repeat(101))
  })
}

test "a vessel's name is matched byte for byte" with scenarios {
  with_server(() => {
    (ann, pat, bridge) = (sign_up("ann"), planner("pat"), weighbridge())
    names: List<Text> = [
      "Å",
      "A\u{30A}",
      "A",
      " A",
      "A ",
      "A B",
      "A+B",
      "A%20B",
      "A&B=C",
      "A\nB",
      "A\u{0}",
      "🚢".repeat(100),
    ]
    for at, name in names {
      book_and_weigh(ann, bridge, ["{at}"])
      _ = sailed(pat, name, [("01", ["{at}"])])
    }

    for at, name in names {
      expect found(pat, "vessel={name.percent_encode()}") == "ann {at}"
    }

    expect is_bad_field(pat, "vessel", "%FF")
  })
}

test "a filtered list goes on from its page, after a sailing and a restart" with scenarios {
  with_server(() => {
    Season { pat, s, .. } = season()
    next = pat.get("/shipments?vessel=Aurora&limit=2").text_at("next")
    expect pat.post("/plans/{s}/sail", "").status() == 200
    kill()
    start([])
    expect found(pat, "vessel=Aurora&limit=2", next) == "ann A1, ann B2 | bo D4"
    expect found(pat, "vessel=Aurora") == "ann F6, bo A1, bo E5, ann A1, ann B2, bo D4"
  })
}
