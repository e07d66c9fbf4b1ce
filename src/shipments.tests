import json { Json }
import server/scenarios { TestClient, anonymous, kill, move_clock, start }
import ./terminal {
  book, book_and_weigh, confirmed, is_bad_field, is_refusal, mailed_code, plan_of, plan_with,
  planner, sail, send_code, shows_accepted, sign_up, weigh, weighbridge, with_server,
}

data Shipper { address: Text }
data Record { number: Text, shipper: Shipper, vessel: Text, plan_id: Text?, stack: Text? }
data RecordPage is Json { shipments: List<Record>, next: Text? }

fn pages(client: TestClient, query: Str, first: Str = "") -> List<List<Record>> {
  var all = List<List<Record>>(), from = "{first}"
  loop {
    reply = client.get("/shipments?{query}&from={from}")
    expect reply.status() == 200
    page = json.decode<RecordPage>(reply.body)
    all.push(page.shipments)
    from = page.next else return all
  }
}

// It's written as in "ann A1, bo D4 | bo E5", with a bar between pages.
fn found(client: TestClient, query: Str, first: Str = "") -> Text {
  pages(client, query, first)
    .map(page => page.map(it => "{it.shipper.address.cut('@').0} {it.number}").join(", "))
    .join(" | ")
}

test "records come by the latest sailing and then in byte order, a page at a time" with scenarios {
  is_clock_still = each(false, true)
  with_server(() => {
    (ann, bo, pat, bridge) = (sign_up("ann"), sign_up("bo"), planner("pat"), weighbridge())

    // The store's time stands still until the clock has caught up.
    if is_clock_still { move_clock(-50s) }
    book_and_weigh(ann, bridge, ["A9", "A10", "1"])
    _ = sail(pat, plan_with(pat, 100_000, ["A9", "1", "A10"]))
    book_and_weigh(bo, bridge, ["A9", "B"])
    _ = sail(pat, plan_with(pat, 100_000, ["B", "A9"]))
    book_and_weigh(ann, bridge, ["A9"])
    _ = sail(pat, plan_with(pat, 100_000, ["A9"]))

    expect found(pat, "limit=1") == "ann A9 | bo A9 | bo B | ann 1 | ann A10 | ann A9"
    expect found(ann, "limit=1") == "ann A9 | ann 1 | ann A10 | ann A9"
    expect found(bo, "limit=1") == "bo A9 | bo B"
    expect [pat, ann, bo].map(client => found(client, "number=A9&limit=1"))
      == ["ann A9 | bo A9 | ann A9", "ann A9 | ann A9", "bo A9"]
    expect pat.get("/shipments?number=A").int_at("shipments.size") == 0
    expect pat.get("/shipments?number=a9").status() == 400
    expect anonymous().get("/shipments").status() == 401
  })
}

test "a record has what its box showed at sailing, and only a planner sees where it was"
    with scenarios {
  with_server(() => {
    (ann, pat) = (sign_up("ann"), planner("pat"))
    book_and_weigh(ann, weighbridge(), ["A"])
    box = ann.get("/boxes/A").body.trim_suffix("}")
    plan = sail(pat, plan_with(pat, 100_000, ["A"]))
    expect send_code(ann, mailed_code(ann)).status() == 204

    record = box + `,"vessel":"Aurora","sailed_at":` + plan.json_at("sailed_at")
    place = `,"plan_id":` + plan.json_at("id") + `,"stack":"01"`
    expect ann.get("/shipments").json_at("shipments.0") == record + "}"
    expect pat.get("/shipments").json_at("shipments.0") == record + place + "}"
  })
}

// ## Filters

// The plans `p`, `q` and `r` have sailed in that order, and `s` hasn't.
type Season { ann: TestClient, bo: TestClient, pat: TestClient, p: Text, q: Text, r: Text, s: Text }

fn season() -> Season {
  (ann, bo, pat, bridge) = (sign_up("ann"), sign_up("bo"), planner("pat"), weighbridge())
  book_and_weigh(ann, bridge, ["A1", "B2", "C3", "F6"])
  book_and_weigh(bo, bridge, ["D4", "E5"])
  p = sail(pat, plan_of(pat, "Aurora", 40_000, [("01", ["B2", "D4"]), ("02", ["A1"])]))
  q = sail(pat, plan_of(pat, "Nørd Star", 40_000, [("01", ["C3"])]))
  book_and_weigh(bo, bridge, ["A1"])
  r = sail(pat, plan_of(pat, "Aurora", 40_000, [("01", ["E5", "A1"])]))
  s = pat.get(plan_with(pat, 40_000, ["F6"]))
  expect shows_accepted(s)
  Season {
    ann,
    bo,
    pat,
    p: p.text_at("id"),
    q: q.text_at("id"),
    r: r.text_at("id"),
    s: s.text_at("id"),
  }
}

fn is_bad_filter(client: TestClient, field: Str, value: Str) -> Bool {
  is_bad_field(client.get("/shipments?{field}={value}"), field)
}

test "a vessel's records are found on each of its sailings, and a shipper finds only their own"
    with scenarios {
  with_server(() => {
    Season { ann, bo, pat, .. } = season()
    expect found(pat, "vessel=Aurora") == "bo A1, bo E5, ann A1, ann B2, bo D4"
    expect found(pat, "vessel=Aurora&limit=2") == "bo A1, bo E5 | ann A1, ann B2 | bo D4"
    expect found(pat, "vessel=N%C3%B8rd%20Star") == "ann C3"
    expect found(pat, "vessel=aurora") == "" and found(pat, "vessel=Auror") == ""

    expect found(ann, "vessel=Aurora") == "ann A1, ann B2"
    expect found(ann, "vessel=Aurora&number=A1") == "ann A1"
    expect found(bo, "vessel=Aurora") == "bo A1, bo E5, bo D4"
    expect found(bo, "vessel=N%C3%B8rd%20Star") == ""

    expect is_bad_filter(pat, "vessel", "%20") and is_bad_filter(pat, "vessel", "a".repeat(101))
  })
}

test "a vessel's name is matched byte for byte" with scenarios {
  with_server(() => {
    (ann, pat, bridge) = (sign_up("ann"), planner("pat"), weighbridge())
    names: List<Text> = [
      "Å",
      "A\u{30A}",
      "A",
      " A",
      "A ",
      "A B",
      "A+B",
      "A%20B",
      "A&B=C",
      "A\nB",
      "A\u{0}",
      "🚢".repeat(100),
    ]
    for at, name in names {
      book_and_weigh(ann, bridge, ["{at}"])
      _ = sail(pat, plan_of(pat, name, 40_000, [("01", ["{at}"])]))
    }

    for at, name in names {
      expect found(pat, "vessel={name.percent_encode()}") == "ann {at}"
    }

    expect is_bad_filter(pat, "vessel", "%FF")
  })
}

test "a filtered list goes on from its page, after a sailing and a restart" with scenarios {
  with_server(() => {
    Season { pat, s, .. } = season()
    next = pat.get("/shipments?vessel=Aurora&limit=2").text_at("next")
    expect pat.post("/plans/{s}/sail", "").status() == 200
    kill()
    start([])
    expect found(pat, "vessel=Aurora&limit=2", next) == "ann A1, ann B2 | bo D4"
    expect found(pat, "vessel=Aurora") == "ann F6, bo A1, bo E5, ann A1, ann B2, bo D4"
  })
}

test "a planner finds the records of one sailing, or of one stack" with scenarios {
  with_server(() => {
    Season { pat, p, q, s, .. } = season()
    expect found(pat, "plan_id={p}") == "ann A1, ann B2, bo D4"
    expect found(pat, "plan_id={p}&stack=01") == "ann B2, bo D4"
    expect found(pat, "plan_id={p}&stack=03") == ""
    for id in [s, "nope", "{q}&vessel=Aurora", "{p}0", "x".repeat(20_000)] {
      expect found(pat, "plan_id={id}") == ""
    }

    expect found(pat, "stack=01") == "bo A1, bo E5, ann C3, ann B2, bo D4"
    expect found(pat, "stack=1") == ""
    expect found(pat, "stack=01&number=A1") == "bo A1"
    expect found(pat, "stack=02&number=A1") == "ann A1"

    expect found(pat, "vessel=&plan_id=&stack=") == "bo A1, bo E5, ann C3, ann A1, ann B2, bo D4"
    expect is_bad_filter(pat, "stack", "a_b") and is_bad_filter(pat, "stack", "a".repeat(41))
  })
}

test "a shipper can't filter by a plan or a stack, whether or not their box was in it"
    with scenarios {
  with_server(() => {
    Season { ann, p, r, s, .. } = season()
    plans = [p, r, s, "nope"].map(id => "plan_id={id}")
    for query in plans + ["stack=01", "stack=03", "stack=02&number=A1", "stack=01&vessel=Aurora"] {
      expect is_refusal(ann.get("/shipments?{query}"), 403, "forbidden")
    }

    expect found(ann, "vessel=&plan_id=&stack=") == "ann C3, ann A1, ann B2"
    expect is_bad_filter(ann, "stack", "a_b")
  })
}

test "an empty plan has none of the records of one that sailed at the same time" with scenarios {
  with_server(() => {
    (ann, pat, bridge) = (sign_up("ann"), planner("pat"), weighbridge())
    book_and_weigh(ann, bridge, ["A1"])
    move_clock(-50s)
    empty = sail(pat, plan_of(pat, "Aurora", 40_000, [])).text_at("id")
    loaded = sail(pat, plan_of(pat, "Borealis", 40_000, [("01", ["A1"])])).text_at("id")
    expect pat.get("/plans/{empty}").text_at("sailed_at")
      == pat.get("/plans/{loaded}").text_at("sailed_at")
    expect found(pat, "plan_id={empty}") == "" and found(pat, "vessel=Aurora") == ""
    expect found(pat, "plan_id={loaded}") == "ann A1"
  })
}

// The pages have to be the caller's whole list, with the other records left out.
fn expect_narrowed(client: TestClient, number: Str, vessel: Str, plan_id: Str, stack: Str) {
  expected = pages(client, "")[0].filter(record => {
    [
      (number, record.number),
      (vessel, record.vessel),
      (plan_id, record.plan_id else ""),
      (stack, record.stack else ""),
    ].all(((wanted, actual)) => wanted == "" or wanted == actual)
  })

  query = "number={number}&vessel={vessel.percent_encode()}&plan_id={plan_id}&stack={stack}"
  for limit in [1, 2] {
    paged_through = pages(client, "{query}&limit={limit}")
    expect paged_through.join([]) == expected
    expect paged_through.size == max(expected.size.ceil_div(limit), 1)
    expect paged_through[..paged_through.size - 1].all(page => page.size == limit)
  }
}

test "every mix of filters has each of its records once, in order and in full pages"
    with scenarios {
  (number, vessel) = (each("", "A1", "D4"), each("", "Aurora", "Nørd Star"))
  with_server(() => {
    Season { ann, bo, pat, p, q, r, s } = season()
    for shipper in [ann, bo] { expect_narrowed(shipper, number, vessel, "", "") }
    for plan_id in ["", p, q, r, s] {
      for stack in ["", "01", "02"] { expect_narrowed(pat, number, vessel, plan_id, stack) }
    }
  })
}

// A box keeps its dispute's reason if it's then within a looser tolerance.
test "a page of the largest records is full" with scenarios {
  with_server(() => {
    (ann, pat, bridge) = (confirmed("ann"), planner("pat"), weighbridge())
    numbers = List.filled_by(201, i => i.zero_pad(20))
    dispute = json.object().put("verified_kg", 700).put("reason", "🚢".repeat(500)).finish()
    for number in numbers {
      _ = book(ann, number, 100)
      _ = weigh(bridge, number, 700)
      expect ann.post("/boxes/{number}/dispute", dispute).status() == 200
    }

    kill()
    start(["TOLERANCE_FLOOR_KG=600"])
    for number in numbers { _ = weigh(bridge, number, 700) }
    stacks = numbers.chunks(50).map(boxes => (boxes[0].repeat(2), copy boxes))
    id = sail(pat, plan_of(pat, "🚢".repeat(100), 40_000, stacks)).text_at("id")
    expect pat.get("/shipments?limit=1").contains("🚢".repeat(500))
    for (client, query) in [
      (pat, "plan_id={id}"),
      (ann, "vessel={"🚢".repeat(100).percent_encode()}"),
    ] {
      expect pages(client, "{query}&limit=200").map(page => page.size) == [200, 1]
    }
  })
}
