import tasks
import time
import server/scenarios { kill, start, stored_rows }
import ./terminal {
  admin, bar, book, book_and_weigh, plan_with, is_refusal, new_plan, planner, put_stack,
  server_time, shows_accepted, sign_up, weighbridge, with_server,
}

test "a plan with no boxes sails once it's accepted, at the server's time" with scenarios {
  with_server(() => {
    pat = planner("pat")
    plan = new_plan(pat, "Aurora")
    expect is_refusal(pat.post("{plan}/sail", ""), 409, "not_accepted")
    expect not pat.post("{plan}/accept", "").contains("sailed_at")
    expect pat.post("/plans/none/sail", "").status() == 404

    began = server_time()
    sailed = pat.post("{plan}/sail", "")
    expect sailed.status() == 200
      and sailed.body == pat.get(plan).body
      and shows_accepted(pat.get(plan))
    expect time.parse(sailed.text_at("sailed_at")) is some(at) and began <= at <= server_time()
    expect pat.get("/plans").text_at("plans.0.sailed_at") == sailed.text_at("sailed_at")
  })
}

test "a sailing's idempotency key gets the first reply again, even after a restart" with scenarios {
  with_server(() => {
    pat = planner("pat")
    book_and_weigh(sign_up("ann"), weighbridge(), ["A1"])
    plan = plan_with(pat, 10_000, ["A1"])
    retrying = pat.with_header("idempotency-key", "s1")
    first = retrying.post("{plan}/sail", "")
    second = retrying.post("{plan}/sail", "")
    kill()
    start([])
    third = retrying.post("{plan}/sail", "")
    for reply in [first, second, third] {
      expect reply.status() == 200 and reply.body == first.body
    }

    for other in [pat.with_header("idempotency-key", "s2"), pat] {
      expect is_refusal(other.post("{plan}/sail", ""), 409, "has_sailed")
    }

    expect pat.get("/shipments").int_at("shipments.size") == 1
  })
}

test "boxes that sail leave every other plan" with scenarios {
  with_server(() => {
    pat = planner("pat")
    book_and_weigh(sign_up("ann"), weighbridge(), ["A1", "B2", "C3"])
    (p, q) = (plan_with(pat, 30_000, ["A1"]), plan_with(pat, 30_000, ["C3", "A1", "B2"]))
    (r, s) = (plan_with(pat, 30_000, ["B2"]), plan_with(pat, 9_000, ["A1"]))
    expect shows_accepted(pat.get(q)) and pat.get(s).int_at("failing.size") == 1
    watchers = [p, q, r, s].map(plan => pat.stream("{plan}/live"))
    for live in watchers { _ = live.next(100ms) }

    expect pat.post("{p}/sail", "").status() == 200
    expect watchers.map(live => live.read_for(1s).size) == [1, 1, 0, 1]
    expect [p, q, r].map(plan => shows_accepted(pat.get(plan))) == [true, false, true]

    left = pat.get("{q}/stacks/01")
    expect left.text_at("boxes.0.number") == "C3" and left.text_at("boxes.1.number") == "B2"
    expect left.int_at("boxes.size") == 2 and left.int_at("mass_kg") == 20_000

    emptied = pat.get("{s}/stacks/01")
    expect emptied.int_at("boxes.size") == 0 and emptied.int_at("limit_kg") == 9_000
    expect pat.get(s).int_at("failing.size") == 0
  })
}

test "a sailed stack reads as it did, and has no hold on the number's next booking" with scenarios {
  with_server(() => {
    (pat, bo, bridge) = (planner("pat"), sign_up("bo"), weighbridge())
    book_and_weigh(bo, bridge, ["A1"])
    plan = plan_with(pat, 10_000, ["A1"])
    stacks = pat.get("{plan}/stacks").body
    expect pat.post("{plan}/sail", "").status() == 200 and bo.get("/boxes/A1").status() == 404

    _ = book(bo, "A1", 5_000)
    other = new_plan(pat, "Borealis")
    for i in 0..100 {
      expect put_stack(pat, other, "{i}", 0, ["A1"]).status() == 200
    }

    expect pat.get("{plan}/holds").int_at("holds.size") == 0
    expect pat.delete(other).status() == 204

    barred = bar(admin(), "bo")
    expect barred.int_at("removed") == 1 and barred.int_at("kept") == 0
    expect pat.get("{plan}/stacks").body == stacks
  })
}

test "of two plans that sail at once with the same box, only one does" with scenarios {
  with_server(() => {
    pat = planner("pat")
    book_and_weigh(sign_up("ann"), weighbridge(), ["A1"])
    plans = List.filled_by(2, _ => plan_with(pat, 20_000, ["A1"]))
    replies = simulate(only: [], () => tasks.map_index(2, i => pat.post("{plans[i]}/sail", "")))
    expect replies.count(reply => reply.status() == 200) == 1
    expect replies.count(reply => is_refusal(reply, 409, "not_accepted")) == 1
    expect stored_rows("shipments").size == 1
  })
}

test "whatever fails, a sailing is saved whole or not at all" with scenarios {
  set_time_limit(120s)
  with_server(() => {
    pat = planner("pat")
    book_and_weigh(sign_up("ann"), weighbridge(), ["A1", "B2"])
    (plan, other) = (plan_with(pat, 20_000, ["A1", "B2"]), plan_with(pat, 20_000, ["B2"]))
    reply = simulate(() => pat.post("{plan}/sail", ""))
    kill()
    start([])

    has_sailed = pat.get(plan).contains("sailed_at")
    if reply.end is :status(200) { expect has_sailed }
    expect shows_accepted(pat.get(other)) != has_sailed
    counts = [
      stored_rows("shipments").size,
      pat.get("/boxes").int_at("boxes.size"),
      pat.get("{other}/stacks/01").int_at("boxes.size"),
    ]

    expect counts == if has_sailed { [2, 0, 0] } else { [0, 2, 1] }
  })
}
