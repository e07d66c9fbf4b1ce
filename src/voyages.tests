// Whole voyages, from the first booking to the records that are left.
import tasks
import server/scenarios { Reply, TestClient, kill, start }
import ./terminal {
  admin, answer, bar, book, book_and_weigh, column, confirmed, is_refusal, new_plan, plan_with,
  planner, put_stack, server_time, status_of, weigh, weigh_at, weighbridge, with_server,
}

type Cast { ann: TestClient, bo: TestClient, pat: TestClient, bridge: TestClient, aurora: Text }

fn cast() -> Cast {
  (ann, bo, pat) = (confirmed("ann"), confirmed("bo"), planner("pat"))
  aurora = new_plan(pat, "Aurora")
  Cast { ann, bo, pat, bridge: weighbridge(), aurora }
}

fn Cast.leave_boxes_unsettled(self) {
  Cast { ann, bo, pat, bridge, aurora } = self
  for number in ["A1", "B2", "C3", "D4"] { _ = book(ann, number, 10_000) }
  _ = book(bo, "E5", 10_000)
  _ = put_stack(pat, aurora, "01", 40_000, ["D4", "A1"])
  _ = put_stack(pat, aurora, "02", 40_000, ["C3", "B2", "E5"])
  accepted = pat.post("{aurora}/accept", "")
  expect accepted.status() == 200 and accepted.int_at("held_count") == 5

  for (number, kg) in [("A1", 10_500), ("B2", 10_501), ("C3", 12_000), ("E5", 9_000)] {
    _ = weigh(bridge, number, kg)
  }

  _ = answer(ann, "dispute", "C3", 12_000)
  _ = answer(bo, "accept", "E5", 9_000)
  expect pat.get(aurora).int_at("held_count") == 3

  holds = pat.get("{aurora}/holds")
  expect column(holds, "holds", "number") == ["B2", "C3", "D4"]
  expect column(holds, "holds", "status") == ["out_of_tolerance", "disputed", "awaiting_weighing"]
  expect column(holds, "holds", "stacks.0") == ["02", "02", "01"]

  first = pat.get("{aurora}/holds?limit=2")
  second = pat.get("{aurora}/holds?limit=2&from={first.text_at("next")}")
  expect column(first, "holds", "number") == ["B2", "C3"]
  expect column(second, "holds", "number") == ["D4"] and not second.body.contains("next")

  expect is_refusal(pat.post("{aurora}/sail", ""), 409, "boxes_held")
  expect ann.get("{aurora}/holds").status() == 403 and ann.post("{aurora}/sail", "").status() == 403
}

fn Cast.settle_and_sail(self) {
  Cast { ann, bo, pat, aurora, .. } = self
  live = pat.stream("{aurora}/live")
  _ = live.next(100ms)
  for (number, kg) in [("B2", 10_501), ("C3", 12_000)] {
    _ = answer(ann, "accept", number, kg)
    expect live.read_for(1s).size == 1
  }

  shown = pat.get(aurora)
  expect shown.json_at("is_accepted") == "true" and shown.int_at("held_count") == 1

  _ = put_stack(pat, aurora, "01", 40_000, ["A1"])
  expect is_refusal(pat.post("{aurora}/sail", ""), 409, "not_accepted")
  _ = pat.post("{aurora}/accept", "")
  sailed = pat.post("{aurora}/sail", "")
  expect sailed.status() == 200 and sailed.body.contains("sailed_at")
  expect column(pat.get("/boxes"), "boxes", "number") == ["D4"]

  all = pat.get("/shipments")
  expect column(all, "shipments", "number") == ["A1", "B2", "C3", "E5"]
  expect all.text_at("shipments.0.plan_id") == sailed.text_at("id")
  expect all.text_at("shipments.0.stack") == "01"

  his = bo.get("/shipments")
  expect column(his, "shipments", "number") == ["E5"]
  expect his.text_at("shipments.0.status") == "accepted"
  expect his.int_at("shipments.0.declared_kg") == 10_000
  expect his.int_at("shipments.0.weighing.verified_kg") == 9_000
  expect his.text_at("shipments.0.vessel") == "Aurora"
  expect not his.contains("plan_id") and not his.contains("stack")
  expect bo.get("/shipments?number=A1").json_at("shipments") == "[]"
}

fn Cast.book_a_number_again(self) {
  Cast { ann, bo, pat, bridge, aurora } = self
  for reply in [
    pat.post("{aurora}/sail", ""),
    pat.post("{aurora}/accept", ""),
    pat.delete(aurora),
    pat.delete("{aurora}/stacks/01"),
    pat.delete("{aurora}/stacks/03"),
    put_stack(pat, aurora, "03", 40_000, ["D4"]),
    put_stack(pat, aurora, "01", 40_000, ["A1"]),
  ] {
    expect is_refusal(reply, 409, "has_sailed")
  }

  record = ann.get("/shipments?number=A1").body
  live = pat.stream("{aurora}/live")
  _ = live.next(100ms)
  expect weigh(bridge, "A1", 10_500).status() == 404
  expect book(bo, "A1", 5_000).status() == 201 and bo.delete("/boxes/A1").status() == 204
  expect book(bo, "A1", 5_000).status() == 201
  expect is_refusal(weigh_at(bridge, "A1", 10_500, "{server_time() - 10m}"), 409, "superseded")
  expect status_of(bo, "A1") == "awaiting_weighing"

  receipt = weigh(bridge, "A1", 45_000)
  expect receipt.status() == 201 and receipt.text_at("status") == "out_of_tolerance"
  expect live.read_for(1s).is_empty()

  kill()
  start([])
  shown = pat.get(aurora)
  expect shown.json_at("is_accepted") == "true" and shown.int_at("held_count") == 0
  expect shown.json_at("failing") == "[]"
  expect pat.get("{aurora}/stacks/01").json_at("boxes")
    == `[{"number":"A1","kg":10500,"status":"within_tolerance"}]`
  expect ann.get("/shipments?number=A1").body == record and ann.get("/boxes/A1").status() == 404
}

fn Cast.sail_it_again(self) {
  Cast { ann, bo, pat, aurora, .. } = self
  _ = answer(bo, "accept", "A1", 45_000)
  borealis = new_plan(pat, "Borealis")
  _ = put_stack(pat, borealis, "01", 45_000, ["A1"])
  for verb in ["accept", "sail"] { expect pat.post("{borealis}/{verb}", "").status() == 200 }

  both = pat.get("/shipments?number=A1")
  expect column(both, "shipments", "vessel") == ["Borealis", "Aurora"]
  expect [0, 1].map(i => both.int_at("shipments.{i}.weighing.verified_kg")) == [45_000, 10_500]
  expect column(ann.get("/shipments?number=A1"), "shipments", "vessel") == ["Aurora"]
  expect column(bo.get("/shipments?number=A1"), "shipments", "vessel") == ["Borealis"]
  expect column(pat.get("{aurora}/stacks/01"), "boxes", "number") == ["A1"]

  barred = bar(admin(), "bo")
  expect barred.int_at("removed") == 0 and barred.int_at("kept") == 0
  expect pat.get("/shipments").int_at("shipments.size") == 5
}

test "a plan sails once its boxes are settled, and its record outlasts their next voyage"
    with scenarios {
  with_server(() => {
    people = cast()
    people.leave_boxes_unsettled()
    people.settle_and_sail()
    people.book_a_number_again()
    people.sail_it_again()
  })
}

test "a box that's reweighed as its plan sails is either held or gone" with scenarios {
  with_server(() => {
    Cast { ann, pat, bridge, .. } = cast()
    book_and_weigh(ann, bridge, ["A1"])
    plans = List.filled_by(2, _ => plan_with(pat, 20_000, ["A1"]))
    (sailed, weighed) = simulate(only: [], () => {
      tasks.all(() => pat.post("{plans[0]}/sail", ""), () => weigh(bridge, "A1", 12_000))
    })

    records = pat.get("/shipments")
    if sailed.status() == 200 {
      expect weighed.status() == 404 and records.int_at("shipments.size") == 1
      expect records.int_at("shipments.0.weighing.verified_kg") == 10_000
    } else {
      expect weighed.status() == 201 and is_refusal(sailed, 409, "boxes_held")
      expect records.int_at("shipments.size") == 0
    }
  })
}
