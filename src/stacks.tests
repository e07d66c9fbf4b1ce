import server/scenarios
import ./terminal {
  book, column, is_bad_field, is_refusal, new_plan, planner, put_stack, sign_up, weigh, weighbridge,
  with_server,
}

test "a stack counts a box as declared until it's weighed" with scenarios {
  with_server(() => {
    (ann, pat, bridge) = (sign_up("ann"), planner("pat"), weighbridge())
    for number in ["A", "B"] { _ = book(ann, number, 10_000) }
    _ = weigh(bridge, "B", 9_900)

    plan = new_plan(pat, "Aurora")
    saved = put_stack(pat, plan, "01", 20_000, ["A", "B"])
    expect saved.int_at("mass_kg") == 19_900
    expect saved.text_at("boxes.0.status") == "awaiting_weighing"

    // A box that's within tolerance can still overload its stack.
    for (kg, is_failing) in [(10_100, "false"), (10_101, "true"), (9_000, "false")] {
      _ = weigh(bridge, "A", kg)
      shown = pat.get("{plan}/stacks/01")
      expect shown.int_at("mass_kg") == kg + 9_900 and shown.json_at("is_failing") == is_failing
    }
  })
}

test "a weighing reaches every stack that its box is in, and no other" with scenarios {
  with_server(() => {
    (ann, pat) = (sign_up("ann"), planner("pat"))
    for number in ["A", "B"] { _ = book(ann, number, 10_000) }
    plans = [new_plan(pat, "Aurora"), new_plan(pat, "Borealis")]
    for plan in plans {
      for name in ["01", "02", "03"] { _ = put_stack(pat, plan, name, 10_000, ["A"]) }
      _ = put_stack(pat, plan, "02", 10_000, ["B"])
    }

    _ = weigh(weighbridge(), "A", 12_000)
    for plan in plans {
      listed = pat.get("{plan}/stacks")
      expect List.filled_by(3, i => listed.int_at("stacks.{i}.mass_kg")) == [12_000, 10_000, 12_000]
    }
  })
}

test "a stack needs a plan, and booked boxes that are each listed once" with scenarios {
  with_server(() => {
    pat = planner("pat")
    _ = book(sign_up("ann"), "A", 10_000)
    plan = new_plan(pat, "Aurora")
    expect put_stack(pat, "/plans/none", "01", 1, ["A"]).status() == 404
    expect put_stack(pat, plan, "01", 1, ["A", "A"]).status() == 400
    expect put_stack(pat, plan, "01", -1, ["A"]).status() == 400
    expect put_stack(pat, plan, "01", 1, List.filled_by(51, i => "A{i}")).status() == 400

    unbooked = put_stack(pat, plan, "01", 1, ["A", "B"])
    expect is_refusal(unbooked, 409, "not_booked") and unbooked.text_at("field") == "boxes[1]"
    expect pat.get("{plan}/stacks").int_at("stacks.size") == 0
  })
}

test "a stack's limit is at most 100,000,000 kg" with scenarios {
  with_server(() => {
    pat = planner("pat")
    plan = new_plan(pat, "Aurora")
    expect put_stack(pat, plan, "01", 100_000_000, []).status() == 200
    expect is_bad_field(put_stack(pat, plan, "01", 100_000_001, []), "limit_kg")
    expect pat.get("{plan}/stacks/01").int_at("limit_kg") == 100_000_000
  })
}

test "a box's 101st stack is refused, and leaves its plan as it was" with scenarios {
  with_server(() => {
    pat = planner("pat")
    _ = book(sign_up("ann"), "A1", 10_000)
    (first, second) = (new_plan(pat, "Aurora"), new_plan(pat, "Borealis"))
    for i in 0..100 {
      expect put_stack(pat, first, "{i}", 10_000, ["A1"]).status() == 200
    }

    expect pat.post("{second}/accept", "").status() == 200
    live = pat.stream("{second}/live")
    _ = live.next(100ms)

    expect is_refusal(put_stack(pat, second, "01", 10_000, ["A1"]), 409, "too_many_stacks")
    shown = pat.get(second)
    expect shown.json_at("is_accepted") == "true" and shown.int_at("held_count") == 0
    expect pat.get("{second}/stacks").int_at("stacks.size") == 0
    expect live.read_for(10s).is_empty()
  })
}

test "stacks are listed in byte order, a page at a time" with scenarios {
  with_server(() => {
    pat = planner("pat")
    plan = new_plan(pat, "Aurora")
    for name in ["a", "B", "9", "10"] { _ = put_stack(pat, plan, name, 0, []) }
    first = pat.get("{plan}/stacks?limit=2")
    expect column(first, "stacks", "name") == ["10", "9"]

    last = pat.get("{plan}/stacks?limit=2&from={first.text_at("next")}")
    expect column(last, "stacks", "name") == ["B", "a"] and not last.body.contains(`"next"`)
  })
}

test "a stack can be deleted by itself, or with its plan" with scenarios {
  with_server(() => {
    pat = planner("pat")
    plan = new_plan(pat, "Aurora")
    for name in ["01", "02"] { _ = put_stack(pat, plan, name, 0, []) }
    expect pat.delete("{plan}/stacks/01").status() == 204
    expect pat.delete("{plan}/stacks/01").status() == 404
    expect pat.get("{plan}/stacks/02").status() == 200

    expect pat.delete(plan).status() == 204
    for path in ["stacks", "stacks/02"] { expect pat.get("{plan}/{path}").status() == 404 }
  })
}
