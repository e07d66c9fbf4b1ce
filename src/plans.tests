import server/scenarios
import ./terminal { new_plan, planner, sign_up, with_server }

test "planners share their plans, which are listed newest first" with scenarios {
  with_server(() => {
    (pat, sam) = (planner("pat"), planner("sam"))
    (first, second) = (new_plan(pat, "Aurora"), new_plan(pat, "Borealis"))
    expect sam.get(first).text_at("vessel") == "Aurora"
    expect sam.get("/plans").text_at("plans.0.vessel") == "Borealis"

    expect sam.delete(second).status() == 204
    expect pat.get(second).status() == 404 and pat.delete(second).status() == 404
    expect pat.get("/plans").int_at("plans.size") == 1
    expect pat.post("/plans", `{"vessel":" "}`).status() == 400
  })
}

test "a shipper can't see or change a plan" with scenarios {
  with_server(() => {
    (plan, ann) = (new_plan(planner("pat"), "Aurora"), sign_up("ann"))
    for path in ["/plans", plan] { expect ann.get(path).status() == 403 }
    expect ann.delete(plan).status() == 403
    expect ann.post("/plans", `{"vessel":"Mine"}`).status() == 403
  })
}
