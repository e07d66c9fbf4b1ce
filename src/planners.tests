import server/scenarios
import ./terminal { admin, book, confirmed, planner, sign_up, with_server }

test "only the admin appoints a planner, and only by a confirmed address" with scenarios {
  with_server(() => {
    (boss, pat) = (admin(), planner("pat"))
    _ = sign_up("ann")
    expect terminal.appoint(boss, "ann").status() == 404

    bo = confirmed("bo")
    for other in [bo, pat] { expect terminal.appoint(other, "bo").status() == 403 }

    listed = boss.get("/planners")
    expect listed.int_at("planners.size") == 1
    expect listed.text_at("planners.0.address") == "pat@example.com"
  })
}

test "a planner sees every box and its shipper, until they're dismissed" with scenarios {
  with_server(() => {
    (boss, pat) = (admin(), planner("pat"))
    _ = book(sign_up("ann"), "A", 10_000)
    shown = pat.get("/boxes/A")
    expect shown.text_at("shipper.address") == "ann@example.com"
    expect shown.json_at("shipper.is_confirmed") == "false"

    id = boss.get("/planners").text_at("planners.0.id")
    expect boss.delete("/planners/{id}").status() == 204
    expect pat.get("/boxes/A").status() == 404
  })
}
