import server/scenarios { set_disk_fault, wait }
import ./terminal {
  book, plan_with, planner, server_time, sign_up, weigh, weighbridge, with_server,
}

test "while a sailing is being saved, reads go on and writes wait their turn" with scenarios {
  with_server(() => {
    (pat, bridge) = (planner("pat"), weighbridge())
    _ = book(sign_up("ann"), "A", 10_000)
    plans = List.filled_by(2, _ => plan_with(pat, 0, []))
    set_disk_fault(:slow(2s))
    began = server_time()
    statuses = tasks.all(
      () => tasks.map_index(2, i => pat.post("{plans[i]}/sail", "").status()),
      () => {
        wait(500ms)
        expect pat.get("/boxes/A").status() == 200 and server_time() - began < 1s
        weigh(bridge, "A", 10_000).status()
      },
    )

    expect statuses == ([200, 200], 201)
  })
}
