import tasks
import server/scenarios { anonymous, kill, start }
import ./terminal { is_refusal, sign_up, with_server }

test "a booking survives a crash, and its box can't be booked again" with scenarios {
  with_server(() => {
    ann = sign_up("ann")
    booked = terminal.book(ann, "MSCU1234565", 20_000)
    expect booked.status() == 201 and booked.int_at("declared_kg") == 20_000

    kill()
    start([])
    expect ann.get("/boxes/MSCU1234565").body == booked.body
    for shipper in [ann, sign_up("bo")] {
      expect is_refusal(terminal.book(shipper, "MSCU1234565", 1), 409, "already_booked")
    }
  })
}

test "a booking needs an account, a number and a mass" with scenarios {
  with_server(() => {
    ann = sign_up("ann")
    expect terminal.book(anonymous(), "A", 1).status() == 401
    for kg in [-1, 0, 1_000_001] { expect terminal.book(ann, "A", kg).status() == 400 }
    for number in ["", "a1", "A 1", "A/1", "A".repeat(21)] {
      expect terminal.book(ann, number, 1).status() == 400
    }

    expect ann.post("/boxes", `{"number":"A","declared_kg":1.5}`).status() == 400
    expect terminal.book(ann, "A".repeat(20), 1_000_000).status() == 201
  })
}

test "when two shippers book one box at once, only one gets it" with scenarios {
  with_server(() => {
    shippers = [sign_up("ann"), sign_up("bo")]
    statuses =
      simulate(only: [], () => tasks.map_index(2, i => terminal.book(shippers[i], "A", 1).status()))
    expect statuses.sorted() == [201, 409]
  })
}

test "each shipper has a quota of their own" {
  var state = State {}
  anns = Booking { shipper_id: "ann", declared_kg: 1 }
  for number in ["A", "B"] { add_booking(edit state, number, anns, quota: 2) }
  expect add_booking(edit state, "C", anns, quota: 2) fails error.Error { status: 409, .. }
  add_booking(edit state, "C", Booking { ..anns, shipper_id: "bo" }, quota: 2)
}

test "to another shipper, a booking looks like none at all" with scenarios {
  with_server(() => {
    bo = sign_up("bo")
    _ = terminal.book(sign_up("ann"), "A", 1)
    expect bo.get("/boxes/A").status() == 404
    expect bo.get("/boxes/A").body == bo.get("/boxes/B").body
  })
}
