import runtime
import server/scenarios { anonymous }
import ./terminal { book, is_refusal, login_of, planner, sign_up, with_server }

test "when memory is short, a new booking is refused, but not a repeat or a canceling"
    with scenarios {
  with_server(() => {
    ann = sign_up("ann")
    (booking, canceling) =
      (ann.with_header("idempotency-key", "book"), ann.with_header("idempotency-key", "cancel"))
    expect book(booking, "A", 1).status() == 201 and canceling.delete("/boxes/A").status() == 204
    expect book(ann, "A", 2).status() == 201

    runtime.simulate_memory_shortage(true)
    expect is_refusal(book(ann, "B", 1), 507, "memory") and ann.get("/boxes/B").status() == 404
    expect is_refusal(anonymous().post("/join", login_of("bo")), 507, "memory")
    expect is_refusal(book(ann, "A", 1), 409, "already_booked")

    // Repeats get their first replies, and leave the new booking alone.
    expect book(booking, "A", 1).status() == 201 and canceling.delete("/boxes/A").status() == 204
    expect ann.get("/boxes/A").int_at("declared_kg") == 2

    expect ann.with_header("idempotency-key", "new").delete("/boxes/A").status() == 204
    expect ann.get("/boxes/A").status() == 404
  })
}
