import server/scenarios { anonymous, becomes_true, checkpoint, power_loss, set_peer, start, wait }
import ./terminal { book, is_refusal, mailed_code, send_code, sign_up, with_server }

test "a code goes only to its member's address, and confirms only that" with scenarios {
  with_server(() => {
    (ann, bo) = (sign_up("ann"), sign_up("bo"))
    since = checkpoint()
    code = mailed_code(ann)
    expect is_refusal(send_code(bo, code), 403, "bad_code")
    expect is_refusal(send_code(ann, "aaaa-bbbb-cccc"), 403, "bad_code")
    expect send_code(anonymous(), code).status() == 401
    expect send_code(ann, code).status() == 204
    expect since.places_reached(code) == [:mail("ann@example.com")]
  })
}

test "an address with % or ! can join and book, but is mailed no code" with scenarios {
  name = each("a%b", "a!b")
  with_server(() => {
    member = sign_up(name)
    expect book(member, "A1", 10_000).status() == 201
    expect is_refusal(member.post("/address/code", ""), 400, "bad_email")
  })
}

test "a code lasts for an hour" with scenarios {
  with_server(() => {
    ann = sign_up("ann")
    code = mailed_code(ann)
    wait(61m)
    expect is_refusal(send_code(ann, code), 403, "bad_code")
  })
}

test "a code is still mailed after an outage and a power failure" with scenarios {
  with_server(() => {
    ann = sign_up("ann")
    set_peer("smtp", :down)
    expect ann.post("/address/code", "").status() == 202
    wait(10s)
    power_loss()
    set_peer("smtp", :ok)
    since = checkpoint()
    start([])
    expect becomes_true(15m, () => not since.outgoing_calls("MAIL ann@example.com").is_empty())
  })
}
