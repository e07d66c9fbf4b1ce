# Container mass reconciliation

An HTTP service for a container terminal. Shippers book boxes with a declared mass, and weighbridges
post the verified one. If the two are too far apart, the shipper confirms their email address and
accepts the verified mass or disputes it. Planners keep stow plans, and watch live for stacks that a
weighing puts over their limit. Once its boxes are settled a plan sails, and leaves a record of
each. NOTES.md has the open questions and the finer rules.

## Running it

    stet build
    ADMIN_EMAIL=boss@example.com ADMIN_PASSWORD='a long password' \
      SMTP=log MAIL_FROM=terminal@example.com tmp/main

| Setting | Meaning |
|-|-|
| `ADMIN_EMAIL`, `ADMIN_PASSWORD` | The admin, who is added if that address has no account. Any other admin then becomes a shipper, and is logged out. If it's unset, or names a member who isn't an admin, no role changes |
| `SMTP`, `MAIL_FROM` | Required. The mail relay's `HOST:PORT`, or `log` to print mail instead, and the sender's address |
| `SMTP_LOGIN` | `user:password@HOST`, if the relay needs it |
| `TOLERANCE_FLOOR_KG`, `TOLERANCE_BASIS_POINTS` | The tolerance, by default 500 and 200 (2%) |
| `HOST`, `PORT`, `HOSTS`, `DATA` | Where it listens (127.0.0.1:8080), the names that it answers to, and its data folder (`data`) |
| `STET_BEHIND_PROXY` | Set it to `https` behind a proxy. Otherwise all callers share one address's limits on sign-ups and mailed codes, and one can use them up |
| `STET_MEMORY` | The memory that it may use, by default all of the machine's. See When memory is short. Under `112M`, nobody can log in once three quarters is used |

This books a box, stows it, and then finds it too heavy. The admin can do all that a planner can.

```sh
call() { curl -s -X "$2" "127.0.0.1:8080$3" -H "Authorization: Bearer $1" ${4:+--json "$4"}; echo; }
field() { sed -E "s/.*\"$1\":\"([^\"]*)\".*/\1/"; }

boss=$(curl -s 127.0.0.1:8080/login --json '{"name":"boss@example.com","password":"a long password"}' | field token)
ann=$(curl -s 127.0.0.1:8080/join --json '{"name":"ann@example.com","password":"another long one"}' | field token)
bridge=$(call $boss POST /keys '{"label":"north gate","password":"a long password"}' | field key)
plan=$(call $boss POST /plans '{"vessel":"Aurora"}' | field id)

call $ann POST /boxes '{"number":"MSCU1234566","declared_kg":20000}'
call $boss PUT /plans/$plan/stacks/01-02 '{"limit_kg":21000,"boxes":["MSCU1234566"]}'
call $boss POST /plans/$plan/accept
curl -sN -m 2 127.0.0.1:8080/plans/$plan/live -H "Authorization: Bearer $boss" &
call $bridge POST /weighings '{"number":"MSCU1234566","verified_kg":22000}'
call $boss GET /plans/$plan
call $ann POST /address/code
```

The code is now in the server's log. Put it in `code`, and answer:

```sh
call $ann POST /address/confirm "{\"code\":\"$code\"}"
call $boss GET /plans/$plan/holds
call $ann POST /boxes/MSCU1234566/accept '{"verified_kg":22000}'
```

That ends the hold, but the stack is still over its limit. Mend it, and sail:

```sh
call $boss PUT /plans/$plan/stacks/01-02 '{"limit_kg":22000,"boxes":["MSCU1234566"]}'
call $boss POST /plans/$plan/accept
call $boss POST /plans/$plan/sail
call $ann GET '/shipments?vessel=Aurora'
call $boss GET "/shipments?plan_id=$plan&stack=01-02"
```

## Routes

Bodies are JSON, masses are whole kilograms, and a session or a key is sent as a bearer token. An
error is `{"error": CODE, "message": TEXT}`. A list of boxes, plans, stacks, holds or shipments
takes `?limit=` (50, and at most 200), and `?from=` with the `next` of the page before.

**A weighbridge should send `weighed_at` with each weighing,** as in `2027-01-07T10:38:52Z`, and the
same time with each retry. One that's earlier than the box's latest weighing, or than its number's
latest sailing, gets 409 `superseded` and changes nothing, so it needn't be sent again. **The order
is only as good as the weighbridges' clocks,** so keep them set. A time that's more than five
minutes ahead of the server's gets 400. A weighing with no time is always saved, at the server's
time, so a late one replaces a newer one. An `idempotency-key` header prevents that for a day, but
only if the first try was saved.

| Who | Route | Body, and what it does |
|-|-|-|
| Anyone | `POST /join`, `POST /login` | `name` (an email address), `password`. Returns a `token` |
| | `POST /forgot`, then `POST /reset` | `name`, and then the mailed `code` and a new `password` |
| | `GET /healthz` | |
| Shipper | `POST /logout` | |
| | `POST /address/code`, then `POST /address/confirm` | Mails a code, and then takes that `code` |
| | `POST /boxes` | `number`, `declared_kg` |
| | `GET /boxes`, `GET /boxes/:number` | Their own boxes, or all of them for a planner. The list takes `?status=` |
| | `POST /boxes/:number/accept` | `verified_kg`, which has to be the latest |
| | `POST /boxes/:number/dispute` | The same, and an optional `reason` |
| | `DELETE /boxes/:number` | Removes a booking that's in no stack. Once it's weighed, only a planner can |
| | `GET /shipments` | Their own records, or all of them for a planner, by the latest sailing and then by number. It takes the filters under Finding records |
| Weighbridge | `POST /weighings` | `number`, `verified_kg`, and an optional `weighed_at`, which becomes the weighing's `at` |
| Planner | `POST /plans`, `GET /plans` | `vessel` |
| | `GET /plans/:id`, `DELETE /plans/:id` | A plan has `is_accepted`, its `failing` stacks, `held_count`, and `sailed_at` once it has sailed |
| | `GET /plans/:id/holds` | Its held boxes by number, each with `number`, `status`, `shipper` and `stacks` |
| | `GET /plans/:id/live` | A server-sent event named `changed`, at once and after each change to the plan or its stacks, or weighing of or answer for one of its boxes. Read the plan again at each |
| | `POST /plans/:id/accept` | 409 `over_limit` if any stack fails. Otherwise 409 `stowed_twice` if a box is in two of its stacks, with the lowest such number and its stacks in the message |
| | `POST /plans/:id/sail` | 409 with the first that applies of `has_sailed`, `not_accepted`, `stowed_twice` and `boxes_held` |
| | `PUT /plans/:id/stacks/:name` | `limit_kg`, and `boxes`, a list of numbers |
| | `GET /plans/:id/stacks`, `GET` or `DELETE /plans/:id/stacks/:name` | A stack has its mass, and each box's mass and status |
| Admin | `POST /keys`, `GET /keys`, `DELETE /keys/:id` | `label`, and the admin's `password`. The weighbridge's `key` is shown once |
| | `POST /planners`, `GET /planners`, `DELETE /planners/:id` | The `address` of a member who has joined and confirmed it. 409 `is_barred` if they're barred |
| | `POST /barred` | An `address`, confirmed or not. Returns `id`, `address`, and the counts `removed` and `kept`. 409 `is_staff` for a planner or an admin |
| | `GET /barred`, `DELETE /barred/:id` | Lists each `id` and `address` under `barred`, or lifts a bar, which restores no booking |

A box's `status` is `awaiting_weighing`, `within_tolerance`, `out_of_tolerance`, `accepted` or
`disputed`. It's *held* unless it's `within_tolerance` or `accepted`.

## Sailing

A sailing is one change, and is final. Each of the plan's bookings becomes a record, and its number
can be booked again. Those boxes leave every other plan that hasn't sailed, and each plan that loses
one has to be accepted again. The plan and its stacks then read as they did at the sailing, and
changing, accepting or deleting them gets 409 `has_sailed`.

A record has what its box showed then, with `vessel` and `sailed_at`. A planner also sees `plan_id`
and `stack`. Records don't count toward a shipper's bookings, and a bar leaves them alone.

**100,000 records take about 30 MB of memory and 27 MB of disk,** with their sailed stacks, and add
0.3 s to a start. That was measured with 11-character numbers, ten to a stack. Nothing removes them,
so keep all the data under half of `STET_MEMORY`, and give the disk five times its size, since the
journal grows between rewrites.

**A sailing that's short of memory gets 507, and changes nothing.** There's no estimate beforehand:
it's tried, and refused if it runs out. It needs about 3 KB for each box, which has to fit with the
data in three quarters of `STET_MEMORY`. Raise that, or delete other plans that have its boxes.

**A sailing is allowed ten minutes, but one of over two nearly always gets 503,** and changes
nothing, since the store drops it for its own upkeep. Delete other plans that have its boxes.

| Boxes | Time | Memory while it's saved |
|-|-|-|
| 4,000 | 0.1 s | About 10 MB |
| 250,000, the most | 12 s | 600 to 750 MB. It's refused at `STET_MEMORY=800M`, and sails at `1200M` |
| Each other plan that has all 250,000 | 4 s more | 50 MB more |

## Writes that wait

Writes wait for a long change, such as a sailing or the deletion of a large plan, while reads go on.
**Changes to boxes and plans then take effect in the order of their arrival,** unless they're under
0.1 s apart. A request has arrived once the server has all its body, and holds up nobody until then.

A weighing or a sailing waits for as long as it takes, up to an hour, so have weighbridges and any
proxy allow at least ten minutes for a reply. Any other write gets 503 after 30 s, and isn't saved.

There's room for about three waiting writes or live feeds for each MB of `STET_MEMORY`, or for a
quarter of `ulimit -Hn` if that's less. Past that the server is overloaded, and even a weighing may
get 503.

## When memory is short

Anyone can sign up and book, so **sign-ups and shippers' bookings get 507 once the data comes within
7 MB of 69% of `STET_MEMORY`.** That keeps room for members to get a code, confirm their address,
answer for a box and reset their password. Planners and weighbridges go on.

Weighings, plans and records can use up that room too. A reset then gets 503, from 7 MB under three
quarters of the memory, and a code or an answer 507, from three quarters. **If that happens, restart
with a larger `STET_MEMORY`.** Barring strangers and deleting plans that aren't needed may free
enough. The same goes for data that an earlier version let strangers fill.

## Finding records

`GET /shipments` takes any mix of these filters, and lists the records that match them all. Send the
same ones for each page. Every page but the last is full.

| Filter | Keeps the records | Who may use it |
|-|-|-|
| `?number=` | Of that box number | A shipper or a planner |
| `?vessel=` | Whose vessel has exactly that name, byte for byte, on any of its sailings | A shipper or a planner |
| `?plan_id=` | Of that plan's sailing | A planner |
| `?stack=` | That sailed in a stack of exactly that name, on any sailing unless `?plan_id=` is given | A planner |

An empty value counts as not given. One that couldn't be a box's number, or a vessel's or a stack's
name, gets 400 with that `field`. If nothing matches, the list is empty, as it is for a plan that's
unknown or hasn't sailed. **A shipper gets 403 for `?plan_id=` or `?stack=`,** since the answer
would tell them where their box was stowed.

A page for a vessel or a stack may go through all the records that the caller can see. That takes up
to 0.07 s for 100,000, and 0.25 s for 500,000.

## Barring an account

A bar ends the account's sessions, and its logins get 403 until the bar is lifted. It removes each
of the account's bookings that's unweighed and in no stack. The others stay, with their answers, and
can still be weighed. Barring again removes any that have since qualified. The limits are these:

- **A stranger can join again under another address.**
- **A bar may not free all the memory that they used.** Their account and their kept bookings stay,
  and so do their idempotency keys, for a day.
- The bar and its removals are saved as one change, unless that wouldn't fit in the memory that's
  left. Then the account is barred first, and the bookings go in batches before the reply. **If a
  bar gets no 200, send it again,** since it may have been saved in part.

## Known limits

- A retry of a removed booking's weighing goes to the number's next booking, which can then sail
  unweighed.
- A weighbridge clock that's up to five minutes fast can get a true reweighing refused, so an
  overload can sail.
- A sailing keeps a wrong server clock's time for good.
- A key's 100,001st idempotency key in a day gets 429, and that weighing isn't saved.
- An address with `%` or `!` can join and book, but can't be confirmed.
- On a full server the weighbridges' reserve can run out, and weighings then get 507.

## What's proved, and what isn't

The proofs take the server library on trust, including its word for who the caller is. **They don't
promise that a request gets through.** Where a rule below says when something is refused, that's by
the terminal's own rules. Any request can still panic, or run out of time, memory or disk, as a
large sailing can. A change is then saved whole or not at all,
though a bar may be several changes.

**Proved of the saved data,** for every route, including one that's added later (src/state.stet).
These are also checked on every change:

- Until it sails, every stack counts each of its boxes at the verified mass, or at the declared one
  until it's weighed.
- No plan is accepted while one of its stacks is over its limit.
- Only a planner makes, accepts, sails or deletes a plan, adds or removes a stack, or changes a
  stack's limit or its boxes. A weighbridge can withdraw an acceptance, but only of a plan that's
  then overloaded. A deleted plan leaves no stacks behind.
- Each change to a plan or to one of its stacks raises that plan's revision, a counter that its live
  feed watches.
- A booking's shipper and declared mass never change. Only a planner removes one that's been
  weighed, and its weighing and answer go with it.
- Only a caller with a key sets a verified mass, and nobody puts a box back to unweighed. A box's
  time of weighing never goes back, except to the server's own time.
- Only a box's own shipper accepts or disputes its mass, and only if their account is marked as
  confirmed. While the verified mass stays the same, nobody clears an answer or changes an
  acceptance. An answer is never carried over to another mass.
- A plan that sails stays accepted, so none of its stacks is over its limit. No record is of a held
  box.
- A record is its booking as it was, and the booking goes in the same change.
- No record, sailed plan or sailed stack is ever changed or removed.

It's proved too, for every route, that no plan becomes accepted or sails with a box in two of its
stacks, and that no change puts a box in two stacks of a plan that stays accepted. A plan that an
older version accepted with such a box is the exception: it stays accepted, but can't sail.

It's proved of every route that it makes no change of its own until it has waited in the line of
writes (src/main.stet). That leaves out the library's writes for accounts and codes. That a route
keeps its place while it saves, and the line's order, are only tested.

**Proved of today's routes,** from the request as it was parsed to the rows that are saved or read.
Reading the request and writing the reply are only tested:

- A weighed box has the status `within_tolerance` exactly when SPEC.md's rule says so, for the floor
  and percentage that were saved with its weighing.
- A weighing, a booking or an answer is saved as it was sent, and changes no other booking. A stack
  is saved as it was sent, and changes no other stack. Removing a booking, a stack or a plan removes
  no other, apart from that plan's stacks. Saving or removing a stack withdraws its plan's
  acceptance.
- Booking or removing a booking changes no plan or stack. An answer raises the revision of each
  unsailed plan that has its box, and otherwise changes only plans' counts of holds. Apart from a
  sailing, a change to a plan or its stacks by a planner changes no booking and no other plan. A new
  plan isn't accepted, and accepting one changes no stack.
- A plan sails exactly when it's accepted, hasn't sailed, and has no box that's held or in two of
  its stacks. Each of its boxes then has a record that names its plan and stack. Just those bookings
  go, and just those boxes leave the other unsailed plans. Each plan that loses one loses its
  acceptance, and the rest are left alone. That's proved of the code that sails a plan. That the
  route around it adds no refusal or change of its own is only tested.
- A weighbridge's weighing of a booked box is refused exactly when it gives a time that's before the
  box's latest weighing, before a sailing of its number, or over five minutes ahead. It's never
  refused for what it does to a stack. The proof goes by the times that were sent, right or wrong.
- An unsailed plan can be accepted exactly when its stacks are all within their limits and share no
  box. If they share several, the one that's found is the lowest number.
- A confirmed shipper can answer for their box's latest mass exactly while it's out of tolerance or
  disputed.
- A bar removes no booking that's weighed, stowed or someone else's, and changes no other booking,
  plan or stack. Once it has succeeded, the account has no unweighed booking outside a stack.
- A plan's `failing` list has each of its stacks that's over its limit, once and with its mass and
  limit, and has nothing else. What the live feed watches is that plan's revision. Sending the event
  is only tested.
- Each listed record matches all the filters. That the query's filters are the ones used, and that
  the pages have every match once, are only tested.

**Proved of what a shipper learns** from the `/boxes` and `/shipments` routes (src/privacy.stet). It
covers refusals too, but not timing, and trusts each handler to pass on its real caller and to add
nothing:

- Showing, answering for or canceling a box depends only on their own booking of that number. The
  exception is that canceling an unweighed one tells them whether it's in any stack.
- Booking depends only on whether the number is taken, and on how many bookings they have. The
  refusal for lack of memory is outside that proof.
- Their list has only their own boxes, and doesn't depend on any plan. That its pages don't depend
  on other shippers' boxes is only tested.
- Their list of records has only their own, and shows nothing of a plan but its vessel and time of
  sailing. It's refused exactly when they filter by a plan or a stack. It depends only on the saved
  records and plans, but that its pages give no hint of other shippers' records, of other plans, or
  of the stack that their box sailed in, is only tested.

**Checked on every change, and not proved:** that a barred account changes no booking, plan, stack
or record. That a change has at most one sailing, and that each new record is of a box in it.

**Only tested:**

- That requests are read and replies are written correctly, that the tolerance is the one that was
  set, that lists leave nothing out, and that valid bookings, stacks and removals are accepted. A
  plain model with three people, two plans and three tolerances is compared with the server over
  generated steps, which include late weighings, bars, sailings, and booking a number again.
- `held_count` and the list of holds, neither of which a sailing relies on. Which refusal a sailing
  gets, its time, the order of records, and what a sailed stack shows. That older data opens.
- That it takes a mailed code to confirm an address, and that only the admin issues keys,
  appoints planners and bars accounts. That a bar ends sessions and refuses logins, and its counts.
- That a start with a new admin leaves no other, over generated series of starts and with crashes.
- That a shipper is refused when they try to read a plan, and that no other route gives anything
  away. The whole server is run with and without a booking, a weighing, an answer or a plan, and an
  outsider's replies have to be the same (src/access.tests).
- That every mix of filters lists its records in order and in full pages. On the built server, that
  a page takes under a second with 100,000 saved records.
- That watchers are told at once when a stack fails, in each plan that has the box.
- Races, crashes and a failing disk, in simulation.
- On the built server, the largest plans, and that weighbridges and planners can go on working once
  strangers have filled the memory with bookings. A bar on 50,000 bookings, with the memory full and
  not. No test stops the server between a bar's batches.
- The order of writes that wait, for each pair of nine kinds of change, and how long each waits. On
  the built server, that order behind a sailing of 25,000 boxes.
- On the built server, that a shipper can answer and reset their password once strangers have filled
  it, and that a sailing of 25,000 boxes sails or changes nothing at several sizes of memory.
- Sailing the largest plan: while a weighbridge works (slow/sail.stet), while every kind of write
  waits or is under way (slow/waits.stet), and with too little memory (slow/memory.stet). Those take
  minutes, so they aren't in the gate. After `stet build`, run each like this from the project's
  folder:

      stet build slow/sail.stet --dev -o tmp/sail && t=$PWD/tmp && cd $(mktemp -d) &&
        PROGRAM=$t/main PORT=8099 URL=http://127.0.0.1:8099 $t/sail
