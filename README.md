# Container mass reconciliation

This is an HTTP service for a container terminal, which has to check each export box's mass before
it's loaded. A shipper books a box with a declared mass, and a weighbridge posts the verified mass
when the box arrives. Planners stow the boxes in the stacks of a vessel's plan, and see at once if a
weighing overloads a stack. When the plan sails, it leaves a record of each box.

**A box is within tolerance when the gap between its two masses is at most the greater of a fixed
floor and a percentage of its declared mass, rounded down.** By default those are 500 kg and 2%. So
a box that's declared at 20,000 kg may be 500 kg out either way, and one of 30,000 kg may be 600 kg
out. If the gap is larger, the shipper confirms their email address with a mailed code, and then
accepts the verified mass or disputes it. A box is *held* until it's within tolerance or accepted.

A stack counts each box at its verified mass, or at its declared mass until it's weighed. A planner
can accept a plan if every stack is within its limit and no box is in two of them. An accepted plan
can sail once none of its boxes is held. NOTES.md has the finer rules.

## Running it

`stet build` writes the server to `tmp/main`, which takes its settings from the environment.

| Setting | Meaning |
|-|-|
| `ADMIN_EMAIL`, `ADMIN_PASSWORD` | These name the admin, who is added if that address has no account. The admin issues the weighbridges' keys and appoints the planners, and can do all that a planner can. |
| `SMTP`, `MAIL_FROM` | Both are required. The first is the mail relay's `HOST:PORT`, or `log` to print mail instead. The second is the sender's address. |
| `SMTP_LOGIN` | Set this to `user:password@HOST` if the relay needs it. |
| `TOLERANCE_FLOOR_KG`, `TOLERANCE_BASIS_POINTS` | These are the floor and the percentage, by default 500 and 200. They may be from 0 to 1,000,000 and from 0 to 10,000. |
| `HOST`, `PORT`, `HOSTS` | These say where it listens, by default at 127.0.0.1:8080, and which names it answers to. |
| `DATA` | This is its data folder, by default `data`. |
| `STET_BEHIND_PROXY` | Set this to `https` behind a proxy. Otherwise all callers share one address's limits on sign-ups and mailed codes, and one can use them up. |
| `STET_MEMORY` | This is the memory that it may use, by default all of the machine's. See Sizing a server. |

## An example, from a booking to its record

Run these blocks in order in one shell, from the project's folder. They need `curl`. The first
builds the server and starts it on a scratch folder.

```sh
stet build
demo=$(mktemp -d)
DATA=$demo/data ADMIN_EMAIL=boss@example.com ADMIN_PASSWORD='a long password' \
  SMTP=log MAIL_FROM=terminal@example.com tmp/main > "$demo/log" 2>&1 &
server=$!
url=http://127.0.0.1:8080
curl -s --retry 5 --retry-connrefused -o /dev/null $url/healthz

call() { curl -s -X "$2" "$url$3" -H "Authorization: Bearer $1" --json "${4-}"; echo; }
field() { sed -E "s/.*\"$1\":\"([^\"]*)\".*/\1/"; }
wait_for() { for try in $(seq 30); do grep -qs "$1" "$2" && break; sleep 1; done; }
```

The admin logs in, issues a weighbridge's key and makes a plan. Ann joins, and books a box at
20,000 kg. The admin stows it in a stack whose limit is 21,000 kg, and accepts the plan.

```sh
boss=$(curl -s $url/login --json '{"name":"boss@example.com","password":"a long password"}' | field token)
bridge=$(call $boss POST /keys '{"label":"north gate","password":"a long password"}' | field key)
plan=$(call $boss POST /plans '{"vessel":"Aurora"}' | field id)
ann=$(curl -s $url/join --json '{"name":"ann@example.com","password":"another long one"}' | field token)

call $ann POST /boxes '{"number":"MSCU1234566","declared_kg":20000}'
call $boss PUT /plans/$plan/stacks/01-02 '{"limit_kg":21000,"boxes":["MSCU1234566"]}'
call $boss POST /plans/$plan/accept
```

That prints the box, the stack and the plan. The box has `"status":"awaiting_weighing"`, and the
plan has `"is_accepted":true` and `"held_count":1`. Next the weighbridge finds 22,000 kg, while the
plan's live feed is saved to a file.

```sh
curl -sN -m 3 $url/plans/$plan/live -H "Authorization: Bearer $boss" > "$demo/events" &
feed=$!
wait_for changed "$demo/events"
call $bridge POST /weighings '{"number":"MSCU1234566","verified_kg":22000}'
call $boss GET /plans/$plan
wait $feed
grep event: "$demo/events"
```

The box is now `out_of_tolerance`. The plan has `"is_accepted":false`, and lists the stack under
`failing`. The feed has `event: changed` twice, once from when it opened and once for the weighing.
Ann asks for a code, which `SMTP=log` puts in the server's log. She confirms her address with it,
and accepts the mass.

```sh
call $ann POST /address/code
wait_for 'within an hour' "$demo/log"
code=$(sed -n 's/.*within an hour: \([^"]*\)".*/\1/p' "$demo/log")
call $ann POST /address/confirm "{\"code\":\"$code\"}"
call $ann POST /boxes/MSCU1234566/accept '{"verified_kg":22000}'
```

The first two replies are empty, and the third has `"status":"accepted"`. That ends the hold, but
the stack is still over its limit. So the admin raises the limit, accepts the plan again, and sails
it. Then Ann lists her records, and the server is stopped.

```sh
call $boss PUT /plans/$plan/stacks/01-02 '{"limit_kg":22000,"boxes":["MSCU1234566"]}'
call $boss POST /plans/$plan/accept
call $boss POST /plans/$plan/sail
call $ann GET '/shipments?vessel=Aurora'
kill $server
```

The third reply has the plan's `sailed_at`. The last is the record, which is shortened here:

```text
{"shipments":[{"number":"MSCU1234566","shipper":{"address":"ann@example.com","is_confirmed":true},
"status":"accepted","declared_kg":20000,"weighing":{"verified_kg":22000,"allowed_gap_kg":500,…},
"vessel":"Aurora","sailed_at":"…"}]}
```

## Routes

Bodies are JSON, masses are whole kilograms, and a session or a key is sent as a bearer token. An
error is `{"error": CODE, "message": TEXT}`. A list of boxes, plans, stacks, holds or shipments
takes `?limit=` (50, and at most 200), and `?from=` with the `next` of the page before.

| Who | Route | Body, and what it does |
|-|-|-|
| Anyone | `POST /join`, `POST /login` | `name` (an email address), `password`. Returns a `token` |
| | `POST /forgot`, then `POST /reset` | `name`, and then the mailed `code` and a new `password` |
| | `GET /healthz` | |
| Shipper | `POST /logout` | |
| | `POST /address/code`, then `POST /address/confirm` | Mails a code, and then takes that `code` |
| | `POST /boxes` | `number`, `declared_kg` |
| | `GET /boxes`, `GET /boxes/:number` | Their own boxes, or all of them for a planner. The list takes `?status=` |
| | `POST /boxes/:number/accept` | `verified_kg`, which has to be the latest |
| | `POST /boxes/:number/dispute` | The same, and an optional `reason` |
| | `DELETE /boxes/:number` | Removes a booking that's in no stack. Once it's weighed, only a planner can |
| | `GET /shipments` | Their own records, or all of them for a planner, by the latest sailing and then by number. It takes the filters under Finding records |
| Weighbridge | `POST /weighings` | `number`, `verified_kg`, and an optional `weighed_at`, which becomes the weighing's `at` |
| Planner | `POST /plans`, `GET /plans` | `vessel` |
| | `GET /plans/:id`, `DELETE /plans/:id` | A plan has `is_accepted`, its `failing` stacks, `held_count`, and `sailed_at` once it has sailed |
| | `GET /plans/:id/holds` | Its held boxes by number, each with `number`, `status`, `shipper` and `stacks` |
| | `GET /plans/:id/live` | A server-sent event named `changed`, at once and after each change to the plan or its stacks, or weighing of or answer for one of its boxes. Read the plan again at each |
| | `POST /plans/:id/accept` | 409 `over_limit` if any stack fails. Otherwise 409 `stowed_twice` if a box is in two of its stacks, with the lowest such number and its stacks in the message |
| | `POST /plans/:id/sail` | 409 with the first that applies of `has_sailed`, `not_accepted`, `stowed_twice` and `boxes_held` |
| | `PUT /plans/:id/stacks/:name` | `limit_kg`, and `boxes`, a list of numbers |
| | `GET /plans/:id/stacks`, `GET` or `DELETE /plans/:id/stacks/:name` | A stack has its mass, and each box's mass and status |
| Admin | `POST /keys`, `GET /keys`, `DELETE /keys/:id` | `label`, and the admin's `password`. The weighbridge's `key` is shown once |
| | `POST /planners`, `GET /planners`, `DELETE /planners/:id` | The `address` of a member who has joined and confirmed it. 409 `is_barred` if they're barred |
| | `POST /barred` | An `address`, confirmed or not. Returns `id`, `address`, and the counts `removed` and `kept`. 409 `is_staff` for a planner or an admin |
| | `GET /barred`, `DELETE /barred/:id` | Lists each `id` and `address` under `barred`, or lifts a bar, which restores no booking |

A box's `status` is `awaiting_weighing`, `within_tolerance`, `out_of_tolerance`, `accepted` or
`disputed`.

## Posting weighings

A weighbridge should send `weighed_at` with each weighing, as in `2027-01-07T10:38:52Z`, and the
same time with each retry. One that's earlier than the box's latest weighing, or than its number's
latest sailing, gets 409 `superseded` and changes nothing, so it needn't be sent again. A time
that's more than five minutes ahead of the server's gets 400.

A weighing with no time is saved at the server's time, so a late one replaces a newer one. An
`idempotency-key` header prevents that for a day, but only if the first try was saved.

Writes wait while a large plan sails or is deleted, so have weighbridges and any proxy allow at
least ten minutes for a reply.

## Sailing

A sailing is one change, and is final. Each of the plan's bookings becomes a record, and its number
can be booked again. Those boxes leave every other plan that hasn't sailed, and each plan that loses
one has to be accepted again. The plan and its stacks then read as they did at the sailing, and
changing, accepting or deleting them gets 409 `has_sailed`.

A record has what its box showed then, with `vessel` and `sailed_at`. A planner also sees `plan_id`
and `stack`. Records don't count toward a shipper's bookings, and a bar leaves them alone.

## Finding records

`GET /shipments` takes any mix of these filters, and lists the records that match them all. Send the
same ones for each page. Every page but the last is full.

| Filter | Keeps the records | Who may use it |
|-|-|-|
| `?number=` | Of that box number | A shipper or a planner |
| `?vessel=` | Whose vessel has exactly that name, byte for byte, on any of its sailings | A shipper or a planner |
| `?plan_id=` | Of that plan's sailing | A planner |
| `?stack=` | That sailed in a stack of exactly that name, on any sailing unless `?plan_id=` is given | A planner |

An empty value counts as not given. One that couldn't be a box's number, or a vessel's or a stack's
name, gets 400 with that `field`. If nothing matches, the list is empty, as it is for a plan that's
unknown or hasn't sailed. **A shipper gets 403 for `?plan_id=` or `?stack=`,** since the answer
would tell them where their box was stowed.

## Barring an account

Anyone can join and book, so the admin can bar an account that's misused. A bar ends the account's
sessions, and its logins get 403 until the bar is lifted. It removes each of the account's bookings
that's unweighed and in no stack. The others stay, with their answers, and can still be weighed.
Barring again removes any that have since qualified. If a bar gets no 200, send it again, since it
may have been saved in part.

## Sizing a server

The data is kept in memory and on disk. 100,000 records take about 30 MB of each, and nothing
removes them. Set `STET_MEMORY` to at least `112M` and to twice the data, and give the disk five
times the data. If writes get 507, restart with more memory, or bar strangers and delete plans that
aren't needed.

A plan of 4,000 boxes sails in about 0.1 s. The largest has 250,000, and takes about 12 s and a
`STET_MEMORY` of `1200M`. NOTES.md says what happens when time or memory runs short.

## Known limits

- A retry of a removed booking's weighing goes to the number's next booking, which can then sail
  unweighed.
- A weighbridge clock that's up to five minutes fast can get a true reweighing refused, so an
  overload can sail. Keep those clocks set.
- A sailing keeps a wrong server clock's time for good.
- A key's 100,001st idempotency key in a day gets 429, and that weighing isn't saved.
- An address with `%` or `!` can join and book, but can't be confirmed.
- On a full server the weighbridges' reserve can run out, and weighings then get 507.
- Someone who is barred can join again under another address.

## What's proved, and what isn't

The proofs take the server library on trust, including its word for who the caller is. **They don't
promise that a request gets through.** Where a rule below says when something is refused, that's by
the terminal's own rules. Any request can still panic, or run out of time, memory or disk, as a
large sailing can. A change is then saved whole or not at all, though a bar may be several changes.

**These rules are proved of the saved data,** for every route, including one that's added later
(src/state.stet). They're also checked on every change:

- Until it sails, every stack counts each of its boxes at the verified mass, or at the declared one
  until it's weighed.
- No plan is accepted while one of its stacks is over its limit.
- Only a planner makes, accepts, sails or deletes a plan, adds or removes a stack, or changes a
  stack's limit or its boxes. A weighbridge can withdraw an acceptance, but only of a plan that's
  then overloaded. A deleted plan leaves no stacks behind.
- Each change to a plan or to one of its stacks raises that plan's revision, a counter that its live
  feed watches.
- A booking's shipper and declared mass never change. Only a planner removes one that's been
  weighed, and its weighing and answer go with it.
- Only a caller with a key sets a verified mass, and nobody puts a box back to unweighed. A box's
  time of weighing never goes back, except to the server's own time.
- Only a box's own shipper accepts or disputes its mass, and only if their account is marked as
  confirmed. While the verified mass stays the same, nobody clears an answer or changes an
  acceptance. An answer is never carried over to another mass.
- A plan that sails stays accepted, so none of its stacks is over its limit. No record is of a held
  box.
- A record is its booking as it was, and the booking goes in the same change.
- No record, sailed plan or sailed stack is ever changed or removed.

It's proved too, for every route, that no plan becomes accepted or sails with a box in two of its
stacks, and that no change puts a box in two stacks of a plan that stays accepted. A plan that an
older version accepted with such a box is the exception: it stays accepted, but can't sail.

It's proved of every route that it makes no change of its own until it has waited in the line of
writes (src/main.stet). That leaves out the library's writes for accounts and codes. That a route
keeps its place while it saves, and the line's order, are only tested.

**These are proved of today's routes,** from the request as it was parsed to the rows that are saved
or read. Reading the request and writing the reply are only tested:

- A weighed box has the status `within_tolerance` exactly when SPEC.md's rule says so, for the floor
  and percentage that were saved with its weighing.
- A weighing, a booking or an answer is saved as it was sent, and changes no other booking. A stack
  is saved as it was sent, and changes no other stack. Removing a booking, a stack or a plan removes
  no other, apart from that plan's stacks. Saving or removing a stack withdraws its plan's
  acceptance.
- Booking or removing a booking changes no plan or stack. An answer raises the revision of each
  unsailed plan that has its box, and otherwise changes only plans' counts of holds. Apart from a
  sailing, a change to a plan or its stacks by a planner changes no booking and no other plan. A new
  plan isn't accepted, and accepting one changes no stack.
- A plan sails exactly when it's accepted, hasn't sailed, and has no box that's held or in two of
  its stacks. Each of its boxes then has a record that names its plan and stack. Just those bookings
  go, and just those boxes leave the other unsailed plans. Each plan that loses one loses its
  acceptance, and the rest are left alone. That's proved of the code that sails a plan. That the
  route around it adds no refusal or change of its own is only tested.
- A weighbridge's weighing of a booked box is refused exactly when it gives a time that's before the
  box's latest weighing, before a sailing of its number, or over five minutes ahead. It's never
  refused for what it does to a stack. The proof goes by the times that were sent, right or wrong.
- An unsailed plan can be accepted exactly when its stacks are all within their limits and share no
  box. If they share several, the one that's found is the lowest number.
- A confirmed shipper can answer for their box's latest mass exactly while it's out of tolerance or
  disputed.
- A bar removes no booking that's weighed, stowed or someone else's, and changes no other booking,
  plan or stack. Once it has succeeded, the account has no unweighed booking outside a stack.
- A plan's `failing` list has each of its stacks that's over its limit, once and with its mass and
  limit, and has nothing else. What the live feed watches is that plan's revision. Sending the event
  is only tested.
- Each listed record matches all the filters. That the query's filters are the ones used, and that
  the pages have every match once, are only tested.

**These are proved of what a shipper learns** from the `/boxes` and `/shipments` routes
(src/privacy.stet). The proofs cover refusals too, but not timing, and trust each handler to pass on
its real caller and to add nothing:

- Showing, answering for or canceling a box depends only on their own booking of that number. The
  exception is that canceling an unweighed one tells them whether it's in any stack.
- Booking depends only on whether the number is taken, and on how many bookings they have. The
  refusal for lack of memory is outside that proof.
- Their list has only their own boxes, and doesn't depend on any plan. That its pages don't depend
  on other shippers' boxes is only tested.
- Their list of records has only their own, and shows nothing of a plan but its vessel and time of
  sailing. It's refused exactly when they filter by a plan or a stack. It depends only on the saved
  records and plans, but that its pages give no hint of other shippers' records, of other plans, or
  of the stack that their box sailed in, is only tested.

**Three rules are checked on every change, but not proved.** A barred account changes no booking,
plan, stack or record. A change has at most one sailing. Each new record is of a box in that
sailing.

**Everything else is only tested:**

- A plain model is compared with the server over generated steps (src/model.tests). That tests that
  requests are read and replies written correctly, that the tolerance is the one that was set, that
  lists leave nothing out, and that valid bookings, stacks and removals are accepted. It also tests
  `held_count` and the list of holds, neither of which a sailing relies on.
- Other tests cover which refusal a sailing gets, its time, what a sailed stack shows, and that
  every mix of filters lists its records in order and in full pages. They cover live events,
  repeated requests, bad settings and opening older data too.
- Accounts are only tested. That includes confirming an address by a mailed code, replacing the
  admin, what a bar does to sessions and logins, and that only the admin issues keys, appoints
  planners and bars accounts.
- It's tested that a shipper can't read a plan, and that no other route gives anything away. The
  server is run with and without a secret, and an outsider's replies have to be the same
  (src/access.tests).
- Races, crashes and a failing disk are simulated, and so are the order of waiting writes and how
  long each waits. No test stops the server between a bar's batches.
- The scripts in test/ and slow/ run the built server with the largest plans, with 100,000 records,
  with strangers filling its memory, and with writes that wait for a long sailing.

## Running the checks

`stet prove --thorough` checks the proofs, and `stet test --thorough --scripts` runs the tests. The
scripts in slow/ sail the largest plan, which takes minutes, so run them by hand:

    stet build
    for script in sail waits memory; do
      stet build slow/$script.stet --dev -o tmp/$script && (
        built=$PWD/tmp && cd "$(mktemp -d)" &&
          PROGRAM=$built/main PORT=8099 URL=http://127.0.0.1:8099 "$built/$script"
      ) || break
    done
