# Reviews

## 2027-01-07, at e7971de

I found two bugs, both in sailing the largest plan. Neither loses data or gives a wrong record.

Each was seen on the built server, on four cores, with this data: five shippers book 50,000 boxes
each, all are weighed as declared, and a planner stows them in 5,000 stacks of 50 and accepts the
plan. It takes 12 to 17 s to sail on a quiet server.

### Bugs

**1. One write that's already under way makes the sailing fail.**

- **Input:** send a correct `POST /login`, and 5 ms later `POST /plans/:id/sail`. Or send the
  headers of a `POST /weighings` for a box outside the plan, then the sailing, and the weighing's
  body 0.1 s after that, as a slow link would.
- **Right answer:** the sailing gets 200, and the other write is saved before or after it. NOTES.md
  says "Every other write waits for a sailing, which is allowed ten minutes", and README.md that
  "Other writes wait for a sailing". The server had memory to spare.
- **What it did:** the other write succeeded after 10 s. The sailing ran for 12 to 14 s and got 503
  `unavailable`, and the log says that it "wasn't saved, because it took more than 10 s and other
  writers that were waiting went first". That happened 10 times of 10 with the login, and 3 of 3
  with the weighing. With no timing arranged, and four clients posting weighings one after another,
  it happened 2 times of 5. Sailing again on a quiet server works.

**2. A sailing that's short of memory can get 500 "it may have been done".**

- **Input:** start on that data with `STET_MEMORY=900M`, and sail the plan.
- **Right answer:** 507 or 503. README.md says that a server without the memory "refuses it with 507
  or 503, and saves none of it", and gives `900M` as a size at which it's refused.
- **What it did:** after 15 s, 500 `unsure`, with "it may have been done, so check before you try
  again". So did `850M` and `925M`. The plan hadn't sailed, before or after a restart. At `800M` and
  below it got 507, and at `950M` and above it sailed.

### For the owner to decide

I tried each of these, and it works as the documents say, but it could hurt someone. Earlier tickets
settled several, before a sailing made the result final. In 1 and 2, a box declared at 20,000 kg is
alone in a stack whose limit is 21,000 kg.

1. **One fast clock lets an overloaded stack sail.** A weighing of 20,100 kg is timed four minutes
   ahead. A reweighing of 22,000 kg, correctly timed, gets 409 `superseded`, which README.md says
   needn't be sent again. The plan is accepted and sails, and planners see nothing of it.
2. **So does a late weighing with no time.** One of 20,100 kg replaces a timed one of 22,000 kg, and
   the plan sails. Should `weighed_at` be required?
3. **A box can sail on the weighing of an earlier booking.** A planner removes a weighed booking,
   another shipper books the number, and a retry of yesterday's timed weighing gets 201. The new
   box, which was never weighed, can sail. The same follows a sailing, if the retry's time is ahead
   of it. Should a weighing that's timed before its booking be refused?
4. **A booking that never sailed takes the next shipper's weighing.** The next shipper gets 409. The
   old one sees the new mass, their dispute is cleared, and the box can sail under their name.
5. **A weighing that gets 404 or 503 is kept nowhere.** One of 29,000 kg, taken just before a
   sailing and posted after it, got 404, and the record keeps 20,000 kg. One that waited 30 s for
   the largest plan, with nine drafts of its boxes, got 503. A weighbridge that never retries loses
   it.
6. **A planner can sail a plan that they haven't seen.** If another changes its boxes and accepts it
   first, the sailing gets 200, and is final. Should it name the version that it means?
7. **A disputed box can sail.** After the tolerance is loosened, a reweighing at the same mass makes
   it `within_tolerance`. Its record still shows the dispute's reason.
8. **Anyone can block a box's number, or a change of admin.** A stranger with an unconfirmed address
   who books a number first keeps its shipper out. If anyone has joined under the new `ADMIN_EMAIL`,
   the old admin keeps every right, with only a warning in the log.

### What else I tried, and found right

- 12,000 random steps against a model of my own, with kills, gaps at the edge of the tolerance and
  190 sailings. It compared acceptance, failing stacks and holds, and then pages of filtered records
  for a planner and two shippers.
- Vessel names with `+`, `&`, `%`, NUL, outer spaces and 100 emoji. Repeated and malformed filters,
  a bad cursor, odd times and numbers, and addresses in other cases and scripts.
- The planners' and admin's reads as a shipper, a key, a barred account and nobody. Weighing without
  a key, repeating a sailing and a bar, and the live event for an overload.
- Filters on 250,000 records, where a page took under 0.1 s. Reads went on during a sailing, except
  that about one in 16 waited for it while 1,500 writes were queued.
- A server that strangers had filled at `120M`: weighings, answers, a small sailing, logins, a
  restart and a bar all worked.
- Data saved before there were holds, a second server on the same folder, and a journal that's cut
  short. That's refused after a clean stop. After a kill it opens without the lost writes, and only
  logs that it removed an incomplete line.

## 2027-01-07, at ec58eb4

I looked where the review above didn't, and found one bug, which lets an overloaded stack sail. The
code hasn't changed since that review, and I didn't try its two bugs again.

### Bug

**Writes that wait for a sailing are saved out of order, so an overload is lost.**

This was seen on the built server, on four cores. Box X0 is declared at 20,000 kg, and is alone in
plan Q, in a stack whose limit is 21,000 kg. Plan P has 250,000 other boxes, as above, and takes 9 s
to sail. Send P's sailing, and then each request on a connection of its own. With no sailing under
way, both inputs get the right answer.

- **Input A:** X0 was weighed at 20,000 kg earlier, and Q is accepted. 1 s into P's sailing, post a
  weighing of 22,000 kg with a correct `weighed_at`. 5 s later, send `POST /plans/Q/sail`.
- **Right answer:** 201, and then 409 `not_accepted`. The server had the weighing 5 s before anyone
  asked Q to sail, and SPEC.md says that a box's stacks are checked again when it's weighed.
- **What it did:** Q's sailing got 200, and the weighing got 404. Q has sailed for good, 1,000 kg
  over its limit, and its stack shows 20,000 kg. That happened 8 times of 8.

And with two weighings:

- **Input B:** 1 s into P's sailing, post a weighing of X0 at 20,100 kg, and 5 s later a reweighing
  at 22,000 kg. Give neither a time, or give both the same one.
- **Right answer:** X0 is 22,000 kg, and its stack fails. NOTES.md says that "of two weighings with
  the same time … the last to arrive stands". README.md warns that an untimed one replaces a newer
  one if it's late, but these arrived in order.
- **What it did:** both got 201, the second with `out_of_tolerance`, but X0 was left at 20,100 kg.
  That happened 10 times of 10 with no time, and 3 of 3 with the same time. Q then showed no failing
  stack and no hold, and was accepted and sailed. With two different times, the later one stands.

It doesn't take the largest plan. With 25,000 boxes in P, which sails in 0.7 s, and 0.4 s between
the two requests, A went wrong 18 times of 30, and B 21 of 30. Of two `PUT`s of one stack, the
earlier won 19 times of 30. Once I also saw weighings, 10 ms apart, swap behind the deletion of P.

The review above has similar harm in its items 2 and 5, but there the weighing is sent late.

### For the owner to decide

1. **A full server locks out anyone who has forgotten their password.** Once strangers' bookings
   fill `120M` or `256M`, logins work, but `POST /reset` with a good code got 503 every time, in
   over 20 tries. `POST /forgot` and `POST /address/code` get 507, at first now and then, and mostly
   after 3,000 more weighings. A shipper who can't get a code can't accept a mass, so their box
   holds up its plan. NOTES.md mentions none of this.
2. **The weighbridges' reserve runs out.** On that server at `120M`, first weighings got 507 after
   about 38,600 of them. NOTES.md says only that the reserve is small.
3. **A key's 100,001st idempotency key in a day gets 429,** with a `retry-after` of nearly a day,
   and the weighing isn't saved. The same weighing without the header gets 201. README.md suggests
   the header and gives no limit, though one plan may have 250,000 boxes.
4. **A sailing keeps a wrong server clock's time for good.** In a scene, a plan sailed while the
   clock was a day fast. After it was put right, the number was booked again, and its correctly
   timed weighing got 409 `superseded`, which README.md says needn't be sent again. That sailing was
   also listed ahead of a later one.
5. **An address with `%` or `!` can join and book, but can never be confirmed.** Asking for a code
   gets 400 `bad_email`, so that shipper can't answer for a box.

### What else I tried, and found right

- Mail through a relay with TLS: good addresses among 40 refused and 40 deferred ones, and an outage
  with a kill. One stalled mail delays no other, though 20 delayed the next by 83 s.
- Someone else's code, a confirmation code sent as a reset, and four resets racing with one code.
- The admin appointing or dismissing themselves, a dismissed planner repeating an idempotency key,
  a repeated request for a weighbridge's key, and the limit of 100 keys.
- 100 live feeds that weren't read during 20,000 weighings, each of which was then told of an
  overload. The 101st gets 429. A feed ended 26 s after its logout.
- Weighbridges that hang up while they wait for a sailing, whose weighings were all saved. 700
  stalled request bodies, which held up no login, weighing or acceptance.
- SIGTERM and a kill during the largest sailing, and its retry. With 24 drafts of its boxes it
  sailed in 101 s, as README.md's table would have it.
- 10,000 strangers' logins on a full server, after which the admin could log in. A full disk, in a
  scene, where a booking, a weighing and a sailing got 507 and saved nothing.
- Weighings timed in the year 0, in 9999 and on a leap second, and masses that aren't whole numbers.
