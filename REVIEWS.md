# Reviews

## 2027-01-07, at e7971de

I found two bugs, both in sailing the largest plan. Neither loses data or gives a wrong record.

Each was seen on the built server, on four cores, with this data: five shippers book 50,000 boxes
each, all are weighed as declared, and a planner stows them in 5,000 stacks of 50 and accepts the
plan. It takes 12 to 17 s to sail on a quiet server.

### Bugs

**1. One write that's already under way makes the sailing fail.**

- **Input:** send a correct `POST /login`, and 5 ms later `POST /plans/:id/sail`. Or send the
  headers of a `POST /weighings` for a box outside the plan, then the sailing, and the weighing's
  body 0.1 s after that, as a slow link would.
- **Right answer:** the sailing gets 200, and the other write is saved before or after it. NOTES.md
  says "Every other write waits for a sailing, which is allowed ten minutes", and README.md that
  "Other writes wait for a sailing". The server had memory to spare.
- **What it did:** the other write succeeded after 10 s. The sailing ran for 12 to 14 s and got 503
  `unavailable`, and the log says that it "wasn't saved, because it took more than 10 s and other
  writers that were waiting went first". That happened 10 times of 10 with the login, and 3 of 3
  with the weighing. With no timing arranged, and four clients posting weighings one after another,
  it happened 2 times of 5. Sailing again on a quiet server works.

**2. A sailing that's short of memory can get 500 "it may have been done".**

- **Input:** start on that data with `STET_MEMORY=900M`, and sail the plan.
- **Right answer:** 507 or 503. README.md says that a server without the memory "refuses it with 507
  or 503, and saves none of it", and gives `900M` as a size at which it's refused.
- **What it did:** after 15 s, 500 `unsure`, with "it may have been done, so check before you try
  again". So did `850M` and `925M`. The plan hadn't sailed, before or after a restart. At `800M` and
  below it got 507, and at `950M` and above it sailed.

### For the owner to decide

I tried each of these, and it works as the documents say, but it could hurt someone. Earlier tickets
settled several, before a sailing made the result final. In 1 and 2, a box declared at 20,000 kg is
alone in a stack whose limit is 21,000 kg.

1. **One fast clock lets an overloaded stack sail.** A weighing of 20,100 kg is timed four minutes
   ahead. A reweighing of 22,000 kg, correctly timed, gets 409 `superseded`, which README.md says
   needn't be sent again. The plan is accepted and sails, and planners see nothing of it.
2. **So does a late weighing with no time.** One of 20,100 kg replaces a timed one of 22,000 kg, and
   the plan sails. Should `weighed_at` be required?
3. **A box can sail on the weighing of an earlier booking.** A planner removes a weighed booking,
   another shipper books the number, and a retry of yesterday's timed weighing gets 201. The new
   box, which was never weighed, can sail. The same follows a sailing, if the retry's time is ahead
   of it. Should a weighing that's timed before its booking be refused?
4. **A booking that never sailed takes the next shipper's weighing.** The next shipper gets 409. The
   old one sees the new mass, their dispute is cleared, and the box can sail under their name.
5. **A weighing that gets 404 or 503 is kept nowhere.** One of 29,000 kg, taken just before a
   sailing and posted after it, got 404, and the record keeps 20,000 kg. One that waited 30 s for
   the largest plan, with nine drafts of its boxes, got 503. A weighbridge that never retries loses
   it.
6. **A planner can sail a plan that they haven't seen.** If another changes its boxes and accepts it
   first, the sailing gets 200, and is final. Should it name the version that it means?
7. **A disputed box can sail.** After the tolerance is loosened, a reweighing at the same mass makes
   it `within_tolerance`. Its record still shows the dispute's reason.
8. **Anyone can block a box's number, or a change of admin.** A stranger with an unconfirmed address
   who books a number first keeps its shipper out. If anyone has joined under the new `ADMIN_EMAIL`,
   the old admin keeps every right, with only a warning in the log.

### What else I tried, and found right

- 12,000 random steps against a model of my own, with kills, gaps at the edge of the tolerance and
  190 sailings. It compared acceptance, failing stacks and holds, and then pages of filtered records
  for a planner and two shippers.
- Vessel names with `+`, `&`, `%`, NUL, outer spaces and 100 emoji. Repeated and malformed filters,
  a bad cursor, odd times and numbers, and addresses in other cases and scripts.
- The planners' and admin's reads as a shipper, a key, a barred account and nobody. Weighing without
  a key, repeating a sailing and a bar, and the live event for an overload.
- Filters on 250,000 records, where a page took under 0.1 s. Reads went on during a sailing, except
  that about one in 16 waited for it while 1,500 writes were queued.
- A server that strangers had filled at `120M`: weighings, answers, a small sailing, logins, a
  restart and a bar all worked.
- Data saved before there were holds, a second server on the same folder, and a journal that's cut
  short. That's refused after a clean stop. After a kill it opens without the lost writes, and only
  logs that it removed an incomplete line.
