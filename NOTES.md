# Notes

## Rules that must always hold

1. A box is within tolerance exactly when the gap between its two masses is at most the greater of
   the floor and the percentage of its declared mass, rounded down.
2. Until it sails, a stack counts each box at its verified mass, or at its declared mass until it's
   weighed.
3. No plan stands accepted while one of its stacks is over its limit.
4. Planners see a stack fail as soon as the weighing that overloads it is saved.
5. Only a weighbridge sets a verified mass, nobody undoes a weighing, and nobody rewrites a declared
   mass.
6. Nobody accepts or disputes a mass but the box's own shipper, once they've confirmed their
   address, and their answer never stands for a mass other than the one that they named. It
   stands until a weighing finds another mass, they replace a dispute, or the booking is removed.
7. A shipper never sees another shipper's boxes or records, and of a plan they see only the vessel
   and time of their own box's sailing. Two refusals tell them something, and are meant to:
   `already_booked` that a number is taken, and `in_a_stack` that an unweighed box of their own is
   stowed. Neither says whose the number is, or where the box is.
8. Only a planner makes, accepts or sails a plan, or changes which stacks it has, their limits or
   their boxes. A weighing changes only their masses, the holds, and the acceptance of a plan that
   it overloads. An answer changes only the holds.
9. A weighing that gives its time never replaces a later one, and is never saved if that's before
   its number last sailed.
10. No plan becomes accepted with a box in two of its stacks.
11. A barred account changes nothing, and a bar never removes a box that's weighed, stowed or
    someone else's.
12. No plan sails with a held box, a box stowed twice, or a stack over its limit.
13. A booking sails at most once, and what has sailed is never changed or lost. A sailing is saved
    whole or not at all.
14. Across its pages, a filtered list of records has each one that the caller may see and that
    matches all the filters, once and in the usual order, and no other. Every page but the last is
    full.
15. Changes to boxes and plans that have to wait take effect in the order of their arrival, if
    they're 0.1 s or more apart. So no plan sails ahead of a waiting weighing that came that much
    before it. A request has arrived once the server has all of it.
16. A sailing that's allowed, and has the time and memory, isn't refused because someone else was
    writing.
17. Strangers' bookings never stop a shipper from answering for their box.

## Other rules

These are the ones that neither SPEC.md nor README.md gives.

### Bookings and weighings

- A box's number is 1 to 20 capital letters and digits, with no test of a check digit. Its mass is 1
  to 1,000,000 kg. A shipper may have 50,000 bookings.
- To correct a declared mass before the weighing, the shipper cancels and books again.
- A number stays taken until its booking sails or is removed, even if a stranger took it. Meanwhile
  its weighings go to that booking. A removed booking leaves no record, even of a dispute.
- Only a box's latest weighing is kept. Of two with the same time, to the microsecond, the last to
  arrive stands. One with no time replaces even one that's timed ahead of the server's clock.
- A weighing of a box that isn't booked gets 404, and isn't kept. A late one from the box's last
  voyage goes to its new booking, unless its `weighed_at` is before the sailing.
- A box is judged by the tolerance that was in force when it was last weighed. So the same mass may
  later be `within_tolerance`, and the box then keeps its answer and any dispute's reason.

### Answers

- Nothing is mailed when a box is out of tolerance. Shippers find those boxes by listing them.
- A dispute can be reworded or changed to an acceptance, and its reason may have 500 characters. An
  acceptance is final for that mass. Stacks count the verified mass whatever the answer is.
- No planner can waive a hold. A box whose shipper won't or can't accept its mass has to be
  reweighed within tolerance, or left behind.

### Plans and records

- A vessel's name has 1 to 100 characters. A stack's name is 1 to 40 ASCII letters, digits and
  hyphens, and its limit is 0 to 100,000,000 kg. A plan may have 5,000 stacks, and a stack 50 boxes.
- A box may be in 100 stacks, of one plan or of several, and counts in full in each. A stack that's
  over its limit can be saved, and one that's exactly at its limit is within it.
- All planners share all plans. The last one to save a stack wins, and a plan is accepted or sailed
  as it stands, even if it has no stacks or another planner has just changed it.
- A plan loses its acceptance when a planner changes its stacks, or a weighing overloads one. Only a
  planner restores it, even if a later weighing mends the stack.
- Older data may have an accepted plan with a box in two stacks. Accepting that again gets
  `stowed_twice`, and changes nothing.
- A sailed plan's `has_sailed` comes before `not_booked`, and before the 404 for deleting a stack
  that it doesn't have.
- Every answer that's saved sends a live event, even one that repeats a dispute. A feed stays open
  after a sailing. It ends when its planner is dismissed, or within 30 s of their session's end.
- A sailing that would have the same time as an earlier one's records gets the next free
  microsecond.
- A shipper's `?stack=` that couldn't be a name gets its 400 before the 403.

### Accounts and keys

- Anyone who signs up is a shipper. An address can't be changed, and an account can't be deleted. A
  shipper who mistyped their address joins again, and books again once the old bookings are removed.
- A code lasts for an hour, and an address stays confirmed, so an answer needs no new code. A
  password reset confirms the address too, and ends the old sessions.
- When `ADMIN_EMAIL` adds an admin, any other becomes a shipper and is logged out. The keys and the
  planners stay, so check both if the old admin can't be trusted. No role changes if it's unset, or
  if it names a member who isn't an admin, even a former one.
- A revoked key stops working at once, and its weighings stand. There may be 100 keys. Revoked ones
  stay listed, until a new key needs their room.
- A barred account can't reset its password: no code is mailed, and an earlier one stops working.
  Its address stays taken, so if a stranger used someone else's, lift the bar for its owner to reset
  it. Lifting a bar restores no session.

### Writes that wait

- Writes wait for a long change, while reads go on. A weighing or a sailing waits for up to an hour,
  and any other write gets 503 after 30 s and isn't saved. But one that was under way as a sailing
  began, or came within 0.1 s of it, may wait for all of it, up to that hour.
- A login, a sign-up, a reset or a request for a key waits its turn, but delays no later write. Nor
  does a request whose body hasn't all come.
- There's room for about three waiting writes or live feeds for each MB of `STET_MEMORY`, or for a
  quarter of `ulimit -Hn` if that's less. Past that, even a weighing may get 503.
- A sailing is allowed ten minutes from its turn, but one of over two needn't work. It nearly always
  gets 503 and changes nothing. Each other plan that has its boxes makes it longer, by up to 4 s for
  the largest, so delete those first.
- If a mail is on its way as a sailing of over 10 s begins, the sailing is made again, and takes
  twice as long. Its idempotency key then isn't kept, so a repeat gets 409 `has_sailed`.

### When memory is short

- Sign-ups and shippers' bookings get 507 once the data is within 7 MB of 69% of `STET_MEMORY`,
  which may take as few as 1,300 bookings a MB. That keeps room for members' codes, answers and
  resets. A repeat of a booking still gets its first reply, and a booking's 409 comes before the
  507, but a sign-up gets 507 whatever it sends. A shipper can still cancel, but a new idempotency
  key isn't kept, so a retry of that gets 404.
- Strangers' other writes have only the library's limits. The idempotency keys of their logins,
  logouts, codes and confirmations can use up the members' room, as can weighings, plans and
  records. A reset then gets 503 from 7 MB under three quarters of the memory, and a code or an
  answer gets 507 from three quarters. If `STET_MEMORY` is under `112M`, logins then fail too.
- From three quarters, weighbridges and planners go on from a small reserve. A busy weighbridge's
  new idempotency keys then aren't kept, so a retry of such a weighing is saved again. Deleting a
  large plan may get 507, so delete its stacks first.
- A sailing needs about 3 KB for each box, and more if other plans have them. If that doesn't fit
  with the data in three quarters of the memory, it gets 507 and changes nothing.
- A bar and its removals are one change if that fits in the memory. Otherwise the account is barred
  first, and its bookings go in batches before the reply. A bar doesn't free the account itself, or
  its idempotency keys, which last for a day.
