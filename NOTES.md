# Notes

## Rules that must always hold

1. A box is within tolerance exactly when the gap between its two masses is at most the greater of
   the floor and the percentage of its declared mass, rounded down.
2. Until it sails, a stack counts each box at its verified mass, or at its declared mass until it's
   weighed.
3. No plan stands accepted while one of its stacks is over its limit.
4. Planners see a stack fail as soon as the weighing that overloads it is saved.
5. Only a weighbridge sets a verified mass, nobody undoes a weighing, and nobody rewrites a declared
   mass.
6. Nobody accepts or disputes a mass but the box's own shipper, once they've confirmed their
   address, and their answer never stands for a mass other than the one that they named. It
   stands until a weighing finds another mass, they replace a dispute, or the booking is removed.
7. A shipper never sees another shipper's boxes or records, and of a plan they see only the vessel
   and time of their own box's sailing. Two refusals tell them something, and are meant to:
   `already_booked` that a number is taken, and `in_a_stack` that an unweighed box of their own is
   stowed. Neither says whose the number is, or where the box is.
8. Only a planner makes, accepts or sails a plan, or changes which stacks it has, their limits or
   their boxes. A weighing changes only their masses, the holds, and the acceptance of a plan that
   it overloads. An answer changes only the holds.
9. A weighing that gives its time never replaces a later one, and is never saved if that's before
   its number last sailed.
10. No plan becomes accepted with a box in two of its stacks.
11. A barred account changes nothing, and a bar never removes a box that's weighed, stowed or
    someone else's.
12. No plan sails with a held box, a box stowed twice, or a stack over its limit.
13. A booking sails at most once, and what has sailed is never changed or lost. A sailing is saved
    whole or not at all. Records and sailed plans are kept for good, and nothing archives them.
14. Across its pages, a filtered list of records has each one that the caller may see and that
    matches all the filters, once and in the usual order, and no other. Every page but the last is
    full.
15. Changes to boxes and plans that have to wait take effect in the order of their arrival, if
    they're 0.1 s or more apart. So no plan sails ahead of a waiting weighing that came that much
    before it. A request has arrived once the server has all of it.
16. A sailing that's allowed, and has the time and memory, isn't refused because someone else was
    writing.
17. Strangers' bookings never stop a shipper from answering for their box.

## Other rules

- A box is judged by the floor and the percentage that were in force when it was last weighed.
- A dispute ends when the box is weighed again and the mass differs, or when the shipper accepts
  after all. Meanwhile stacks count the disputed mass.
- A held box holds up a sailing, but not an acceptance. No planner can waive a hold, so a box whose
  shipper won't or can't accept its mass has to be reweighed within tolerance, or left behind.
- A plan is accepted or sailed as it stands, even if another planner has just changed it.
- A sailed plan's `has_sailed` comes before `not_booked`, and before the 404 for deleting a stack
  that it doesn't have. A plan that hasn't sailed shows no `sailed_at`.
- Sailings are listed by `sailed_at`. One that would have the same time as an earlier one's records
  gets the next free microsecond.
- A shipper's `?stack=` or `?plan_id=` gets 403 whatever it would match, unless it's empty. A value
  that couldn't be a name gets its 400 first.
- A record shows whether its shipper's address was confirmed at the sailing, and not whether it is
  now.
- An address is confirmed once, and stays confirmed. An answer needs no new code.
- Only a box's latest weighing is kept. A planner removes a booking that never sails, and that keeps
  no record, even of a dispute. Until it's sailed or removed, the box's next shipper is refused, and
  its next weighing goes to the old booking, where the old shipper sees it and it clears their
  answer.
- A late weighing from a box's last voyage is known only by its `weighed_at`. If it has none, or one
  that's at or after the sailing, it goes to the new booking.
- Anyone who signs up is a shipper. So a stranger can take a number first, or fill the memory with
  as few as 1,300 bookings a MB, until the admin bars them.
- A barred account can't reset its password: no code is mailed, and an earlier one stops working.
  Its address stays taken, so if a stranger used someone else's, lift the bar for its owner to reset
  it.
- A bar that wouldn't fit in the memory that's left is saved in batches, the first of which bars the
  account. At `STET_MEMORY=120M` that's one of over about 800 bookings on a full server.
- A barred account can't answer for the boxes that it keeps. Lifting a bar restores no session.
- Any change to a plan's stacks by a planner withdraws its acceptance, and so does a weighing that
  overloads one. Only a planner restores it, even if a later weighing mends the stack.
- A stack that's over its limit can be saved. One that's exactly at its limit is within it.
- A box can be saved in several stacks, of one plan or of several, and counts in full in each. A
  plan that was saved as accepted with a box in two stacks stays so until something withdraws that.
  Accepting it again gets `stowed_twice`, and changes nothing.
- All planners share all plans, and the last one to save a stack wins. A plan with no stacks can be
  accepted.
- A weighing is never refused for overloading a stack. One for a box that isn't booked gets 404, and
  isn't kept.
- Of two weighings with the same time, to the microsecond, the last to arrive stands. One with no
  time replaces even one that's timed ahead of the server's clock.
- Once three quarters of the memory is used, weighbridges and planners go on from a small reserve. A
  busy weighbridge's new idempotency keys then aren't kept, so a retry of such a weighing is saved
  again. Deleting a large plan may get 507 too, as one of 15,000 boxes does at 120 MB, so delete its
  stacks first. So may a sailing, as one of 1,000 does.
- While shippers' bookings are refused for lack of room, a repeat of an earlier one still gets its
  first reply, and a 409 comes before the 507. A sign-up gets 507 whatever it sends. A shipper can
  cancel, but a new idempotency key isn't kept, so a retry of that gets 404.
- A dispute can be reworded or changed to an acceptance. An acceptance is final for that mass. A
  weighing that finds another mass clears either, and one that finds the same mass doesn't.
- Nothing is mailed when a box is out of tolerance. Shippers find those boxes by listing them.
- A declared mass can't be edited. To correct one before the weighing, cancel and book again.
- An address can't be changed, and an account can't be deleted. A shipper who mistyped their address
  joins again, and books again once the old bookings are removed.
- Replacing the admin leaves the keys and the planners as they are, so check both if the old one
  can't be trusted. It takes an address that has no account: naming a former admin doesn't restore
  them.
- A code lasts for an hour. A password reset confirms the address too, and ends the old sessions.
- A revoked key stops working at once, and its weighings stand. There may be 100 keys. Revoked ones
  stay listed, until a new key needs their room.
- Every answer that's saved sends a live event, even one that repeats a dispute. A planner's feed
  stays open after a sailing. It ends when they're dismissed, and within 30 seconds when their
  session ends.
- If a box is weighed at the same mass under a looser tolerance, it may become `within_tolerance`.
  It keeps its answer, and still shows a dispute's reason.
- A box's number is 1 to 20 capital letters and digits, with no test of a check digit. A stack's
  name is 1 to 40 ASCII letters, digits and hyphens.
- A box's mass is 1 to 1,000,000 kg, and a stack's limit is 0 to 100,000,000 kg. A vessel's name may
  have 100 characters, and a dispute's reason 500.
- A shipper may have 50,000 bookings, a plan 5,000 stacks, a stack 50 boxes, and a box 100 stacks.
  Deleting a plan of that size holds up other writes, even weighings, for a second or two.
  Barring such a shipper does for about a second. Accepting such a plan does for 0.2 s, and 0.04 s
  more for each other plan that has all its boxes.
- A sailing's ten minutes count from its turn. No write waits for more than an hour in all.
- A login, a sign-up, a reset or a request for a key waits its turn, but holds up no later write.
- A write that was under way as a sailing began, or came within 0.1 s of it, may wait for all of it.
- If a mail is on its way as a sailing of over 10 s begins, the sailing is made again, and takes
  twice as long. Its idempotency key then isn't kept, so a repeat gets 409 `has_sailed`.
- A plan that was saved before there were holds has them counted at each read, which takes up to
  0.4 s for the largest, until it's next accepted. A page of holds goes through the terminal's
  bookings, so it can take as long if there are 250,000.
- Once this version has made, accepted or sailed a plan, the one before it won't open the data.
- A sailing of over two minutes needn't work. It nearly always gets 503 and changes nothing.
- Strangers' logins, logouts, codes and confirmations have only the library's limits. Their
  idempotency keys take memory for a day, and could use up the room that's kept for members.
