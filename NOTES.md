# Notes

## Open questions

1. **What are the floor and the percentage?** SPEC.md gives neither. They're settings, and default
   to 500 kg and 200 basis points. A box is judged by the ones in force when it was last weighed.
3. **What settles a dispute?** SPEC.md doesn't say. Here it ends when the box is weighed again and
   the mass differs, or when the shipper accepts after all. Meanwhile stacks count the disputed mass.
4. **Should an unweighed or disputed box hold up a plan?** SPEC.md's only condition is the limits,
   so it doesn't. Planners see each box's status in its stack, and nothing here records loading.
   So a shipper can cancel just before the weighing, book again, and be stowed at the declared mass.
5. **Is a code needed for each answer?** Here an address is confirmed once, and stays confirmed.
6. **How long must records be kept?** Only a box's latest weighing is kept. Container numbers are
   used again, so a planner removes a booking once the box has left, and that keeps no record, even
   of a dispute. Until then, the box's next shipper is refused, and its next weighing goes to the old
   booking, where the old shipper sees it and it clears their answer.
7. **Who may be a shipper?** Anyone who signs up. So a stranger can book a number first, and the
   real shipper is refused until a planner removes that booking, which the stranger can make again.
   Strangers can also fill the memory, with as few as 1,300 bookings a MB, and then nobody can book.
   Nothing bars an account, or removes its bookings together. The alternative is for the terminal
   to approve each shipper.
9. **Who removes an admin?** Nobody can. Starting with a new `ADMIN_EMAIL` adds a second admin, and
   the first keeps every right.
10. **Must a planner have seen what they accept?** Here a plan is accepted as it stands, even if
    another planner has just changed it. The alternative is to name the revision that they saw.

## Rules that must always hold

1. A box is within tolerance exactly when the gap between its two masses is at most the greater of
   the floor and the percentage of its declared mass, rounded down.
2. A stack counts each box at its verified mass, or at its declared mass until it's weighed.
3. No plan stands accepted while one of its stacks is over its limit.
4. Planners see a stack fail as soon as the weighing that overloads it is saved.
5. Only a weighbridge sets a verified mass, nobody undoes a weighing, and nobody rewrites a declared
   mass.
6. Nobody accepts or disputes a mass but the box's own shipper, once they've confirmed their
   address, and their answer never stands for a mass other than the one that they named. It
   stands until a weighing finds another mass, they replace a dispute, or the booking is removed.
7. A shipper never sees another shipper's boxes, or a stow plan. Two refusals tell them something,
   and are meant to: `already_booked` that a number is taken, and `in_a_stack` that an unweighed box
   of their own is stowed. Neither says whose the number is, or where the box is.
8. Only a planner makes or accepts a plan, or changes which stacks it has, their limits or their
   boxes. A weighing changes only their masses, and the acceptance of a plan that it overloads.
9. A weighing that gives its time never replaces a later one.
10. No plan becomes accepted with a box in two of its stacks.

## Other rules

- Any change to a plan's stacks by a planner withdraws its acceptance, and so does a weighing that
  overloads one. Only a planner restores it, even if a later weighing mends the stack.
- A stack that's over its limit can be saved. One that's exactly at its limit is within it.
- A box can be saved in several stacks, of one plan or of several, and counts in full in each. A
  plan that was saved as accepted with a box in two stacks stays so until something withdraws that.
  Accepting it again gets `stowed_twice`, and changes nothing.
- All planners share all plans, and the last one to save a stack wins. A plan with no stacks can be
  accepted.
- A weighing is never refused for overloading a stack. One for a box that isn't booked gets 404, and
  isn't kept.
- Of two weighings with the same time, to the microsecond, the last to arrive stands. One with no
  time replaces even one that's timed ahead of the server's clock.
- Once three quarters of the memory is used, new bookings and sign-ups get 507. Weighbridges and
  planners go on, from a small reserve. A busy weighbridge's new idempotency keys then aren't kept,
  so a retry of such a weighing is saved again.
- A dispute can be reworded or changed to an acceptance. An acceptance is final for that mass. A
  weighing that finds another mass clears either, and one that finds the same mass doesn't.
- Nothing is mailed when a box is out of tolerance. Shippers find those boxes by listing them.
- A declared mass can't be edited. To correct one before the weighing, cancel and book again.
- An address can't be changed, and an account can't be deleted. A shipper who mistyped their address
  joins again, and books again once the old bookings are removed.
- A code lasts for an hour. A password reset confirms the address too, and ends the old sessions.
- A revoked key stops working at once, and its weighings stand. There may be 100 keys. Revoked ones
  stay listed, until a new key needs their room.
- A shipper's answer sends no live event. A planner's feed ends when they're dismissed, and within
  30 seconds when their session ends.
- If a box is weighed at the same mass under a looser tolerance, it may become `within_tolerance`.
  It keeps its answer, and still shows a dispute's reason.
- A box's number is 1 to 20 capital letters and digits, with no test of a check digit. A stack's
  name is 1 to 40 ASCII letters, digits and hyphens.
- A box's mass is 1 to 1,000,000 kg, and a stack's limit is 0 to 100,000,000 kg. A vessel's name may
  have 100 characters, and a dispute's reason 500.
- A shipper may have 50,000 bookings, a plan 5,000 stacks, a stack 50 boxes, and a box 100 stacks.
  Deleting a plan of that size holds up other writes, even weighings, for a second or two.
