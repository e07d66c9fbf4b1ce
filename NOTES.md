# Notes

## Open questions

1. **What are the floor and the percentage?** SPEC.md gives neither. They're settings, and default
   to 500 kg and 200 basis points. A box is judged by the ones in force when it was last weighed.
2. **Can one box be in several stacks?** SPEC.md says "the stacks it's in", so it can, in one plan
   or in several. It counts in full in each. The cost is that a box that's put in two stacks by
   mistake isn't refused.
3. **What settles a dispute?** SPEC.md doesn't say. Here it ends when the box is weighed again and
   the mass differs, or when the shipper accepts after all. Meanwhile stacks count the disputed mass.
4. **Should an unweighed or disputed box hold up a plan?** SPEC.md's only condition is the limits,
   so it doesn't. Planners see each box's status in its stack, and nothing here records loading.
5. **Is a code needed for each answer?** Here an address is confirmed once, and stays confirmed.
6. **How long must records be kept?** Only a box's latest weighing is kept. Container numbers are
   used again, so a planner removes a booking once the box has left, and that keeps no record.

## Rules that must always hold

1. A box is within tolerance exactly when the gap between its two masses is at most the greater of
   the floor and the percentage of its declared mass, rounded down.
2. A stack counts each box at its verified mass, or at its declared mass until it's weighed.
3. No plan stands accepted while one of its stacks is over its limit.
4. Planners see a stack fail as soon as the weighing that overloads it is saved.
5. Only a weighbridge sets a verified mass, and nobody rewrites a declared one.
6. Nobody accepts or disputes a mass but the box's own shipper, once they've confirmed their
   address, and their answer never stands for a mass other than the one that they named.
7. A shipper never sees another shipper's boxes, or a stow plan.
