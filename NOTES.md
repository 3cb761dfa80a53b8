# Notes

## Open questions
- **What should happen when an `Int` overflows?** SPEC.md asks for exact arithmetic, which a fixed
  width only has within its range. Wrapping would keep the laws, but could give a wrong total in
  silence. So a table of `Int` or `i128` panics, as `+` does, and `big.Integer` is there for totals
  of any size. Past README.md's bound on magnitudes, a call can panic although every total fits:
  - Adding `max`, -1 and 1 to a cell works, but the same batch in the order `max`, 1, -1 panics.
  - Adding -2^62 to a cell twice in a batch works, but that batch's negation panics.
  - Moving `max` from a cell to the next, in one batch, panics.

  Keeping an `Int` table's running totals as `i128` would mend these, at twice the memory.
- **Should a caller's type have to give an `amount`?** With one, a wrong `plus` fails the caller's
  `stet prove`. Without one, nothing checks it: a record of one float, in the cells 1e20, 1 and 1,
  totals the last two as 0. It's optional, since requiring it would break callers, and a type that
  wraps around could only give 0.
- **Should `Table.zeros` take a limit on its cells?** It accepts up to 2^48, so a shape such as
  2^20 × 2^20 runs out of memory and isn't refused. SPEC.md gives no limit, so that's left to the
  caller.

## Rules that must always hold
1. A box's total is what I'd get by adding up its cells one by one, in any number of dimensions.
2. A batch adds each entry's value to every cell of that entry's box, and to no other cell.
3. The order of a batch's entries doesn't change any total.
4. A batch followed by its negation restores every total.
5. A box that fits the grid is never refused, and one that doesn't always is. A refused batch
   changes nothing.
6. A query costs only its corners, however large the box is. A batch costs its corners and a few
   sweeps of the grid per dimension.

## Other rules
- A box whose `low` equals its `high` on some axis is empty: its total is zero, and adding to it does
  nothing. It still has to lie within the grid. A box whose `low` is above its `high` is refused.
- A grid with no axes has one cell. A grid with an axis of size 0 has none, and is allowed.
- A refusal names the first entry and the first axis that are at fault.
- A caller's type whose addition can overflow, such as a record of Ints, doesn't panic within
  README.md's bound. Past it, a batch whose huge values cancel may panic although every running
  total fits. Defining `multiple_fits` has such a batch added as a batch of Ints would be, which
  avoids some of those panics.
