# Notes

## Open questions
- **What should happen when an `Int` overflows?** SPEC.md asks for exact arithmetic, which a fixed
  width only has within its range. Wrapping would keep the laws, but could give a wrong total in
  silence. So a table of `Int` or `i128` panics, as `+` does, and `big.Integer` is there for totals
  of any size. Near the limit, the order of a batch can decide whether it panics.

## Rules that must always hold
1. A box's total is what I'd get by adding up its cells one by one, in any number of dimensions.
2. A batch adds each entry's value to every cell of that entry's box, and to no other cell.
3. The order of a batch's entries doesn't change any total.
4. A batch followed by its negation restores every total.
5. A box that fits the grid is never refused, and one that doesn't always is. A refused batch
   changes nothing.
6. A query costs only its corners, however large the box is. A batch costs its corners and a few
   sweeps of the grid per dimension.

## Other rules
- A box whose `low` equals its `high` on some axis is empty: its total is zero, and adding to it does
  nothing. It still has to lie within the grid. A box whose `low` is above its `high` is refused.
- A grid with no axes has one cell. A grid with an axis of size 0 has none, and is allowed.
- A refusal names the first entry and the first axis that are at fault.
- A caller's type whose addition can overflow, such as a record of Ints, doesn't panic within
  README.md's bound. Past it, a batch whose huge values cancel may panic although every running
  total fits. Defining `multiple_fits` has such a batch added as a batch of Ints would be.
