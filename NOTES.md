# Notes

## Open questions
- **Should rule 15 cover spare room that came with a caller's own list?** `Table.new` keeps the list
  that it's given, and so does growing a table that has no cells. If the caller has reserved or cut
  off more than that list holds, the table can pass four times its cells' memory until a crop first
  frees any. Stet can't tell how much room a list has, and freeing it always makes a copy. Doing
  that in `Table.new` would double the photo job's memory, and doing it in a first crop would give
  the nightly move a second grid. So for now README.md asks such a caller to call `shrink_to_fit()`
  first.

## Rules that must always hold
1. A box's total is what I'd get by adding up its cells one by one, in any number of dimensions.
2. A batch of additions adds each entry's value to every cell of its box, and to no other cell.
3. The order of a batch's entries doesn't change any total.
4. A batch of additions followed by its negation restores every total.
5. A box that fits the grid is never refused, and one that doesn't always is. Totals, reading,
   cropping and both kinds of batch give the same reason. Rule 13 can still refuse a pair of boxes.
6. A refused call changes nothing.
7. After any mix of growing, cropping and batches, a table gives the same cells, totals and refusals
   as a new table made from its cells. Cropping keeps just the box, with its low corner as the
   origin. Growing keeps each old cell's coordinates and value, and no earlier batch reaches a new
   cell.
8. No axis, count or box makes a call panic or run forever, apart from a value's overflow or running
   out of memory.
9. Within README.md's bound on magnitudes no call panics. Past it any call may, on any number of
   axes, but none gives a wrong answer. That goes for a caller's type too, such as a record of Ints.
   The way around it is a number that's wide enough to stay within the bound, since no memory is
   spent on wider totals. A value that's set counts toward the bound as an added one does, and cells
   that were cropped away no longer count.
10. A query costs only its corners, however large the box is. A batch costs its corners and a few
    sweeps of the grid per dimension. An entry of one cell costs only its coordinates beyond those
    sweeps, whatever the value's type, the cell's place, the table's past and the other entries.
11. Reading and cropping cost a few sweeps per dimension of just the box and the cells that border
    it. Growing along the first axis costs, on average, a few sweeps per dimension of just the new
    cells, and along another, at most a few sweeps of the grid per dimension.
12. Dropping a table's first slab and taking a new last one needs no second grid, and its memory
    doesn't creep up however often that's done.
13. After a batch of corrections, the cells of each box have its value, and every other cell is as
    it was. So a batch in which two boxes share a cell is refused, even if their values are equal.
14. A batch of corrections costs its entries and a few sweeps of the grid per dimension in all. It
    asks nothing more of a value's type than additions do.
15. After any crop, a table holds at most about four times the memory that its cells need, however
    it came to that size. The open question has the one exception.

## Other rules
- A value's `amount` is optional.
- Keeping the laws of addition in a caller's type is the caller's job.
- A nightly move that crops first can be the crop that frees memory under rule 15, if earlier crops
  left the table near half of its former size. It then copies the cells, once.
- Limiting a shape to the memory at hand is the caller's job, in making a table and in growing one.
- A box whose `low` equals its `high` on some axis is empty: its total is zero, it has no cells to
  read, and adding to it or correcting it does nothing. It overlaps no other box. Cropping to it
  leaves a table with its sizes and no cells. It still has to lie within the grid. A box whose `low`
  is above its `high` is refused.
- A grid with no axes has one cell, and can't grow. A grid with an axis of size 0 has none, and is
  allowed. It can grow, and any grid can grow by 0.
- A refusal names the first entry and the first axis that are at fault.
- In a batch of corrections, a box that doesn't fit is reported before any overlap. An overlap names
  the first entry that shares a cell with an earlier one, and the first of those earlier ones.
- Growing is refused for the first of these that applies: there's no such axis, the count is
  negative, the new shape is too large, or the number of cells given is wrong. Too large means more
  than 2^48 cells, or a size that doesn't fit an `Int`.
