# Notes

## Rules that must always hold
1. **Totals.** A box's total is the sum of its cells, added up one by one, in any number of
   dimensions.
2. **Additions.** A batch of additions adds each entry's value to every cell of its box, and to no
   other cell. The order of its entries changes no total, and its negation restores every total.
3. **Corrections.** After a batch of corrections, the cells of each box have its value, and every
   other cell is as it was. Corrections ask no more of a value's type than additions do.
4. **A table's past.** After any mix of growing, cropping and batches, a table gives the same cells,
   totals and refusals as a new table made from its cells. Cropping keeps just the box, with its low
   corner as the origin. Growing keeps each old cell's coordinates and value, and no earlier batch
   reaches a new cell.
5. **Refusals.** A box is refused exactly when it doesn't fit the grid, and every call gives the
   same reason for it. A batch of corrections is also refused if two of its boxes share a cell, even
   if their values are equal. A refused call changes nothing.
6. **Panics.** No axis, count or box makes a call panic or run forever, apart from running out of
   memory or a value's overflow. Within README.md's bound on magnitudes no value overflows, even in
   a caller's type, such as a record of Ints. Past it any call may panic, on any number of axes, but
   none gives a wrong answer. No memory is spent on wider totals, so the way around the bound is a
   number that's wide enough.
7. **Time.** A call costs no more than this, where a pass is a few sweeps per dimension:
   - A total costs its corners, however large the box is.
   - A batch of additions costs its corners and a pass over the grid. An entry of one cell costs
     only its coordinates beyond that pass, whatever the value's type, the cell's place, the table's
     past and the other entries.
   - A batch of corrections costs its entries and a pass over the grid.
   - Reading and cropping cost a pass over just the box and the cells that border it.
   - Growing along the first axis costs a pass over just the new cells, on average. Along another
     axis it costs a pass over the grid.
8. **Memory.** Dropping a table's first slab and taking a new last one needs no second grid, and
   memory doesn't creep up however often that's done. After any crop, a table holds at most about
   four times the memory that its cells need, however it came to that size. Spare room that comes
   with a caller's own list is the caller's to free.

## Other rules
- A box whose `low` equals its `high` on some axis is empty: its total is zero, it has no cells to
  read, and adding to it or correcting it does nothing. It overlaps no other box. Cropping to it
  leaves a table with its sizes and no cells. It still has to lie within the grid.
- A box whose `low` is above its `high` is refused.
- A grid with no axes has one cell, and can't grow. A grid with an axis of size 0 has no cells, and
  can grow.
- A nightly move that crops first can be the crop that frees memory under rule 8, if earlier crops
  left the table near half of its former size. It then copies the cells, once.
