// Lengthens one axis of a list of running totals.
//
// The old cells keep their running totals. A new cell's is its running total among the new cells
// alone, plus that of the last old cell before it along the axis.

part of summedarea

// Adds slabs of `width` cells to the end of each block, which has `kept` cells and gains `added`.
// `more` has the new cells' own running totals, or is empty if they're all zero.
fn lengthen_blocks<T: Summable>(
  edit sums: List<T>,
  more: [T],
  kept: Size,
  added: Size,
  width: Size,
) {
  blocks = sums.size / kept
  sums.grow_by(blocks * added, T.zero())

  // The last block moves first, to make room for the others. The first stays where it is, and along
  // the first axis it's the only one.
  for block in reverse 0..blocks {
    to = block * (kept + added)
    if block > 0 {
      for at in reverse 0..kept { sums[to + at] = sums[block * kept + at] }
    }

    (start, end) = (to + kept, to + kept + added)
    for at in start..end { sums[at] = sums[at - width] }
    if not more.is_empty() {
      add_each(edit sums[start..end], more[block * added..block * added + added])
    }
  }
}
