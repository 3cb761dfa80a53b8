// Lengthens one axis of a list of running totals.
//
// The old cells keep their running totals. A new cell's is its running total among the new cells
// alone, plus that of the last old cell before it along the axis.

part of summedarea

// Gives the grid `gained` new cells. `cells` has them, or is empty if they're all zero.
fn Table.lengthen(edit self, axis: Int, count: Int, gained: Size, take cells: List<T>) {
  spec given = amounts_of(old cells)
  spec longer = grown_shape(old @shape, axis, count)
  spec amounts = grown_cells(old @cells.amounts, old @shape, axis, count, given)

  proved require can_grow(@shape, axis, count), gained == volume(resized(@shape, axis, count), 0)
  proved require cells.is_empty() or cells.size == gained
  claim @shape == longer and @cells.amounts == amounts

  proof volumes_add(@shape, axis, count)
  proof shape_has_cells(longer)
  proof shape_has_cells(resized(@shape, axis, count))
  proof nothing_is_joined(@cells.amounts, given, @shape, axis, count)
  var more = cells
  change: Change = if more.is_empty() { :new_shape } else { :new_shape_and_values }
  if not more.is_empty() { accumulate(edit more, with_size(@shape, axis, count), 0) }

  if @sums.is_empty() {
    @sums = more
    @sums.grow_to(gained, T.zero())
    proof if given.is_empty() { zeros_are_their_own_table(amounts, longer) }
    prove given.is_empty() or amounts == given
  } else if count > 0 {
    width = slab_size(@shape, axis)
    proof lengthened_is_table(
      amounts_of(@sums),
      amounts_of(more),
      @cells.amounts,
      given,
      @shape,
      axis,
      count,
    )
    lengthen_blocks(edit @sums, more, @shape[axis] * width, count * width, width)
  }

  prove is_table(amounts_of(@sums), amounts, longer, 0, 0)
  @shape[axis] += count
  prove @shape == longer
  @cells = proof_only(Cells { amounts })
  @derived.update(change, @shape, edit @sums)
}

// Adds slabs of `width` cells to the end of each block, which has `kept` cells and gains `added`.
// `more` has the new cells' own running totals, or is empty if they're all zero.
fn lengthen_blocks<T: Summable>(
  edit sums: List<T>,
  more: [T],
  kept: Size,
  added: Size,
  width: Size,
) {
  spec before = amounts_of(old sums)

  proved require 0 < width <= kept, sums.size % kept == 0
  proved require sums.size + sums.size / kept * added <= max_cells
  proved require more.is_empty() or more.size == sums.size / kept * added
  claim sums.size == before.size + before.size / kept * added
  claim every cell in 0..sums.size {
    sums[cell].amount() == lengthened(before, amounts_of(more), kept, added, width, cell)
  }

  blocks = sums.size / kept
  sums.grow_by(blocks * added, T.zero())

  // The last block moves first, to make room for the others. The first stays where it is, and along
  // the first axis it's the only one.
  for block in reverse 0..blocks {
    invariant every cell in 0..block * kept { sums[cell].amount() == before[cell] }
    invariant every cell in block * (kept + added)..sums.size {
      sums[cell].amount() == lengthened(before, amounts_of(more), kept, added, width, cell)
    }

    (from, to) = (block * kept, block * (kept + added))
    end = to + kept + added
    prove from <= to and end <= sums.size and from + kept <= before.size
    proof block_is_lengthened(before, amounts_of(more), kept, added, width, block)
    if block > 0 { move_to_end(edit sums[from..to + kept], kept) }
    repeat_last_slab(edit sums[to..end], kept, width)

    if not more.is_empty() {
      add_each(edit sums[to + kept..end], more[block * added..block * added + added])
    }
  }
}

// Copies the first `count` values over the last `count`, which they may overlap.
fn move_to_end<T: Summable>(edit values: [T], count: Size) {
  spec before = amounts_of(old values)

  require count <= values.size
  claim is_shifted(amounts_of(values), before, 0, values.size - count, count, 0)

  gap = values.size - count
  for at in reverse 0..count { values[gap + at] = values[at] }
}

// Fills the rest of a block with copies of the slab that ends at `kept`.
fn repeat_last_slab<T: Summable>(edit block: [T], kept: Size, width: Size) {
  spec before = amounts_of(old block)

  require 0 < width <= kept <= block.size
  claim every cell in 0..block.size { block[cell].amount() == before[last_old(kept, width, cell)] }

  for at in kept..block.size { block[at] = block[at - width] }
}
