// Shows that a box's corners give the sum of its cells.

part of summedarea

// What a box's corners give within one block: those of its last slab, less those of the slab before
// its first.
spec fn corners(sums: [Int], shape: [Int], low: [Int], high: [Int], axis: Int, start: Int) -> Int {
  require low.size == shape.size, high.size == shape.size
  decreases shape.size - axis

  if not (0 <= axis < shape.size) { return item(sums, start) }
  width = volume(shape, axis + 1)
  upper = corners(sums, shape, low, high, axis + 1, start + (high[axis] - 1) * width)
  lower = corners(sums, shape, low, high, axis + 1, start + (low[axis] - 1) * width)
  if low[axis] > 0 { upper - lower } else { upper }
}

// What a box's corners give in the whole grid. An empty box has none.
spec fn box_corners(sums: [Int], shape: [Int], low: [Int], high: [Int]) -> Int {
  if is_solid(shape, low, high) { corners(sums, shape, low, high, 0, 0) } else { 0 }
}

// The sum of those of a block's first `count` cells that are in a box.
spec fn partial_sum(
  cells: [Int],
  shape: [Int],
  low: [Int],
  high: [Int],
  axis: Int,
  start: Int,
  count: Int,
) -> Int {
  decreases count

  if count <= 0 { return 0 }
  last = if covers(shape, low, high, axis, count - 1) { item(cells, start + count - 1) } else { 0 }
  partial_sum(cells, shape, low, high, axis, start, count - 1) + last
}

proof fn box_corners_give_sum(sums: [Int], cells: [Int], shape: [Int], low: [Int], high: [Int]) {
  require fits(shape, low, high), is_table(sums, cells, shape, 0, 0), cells.size == sums.size
  claim box_corners(sums, shape, low, high) == box_sum(cells, shape, low, high)

  if is_solid(shape, low, high) {
    corners_give_box_sum(sums, cells, shape, low, high)
  } else {
    empty_box_sums_to_zero(cells, shape, low, high)
  }
}

proof fn corners_give_box_sum(sums: [Int], cells: [Int], shape: [Int], low: [Int], high: [Int]) {
  require is_solid(shape, low, high), is_table(sums, cells, shape, 0, 0), cells.size == sums.size
  claim corners(sums, shape, low, high, 0, 0) == box_sum(cells, shape, low, high)

  corners_of_block(sums, cells, shape, low, high, 0, 0)

  // Over the whole grid, `partial_sum` adds the same terms as `box_sum`.
  prove every count in 0..=cells.size {
    partial_sum(cells, shape, low, high, 0, 0, count)
      == range_list(0, count)
        .sum(cell => if covers(shape, low, high, 0, cell) { cells[cell] } else { 0 })
  }
}

proof fn empty_box_sums_to_zero(cells: [Int], shape: [Int], low: [Int], high: [Int]) {
  require fits(shape, low, high), not is_solid(shape, low, high)
  claim box_sum(cells, shape, low, high) == 0

  prove every cell in 0..cells.size { not covers(shape, low, high, 0, cell) } by {
    empty_box_covers_nothing(shape, low, high, 0, cell)
  }
}

proof fn corners_of_block(
  sums: [Int],
  cells: [Int],
  shape: [Int],
  low: [Int],
  high: [Int],
  axis: Int,
  start: Int,
) {
  require is_solid(shape, low, high), 0 <= axis <= shape.size
  require is_table(sums, cells, shape, axis, start)
  decreases (shape.size - axis, 2, 0)
  claim corners(sums, shape, low, high, axis, 0)
    == partial_sum(cells, shape, low, high, axis, start, volume(shape, axis))

  if axis < shape.size {
    corners_of_slabs(sums, cells, shape, low, high, axis, start, shape[axis])
  }
}

// The slabs' differences telescope, which leaves only the box's two ends.
proof fn corners_of_slabs(
  sums: [Int],
  cells: [Int],
  shape: [Int],
  low: [Int],
  high: [Int],
  axis: Int,
  start: Int,
  count: Int,
) {
  spec width = volume(shape, axis + 1)

  require is_solid(shape, low, high), 0 <= axis < shape.size, 0 <= count <= shape[axis]
  require is_table(sums, cells, shape, axis, start)
  decreases (shape.size - axis, 1, count)

  claim partial_sum(cells, shape, low, high, axis, start, count * width)
    == if count <= low[axis] {
      0
    } else {
      upper = corners(sums, shape, low, high, axis + 1, (min(count, high[axis]) - 1) * width)
      lower = corners(sums, shape, low, high, axis + 1, (low[axis] - 1) * width)
      if low[axis] > 0 { upper - lower } else { upper }
    }

  if count > 0 {
    corners_of_slabs(sums, cells, shape, low, high, axis, start, count - 1)
    corners_of_slab(sums, cells, shape, low, high, axis, start, count - 1)
    partial_sum_by_slab(cells, shape, low, high, axis, start, count - 1, width)
  }
}

// A slab of running totals, less the one before it, is the table of that slab's own cells.
proof fn corners_of_slab(
  sums: [Int],
  cells: [Int],
  shape: [Int],
  low: [Int],
  high: [Int],
  axis: Int,
  start: Int,
  slab: Int,
) {
  spec width = volume(shape, axis + 1)
  spec at = slab * width

  require is_solid(shape, low, high), 0 <= axis < shape.size, 0 <= slab < shape[axis]
  require is_table(sums, cells, shape, axis, start)
  decreases (shape.size - axis, 0, 0)

  claim corners(sums, shape, low, high, axis + 1, at)
    == partial_sum(cells, shape, low, high, axis + 1, start + at, width)
      + if slab > 0 { corners(sums, shape, low, high, axis + 1, at - width) } else { 0 }

  own = range_list(0, width).map(cell => running(cells, shape, axis + 1, start + at, cell))
  corners_of_block(own, cells, shape, low, high, axis + 1, start + at)

  earlier = if slab > 0 { sums } else { [] }
  prove every cell in at..at + width {
    sums[cell] == own[cell - at] + item(earlier, cell - width)
  } by {
    running_by_slab(cells, shape, axis, start, slab, cell)
  }

  corners_are_linear(sums, at, own, 0, earlier, at - width, shape, low, high, axis + 1)

  // With no earlier slab, its corners give 0, since they equal twice themselves.
  corners_are_linear([], at - width, [], at - width, [], at - width, shape, low, high, axis + 1)
}

proof fn corners_are_linear(
  z: [Int],
  z_at: Int,
  x: [Int],
  x_at: Int,
  y: [Int],
  y_at: Int,
  shape: [Int],
  low: [Int],
  high: [Int],
  axis: Int,
) {
  require is_solid(shape, low, high), 0 <= axis <= shape.size
  require is_sum(z, z_at, x, x_at, y, y_at, volume(shape, axis))
  decreases shape.size - axis
  claim corners(z, shape, low, high, axis, z_at)
    == corners(x, shape, low, high, axis, x_at) + corners(y, shape, low, high, axis, y_at)

  if axis == shape.size { return }
  width = volume(shape, axis + 1)
  upper = (high[axis] - 1) * width
  corners_are_linear(z, z_at + upper, x, x_at + upper, y, y_at + upper, shape, low, high, axis + 1)

  if low[axis] == 0 { return }
  lower = (low[axis] - 1) * width
  corners_are_linear(z, z_at + lower, x, x_at + lower, y, y_at + lower, shape, low, high, axis + 1)
}

proof fn partial_sum_by_slab(
  cells: [Int],
  shape: [Int],
  low: [Int],
  high: [Int],
  axis: Int,
  start: Int,
  slab: Int,
  count: Int,
) {
  spec width = volume(shape, axis + 1)
  spec at = slab * width

  require fits(shape, low, high), 0 <= axis < shape.size, slab >= 0, 0 <= count <= width
  decreases count

  claim partial_sum(cells, shape, low, high, axis, start, at + count)
    == partial_sum(cells, shape, low, high, axis, start, at)
      + if low[axis] <= slab < high[axis] {
        partial_sum(cells, shape, low, high, axis + 1, start + at, count)
      } else {
        0
      }

  if count > 0 {
    partial_sum_by_slab(cells, shape, low, high, axis, start, slab, count - 1)
  }
}
