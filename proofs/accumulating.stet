// Says what a running total is, and how those of a block follow from those of its slabs.
//
// These proofs are about lists of amounts. A block is named by its axis and by `start`, the
// position of its first cell, and `cell` is a position within that block.

part of summedarea

spec fn item(amounts: [Int], at: Int) -> Int {
  if 0 <= at < amounts.size { amounts[at] } else { 0 }
}

// The total of the box from a block's first cell up to and including `cell`.
spec fn running(cells: [Int], shape: [Int], axis: Int, start: Int, cell: Int) -> Int {
  decreases (shape.size - axis, 0)

  width = volume(shape, axis + 1)
  if not (0 <= axis < shape.size) or width <= 0 { return item(cells, start) }
  stacked(cells, shape, axis + 1, start, cell / width + 1, cell % width)
}

// Adds up the running totals at `cell` of `count` blocks in a row.
spec fn stacked(cells: [Int], shape: [Int], axis: Int, start: Int, count: Int, cell: Int) -> Int {
  decreases (shape.size - axis, count)

  if count <= 0 or axis > shape.size { return 0 }
  stacked(cells, shape, axis, start, count - 1, cell)
    + running(cells, shape, axis, start + (count - 1) * volume(shape, axis), cell)
}

// Whether `sums` has the running totals of a block.
spec fn is_table(sums: [Int], cells: [Int], shape: [Int], axis: Int, start: Int) -> Bool {
  sums.size == volume(shape, axis)
    and every cell in 0..sums.size { sums[cell] == running(cells, shape, axis, start, cell) }
}

// Whether a block has running totals before `done`, and still has its cells from there on.
spec fn is_accumulated(block: [Int], cells: [Int], shape: [Int], axis: Int, done: Int) -> Bool {
  block.size == cells.size and every cell in 0..block.size {
    block[cell] == if cell < done { running(cells, shape, axis, 0, cell) } else { cells[cell] }
  }
}

// Whether `size` items of z are the sums of those of x and y, each from its own start.
spec fn is_sum(z: [Int], z_at: Int, x: [Int], x_at: Int, y: [Int], y_at: Int, size: Int) -> Bool {
  every at in z_at..z_at + size {
    item(z, at) == item(x, at - z_at + x_at) + item(y, at - z_at + y_at)
  }
}

proof fn running_is_linear(
  z: [Int],
  z_at: Int,
  x: [Int],
  x_at: Int,
  y: [Int],
  y_at: Int,
  shape: [Int],
  axis: Int,
  cell: Int,
) {
  require has_cells(shape), 0 <= axis <= shape.size, 0 <= cell < volume(shape, axis)
  require is_sum(z, z_at, x, x_at, y, y_at, volume(shape, axis))
  decreases (shape.size - axis, 0)
  claim running(z, shape, axis, z_at, cell)
    == running(x, shape, axis, x_at, cell) + running(y, shape, axis, y_at, cell)

  if axis < shape.size {
    width = volume(shape, axis + 1)
    stacked_is_linear(z, z_at, x, x_at, y, y_at, shape, axis + 1, cell / width + 1, cell % width)
  }
}

proof fn stacked_is_linear(
  z: [Int],
  z_at: Int,
  x: [Int],
  x_at: Int,
  y: [Int],
  y_at: Int,
  shape: [Int],
  axis: Int,
  count: Int,
  cell: Int,
) {
  require has_cells(shape), 0 <= axis <= shape.size, 0 <= cell < volume(shape, axis), count >= 0
  require is_sum(z, z_at, x, x_at, y, y_at, count * volume(shape, axis))
  decreases (shape.size - axis, count)
  claim stacked(z, shape, axis, z_at, count, cell)
    == stacked(x, shape, axis, x_at, count, cell) + stacked(y, shape, axis, y_at, count, cell)

  if count > 0 {
    last = (count - 1) * volume(shape, axis)
    stacked_is_linear(z, z_at, x, x_at, y, y_at, shape, axis, count - 1, cell)
    running_is_linear(z, z_at + last, x, x_at + last, y, y_at + last, shape, axis, cell)
  }
}

proof fn running_of_zeros(zeros: [Int], shape: [Int], axis: Int, cell: Int) {
  require has_cells(shape), 0 <= axis <= shape.size, 0 <= cell < volume(shape, axis)
  require every amount in zeros { amount == 0 }
  claim running(zeros, shape, axis, 0, cell) == 0

  running_is_linear(zeros, 0, zeros, 0, zeros, 0, shape, axis, cell)
}

// The sum of two tables is the table of their grids' sum.
proof fn tables_add(cells: [Int], first: [Int], second: [Int], shape: [Int]) {
  require has_cells(shape), cells.size == volume(shape, 0)
  require is_sum(cells, 0, first, 0, second, 0, cells.size)
  claim every cell in 0..cells.size {
    running(cells, shape, 0, 0, cell)
      == running(first, shape, 0, 0, cell) + running(second, shape, 0, 0, cell)
  } by {
    running_is_linear(cells, 0, first, 0, second, 0, shape, 0, cell)
  }
}

proof fn zeros_are_their_own_table(zeros: [Int], shape: [Int]) {
  require zeros.size == volume(shape, 0), zeros.size == 0 or has_cells(shape)
  require every amount in zeros { amount == 0 }
  claim is_table(zeros, zeros, shape, 0, 0)

  prove every cell in 0..zeros.size { running(zeros, shape, 0, 0, cell) == 0 } by {
    running_of_zeros(zeros, shape, 0, cell)
  }
}

// A running total depends only on its own block's cells.
proof fn running_is_local(
  z: [Int],
  z_at: Int,
  x: [Int],
  x_at: Int,
  shape: [Int],
  axis: Int,
  cell: Int,
) {
  require has_cells(shape), 0 <= axis <= shape.size, 0 <= cell < volume(shape, axis)
  require is_sum(z, z_at, x, x_at, [], 0, volume(shape, axis))
  claim running(z, shape, axis, z_at, cell) == running(x, shape, axis, x_at, cell)

  running_is_linear(z, z_at, x, x_at, [], 0, shape, axis, cell)
  running_of_zeros([], shape, axis, cell)
}

// A running total is the one within its own slab, plus the one a slab earlier.
proof fn running_by_slab(cells: [Int], shape: [Int], axis: Int, start: Int, slab: Int, cell: Int) {
  spec width = volume(shape, axis + 1)

  require 0 <= axis < shape.size, slab >= 0, slab * width <= cell < slab * width + width

  claim running(cells, shape, axis, start, cell)
    == running(cells, shape, axis + 1, start + slab * width, cell - slab * width)
      + if slab > 0 { running(cells, shape, axis, start, cell - width) } else { 0 }
}

proof fn slab_is_accumulated(cells: [Int], slab_cells: [Int], shape: [Int], axis: Int, slab: Int) {
  spec width = volume(shape, axis + 1)
  spec start = slab * width

  require has_cells(shape), 0 <= axis < shape.size, slab >= 0
  require is_sum(cells, start, slab_cells, 0, [], 0, width)

  claim every cell in start..start + width {
    running(cells, shape, axis, 0, cell)
      == running(slab_cells, shape, axis + 1, 0, cell - start)
        + if slab > 0 { running(cells, shape, axis, 0, cell - width) } else { 0 }
  } by {
    running_by_slab(cells, shape, axis, 0, slab, cell)
    running_is_local(cells, start, slab_cells, 0, shape, axis + 1, cell - start)
  }
}

proof fn flat_axis_is_skipped(cells: [Int], shape: [Int], axis: Int) {
  require 0 <= axis < shape.size, shape[axis] == 1
  claim every cell in 0..volume(shape, axis) {
    running(cells, shape, axis, 0, cell) == running(cells, shape, axis + 1, 0, cell)
  }
}

proof fn running_at_first_cell(cells: [Int], shape: [Int], axis: Int, start: Int) {
  require has_cells(shape), 0 <= axis <= shape.size
  decreases shape.size - axis
  claim running(cells, shape, axis, start, 0) == item(cells, start)

  if axis < shape.size { running_at_first_cell(cells, shape, axis + 1, start) }
}

proof fn running_along_a_line(cells: [Int], shape: [Int], axis: Int, cell: Int) {
  require has_cells(shape), 0 <= axis < shape.size, volume(shape, axis + 1) == 1
  require 0 <= cell < cells.size
  decreases cell
  claim running(cells, shape, axis, 0, cell) == cells[..cell + 1].sum()

  running_at_first_cell(cells, shape, axis + 1, cell)
  if cell > 0 { running_along_a_line(cells, shape, axis, cell - 1) }
}
