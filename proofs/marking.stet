// Shows that marks at a box's corners spread to exactly its cells.

part of summedarea

// What marking a box's corners adds to one cell of a block.
spec fn mark(shape: [Int], low: [Int], high: [Int], axis: Int, cell: Int, amount: Int) -> Int {
  require low.size == shape.size, high.size == shape.size
  decreases shape.size - axis

  if not (0 <= axis < shape.size) {
    return if cell == 0 { amount } else { 0 }
  }

  width = volume(shape, axis + 1)
  opening = mark(shape, low, high, axis + 1, cell - low[axis] * width, amount)
  closing = mark(shape, low, high, axis + 1, cell - high[axis] * width, -amount)
  if high[axis] < shape[axis] { opening + closing } else { opening }
}

proof fn marks_stay_in_block(
  shape: [Int],
  low: [Int],
  high: [Int],
  axis: Int,
  cell: Int,
  amount: Int,
) {
  require is_solid(shape, low, high), 0 <= axis <= shape.size
  decreases shape.size - axis
  claim 0 <= cell < volume(shape, axis) or mark(shape, low, high, axis, cell, amount) == 0

  if axis == shape.size { return }
  width = volume(shape, axis + 1)
  marks_stay_in_block(shape, low, high, axis + 1, cell - low[axis] * width, amount)
  marks_stay_in_block(shape, low, high, axis + 1, cell - high[axis] * width, -amount)
}

// Only a box's first slab and the one after its last are marked.
proof fn mark_by_slab(
  shape: [Int],
  low: [Int],
  high: [Int],
  axis: Int,
  slab: Int,
  cell: Int,
  amount: Int,
) {
  spec width = volume(shape, axis + 1)

  require is_solid(shape, low, high), 0 <= axis < shape.size, 0 <= slab < shape[axis]
  require 0 <= cell < width

  claim mark(shape, low, high, axis, slab * width + cell, amount)
    == if slab == low[axis] {
      mark(shape, low, high, axis + 1, cell, amount)
    } else if slab == high[axis] {
      mark(shape, low, high, axis + 1, cell, -amount)
    } else {
      0
    }

  marks_stay_in_block(shape, low, high, axis + 1, (slab - low[axis]) * width + cell, amount)
  marks_stay_in_block(shape, low, high, axis + 1, (slab - high[axis]) * width + cell, -amount)
}

// Nothing uses this at present. It's kept for proving the tuned `Table.add`.
internal proof fn marks_spread(
  marked: [Int],
  unmarked: [Int],
  shape: [Int],
  low: [Int],
  high: [Int],
  axis: Int,
  start: Int,
  cell: Int,
  amount: Int,
) {
  require is_solid(shape, low, high), 0 <= axis <= shape.size, 0 <= cell < volume(shape, axis)
  require every at in start..start + volume(shape, axis) {
    item(marked, at) == item(unmarked, at) + mark(shape, low, high, axis, at - start, amount)
  }

  decreases (shape.size - axis, cell)
  claim running(marked, shape, axis, start, cell) - running(unmarked, shape, axis, start, cell)
    == if covers(shape, low, high, axis, cell) { amount } else { 0 }

  if axis == shape.size { return }
  cell_is_in_a_slab(shape, axis, cell)
  width = volume(shape, axis + 1)
  (slab, inner) = (cell / width, cell % width)
  first = start + slab * width
  running_by_slab(marked, shape, axis, start, slab, cell)
  running_by_slab(unmarked, shape, axis, start, slab, cell)
  if slab > 0 {
    marks_spread(marked, unmarked, shape, low, high, axis, start, cell - width, amount)
  }

  if slab == low[axis] or slab == high[axis] {
    signed = if slab == low[axis] { amount } else { -amount }
    prove every at in first..first + width {
      item(marked, at) == item(unmarked, at) + mark(shape, low, high, axis + 1, at - first, signed)
    } by {
      mark_by_slab(shape, low, high, axis, slab, at - first, amount)
    }

    marks_spread(marked, unmarked, shape, low, high, axis + 1, first, inner, signed)
  } else {
    prove every at in first..first + width { item(marked, at) == item(unmarked, at) } by {
      mark_by_slab(shape, low, high, axis, slab, at - first, amount)
    }

    running_is_local(marked, first, unmarked, first, shape, axis + 1, inner)
  }
}

// The sum of two tables is the table of their grids' sum.
// Nothing uses this at present. It's kept for proving the tuned `Table.add`.
internal proof fn tables_add(cells: [Int], first: [Int], second: [Int], shape: [Int]) {
  require has_cells(shape), cells.size == volume(shape, 0)
  require is_sum(cells, 0, first, 0, second, 0, cells.size)
  claim every cell in 0..cells.size {
    running(cells, shape, 0, 0, cell)
      == running(first, shape, 0, 0, cell) + running(second, shape, 0, 0, cell)
  } by {
    running_is_linear(cells, 0, first, 0, second, 0, shape, 0, cell)
  }
}

// Nothing uses this at present. It's kept for proving that `Table.zeros` gives running totals.
internal proof fn zeros_are_their_own_table(zeros: [Int], shape: [Int]) {
  require zeros.size == volume(shape, 0), zeros.size == 0 or has_cells(shape)
  require every amount in zeros { amount == 0 }
  claim is_table(zeros, zeros, shape, 0, 0)

  prove every cell in 0..zeros.size { running(zeros, shape, 0, 0, cell) == 0 } by {
    running_of_zeros(zeros, shape, 0, cell)
  }
}
