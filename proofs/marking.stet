// Shows that marks at a box's corners spread to exactly its cells.

part of summedarea

// What marking a box's corners adds to one cell of a block.
spec fn mark(shape: [Int], low: [Int], high: [Int], axis: Int, cell: Int, amount: Int) -> Int {
  require low.size == shape.size, high.size == shape.size
  decreases shape.size - axis

  if not (0 <= axis < shape.size) {
    return if cell == 0 { amount } else { 0 }
  }

  width = volume(shape, axis + 1)
  opening = mark(shape, low, high, axis + 1, cell - low[axis] * width, amount)
  closing = mark(shape, low, high, axis + 1, cell - high[axis] * width, -amount)
  if high[axis] < shape[axis] { opening + closing } else { opening }
}

proof fn marks_stay_in_block(
  shape: [Int],
  low: [Int],
  high: [Int],
  axis: Int,
  cell: Int,
  amount: Int,
) {
  require is_solid(shape, low, high), 0 <= axis <= shape.size
  decreases shape.size - axis
  claim 0 <= cell < volume(shape, axis) or mark(shape, low, high, axis, cell, amount) == 0

  if axis == shape.size { return }
  width = volume(shape, axis + 1)
  marks_stay_in_block(shape, low, high, axis + 1, cell - low[axis] * width, amount)
  marks_stay_in_block(shape, low, high, axis + 1, cell - high[axis] * width, -amount)
}

// Only a box's first slab and the one after its last are marked.
proof fn mark_by_slab(
  shape: [Int],
  low: [Int],
  high: [Int],
  axis: Int,
  slab: Int,
  cell: Int,
  amount: Int,
) {
  spec width = volume(shape, axis + 1)

  require is_solid(shape, low, high), 0 <= axis < shape.size, 0 <= slab < shape[axis]
  require 0 <= cell < width

  claim mark(shape, low, high, axis, slab * width + cell, amount)
    == if slab == low[axis] {
      mark(shape, low, high, axis + 1, cell, amount)
    } else if slab == high[axis] {
      mark(shape, low, high, axis + 1, cell, -amount)
    } else {
      0
    }

  marks_stay_in_block(shape, low, high, axis + 1, (slab - low[axis]) * width + cell, amount)
  marks_stay_in_block(shape, low, high, axis + 1, (slab - high[axis]) * width + cell, -amount)
}

proof fn marks_spread(
  marked: [Int],
  unmarked: [Int],
  shape: [Int],
  low: [Int],
  high: [Int],
  axis: Int,
  start: Int,
  cell: Int,
  amount: Int,
) {
  require is_solid(shape, low, high), 0 <= axis <= shape.size, 0 <= cell < volume(shape, axis)
  require every at in start..start + volume(shape, axis) {
    item(marked, at) == item(unmarked, at) + mark(shape, low, high, axis, at - start, amount)
  }

  decreases (shape.size - axis, cell)
  claim running(marked, shape, axis, start, cell) - running(unmarked, shape, axis, start, cell)
    == if covers(shape, low, high, axis, cell) { amount } else { 0 }

  if axis == shape.size { return }
  cell_is_in_a_slab(shape, axis, cell)
  width = volume(shape, axis + 1)
  (slab, inner) = (cell / width, cell % width)
  first = start + slab * width
  running_by_slab(marked, shape, axis, start, slab, cell)
  running_by_slab(unmarked, shape, axis, start, slab, cell)
  if slab > 0 {
    marks_spread(marked, unmarked, shape, low, high, axis, start, cell - width, amount)
  }

  if slab == low[axis] or slab == high[axis] {
    signed = if slab == low[axis] { amount } else { -amount }
    prove every at in first..first + width {
      item(marked, at) == item(unmarked, at) + mark(shape, low, high, axis + 1, at - first, signed)
    } by {
      mark_by_slab(shape, low, high, axis, slab, at - first, amount)
    }

    marks_spread(marked, unmarked, shape, low, high, axis + 1, first, inner, signed)
  } else {
    prove every at in first..first + width { item(marked, at) == item(unmarked, at) } by {
      mark_by_slab(shape, low, high, axis, slab, at - first, amount)
    }

    running_is_local(marked, first, unmarked, first, shape, axis + 1, inner)
  }
}

// What marking the corners that these steps lead to adds, `offset` cells after the first corner.
spec fn stepped(steps: [Int], offset: Int, amount: Int) -> Int {
  decreases steps.size

  if steps.is_empty() {
    return if offset == 0 { amount } else { 0 }
  }

  stepped(steps[1..], offset, amount) + stepped(steps[1..], offset - steps[0], -amount)
}

// Whether the corners that these steps lead to from `at` have been marked.
spec fn is_marked(after: [Int], before: [Int], steps: [Int], at: Int, amount: Int) -> Bool {
  after.size == before.size and every cell in 0..after.size {
    after[cell] == before[cell] + stepped(steps, cell - at, amount)
  }
}

// The steps between a patch's corners, leaving out those that lead past the block's edge.
spec fn Patch.steps(self, axes: [Axis]) -> [Int] {
  decreases axes.size

  axis = axes.first() else return []
  if @high(axis) >= axis.size { return @steps(axes[1..]) }
  [(@high(axis) - @low(axis)) * axis.width] + @steps(axes[1..])
}

spec fn Patch.first_corner(self, axes: [Axis]) -> Int {
  decreases axes.size

  axis = axes.first() else return 0
  @low(axis) * axis.width + @first_corner(axes[1..])
}

spec fn Patch.lows(self, axes: [Axis]) -> [Int] { axes.map(axis => @low(axis)) }
spec fn Patch.highs(self, axes: [Axis]) -> [Int] { axes.map(axis => @high(axis)) }

proof fn corners_are_in_block(patch: Patch, axes: [Axis], at: Int) {
  spec first = patch.first_corner(axes[at..])

  require is_layout(axes), patch.is_within(axes), 0 <= at <= axes.size
  decreases axes.size - at

  claim 0 <= first <= first + patch.steps(axes[at..]).sum() < block_size(axes[at..])

  if at < axes.size { corners_are_in_block(patch, axes, at + 1) }
}

proof fn patch_is_its_own_box(patch: Patch, axes: [Axis], at: Int) {
  require is_layout(axes), 0 <= at <= axes.size
  decreases axes.size - at
  claim patch.is_box(axes[at..], sizes_of(axes), patch.lows(axes), patch.highs(axes), at)

  if at == axes.size { return }
  patch_is_its_own_box(patch, axes, at + 1)
}

proof fn steps_reach_corners(patch: Patch, axes: [Axis], at: Int, cell: Int, amount: Int) {
  require is_layout(axes), 0 <= at <= axes.size
  decreases axes.size - at
  claim stepped(patch.steps(axes[at..]), cell - patch.first_corner(axes[at..]), amount)
    == mark(sizes_of(axes), patch.lows(axes), patch.highs(axes), at, cell, amount)

  if at == axes.size { return }
  axis = axes[at]
  layout_has_volume(axes, at + 1)
  steps_reach_corners(patch, axes, at + 1, cell - patch.low(axis) * axis.width, amount)
  steps_reach_corners(patch, axes, at + 1, cell - patch.high(axis) * axis.width, -amount)
}

spec fn table_of(cells: [Int], shape: [Int]) -> [Int] {
  claim result.size == cells.size
  claim every cell in 0..cells.size { result[cell] == running(cells, shape, 0, 0, cell) }

  range_list(0, cells.size).map(cell => running(cells, shape, 0, 0, cell))
}

// Whether accumulating these marks twice would give what the patches add to each running total.
spec fn are_marks_of(marks: [Int], axes: [Axis], patches: [Patch]) -> Bool {
  every cell in 0..marks.size {
    running(table_of(marks, sizes_of(axes)), sizes_of(axes), 0, 0, cell)
      == total_gain(axes, patches, cell)
  }
}

proof fn zeros_mark_nothing(zeros: [Int], axes: [Axis]) {
  require is_layout(axes), zeros.size == block_size(axes), every amount in zeros { amount == 0 }
  claim are_marks_of(zeros, axes, [])

  layout_has_volume(axes, 0)
  zeros_are_their_own_table(zeros, sizes_of(axes))
  prove table_of(zeros, sizes_of(axes)) == zeros
}

proof fn one_more_is_marked(
  after: [Int],
  before: [Int],
  axes: [Axis],
  patches: [Patch],
  patch: Patch,
) {
  require is_layout(axes), patch.is_within(axes), before.size == block_size(axes)
  require are_marks_of(before, axes, patches)
  require is_marked(after, before, patch.steps(axes), patch.first_corner(axes), patch.amount)
  claim are_marks_of(after, axes, patches + [patch])

  (shape, low, high) = (sizes_of(axes), patch.lows(axes), patch.highs(axes))
  layout_has_volume(axes, 0)
  prove every cell in 0..after.size {
    after[cell] == before[cell] + mark(shape, low, high, 0, cell, patch.amount)
  } by {
    steps_reach_corners(patch, axes, 0, cell, patch.amount)
  }

  (more, less) = (table_of(after, shape), table_of(before, shape))
  prove every cell in 0..after.size {
    more[cell] - less[cell] == if covers(shape, low, high, 0, cell) { patch.amount } else { 0 }
  } by {
    marks_spread(after, before, shape, low, high, 0, 0, cell, patch.amount)
  }

  patch_is_its_own_box(patch, axes, 0)
  prove every cell in 0..after.size {
    running(more, shape, 0, 0, cell) - running(less, shape, 0, 0, cell) == gain(axes, patch, cell)
  } by {
    box_gives_gain(more, less, patch, axes, shape, low, high, 0, 0, cell)
  }
}
