// Says what a face adds to a block's running totals.

part of summedarea

// A face with its value's amount, so that a proof can negate it and compare it.
spec data Patch { first: Int, last: Int, amount: Int }

spec fn patch_of<T: Summable>(face: Face<T>) -> Patch {
  Patch { first: face.first, last: face.last, amount: face.value.amount() }
}

spec fn patches_of<T: Summable>(faces: [Face<T>]) -> [Patch] { faces.map(face => patch_of(face)) }

spec fn unpacked(point: Int, axis: Axis) -> Int {
  opaque

  (point >> axis.shift) & axis.mask
}

spec fn Patch.low(self, axis: Axis) -> Int { unpacked(@first, axis) }
spec fn Patch.high(self, axis: Axis) -> Int { unpacked(@last, axis) + 1 }

// Whether a patch has cells, and lies within a block.
spec fn Patch.is_within(self, axes: [Axis]) -> Bool {
  every axis in axes { 0 <= @low(axis) < @high(axis) <= axis.size }
}

spec fn are_within(patches: [Patch], axes: [Axis]) -> Bool {
  every patch in patches { patch.is_within(axes) }
}

// What a patch adds to the running total at one cell of a block.
spec fn gain(axes: [Axis], patch: Patch, cell: Int) -> Int {
  decreases (axes.size, cell)

  if axes.is_empty() { return patch.amount }
  width = axes[0].width
  if width <= 0 or cell < 0 { return 0 }

  is_crossed = patch.low(axes[0]) <= cell / width < patch.high(axes[0])
  in_slab = if is_crossed { gain(axes[1..], patch, cell % width) } else { 0 }
  if cell >= width { in_slab + gain(axes, patch, cell - width) } else { in_slab }
}

spec fn total_gain(axes: [Axis], patches: [Patch], cell: Int) -> Int {
  patches.sum(patch => gain(axes, patch, cell))
}

// Whether a block's running totals have each gained what the patches add.
spec fn has_gained(after: [Int], before: [Int], axes: [Axis], patches: [Patch]) -> Bool {
  after.size == before.size and every cell in 0..after.size {
    after[cell] == before[cell] + total_gain(axes, patches, cell)
  }
}

// Whether a patch has a box's ends, from `axis` on. `axes` leaves out the axes of size 1.
spec fn Patch.is_box(self, axes: [Axis], shape: [Int], low: [Int], high: [Int], axis: Int) -> Bool {
  require low.size == shape.size, high.size == shape.size
  decreases shape.size - axis

  if not (0 <= axis < shape.size) { return axes.is_empty() }
  if shape[axis] == 1 { return @is_box(axes, shape, low, high, axis + 1) }

  axes.size > 0
    and axes[0].width == volume(shape, axis + 1)
    and @low(axes[0]) == low[axis]
    and @high(axes[0]) == high[axis]
    and @is_box(axes[1..], shape, low, high, axis + 1)
}

// Adding a patch's amount to each cell of its box adds its `gain` to each running total.
proof fn box_gives_gain(
  after: [Int],
  before: [Int],
  patch: Patch,
  axes: [Axis],
  shape: [Int],
  low: [Int],
  high: [Int],
  axis: Int,
  start: Int,
  cell: Int,
) {
  require is_solid(shape, low, high), 0 <= axis <= shape.size, 0 <= cell < volume(shape, axis)
  require patch.is_box(axes, shape, low, high, axis)
  require every at in start..start + volume(shape, axis) {
    item(after, at) - item(before, at)
      == if covers(shape, low, high, axis, at - start) { patch.amount } else { 0 }
  }

  decreases (shape.size - axis, cell)
  claim running(after, shape, axis, start, cell) - running(before, shape, axis, start, cell)
    == gain(axes, patch, cell)

  if axis == shape.size { return }
  cell_is_in_a_slab(shape, axis, cell)
  width = volume(shape, axis + 1)
  (slab, inner) = (cell / width, cell % width)
  first = start + slab * width
  running_by_slab(after, shape, axis, start, slab, cell)
  running_by_slab(before, shape, axis, start, slab, cell)
  if slab > 0 {
    box_gives_gain(after, before, patch, axes, shape, low, high, axis, start, cell - width)
  }

  is_crossed = low[axis] <= slab < high[axis]

  if is_crossed {
    rest = if shape[axis] == 1 { axes } else { axes[1..] }
    box_gives_gain(after, before, patch, rest, shape, low, high, axis + 1, first, inner)
  } else {
    running_is_local(after, first, before, first, shape, axis + 1, inner)
  }
}
