// Measures shapes and boxes, and finds their cells in a row-major list.
//
// Fixing a cell's coordinates on the axes before some axis leaves a "block": a grid of the
// remaining axes, whose cells lie side by side in the list. At axis 0 the only block is the whole
// grid, and past the last axis each block is one cell. Block b splits into `shape[axis]` "slabs",
// which are the blocks from `b * shape[axis]` on at the next axis.

part of summedarea

// The most items that a List can hold.
const max_cells = 1 << 48

// An axis is "long" if it has two cells or more, so `max_cells` allows no more than this many.
const max_long_axes = 48

fn with_size(shape: [Int], axis: Int, size: Int) -> List<Int> {
  require 0 <= axis < shape.size
  claim result == resized(shape, axis, size)

  var changed = copy shape
  changed[axis] = size
  changed
}

// The number of cells in each slab along an axis, in a grid that has some.
fn slab_size(shape: [Int], axis: Int) -> Size {
  proved require has_cells(shape), 0 <= axis < shape.size, volume(shape, 0) <= max_cells
  claim result == volume(shape, axis + 1)

  var count = 1
  for later in reverse axis + 1..shape.size {
    proof block_is_within_grid(shape, later)
    count *= shape[later]
  }

  count
}

// Where a cell is in the list.
inline fn position(shape: [Int], point: [Int]) -> Int {
  proved require is_point(shape, point), volume(shape, 0) <= max_cells
  claim result == position_of(shape, point, 0) and 0 <= result < volume(shape, 0)

  proof point_is_in_block(shape, point, 0)
  var at = 0
  for axis, size in shape {
    invariant at * volume(shape, axis) + position_of(shape, point, axis)
      == position_of(shape, point, 0)

    at = at * size + point[axis]
  }

  at
}

fn is_empty_box(low: [Int], high: [Int]) -> Bool {
  require low.size == high.size

  any axis in 0..low.size { low[axis] == high[axis] }
}

fn box_shape(low: [Int], high: [Int]) -> List<Int> {
  require low.size == high.size
  proved require every axis in 0..low.size { 0 <= low[axis] <= high[axis] }
  claim result == sizes_between(low, high)

  List.filled_by(low.size, axis => high[axis] - low[axis])
}

inline fn is_one_cell(low: [Int], high: [Int]) -> Bool {
  require low.size == high.size

  every axis in 0..low.size { high[axis] - low[axis] == 1 }
}

// The number of cells in a box, which has to fit a grid of this shape that has some.
inline fn box_volume(low: [Int], high: [Int], shape: ProofOnly<List<Int>>) -> Int {
  require low.size == high.size
  proved require fits(shape, low, high), has_cells(shape), volume(shape, 0) <= max_cells
  claim (result > 0) == every axis in 0..low.size { low[axis] < high[axis] }

  var count = 1
  for axis in 0..low.size {
    invariant count >= 0
      and (count > 0) == every earlier in 0..axis { low[earlier] < high[earlier] }

    invariant count * volume(shape, axis) <= max_cells

    proof volume_is_positive(shape, axis + 1)
    prove count * (high[axis] - low[axis]) <= count * shape[axis]
    count *= high[axis] - low[axis]
  }

  count
}

// The `count` slabs from `first` on that a box crosses along one axis. Each has `width` cells, and
// `kept` of those are in the box.
data Span { first: Size, count: Size, width: Size, kept: Size }

// Lists the spans of a box that has cells, leaving out the grid's axes of size 1, and counts those
// cells.
fn spans_of(shape: [Int], low: [Int], sizes: [Int]) -> (List<Span>, Size) {
  proved require is_placed(shape, low, sizes), volume(shape, 0) <= max_cells
  claim are_spans(result.0, shape, low, sizes, 0) and are_nested(result.0)
  claim result.1 == volume(sizes, 0) == box_size(result.0)
  claim 1 <= result.1 <= reach(result.0) <= volume(shape, 0)

  var spans = List<Span>(), width = 1, kept = 1
  for axis, size in reverse shape {
    invariant width == volume(shape, axis) and kept == volume(sizes, axis)
    invariant 1 <= kept <= width <= max_cells and are_spans(spans, shape, low, sizes, axis)
    invariant spans.size <= shape.size - axis

    proof box_is_within_block(shape, low, sizes, axis)
    proof block_is_within_grid(shape, axis)
    spec inner = spans
    if size > 1 {
      spans.insert(0, Span { first: low[axis], count: sizes[axis], width, kept })
      prove spans[1..] == inner
    }

    width *= size
    kept *= sizes[axis]
  }

  proof spans_are_nested(spans, shape, low, sizes, 0)
  (spans, kept)
}
