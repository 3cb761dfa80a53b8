// Checks the shapes and the boxes that callers give.

part of summedarea

// - `:negative_size` has the axis.
// - `:wrong_cell_count` has the number of cells that the shape calls for.
pub type ShapeError = negative_size(Int) | too_many_cells | wrong_cell_count(Int)

ShapeError is Shown {
  fn text(self) -> LogLine {
    match self {
      :negative_size(axis) => "the size of axis {axis} is negative"
      :too_many_cells => "the grid has more cells than a list can hold"
      :wrong_cell_count(expected) => "the number of cells has to be {expected} for this shape"
    }
  }
}

// `:reversed` and `:out_of_range` have the axis.
pub type BoxError = wrong_dimensions | reversed(Int) | out_of_range(Int)

BoxError is Shown {
  fn text(self) -> LogLine {
    match self {
      :wrong_dimensions => "each corner of the box needs one coordinate for each axis of the grid"
      :reversed(axis) => "the box ends before it starts on axis {axis}"
      :out_of_range(axis) => "the box reaches outside the grid on axis {axis}"
    }
  }
}

// `:wrong_cell_count` has the number of new cells that were needed.
pub type GrowError = no_such_axis | negative_count | too_large | wrong_cell_count(Int)

GrowError is Shown {
  fn text(self) -> LogLine {
    match self {
      :no_such_axis => "the grid has no such axis"
      :negative_count => "the count to grow by is negative"
      :too_large => "the new shape is too large"
      :wrong_cell_count(expected) => "the number of new cells has to be {expected}"
    }
  }
}

fn cell_count(shape: [Int]) -> Size fails ShapeError {
  claim succeeds == (is_shape(shape) and volume(shape, 0) <= max_cells)
  claim if fails reason {
    is_shape_fault(reason, shape) and reason is not :wrong_cell_count(_)
  }

  claim if succeeds {
    result == volume(shape, 0) and (result > 0) == has_cells(shape)
  }

  if shape.find_where(size => size < 0) is some(axis) { fail :negative_size(axis) }

  proof volume_is_zero(shape, 0)

  // One empty axis leaves no cells, however long the others are.
  if shape.has(0) { return 0 }

  var count: Size = 1
  for axis, size in reverse shape {
    invariant count == volume(shape, axis) and 1 <= count <= max_cells

    proof block_is_within_grid(shape, axis)
    if i128(size) * count > max_cells { fail :too_many_cells }
    count *= size
  }

  count
}

// The number of cells that a grid would have, if an axis were longer by `count`.
fn grown_count(shape: [Int], axis: Int, count: Int) -> Size fails GrowError {
  proved require is_shape(shape)
  claim succeeds == can_grow(shape, axis, count)
  claim if fails reason {
    is_grow_fault(reason, shape, axis, count) and reason is not :wrong_cell_count(_)
  }

  claim if succeeds {
    result - volume(shape, 0) == volume(resized(shape, axis, count), 0) >= 0
  }

  size = shape.get(axis) else fail :no_such_axis
  if count < 0 { fail :negative_count }

  longer = size.checked_add(count) else fail :too_large
  proof volumes_add(shape, axis, count)
  cell_count(with_size(shape, axis, longer)) catch _ { fail :too_large }
}

fn check_box(shape: [Int], low: [Int], high: [Int]) fails BoxError {
  claim succeeds == fits(shape, low, high)
  claim if fails reason { is_box_fault(reason, shape, low, high) }

  if low.size != shape.size or high.size != shape.size { fail :wrong_dimensions }
  for axis, size in shape {
    if low[axis] > high[axis] { fail :reversed(axis) }
    if low[axis] < 0 or high[axis] > size { fail :out_of_range(axis) }
  }
}
