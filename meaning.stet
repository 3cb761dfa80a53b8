// The terms that the package's claims are written in.

part of summedarea

// The number of cells in a grid of the axes from `axis` on.
pub spec fn volume(shape: [Int], axis: Int) -> Int {
  decreases shape.size - axis

  if 0 <= axis < shape.size { shape[axis] * volume(shape, axis + 1) } else { 1 }
}

pub spec fn is_shape(shape: [Int]) -> Bool {
  every size in shape { size >= 0 }
}

pub spec fn fits(shape: [Int], low: [Int], high: [Int]) -> Bool {
  low.size == shape.size
    and high.size == shape.size
    and every axis in 0..shape.size { 0 <= low[axis] <= high[axis] <= shape[axis] }
}

pub spec fn all_fit<T: Summable>(shape: [Int], batch: [Addition<T>]) -> Bool {
  every entry in batch { fits(shape, entry.low, entry.high) }
}

// Whether this says why a shape is refused, and names the first axis that's at fault.
pub spec fn is_shape_fault(reason: ShapeError, shape: [Int]) -> Bool {
  match reason {
    :negative_size(axis) => 0 <= axis < shape.size and shape[axis] < 0 and is_shape(shape[..axis])
    :too_many_cells => is_shape(shape) and volume(shape, 0) > 1 << 48
    :wrong_cell_count(expected) => is_shape(shape) and expected == volume(shape, 0)
  }
}

// Whether this says why a box is refused, and names the first axis that's at fault.
pub spec fn is_box_fault(reason: BoxError, shape: [Int], low: [Int], high: [Int]) -> Bool {
  if low.size != shape.size or high.size != shape.size { return reason is :wrong_dimensions }

  match reason {
    :wrong_dimensions => false
    :reversed(axis) => is_first_misfit(axis, shape, low, high) and low[axis] > high[axis]
    :out_of_range(axis) => is_first_misfit(axis, shape, low, high) and low[axis] <= high[axis]
  }
}

pub spec fn is_first_misfit(axis: Int, shape: [Int], low: [Int], high: [Int]) -> Bool {
  require low.size == shape.size, high.size == shape.size

  0 <= axis < shape.size
    and not (0 <= low[axis] <= high[axis] <= shape[axis])
    and every earlier in 0..axis { 0 <= low[earlier] <= high[earlier] <= shape[earlier] }
}

pub spec fn amounts_of<T: Summable>(values: [T]) -> [Int] {
  claim result.size == values.size
  claim every at in 0..values.size { result[at] == values[at].amount() }

  values.map(value => value.amount())
}

// Whether these are the coordinates of one of a grid's cells.
pub spec fn is_point(shape: [Int], point: [Int]) -> Bool {
  point.size == shape.size and every axis in 0..shape.size { 0 <= point[axis] < shape[axis] }
}

// A point's row-major position, in a grid of the axes from `axis` on.
pub spec fn position_of(shape: [Int], point: [Int], axis: Int) -> Int {
  decreases shape.size - axis

  if not (0 <= axis < shape.size) or point.size != shape.size { return 0 }
  point[axis] * volume(shape, axis + 1) + position_of(shape, point, axis + 1)
}

// Whether a box has the cell at this row-major position, in a grid of the axes from `axis` on.
pub spec fn covers(shape: [Int], low: [Int], high: [Int], axis: Int, cell: Int) -> Bool {
  decreases shape.size - axis

  if not (0 <= axis < shape.size) { return true }
  width = volume(shape, axis + 1)
  if width <= 0 or low.size != shape.size or high.size != shape.size { return false }
  low[axis] <= cell / width < high[axis] and covers(shape, low, high, axis + 1, cell % width)
}

// Adds up a box's cells one by one.
pub spec fn box_sum(cells: [Int], shape: [Int], low: [Int], high: [Int]) -> Int {
  range_list(0, cells.size)
    .sum(cell => if covers(shape, low, high, 0, cell) { cells[cell] } else { 0 })
}

// What a batch adds to one cell.
pub spec fn added_to<T: Summable>(cell: Int, shape: [Int], batch: [Addition<T>]) -> Int {
  batch.sum(entry => if covers(shape, entry.low, entry.high, 0, cell) {
    entry.value.amount()
  } else {
    0
  })
}

pub spec fn corrections_fit<T: Summable>(shape: [Int], batch: [Correction<T>]) -> Bool {
  every entry in batch { fits(shape, entry.low, entry.high) }
}

pub spec fn share_a_cell<T: Summable>(
  shape: [Int],
  one: Correction<T>,
  other: Correction<T>,
) -> Bool {
  any cell in 0..volume(shape, 0) {
    covers(shape, one.low, one.high, 0, cell) and covers(shape, other.low, other.high, 0, cell)
  }
}

pub spec fn are_disjoint<T: Summable>(shape: [Int], batch: [Correction<T>]) -> Bool {
  every entry in 0..batch.size {
    every earlier in 0..entry { not share_a_cell(shape, batch[earlier], batch[entry]) }
  }
}

// Whether this names the first entry that shares a cell with an earlier one, and the first of
// those.
pub spec fn is_first_overlap<T: Summable>(
  overlap: OverlapError,
  shape: [Int],
  batch: [Correction<T>],
) -> Bool {
  OverlapError { entry, earlier } = overlap
  0 <= earlier < entry < batch.size
    and share_a_cell(shape, batch[earlier], batch[entry])
    and are_disjoint(shape, batch[..entry])
    and every other in 0..earlier { not share_a_cell(shape, batch[other], batch[entry]) }
}

// Whether the cells of each box have its value, and every other cell is as it was.
pub spec fn is_corrected<T: Summable>(
  after: [Int],
  before: [Int],
  shape: [Int],
  batch: [Correction<T>],
) -> Bool {
  after.size == before.size and every cell in 0..after.size {
    (every entry in batch {
      if covers(shape, entry.low, entry.high, 0, cell) { after[cell] == entry.value.amount() }
    })
      and (after[cell] == before[cell]
        or any entry in batch { covers(shape, entry.low, entry.high, 0, cell) })
  }
}

// A box's size along each axis.
pub spec fn sizes_between(low: [Int], high: [Int]) -> [Int] {
  claim result.size == min(low.size, high.size)
  claim every axis in 0..result.size { result[axis] == high[axis] - low[axis] }

  range_list(0, min(low.size, high.size)).map(axis => high[axis] - low[axis])
}

// Turns a row-major position in a box into one in the grid, for the axes from `axis` on.
pub spec fn place_in_grid(shape: [Int], low: [Int], sizes: [Int], axis: Int, cell: Int) -> Int {
  decreases low.size - axis

  kept = volume(sizes, axis + 1)
  if not (0 <= axis < low.size) or kept <= 0 { return 0 }
  (low[axis] + cell / kept) * volume(shape, axis + 1)
    + place_in_grid(shape, low, sizes, axis + 1, cell % kept)
}

// A box's cells, in row-major order.
pub spec fn box_cells(cells: [Int], shape: [Int], low: [Int], high: [Int]) -> [Int] {
  sizes = sizes_between(low, high)
  range_list(0, volume(sizes, 0))
    .map(cell => cells.get(place_in_grid(shape, low, sizes, 0, cell)) else 0)
}

// A shape with another size for one axis.
pub spec fn resized(shape: [Int], axis: Int, size: Int) -> [Int] {
  claim result.size == shape.size
  claim every at in 0..shape.size {
    result[at] == if at == axis { size } else { shape[at] }
  }

  range_list(0, shape.size).map(at => if at == axis { size } else { shape[at] })
}

pub spec fn grown_shape(shape: [Int], axis: Int, count: Int) -> [Int] {
  resized(shape, axis, (shape.get(axis) else 0) + count)
}

// One of the cells that come of taking `kept` from `cells` and `added` from `more`, in turn. Any
// that `more` lacks are zero.
pub spec fn joined(cells: [Int], more: [Int], kept: Int, added: Int, cell: Int) -> Int {
  if kept + added <= 0 { return 0 }
  (turn, inner) = (cell / (kept + added), cell % (kept + added))
  if inner < kept {
    cells.get(turn * kept + inner) else 0
  } else {
    more.get(turn * added + inner - kept) else 0
  }
}

// A grid's cells once an axis has grown by `count`, with `more` as the new ones.
pub spec fn grown_cells(cells: [Int], shape: [Int], axis: Int, count: Int, more: [Int]) -> [Int] {
  range_list(0, volume(grown_shape(shape, axis, count), 0))
    .map(cell => joined(cells, more, volume(shape, axis), count * volume(shape, axis + 1), cell))
}

pub spec fn can_grow(shape: [Int], axis: Int, count: Int) -> Bool {
  0 <= axis < shape.size
    and count >= 0
    and shape[axis] + count <= Int.max_value()
    and volume(grown_shape(shape, axis, count), 0) <= 1 << 48
}

// Whether this is the first reason that a grid can't grow.
pub spec fn is_grow_fault(reason: GrowError, shape: [Int], axis: Int, count: Int) -> Bool {
  has_axis = 0 <= axis < shape.size
  match reason {
    :no_such_axis => not has_axis
    :negative_count => has_axis and count < 0
    :too_large => has_axis and count >= 0 and not can_grow(shape, axis, count)
    :wrong_cell_count(expected) =>
      can_grow(shape, axis, count) and expected == volume(resized(shape, axis, count), 0)
  }
}

// The amount in each of a grid's cells, in row-major order.
pub spec data Cells { amounts: List<Int> }
