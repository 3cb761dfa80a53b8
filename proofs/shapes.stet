// Lemmas about shapes, boxes and row-major positions.

part of summedarea

spec fn has_cells(shape: [Int]) -> Bool {
  every size in shape { size >= 1 }
}

proof fn volume_is_zero(shape: [Int], axis: Int) {
  require 0 <= axis <= shape.size
  decreases shape.size - axis
  claim if any later in axis..shape.size { shape[later] == 0 } { volume(shape, axis) == 0 }

  if axis < shape.size { volume_is_zero(shape, axis + 1) }
}

proof fn volume_is_positive(shape: [Int], axis: Int) {
  require has_cells(shape), 0 <= axis <= shape.size
  decreases shape.size - axis
  claim volume(shape, axis) >= 1

  if axis < shape.size { volume_is_positive(shape, axis + 1) }
}

proof fn shape_has_cells(shape: [Int]) {
  require is_shape(shape)
  claim volume(shape, 0) >= 0 and (volume(shape, 0) > 0) == has_cells(shape)

  if has_cells(shape) { volume_is_positive(shape, 0) } else { volume_is_zero(shape, 0) }
}

proof fn block_is_within_grid(shape: [Int], axis: Int) {
  require has_cells(shape), 0 <= axis <= shape.size
  decreases axis
  claim volume(shape, axis) <= volume(shape, 0)

  volume_is_positive(shape, axis)
  if axis > 0 { block_is_within_grid(shape, axis - 1) }
}

// Each axis of two cells or more at least doubles a grid.
proof fn long_axes_are_few(shape: [Int], axis: Int) {
  require has_cells(shape), 0 <= axis <= shape.size, volume(shape, axis) <= max_cells
  decreases shape.size - axis

  spec count = shape[axis..].count(size => size > 1)

  claim count <= max_long_axes and 1 << count <= volume(shape, axis)

  if axis < shape.size { long_axes_are_few(shape, axis + 1) }
}

proof fn cell_is_in_a_slab(shape: [Int], axis: Int, cell: Int) {
  spec width = volume(shape, axis + 1)

  require has_cells(shape), 0 <= axis < shape.size, 0 <= cell < volume(shape, axis)

  claim width >= 1 and 0 <= cell / width < shape[axis] and 0 <= cell % width < width
  claim (cell / width + 1) * width <= volume(shape, axis)
}

// A slab has just one cell at each position within it.
proof fn cell_in_slab(width: Int, slab: Int, inner: Int) {
  spec start = slab * width

  require slab >= 0, 0 <= inner < width

  claim (start + inner) / width == slab and (start + inner) % width == inner
  claim every cell in start..start + width { cell % width == cell - start }
}

proof fn point_is_in_block(shape: [Int], point: [Int], axis: Int) {
  require is_point(shape, point), 0 <= axis <= shape.size
  decreases shape.size - axis
  claim 0 <= position_of(shape, point, axis) < volume(shape, axis)

  if axis < shape.size { point_is_in_block(shape, point, axis + 1) }
}

// Whether a box fits and has a cell.
spec fn is_solid(shape: [Int], low: [Int], high: [Int]) -> Bool {
  fits(shape, low, high)
    and has_cells(shape)
    and every axis in 0..shape.size { low[axis] < high[axis] }
}

proof fn empty_box_covers_nothing(shape: [Int], low: [Int], high: [Int], axis: Int, cell: Int) {
  require fits(shape, low, high), 0 <= axis < shape.size
  require any later in axis..shape.size { low[later] == high[later] }
  decreases shape.size - axis
  claim not covers(shape, low, high, axis, cell)

  width = volume(shape, axis + 1)
  if low[axis] < high[axis] and width > 0 {
    empty_box_covers_nothing(shape, low, high, axis + 1, cell % width)
  }
}

spec fn is_single_cell(shape: [Int], low: [Int], high: [Int]) -> Bool {
  fits(shape, low, high) and every axis in 0..shape.size { high[axis] == low[axis] + 1 }
}

proof fn single_cell_is_covered(shape: [Int], low: [Int], high: [Int], axis: Int, cell: Int) {
  require is_single_cell(shape, low, high), 0 <= axis <= shape.size
  require 0 <= cell < volume(shape, axis)
  decreases shape.size - axis
  claim covers(shape, low, high, axis, cell) == (cell == position_of(shape, low, axis))

  if axis == shape.size { return }
  width = volume(shape, axis + 1)
  point_is_in_block(shape, low, axis + 1)
  single_cell_is_covered(shape, low, high, axis + 1, cell % width)
}
