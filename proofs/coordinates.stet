// Checks `covers` and `box_sum` against plain coordinates. The claims on `total` and `add` both
// rest on `covers`, so a slip in it could otherwise leave them true.

part of summedarea

// A box covers a point's cell exactly when it has that point's coordinate on every axis.
pub proof fn covers_by_coordinates(
  shape: [Int],
  low: [Int],
  high: [Int],
  point: [Int],
  first: Int,
) {
  require fits(shape, low, high), is_point(shape, point), 0 <= first <= shape.size
  decreases shape.size - first
  claim 0 <= position_of(shape, point, first) < volume(shape, first)
  claim covers(shape, low, high, first, position_of(shape, point, first))
    == every axis in first..shape.size { low[axis] <= point[axis] < high[axis] }

  if first == shape.size { return }
  covers_by_coordinates(shape, low, high, point, first + 1)
}

// A box of one cell has that cell's amount.
pub proof fn box_sum_of_one_cell(cells: [Int], shape: [Int], point: [Int], high: [Int]) {
  require is_point(shape, point), cells.size == volume(shape, 0)
  require high == point.map(coordinate => coordinate + 1)
  claim cells.get(position_of(shape, point, 0)) == box_sum(cells, shape, point, high)

  at = position_of(shape, point, 0)
  point_is_in_block(shape, point, 0)
  prove every cell in 0..cells.size { covers(shape, point, high, 0, cell) == (cell == at) } by {
    single_cell_is_covered(shape, point, high, 0, cell)
  }

  prove every count in 0..=cells.size {
    range_list(0, count)
        .sum(cell => if covers(shape, point, high, 0, cell) { cells[cell] } else { 0 })
      == if at < count { cells[at] } else { 0 }
  }
}

// The box of the whole grid leaves out no cell, and counts none twice.
pub proof fn box_sum_of_whole_grid(cells: [Int], shape: [Int], origin: [Int]) {
  require is_shape(shape), cells.size == volume(shape, 0), origin == shape.map(_ => 0)
  claim box_sum(cells, shape, origin, shape) == cells.sum()

  volume_is_zero(shape, 0)
  prove every cell in 0..cells.size { covers(shape, origin, shape, 0, cell) } by {
    whole_grid_is_covered(shape, origin, 0, cell)
  }
}

proof fn whole_grid_is_covered(shape: [Int], origin: [Int], axis: Int, cell: Int) {
  require has_cells(shape), origin == shape.map(_ => 0)
  require 0 <= axis <= shape.size, 0 <= cell < volume(shape, axis)
  decreases shape.size - axis
  claim covers(shape, origin, shape, axis, cell)

  if axis == shape.size { return }
  whole_grid_is_covered(shape, origin, axis + 1, cell % volume(shape, axis + 1))
}
