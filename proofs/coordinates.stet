// Checks `covers`, `box_sum`, `box_cells` and `grown_cells` against plain coordinates. The calls'
// claims rest on those, so a slip in one could otherwise leave them true.

part of summedarea

// A box covers a point's cell exactly when it has that point's coordinate on every axis.
pub proof fn covers_by_coordinates(
  shape: [Int],
  low: [Int],
  high: [Int],
  point: [Int],
  first: Int,
) {
  require fits(shape, low, high), is_point(shape, point), 0 <= first <= shape.size
  decreases shape.size - first
  claim 0 <= position_of(shape, point, first) < volume(shape, first)
  claim covers(shape, low, high, first, position_of(shape, point, first))
    == every axis in first..shape.size { low[axis] <= point[axis] < high[axis] }

  if first == shape.size { return }
  covers_by_coordinates(shape, low, high, point, first + 1)
}

// A box of one cell has that cell's amount.
pub proof fn box_sum_of_one_cell(cells: [Int], shape: [Int], point: [Int], high: [Int]) {
  require is_point(shape, point), cells.size == volume(shape, 0)
  require high == point.map(coordinate => coordinate + 1)
  claim cells.get(position_of(shape, point, 0)) == box_sum(cells, shape, point, high)

  at = position_of(shape, point, 0)
  point_is_in_block(shape, point, 0)
  prove every cell in 0..cells.size { covers(shape, point, high, 0, cell) == (cell == at) } by {
    single_cell_is_covered(shape, point, high, 0, cell)
  }

  prove every count in 0..=cells.size {
    range_list(0, count)
        .sum(cell => if covers(shape, point, high, 0, cell) { cells[cell] } else { 0 })
      == if at < count { cells[at] } else { 0 }
  }
}

// The box of the whole grid leaves out no cell, and counts none twice.
pub proof fn box_sum_of_whole_grid(cells: [Int], shape: [Int], origin: [Int]) {
  require is_shape(shape), cells.size == volume(shape, 0), origin == shape.map(_ => 0)
  claim box_sum(cells, shape, origin, shape) == cells.sum()

  volume_is_zero(shape, 0)
  prove every cell in 0..cells.size { covers(shape, origin, shape, 0, cell) } by {
    whole_grid_is_covered(shape, origin, 0, cell)
  }
}

proof fn whole_grid_is_covered(shape: [Int], origin: [Int], axis: Int, cell: Int) {
  require has_cells(shape), origin == shape.map(_ => 0)
  require 0 <= axis <= shape.size, 0 <= cell < volume(shape, axis)
  decreases shape.size - axis
  claim covers(shape, origin, shape, axis, cell)

  if axis == shape.size { return }
  whole_grid_is_covered(shape, origin, axis + 1, cell % volume(shape, axis + 1))
}

// A box's cell at `offset` is the grid's cell at `point`, which is that far from the low corner.
pub proof fn place_by_coordinates(
  shape: [Int],
  low: [Int],
  sizes: [Int],
  offset: [Int],
  point: [Int],
  axis: Int,
) {
  require is_point(sizes, offset), is_point(shape, point), low.size == shape.size == sizes.size
  require every at in 0..shape.size { point[at] == low[at] + offset[at] }
  require 0 <= axis <= shape.size
  decreases shape.size - axis
  claim 0 <= position_of(sizes, offset, axis) < volume(sizes, axis)
  claim 0 <= position_of(shape, point, axis) < volume(shape, axis)
  claim place_in_grid(shape, low, sizes, axis, position_of(sizes, offset, axis))
    == position_of(shape, point, axis)

  if axis == shape.size { return }
  place_by_coordinates(shape, low, sizes, offset, point, axis + 1)
}

// The box of the whole grid has its cells, in the same order.
pub proof fn box_cells_of_whole_grid(cells: [Int], shape: [Int], origin: [Int]) {
  require is_shape(shape), cells.size == volume(shape, 0), origin == shape.map(_ => 0)
  claim box_cells(cells, shape, origin, shape) == cells

  shape_has_cells(shape)
  prove every cell in 0..cells.size { place_in_grid(shape, origin, shape, 0, cell) == cell } by {
    whole_grid_is_in_place(shape, origin, 0, cell)
  }
}

proof fn whole_grid_is_in_place(shape: [Int], origin: [Int], axis: Int, cell: Int) {
  require has_cells(shape), origin == shape.map(_ => 0)
  require 0 <= axis <= shape.size, 0 <= cell < volume(shape, axis)
  decreases shape.size - axis
  claim place_in_grid(shape, origin, shape, axis, cell) == cell

  if axis == shape.size { return }
  whole_grid_is_in_place(shape, origin, axis + 1, cell % volume(shape, axis + 1))
}

// In a grown grid, an old cell has its old coordinates, and a new one is past the old size.
pub proof fn grown_by_coordinates(
  cells: [Int],
  shape: [Int],
  axis: Int,
  count: Int,
  more: [Int],
  point: [Int],
) {
  spec longer = grown_shape(shape, axis, count)
  spec slabs = resized(shape, axis, count)

  require is_shape(shape), 0 <= axis < shape.size, count >= 0, is_point(longer, point)
  require cells.size == volume(shape, 0), more.size == volume(slabs, 0)

  claim grown_cells(cells, shape, axis, count, more).get(position_of(longer, point, 0))
    == if point[axis] < shape[axis] {
      cells.get(position_of(shape, point, 0))
    } else {
      more.get(position_of(slabs, resized(point, axis, point[axis] - shape[axis]), 0))
    }

  (size, width) = (shape[axis], volume(shape, axis + 1))
  position_by_block(shape, point, axis, size + count, point[axis], 0)
  position_by_block(shape, point, axis, size + count, point[axis], axis + 1)
  position_by_block(shape, point, axis, size, point[axis], 0)
  position_by_block(shape, point, axis, count, point[axis] - size, 0)
  resized_has_volume(shape, axis, size + count, axis + 1)
  point_is_in_block(longer, point, 0)
  point_is_in_block(longer, point, axis + 1)

  (kept, added, block) = (size * width, count * width, block_of(shape, point, 0, axis))
  inner = point[axis] * width + position_of(shape, point, axis + 1)
  at = position_of(longer, point, 0)

  // The point is `inner` cells into its block, and that's among the old ones if its coordinate is.
  prove at == block * (kept + added) + inner and (inner < kept) == (point[axis] < size)
  cell_in_slab(kept + added, block, inner)

  // So `joined` takes it from the same block of the old cells, or of the new ones.
  prove grown_cells(cells, shape, axis, count, more).get(at) == joined(cells, more, kept, added, at)
  if inner < kept {
    point_is_in_block(shape, point, 0)
  } else {
    point_is_in_block(slabs, resized(point, axis, point[axis] - size), 0)
  }
}

// Which block at `axis` a point is in, within one at `first`.
spec fn block_of(shape: [Int], point: [Int], first: Int, axis: Int) -> Int {
  decreases axis - first

  if first >= axis { return 0 }
  item(point, first) * block_count(shape, first + 1, axis) + block_of(shape, point, first + 1, axis)
}

// Gives a point's position when one axis has another size, and it has another coordinate there.
proof fn position_by_block(
  shape: [Int],
  point: [Int],
  axis: Int,
  size: Int,
  coordinate: Int,
  first: Int,
) {
  spec width = volume(shape, axis + 1)
  spec block = block_of(shape, point, first, axis)

  require is_shape(shape), point.size == shape.size, every at in point { at >= 0 }
  require 0 <= axis < shape.size, 0 <= first <= shape.size
  decreases shape.size - first

  claim block >= 0
  claim position_of(resized(shape, axis, size), resized(point, axis, coordinate), first)
    == if first <= axis {
      block * (size * width) + coordinate * width + position_of(shape, point, axis + 1)
    } else {
      position_of(shape, point, first)
    }

  if first == shape.size { return }
  resized_has_volume(shape, axis, size, first + 1)
  position_by_block(shape, point, axis, size, coordinate, first + 1)
}
