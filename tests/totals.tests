import summedarea { BoxError, ShapeError, Table }
import ./drawing { SmallShape, pick_shape, random_box }
import ./model { Grid, expect_same_totals, random_grid }

test "cells are in row-major order, and a box leaves out its high corner" {
  table = Table<Int>.new([2, 3], [1, 2, 4, 8, 16, 32])
  expect table.shape == [2, 3]
  expect table.total([0, 0], [2, 3]) == 63
  expect table.total([0, 0], [1, 3]) == 7
  expect table.total([0, 1], [2, 2]) == 18
  expect table.total([1, 2], [2, 3]) == 32
  expect table.total([2, 0], [2, 3]) == 0
}

test "every box's total is the sum of its cells" (shape: SmallShape) {
  grid = random_grid(shape)
  expect_same_totals(grid.table(), grid)
}

test "totals are right on long axes and in many dimensions" (pick: u8) {
  shapes: List<List<Int>> = [[300], [17, 23], [2, 1, 1, 40, 1], [2, 3, 2, 2, 1, 2, 2, 3]]
  grid = random_grid(pick_shape(shapes, pick))
  table = grid.table()
  for _ in 0..20 {
    box = random_box(grid.shape)
    expect table.total(box.low, box.high) == grid.total(box.low, box.high)
  }
}

test "a grid with no axes has one cell" { expect Table<Int>.new([], [7]).total([], []) == 7 }

test "a grid with an empty axis has no cells, however long its other axes are" {
  long = Int.max_value()
  shape = each([0, long, long], [long, 0, long], [long, long, 0])
  expect Table<Int>.new(shape, []).total([0, 0, 0], shape) == 0
  expect Table<Int>.zeros(shape).total([0, 0, 0], shape) == 0
}

test "a table of zeros has no total anywhere" {
  expect_same_totals(Table<Int>.zeros([3, 2]), Grid<Int>.new([3, 2], () => 0))
}

test "a bad shape is refused" {
  expect Table<Int>.new([2, 2], [1, 2, 3]) fails :wrong_cell_count(4)
  expect Table<Int>.new([], []) fails :wrong_cell_count(1)
  expect Table<Int>.new([-1, -1], [5]) fails :negative_size(0)
  expect Table<Int>.zeros([0, -1]) fails :negative_size(1)
  expect Table<Int>.new([1 << 32, 1 << 32], []) fails :too_many_cells
  expect Table<Int>.zeros([Int.max_value(), 2]) fails :too_many_cells
}

test "a shape can have 2^48 cells, and no more" {
  expect Table<Int>.new([1 << 24, 1 << 24], []) fails :wrong_cell_count(281_474_976_710_656)
  expect Table<Int>.new([1 << 24, (1 << 24) + 1], []) fails :too_many_cells
}

test "a box that doesn't fit is refused, even if it's empty" {
  table = Table<Int>.zeros([2, 3])
  expect table.total([0], [1]) fails :wrong_dimensions
  expect table.total([0, 0], [1, 1, 1]) fails :wrong_dimensions
  expect table.total([0, 2], [1, 1]) fails :reversed(1)
  expect table.total([-1, 0], [1, 1]) fails :out_of_range(0)
  expect table.total([0, 0], [2, 4]) fails :out_of_range(1)
  expect table.total([0, 4], [0, 4]) fails :out_of_range(1)
  expect table.total([Int.min_value(), 0], [Int.max_value(), 1]) fails :out_of_range(0)
}

test "each reason for a refusal is put in the right words" {
  expect "{ShapeError.negative_size(1)}" == "the size of axis 1 is negative"
  expect "{ShapeError.too_many_cells}" == "the grid has more cells than a list can hold"
  expect "{ShapeError.wrong_cell_count(6)}" == "the number of cells has to be 6 for this shape"
  expect "{BoxError.reversed(1)}" == "the box ends before it starts on axis 1"
  expect "{BoxError.out_of_range(1)}" == "the box reaches outside the grid on axis 1"
  expect "{BoxError.wrong_dimensions}"
    == "each corner of the box needs one coordinate for each axis of the grid"
}

test "a box with several faults is refused for the first" {
  dimensions = each(2..=5)
  table = Table<Int>.zeros(List.filled(dimensions, 3))
  (low, high) = (List.filled(dimensions - 2, 0), List.filled(dimensions - 2, 3))
  expect table.total(low + [0, 2], high + [4, 1]) fails :out_of_range(at) and at == dimensions - 2
  expect table.total(low + [2, 0], high + [1, 4]) fails :reversed(at) and at == dimensions - 2
  expect table.total(low + [5, 0], high + [4, 3]) fails :reversed(at) and at == dimensions - 2
}

test "a box that starts inside the grid is still checked on every axis" {
  (axes, dimensions) = (each(1..=4), each(1..=4))
  table = Table<Int>.zeros(List.filled(axes, 3))
  (low, high) = (List.filled(dimensions, 1), List.filled(dimensions, 3))
  if dimensions != axes {
    expect table.total(low, high) fails :wrong_dimensions
    return
  }

  for axis in 0..axes {
    var bad = copy high
    bad[axis] = 4
    expect table.total(low, bad) fails :out_of_range(found) and found == axis
    bad[axis] = 0
    expect table.total(low, bad) fails :reversed(found) and found == axis
  }
}

test "a plane with an empty axis has no cells, however long the other is" {
  shape = each([0, Int.max_value()], [Int.max_value(), 0])
  expect Table<Int>.zeros(shape).total([0, 0], shape) == 0
  expect Table<Int>.zeros(shape).total([1, 1], [2, 2]) fails :out_of_range(_)
}
