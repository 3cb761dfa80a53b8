import summedarea { Table }
import ./drawing { SmallShape, pick_shape, random_box, shapes_for_each_path }
import ./model { boxes, random_grid }
import ./shorthand { one_to_six }

test "a box's cells are listed with the last axis varying fastest" {
  table = one_to_six()
  expect table.read([0, 1], [2, 3]) == [2, 3, 5, 6]
  expect table.read([1, 1], [1, 3]) == []
  expect Table<Int>.new([], [7]).read([], []) == [7]
}

test "reading refuses a box as a total does" {
  table = one_to_six()
  expect table.read([0, 0], [2, 4]) fails :out_of_range(1)
  expect table.read([0, 4], [0, 4]) fails :out_of_range(1)
  expect table.read([1, 2], [2, 1]) fails :reversed(1)
  expect table.read([0], [1]) fails :wrong_dimensions
  expect table.read([Int.min_value(), 0], [Int.max_value(), 1]) fails :out_of_range(0)
}

test "every box reads back as its cells" (shape: SmallShape) {
  grid = random_grid(shape)
  table = grid.table()
  for box in boxes(grid.shape) {
    expect table.read(box.low, box.high) == grid.read(box.low, box.high)
  }
}

test "cells read back on long axes and in many dimensions" (pick: u8) {
  grid = random_grid(pick_shape(shapes_for_each_path, pick))
  box = random_box(grid.shape)
  expect grid.table().read(box.low, box.high) == grid.read(box.low, box.high)
}

test "an empty box has no cells to read, however long its other axes are" {
  long = Int.max_value()
  shape = each([0, long, long], [long, 0, long], [long, long, 0])
  expect Table<Int>.zeros(shape).read([0, 0, 0], shape) == []
}
