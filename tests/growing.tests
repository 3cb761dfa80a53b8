import summedarea { Addition, GrowError, Table }
import ./drawing { SmallShape, random_int }
import ./model { expect_same_cells, random_grid }
import ./shorthand { add_to_cell, all_cells, one_to_six }

test "a table grows along any axis, and its old cells keep their coordinates" {
  var table = one_to_six()
  table.grow(0, 1, [7, 8, 9])
  expect table.total([1, 1], [3, 3]) == 28

  table.grow(1, 2, [10, 20, 30, 40, 50, 60])
  expect table.shape == [3, 5]
  expect all_cells(table) == [1, 2, 3, 10, 20, 4, 5, 6, 30, 40, 7, 8, 9, 50, 60]
  expect table.total([0, 0], [3, 5]) == 255
}

test "a table of zeros keeps the cells that it grew by, through its first batch" {
  var table = Table<Int>.zeros([2, 2])
  table.grow(0, 1, [5, 7])
  table.add([add_to_cell([0, 1], 1)])
  expect all_cells(table) == [0, 1, 0, 0, 5, 7]
  expect table.total([0, 0], [3, 2]) == 13
}

test "an earlier batch doesn't reach new cells, and nor does its negation" {
  var table = one_to_six()
  entry = Addition<Int> { low: [0, 0], high: [2, 3], value: 10 }
  table.add([entry])
  table.grow_zeros(1, 1)
  expect all_cells(table) == [11, 12, 13, 0, 14, 15, 16, 0]

  table.add([entry.negated()])
  expect all_cells(table) == [1, 2, 3, 0, 4, 5, 6, 0]
}

test "a table with no cells can grow" {
  var table = one_to_six()
  table.crop([2, 0], [2, 3])
  expect table.shape == [0, 3]
  table.grow(1, 2, [])
  expect table.shape == [0, 5]
  table.grow(0, 1, [1, 2, 3, 4, 5])
  expect table.total([0, 1], [1, 5]) == 14
}

test "growing is refused for the first reason that applies, and changes nothing" {
  var table = one_to_six()
  expect table.grow_zeros(2, -1) fails :no_such_axis
  expect table.grow(-1, 1, []) fails :no_such_axis
  expect table.grow_zeros(0, -1) fails :negative_count
  expect table.grow(0, Int.min_value(), [1]) fails :negative_count
  for count in [1 << 48, Int.max_value()] {
    expect table.grow_zeros(0, count) fails :too_large
    expect table.grow(0, count, [1]) fails :too_large
  }

  expect table.grow(1, 2, [1, 2, 3, 4, 5, 6]) fails :wrong_cell_count(4)
  expect table.grow(1, 2, []) fails :wrong_cell_count(4)
  expect table.grow(1, 0, [1]) fails :wrong_cell_count(0)
  expect table.shape == [2, 3] and all_cells(table) == [1, 2, 3, 4, 5, 6]
}

test "a grid with no axes can't grow" {
  var table = Table<Int>.new([], [7])
  expect table.grow_zeros(0, 0) fails :no_such_axis
}

test "the old cells count toward the most that a grid can have" {
  var table = Table<Int>.zeros([2])
  expect table.grow(0, (1 << 48) - 2, []) fails :wrong_cell_count(n) and n == (1 << 48) - 2
  expect table.grow(0, (1 << 48) - 1, []) fails :too_large
}

test "a grid with no cells can grow until a size doesn't fit an Int" {
  long = Int.max_value()
  var table = Table<Int>.zeros([long, 1, 0, long])
  table.grow_zeros(1, long - 2)
  table.grow(1, 1, [])
  table.grow_zeros(2, 0)
  expect table.grow_zeros(1, 1) fails :too_large
  expect table.grow_zeros(2, 1) fails :too_large
  expect table.shape == [long, long, 0, long]
}

test "each reason not to grow is put in the right words" {
  expect "{GrowError.no_such_axis}" == "the grid has no such axis"
  expect "{GrowError.negative_count}" == "the count to grow by is negative"
  expect "{GrowError.too_large}" == "the new shape is too large"
  expect "{GrowError.wrong_cell_count(4)}" == "the number of new cells has to be 4"
}

test "any axis grows by any count, with cells or with zeros" (shape: SmallShape, is_zeros: Bool) {
  before = random_grid(shape)
  for axis in 0..shape.size {
    for count in 0..=3 {
      var table = before.table(), grid = copy before
      cells = grid.grow(axis, count, () => if is_zeros { 0 } else { random_int() })
      if is_zeros { table.grow_zeros(axis, count) } else { table.grow(axis, count, cells) }
      expect_same_cells(table, grid)
    }
  }
}
