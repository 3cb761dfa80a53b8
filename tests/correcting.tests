import summedarea { Addition, BatchError, Correction, Summable, Table }
import ./drawing { SmallShape, pick_shape, random_batch, random_int, shapes_for_each_path }
import ./model { expect_same_cells, expect_same_totals, expect_some_totals, random_grid }
import ./shorthand { add_to_cell, expect_cells, one_to_six, set_cell, whole_total }

test "a correction sets each cell of its box" {
  var table = one_to_six()
  table.correct([Correction { low: [0, 1], high: [2, 3], value: 10 }])
  expect_cells(table, [1, 10, 10, 4, 10, 10], 45)
}

test "each box of a batch gets its own value" {
  var table = one_to_six()
  table.correct([Correction { low: [0, 0], high: [1, 2], value: 0 }, set_cell([1, 2], -7)])

  expect_cells(table, [0, 0, 3, 4, 5, -7], 5)
}

test "a correction replaces earlier additions, and later ones add to it" {
  var table = one_to_six()
  table.add([Addition { low: [0, 0], high: [2, 3], value: 10 }])
  table.correct([Correction { low: [1, 0], high: [2, 3], value: 2 }])
  table.add([Addition { low: [0, 2], high: [2, 3], value: 1 }])
  expect_cells(table, [11, 12, 14, 2, 2, 3], 44)
}

test "adding the differences restates a row just as correcting it does" {
  var corrected = Table<Int>.new([3, 2], [1, 2, 3, 4, 5, 6])
  var adjusted = copy corrected
  (before, after) = (adjusted.read([1, 0], [2, 2]), [10, -1])
  adjusted.add(List.filled_by(2, at => add_to_cell([1, at], after[at] - before[at])))
  corrected.correct(List.filled_by(2, at => set_cell([1, at], after[at])))
  expect_cells(adjusted, [1, 2, 10, -1, 5, 6], 23)
  expect_cells(corrected, [1, 2, 10, -1, 5, 6], 23)
}

test "a single cell can be added to a corrected table of zeros" {
  var table = Table<Int>.zeros([2, 2])
  table.correct([Correction { low: [1, 0], high: [2, 2], value: 5 }])
  table.add([add_to_cell([0, 1], 1)])
  expect_cells(table, [0, 1, 5, 5], 11)
}

test "a table can be corrected after growing and cropping" {
  var table = one_to_six()
  table.grow(0, 1, [7, 8, 9])
  table.crop([1, 0], [3, 3])
  table.correct([Correction { low: [0, 1], high: [2, 2], value: 0 }])
  expect_cells(table, [4, 0, 6, 7, 0, 9], 26)
}

test "an empty batch or an empty box corrects nothing" {
  var table = one_to_six()
  table.correct([])
  table.correct([Correction { low: [1, 1], high: [1, 3], value: 9 }])
  expect_cells(table, [1, 2, 3, 4, 5, 6], 21)
}

test "a grid with no axes has a cell to correct" {
  var table = Table<Int>.new([], [7])
  table.correct([Correction { low: [], high: [], value: 9 }])
  expect_cells(table, [9], 9)
}

test "corrections for a grid with no cells are still checked, however long it is" {
  long = Int.max_value()
  var table = Table<Int>.zeros([long, long, 0])
  table.correct([Correction { low: [0, 0, 0], high: [long, long, 0], value: 1 }])
  outside = set_cell<Int>([0, 0, 0], 1)
  expect table.correct([outside]) fails BatchError { entry: 0, reason: :out_of_range(2) }
}

test "corrections with a box that doesn't fit are refused whole" {
  var table = one_to_six()
  good = set_cell<Int>([0, 0], 9)
  outside = Correction<Int> { low: [1, 0], high: [2, 4], value: 8 }
  reversed = Correction<Int> { low: [1, 2], high: [2, 1], value: 9 }
  flat = Correction<Int> { low: [0], high: [1, 1], value: 9 }
  expect table.correct([good, outside]) fails BatchError { entry: 1, reason: :out_of_range(1) }
  expect table.correct([reversed]) fails BatchError { entry: 0, reason: :reversed(1) }
  expect table.correct([flat, outside]) fails BatchError { entry: 0, reason: :wrong_dimensions }
  expect_cells(table, [1, 2, 3, 4, 5, 6], 21)
}

data Sales { orders: Int, dollars: Int }

Sales is Summable {
  fn zero() -> Sales { Sales { orders: 0, dollars: 0 } }
  fn negated(self) -> Sales { Sales { orders: -@orders, dollars: -@dollars } }

  fn plus(self, other: Sales) -> Sales {
    Sales { orders: @orders + other.orders, dollars: @dollars + other.dollars }
  }
}

test "a caller's record can be corrected, with only zero, negation and addition" {
  var table = Table<Sales>.new([2, 2, 2], List.filled(8, Sales { orders: 1, dollars: 5 }))
  value = Sales { orders: 3, dollars: 20 }
  table.correct([Correction { low: [0, 1, 0], high: [2, 2, 1], value }])
  expect whole_total(table) == Sales { orders: 12, dollars: 70 }
}

test "every total is right after corrections" (shape: SmallShape) {
  var grid = random_grid(shape)
  var table = grid.table()
  batch = grid.disjoint_corrections(random_batch(grid.shape, random_int))
  table.correct(batch)
  grid.correct(batch)
  expect_same_totals(table, grid)
}

test "corrections are right on long axes and in many dimensions" (pick: u8) {
  set_time_limit(120s)
  var grid = random_grid(pick_shape(shapes_for_each_path, pick))
  var table = grid.table()
  batch = grid.disjoint_corrections(random_batch(grid.shape, random_int))
  table.correct(batch)
  grid.correct(batch)
  expect_same_cells(table, grid)
  expect_some_totals(table, grid)
}
