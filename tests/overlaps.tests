// Batches of corrections whose boxes share cells, or nearly do.

import summedarea { BatchError, Correction, OverlapError, Table }
import ./drawing { SmallShape, random_batch, random_int }
import ./model { Grid, as_corrections, expect_same_cells, random_grid }
import ./shorthand { all_cells, one_to_six }

fn set(low: [Int], high: [Int], value: Int) -> Correction<Int> { Correction { low, high, value } }

test "boxes that share a cell are refused whole, whatever their values" {
  var table = one_to_six()
  batch = [set([0, 0], [1, 3], 9), set([1, 0], [2, 1], 7), set([0, 1], [2, 2], each(8, 9))]
  expect table.correct(batch) fails OverlapError { entry: 2, earlier: 0 }
  expect all_cells(table) == [1, 2, 3, 4, 5, 6]
}

test "two corrections to a grid with no axes overlap" {
  var table = Table<Int>.new([], [7])
  expect table.correct([set([], [], 1), set([], [], 2)]) fails OverlapError { entry: 1, earlier: 0 }
  expect all_cells(table) == [7]
}

test "boxes that only touch don't overlap, and nor does an empty one inside another" {
  var table = one_to_six()
  table.correct([set([0, 0], [2, 2], 9), set([0, 1], [2, 1], 7), set([0, 2], [1, 3], 8)])
  expect all_cells(table) == [9, 9, 8, 9, 9, 6]
}

test "a box that doesn't fit is reported before an earlier overlap" {
  var table = Table<Int>.zeros([3])
  batch = [set([0], [2], 1), set([1], [3], 2), set([2], [4], 3)]
  expect table.correct(batch) fails BatchError { entry: 2, reason: :out_of_range(0) }
}

fn refusal(batch: [Correction<Int>]) -> Text? {
  var table = Table<Int>.zeros([3])
  table.correct(batch) catch reason { return "{reason}" }
  none
}

test "either refusal of a batch of corrections can be printed" {
  expect refusal([set([0], [2], 1), set([1], [3], 2)])
    == "entry 1 of the batch: the box overlaps that of entry 0"
  expect refusal([set([0], [4], 1)])
    == "entry 0 of the batch: the box reaches outside the grid on axis 0"
}

fn first_overlap(grid: Grid<Int>, batch: [Correction<Int>]) -> OverlapError? {
  for entry, correction in batch {
    earlier =
      batch[..entry].find_where(other => grid.has_cell_in_both(other, correction)) else continue
    return OverlapError { entry, earlier }
  }

  none
}

test "any corrections give each box its value, or name their first overlap" (shape: SmallShape) {
  grid = random_grid(shape)
  batch = as_corrections(random_batch(grid.shape, random_int))
  var table = grid.table()
  table.correct(batch) catch OverlapError(overlap) {
    expect first_overlap(grid, batch) == overlap
    return expect_same_cells(table, grid)
  }

  expect first_overlap(grid, batch) is none
  for entry in batch {
    expect table.read(entry.low, entry.high).all(cell => cell == entry.value)
  }
}
