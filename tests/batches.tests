import random
import summedarea { Addition, BatchError, Table }
import ./drawing { SmallShape, random_batch, random_int }
import ./model { Grid, expect_same_totals, random_grid }
import ./shorthand { add_to_cell, whole_total }

test "boxes that overlap both add to the cells that they share" {
  var table = Table<Int>.zeros([3, 3])
  table.add([
    Addition { low: [0, 0], high: [2, 2], value: 1 },
    Addition { low: [1, 1], high: [3, 3], value: 10 },
  ])

  expect table.total([1, 1], [2, 2]) == 11
  expect table.total([0, 2], [1, 3]) == 0
  expect whole_total(table) == 44
}

test "each batch adds to the cells of its boxes, and to no others" (shape: SmallShape) {
  var grid = random_grid(shape)
  var table = grid.table()
  for _ in 0..2 {
    batch = random_batch(grid.shape, random_int)
    table.add(batch)
    grid.add(batch)
    expect_same_totals(table, grid)
  }
}

test "the order within a batch doesn't matter" (shape: SmallShape, seed: u32) {
  var grid = random_grid(shape), rng = random.new(seed)
  var table = grid.table(), batch = random_batch(grid.shape, random_int)
  grid.add(batch)
  rng.shuffle(edit batch)
  table.add(batch)
  expect_same_totals(table, grid)
}

test "a batch followed by its negation restores every total" (shape: SmallShape) {
  grid = random_grid(shape)
  batch = random_batch(grid.shape, random_int)
  var table = grid.table()
  table.add(batch)
  table.add(batch.map(entry => entry.negated()))
  expect_same_totals(table, grid)
}

test "a batch with a bad box names the first one, and changes nothing" {
  grid = Grid<Int>.new([2, 2], () => 3)
  var table = grid.table()
  batch: List<Addition<Int>> = [
    Addition { low: [0, 0], high: [2, 2], value: 1 },
    Addition { low: [0, 0], high: [2, 3], value: 1 },
    Addition { low: [0], high: [2], value: 1 },
  ]

  expect table.add(batch) fails BatchError { entry: 1, reason: :out_of_range(1) }
  expect_same_totals(table, grid)
}

test "a refusal says which entry and which axis" {
  refusal = BatchError { entry: 4, reason: :reversed(2) }
  expect "{refusal}" == "entry 4 of the batch: the box ends before it starts on axis 2"
}

test "a batch for a grid with no cells is still checked" {
  var table = Table<Int>.zeros([0, 2])
  table.add([Addition { low: [0, 0], high: [0, 2], value: 1 }])
  expect table.total([0, 0], [0, 2]) == 0
  expect table.add([Addition { low: [0, 0], high: [1, 2], value: 1 }]) fails BatchError { .. }
}

test "single cells add up, in a table of zeros and in one that has had a batch" {
  var grid = Grid<Int>.new([2, 3], () => 0), table = Table<Int>.zeros([2, 3])
  batch: List<Addition<Int>> = [
    add_to_cell([0, 1], 1),
    add_to_cell([1, 0], 10),
    add_to_cell([0, 1], 100),
  ]

  for _ in 0..2 {
    table.add(batch)
    grid.add(batch)
    expect_same_totals(table, grid)
  }
}
