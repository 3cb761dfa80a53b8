// Grows, crops, corrects and adds to one table in any order.

import big
import sim
import summedarea { Addition, BatchError, Correction, Summable, Table }
import ./drawing { Odds, SmallShape, random_batch, random_int }
import ./model { Grid, expect_same_cells }
import ./shorthand { add_to_cell, all_cells, expect_cells, one_to_six }

test "a copy keeps its cells while the original is added to, corrected, grown and cropped" {
  var table = one_to_six()
  kept = copy table
  table.add([Addition { low: [0, 0], high: [2, 2], value: 10 }])
  table.correct([Correction { low: [1, 1], high: [2, 3], value: 0 }])
  table.grow(0, 1, [7, 8, 9])
  table.crop([1, 0], [3, 2])
  expect table.shape == [2, 2] and all_cells(table) == [14, 0, 7, 8]
  expect kept.shape == [2, 3] and all_cells(kept) == [1, 2, 3, 4, 5, 6]
}

test "a table of zeros that's cropped and grown takes batches for its new shape" {
  var table = Table<Int>.zeros([3, 3])
  table.crop([1, 1], [3, 3])
  table.grow_zeros(1, 1)
  expect table.add([add_to_cell([0, 0], 9), add_to_cell([2, 0], 9)]) fails BatchError {
    entry: 1,
    reason: :out_of_range(0),
  }

  for _ in 0..2 { table.add([add_to_cell([0, 1], 5), add_to_cell([1, 2], 7)]) }

  expect table.shape == [2, 3]
  expect_cells(table, [0, 10, 0, 0, 0, 14], 24)
}

type Step = grow | grow_zeros | crop | crop_to_nothing | add_boxes | add_cells | correct
type Steps = List<Step> where it.size <= 8

fn take_step<T: Summable>(
  step: Step,
  edit table: Table<T>,
  edit grid: Grid<T>,
  next_value: fn() -> T,
) {
  match step {
    :grow | :grow_zeros => {
      if grid.shape.is_empty() { return }
      (axis, count) = (Sim.below(grid.shape.size), Sim.below(3))
      cells = grid.grow(axis, count, () => if step is :grow { next_value() } else { T.zero() })
      if step is :grow { table.grow(axis, count, cells) } else { table.grow_zeros(axis, count) }
    }
    :crop | :crop_to_nothing => {
      high = grid.shape.map(size => size - Sim.below(max(size, 1)))
      var low = high.map(end => Int(Sim.below(max(end, 1))))
      if step is :crop_to_nothing and low.size > 0 {
        axis = Sim.below(low.size)
        low[axis] = high[axis]
      }

      table.crop(low, high)
      grid.crop(low, high)
    }
    :add_boxes | :add_cells => {
      if grid.cells.is_empty() { return }
      odds = if step is :add_cells { Odds { single: 8 } } else { Odds { empty: 1 } }
      batch = random_batch(grid.shape, next_value, odds)
      table.add(batch)
      grid.add(batch)
    }
    :correct => {
      if grid.cells.is_empty() { return }
      batch = grid.disjoint_corrections(random_batch(grid.shape, next_value))
      table.correct(batch)
      grid.correct(batch)
    }
  }
}

fn answer<T: Summable + Shown>(table: Table<T>, low: [Int], high: [Int]) -> Text {
  total = table.total(low, high) catch reason { return "{reason}" }
  "{total}"
}

fn expect_as_new<T: Summable + Equal + Shown>(
  shape: [Int],
  from_zeros: Bool,
  steps: [Step],
  next_value: fn() -> T,
) {
  var grid = Grid<T>.new(shape, () => if from_zeros { T.zero() } else { next_value() })
  var table = if from_zeros { Table<T>.zeros(shape) } else { grid.table() }
  for step in steps {
    take_step(step, edit table, edit grid, next_value)
    expect_same_cells(table, grid)

    // Some of these boxes are empty, and some reach just outside the grid.
    fresh = grid.table()
    for _ in 0..6 {
      high = grid.shape.map(size => size + sim.one_of([0, 0, 0, -1, -1, 1]))
      low = high.map(end => Int(Sim.below(max(end, 1))))
      expect answer(table, low, high) == answer(fresh, low, high)
    }
  }
}

test "after any mix of calls, a table is as a new one of its cells" (
  shape: SmallShape,
  from_zeros: Bool,
  steps: Steps,
) {
  set_time_limit(120s)
  expect_as_new(shape, from_zeros, steps, random_int)
}

test "after any mix of calls, a table of values that own memory is as a new one" (
  shape: SmallShape,
  steps: Steps,
  scale: Int,
) {
  set_time_limit(120s)
  expect_as_new(shape, false, steps, () => big.Integer.from_int(scale).mul_int(random_int()))
}
