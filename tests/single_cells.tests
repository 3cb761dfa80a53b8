// Large batches of single cells, on grids where one cell has thousands of corners.

import summedarea { Addition, BatchError, Summable, Table }
import ./shorthand { Tally, add_to_all, add_to_cell, cell_at, whole_total }

const questions = 20

// The point that has a 1 on just these axes.
fn yes_to(axes: [Int]) -> List<Int> { List.filled_by(questions, axis => Int(axes.has(axis))) }

test "a survey's batch can be added twice" {
  var table = Table<Int>.zeros(List.filled(questions, 2))
  batch = List.filled_by(100_000, at => add_to_cell<Int>(yes_to([at % 20, at / 20 % 20]), 1))
  table.add(batch)
  table.add(batch)
  expect whole_total(table) == 200_000
  expect [yes_to([]), yes_to([0]), yes_to([0, 1])].map(point => cell_at(table, point))
    == [0, 500, 1000]
}

fn expect_box_among_cells<T: Summable + Equal>(number: fn(Int) -> T) {
  shape = List.filled(questions, 2)
  var table = Table<T>.new(shape, List.filled(1 << questions, number(1)))
  var batch: List<Addition<T>> = [add_to_all(shape, number(3))]
  for bits in 0..1 << questions {
    if u64(bits).count_ones() > 6 { continue }
    batch.push(add_to_cell(List.filled_by(questions, axis => (bits >> axis) & 1), number(1)))
  }

  expect batch.size == 1 + 60_460
  table.add(batch)
  expect whole_total(table) == number(4_254_764) and cell_at(table, yes_to([])) == number(5)

  table.add(batch.map(entry => entry.negated()))
  expect whole_total(table) == number(1_048_576) and cell_at(table, yes_to([])) == number(1)
}

test "a batch of Ints can have a large box among its single cells" {
  expect_box_among_cells<Int>(count => count)
}

test "a batch of records can have a large box among its single cells" {
  expect_box_among_cells(count => Tally { count })
}

test "a large batch of single cells is added whole, or refused whole" {
  (shape, origin) = (List.filled(10, 4), List.filled(10, 0))
  var table = Table<Int>.new(shape, List.filled(1 << 20, 1))
  batch = List.filled_by(59_049, at => {
    add_to_cell<Int>(List.filled_by(10, axis => at / Int(3).pow(axis) % 3), 2)
  })

  outside = Addition<Int> { low: origin, high: List.filled(9, 1) + [5], value: 2 }
  expect table.add(batch + [outside]) fails BatchError { entry: 59_049, reason: :out_of_range(9) }
  expect whole_total(table) == 1_048_576

  table.add(batch)
  expect whole_total(table) == 1_166_674 and cell_at(table, origin) == 3
}

// On this grid, the ninth single cell makes it worth turning the table back into cells.
test "single cells among other boxes add up, whether or not they are written to the cells" {
  (singles, total, ninth) = each((8, 852, 101), (9, 861, 110))
  var table = Table<Int>.new([2, 2, 2, 2], List.filled(16, 1))
  var batch = List.filled_by(singles, at => {
    add_to_cell<Int>([at / 8, at / 4 % 2, at / 2 % 2, at % 2], at + 1)
  })

  batch.push(Addition { low: [0, 0, 0, 1], high: [2, 2, 2, 1], value: 1000 })
  batch.push(Addition { low: [1, 0, 0, 0], high: [2, 2, 2, 2], value: 100 })
  table.add(batch)
  expect whole_total(table) == total and cell_at(table, [1, 0, 0, 0]) == ninth
}
