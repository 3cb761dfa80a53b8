import random
import sim
import ./tests/drawing { SmallShape, random_batch, random_box, random_int }
import ./tests/model { expect_same_cells, random_grid }
import ./tests/shorthand { all_cells }

test "the laws of additions hold on generated tables" (shape: SmallShape, seed: u32) {
  grid = random_grid(shape)
  box = random_box(grid.shape)
  batch = random_batch(grid.shape, random_int)
  var reordered = copy batch, rng = random.new(seed)
  rng.shuffle(edit reordered)

  (first, second) = totals_in_two_orders(grid.table(), batch, reordered, box.low, box.high)
  expect first == second
  (before, after) = totals_around_undo(grid.table(), batch, box.low, box.high)
  expect before == after

  cells = grid.cells.map(cell => cell.value)
  expect grand_total(grid.shape, cells) == cells.sum()

  var changed = copy grid
  changed.add(batch)
  cell = changed.cells[Sim.below(cells.size)]
  expect cell_after_batch(grid.shape, cells, batch, cell.point) == cell.value
}

test "the laws of reading, cropping and growing hold on generated tables" (shape: SmallShape) {
  grid = random_grid(shape)
  cells = grid.cells.map(cell => cell.value)
  expect_same_cells(made_anew(grid.table()), grid)

  kept = grid.cells[Sim.below(cells.size)]
  low = kept.point.map(at => Int(Sim.below(at + 1)))
  expect cell_of_box(grid.shape, cells, low, grid.shape, kept.point) == (kept.value, kept.value)

  for axis in 0..shape.size {
    var grown = copy grid
    more = grown.grow(axis, 2, random_int)
    cell = grown.cells[Sim.below(grown.cells.size)]
    expect cell_after_growing(grid.shape, cells, axis, 2, more, cell.point) == cell.value

    (asked, given) = grown_both_ways(grid.table(), axis, 2, more.map(_ => 0))
    expect all_cells(asked) == all_cells(given)
  }
}

test "the laws of corrections hold on generated tables" (shape: SmallShape, seed: u32) {
  var grid = random_grid(shape)
  cells = grid.cells.map(cell => cell.value)
  batch = grid.disjoint_corrections(random_batch(grid.shape, random_int))

  box = random_box(grid.shape)
  var reordered = copy batch, rng = random.new(seed)
  rng.shuffle(edit reordered)
  totals = corrected_in_two_orders(grid.table(), batch, reordered, box.low, box.high)

  grid.correct(batch)
  expect totals == (grid.total(box.low, box.high), grid.total(box.low, box.high))
  cell = grid.cells[Sim.below(cells.size)]
  expect cell_after_corrections(grid.shape, cells, batch, cell.point) == cell.value
}
