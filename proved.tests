import random
import sim
import ./tests/model { Grid, SmallShape, random_batch, random_box, random_int }

test "the laws hold on generated tables" (sizes: SmallShape, seed: u32) {
  grid = Grid<Int>.new(sizes.map(size => Int(size)), random_int)
  box = random_box(grid.shape)
  batch = random_batch(grid.shape, random_int)
  var reordered = copy batch, rng = random.new(seed)
  rng.shuffle(edit reordered)

  (first, second) = totals_in_two_orders(grid.table(), batch, reordered, box.low, box.high)
  expect first == second
  (before, after) = totals_around_undo(grid.table(), batch, box.low, box.high)
  expect before == after

  cells = grid.cells.map(cell => cell.value)
  expect grand_total(grid.shape, cells) == cells.sum()

  var changed = copy grid
  changed.add(batch)
  cell = changed.cells[Sim.below(cells.size)]
  expect cell_after_batch(grid.shape, cells, batch, cell.point) == cell.value
}
