// Takes values right up to README.md's bound on magnitudes, where no call may panic.

import sim
import summedarea { Addition, Summable, Table }
import ./drawing {
  Odds, growable_shapes, marked_shapes, pick_shape, random_batch, random_box, random_int,
  shapes_for_each_path,
}
import ./model {
  Grid, box_cell_count, cell_count, expect_same_cells, expect_same_totals, expect_some_totals,
}
import ./shorthand { Corners, add_to_box, add_to_cell, whole_total }

test "nothing overflows while the magnitudes of all that's put in add up to an Int" (seed: u8) {
  shape = [3, 2, 3]
  var grid = Grid<Int>.new(shape, () => random_int() % (Int(seed) + 1))
  var batch = random_batch(shape, random_int)
  var magnitudes = Grid<Int>.new(shape, () => 0)
  magnitudes.add(batch.map(entry => Addition { ..entry, value: entry.value.abs() }))
  magnitude = magnitudes.total([0, 0, 0], shape) + grid.cells.sum(cell => cell.value.abs())

  scale = Int.max_value() / max(magnitude, 1)
  for edit cell in grid.cells { cell.value *= scale }
  for edit entry in batch {
    // An empty box puts nothing in, so the bound doesn't limit its value.
    is_empty = any axis in 0..shape.size { entry.low[axis] == entry.high[axis] }
    entry.value = if is_empty { Int.max_value() } else { entry.value * scale }
  }

  var table = grid.table()
  table.add(batch)
  grid.add(batch)
  expect_same_totals(table, grid)
}

test "a huge cell that's in every corner's running total doesn't overflow a query" {
  dimensions = each(1..=9)
  cells = List.filled_by(1 << dimensions, at => if at == 0 { Int.max_value() - 600 } else { 1 })
  table = Table<Int>.new(List.filled(dimensions, 2), cells)
  expect table.total(List.filled(dimensions, 1), table.shape) == 1
}

// The first two fields never cancel, so their grand totals are the largest that the bound allows.
// It has no `multiple_fits`, so nothing steers its batches away from a sweep.
data Flows { gained: Int, lost: Int, mixed: Int }

Flows is Summable {
  fn zero() -> Flows { Flows { gained: 0, lost: 0, mixed: 0 } }
  fn negated(self) -> Flows { Flows { gained: -@gained, lost: -@lost, mixed: -@mixed } }

  fn plus(self, other: Flows) -> Flows {
    Flows { gained: @gained + other.gained, lost: @lost + other.lost, mixed: @mixed + other.mixed }
  }
}

fn flows(magnitude: Int) -> Flows {
  Flows { gained: magnitude, lost: -magnitude, mixed: sim.one_of([magnitude, -magnitude]) }
}

// What's left of the bound.
type Budget { left: Int = Int.max_value() }

// Draws a value for each of a box's cells. Most of the bound often goes to one box, since a value
// that's counted twice only overflows if it's large.
fn Budget.spend(edit self, box: Corners, share: Int) -> Addition<Flows> {
  cells = box_cell_count(box.low, box.high)
  magnitude = @left / 8 * share / cells
  @left -= magnitude * cells
  add_to_box(box, flows(magnitude))
}

fn Budget.batch(edit self, shape: [Int], are_single: Bool) -> List<Addition<Flows>> {
  List.filled_by(1 + Sim.below(3), _ => {
    box = if are_single or Sim.below(2) == 0 { early_cell(shape) } else { random_box(shape) }
    @spend(box, sim.one_of([0, 1, 4, 7]))
  })
}

// Favors the first cell, which is in every running total.
fn early_cell(shape: [Int]) -> Corners {
  random_box(if Sim.below(3) == 0 { shape.map(_ => 1) } else { copy shape }, Odds { single: 8 })
}

type Start = from_cells | first_load | from_zeros

fn fill_to_the_bound(shape: [Int], start: Start) {
  var budget = Budget {}, grid = Grid<Flows>.new(shape, () => Flows.zero())
  first = budget.batch(shape, start is :first_load)
  grid.add(first)

  var table = if start is :from_cells { grid.table() } else { Table<Flows>.zeros(shape) }
  if start is not :from_cells { table.add(first) }
  expect_some_totals(table, grid)

  var second = budget.batch(shape, false)
  second.push(add_to_box(early_cell(shape), flows(budget.left)))
  table.add(second)
  grid.add(second)
  expect_some_totals(table, grid)
  expect whole_total(table).gained == Int.max_value()
}

test "a record doesn't overflow within the bound, on any path" (start: Start, _run: u16) {
  set_time_limit(120s)
  for shape in shapes_for_each_path { fill_to_the_bound(shape, start) }
}

// There are enough entries that the table is turned back into its cells.
test "a batch of many single cells doesn't overflow at the bound" (is_mixed: Bool, _run: u16) {
  set_time_limit(120s)
  shape = marked_shapes[Sim.below(marked_shapes.size)]
  var budget = Budget {}, grid = Grid<Flows>.new(shape, () => Flows.zero())
  grid.add(budget.batch(shape, false))
  var table = grid.table()

  var batch = budget.batch(shape, not is_mixed)
  for _ in 0..50 {
    batch.push(budget.spend(early_cell(shape), sim.one_of([0, 0, 1, 4])))
  }

  batch.push(add_to_box(early_cell(shape), flows(budget.left)))
  table.add(batch)
  grid.add(batch)
  expect_same_cells(table, grid)
  expect whole_total(table).gained == Int.max_value()
}

test "one cell can take the whole bound, in a batch that's swept" {
  shape = [8, 8, 64]
  low = [each(0, 3, 7), each(0, 7), each(0, 63)]
  value = Flows { gained: Int.max_value(), lost: -Int.max_value(), mixed: 0 }
  var table = Table<Flows>.new(shape, List.filled(cell_count(shape), Flows.zero()))
  table.add([add_to_cell(low, value)])
  expect whole_total(table) == value
  expect table.total(low, shape) == value
}

test "a cell that was cropped away doesn't count toward the bound" {
  huge = 4_000_000_000_000_000_000
  var table = Table<Int>.new([1], [huge])
  for _ in 0..10 {
    table.grow(0, 1, [huge])
    table.crop([1], [2])
  }

  expect table.total([0], [1]) == huge
}

// Draws cells that have all that a grid leaves of the bound. It's in one or two of them.
fn rest_of_the_bound(grid: Grid<Flows>, count: Size) -> List<Flows> {
  left = Int.max_value() - grid.cells.sum(cell => cell.value.gained)
  share = left / 8 * sim.one_of([0, 1, 4])
  var cells = List.filled(count, Flows.zero())
  for magnitude in [share, left - share] {
    at = Sim.below(count)
    cells[at] = cells[at].plus(flows(magnitude))
  }

  cells
}

test "growing, reading and cropping don't overflow at the bound" (pick: u8) {
  set_time_limit(120s)
  var grid = Grid<Flows>.new(pick_shape(growable_shapes, pick), () => Flows.zero())
  var table = grid.table()
  for _ in 0..4 {
    (axis, count) = (Sim.below(grid.shape.size), 1 + Sim.below(2))
    var rest = rest_of_the_bound(grid, grid.cells.size / grid.shape[axis] * count)
    table.grow(axis, count, grid.grow(axis, count, () => rest.remove(0)))

    box = random_box(grid.shape)
    expect table.read(box.low, box.high) == grid.read(box.low, box.high)
    table.crop(box.low, box.high)
    grid.crop(box.low, box.high)
    expect_same_cells(table, grid)
  }
}

test "corrections don't overflow at the bound" (pick: u8) {
  set_time_limit(120s)
  shape = pick_shape(shapes_for_each_path, pick)
  var budget = Budget {}, grid = Grid<Flows>.new(shape, () => Flows.zero())
  grid.add(budget.batch(shape, false))
  var table = grid.table()

  lesser = budget.batch(shape, false)
  batch = grid.disjoint_corrections([budget.spend(random_box(shape), 8)] + lesser)
  table.correct(batch)
  grid.correct(batch)
  expect_same_cells(table, grid)
}
