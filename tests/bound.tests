// Takes a caller's record right up to README.md's bound on magnitudes, on each of the package's
// paths. The record has no `multiple_fits`, so nothing steers its batches away from a sweep.

import sim
import summedarea { Addition, Correction, Summable, Table }
import tasks
import ./drawing {
  Odds, growable_shapes, marked_shapes, pick_shape, random_box, shapes_for_each_path,
}
import ./model { Grid, box_cell_count, cell_count, expect_same_cells, expect_some_totals }
import ./shorthand { Corners, add_to_box, add_to_cell, whole_total }

// The first two fields never cancel, so their grand totals are the largest that the bound allows.
data Flows { gained: Int, lost: Int, mixed: Int }

Flows is Summable {
  fn zero() -> Flows { Flows { gained: 0, lost: 0, mixed: 0 } }
  fn negated(self) -> Flows { Flows { gained: -@gained, lost: -@lost, mixed: -@mixed } }

  fn plus(self, other: Flows) -> Flows {
    Flows { gained: @gained + other.gained, lost: @lost + other.lost, mixed: @mixed + other.mixed }
  }
}

fn flows(magnitude: Int) -> Flows {
  Flows { gained: magnitude, lost: -magnitude, mixed: sim.one_of([magnitude, -magnitude]) }
}

// What's left of the bound.
type Budget { left: Int = Int.max_value() }

// Draws a value for each of a box's cells. Most of the bound often goes to one box, since a value
// that's counted twice only overflows if it's large.
fn Budget.spend(edit self, box: Corners, share: Int) -> Addition<Flows> {
  cells = box_cell_count(box.low, box.high)
  magnitude = @left / 8 * share / cells
  @left -= magnitude * cells
  add_to_box(box, flows(magnitude))
}

fn Budget.batch(edit self, shape: [Int], are_single: Bool) -> List<Addition<Flows>> {
  List.filled_by(1 + Sim.below(3), _ => {
    box = if are_single or Sim.below(2) == 0 { early_cell(shape) } else { random_box(shape) }
    @spend(box, sim.one_of([0, 1, 4, 7]))
  })
}

// Favors the first cell, which is in every running total.
fn early_cell(shape: [Int]) -> Corners {
  random_box(if Sim.below(3) == 0 { shape.map(_ => 1) } else { copy shape }, Odds { single: 8 })
}

type Start = from_cells | first_load | from_zeros

fn fill_to_the_bound(shape: [Int], start: Start) {
  var budget = Budget {}, grid = Grid<Flows>.new(shape, () => Flows.zero())
  first = budget.batch(shape, start is :first_load)
  grid.add(first)

  var table = if start is :from_cells { grid.table() } else { Table<Flows>.zeros(shape) }
  if start is not :from_cells { table.add(first) }
  expect_some_totals(table, grid)

  var second = budget.batch(shape, false)
  second.push(add_to_box(early_cell(shape), flows(budget.left)))
  table.add(second)
  grid.add(second)
  expect_some_totals(table, grid)
  expect whole_total(table).gained == Int.max_value()
}

test "a record doesn't overflow within the bound, on any path" (start: Start, _run: u16) {
  set_time_limit(120s)
  for shape in shapes_for_each_path { fill_to_the_bound(shape, start) }
}

// There are enough entries that the table is turned back into its cells.
test "nor does it in a batch of many single cells" (is_mixed: Bool, _run: u16) {
  set_time_limit(120s)
  shape = marked_shapes[Sim.below(marked_shapes.size)]
  var budget = Budget {}, grid = Grid<Flows>.new(shape, () => Flows.zero())
  grid.add(budget.batch(shape, false))
  var table = grid.table()

  var batch = budget.batch(shape, not is_mixed)
  for _ in 0..50 {
    batch.push(budget.spend(early_cell(shape), sim.one_of([0, 0, 1, 4])))
  }

  batch.push(add_to_box(early_cell(shape), flows(budget.left)))
  table.add(batch)
  grid.add(batch)
  expect_same_cells(table, grid)
  expect whole_total(table).gained == Int.max_value()
}

test "one cell can take the whole bound, in a batch that's swept" {
  shape = [8, 8, 64]
  low = [each(0, 3, 7), each(0, 7), each(0, 63)]
  value = Flows { gained: Int.max_value(), lost: -Int.max_value(), mixed: 0 }
  var table = Table<Flows>.new(shape, List.filled(cell_count(shape), Flows.zero()))
  table.add([add_to_cell(low, value)])
  expect whole_total(table) == value
  expect table.total(low, shape) == value
}

test "a cell that was cropped away doesn't count toward the bound" {
  huge = 4_000_000_000_000_000_000
  var table = Table<Int>.new([1], [huge])
  for _ in 0..10 {
    table.grow(0, 1, [huge])
    table.crop([1], [2])
  }

  expect table.total([0], [1]) == huge
}

// Draws cells that have all that a grid leaves of the bound. It's in one or two of them.
fn rest_of_the_bound(grid: Grid<Flows>, count: Size) -> List<Flows> {
  left = Int.max_value() - grid.cells.sum(cell => cell.value.gained)
  share = left / 8 * sim.one_of([0, 1, 4])
  var cells = List.filled(count, Flows.zero())
  for magnitude in [share, left - share] {
    at = Sim.below(count)
    cells[at] = cells[at].plus(flows(magnitude))
  }

  cells
}

test "growing, reading and cropping don't overflow at the bound" (pick: u8) {
  set_time_limit(120s)
  var grid = Grid<Flows>.new(pick_shape(growable_shapes, pick), () => Flows.zero())
  var table = grid.table()
  for _ in 0..4 {
    (axis, count) = (Sim.below(grid.shape.size), 1 + Sim.below(2))
    var rest = rest_of_the_bound(grid, grid.cells.size / grid.shape[axis] * count)
    table.grow(axis, count, grid.grow(axis, count, () => rest.remove(0)))

    box = random_box(grid.shape)
    expect table.read(box.low, box.high) == grid.read(box.low, box.high)
    table.crop(box.low, box.high)
    grid.crop(box.low, box.high)
    expect_same_cells(table, grid)
  }
}

test "past the bound, growing, reading and cropping panic if an answer doesn't fit" {
  sim.allow_panics(1)
  (huge, call) = (Int.max_value(), each(0..3))
  expect tasks.isolated(() => {
    var table = Table<Int>.new([3], [-huge, huge, huge])
    match call {
      0 => table.grow(0, 1, [1])
      1 => table.crop([1], [3])
      else => {
        table.crop([0], [2])
        table.add([add_to_cell([1], 1)])
        _ = table.read([0], [2])
      }
    }
  }) fails tasks.StopReport { .. }
}

test "corrections don't overflow at the bound" (pick: u8) {
  set_time_limit(120s)
  shape = pick_shape(shapes_for_each_path, pick)
  var budget = Budget {}, grid = Grid<Flows>.new(shape, () => Flows.zero())
  grid.add(budget.batch(shape, false))
  var table = grid.table()

  lesser = budget.batch(shape, false)
  batch = grid.disjoint_corrections([budget.spend(random_box(shape), 8)] + lesser)
  table.correct(batch)
  grid.correct(batch)
  expect_same_cells(table, grid)
}

test "past the bound, a correction panics if a running total doesn't fit" {
  sim.allow_panics(1)
  expect tasks.isolated(() => {
    var table = Table<Int>.zeros([4])
    table.correct([Correction { low: [1], high: [3], value: 1 << 62 }])
  }) fails tasks.StopReport { .. }
}
