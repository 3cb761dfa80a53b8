// Values whose magnitudes add up to more than a 64-bit integer can hold.

import sim
import summedarea { Addition, Summable, Table }
import tasks
import ./drawing { random_box, shapes_for_each_path }
import ./model { Grid, as_corrections }
import ./shorthand { Corners, Tally, add_to_box, all_cells, whole_total }

const quintillion = 1_000_000_000_000_000_000

// Two boxes whose values cancel, so that every cell and running total fits. Values are in
// quintillions.
data Cancelling { shape: List<Int>, boxes: List<(Corners, Int)>, total: Int }

const cancelling: List<Cancelling> = [
  Cancelling {
    shape: [4, 64],
    boxes: [
      (Corners { low: [0, 0], high: [1, 2] }, -4),
      (Corners { low: [1, 0], high: [2, 1] }, 6),
    ],
    total: -2,
  },
  Cancelling {
    shape: [4, 64],
    boxes: [
      (Corners { low: [0, 0], high: [1, 1] }, -5),
      (Corners { low: [1, 0], high: [2, 2] }, 5),
    ],
    total: 5,
  },
  Cancelling {
    shape: [4, 8, 8],
    boxes: [
      (Corners { low: [0, 0, 0], high: [1, 1, 2] }, -4),
      (Corners { low: [1, 0, 0], high: [2, 1, 1] }, 6),
    ],
    total: -2,
  },
]

fn Cancelling.whole_total<T: Summable>(self, number: fn(Int) -> T) -> T {
  var table = Table<T>.zeros(@shape)
  table.add(@boxes.map(((box, value)) => add_to_box(box, number(value * quintillion))))
  whole_total(table)
}

test "huge values cancel in a number that's wide enough" {
  case = cancelling[each(0..3)]
  expect case.whole_total(value => i128(value)) == case.total * quintillion
}

test "in an Int or a record of one, they give the same total or panic" {
  sim.allow_panics(1)
  (case, is_record) = (cancelling[each(0..3)], each(true, false))
  is_allowed = tasks.isolated(() => {
    expected = case.total * quintillion
    if not is_record { return case.whole_total<Int>(value => value) == expected }
    case.whole_total(count => Tally { count }).count == expected
  }) catch tasks.StopReport(stop) {
    stop.reason is :panic
  }

  expect is_allowed
}

// One of each call, and what a plain grid of wide numbers says that they leave.
data Run {
  shape: List<Int>,
  additions: List<Addition<i128>>,
  correction: Addition<i128>,
  new_slab: List<i128>,
  kept: Corners,
  cells: List<i128>,
  total: i128,
  // The magnitudes of everything that's put in the cells, added up.
  magnitude: i128,
}

// Most boxes are near the origin, where they share corners and running totals.
fn huge_entry(shape: [Int]) -> Addition<i128> {
  box = random_box(shape.map(size => min(size, sim.one_of([1, 2, 2, size]))))
  value = sim.one_of([0, 1, -1, 2, -3, -4, 5, -5, 6]) * quintillion / sim.one_of([1, 1, 100])
  add_to_box(box, value)
}

fn random_run(shape: [Int]) -> Run {
  var grid = Grid<i128>.new(shape, () => 0)
  additions = List.filled_by(1 + Sim.below(3), _ => huge_entry(shape))
  grid.add(additions)
  correction = huge_entry(shape)
  grid.correct(as_corrections([correction]))

  var last = huge_entry(shape).value
  new_slab = grid.grow(0, 1, () => replace(edit last, 0))
  magnitude = new_slab[0].abs() + (additions + [correction]).sum(entry => {
    entry.value.abs() * grid.read(entry.low, entry.high).size
  })

  kept = random_box(grid.shape)
  total = grid.total(kept.low, kept.high)
  cells = grid.read(kept.low, kept.high)
  Run { shape, additions, correction, new_slab, kept, cells, total, magnitude }
}

// Returns the kept box's total before the crop, and its cells after.
fn Run.answers<T: Summable>(self, number: fn(i128) -> T) -> (T, List<T>) {
  var table = Table<T>.zeros(@shape)
  entries = (@additions + [@correction]).map(entry => {
    Addition { low: entry.low, high: entry.high, value: number(entry.value) }
  })

  table.add(entries[..@additions.size])
  table.correct(as_corrections(entries[@additions.size..]))
  table.grow(0, 1, @new_slab.map(value => number(value)))
  total = table.total(@kept.low, @kept.high)
  table.crop(@kept.low, @kept.high)
  (total, all_cells(table))
}

test "no call panics within the bound, and none gives a wrong answer past it" (
  is_record: Bool,
  _run: u16,
) {
  set_time_limit(120s)
  sim.allow_panics(shapes_for_each_path.size)
  for shape in shapes_for_each_path {
    run = random_run(shape)

    // These values are well within the bound for an i128.
    expect run.answers(value => value) == (run.total, run.cells)

    (total, cells) = tasks.isolated(() => {
      if not is_record { return run.answers(value => Int(value)) }
      (total, cells) = run.answers(value => Tally { count: Int(value) })
      (total.count, cells.map(cell => cell.count))
    }) catch tasks.StopReport(stop) {
      expect stop.reason is :panic and run.magnitude > Int.max_value()
      continue
    }

    expect total == run.total and cells.map(cell => i128(cell)) == run.cells
  }
}
