// Takes values past README.md's bound on magnitudes, where any call may panic but none may give a
// wrong answer.
//
// The tests whose titles begin "unpromised" are of inputs that do work. Callers can't rely on that,
// but a change to the package shouldn't break them unnoticed.

import sim
import summedarea { Addition, Correction, Summable, Table }
import tasks
import ./drawing { Odds, random_batch, random_box, shapes_for_each_path }
import ./model { Grid, as_corrections }
import ./plain { PlainTable }
import ./shorthand { Corners, Tally, add_to_box, add_to_cell, all_cells, whole_total }

const quintillion = 1_000_000_000_000_000_000

test "making a table panics if a running total doesn't fit" {
  sim.allow_panics(1)
  expect tasks.isolated(
    () => Table<Int>.new([2], [Int.max_value(), 1]).total([0], [2])
  ) fails tasks.StopReport { .. }
}

test "a batch of additions panics if a running total doesn't fit" {
  sim.allow_panics(1)
  expect tasks.isolated(() => {
    var table = Table<Int>.zeros([4])
    table.add([Addition { low: [0], high: [4], value: 1 << 62 }])
    whole_total(table)
  }) fails tasks.StopReport { .. }
}

test "adding a small value panics if it takes a running total past the limit" {
  sim.allow_panics(1)
  expect tasks.isolated(() => {
    cells = List.filled_by(8 * 64, at => if at == 0 { Int.max_value() } else { 0 })
    var table = Table<Int>.new([8, 64], cells)
    table.add([add_to_cell([7, 63], 1)])
  }) fails tasks.StopReport { .. }
}

test "growing, reading and cropping panic if an answer doesn't fit" {
  sim.allow_panics(1)
  (huge, call) = (Int.max_value(), each(0..3))
  expect tasks.isolated(() => {
    var table = Table<Int>.new([3], [-huge, huge, huge])
    match call {
      0 => table.grow(0, 1, [1])
      1 => table.crop([1], [3])
      else => {
        table.crop([0], [2])
        table.add([add_to_cell([1], 1)])
        _ = table.read([0], [2])
      }
    }
  }) fails tasks.StopReport { .. }
}

test "a correction panics if a running total doesn't fit" {
  sim.allow_panics(1)
  expect tasks.isolated(() => {
    var table = Table<Int>.zeros([4])
    table.correct([Correction { low: [1], high: [3], value: 1 << 62 }])
  }) fails tasks.StopReport { .. }
}

// Two boxes whose values cancel, so that every cell and running total fits. Values are in
// quintillions.
data Cancelling { shape: List<Int>, boxes: List<(Corners, Int)>, total: Int }

const cancelling: List<Cancelling> = [
  Cancelling {
    shape: [4, 64],
    boxes: [
      (Corners { low: [0, 0], high: [1, 2] }, -4),
      (Corners { low: [1, 0], high: [2, 1] }, 6),
    ],
    total: -2,
  },
  Cancelling {
    shape: [4, 64],
    boxes: [
      (Corners { low: [0, 0], high: [1, 1] }, -5),
      (Corners { low: [1, 0], high: [2, 2] }, 5),
    ],
    total: 5,
  },
  Cancelling {
    shape: [4, 8, 8],
    boxes: [
      (Corners { low: [0, 0, 0], high: [1, 1, 2] }, -4),
      (Corners { low: [1, 0, 0], high: [2, 1, 1] }, 6),
    ],
    total: -2,
  },
]

fn Cancelling.whole_total<T: Summable>(self, number: fn(Int) -> T) -> T {
  var table = Table<T>.zeros(@shape)
  table.add(@boxes.map(((box, value)) => add_to_box(box, number(value * quintillion))))
  whole_total(table)
}

test "batches that are past an Int's bound give their totals in an i128" {
  case = cancelling[each(0..3)]
  expect case.whole_total(value => i128(value)) == case.total * quintillion
}

test "batches that are past the bound give their totals or panic, in an Int or a record" {
  sim.allow_panics(1)
  (case, is_record) = (cancelling[each(0..3)], each(true, false))
  is_allowed = tasks.isolated(() => {
    expected = case.total * quintillion
    if not is_record { return case.whole_total<Int>(value => value) == expected }
    case.whole_total(count => Tally { count }).count == expected
  }) catch tasks.StopReport(stop) {
    stop.reason is :panic
  }

  expect is_allowed
}

// One of each call, and what a plain grid of wide numbers says that they leave.
data Run {
  shape: List<Int>,
  additions: List<Addition<i128>>,
  correction: Addition<i128>,
  new_slab: List<i128>,
  kept: Corners,
  cells: List<i128>,
  total: i128,
  // The magnitudes of everything that's put in the cells, added up.
  magnitude: i128,
}

// Most boxes are near the origin, where they share corners and running totals.
fn huge_entry(shape: [Int]) -> Addition<i128> {
  box = random_box(shape.map(size => min(size, sim.one_of([1, 2, 2, size]))))
  value = sim.one_of([0, 1, -1, 2, -3, -4, 5, -5, 6]) * quintillion / sim.one_of([1, 1, 100])
  add_to_box(box, value)
}

fn random_run(shape: [Int]) -> Run {
  var grid = Grid<i128>.new(shape, () => 0)
  additions = List.filled_by(1 + Sim.below(3), _ => huge_entry(shape))
  grid.add(additions)
  correction = huge_entry(shape)
  grid.correct(as_corrections([correction]))

  var last = huge_entry(shape).value
  new_slab = grid.grow(0, 1, () => replace(edit last, 0))
  magnitude = new_slab[0].abs() + (additions + [correction]).sum(entry => {
    entry.value.abs() * grid.read(entry.low, entry.high).size
  })

  kept = random_box(grid.shape)
  total = grid.total(kept.low, kept.high)
  cells = grid.read(kept.low, kept.high)
  Run { shape, additions, correction, new_slab, kept, cells, total, magnitude }
}

// Returns the kept box's total before the crop, and its cells after.
fn Run.answers<T: Summable>(self, number: fn(i128) -> T) -> (T, List<T>) {
  var table = Table<T>.zeros(@shape)
  entries = (@additions + [@correction]).map(entry => {
    Addition { low: entry.low, high: entry.high, value: number(entry.value) }
  })

  table.add(entries[..@additions.size])
  table.correct(as_corrections(entries[@additions.size..]))
  table.grow(0, 1, @new_slab.map(value => number(value)))
  total = table.total(@kept.low, @kept.high)
  table.crop(@kept.low, @kept.high)
  (total, all_cells(table))
}

test "no call panics within the bound, and none gives a wrong answer past it" (
  is_record: Bool,
  _run: u16,
) {
  set_time_limit(120s)
  sim.allow_panics(shapes_for_each_path.size)
  for shape in shapes_for_each_path {
    run = random_run(shape)

    // These values are well within the bound for an i128.
    expect run.answers(value => value) == (run.total, run.cells)

    (total, cells) = tasks.isolated(() => {
      if not is_record { return run.answers(value => Int(value)) }
      (total, cells) = run.answers(value => Tally { count: Int(value) })
      (total.count, cells.map(cell => cell.count))
    }) catch tasks.StopReport(stop) {
      expect stop.reason is :panic and run.magnitude > Int.max_value()
      continue
    }

    expect total == run.total and cells.map(cell => i128(cell)) == run.cells
  }
}

test "unpromised: a lone cell can be the least Int, as it can the greatest" {
  value = each(Int.min_value(), Int.max_value())
  expect Table<Int>.new([2], [value, 0]).total([0], [2]) == value
  expect Table<Int>.new([2], [0, value]).total([1], [2]) == value
}

// The two values' magnitudes add up to too much, but every running total fits.
fn expect_to_cancel<T: Summable + Equal>(huge: T) {
  var table = Table<T>.zeros([8, 64])
  table.add([add_to_cell([0, 0], huge), add_to_cell([1, 9], huge.negated())])

  expect table.total([0, 0], [1, 64]) == huge
  expect whole_total(table) == T.zero()
}

test "unpromised: a batch that adds the greatest Int or i128 and its negation works" {
  expect_to_cancel(Int.max_value())
  expect_to_cancel(i128.max_value())
}

// This is the batch that `sweep_plane` is there for.
test "unpromised: one batch of huge records is swept on a plane without overflow" {
  rows = each(4, 9, 2100)
  var table = Table<Tally>.zeros([rows, 64])
  table.add([
    Addition { low: [0, 0], high: [1, 2], value: Tally { count: -3 * quintillion } },
    Addition { low: [1, 0], high: [2, 1], value: Tally { count: 5 * quintillion } },
  ])

  expect whole_total(table) == Tally { count: -quintillion }
}

// A record that tells the package when it's near an overflow.
data Gauge { level: Int }

Gauge is Summable {
  fn zero() -> Gauge { Gauge { level: 0 } }
  fn plus(self, other: Gauge) -> Gauge { Gauge { level: @level + other.level } }
  fn negated(self) -> Gauge { Gauge { level: -@level } }
  fn multiple_fits(value: Gauge, count: i128) -> Bool {
    value.level.abs() <= Int.max_value() / max(count, 1)
  }
}

test "unpromised: one batch of huge records that have `multiple_fits` works on three axes" {
  var table = Table<Gauge>.zeros([4, 8, 8])
  table.add([
    Addition { low: [0, 0, 0], high: [1, 1, 2], value: Gauge { level: -3 * quintillion } },
    Addition { low: [1, 0, 0], high: [2, 1, 1], value: Gauge { level: 5 * quintillion } },
  ])

  expect whole_total(table) == Gauge { level: -quintillion }
}

test "unpromised: huge Ints get each answer that the plain table gives" (
  from_zeros: Bool,
  shift: u8,
) {
  sim.allow_panics(1)
  shapes: List<List<Int>> = [[3], [2, 3], [2, 2, 3], [2, 2, 2, 2], [4, 64]]
  shape = shapes[Sim.below(shapes.size)]
  huge = Int.max_value() >> Int(shift % 3)
  values = [1, huge, -huge, -huge - 1]

  var cells = Grid<Int>.new(shape, () => 0).cells.map(cell => cell.value)
  if not from_zeros {
    for _ in 0..3 { cells[Sim.below(cells.size)] = sim.one_of(values) }
  }

  odds = Odds { single: 6, empty: 1 }
  batch = random_batch<Int>(shape, () => sim.one_of(values), odds, sizes: [0, 1, 2])
  box = random_box(shape)
  expected = tasks.isolated(() => {
    var plain = PlainTable<Int>.new(shape, cells)
    plain.add(batch)
    plain.total(box.low, box.high)
  }) catch _ {
    return
  }

  var table = if from_zeros { Table<Int>.zeros(shape) } else { Table<Int>.new(shape, cells) }
  table.add(batch)
  expect table.total(box.low, box.high) == expected
}

fn huge_tally() -> Tally {
  Tally { count: sim.one_of([-5, -3, -2, 2, 3, 5]) * quintillion }
}

test "unpromised: a swept plane of huge records takes each batch that the plain table does" (
  _run: u16,
) {
  sim.allow_panics(1)
  shape = [8, 64]
  batch = random_batch([3, 3], huge_tally, Odds {}, sizes: [2, 3, 4])
  zeros = List.filled(8 * 64, Tally.zero())
  expected = tasks.isolated(() => {
    var plain = PlainTable<Tally>.new(shape, zeros)
    plain.add(batch)
    plain.total([0, 0], shape)
  }) catch _ {
    return
  }

  var table = Table<Tally>.new(shape, zeros)
  table.add(batch)
  expect whole_total(table) == expected
}
