// Tables of a user's own types, and of numbers near the end of their range.

import big
import sim
import summedarea { Addition, Correction, Summable, Table }
import tasks
import ./drawing { Odds, marked_shapes, pick_shape, random_batch, random_int, shapes_for_each_path }
import ./model { Grid, expect_same_cells, expect_same_totals, expect_some_totals }
import ./shorthand { Tally, add_to_cell, all_cells, whole_total }

// Hours on a clock, where adding a value often enough comes back to zero.
data Hour { number: Int }

Hour is Summable {
  fn zero() -> Hour { Hour { number: 0 } }
  fn plus(self, other: Hour) -> Hour { Hour { number: (@number + other.number) % 12 } }
  fn negated(self) -> Hour { Hour { number: (12 - @number) % 12 } }
}

fn random_hour() -> Hour { Hour { number: Sim.below(12) } }

// A row of switches, where each value is its own negation.
data Switches { bits: u8 }

Switches is Summable {
  fn zero() -> Switches { Switches { bits: 0 } }
  fn plus(self, other: Switches) -> Switches { Switches { bits: @bits ^ other.bits } }
  fn negated(self) -> Switches { self }
}

fn expect_the_laws<T: Summable + Equal>(next_value: fn() -> T) {
  before = Grid<T>.new([3, 2, 2], next_value)
  batch = random_batch(before.shape, next_value)
  var table = before.table(), after = copy before
  expect_same_totals(table, before)

  table.add(batch.reversed())
  after.add(batch)
  expect_same_totals(table, after)

  table.add(batch.map(entry => entry.negated()))
  expect_same_totals(table, before)
}

test "the laws hold for hours on a clock" (offset: u8) {
  expect_the_laws(() => Hour { number: (Sim.below(12) + offset) % 12 })
}

test "the laws hold for switches" (mask: u8) {
  expect_the_laws(() => Switches { bits: u8(Sim.below(256)) ^ mask })
}

// No `amount` but zero keeps the laws for these two types, so only tests cover their totals.
fn expect_the_laws_on_each_path<T: Summable + Equal>(next_value: fn() -> T) {
  for shape in shapes_for_each_path {
    before = Grid<T>.new(shape, next_value)
    batch = random_batch(shape, next_value, Odds {}, sizes: [1, 2, 3, 4])
    var table = before.table(), after = copy before
    table.add(batch.reversed())
    after.add(batch)
    expect_some_totals(table, after)

    table.add(batch.map(entry => entry.negated()))
    expect_some_totals(table, before)

    corrections = before.disjoint_corrections(batch)
    var corrected = copy before
    table.correct(corrections)
    corrected.correct(corrections)
    expect_some_totals(table, corrected)
  }
}

test "the laws hold for hours and switches on each path" (offset: u8) {
  set_time_limit(120s)
  expect_the_laws_on_each_path(() => Hour { number: (Sim.below(12) + offset) % 12 })
  expect_the_laws_on_each_path(() => Switches { bits: u8(Sim.below(256)) ^ offset })
}

// On these grids, a batch of this many single cells is added to the cells themselves.
test "hours add up in a batch of many single cells and a few other boxes" (pick: u8) {
  set_time_limit(120s)
  var grid = Grid<Hour>.new(pick_shape(marked_shapes, pick), random_hour)
  var table = grid.table(), batch = random_batch(grid.shape, random_hour)
  for entry in random_batch(grid.shape, random_hour, Odds { single: 8 }, sizes: [50]) {
    batch.insert(Sim.below(batch.size + 1), entry)
  }

  table.add(batch)
  grid.add(batch)
  expect_same_cells(table, grid)
}

test "the laws hold for totals that an Int can't hold" (scale: Int) {
  expect_the_laws(() => i128(scale) * random_int())
  expect_the_laws(() => big.Integer.from_int(scale).pow(3).mul_int(random_int()))
}

// These are README.md's dollars.
type Usd = Decimal(2)

Usd is Summable {
  fn zero() -> Usd { 0 }
  fn plus(self, other: Usd) -> Usd { self + other }
  fn negated(self) -> Usd { -self }
  spec fn amount(self) -> Int { @units }
}

test "a table of dollars can be grown, corrected and cropped" {
  var table = Table<Usd>.new([2, 2], [0.10, 0.20, 1.00, 2.50])
  table.grow(1, 1, [0.05, 0.70])
  table.correct([Correction { low: [0, 1], high: [2, 2], value: 0.33 }])
  table.crop([0, 1], [2, 3])
  expect all_cells(table) == [0.33, 0.05, 0.33, 0.70]
  expect whole_total(table) == 1.41
}

test "an Int's whole range can be used" {
  value = each(Int.min_value(), Int.max_value())
  expect Table<Int>.new([2], [value, 0]).total([0], [2]) == value
  expect Table<Int>.new([2], [0, value]).total([1], [2]) == value
}

test "a running total that overflows is a panic" {
  sim.allow_panics(1)
  expect tasks.isolated(
    () => Table<Int>.new([2], [Int.max_value(), 1]).total([0], [2])
  ) fails tasks.StopReport { .. }
}

test "a batch that overflows is a panic" {
  sim.allow_panics(1)
  expect tasks.isolated(() => {
    var table = Table<Int>.zeros([4])
    table.add([Addition { low: [0], high: [4], value: 1 << 62 }])
    whole_total(table)
  }) fails tasks.StopReport { .. }
}

test "nothing overflows while the magnitudes of all that's put in add up to an Int" (seed: u8) {
  shape = [3, 2, 3]
  var grid = Grid<Int>.new(shape, () => random_int() % (Int(seed) + 1))
  var batch = random_batch(shape, random_int)
  var magnitudes = Grid<Int>.new(shape, () => 0)
  magnitudes.add(batch.map(entry => Addition { ..entry, value: entry.value.abs() }))
  magnitude = magnitudes.total([0, 0, 0], shape) + grid.cells.sum(cell => cell.value.abs())

  scale = Int.max_value() / max(magnitude, 1)
  for edit cell in grid.cells { cell.value *= scale }
  for edit entry in batch {
    // An empty box puts nothing in, so the bound doesn't limit its value.
    is_empty = any axis in 0..shape.size { entry.low[axis] == entry.high[axis] }
    entry.value = if is_empty { Int.max_value() } else { entry.value * scale }
  }

  var table = grid.table()
  table.add(batch)
  grid.add(batch)
  expect_same_totals(table, grid)
}

test "a huge cell that's in every corner's running total doesn't overflow a query" {
  dimensions = each(1..=9)
  cells = List.filled_by(1 << dimensions, at => if at == 0 { Int.max_value() - 600 } else { 1 })
  table = Table<Int>.new(List.filled(dimensions, 2), cells)
  expect table.total(List.filled(dimensions, 1), table.shape) == 1
}

// The two values' magnitudes add up to too much, but every running total fits. These batches work,
// though past the bound not every such batch does.
fn expect_to_cancel<T: Summable + Equal>(huge: T) {
  var table = Table<T>.zeros([8, 64])
  table.add([add_to_cell([0, 0], huge), add_to_cell([1, 9], huge.negated())])

  expect table.total([0, 0], [1, 64]) == huge
  expect whole_total(table) == T.zero()
}

test "a batch's huge values can cancel" {
  expect_to_cancel(Int.max_value())
  expect_to_cancel(i128.max_value())
}

test "a record's huge values can cancel in a plane, with no help from its type" {
  (rows, quintillion) = (each(4, 9, 2100), 1_000_000_000_000_000_000)
  var table = Table<Tally>.zeros([rows, 64])
  table.add([
    Addition { low: [0, 0], high: [1, 2], value: Tally { count: -3 * quintillion } },
    Addition { low: [1, 0], high: [2, 1], value: Tally { count: 5 * quintillion } },
  ])

  expect whole_total(table) == Tally { count: -quintillion }
}

// A record that tells the package when it's near an overflow.
data Gauge { level: Int }

Gauge is Summable {
  fn zero() -> Gauge { Gauge { level: 0 } }
  fn plus(self, other: Gauge) -> Gauge { Gauge { level: @level + other.level } }
  fn negated(self) -> Gauge { Gauge { level: -@level } }
  fn multiple_fits(value: Gauge, count: i128) -> Bool {
    value.level.abs() <= Int.max_value() / max(count, 1)
  }
}

test "with `multiple_fits`, they can cancel in three dimensions too" {
  quintillion = 1_000_000_000_000_000_000
  var table = Table<Gauge>.zeros([4, 8, 8])
  table.add([
    Addition { low: [0, 0, 0], high: [1, 1, 2], value: Gauge { level: -3 * quintillion } },
    Addition { low: [1, 0, 0], high: [2, 1, 1], value: Gauge { level: 5 * quintillion } },
  ])

  expect whole_total(table) == Gauge { level: -quintillion }
}

test "a small batch that takes a running total past the limit is a panic" {
  sim.allow_panics(1)
  expect tasks.isolated(() => {
    cells = List.filled_by(8 * 64, at => if at == 0 { Int.max_value() } else { 0 })
    var table = Table<Int>.new([8, 64], cells)
    table.add([add_to_cell([7, 63], 1)])
  }) fails tasks.StopReport { .. }
}
