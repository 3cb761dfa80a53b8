// Tables of a user's own types, and of numbers that are wider than an Int.

import big
import sim
import summedarea { Correction, Summable, Table }
import ./drawing { Odds, marked_shapes, pick_shape, random_batch, random_int, shapes_for_each_path }
import ./model { Grid, expect_same_cells, expect_same_totals, expect_some_totals }
import ./shorthand { all_cells, whole_total }

// Hours on a clock, where adding a value often enough comes back to zero.
data Hour { number: Int }

Hour is Summable {
  fn zero() -> Hour { Hour { number: 0 } }
  fn plus(self, other: Hour) -> Hour { Hour { number: (@number + other.number) % 12 } }
  fn negated(self) -> Hour { Hour { number: (12 - @number) % 12 } }
}

fn random_hour() -> Hour { Hour { number: Sim.below(12) } }

// A row of switches, where each value is its own negation.
data Switches { bits: u8 }

Switches is Summable {
  fn zero() -> Switches { Switches { bits: 0 } }
  fn plus(self, other: Switches) -> Switches { Switches { bits: @bits ^ other.bits } }
  fn negated(self) -> Switches { self }
}

fn expect_the_laws<T: Summable + Equal>(next_value: fn() -> T) {
  before = Grid<T>.new([3, 2, 2], next_value)
  batch = random_batch(before.shape, next_value)
  var table = before.table(), after = copy before
  expect_same_totals(table, before)

  table.add(batch.reversed())
  after.add(batch)
  expect_same_totals(table, after)

  table.add(batch.map(entry => entry.negated()))
  expect_same_totals(table, before)
}

test "totals, batches and their negations are right for hours on a clock" (offset: u8) {
  expect_the_laws(() => Hour { number: (Sim.below(12) + offset) % 12 })
}

test "totals, batches and their negations are right for switches" (mask: u8) {
  expect_the_laws(() => Switches { bits: u8(Sim.below(256)) ^ mask })
}

// No `amount` but zero keeps the laws for these two types, so only tests cover their totals.
fn expect_the_laws_on_each_path<T: Summable + Equal>(next_value: fn() -> T) {
  for shape in shapes_for_each_path {
    before = Grid<T>.new(shape, next_value)
    batch = random_batch(shape, next_value, Odds {}, sizes: [1, 2, 3, 4])
    var table = before.table(), after = copy before
    table.add(batch.reversed())
    after.add(batch)
    expect_some_totals(table, after)

    table.add(batch.map(entry => entry.negated()))
    expect_some_totals(table, before)

    corrections = before.disjoint_corrections(batch)
    var corrected = copy before
    table.correct(corrections)
    corrected.correct(corrections)
    expect_some_totals(table, corrected)
  }
}

test "additions and corrections are right for hours and switches on each path" (offset: u8) {
  set_time_limit(120s)
  expect_the_laws_on_each_path(() => Hour { number: (Sim.below(12) + offset) % 12 })
  expect_the_laws_on_each_path(() => Switches { bits: u8(Sim.below(256)) ^ offset })
}

// On these grids, a batch of this many single cells is added to the cells themselves.
test "hours add up in a batch of many single cells and a few other boxes" (pick: u8) {
  set_time_limit(120s)
  var grid = Grid<Hour>.new(pick_shape(marked_shapes, pick), random_hour)
  var table = grid.table(), batch = random_batch(grid.shape, random_hour)
  for entry in random_batch(grid.shape, random_hour, Odds { single: 8 }, sizes: [50]) {
    batch.insert(Sim.below(batch.size + 1), entry)
  }

  table.add(batch)
  grid.add(batch)
  expect_same_cells(table, grid)
}

test "totals that an Int can't hold are right in an i128 or a big.Integer" (scale: Int) {
  expect_the_laws(() => i128(scale) * random_int())
  expect_the_laws(() => big.Integer.from_int(scale).pow(3).mul_int(random_int()))
}

// These are README.md's dollars.
type Usd = Decimal(2)

Usd is Summable {
  fn zero() -> Usd { 0 }
  fn plus(self, other: Usd) -> Usd { self + other }
  fn negated(self) -> Usd { -self }
  spec fn amount(self) -> Int { @units }
}

test "a table of dollars can be grown, corrected and cropped" {
  var table = Table<Usd>.new([2, 2], [0.10, 0.20, 1.00, 2.50])
  table.grow(1, 1, [0.05, 0.70])
  table.correct([Correction { low: [0, 1], high: [2, 2], value: 0.33 }])
  table.crop([0, 1], [2, 3])
  expect all_cells(table) == [0.33, 0.05, 0.33, 0.70]
  expect whole_total(table) == 1.41
}
