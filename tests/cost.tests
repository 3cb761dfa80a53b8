// Counts the arithmetic that each call does.

import sim
import summedarea { Addition, Correction, Summable, Table }
import ./drawing { SmallShape, random_batch, random_box }
import ./model { cell_count }
import ./shorthand { add_to_all, add_to_box, add_to_cell, origin_of, set_all, set_cell }

port Meter {
  tick()
}

type Counter { ticks: Int = 0 }

Counter is Meter {
  fn tick(edit self) { @ticks += 1 }
}

with Meter = Counter {}

// Each addition or negation of one of these is a tick. One that `is_huge` says that any sum of its
// copies could overflow.
data Metered { is_huge: Bool = false }

Metered is Summable {
  fn zero() -> Metered { Metered {} }
  fn plus(self, _other: Metered) -> Metered { ticked() }
  fn negated(self) -> Metered { ticked() }
  fn multiple_fits(value: Metered, _count: i128) -> Bool { not value.is_huge }
}

fn ticked() -> Metered {
  Meter.tick()
  Metered {}
}

test "a query's cost goes by its dimensions, and not by its volume" {
  dimensions = each(1..=5)
  table = Table<Metered>.zeros(List.filled(dimensions, 10))
  _ = table.total(List.filled(dimensions, 1), List.filled(dimensions, 2))
  one_cell = Meter.ticks
  expect 1 << dimensions <= one_cell <= 3 << dimensions

  _ = table.total(List.filled(dimensions, 1), List.filled(dimensions, 9))
  expect Meter.ticks - one_cell == one_cell
}

test "a query in 6 to 11 dimensions costs only its corners" {
  dimensions = each(6..=11)
  table = Table<Metered>.zeros(List.filled(dimensions, 3))
  _ = table.total(List.filled(dimensions, 1), List.filled(dimensions, 2))
  one_cell = Meter.ticks
  expect 1 << dimensions <= one_cell <= 2 << dimensions

  _ = table.total(List.filled(dimensions, 1), table.shape)
  expect Meter.ticks - one_cell == one_cell
}

test "a query has no corners on the axes where it starts at the edge" {
  inner = each(0..=10)
  table = Table<Metered>.zeros(List.filled(10, 2))
  _ = table.total(List.filled_by(10, axis => Int(axis < inner)), table.shape)
  expect Meter.ticks <= 2 << inner
}

test "building a table costs one sweep per dimension" {
  _ = Table<Metered>.new([4, 5, 6], List.filled(120, Metered {}))
  expect Meter.ticks <= 3 * 120
}

test "a batch costs its corners and 2d + 1 sweeps" (shape: SmallShape) {
  batch = random_batch(shape, () => Metered {})
  var table = Table<Metered>.zeros(shape)
  table.add(batch)
  expect Meter.ticks <= batch.size * (2 << shape.size) + (2 * shape.size + 1) * cell_count(shape)
}

// These boxes stop short of each edge, so they have every corner. Between them they start at as
// many slabs as they can.
fn inner_boxes(shape: [Int], count: Int) -> List<Addition<Metered>> {
  List.filled_by(count, at => Addition {
    low: shape.map(size => at % (size - 1)),
    high: shape.map(size => size - 1),
    value: Metered {},
  })
}

test "a swept batch of a few boxes costs two sweeps, and the slabs where they start or end" {
  shapes: List<List<Int>> = [[60, 64], [41, 8, 9], [30, 8, 64], [50, 3, 3, 3, 3]]
  (shape, count) = (shapes[each(0..4)], each(1, 3))
  var table = Table<Metered>.zeros(shape)
  table.add(inner_boxes(shape, count))

  cells = cell_count(shape)
  marking = (count + 1) * (2 * shape.size - 1) * (cells / shape[0])
  expect cells <= Meter.ticks <= count * (2 << shape.size) + 2 * cells + marking
}

// Marking the one slab where this box starts would take several sweeps of that slab.
test "a lone box costs less than one sweep of the slab where it starts" {
  var table = Table<Metered>.zeros([4, 40, 64])
  table.add([Addition { low: [3, 39, 1], high: [4, 40, 9], value: Metered {} }])
  expect Meter.ticks < 40 * 64
}

// A grid that outgrows the cache is swept however many boxes there are. So are the last one's
// slabs.
test "a swept batch with ends at every slab costs its corners and 2d + 1 sweeps" {
  set_time_limit(120s)
  shapes: List<List<Int>> = [[2100, 64], [52, 51, 50], [20, 9, 9, 9, 9], [4, 2100, 64]]
  shape = shapes[each(0..4)]
  var table = Table<Metered>.zeros(shape)
  table.add(inner_boxes(shape, 2100))

  cells = cell_count(shape)
  expect cells <= Meter.ticks <= 2100 * (2 << shape.size) + (2 * shape.size + 1) * cells
}

test "a first batch of single cells costs one write each, and one sweep per dimension" {
  var table = Table<Metered>.zeros([9, 8, 8])
  table.add(List.filled(500, add_to_cell([1, 2, 3], Metered {})))
  expect Meter.ticks <= 500 + 3 * cell_count(table.shape)
}

test "a second batch of single cells doesn't cost their corners" {
  var table = Table<Metered>.zeros(List.filled(10, 2))
  origin = add_to_cell(origin_of(table.shape), Metered {})
  table.add(List.filled(500, origin))
  first = Meter.ticks
  table.add(List.filled(500, origin))
  expect Meter.ticks - first <= 500 + 3 * 10 * cell_count(table.shape)
}

type History = blank | from_cells | added_to | corrected | cropped | grown

fn table_after(history: History, shape: [Int], value: Metered) -> Table<Metered> {
  var table = Table<Metered>.zeros(shape)
  match history {
    :blank => {}
    :from_cells => table = Table.new(shape, List.filled(cell_count(shape), value))
    :added_to => table.add([add_to_all(shape, value)])
    :corrected => table.correct([set_all(shape, value)])
    :cropped | :grown => {
      table.grow(0, 1, List.filled(cell_count(shape[1..]), value))
      if history is :cropped { table.crop(origin_of(shape), shape) }
    }
  }

  table
}

// Draws a batch of single cells, with a few other boxes anywhere among them.
test "single cells cost one write each and a few sweeps per dimension, on any table" (
  history: History,
  value: Metered,
  _run: u16,
) {
  set_time_limit(120s)
  shapes: List<List<Int>> = [
    [50],
    [9, 64],
    [4, 8, 8],
    [4, 4, 4, 4, 4],
    [3, 1, 3, 3, 1, 3, 3, 3],
    [2, 2, 2, 2, 2, 2, 2, 2, 2, 2],
  ]

  var table = table_after(history, shapes[Sim.below(shapes.size)], value)
  shape = copy table.shape

  // The nearer a cell is to the origin, the more corners it has.
  reach = sim.one_of([1, 2, 64])
  points = List.filled_by(5, _ => shape.map(size => Int(Sim.below(min(size, reach)))))
  singles = (1 << Sim.below(12)) + Sim.below(8)
  var batch = List.filled_by(singles, at => add_to_cell(points[at % points.size], value))

  boxes = Sim.below(3)
  for _ in 0..boxes {
    batch.insert(Sim.below(batch.size + 1), add_to_box(random_box(shape), value))
  }

  before = Meter.ticks
  table.add(batch)
  dimensions = shape.count(size => size > 1)
  expect Meter.ticks - before
    <= singles + boxes * (2 << dimensions) + (6 * dimensions + 1) * cell_count(shape)
}

test "a thousand large boxes share their sweeps" {
  var table = Table<Metered>.zeros([40, 40])
  table.add(List.filled(1000, Addition { low: [1, 1], high: [39, 39], value: Metered {} }))
  expect Meter.ticks <= 1000 * 8 + 5 * 1600
}

// A subtraction is two ticks, and this box has 4 x 5 x 6 cells with those that border it.
test "reading costs one sweep per dimension of the box and its border" {
  _ = Table<Metered>.zeros([40, 40, 40]).read([20, 20, 20], [23, 24, 25])
  expect Meter.ticks <= 2 * 3 * 120
}

test "cropping costs one sweep per dimension of the box and its border" {
  var table = Table<Metered>.zeros([40, 40, 40])
  table.crop([20, 20, 20], [23, 24, 25])
  expect Meter.ticks <= 2 * 3 * 120
}

test "growing does the arithmetic of d + 1 sweeps of the new cells, along any axis" {
  var table = Table<Metered>.zeros([40, 40, 40])
  table.grow(each(0..3), 2, List.filled(3200, Metered {}))
  expect Meter.ticks <= 4 * 3200
}

// One subtraction and one addition are three ticks.
test "corrections cost 2d sweeps, however many there are" {
  var table = Table<Metered>.zeros([10, 20, 30])
  table.correct(List.filled_by(each(1, 600), at => set_cell([4, at / 30, at % 30], Metered {})))
  expect Meter.ticks <= 3 * 3 * 6000
}

test "corrections that have no cells cost no sweep" {
  var table = Table<Metered>.zeros([10, 20])
  table.correct(List.filled(each(0, 3), Correction {
    low: [1, 5],
    high: [9, 5],
    value: Metered {},
  }))

  expect Meter.ticks == 0
}
