// Counts the arithmetic that each call does.

import sim
import summedarea { Addition, Summable, Table }
import ./model { SmallShape, random_batch }

port Meter {
  tick()
}

type Counter { ticks: Int = 0 }

Counter is Meter {
  fn tick(edit self) { @ticks += 1 }
}

with Meter = Counter {}

// Each addition or negation of one of these is a tick.
data Metered {}

Metered is Summable {
  fn zero() -> Metered { Metered {} }
  fn plus(self, _other: Metered) -> Metered { ticked() }
  fn negated(self) -> Metered { ticked() }
}

fn ticked() -> Metered {
  Meter.tick()
  Metered {}
}

test "a query's cost goes by its dimensions, and not by its volume" {
  dimensions = each(1..=5)
  table = Table<Metered>.zeros(List.filled(dimensions, 10))
  _ = table.total(List.filled(dimensions, 1), List.filled(dimensions, 2))
  one_cell = Meter.ticks
  expect 1 << dimensions <= one_cell <= 3 << dimensions

  _ = table.total(List.filled(dimensions, 1), List.filled(dimensions, 9))
  expect Meter.ticks - one_cell == one_cell
}

test "building a table costs one sweep per dimension" {
  _ = Table<Metered>.new([4, 5, 6], List.filled(120, Metered {}))
  expect Meter.ticks <= 3 * 120
}

test "a batch costs its corners and 2d + 1 sweeps" (sizes: SmallShape) {
  shape = sizes.map(size => Int(size))
  batch = random_batch(shape, () => Metered {})
  var table = Table<Metered>.zeros(shape), cells = 1
  for size in shape { cells *= size }
  table.add(batch)
  expect Meter.ticks <= batch.size * (2 << shape.size) + (2 * shape.size + 1) * cells
}

test "a thousand large boxes share their sweeps" {
  var table = Table<Metered>.zeros([40, 40])
  table.add(List.filled(1000, Addition { low: [1, 1], high: [39, 39], value: Metered {} }))
  expect Meter.ticks <= 1000 * 8 + 5 * 1600
}

test "axes of size 1 cost no corners, memory or stack" {
  flat = List.filled(200_000, 1)
  origin = List.filled(200_000, 0)
  var table = Table<Int>.new(flat + [3] + flat, [1, 2, 4])
  table.add([Addition { low: origin + [0] + origin, high: flat + [2] + flat, value: 10 }])
  expect table.total(origin + [1] + origin, flat + [3] + flat) == 16
}

test "a batch needs room for a few slabs, and not for a second grid" {
  var table = Table<Int>.zeros([400, 400])
  batch = List.filled(10, Addition { low: [1, 1], high: [399, 399], value: 1 })
  slab_bytes = 400 * 8
  expect sim.bytes_allocated(() => table.add(batch)) <= 6 * slab_bytes
}
