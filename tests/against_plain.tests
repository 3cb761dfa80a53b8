// Compares the package with the plain table, on grids that are large enough for its fast paths.

import big
import random
import sim
import summedarea { Addition, Summable, Table }
import ./drawing { Odds, pick_shape, random_batch, random_box, random_int }
import ./model { cell_count }
import ./plain { PlainTable }
import ./shorthand { origin_of, whole_total }

// Draws a shape of up to ten axes, some of which may have size 1.
fn random_shape(most_cells: Int) -> List<Int> {
  var shape = List<Int>(), room = most_cells
  longest = sim.one_of([2, 3, 6, 13, 90])
  for _ in 0..Sim.below(11) {
    size = min(room, longest - Sim.below(longest))
    shape.push(size)
    room /= size
  }

  shape
}

fn expect_agreement<T: Summable + Equal>(table: Table<T>, plain: PlainTable<T>) {
  origin = origin_of(plain.shape)
  expect whole_total(table) == plain.total(origin, plain.shape)

  // This box has the most corners.
  inner = plain.shape.map(size => min(1, size - 1))
  expect table.total(inner, plain.shape) == plain.total(inner, plain.shape)

  for _ in 0..12 {
    box = random_box(plain.shape, Odds { single: 1, empty: 1 })
    expect table.total(box.low, box.high) == plain.total(box.low, box.high)
    expect table.total(origin, box.high) == plain.total(origin, box.high)
  }
}

fn compare<T: Summable + Equal>(shape: [Int], from_zeros: Bool, next_value: fn() -> T) {
  palette = List.filled_by(7, _ => if from_zeros { T.zero() } else { next_value() })
  cells = List.filled_by(cell_count(shape), at => palette[at * at % 101 % 7])

  var table = if from_zeros { Table<T>.zeros(shape) } else { Table<T>.new(shape, cells) }
  var plain = PlainTable<T>.new(shape, cells)
  expect_agreement(table, plain)
  for _ in 0..3 {
    odds = Odds { single: sim.one_of([0, 4, 8]), empty: 1 }
    batch = random_batch(shape, next_value, odds, sizes: [1, 0, 2, 5, 40])
    table.add(batch)
    plain.add(batch)
    expect_agreement(table, plain)
  }
}

test "tables of Ints agree with the plain table" (from_zeros: Bool, room: u8) {
  set_time_limit(120s)
  compare(random_shape(3000 - Int(room)), from_zeros, random_int)
}

test "tables of values that own memory agree with the plain table" (from_zeros: Bool, scale: Int) {
  set_time_limit(120s)
  compare(random_shape(600), from_zeros, () => big.Integer.from_int(scale).mul_int(random_int()))
}

test "small copies of the benchmark's grids, and odd ones, agree with the plain table" (pick: u16) {
  set_time_limit(120s)
  shapes: List<List<Int>> = [
    [41, 70],
    [23, 5, 66],
    [5, 4, 3, 2, 8, 5],
    [2, 2, 2, 2, 2, 2, 2, 2, 2, 2],
    [1, 6, 1, 1, 5, 1, 64, 1],
    [2, 700],
    [700, 2],
    [1000],
  ]

  compare(pick_shape(shapes, pick / 2), pick % 2 == 0, random_int)
}

test "grids that outgrow the cache agree with the plain table" {
  set_time_limit(120s)
  shapes: List<List<Int>> = [[40, 50, 70], [4, 5, 27_000]]
  shape = shapes[each(0..2)]
  var rng = random.new(1)
  batch: List<Addition<Int>> = List.filled_by(60, _ => {
    high = shape.map(size => 1 + rng.below(size))
    Addition { low: high.map(end => Int(rng.below(end))), high, value: rng.below(2001) - 1000 }
  })

  cells = List.filled_by(shape[0] * shape[1] * shape[2], at => at % 251)
  var table = Table<Int>.new(shape, cells), plain = PlainTable<Int>.new(shape, cells)
  table.add(batch)
  plain.add(batch)
  for box in batch {
    expect table.total(box.low, box.high) == plain.total(box.low, box.high)
  }
}
