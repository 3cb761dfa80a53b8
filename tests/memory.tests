// Holds each call to the memory that README.md allows it, at its peak.

import random
import runtime
import sim
import summedarea { Addition, Summable, Table }
import tasks
import ./drawing { random_box }
import ./model { box_cell_count, cell_count }
import ./shorthand {
  Corners, add_to_all, add_to_box, add_to_cell, origin_of, set_all, set_cell, whole_total,
}

// A value this small lets a batch outweigh a grid that's too large for the cache.
data Byte { bits: u8 }

Byte is Summable {
  fn zero() -> Byte { Byte { bits: 0 } }
  fn plus(self, other: Byte) -> Byte { Byte { bits: @bits +% other.bits } }
  fn negated(self) -> Byte { Byte { bits: 0 -% @bits } }
}

// A compact copy of an entry has two Ints and a value, which is padded to a third.
const entry_bytes = 24

// Fails if the table and its batch ever need more than three copies of the batch and five slabs.
fn add_in_limited_memory(shape: [Int], batch: [Addition<Byte>]) {
  cells = cell_count(shape)
  memory = cells + 3 * batch.size * entry_bytes + 5 * (cells / shape[0])
  added = batch.sum(entry => box_cell_count(entry.low, entry.high) * entry.value.bits)
  tasks.isolated(limits: tasks.Limits { memory }, () => {
    var table = Table<Byte>.zeros(shape)
    table.add(batch)

    // A first batch can take a way of its own.
    table.add(batch)
    expect whole_total(table).bits == u8.wrap(2 * added)
  })
}

test "a batch needs room for a few slabs, and not for a second grid" {
  var table = Table<Int>.zeros([400, 400])
  batch = List.filled(10, Addition { low: [1, 1], high: [399, 399], value: 1 })
  slab_bytes = 400 * 8
  expect sim.bytes_allocated(() => table.add(batch)) <= 6 * slab_bytes
}

test "a large batch for one slab needs no more than three copies of itself" {
  entry = Addition { low: [1, 1, 1], high: [2, 300, 400], value: Byte { bits: 1 } }
  add_in_limited_memory([4, 365, 500], List.filled(100_000, entry))
}

// Draws a box that stops short of each far edge, so that it has an end to keep on every axis.
fn inner_box(shape: [Int]) -> Corners { random_box(shape.map(size => size - 1)) }

// These grids' slabs outgrow the cache, and so do the slabs within some. The fewer different boxes
// a batch has, the more of it falls on one slab.
test "no batch needs more than three copies of itself and a few slabs" (_run: u16) {
  set_time_limit(120s)
  shapes: List<List<Int>> = [[9, 365, 400], [4, 4, 33_000], [5, 4, 2100, 64], [4, 4, 4, 33_000]]

  shape = shapes[Sim.below(shapes.size)]
  boxes = List.filled_by(sim.one_of([1, 2, 5, 40]), _ => {
    if Sim.below(2) == 0 { random_box(shape) } else { inner_box(shape) }
  })

  batch = List.filled_by(sim.one_of([100_000, 10_000, 3]), at => {
    add_to_box(boxes[at % boxes.size], Byte { bits: 1 })
  })

  add_in_limited_memory(shape, batch)
}

test "many single cells need no second grid, with or without a larger box among them" {
  shape = [40] + List.filled(12, 2)
  value = Byte { bits: 1 }
  var batch = List.filled(each(300, 900), add_to_cell(origin_of(shape), value))
  if each(true, false) { batch.push(add_to_all(shape, value)) }
  add_in_limited_memory(shape, batch)
}

test "cropping most of a table away frees its memory" {
  tasks.isolated(limits: tasks.Limits { memory: 150_000 }, () => {
    var tables = List<Table<Byte>>()
    for _ in 0..5 {
      var table = Table<Byte>.zeros([100, 1000])
      table.crop([50, 0], [52, 1000])
      tables.push(table)
    }

    expect tables.all(table => table.shape == [2, 1000])
  })
}

// Each cell has its day's number.
fn numbered_days(ages: Int, prices: Int) -> Table<Int> {
  Table.new([730, ages, prices], List.filled_by(730 * ages * prices, at => at / (ages * prices)))
}

fn keep_last_days(edit table: Table<Int>, days: Int) {
  table.crop([table.shape[0] - days, 0, 0], copy table.shape)
}

test "ten large tables that are cropped in steps fit in 250 MiB" {
  set_time_limit(5m)
  tasks.isolated(limits: tasks.Limits { memory: 250 << 20 }, () => {
    var tables = List<Table<Int>>()
    for _ in 0..10 {
      var table = numbered_days(100, 200)
      for days in [365, 183, 92, 46, 23, 12, 7] { keep_last_days(edit table, days) }
      tables.push(table)
    }

    for table in tables {
      expect table.shape == [7, 100, 200] and whole_total(table) == 101_640_000
    }
  })
}

// This is exact within `tasks.isolated`, if that has a limit on memory.
fn memory_left() -> Int {
  runtime.read(:memory_left) else panic("there's no limit on memory")
}

test "a table that drops one day at a time gives its memory back, and can grow again" {
  set_time_limit(120s)
  tasks.isolated(limits: tasks.Limits { memory: 10 << 20 }, () => {
    at_first = memory_left()
    var table = numbered_days(10, 20)
    for days in reverse 7..730 { keep_last_days(edit table, days) }
    expect whole_total(table) == 1_016_400
    expect at_first - memory_left() <= 4 * 1400 * 8

    table.grow(0, 1, List.filled(200, 730))
    expect whole_total(table) == 1_162_400
  })
}

test "a table holds none of the spare room that its caller freed from a list" {
  tasks.isolated(limits: tasks.Limits { memory: 10 << 20 }, () => {
    at_first = memory_left()
    var cells = List<Int>.filled(1_000_000, 1)
    cells.truncate(2000)
    cells.shrink_to_fit()
    var table = Table<Int>.new([10, 200], cells)
    table.crop([3, 0], [10, 200])
    expect whole_total(table) == 1400
    expect at_first - memory_left() <= 4 * 1400 * 8
  })
}

type Source = zeros | filled_list | pushed_list

fn table_from(source: Source, shape: [Int]) -> Table<Int> {
  match source {
    :zeros => Table<Int>.zeros(shape)
    :filled_list => Table.new(shape, List.filled(cell_count(shape), 1))
    :pushed_list => {
      var cells = List<Int>()
      while cells.size < cell_count(shape) { cells.push(1) }
      Table.new(shape, cells)
    }
  }
}

// Cuts up to a part of one axis away, from either end or both.
fn crop_a_part(edit table: Table<Int>, part: Int, edit rng: random.Rng) {
  axis = rng.below(table.shape.size)
  cut = rng.below(table.shape[axis].ceil_div(part) + 1)
  var low = origin_of(table.shape), high = copy table.shape
  low[axis] = rng.below(cut + 1)
  high[axis] -= cut - low[axis]
  table.crop(low, high)
}

test "after any crop, a table holds at most four times what its cells need" (
  source: Source,
  seed: u32,
) {
  set_time_limit(120s)
  shapes: List<List<Int>> = [[9000], [130, 70], [33, 16, 16], [4, 50, 41]]
  (shape, part) = (shapes[Sim.below(shapes.size)], sim.one_of([1, 2, 3, 8]))
  tasks.isolated(limits: tasks.Limits { memory: 1 << 30 }, () => {
    at_first = memory_left()
    var table = table_from(source, shape), rng = random.new(seed)
    for _ in 0..40 {
      axis = rng.below(shape.size)
      match rng.below(10) {
        0 => table.grow_zeros(axis, 1 + rng.below(shape[axis] / 2))
        1 => {
          var slab = copy table.shape
          slab[axis] = 1
          table.grow(axis, 1, List.filled(cell_count(slab), 1))
        }
        2 => table.add([add_to_all(table.shape, 1)])
        3 => table.correct([set_all(table.shape, 1)])
        else => {
          crop_a_part(edit table, part, edit rng)

          // A large list is rounded up to a page, and the shape takes a little.
          expect at_first - memory_left() <= 4 * 8 * cell_count(table.shape) + 4096
        }
      }
    }
  })
}

test "a thousand nightly moves need no second grid, whichever half comes first" {
  set_time_limit(120s)
  is_crop_first = each(true, false)
  (days, day_cells) = (50, 200)
  tasks.isolated(limits: tasks.Limits { memory: days * day_cells * 8 * 5 / 4 }, () => {
    var table = Table<Int>.zeros([days, 4, 50])
    for night in 1..=1000 {
      if is_crop_first { table.crop([1, 0, 0], [days, 4, 50]) }
      table.grow(0, 1, List.filled(day_cells, night))
      if not is_crop_first { table.crop([1, 0, 0], [days + 1, 4, 50]) }
    }

    expect table.read([0, 3, 49], [days, 4, 50]) == List.filled_by(days, day => 951 + day)
  })
}

test "corrections need a byte for each cell, and no second grid or copy of the batch" {
  side = 256
  batch = List.filled_by(side * side / 2, at => set_cell<Int>([at / side, at % side], 1))

  // Each of the two large lists is rounded up by a page, and a third page holds the small ones.
  tasks.isolated(limits: tasks.Limits { memory: side * side * (8 + 1) + 3 * 4096 }, () => {
    var table = Table<Int>.zeros([side, side])
    table.correct(batch)
    expect whole_total(table) == batch.size
  })
}
