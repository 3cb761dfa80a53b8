// A plain grid that visits its cells one by one, and ways to draw inputs for it.

import sim
import summedarea { Addition, Correction, Summable, Table }
import ./shorthand { all_cells }

pub data Cell<T: Summable> { point: List<Int>, value: T }
pub data Grid<T: Summable> { shape: List<Int>, cells: List<Cell<T>> }
pub data Corners { low: List<Int>, high: List<Int> }

// A caller's record of one integer, with only the members that it has to have.
pub data Tally { count: Int }

pub Tally is Summable {
  fn zero() -> Tally { Tally { count: 0 } }
  fn plus(self, other: Tally) -> Tally { Tally { count: @count + other.count } }
  fn negated(self) -> Tally { Tally { count: -@count } }
}

// It's small enough for a test to try every box.
pub type SmallShape = List<SmallSize> where it.size <= 4
pub type SmallSize = Int where 1 <= it <= 3

// Between them, these take each way of making a table and reading a total. A batch of up to four
// boxes is marked on the first seven. It's swept on the last two, and so are the last one's slabs.
pub const shapes_for_each_path: List<List<Int>> = [
  [9],
  [7, 3],
  [3, 8, 2],
  [2, 3, 6, 2],
  [2, 2, 2, 2, 2, 2],
  [2, 2, 2, 2, 2, 2, 2],
  [2, 2, 2, 2, 1, 2, 2, 2, 2],
  [11, 64],
  [8, 8, 64],
]

pub fn Grid.new(shape: [Int], next_value: fn() -> T) -> Grid<T> {
  Grid { shape, cells: points(shape).map(point => Cell { point, value: next_value() }) }
}

pub fn Grid.table(self) -> Table<T> { Table.new(@shape, @cells.map(cell => cell.value)) }

pub fn Grid.total(self, low: [Int], high: [Int]) -> T {
  var total = T.zero()
  for cell in @cells {
    if is_inside(cell.point, low, high) { total = total.plus(cell.value) }
  }

  total
}

pub fn Grid.read(self, low: [Int], high: [Int]) -> List<T> {
  @cells.filter(cell => is_inside(cell.point, low, high)).map(cell => cell.value)
}

pub fn Grid.add(edit self, batch: [Addition<T>]) {
  for entry in batch {
    for edit cell in @cells {
      if is_inside(cell.point, entry.low, entry.high) { cell.value = cell.value.plus(entry.value) }
    }
  }
}

pub fn Grid.correct(edit self, batch: [Correction<T>]) {
  for entry in batch {
    for edit cell in @cells {
      if is_inside(cell.point, entry.low, entry.high) { cell.value = entry.value }
    }
  }
}

pub fn Grid.has_cell_in_both(self, one: Correction<T>, other: Correction<T>) -> Bool {
  @cells.any(cell => {
    is_inside(cell.point, one.low, one.high) and is_inside(cell.point, other.low, other.high)
  })
}

pub fn Grid.crop(edit self, low: [Int], high: [Int]) {
  @cells.retain(cell => is_inside(cell.point, low, high))
  for axis, start in low {
    @shape[axis] = high[axis] - start
    for edit cell in @cells { cell.point[axis] -= start }
  }
}

// Returns the new cells, as a table is to be given them.
pub fn Grid.grow(edit self, axis: Int, count: Int, next_value: fn() -> T) -> List<T> {
  var shape = copy @shape
  shape[axis] = count
  var more = Grid<T>.new(shape, next_value).cells
  for edit cell in more { cell.point[axis] += @shape[axis] }

  @shape[axis] += count
  @cells.extend(more)
  @cells.sort_with((a, b) => a.point < b.point)
  more.map(cell => cell.value)
}

fn is_inside(point: [Int], low: [Int], high: [Int]) -> Bool {
  every axis in 0..point.size { low[axis] <= point[axis] < high[axis] }
}

pub fn cell_count(shape: [Int]) -> Int {
  var count = 1
  for size in shape { count *= size }
  count
}

// Every point of a grid, with the last axis varying fastest.
fn points(shape: [Int]) -> List<List<Int>> {
  var all: List<List<Int>> = [[]]
  for size in shape {
    all = all.flat_map(point => List.filled_by(size, at => point + [at]))
  }

  all
}

// Every box that fits a grid, including the empty ones.
pub fn boxes(shape: [Int]) -> List<Corners> {
  var all: List<Corners> = [Corners { low: [], high: [] }]
  for size in shape {
    for box in all.take() {
      for high in 0..=size {
        for low in 0..=high {
          all.push(Corners { low: box.low + [low], high: box.high + [high] })
        }
      }
    }
  }

  all
}

pub fn expect_same_cells<T: Summable + Equal>(table: Table<T>, grid: Grid<T>) {
  expect table.shape == grid.shape
  expect all_cells(table) == grid.cells.map(cell => cell.value)
}

pub fn expect_same_totals<T: Summable + Equal>(table: Table<T>, grid: Grid<T>) {
  for box in boxes(grid.shape) {
    expect table.total(box.low, box.high) == grid.total(box.low, box.high)
  }
}

// For a grid that has too many boxes to try them all.
pub fn expect_some_totals<T: Summable + Equal>(table: Table<T>, grid: Grid<T>) {
  // These are the whole grid, and the box that has the most corners.
  for start in [0, 1] {
    low = grid.shape.map(size => min(start, size - 1))
    expect table.total(low, grid.shape) == grid.total(low, grid.shape)
  }

  for _ in 0..4 {
    box = random_box(grid.shape)
    expect table.total(box.low, box.high) == grid.total(box.low, box.high)
  }
}

pub fn random_int() -> Int { Sim.below(2001) - 1000 }

// Draws a box that has at least one cell.
pub fn random_box(shape: [Int]) -> Corners {
  high = shape.map(size => 1 + Sim.below(size))
  Corners { low: high.map(end => Int(Sim.below(end))), high }
}

// Draws up to six entries. About one in eight has an empty box.
pub fn random_batch<T: Summable>(shape: [Int], next_value: fn() -> T) -> List<Addition<T>> {
  List.filled_by(Sim.below(7), _ => {
    var box = random_box(shape)
    if shape.size > 0 and Sim.below(8) == 7 {
      axis = Sim.below(shape.size)
      box.low[axis] = box.high[axis]
    }

    Addition { low: box.low, high: box.high, value: next_value() }
  })
}

pub fn as_corrections<T: Summable>(batch: [Addition<T>]) -> List<Correction<T>> {
  batch.map(entry => Correction { low: entry.low, high: entry.high, value: entry.value })
}

// Makes corrections of a batch's entries, leaving out each that overlaps one that's been kept.
pub fn Grid.disjoint_corrections(self, batch: [Addition<T>]) -> List<Correction<T>> {
  var kept = List<Correction<T>>()
  for entry in as_corrections(batch) {
    if not kept.any(earlier => @has_cell_in_both(earlier, entry)) { kept.push(entry) }
  }

  kept
}
