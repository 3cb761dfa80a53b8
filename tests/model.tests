// A plain grid that visits its cells one by one, and ways to compare a table with it.

import summedarea { Addition, Correction, Summable, Table }
import ./drawing { random_box, random_int }
import ./shorthand { Corners, all_cells }

pub data Cell<T: Summable> { point: List<Int>, value: T }
pub data Grid<T: Summable> { shape: List<Int>, cells: List<Cell<T>> }

pub fn Grid.new(shape: [Int], next_value: fn() -> T) -> Grid<T> {
  Grid { shape, cells: points(shape).map(point => Cell { point, value: next_value() }) }
}

pub fn random_grid(shape: [Int]) -> Grid<Int> { Grid.new(shape, random_int) }

pub fn Grid.table(self) -> Table<T> { Table.new(@shape, @cells.map(cell => cell.value)) }

pub fn Grid.total(self, low: [Int], high: [Int]) -> T {
  var total = T.zero()
  for cell in @cells {
    if is_inside(cell.point, low, high) { total = total.plus(cell.value) }
  }

  total
}

pub fn Grid.read(self, low: [Int], high: [Int]) -> List<T> {
  @cells.filter(cell => is_inside(cell.point, low, high)).map(cell => cell.value)
}

pub fn Grid.add(edit self, batch: [Addition<T>]) {
  for entry in batch {
    for edit cell in @cells {
      if is_inside(cell.point, entry.low, entry.high) { cell.value = cell.value.plus(entry.value) }
    }
  }
}

pub fn Grid.correct(edit self, batch: [Correction<T>]) {
  for entry in batch {
    for edit cell in @cells {
      if is_inside(cell.point, entry.low, entry.high) { cell.value = entry.value }
    }
  }
}

pub fn Grid.has_cell_in_both(self, one: Correction<T>, other: Correction<T>) -> Bool {
  @cells.any(cell => {
    is_inside(cell.point, one.low, one.high) and is_inside(cell.point, other.low, other.high)
  })
}

pub fn Grid.crop(edit self, low: [Int], high: [Int]) {
  @cells.retain(cell => is_inside(cell.point, low, high))
  for axis, start in low {
    @shape[axis] = high[axis] - start
    for edit cell in @cells { cell.point[axis] -= start }
  }
}

// Returns the new cells, as a table is to be given them.
pub fn Grid.grow(edit self, axis: Int, count: Int, next_value: fn() -> T) -> List<T> {
  var shape = copy @shape
  shape[axis] = count
  var more = Grid<T>.new(shape, next_value).cells
  for edit cell in more { cell.point[axis] += @shape[axis] }

  @shape[axis] += count
  @cells.extend(more)
  @cells.sort_with((a, b) => a.point < b.point)
  more.map(cell => cell.value)
}

fn is_inside(point: [Int], low: [Int], high: [Int]) -> Bool {
  every axis in 0..point.size { low[axis] <= point[axis] < high[axis] }
}

pub fn cell_count(shape: [Int]) -> Int {
  var count = 1
  for size in shape { count *= size }
  count
}

pub fn box_cell_count(low: [Int], high: [Int]) -> Int {
  cell_count(List.filled_by(low.size, axis => high[axis] - low[axis]))
}

// Every point of a grid, with the last axis varying fastest.
fn points(shape: [Int]) -> List<List<Int>> {
  var all: List<List<Int>> = [[]]
  for size in shape {
    all = all.flat_map(point => List.filled_by(size, at => point + [at]))
  }

  all
}

// Every box that fits a grid, including the empty ones.
pub fn boxes(shape: [Int]) -> List<Corners> {
  var all: List<Corners> = [Corners { low: [], high: [] }]
  for size in shape {
    for box in all.take() {
      for high in 0..=size {
        for low in 0..=high {
          all.push(Corners { low: box.low + [low], high: box.high + [high] })
        }
      }
    }
  }

  all
}

pub fn expect_same_cells<T: Summable + Equal>(table: Table<T>, grid: Grid<T>) {
  expect table.shape == grid.shape
  expect all_cells(table) == grid.cells.map(cell => cell.value)
}

pub fn expect_same_totals<T: Summable + Equal>(table: Table<T>, grid: Grid<T>) {
  for box in boxes(grid.shape) {
    expect table.total(box.low, box.high) == grid.total(box.low, box.high)
  }
}

// For a grid that has too many boxes to try them all.
pub fn expect_some_totals<T: Summable + Equal>(table: Table<T>, grid: Grid<T>) {
  // These are the whole grid, and the box that has the most corners.
  for start in [0, 1] {
    low = grid.shape.map(size => min(start, size - 1))
    expect table.total(low, grid.shape) == grid.total(low, grid.shape)
  }

  for _ in 0..4 {
    box = random_box(grid.shape)
    expect table.total(box.low, box.high) == grid.total(box.low, box.high)
  }
}

pub fn as_corrections<T: Summable>(batch: [Addition<T>]) -> List<Correction<T>> {
  batch.map(entry => Correction { low: entry.low, high: entry.high, value: entry.value })
}

// Makes corrections of a batch's entries, leaving out each that overlaps one that's been kept.
pub fn Grid.disjoint_corrections(self, batch: [Addition<T>]) -> List<Correction<T>> {
  var kept = List<Correction<T>>()
  for entry in as_corrections(batch) {
    if not kept.any(earlier => @has_cell_in_both(earlier, entry)) { kept.push(entry) }
  }

  kept
}
