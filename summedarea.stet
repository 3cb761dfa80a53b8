// Summed-area tables in any dimension: exact totals for any box in a grid, read from its corners.
//
// A grid's shape is its size along each axis. A box is given by two corners, `low` and `high`, and
// has the cells whose coordinate on each axis is at least `low`'s and less than `high`'s.

pub module

import big

part summable, grid, running_totals, meaning
part proofs/shapes, proofs/accumulating

// For each cell, `sums` has the total of the box from the origin up to and including that cell.
pub type Table<T: Summable> { pub readonly shape: List<Int>, sums: List<T> }
  claim @sums.size == volume(@shape, 0) and (@sums.size > 0) == has_cells(@shape)

// One entry of a batch. It adds `value` to every cell of a box.
pub data Addition<T: Summable> { low: List<Int>, high: List<Int>, value: T }

// `entry` is the position in the batch of the first box that doesn't fit.
pub data BatchError { entry: Int, reason: BoxError }

BatchError is Shown {
  fn text(self) -> LogLine { "entry {@entry} of the batch: {@reason}" }
}

// Makes a table from a grid's cells, which are in row-major order: the last axis varies fastest.
// It sweeps the grid once per dimension, in the memory that `cells` already has.
pub fn Table.new(shape: [Int], take cells: List<T>) -> Table<T> fails ShapeError {
  claim succeeds == (is_shape(shape) and cells.size == volume(shape, 0))
  claim if succeeds { result.shape == shape }

  expected = cell_count(shape)
  if cells.size != expected { fail :wrong_cell_count(expected) }

  var sums = cells
  if not sums.is_empty() { accumulate(edit sums, shape, 0) }
  Table { shape, sums }
}

// Makes a table whose cells are all zero.
pub fn Table.zeros(shape: [Int]) -> Table<T> fails ShapeError {
  claim succeeds == (is_shape(shape) and volume(shape, 0) <= 1 << 48)
  claim if succeeds { result.shape == shape }

  Table { shape, sums: List.filled(cell_count(shape), T.zero()) }
}

// Returns the sum of a box's cells, which is zero if it has none. In d dimensions it reads at most
// 2^d values, however large the box is.
pub fn Table.total(self, low: [Int], high: [Int]) -> T fails BoxError {
  claim succeeds == fits(@shape, low, high)

  check_box(@shape, low, high)
  if is_empty_box(low, high) { T.zero() } else { read_corners(@sums, @shape, low, high, 0, 0) }
}

// Adds each entry's value to every cell of its box. If any box doesn't fit, nothing is changed.
//
// In d dimensions it writes at most 2^d corners per entry, and then sweeps the whole grid 2d + 1
// times, so one large batch is far cheaper than many small ones. It needs memory for a second grid
// while it runs.
pub fn Table.add(edit self, batch: [Addition<T>]) fails BatchError {
  claim succeeds == every addition in batch { fits(@shape, addition.low, addition.high) }
  claim if fails { identical(self, old self) }
  claim @shape == old @shape

  for entry, addition in batch {
    check_box(@shape, addition.low, addition.high) catch reason {
      fail BatchError { entry, reason }
    }
  }

  if batch.is_empty() or @sums.is_empty() { return }

  var changes = List.filled(@sums.size, T.zero())
  for addition in batch {
    if is_empty_box(addition.low, addition.high) { continue }
    mark_corners(edit changes, @shape, addition.low, addition.high, 0, 0, addition.value)
  }

  // The first call spreads the marks over their boxes, which gives the change to each cell. The
  // second gives the change to each running total.
  accumulate(edit changes, @shape, 0)
  accumulate(edit changes, @shape, 0)
  add_each(edit @sums, changes)
}

// Returns the entry that undoes this one.
pub fn Addition.negated(self) -> Addition<T> {
  Addition { low: @low, high: @high, value: @value.negated() }
}
