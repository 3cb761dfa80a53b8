// Summed-area tables in any dimension: exact totals for any box in a grid, read from its corners.
//
// A grid's shape is its size along each axis. A box is given by two corners, `low` and `high`, and
// has the cells whose coordinate on each axis is at least `low`'s and less than `high`'s.

pub module

import big

part summable, grid, running_totals

// For each cell, `sums` has the total of the box from the origin up to and including that cell.
pub type Table<T: Summable> { pub readonly shape: List<Int>, sums: List<T> }

// Makes a table from a grid's cells, which are in row-major order: the last axis varies fastest.
// It sweeps the grid once per dimension, in the memory that `cells` already has.
pub fn Table.new(shape: [Int], take cells: List<T>) -> Table<T> fails ShapeError {
  expected = cell_count(shape)
  if cells.size != expected { fail :wrong_cell_count(expected) }

  var sums = cells
  if not sums.is_empty() { accumulate(edit sums, shape, 0) }
  Table { shape, sums }
}

// Makes a table whose cells are all zero.
pub fn Table.zeros(shape: [Int]) -> Table<T> fails ShapeError {
  Table { shape, sums: List.filled(cell_count(shape), T.zero()) }
}

// Returns the sum of a box's cells, which is zero if it has none. In d dimensions it reads at most
// 2^d values, however large the box is.
pub fn Table.total(self, low: [Int], high: [Int]) -> T fails BoxError {
  check_box(@shape, low, high)
  if is_empty_box(low, high) { T.zero() } else { read_corners(@sums, @shape, low, high, 0, 0) }
}
