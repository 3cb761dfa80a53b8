// Short ways to write the values, tables, entries and questions that many tests need.

import summedarea { Addition, Correction, Summable, Table }

pub data Corners { low: List<Int>, high: List<Int> }

// A caller's record of one integer, with only the members that it has to have.
pub data Tally { count: Int }

pub Tally is Summable {
  fn zero() -> Tally { Tally { count: 0 } }
  fn plus(self, other: Tally) -> Tally { Tally { count: @count + other.count } }
  fn negated(self) -> Tally { Tally { count: -@count } }
}

// 1 2 3
// 4 5 6
pub fn one_to_six() -> Table<Int> { Table<Int>.new([2, 3], [1, 2, 3, 4, 5, 6]) }

pub fn origin_of(shape: [Int]) -> List<Int> { shape.map(_ => 0) }

// The high corner of the box that has just this cell.
fn just_past(point: [Int]) -> List<Int> { point.map(coordinate => coordinate + 1) }

pub fn add_to_cell<T: Summable>(point: [Int], value: T) -> Addition<T> {
  Addition { low: point, high: just_past(point), value }
}

pub fn add_to_box<T: Summable>(box: Corners, value: T) -> Addition<T> {
  Addition { low: box.low, high: box.high, value }
}

pub fn add_to_all<T: Summable>(shape: [Int], value: T) -> Addition<T> {
  Addition { low: origin_of(shape), high: shape, value }
}

pub fn set_cell<T: Summable>(point: [Int], value: T) -> Correction<T> {
  Correction { low: point, high: just_past(point), value }
}

pub fn set_all<T: Summable>(shape: [Int], value: T) -> Correction<T> {
  Correction { low: origin_of(shape), high: shape, value }
}

pub fn cell_at<T: Summable>(table: Table<T>, point: [Int]) -> T {
  table.total(point, just_past(point))
}

pub fn whole_total<T: Summable>(table: Table<T>) -> T {
  table.total(origin_of(table.shape), table.shape)
}

pub fn all_cells<T: Summable>(table: Table<T>) -> List<T> {
  table.read(origin_of(table.shape), table.shape)
}

pub fn expect_cells(table: Table<Int>, cells: [Int], total: Int) {
  expect all_cells(table) == cells
  expect whole_total(table) == total
}
