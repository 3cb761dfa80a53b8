// Laws about several calls. This file is only here for its claims, and users can't import it.

import big
import ./summedarea {
  Addition, Summable, Table, added_to, all_fit, amounts_of, box_sum_of_one_cell,
  box_sum_of_whole_grid, covers, covers_by_coordinates, fits, is_point, is_shape, position_of,
  volume,
}

// The claims about amounts are about these three types' own values.
pub proof fn amounts_are_the_values(int: Int, wide: i128, huge: big.Integer) {
  claim int.amount() == int and wide.amount() == wide and huge.amount() == huge.value()
}

// A box has the same total after a batch, whatever the order of its entries.
pub fn totals_in_two_orders<T: Summable>(
  table: Table<T>,
  batch: [Addition<T>],
  reordered: [Addition<T>],
  low: [Int],
  high: [Int],
) -> (T, T) {
  proved require is_permutation(batch, reordered)
  claim succeeds == (all_fit(table.shape, batch) and fits(table.shape, low, high))
  claim if succeeds { result.0.amount() == result.1.amount() }

  var first = copy table, second = copy table
  first.add(batch)
  second.add(reordered)

  // Each cell gets the same terms, in another order.
  prove every cell in 0..table.cells.amounts.size {
    added_to(cell, table.shape, batch) == added_to(cell, table.shape, reordered)
  }

  prove first.cells.amounts == second.cells.amounts
  (first.total(low, high), second.total(low, high))
}

// A batch followed by its negation leaves a box with the total that it had.
pub fn totals_around_undo<T: Summable>(
  table: Table<T>,
  batch: [Addition<T>],
  low: [Int],
  high: [Int],
) -> (T, T) {
  claim succeeds == (all_fit(table.shape, batch) and fits(table.shape, low, high))
  claim if succeeds { result.0.amount() == result.1.amount() }

  negation = batch.map(entry => entry.negated())
  var restored = copy table
  restored.add(batch)
  restored.add(negation)
  prove every cell in 0..table.cells.amounts.size {
    added_to(cell, table.shape, negation) == -added_to(cell, table.shape, batch)
  }

  prove restored.cells.amounts == table.cells.amounts
  (table.total(low, high), restored.total(low, high))
}

// No value lands in the wrong cell. Each cell reads back as the value that it was given, plus those
// of just the entries that have its coordinates.
pub fn cell_after_batch<T: Summable>(
  shape: [Int],
  cells: [T],
  batch: [Addition<T>],
  point: [Int],
) -> T {
  proved require is_point(shape, point), cells.size == volume(shape, 0), all_fit(shape, batch)
  claim succeeds
    and cells.get(position_of(shape, point, 0)) is some(given)
    and result.amount()
      == given.amount()
        + batch.sum(entry => if has_point(entry, point) { entry.value.amount() } else { 0 })

  var table = Table<T>.new(shape, cells)
  table.add(batch)
  high = point.map(coordinate => coordinate + 1)
  proof box_sum_of_one_cell(table.cells.amounts, shape, point, high)
  prove every entry in batch {
    covers(shape, entry.low, entry.high, 0, position_of(shape, point, 0)) == has_point(entry, point)
  } by {
    covers_by_coordinates(shape, entry.low, entry.high, point, 0)
  }

  table.total(point, high)
}

spec fn has_point<T: Summable>(entry: Addition<T>, point: [Int]) -> Bool {
  entry.low.size == point.size
    and entry.high.size == point.size
    and every axis in 0..point.size { entry.low[axis] <= point[axis] < entry.high[axis] }
}

// No cell is lost or counted twice in the whole grid's total.
pub fn grand_total<T: Summable>(shape: [Int], cells: [T]) -> T {
  proved require is_shape(shape), cells.size == volume(shape, 0)
  claim succeeds and result.amount() == amounts_of(cells).sum()

  origin = shape.map(_ => 0)
  proof box_sum_of_whole_grid(amounts_of(cells), shape, origin)
  Table<T>.new(shape, cells).total(origin, shape)
}

// Every call ends, and no index, shift or count of the package's own can panic, whatever a caller
// passes. These are proved for a type whose own arithmetic always returns, so they leave out a
// value's overflow. They also leave out running out of stack.
pub fn read_any_box<T: Summable>(table: Table<T>, low: [Int], high: [Int]) -> T {
  claim never panics except ["deep recursion"]
  claim terminates

  table.total(low, high)
}

pub fn make_any_table<T: Summable>(shape: [Int], cells: [T]) -> Table<T> {
  claim never panics except ["deep recursion"]
  claim terminates

  Table.new(shape, cells)
}

pub fn make_any_zeros<T: Summable>(shape: [Int]) -> Table<T> {
  claim never panics
  claim terminates

  Table<T>.zeros(shape)
}

pub fn add_any_batch<T: Summable>(edit table: Table<T>, batch: [Addition<T>]) {
  claim never panics except ["deep recursion"]
  claim terminates

  table.add(batch)
}
