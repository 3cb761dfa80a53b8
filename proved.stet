// The claims that don't fit on one of the package's calls. First come the laws about several calls,
// and last the nine claims that each call ends and doesn't panic.
//
// This file is only here for its claims, and users can't import it.

import big
import ./summedarea {
  Addition, Correction, Summable, Table, added_to, all_fit, amounts_of, are_disjoint,
  box_cells_of_whole_grid, box_sum_of_one_cell, box_sum_of_whole_grid, can_grow, corrections_fit,
  covers, covers_by_coordinates, fits, grown_by_coordinates, grown_shape, is_point, is_shape,
  meeting_is_sharing, place_by_coordinates, position_of, resized, sizes_between, volume,
}

// The claims about amounts are about these three types' own values.
pub proof fn amounts_are_the_values(int: Int, wide: i128, huge: big.Integer) {
  claim int.amount() == int and wide.amount() == wide and huge.amount() == huge.value()
}

// A box has the same total after a batch, whatever the order of its entries.
pub fn totals_in_two_orders<T: Summable>(
  table: Table<T>,
  batch: [Addition<T>],
  reordered: [Addition<T>],
  low: [Int],
  high: [Int],
) -> (T, T) {
  proved require is_permutation(batch, reordered)
  claim succeeds == (all_fit(table.shape, batch) and fits(table.shape, low, high))
  claim if succeeds { result.0.amount() == result.1.amount() }

  var first = copy table, second = copy table
  first.add(batch)
  second.add(reordered)

  // Each cell gets the same terms, in another order.
  prove every cell in 0..table.cells.amounts.size {
    added_to(cell, table.shape, batch) == added_to(cell, table.shape, reordered)
  }

  prove first.cells.amounts == second.cells.amounts
  (first.total(low, high), second.total(low, high))
}

// A batch followed by its negation leaves a box with the total that it had.
pub fn totals_around_undo<T: Summable>(
  table: Table<T>,
  batch: [Addition<T>],
  low: [Int],
  high: [Int],
) -> (T, T) {
  claim succeeds == (all_fit(table.shape, batch) and fits(table.shape, low, high))
  claim if succeeds { result.0.amount() == result.1.amount() }

  negation = batch.map(entry => entry.negated())
  var restored = copy table
  restored.add(batch)
  restored.add(negation)
  prove every cell in 0..table.cells.amounts.size {
    added_to(cell, table.shape, negation) == -added_to(cell, table.shape, batch)
  }

  prove restored.cells.amounts == table.cells.amounts
  (table.total(low, high), restored.total(low, high))
}

// No value lands in the wrong cell. Each cell reads back as the value that it was given, plus those
// of just the entries that have its coordinates.
pub fn cell_after_batch<T: Summable>(
  shape: [Int],
  cells: [T],
  batch: [Addition<T>],
  point: [Int],
) -> T {
  proved require is_point(shape, point), cells.size == volume(shape, 0), all_fit(shape, batch)
  claim succeeds
    and cells.get(position_of(shape, point, 0)) is some(given)
    and result.amount()
      == given.amount() + batch.sum(entry => if is_inside(point, entry.low, entry.high) {
        entry.value.amount()
      } else {
        0
      })

  var table = Table<T>.new(shape, cells)
  table.add(batch)
  high = point.map(coordinate => coordinate + 1)
  proof box_sum_of_one_cell(table.cells.amounts, shape, point, high)
  prove every entry in batch {
    covers(shape, entry.low, entry.high, 0, position_of(shape, point, 0))
      == is_inside(point, entry.low, entry.high)
  } by {
    covers_by_coordinates(shape, entry.low, entry.high, point, 0)
  }

  table.total(point, high)
}

spec fn is_inside(point: [Int], low: [Int], high: [Int]) -> Bool {
  low.size == point.size
    and high.size == point.size
    and every axis in 0..point.size { low[axis] <= point[axis] < high[axis] }
}

// No correction is lost, and none lands in the wrong cell. A cell reads back as the value of any
// entry that has its coordinates, or as it was if there's none.
pub fn cell_after_corrections<T: Summable>(
  shape: [Int],
  cells: [T],
  batch: [Correction<T>],
  point: [Int],
) -> T {
  proved require is_point(shape, point), cells.size == volume(shape, 0)
  proved require corrections_fit(shape, batch), are_disjoint(shape, batch)
  claim succeeds and every entry in batch {
    if is_inside(point, entry.low, entry.high) { result.amount() == entry.value.amount() }
  }

  claim if succeeds and every entry in batch { not is_inside(point, entry.low, entry.high) } {
    result.amount() == amounts_of(cells).get(position_of(shape, point, 0))
  }

  var table = Table<T>.new(shape, cells)
  table.correct(batch)
  high = point.map(coordinate => coordinate + 1)
  proof box_sum_of_one_cell(table.cells.amounts, shape, point, high)
  prove every entry in batch {
    covers(shape, entry.low, entry.high, 0, position_of(shape, point, 0))
      == is_inside(point, entry.low, entry.high)
  } by {
    covers_by_coordinates(shape, entry.low, entry.high, point, 0)
  }

  table.total(point, high)
}

// A batch of corrections is accepted in every order or in none, and leaves a box the same total.
pub fn corrected_in_two_orders<T: Summable>(
  table: Table<T>,
  batch: [Correction<T>],
  reordered: [Correction<T>],
  low: [Int],
  high: [Int],
) -> (T, T) {
  proved require is_permutation(batch, reordered)
  claim succeeds
    == (corrections_fit(table.shape, batch)
      and are_disjoint(table.shape, batch)
      and fits(table.shape, low, high))
  claim if succeeds { result.0.amount() == result.1.amount() }

  var first = copy table, second = copy table
  first.correct(batch)
  second.correct(reordered)
  prove first.cells.amounts == second.cells.amounts
  (first.total(low, high), second.total(low, high))
}

// Two boxes that fit are refused exactly when they have a coordinate in common on every axis.
pub fn correct_two_boxes<T: Summable>(edit table: Table<T>, pair: [Correction<T>]) {
  proved require pair.size == 2, corrections_fit(table.shape, pair)
  claim fails == every axis in 0..table.shape.size {
    max(pair[0].low[axis], pair[1].low[axis]) < min(pair[0].high[axis], pair[1].high[axis])
  }

  proof meeting_is_sharing(table.shape, pair[0], pair[1])
  table.correct(pair)
}

// No cell is lost or counted twice in the whole grid's total.
pub fn grand_total<T: Summable>(shape: [Int], cells: [T]) -> T {
  proved require is_shape(shape), cells.size == volume(shape, 0)
  claim succeeds and result.amount() == amounts_of(cells).sum()

  origin = shape.map(_ => 0)
  proof box_sum_of_whole_grid(amounts_of(cells), shape, origin)
  Table<T>.new(shape, cells).total(origin, shape)
}

// Reading a box lists each of its cells by its offset from the low corner, and cropping moves it
// there. This returns what each gives for the cell at `point`.
pub fn cell_of_box<T: Summable>(
  shape: [Int],
  cells: [T],
  low: [Int],
  high: [Int],
  point: [Int],
) -> (T, T) {
  proved require cells.size == volume(shape, 0), fits(shape, low, high), is_point(shape, point)
  proved require every axis in 0..shape.size { low[axis] <= point[axis] < high[axis] }
  claim succeeds
    and cells.get(position_of(shape, point, 0)) is some(given)
    and result.0.amount() == given.amount()
    and result.1.amount() == given.amount()

  var table = Table<T>.new(shape, cells)
  listed = table.read(low, high)
  table.crop(low, high)

  offset = List.filled_by(point.size, axis => point[axis] - low[axis])
  next = offset.map(coordinate => coordinate + 1)
  proof place_by_coordinates(shape, low, sizes_between(low, high), offset, point, 0)
  proof box_sum_of_one_cell(table.cells.amounts, table.shape, offset, next)
  (Table<T>.new(table.shape, listed).total(offset, next), table.total(offset, next))
}

// After growing, an old cell has its old coordinates. A new one has those that it was listed with,
// moved along the axis by the old size.
pub fn cell_after_growing<T: Summable>(
  shape: [Int],
  cells: [T],
  axis: Int,
  count: Int,
  more: [T],
  point: [Int],
) -> T {
  spec slabs = resized(shape, axis, count)

  proved require is_shape(shape), cells.size == volume(shape, 0), can_grow(shape, axis, count)
  proved require more.size == volume(slabs, 0), is_point(grown_shape(shape, axis, count), point)
  claim succeeds
    and result.amount()
      == if point[axis] < shape[axis] {
        amounts_of(cells).get(position_of(shape, point, 0))
      } else {
        amounts_of(more).get(position_of(slabs, resized(point, axis, point[axis] - shape[axis]), 0))
      }

  var table = Table<T>.new(shape, cells)
  table.grow(axis, count, more)
  next = point.map(coordinate => coordinate + 1)
  proof grown_by_coordinates(amounts_of(cells), shape, axis, count, amounts_of(more), point)
  proof box_sum_of_one_cell(table.cells.amounts, table.shape, point, next)
  table.total(point, next)
}

// Asking for zeros is the same as giving them.
pub fn grown_both_ways<T: Summable>(
  table: Table<T>,
  axis: Int,
  count: Int,
  zeros: [T],
) -> (Table<T>, Table<T>) {
  proved require every value in zeros { value.amount() == 0 }
  proved require can_grow(table.shape, axis, count),
    zeros.size == volume(resized(table.shape, axis, count), 0)
  claim succeeds
    and result.0.shape == result.1.shape
    and result.0.cells.amounts == result.1.cells.amounts

  var asked = copy table, given = copy table
  asked.grow_zeros(axis, count)
  given.grow(axis, count, zeros)
  (asked, given)
}

// Whatever has been done to a table, a new one made from its cells has the same shape and amounts.
// Each call's claims give its answer or its refusal in terms of just those.
pub fn made_anew<T: Summable>(table: Table<T>) -> Table<T> {
  claim succeeds and result.shape == table.shape and result.cells.amounts == table.cells.amounts

  origin = table.shape.map(_ => 0)
  proof box_cells_of_whole_grid(table.cells.amounts, table.shape, origin)
  Table<T>.new(table.shape, table.read(origin, table.shape))
}

// Every call ends, and no index, shift or count of the package's own can panic, whatever a caller
// passes. These are proved for a type whose own arithmetic always returns, so they leave out a
// value's overflow. They also leave out running out of stack.
pub fn read_any_box<T: Summable>(table: Table<T>, low: [Int], high: [Int]) -> T {
  claim never panics except ["deep recursion"]
  claim terminates

  table.total(low, high)
}

pub fn make_any_table<T: Summable>(shape: [Int], cells: [T]) -> Table<T> {
  claim never panics except ["deep recursion"]
  claim terminates

  Table.new(shape, cells)
}

pub fn make_any_zeros<T: Summable>(shape: [Int]) -> Table<T> {
  claim never panics
  claim terminates

  Table<T>.zeros(shape)
}

pub fn add_any_batch<T: Summable>(edit table: Table<T>, batch: [Addition<T>]) {
  claim never panics except ["deep recursion"]
  claim terminates

  table.add(batch)
}

pub fn correct_any_boxes<T: Summable>(edit table: Table<T>, batch: [Correction<T>]) {
  claim never panics except ["deep recursion"]
  claim terminates

  table.correct(batch)
}

pub fn list_any_box<T: Summable>(table: Table<T>, low: [Int], high: [Int]) -> List<T> {
  claim never panics except ["deep recursion"]
  claim terminates

  table.read(low, high)
}

pub fn crop_to_any_box<T: Summable>(edit table: Table<T>, low: [Int], high: [Int]) {
  claim never panics except ["deep recursion"]
  claim terminates

  table.crop(low, high)
}

pub fn grow_by_any_cells<T: Summable>(edit table: Table<T>, axis: Int, count: Int, cells: [T]) {
  claim never panics except ["deep recursion"]
  claim terminates

  table.grow(axis, count, cells)
}

pub fn grow_by_any_zeros<T: Summable>(edit table: Table<T>, axis: Int, count: Int) {
  claim never panics except ["deep recursion"]
  claim terminates

  table.grow_zeros(axis, count)
}
