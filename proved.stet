// Laws about several calls. This file is only here for its claims, and users can't import it.

import big
import ./summedarea { Addition, Summable, Table, added_to, all_fit, fits }

// The claims about amounts are about these three types' own values.
pub proof fn amounts_are_the_values(int: Int, wide: i128, huge: big.Integer) {
  claim int.amount() == int and wide.amount() == wide and huge.amount() == huge.value()
}

// A box has the same total after a batch, whatever the order of its entries.
pub fn totals_in_two_orders<T: Summable>(
  table: Table<T>,
  batch: [Addition<T>],
  reordered: [Addition<T>],
  low: [Int],
  high: [Int],
) -> (T, T) {
  proved require is_permutation(batch, reordered)
  claim succeeds == (all_fit(table.shape, batch) and fits(table.shape, low, high))
  claim if succeeds { result.0.amount() == result.1.amount() }

  var first = copy table, second = copy table
  first.add(batch)
  second.add(reordered)
  prove every cell in 0..table.cells.amounts.size {
    added_to(cell, table.shape, batch) == added_to(cell, table.shape, reordered)
  }

  prove first.cells.amounts == second.cells.amounts
  (first.total(low, high), second.total(low, high))
}

// A batch followed by its negation leaves a box with the total that it had.
pub fn totals_around_undo<T: Summable>(
  table: Table<T>,
  batch: [Addition<T>],
  low: [Int],
  high: [Int],
) -> (T, T) {
  claim succeeds == (all_fit(table.shape, batch) and fits(table.shape, low, high))
  claim if succeeds { result.0.amount() == result.1.amount() }

  negation = batch.map(entry => entry.negated())
  var restored = copy table
  restored.add(batch)
  restored.add(negation)
  prove every cell in 0..table.cells.amounts.size {
    added_to(cell, table.shape, negation) == -added_to(cell, table.shape, batch)
  }

  prove restored.cells.amounts == table.cells.amounts
  (table.total(low, high), restored.total(low, high))
}
