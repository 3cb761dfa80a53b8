// Summed-area tables in any dimension: exact totals for any box in a grid, read from its corners.
//
// A grid's shape is its size along each axis. A box is given by two corners, `low` and `high`, and
// has the cells whose coordinate on each axis is at least `low`'s and less than `high`'s.

pub module

import big

// The terms of the public claims, and the proofs that check those terms against plain coordinates.
part meaning, proofs/coordinates

// From here on, each line has some code, followed by the proofs that serve it.

// What every call rests on.
part summable, derived
part checks, geometry, proofs/shapes, proofs/spans
part running_totals, proofs/accumulating, proofs/planes, proofs/restoring

// Totals.
part corners, proofs/reading, proofs/drops

// Batches of additions.
part batches, proofs/adding
part faces, proofs/axes, proofs/patches, proofs/packing, proofs/ends
part marks, proofs/marking, proofs/lines
part sweeps, proofs/sweeping, proofs/steady

// Reading and cropping, growing, and correcting.
part cuts, proofs/cutting
part growth, proofs/lengthening, proofs/growing
part corrections, proofs/correcting

// A grid of values, kept as running totals.
pub type Table<T: Summable> {
  pub readonly shape: List<Int>,
  // For each cell, the total of the box from the origin up to and including that cell.
  sums: List<T>,
  // Every call that makes or changes a table has to end with `derived.update`.
  derived: Derived,
  // The grid that the table stands for. Only claims can read it, and it takes no memory.
  pub readonly cells: ProofOnly<Cells>,
} where derived.rows * derived.columns <= sums.size
  claim is_shape(@shape)
  claim @cells.amounts.size == @sums.size
  claim @sums.size <= @derived.peak_size <= 2 * @sums.size
  claim @sums.size == volume(@shape, 0) and (@sums.size > 0) == has_cells(@shape)
  claim if @shape.size == 2 and @sums.size > 0 {
    [@derived.rows, @derived.columns] == @shape
  } else {
    @derived.rows == 0
  }
  claim is_table(amounts_of(@sums), @cells.amounts, @shape, 0, 0)
  claim if @derived.is_blank {
    every amount in @cells.amounts { amount == 0 }
  }

// One entry of a batch. It adds `value` to every cell of a box.
pub data Addition<T: Summable> { low: List<Int>, high: List<Int>, value: T }

// One entry of a batch of corrections. It sets every cell of a box to `value`.
pub data Correction<T: Summable> { low: List<Int>, high: List<Int>, value: T }

// `entry` is the position in the batch of the first box that doesn't fit.
pub data BatchError { entry: Int, reason: BoxError }

BatchError is Shown {
  fn text(self) -> LogLine { "entry {@entry} of the batch: {@reason}" }
}

// `entry` is the position in a batch of the first correction that shares a cell with an earlier
// one, and `earlier` is that of the first of those.
pub data OverlapError { entry: Int, earlier: Int }

OverlapError is Shown {
  fn text(self) -> LogLine {
    "entry {@entry} of the batch: the box overlaps that of entry {@earlier}"
  }
}

// Makes a table from a grid's cells, which are in row-major order: the last axis varies fastest.
// It sweeps the grid once per dimension, in the memory that `cells` already has.
pub fn Table.new(shape: [Int], take cells: List<T>) -> Table<T> fails ShapeError {
  claim succeeds == (is_shape(shape) and cells.size == volume(shape, 0))
  claim if fails reason { is_shape_fault(reason, shape) }
  claim if succeeds {
    result.shape == shape and result.cells.amounts == amounts_of(cells)
  }

  expected = cell_count(shape)
  if cells.size != expected { fail :wrong_cell_count(expected) }

  spec amounts = amounts_of(cells)
  var sums = cells, derived = Derived {}
  if not sums.is_empty() { accumulate(edit sums, shape, 0) }
  derived.update(:new_shape_and_values, shape, edit sums)
  Table { shape, sums, derived, cells: proof_only(Cells { amounts }) }
}

// Makes a table whose cells are all zero.
pub fn Table.zeros(shape: [Int]) -> Table<T> fails ShapeError {
  claim succeeds == (is_shape(shape) and volume(shape, 0) <= 1 << 48)
  claim if fails reason {
    is_shape_fault(reason, shape) and reason is not :wrong_cell_count(_)
  }

  claim if succeeds { result.shape == shape }
  claim if succeeds {
    every amount in result.cells.amounts { amount == 0 }
  }

  // `List.filled` may leave zeros in small pages, which are slower to read at random.
  var sums = List.filled_by(cell_count(shape), _ => T.zero()), derived = Derived {}
  spec amounts = amounts_of(sums)
  proof zeros_are_their_own_table(amounts, shape)
  derived.update(:new_shape, shape, edit sums)
  Table { shape, sums, derived, cells: proof_only(Cells { amounts }) }
}

// Returns the sum of a box's cells, which is zero if it has none. In d dimensions it reads at most
// 2^d values, however large the box is.
pub inline fn Table.total(self, low: [Int], high: [Int]) -> T fails BoxError {
  claim succeeds == fits(@shape, low, high)
  claim if fails reason { is_box_fault(reason, @shape, low, high) }
  claim if succeeds {
    result.amount() == box_sum(@cells.amounts, @shape, low, high)
  }

  proof if fits(@shape, low, high) {
    box_corners_give_sum(amounts_of(@sums), @cells.amounts, @shape, low, high)
  }

  if low.size == 1 and high.size == 1 { return @line_total(low[0], high[0]) }
  if low.size == 2 and high.size == 2 { return @plane_total(low[0], low[1], high[0], high[1]) }
  if low.size == 3 and high.size == 3 { return @solid_total(low, high) }
  @any_total(low, high)
}

// Lists a box's cells, with the last axis varying fastest. It sweeps just the box and the cells
// that border it, once per dimension.
pub fn Table.read(self, low: [Int], high: [Int]) -> List<T> fails BoxError {
  claim succeeds == fits(@shape, low, high)
  claim if fails reason { is_box_fault(reason, @shape, low, high) }
  claim if succeeds {
    amounts_of(result) == box_cells(@cells.amounts, @shape, low, high)
  }

  check_box(@shape, low, high)
  sizes = box_shape(low, high)
  proof volume_is_zero(sizes, 0)
  if sizes.has(0) { return [] }

  (spans, count) = spans_of(@shape, low, sizes)
  var cells = List.filled(count, T.zero())
  read_cells(edit cells, @sums, spans, 0)
  prove every cell in 0..count {
    cells[cell].amount() == item(@cells.amounts, place_in_grid(@shape, low, sizes, 0, cell))
  } by {
    read_gives_cell(amounts_of(@sums), @cells.amounts, @shape, low, sizes, spans, 0, 0, cell)
  }

  cells
}

// Adds each entry's value to every cell of its box. If any box doesn't fit, nothing is changed.
//
// In d dimensions it writes at most 2^d corners per entry, and does the arithmetic of at most
// 2d + 1 sweeps of the grid. If its single cells could have more corners than 2d further sweeps
// have cells, it makes those sweeps instead, and writes each single cell once. Even one entry can
// change every running total, so one large batch is far cheaper than many small ones.
pub fn Table.add(edit self, batch: [Addition<T>]) fails BatchError {
  claim succeeds == all_fit(@shape, batch)
  claim if fails BatchError { entry, reason } {
    0 <= entry < batch.size
      and is_box_fault(reason, @shape, batch[entry].low, batch[entry].high)
      and all_fit(@shape, batch[..entry])
  }

  claim if fails { identical(self, old self) }
  claim @shape == old @shape
  claim if succeeds {
    every cell, amount in old @cells.amounts {
      @cells.amounts[cell] == amount + added_to(cell, @shape, batch)
    }
  }

  // The top of batches.stet lists these ways, and says when each is taken.
  way = @choose_way(batch)
  proof entries_are_split(way, @shape, batch)
  match way {
    :nothing => {}
    :as_cells => @add_cells(batch, way)
    :as_boxes => @add_boxes(batch, way)
    :cells_then_boxes => {
      @add_cells(batch, way)
      @add_boxes(batch, way)
    }
  }
}

// Sets every cell of each entry's box to its value. If any box doesn't fit, nothing is changed. Nor
// is it if two boxes share a cell, since that cell couldn't have both values.
//
// In d dimensions it does the arithmetic of 2d sweeps of the grid, in place, however many entries
// there are. So one large batch is far cheaper than many small ones.
pub fn Table.correct(edit self, batch: [Correction<T>]) fails BatchError | OverlapError {
  claim succeeds == (corrections_fit(@shape, batch) and are_disjoint(@shape, batch))
  claim if fails BatchError { entry, reason } {
    0 <= entry < batch.size
      and is_box_fault(reason, @shape, batch[entry].low, batch[entry].high)
      and corrections_fit(@shape, batch[..entry])
  }

  claim if fails OverlapError(overlap) {
    corrections_fit(@shape, batch) and is_first_overlap(overlap, @shape, batch)
  }

  claim if fails { identical(self, old self) }
  claim @shape == old @shape
  claim if succeeds {
    is_corrected(@cells.amounts, old @cells.amounts, @shape, batch)
  }

  for entry, correction in batch {
    check_box(@shape, correction.low, correction.high) catch reason {
      fail BatchError { entry, reason }
    }
  }

  if batch.all(entry => is_empty_box(entry.low, entry.high)) {
    proof empty_boxes_correct_nothing(@cells.amounts, @shape, batch)
    return
  }

  check_disjoint(@shape, @sums.size, batch)
  @set_boxes(batch)
}

// Keeps only a box, whose low corner becomes the origin. If it doesn't fit, nothing is changed.
// It sweeps just the box and the cells that border it, once per dimension, and works in place.
pub fn Table.crop(edit self, low: [Int], high: [Int]) fails BoxError {
  claim succeeds == fits(old @shape, low, high)
  claim if fails reason {
    is_box_fault(reason, @shape, low, high) and identical(self, old self)
  }

  claim if succeeds {
    @shape == sizes_between(low, high)
      and @cells.amounts == box_cells(old @cells.amounts, old @shape, low, high)
  }

  check_box(@shape, low, high)

  spec amounts = box_cells(@cells.amounts, @shape, low, high)
  sizes = box_shape(low, high)
  proof volume_is_zero(sizes, 0)
  var count = 0
  if not sizes.has(0) {
    (spans, kept) = spans_of(@shape, low, sizes)
    proof crop_gives_table(amounts_of(@sums), @cells.amounts, @shape, low, high, spans)
    crop_block(edit @sums, spans, 0, 0, proof_only(Cells { amounts: amounts_of(@sums) }))
    count = kept
  }

  @shape = sizes
  @sums.truncate(count)
  @cells = proof_only(Cells { amounts })
  @derived.update(:new_shape, @shape, edit @sums)
}

// Makes an axis longer by `count`, at its high end. The new cells are listed as for a grid of the
// table's shape with `count` as that axis's size. If it's refused, nothing is changed.
//
// In d dimensions it sweeps the new cells d + 3 times. Along any axis but the first, it also moves
// the old ones.
pub fn Table.grow(edit self, axis: Int, count: Int, take cells: List<T>) fails GrowError {
  claim succeeds
    == (can_grow(old @shape, axis, count)
      and cells.size == volume(resized(old @shape, axis, count), 0))
  claim if fails reason {
    is_grow_fault(reason, @shape, axis, count) and identical(self, old self)
  }

  claim if succeeds {
    @shape == grown_shape(old @shape, axis, count)
      and @cells.amounts
        == grown_cells(old @cells.amounts, old @shape, axis, count, amounts_of(cells))
  }

  expected = grown_count(@shape, axis, count) - @sums.size
  if cells.size != expected { fail :wrong_cell_count(expected) }

  @lengthen(axis, count, expected, cells)
}

// Does the same, with new cells that are all zero.
pub fn Table.grow_zeros(edit self, axis: Int, count: Int) fails GrowError {
  claim succeeds == can_grow(old @shape, axis, count)
  claim if fails reason {
    is_grow_fault(reason, @shape, axis, count) and identical(self, old self)
  }

  claim if succeeds {
    @shape == grown_shape(old @shape, axis, count)
      and @cells.amounts == grown_cells(old @cells.amounts, old @shape, axis, count, [])
  }

  @lengthen(axis, count, grown_count(@shape, axis, count) - @sums.size, [])
}

// Returns the entry that undoes this one.
pub fn Addition.negated(self) -> Addition<T> {
  claim result.low == @low and result.high == @high and result.value.amount() == -@value.amount()

  Addition { low: @low, high: @high, value: @value.negated() }
}
