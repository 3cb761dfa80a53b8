// Shows that a batch's faces, or its single cells, add what its entries do.

part of summedarea

// What a batch adds to each of a grid's cells.
spec fn additions<T: Summable>(shape: [Int], batch: [Addition<T>]) -> [Int] {
  claim result.size == max(volume(shape, 0), 0)
  claim every cell in 0..result.size { result[cell] == added_to(cell, shape, batch) }

  range_list(0, volume(shape, 0)).map(cell => added_to(cell, shape, batch))
}

// A grid's cells once a batch has been added to them.
spec fn after_batch<T: Summable>(cells: [Int], shape: [Int], batch: [Addition<T>]) -> [Int] {
  claim result.size == cells.size
  claim every cell in 0..cells.size { result[cell] == cells[cell] + added_to(cell, shape, batch) }

  range_list(0, cells.size).map(cell => cells[cell] + added_to(cell, shape, batch))
}

// Whether the patches add to each running total what the batch does.
spec fn stand_for<T: Summable>(
  patches: [Patch],
  axes: [Axis],
  shape: [Int],
  batch: [Addition<T>],
) -> Bool {
  every cell in 0..volume(shape, 0) {
    running(additions(shape, batch), shape, 0, 0, cell) == total_gain(axes, patches, cell)
  }
}

proof fn empty_box_adds_nothing<T: Summable>(
  shape: [Int],
  batch: [Addition<T>],
  entry: Addition<T>,
) {
  require has_cells(shape), fits(shape, entry.low, entry.high)
  require not is_solid(shape, entry.low, entry.high)
  claim additions(shape, batch + [entry]) == additions(shape, batch)

  prove every cell in 0..volume(shape, 0) { not covers(shape, entry.low, entry.high, 0, cell) } by {
    empty_box_covers_nothing(shape, entry.low, entry.high, 0, cell)
  }
}

proof fn one_more_stands_for<T: Summable>(
  patches: [Patch],
  patch: Patch,
  axes: [Axis],
  shape: [Int],
  batch: [Addition<T>],
  entry: Addition<T>,
) {
  require is_solid(shape, entry.low, entry.high)
  require are_long_axes(axes, shape, shape.size), stand_for(patches, axes, shape, batch)
  require patch.has_ends(axes, entry.low, entry.high), patch.amount == entry.value.amount()
  claim stand_for(patches + [patch], axes, shape, batch + [entry]) and patch.is_within(axes)

  (more, less) = (additions(shape, batch + [entry]), additions(shape, batch))
  ends_make_a_box(patch, axes, shape, entry.low, entry.high, 0, 0)
  prove every cell in 0..volume(shape, 0) {
    running(more, shape, 0, 0, cell) - running(less, shape, 0, 0, cell) == gain(axes, patch, cell)
  } by {
    box_gives_gain(more, less, patch, axes, shape, entry.low, entry.high, 0, 0, cell)
  }
}

// Whether this way can add the batch. Any other than `:nothing` needs a grid that has cells.
spec fn Way.suits<T: Summable>(self, shape: [Int], batch: [Addition<T>]) -> Bool {
  match self {
    :nothing => batch.is_empty() or not has_cells(shape)
    :as_cells => has_cells(shape)
      and every entry in batch { is_single_cell(shape, entry.low, entry.high) }
    :cells_then_boxes | :as_boxes => has_cells(shape)
  }
}

// The entries of a batch that this way adds as cells.
spec fn Way.cell_entries<T: Summable>(self, shape: [Int], batch: [Addition<T>]) -> [Addition<T>] {
  if self is :nothing | :as_boxes { return [] }
  batch.filter(entry => is_single_cell(shape, entry.low, entry.high))
}

// The rest, which it adds as boxes.
spec fn Way.box_entries<T: Summable>(self, shape: [Int], batch: [Addition<T>]) -> [Addition<T>] {
  if self is :nothing | :as_boxes { return batch }
  batch.filter(entry => not is_single_cell(shape, entry.low, entry.high))
}

// Each entry is added as a cell or as a box, and none as both.
proof fn entries_are_split<T: Summable>(way: Way, shape: [Int], batch: [Addition<T>]) {
  decreases batch.size
  claim every cell in 0..volume(shape, 0) {
    added_to(cell, shape, batch)
      == added_to(cell, shape, way.cell_entries(shape, batch))
        + added_to(cell, shape, way.box_entries(shape, batch))
  }

  if batch.size > 0 { entries_are_split(way, shape, batch[..batch.size - 1]) }
}
