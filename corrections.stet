// Sets boxes of cells in a list of running totals.
//
// The totals are turned back into cells where they lie, and accumulated again once the boxes are
// filled. Each value on the way is the total of some of the old cells or some of the new ones, each
// counted once, so none overflows within the bound on magnitudes.

part of summedarea

// Refuses a batch if two of its boxes share one of a grid's `count` cells. It flags each box's
// cells, since comparing every pair of boxes would be slow for a large batch.
fn check_disjoint<T: Summable>(shape: [Int], count: Size, batch: [Correction<T>])
    fails OverlapError {
  proved require has_cells(shape), count == volume(shape, 0) <= max_cells
  proved require corrections_fit(shape, batch)
  claim succeeds == are_disjoint(shape, batch)
  claim if fails overlap { is_first_overlap(overlap, shape, batch) }

  var flags = List.filled(count, false)
  for entry, correction in batch {
    invariant flags.size == count and are_disjoint(shape, batch[..entry])
    invariant every cell in 0..count {
      flags[cell]
        == any done in 0..entry { covers(shape, batch[done].low, batch[done].high, 0, cell) }
    }

    if is_empty_box(correction.low, correction.high) {
      proof empty_box_has_no_cells(shape, correction.low, correction.high)
      continue
    }

    spans = correction.spans(shape)
    if has_flag(flags, spans) {
      // Some earlier box set that flag, so this search always ends the call.
      for earlier in 0..entry {
        invariant every other in 0..earlier { not share_a_cell(shape, batch[other], correction) }

        proof meeting_is_sharing(shape, batch[earlier], correction)
        if batch[earlier].overlaps(correction) { fail OverlapError { entry, earlier } }
      }
    }

    fill_box(edit flags, spans, true)
  }
}

fn has_flag(block: [Bool], spans: [Span]) -> Bool {
  proved require are_nested(spans), reach(spans) <= block.size, spans.size > 0 or block.size == 1
  decreases spans.size
  claim result == any cell in 0..block.size { block[cell] and is_spanned(spans, cell) }

  if spans.is_empty() { return block[0] }

  Span { first, count, width, .. } = spans[0]
  if spans.size == 1 { return block[first..first + count].has(true) }

  for slab in first..first + count {
    // allow(deep-input): each level at least halves the block.
    if has_flag(block[slab * width..slab * width + width], spans[1..]) { return true }
  }

  false
}

fn Correction.overlaps(self, other: Correction<T>) -> Bool {
  require @low.size == @high.size == other.low.size == other.high.size
  claim result == meet(self, other, 0)

  every axis in 0..@low.size {
    max(@low[axis], other.low[axis]) < min(@high[axis], other.high[axis])
  }
}

fn Table.set_boxes(edit self, batch: [Correction<T>]) {
  spec before = old @cells.amounts

  proved require has_cells(@shape), corrections_fit(@shape, batch), are_disjoint(@shape, batch)
  claim @shape == old @shape and is_corrected(@cells.amounts, before, @shape, batch)

  restore_grid(edit @sums, @shape, @cells)
  for done, entry in batch {
    invariant is_corrected(amounts_of(@sums), before, @shape, batch[..done])

    if is_empty_box(entry.low, entry.high) {
      proof empty_box_has_no_cells(@shape, entry.low, entry.high)
      continue
    }

    fill_box(edit @sums, entry.spans(@shape), entry.value)
  }

  @cells = proof_only(Cells { amounts: amounts_of(@sums) })
  accumulate(edit @sums, @shape, 0)
  @derived.update(:new_values, @shape, edit @sums)
}

fn Correction.spans(self, shape: [Int]) -> List<Span> {
  proved require is_solid(shape, @low, @high), volume(shape, 0) <= max_cells
  claim are_nested(result) and reach(result) <= volume(shape, 0)
  claim result.size > 0 or volume(shape, 0) == 1
  claim every cell in 0..volume(shape, 0) {
    is_spanned(result, cell) == covers(shape, @low, @high, 0, cell)
  }

  (spans, _) = spans_of(shape, @low, box_shape(@low, @high))
  proof spans_are_nested(spans, shape, @low, sizes_between(@low, @high), 0)
  prove every cell in 0..volume(shape, 0) {
    is_spanned(spans, cell) == covers(shape, @low, @high, 0, cell)
  } by {
    spans_cover_box(spans, shape, @low, @high, 0, cell)
  }

  spans
}

fn fill_box<V: Owned + Copy>(edit block: [V], spans: [Span], value: V) {
  proved require are_nested(spans), reach(spans) <= block.size
  decreases spans.size
  claim every cell in 0..block.size {
    identical(block[cell], if is_spanned(spans, cell) { value } else { (old block)[cell] })
  }

  if spans.is_empty() { return block.fill(value) }

  Span { first, count, width, .. } = spans[0]
  if spans.size == 1 { return block[first..first + count].fill(value) }

  for slab in first..first + count {
    invariant every cell in 0..block.size {
      is_done = cell < slab * width and is_spanned(spans, cell)
      identical(block[cell], if is_done { value } else { (old block)[cell] })
    }

    proof slab_is_spanned(spans, slab)

    // allow(deep-input): each level at least halves the block.
    fill_box(edit block[slab * width..slab * width + width], spans[1..], value)
  }
}
