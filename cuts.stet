// Cuts a box out of a list of running totals.
//
// A slab of running totals, less an earlier one, is the table of the slabs between them. So this
// needs only the box, and the cells just before it on each axis. Each value on the way is the total
// of some of the cells, each counted once, so none overflows within the bound on magnitudes.

part of summedarea

// Fills `cells` with a box's cells, from the block of running totals that begins at `from`.
fn read_cells<T: Summable>(edit cells: [T], sums: [T], spans: [Span], from: Size) {
  spec given = amounts_of(sums)

  proved require are_nested(spans), cells.size == box_size(spans), from + reach(spans) <= sums.size
  decreases spans.size
  claim every cell in 0..cells.size { cells[cell].amount() == cut(given, spans, false, from, cell) }

  if spans.is_empty() {
    cells[0] = sums[from]
    return
  }

  Span { first, count, width, kept } = spans[0]
  if spans.size == 1 {
    prove width == 1 and kept == 1
    for at in 0..count { cells[at] = read_row(sums, from, first + at, first + at + 1) }

    return
  }

  for slab in 0..count {
    // Each slab that's done has the sum of its own cells and those of every slab before it.
    invariant every cell in 0..slab * kept {
      cells[cell].amount() == read_in_slab(given, spans, from, cell)
    }

    at = slab * kept

    // allow(deep-input): each level at least halves the block.
    read_cells(edit cells[at..at + kept], sums, spans[1..], from + (first + slab) * width)
  }

  for at in reverse kept..cells.size {
    invariant every cell in 0..cells.size {
      cells[cell].amount()
        == if cell < at {
          read_in_slab(given, spans, from, cell)
        } else {
          cut(given, spans, false, from, cell)
        }
    }

    proof read_by_slab(given, spans, from, at)
    cells[at] = T.total_without(cells[at], cells[at - kept])
  }

  if first > 0 {
    var border = List.filled(kept, T.zero())

    // allow(deep-input): each level at least halves the block.
    read_cells(edit border, sums, spans[1..], from + (first - 1) * width)
    subtract_each(edit cells[..kept], border)
  }
}

// Writes a box's own running totals at `to`, from those of the block that begins at `from`. No cell
// moves to a later position, so each is read before it's overwritten. `given` has the running
// totals as they were before the crop began.
fn crop_block<T: Summable>(
  edit sums: [T],
  spans: [Span],
  from: Size,
  to: Size,
  given: ProofOnly<Cells>,
) {
  spec before = amounts_of(old sums)

  proved require are_nested(spans), to <= from, from + reach(spans) <= sums.size
  proved require is_intact(before, given.amounts, from)
  decreases spans.size
  claim is_cropped(amounts_of(sums), before, given.amounts, spans, from, to)

  if spans.is_empty() {
    sums[to] = sums[from]
    return
  }

  Span { first, count, width, kept } = spans[0]
  if spans.size == 1 { return crop_line(edit sums, from, first, count, to) }

  var border = List<T>()
  if first > 0 {
    // allow(deep-input): each level at least halves the block.
    crop_block(edit sums, spans[1..], from + (first - 1) * width, to, given)
    border.extend(sums[to..to + kept])
  }

  for slab in 0..count {
    invariant is_intact(amounts_of(sums), given.amounts, from + (first + slab) * width)
    invariant every cell in 0..sums.size {
      if to <= cell < to + slab * kept {
        sums[cell].amount() == cut(given.amounts, spans, true, from, cell - to)
      } else {
        to <= cell < to + kept or sums[cell].amount() == before[cell]
      }
    }

    at = to + slab * kept
    proof slab_is_in_reach(spans, slab)

    // allow(deep-input): each level at least halves the block.
    crop_block(edit sums, spans[1..], from + (first + slab) * width, at, given)
    if first > 0 { subtract_each(edit sums[at..at + kept], border) }
  }
}

fn crop_line<T: Summable>(edit sums: [T], from: Size, first: Size, count: Size, to: Size) {
  spec before = amounts_of(old sums)
  spec less = if first > 0 { item(before, from + first - 1) } else { 0 }

  proved require to <= from, from + first + count <= sums.size
  claim is_shifted(amounts_of(sums), before, from + first, to, count, less)

  if first == 0 {
    for at in 0..count { sums[to + at] = sums[from + at] }

    return
  }

  border = sums[from + first - 1]
  for at in 0..count {
    sums[to + at] = T.total_without(sums[from + first + at], border)
  }
}
