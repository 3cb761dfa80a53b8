// Cuts a box out of a list of running totals.
//
// A slab of running totals, less an earlier one, is the table of the slabs between them. So this
// needs only the box, and the cells just before it on each axis. Each value on the way is the total
// of some of the cells, each counted once, so none overflows within the bound on magnitudes.

part of summedarea

// The `count` slabs from `first` on that a box crosses along one axis. Each has `width` cells, and
// `kept` of those are in the box.
data Span { first: Size, count: Size, width: Size, kept: Size }

// Lists the spans of a box that fits and has cells, and leaves out the grid's axes of size 1.
fn spans_of(shape: [Int], low: [Int], sizes: [Int]) -> List<Span> {
  var spans = List<Span>(), width = 1, kept = 1
  for axis, size in reverse shape {
    if size > 1 {
      spans.insert(0, Span { first: low[axis], count: sizes[axis], width, kept })
    }

    width *= size
    kept *= sizes[axis]
  }

  spans
}

// Fills `cells` with a box's cells, from the block of running totals that begins at `from`.
fn read_cells<T: Summable>(edit cells: [T], sums: [T], spans: [Span], from: Size) {
  if spans.is_empty() {
    cells[0] = sums[from]
    return
  }

  Span { first, count, width, kept } = spans[0]
  if spans.size == 1 {
    for at in 0..count { cells[at] = read_row(sums, from, first + at, first + at + 1) }
    return
  }

  for slab in 0..count {
    at = slab * kept

    // allow(deep-input): each level at least halves the block.
    read_cells(edit cells[at..at + kept], sums, spans[1..], from + (first + slab) * width)
  }

  for at in reverse kept..cells.size { cells[at] = T.total_without(cells[at], cells[at - kept]) }

  if first > 0 {
    var border = List.filled(kept, T.zero())

    // allow(deep-input): each level at least halves the block.
    read_cells(edit border, sums, spans[1..], from + (first - 1) * width)
    subtract_each(edit cells[..kept], border)
  }
}

// Writes a box's own running totals at `to`, from those of the block that begins at `from`. No cell
// moves to a later position, so each is read before it's overwritten.
fn crop_block<T: Summable>(edit sums: [T], spans: [Span], from: Size, to: Size) {
  if spans.is_empty() {
    sums[to] = sums[from]
    return
  }

  Span { first, count, width, kept } = spans[0]
  if spans.size == 1 { return crop_line(edit sums, from, first, count, to) }

  var border = List<T>()
  if first > 0 {
    // allow(deep-input): each level at least halves the block.
    crop_block(edit sums, spans[1..], from + (first - 1) * width, to)
    border.extend(sums[to..to + kept])
  }

  for slab in 0..count {
    at = to + slab * kept

    // allow(deep-input): each level at least halves the block.
    crop_block(edit sums, spans[1..], from + (first + slab) * width, at)
    if first > 0 { subtract_each(edit sums[at..at + kept], border) }
  }
}

fn crop_line<T: Summable>(edit sums: [T], from: Size, first: Size, count: Size, to: Size) {
  if first == 0 {
    for at in 0..count { sums[to + at] = sums[from + at] }
    return
  }

  border = sums[from + first - 1]
  for at in 0..count {
    sums[to + at] = T.total_without(sums[from + first + at], border)
  }
}

fn subtract_each<T: Summable>(edit values: [T], less: [T]) {
  require values.size == less.size

  for at in 0..values.size { values[at] = T.total_without(values[at], less[at]) }
}
