// Says which cells a list of spans reaches, and shows when two boxes share one.

part of summedarea

// Whether the spans' box has this cell of a block.
spec fn is_spanned(spans: [Span], cell: Int) -> Bool {
  decreases spans.size

  span = spans.first() else return true
  span.width > 0
    and span.first <= cell / span.width < span.first + span.count
    and is_spanned(spans[1..], cell % span.width)
}

proof fn spans_cover_box(
  spans: [Span],
  shape: [Int],
  low: [Int],
  high: [Int],
  axis: Int,
  cell: Int,
) {
  require is_solid(shape, low, high), 0 <= axis <= shape.size, 0 <= cell < volume(shape, axis)
  require are_spans(spans, shape, low, sizes_between(low, high), axis)
  decreases shape.size - axis
  claim is_spanned(spans, cell) == covers(shape, low, high, axis, cell)

  if axis == shape.size { return }
  inner = if shape[axis] == 1 { spans } else { spans[1..] }
  spans_cover_box(inner, shape, low, high, axis + 1, cell % volume(shape, axis + 1))
}

proof fn slab_is_spanned(spans: [Span], slab: Int) {
  require are_nested(spans), spans.size > 0, 0 <= slab - spans[0].first < spans[0].count

  spec start = slab * spans[0].width

  claim 0 <= start <= reach(spans) - spans[0].width
  claim every cell in start..start + spans[0].width {
    is_spanned(spans, cell) == is_spanned(spans[1..], cell - start)
  }
}

// Whether two boxes have a coordinate in common on each axis from `first` on.
pub spec fn meet<T: Summable>(one: Correction<T>, other: Correction<T>, first: Int) -> Bool {
  every axis in first..one.low.size {
    max(item(one.low, axis), item(other.low, axis))
      < min(item(one.high, axis), item(other.high, axis))
  }
}

proof fn boxes_meet_at_cell<T: Summable>(
  shape: [Int],
  one: Correction<T>,
  other: Correction<T>,
  axis: Int,
  cell: Int,
) {
  require fits(shape, one.low, one.high),
    fits(shape, other.low, other.high),
    0 <= axis <= shape.size
  decreases shape.size - axis
  claim if covers(shape, one.low, one.high, axis, cell)
      and covers(shape, other.low, other.high, axis, cell) {
    meet(one, other, axis)
  }

  width = volume(shape, axis + 1)
  if axis < shape.size and width > 0 {
    boxes_meet_at_cell(shape, one, other, axis + 1, cell % width)
  }
}

pub proof fn meeting_is_sharing<T: Summable>(
  shape: [Int],
  one: Correction<T>,
  other: Correction<T>,
) {
  require fits(shape, one.low, one.high), fits(shape, other.low, other.high)
  claim meet(one, other, 0) == share_a_cell(shape, one, other)

  if meet(one, other, 0) {
    // They share the cell that has the greater of their low ends on each axis.
    point = range_list(0, shape.size).map(axis => max(one.low[axis], other.low[axis]))
    covers_by_coordinates(shape, one.low, one.high, point, 0)
    covers_by_coordinates(shape, other.low, other.high, point, 0)
  } else {
    prove every cell in 0..volume(shape, 0) {
      not (covers(shape, one.low, one.high, 0, cell)
        and covers(shape, other.low, other.high, 0, cell))
    } by {
      boxes_meet_at_cell(shape, one, other, 0, cell)
    }
  }
}

proof fn empty_box_has_no_cells(shape: [Int], low: [Int], high: [Int]) {
  require fits(shape, low, high), any axis in 0..shape.size { low[axis] == high[axis] }
  claim every cell in 0..volume(shape, 0) { not covers(shape, low, high, 0, cell) } by {
    empty_box_covers_nothing(shape, low, high, 0, cell)
  }
}

proof fn empty_boxes_correct_nothing<T: Summable>(
  cells: [Int],
  shape: [Int],
  batch: [Correction<T>],
) {
  require corrections_fit(shape, batch), cells.size == volume(shape, 0)
  require every entry in batch { not is_solid(shape, entry.low, entry.high) }
  claim are_disjoint(shape, batch) and is_corrected(cells, cells, shape, batch)

  prove every entry in batch {
    every cell in 0..cells.size { not covers(shape, entry.low, entry.high, 0, cell) }
  } by {
    empty_box_has_no_cells(shape, entry.low, entry.high)
  }
}
