// Says how a list of spans describes a box, and what cutting that box out of a block gives.

part of summedarea

// Whether the box of these sizes from `low` fits and has a cell.
spec fn is_placed(shape: [Int], low: [Int], sizes: [Int]) -> Bool {
  low.size == shape.size
    and sizes.size == shape.size
    and has_cells(shape)
    and has_cells(sizes)
    and every axis in 0..shape.size { 0 <= low[axis] <= shape[axis] - sizes[axis] }
}

// Whether these are a box's spans from `axis` on.
spec fn are_spans(spans: [Span], shape: [Int], low: [Int], sizes: [Int], axis: Int) -> Bool {
  decreases shape.size - axis

  if not (0 <= axis < shape.size) { return spans.is_empty() }
  if shape[axis] == 1 { return are_spans(spans, shape, low, sizes, axis + 1) }

  spans.size > 0
    and spans[0].first == item(low, axis)
    and spans[0].count == item(sizes, axis)
    and spans[0].width == volume(shape, axis + 1)
    and spans[0].kept == volume(sizes, axis + 1)
    and are_spans(spans[1..], shape, low, sizes, axis + 1)
}

spec fn box_size(spans: [Span]) -> Int {
  if spans.is_empty() { 1 } else { spans[0].count * spans[0].kept }
}

// The number of a block's cells up to the end of the box's last slab.
spec fn reach(spans: [Span]) -> Int {
  if spans.is_empty() { 1 } else { (spans[0].first + spans[0].count) * spans[0].width }
}

// Whether each span's slabs hold the box of the spans after it.
spec fn are_nested(spans: [Span]) -> Bool {
  decreases spans.size

  span = spans.first() else return true
  span.count >= 1
    and span.kept == box_size(spans[1..])
    and 1 <= span.kept <= reach(spans[1..]) <= span.width
    and (spans.size > 1 or span.width == 1)
    and are_nested(spans[1..])
}

proof fn box_is_within_block(shape: [Int], low: [Int], sizes: [Int], axis: Int) {
  require is_placed(shape, low, sizes), 0 <= axis <= shape.size
  decreases shape.size - axis
  claim 1 <= volume(sizes, axis) <= volume(shape, axis)

  if axis < shape.size { box_is_within_block(shape, low, sizes, axis + 1) }
}

proof fn spans_are_nested(spans: [Span], shape: [Int], low: [Int], sizes: [Int], axis: Int) {
  require is_placed(shape, low, sizes), 0 <= axis <= shape.size
  require are_spans(spans, shape, low, sizes, axis)
  decreases shape.size - axis
  claim are_nested(spans) and box_size(spans) == volume(sizes, axis)
  claim 1 <= box_size(spans) <= reach(spans) <= volume(shape, axis)
  claim spans.size > 0 or volume(shape, axis) == 1

  if axis == shape.size { return }
  spans_are_nested(if shape[axis] == 1 { spans } else { spans[1..] }, shape, low, sizes, axis + 1)
}

proof fn slab_is_in_reach(spans: [Span], slab: Int) {
  require are_nested(spans), spans.size > 0, 0 <= slab < spans[0].count
  claim 0 <= slab * spans[0].kept <= box_size(spans) - spans[0].kept
  claim slab * spans[0].kept
    <= (spans[0].first + slab) * spans[0].width
    <= reach(spans) - spans[0].width
  claim every cell in slab * spans[0].kept..(slab + 1) * spans[0].kept {
    cell / spans[0].kept == slab and cell % spans[0].kept == cell - slab * spans[0].kept
  }
}

// One value that's cut from the block of running totals at `from`. On each axis, a crop takes away
// the slab before the box, and a read takes away the slab before the cell.
spec fn cut(sums: [Int], spans: [Span], is_crop: Bool, from: Int, cell: Int) -> Int {
  decreases spans.size

  if spans.is_empty() or spans[0].kept <= 0 { return item(sums, from) }
  span = spans[0]
  slab = span.first + cell / span.kept
  earlier = if is_crop { span.first - 1 } else { slab - 1 }
  upper = cut(sums, spans[1..], is_crop, from + slab * span.width, cell % span.kept)
  lower = cut(sums, spans[1..], is_crop, from + earlier * span.width, cell % span.kept)
  if earlier >= 0 { upper - lower } else { upper }
}

// Whether a crop's values have been written at `to`, and nothing else has changed.
spec fn is_cropped(
  after: [Int],
  before: [Int],
  given: [Int],
  spans: [Span],
  from: Int,
  to: Int,
) -> Bool {
  after.size == before.size and every at in 0..after.size {
    after[at]
      == if to <= at < to + box_size(spans) {
        cut(given, spans, true, from, at - to)
      } else {
        before[at]
      }
  }
}

// Whether the running totals from `from` on are still those that were given.
spec fn is_intact(sums: [Int], given: [Int], from: Int) -> Bool {
  sums.size == given.size and every at in max(from, 0)..sums.size { sums[at] == given[at] }
}

// Whether `count` values have moved from `from` to `to`, each reduced by `less`.
spec fn is_shifted(after: [Int], before: [Int], from: Int, to: Int, count: Int, less: Int) -> Bool {
  after.size == before.size and every at in 0..after.size {
    after[at]
      == if to <= at < to + count { item(before, at - to + from) - less } else { before[at] }
  }
}

// What's read from just the slab of running totals that one of the box's cells is in.
spec fn read_in_slab(sums: [Int], spans: [Span], from: Int, cell: Int) -> Int {
  if spans.is_empty() or spans[0].kept <= 0 { return 0 }
  span = spans[0]
  cut(
    sums,
    spans[1..],
    false,
    from + (span.first + cell / span.kept) * span.width,
    cell % span.kept,
  )
}

proof fn read_by_slab(sums: [Int], spans: [Span], from: Int, cell: Int) {
  require spans.size > 0, 1 <= spans[0].kept <= cell
  claim cut(sums, spans, false, from, cell)
    == read_in_slab(sums, spans, from, cell) - read_in_slab(sums, spans, from, cell - spans[0].kept)
}

proof fn cut_is_linear(
  z: [Int],
  z_at: Int,
  x: [Int],
  x_at: Int,
  y: [Int],
  y_at: Int,
  spans: [Span],
  is_crop: Bool,
  cell: Int,
) {
  require are_nested(spans), 0 <= cell < box_size(spans)
  require is_sum(z, z_at, x, x_at, y, y_at, reach(spans))
  decreases spans.size
  claim cut(z, spans, is_crop, z_at, cell)
    == cut(x, spans, is_crop, x_at, cell) + cut(y, spans, is_crop, y_at, cell)

  span = spans.first() else return
  (slab, inner) = (span.first + cell / span.kept, cell % span.kept)
  upper = slab * span.width
  cut_is_linear(z, z_at + upper, x, x_at + upper, y, y_at + upper, spans[1..], is_crop, inner)

  earlier = if is_crop { span.first - 1 } else { slab - 1 }
  if earlier < 0 { return }
  lower = earlier * span.width
  cut_is_linear(z, z_at + lower, x, x_at + lower, y, y_at + lower, spans[1..], is_crop, inner)
}
