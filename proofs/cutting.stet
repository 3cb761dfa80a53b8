// Shows what's cut from a table, in terms of its cells.

part of summedarea

// The running totals of one block, taken alone.
spec fn own_table(cells: [Int], shape: [Int], axis: Int, start: Int) -> [Int] {
  claim volume(shape, axis) < 0 or is_table(result, cells, shape, axis, start)

  range_list(0, volume(shape, axis)).map(cell => running(cells, shape, axis, start, cell))
}

// What's cut from a slab, less what's cut from the one before, is what's cut from its own table.
proof fn cut_of_slab(
  sums: [Int],
  cells: [Int],
  shape: [Int],
  axis: Int,
  start: Int,
  slab: Int,
  spans: [Span],
  is_crop: Bool,
  cell: Int,
) {
  spec width = volume(shape, axis + 1)
  spec at = slab * width
  spec own = own_table(cells, shape, axis + 1, start + at)

  require 0 <= axis < shape.size, 0 <= slab < shape[axis], is_table(sums, cells, shape, axis, start)
  require are_nested(spans), 0 <= cell < box_size(spans), 1 <= reach(spans) <= width

  claim cut(sums, spans, is_crop, at, cell)
    == cut(own, spans, is_crop, 0, cell)
      + if slab > 0 { cut(sums, spans, is_crop, at - width, cell) } else { 0 }

  earlier = if slab > 0 { sums } else { [] }
  prove every place in at..at + width {
    sums[place] == own[place - at] + item(earlier, place - width)
  } by {
    running_by_slab(cells, shape, axis, start, slab, place)
  }

  cut_is_linear(sums, at, own, 0, earlier, at - width, spans, is_crop, cell)

  // With no earlier slab, what's cut from it is 0, since that equals twice itself.
  cut_is_linear([], at - width, [], at - width, [], at - width, spans, is_crop, cell)
}

proof fn read_gives_cell(
  sums: [Int],
  cells: [Int],
  shape: [Int],
  low: [Int],
  sizes: [Int],
  spans: [Span],
  axis: Int,
  start: Int,
  cell: Int,
) {
  require is_placed(shape, low, sizes), 0 <= axis <= shape.size, 0 <= cell < volume(sizes, axis)
  require are_spans(spans, shape, low, sizes, axis), is_table(sums, cells, shape, axis, start)
  decreases shape.size - axis
  claim cut(sums, spans, false, 0, cell)
    == item(cells, start + place_in_grid(shape, low, sizes, axis, cell))

  if axis == shape.size { return }
  if shape[axis] == 1 {
    read_gives_cell(sums, cells, shape, low, sizes, spans, axis + 1, start, cell)
    return
  }

  cell_is_in_a_slab(sizes, axis, cell)
  spans_are_nested(spans[1..], shape, low, sizes, axis + 1)
  (slab, inner) = (low[axis] + cell / volume(sizes, axis + 1), cell % volume(sizes, axis + 1))
  first = start + slab * volume(shape, axis + 1)
  own = own_table(cells, shape, axis + 1, first)
  cut_of_slab(sums, cells, shape, axis, start, slab, spans[1..], false, inner)
  read_gives_cell(own, cells, shape, low, sizes, spans[1..], axis + 1, first, inner)
}

// `boxed` has the box's cells, from `boxed_at` on.
proof fn crop_gives_running(
  sums: [Int],
  cells: [Int],
  boxed: [Int],
  shape: [Int],
  low: [Int],
  sizes: [Int],
  spans: [Span],
  axis: Int,
  start: Int,
  boxed_at: Int,
  cell: Int,
) {
  require is_placed(shape, low, sizes), 0 <= axis <= shape.size, 0 <= cell < volume(sizes, axis)
  require are_spans(spans, shape, low, sizes, axis), is_table(sums, cells, shape, axis, start)
  require every at in boxed_at..boxed_at + volume(sizes, axis) {
    item(boxed, at) == item(cells, start + place_in_grid(shape, low, sizes, axis, at - boxed_at))
  }

  decreases (shape.size - axis, cell)
  claim cut(sums, spans, true, 0, cell) == running(boxed, sizes, axis, boxed_at, cell)

  if axis == shape.size { return }
  cell_is_in_a_slab(sizes, axis, cell)
  kept = volume(sizes, axis + 1)
  (slab, inner) = (cell / kept, cell % kept)
  (first, next) = (start + (low[axis] + slab) * volume(shape, axis + 1), boxed_at + slab * kept)
  prove every at in next..next + kept {
    item(boxed, at) == item(cells, first + place_in_grid(shape, low, sizes, axis + 1, at - next))
  }

  running_by_slab(boxed, sizes, axis, boxed_at, slab, cell)
  if shape[axis] == 1 {
    flat_axis_keeps_table(sums, cells, shape, axis, start)
    crop_gives_running(sums, cells, boxed, shape, low, sizes, spans, axis + 1, first, next, inner)
    return
  }

  own = own_table(cells, shape, axis + 1, first)
  spans_are_nested(spans[1..], shape, low, sizes, axis + 1)
  cut_of_slab(sums, cells, shape, axis, start, low[axis] + slab, spans[1..], true, inner)
  crop_gives_running(own, cells, boxed, shape, low, sizes, spans[1..], axis + 1, first, next, inner)
  if slab > 0 {
    above = cell - kept
    cell_in_slab(kept, slab - 1, inner)
    crop_gives_running(sums, cells, boxed, shape, low, sizes, spans, axis, start, boxed_at, above)
  }
}

proof fn crop_gives_table(
  sums: [Int],
  cells: [Int],
  shape: [Int],
  low: [Int],
  high: [Int],
  spans: [Span],
) {
  spec sizes = sizes_between(low, high)
  spec boxed = box_cells(cells, shape, low, high)

  require is_placed(shape, low, sizes), are_spans(spans, shape, low, sizes, 0)
  require is_table(sums, cells, shape, 0, 0)

  claim every cell in 0..volume(sizes, 0) {
    cut(sums, spans, true, 0, cell) == running(boxed, sizes, 0, 0, cell)
  } by {
    crop_gives_running(sums, cells, boxed, shape, low, sizes, spans, 0, 0, 0, cell)
  }
}

proof fn flat_axis_keeps_table(sums: [Int], cells: [Int], shape: [Int], axis: Int, start: Int) {
  require 0 <= axis < shape.size, shape[axis] == 1, is_table(sums, cells, shape, axis, start)
  claim is_table(sums, cells, shape, axis + 1, start)
}
