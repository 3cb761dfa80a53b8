// Shows that restoring a table gives its cells.

part of summedarea

// Whether the spans' box is the whole of a block of `size` cells.
spec fn are_whole(spans: [Span], size: Int) -> Bool {
  are_nested(spans) and box_size(spans) == size and reach(spans) == size
}

proof fn slabs_are_whole(spans: [Span], size: Int) {
  require are_whole(spans, size), spans.size > 0
  claim spans[0].first == 0 and spans[0].kept == spans[0].width
  claim are_whole(spans[1..], spans[0].width)
}

// `own` is a slab less the one before it, so reading it alone gives that slab's cells.
proof fn slab_is_restored(sums: [Int], own: [Int], whole: [Span], slab: Int) {
  spec start = slab * own.size
  spec above = start - own.size
  spec earlier = if slab > 0 { sums } else { [] }

  require are_whole(whole, sums.size), whole.size > 0, 0 <= slab < whole[0].count
  require own.size == whole[0].width, is_sum(sums, start, own, 0, earlier, above, own.size)

  claim every cell in start..start + own.size {
    cut(sums, whole, false, 0, cell) == cut(own, whole[1..], false, 0, cell - start)
  } by {
    slabs_are_whole(whole, sums.size)
    cut_is_linear(sums, start, own, 0, earlier, above, whole[1..], false, cell - start)
    cut_is_linear([], above, [], above, [], above, whole[1..], false, cell - start)
  }
}

proof fn whole_read_gives_cells(
  sums: [Int],
  cells: [Int],
  shape: [Int],
  origin: [Int],
  whole: [Span],
) {
  require has_cells(shape), origin == shape.map(_ => 0), is_table(sums, cells, shape, 0, 0)
  require are_spans(whole, shape, origin, shape, 0)
  claim every cell in 0..sums.size { cut(sums, whole, false, 0, cell) == item(cells, cell) } by {
    read_gives_cell(sums, cells, shape, origin, shape, whole, 0, 0, cell)
    whole_grid_is_in_place(shape, origin, 0, cell)
  }
}
