// Shows that lengthening a table's blocks gives the table of the grown grid.

part of summedarea

// The number of blocks at `axis` within one at `first`.
spec fn block_count(shape: [Int], first: Int, axis: Int) -> Int {
  decreases axis - first

  if first < axis { item(shape, first) * block_count(shape, first + 1, axis) } else { 1 }
}

proof fn resized_has_volume(shape: [Int], axis: Int, size: Int, first: Int) {
  spec blocks = block_count(shape, first, axis)
  spec width = volume(shape, axis + 1)

  require is_shape(shape), 0 <= axis < shape.size, 0 <= first <= shape.size
  decreases shape.size - first

  claim blocks >= 0 and volume(shape, first) >= 0
  claim if first <= axis {
    volume(shape, first) == blocks * (shape[axis] * width)
      and volume(resized(shape, axis, size), first) == blocks * (size * width)
      and width >= 0
  } else {
    volume(resized(shape, axis, size), first) == volume(shape, first)
  }

  if first < shape.size { resized_has_volume(shape, axis, size, first + 1) }
}

proof fn volumes_add(shape: [Int], axis: Int, count: Int) {
  require is_shape(shape), 0 <= axis < shape.size, count >= 0
  claim volume(grown_shape(shape, axis, count), 0) - volume(shape, 0)
    == volume(resized(shape, axis, count), 0)
  claim volume(resized(shape, axis, count), 0) >= 0

  resized_has_volume(shape, axis, count, 0)
  resized_has_volume(shape, axis, shape[axis] + count, 0)
}

// A block's running totals don't depend on the size of an earlier axis.
proof fn running_ignores_size(
  cells: [Int],
  shape: [Int],
  axis: Int,
  size: Int,
  first: Int,
  start: Int,
  cell: Int,
) {
  require has_cells(shape), 0 <= axis < first <= shape.size, 0 <= cell < volume(shape, first)
  decreases (shape.size - first, cell)
  claim running(cells, resized(shape, axis, size), first, start, cell)
    == running(cells, shape, first, start, cell)

  if first == shape.size { return }
  cell_is_in_a_slab(shape, first, cell)
  resized_has_volume(shape, axis, size, first + 1)
  width = volume(shape, first + 1)
  slab = cell / width
  running_ignores_size(
    cells,
    shape,
    axis,
    size,
    first + 1,
    start + slab * width,
    cell - slab * width,
  )
  if slab > 0 {
    running_ignores_size(cells, shape, axis, size, first, start, cell - width)
  }
}

// A grid that has cells, and grows by `count` slabs. `all` has its cells and `more`, joined.
spec data Growth {
  shape: List<Int>,
  axis: Int,
  count: Int,
  cells: List<Int>,
  more: List<Int>,
  all: List<Int>,
}

spec fn Growth.width(self) -> Int { volume(@shape, @axis + 1) }
spec fn Growth.kept(self) -> Int { item(@shape, @axis) * @width() }
spec fn Growth.added(self) -> Int { @count * @width() }

spec fn Growth.is_valid(self) -> Bool {
  has_cells(@shape)
    and 0 <= @axis < @shape.size
    and @count >= 1
    and @width() >= 1
    and every cell in 0..@all.size { @all[cell] == joined(@cells, @more, @kept(), @added(), cell) }
}

// Whether a running total is as `lengthened` has it, within the block at the axis `first` that
// begins with the block `base`. `block` counts from there.
spec fn Growth.holds_at(self, first: Int, base: Int, block: Int, inner: Int) -> Bool {
  (kept, added) = (@kept(), @added())
  (longer, slabs) = (grown_shape(@shape, @axis, @count), resized(@shape, @axis, @count))
  running(@all, longer, first, base * (kept + added), block * (kept + added) + inner)
    == running(@cells, @shape, first, base * kept, block * kept + last_old(kept, @width(), inner))
      + if inner < kept {
        0
      } else {
        running(@more, slabs, first, base * added, block * added + inner - kept)
      }
}

// Each slab of the grown grid is an old one or a new one, and has the same table of its own.
proof fn slab_is_joined(growth: Growth, base: Int, slab: Int, cell: Int) {
  spec shape = growth.shape
  spec axis = growth.axis
  spec start = slab * growth.width()
  spec to = base * (growth.kept() + growth.added()) + start
  spec is_old = slab < item(shape, axis)
  spec source = if is_old { growth.cells } else { growth.more }
  spec from = if is_old {
    base * growth.kept() + start
  } else {
    base * growth.added() + start - growth.kept()
  }

  require growth.is_valid(),
    base >= 0,
    (base + 1) * (growth.kept() + growth.added()) <= growth.all.size
  require 0 <= slab < shape[axis] + growth.count, 0 <= cell < growth.width()

  claim running(growth.all, shape, axis + 1, to, cell)
    == running(source, shape, axis + 1, from, cell)

  prove every at in to..to + growth.width() {
    item(growth.all, at) == item(source, at - to + from)
  } by {
    cell_in_slab(growth.kept() + growth.added(), base, start + at - to)
  }

  running_is_local(growth.all, to, source, from, shape, axis + 1, cell)
}

proof fn growth_holds_in_block(growth: Growth, base: Int, inner: Int) {
  spec size = growth.kept() + growth.added()

  require growth.is_valid(), base >= 0, (base + 1) * size <= growth.all.size, 0 <= inner < size
  decreases inner

  claim growth.holds_at(growth.axis, base, 0, inner)

  Growth { shape, axis, count, cells, more, all } = growth
  (width, kept, added) = (growth.width(), growth.kept(), growth.added())
  (slab, cell) = (inner / width, inner % width)
  prove (slab < shape[axis]) == (inner < kept) and 0 <= slab < shape[axis] + count
  slab_is_joined(growth, base, slab, cell)
  resized_has_volume(shape, axis, shape[axis] + count, axis + 1)
  running_by_slab(all, grown_shape(shape, axis, count), axis, base * size, slab, inner)
  running_ignores_size(
    all,
    shape,
    axis,
    shape[axis] + count,
    axis + 1,
    base * size + slab * width,
    cell,
  )
  if slab > 0 { growth_holds_in_block(growth, base, inner - width) }

  if inner < kept {
    running_by_slab(cells, shape, axis, base * kept, slab, inner)
  } else {
    later = slab - shape[axis]
    resized_has_volume(shape, axis, count, axis + 1)
    running_by_slab(more, resized(shape, axis, count), axis, base * added, later, inner - kept)
    running_ignores_size(more, shape, axis, count, axis + 1, base * added + later * width, cell)
  }
}

// This is `running_by_slab`, for slabs that each have `blocks` blocks of `size` cells.
proof fn running_by_block(
  cells: [Int],
  shape: [Int],
  axis: Int,
  blocks: Int,
  size: Int,
  base: Int,
  block: Int,
  inner: Int,
) {
  require 0 <= axis < shape.size, volume(shape, axis + 1) == blocks * size
  require blocks >= 1, block >= 0, 0 <= inner < size
  claim running(cells, shape, axis, base * size, block * size + inner)
    == running(
      cells,
      shape,
      axis + 1,
      (base + block / blocks * blocks) * size,
      block % blocks * size + inner,
    )
      + if block >= blocks {
        running(cells, shape, axis, base * size, (block - blocks) * size + inner)
      } else {
        0
      }

  running_by_slab(cells, shape, axis, base * size, block / blocks, block * size + inner)
}

proof fn growth_holds(growth: Growth, first: Int, base: Int, block: Int, inner: Int) {
  spec size = growth.kept() + growth.added()
  spec within = block_count(growth.shape, first, growth.axis)

  require growth.is_valid(), 0 <= first <= growth.axis, 0 <= block < within, 0 <= inner < size
  require base >= 0, (base + within) * size <= growth.all.size
  decreases (growth.axis - first, block)

  claim growth.holds_at(first, base, block, inner)

  Growth { shape, axis, count, cells, more, all } = growth
  if first == axis {
    growth_holds_in_block(growth, base, inner)
    return
  }

  (kept, added, blocks) = (growth.kept(), growth.added(), block_count(shape, first + 1, axis))
  resized_has_volume(shape, axis, count, first + 1)
  resized_has_volume(shape, axis, shape[axis] + count, first + 1)
  next = base + block / blocks * blocks
  prove next + blocks <= base + within
  growth_holds(growth, first + 1, next, block % blocks, inner)
  if block >= blocks { growth_holds(growth, first, base, block - blocks, inner) }

  running_by_block(all, grown_shape(shape, axis, count), first, blocks, size, base, block, inner)
  running_by_block(
    cells,
    shape,
    first,
    blocks,
    kept,
    base,
    block,
    last_old(kept, growth.width(), inner),
  )
  if inner >= kept {
    running_by_block(
      more,
      resized(shape, axis, count),
      first,
      blocks,
      added,
      base,
      block,
      inner - kept,
    )
  }
}

// `more_sums` has the running totals of `more`, or both are empty.
proof fn lengthened_is_table(
  sums: [Int],
  more_sums: [Int],
  cells: [Int],
  more: [Int],
  shape: [Int],
  axis: Int,
  count: Int,
) {
  spec all = grown_cells(cells, shape, axis, count, more)
  spec width = volume(shape, axis + 1)
  spec kept = item(shape, axis) * width
  spec added = count * width

  require has_cells(shape), 0 <= axis < shape.size, count >= 1, is_table(sums, cells, shape, 0, 0)
  require (more.is_empty() and more_sums.is_empty())
    or is_table(more_sums, more, resized(shape, axis, count), 0, 0)

  claim kept >= width >= 1 and sums.size % kept == 0 and sums.size >= kept
  claim sums.size / kept * added == volume(resized(shape, axis, count), 0) >= added
  claim every cell in 0..all.size {
    lengthened(sums, more_sums, kept, added, width, cell)
      == running(all, grown_shape(shape, axis, count), 0, 0, cell)
  }

  volume_is_positive(shape, 0)
  volume_is_positive(shape, axis + 1)
  resized_has_volume(shape, axis, count, 0)
  resized_has_volume(shape, axis, shape[axis] + count, 0)
  cell_in_slab(kept, block_count(shape, 0, axis), 0)
  growth = Growth { shape, axis, count, cells, more, all }
  prove growth.is_valid()
  prove every cell in 0..all.size {
    lengthened(sums, more_sums, kept, added, width, cell)
      == running(all, grown_shape(shape, axis, count), 0, 0, cell)
  } by {
    lengthened_is_running(growth, sums, more_sums, cell)
  }
}

proof fn lengthened_is_running(growth: Growth, sums: [Int], more_sums: [Int], cell: Int) {
  spec longer = grown_shape(growth.shape, growth.axis, growth.count)
  spec slabs = resized(growth.shape, growth.axis, growth.count)

  require growth.is_valid(), 0 <= cell < growth.all.size, growth.all.size == volume(longer, 0)
  require is_table(sums, growth.cells, growth.shape, 0, 0)
  require (growth.more.is_empty() and more_sums.is_empty())
    or is_table(more_sums, growth.more, slabs, 0, 0)

  claim lengthened(sums, more_sums, growth.kept(), growth.added(), growth.width(), cell)
    == running(growth.all, longer, 0, 0, cell)

  Growth { shape, axis, count, more, .. } = growth
  (kept, added, blocks) = (growth.kept(), growth.added(), block_count(shape, 0, axis))
  resized_has_volume(shape, axis, count, 0)
  resized_has_volume(shape, axis, shape[axis] + count, 0)
  prove growth.all.size == blocks * (kept + added) and kept >= growth.width() and added >= 1
  (block, inner) = (cell / (kept + added), cell % (kept + added))
  prove 0 <= block < blocks
  prove block * kept + kept <= sums.size and block * added + added <= volume(slabs, 0)
  growth_holds(growth, 0, 0, block, inner)
  if inner >= kept and more.is_empty() {
    running_of_zeros(more, slabs, 0, block * added + inner - kept)
  }
}

// Growing by nothing keeps a grid's cells, and a grid that had none has just the new ones.
proof fn nothing_is_joined(cells: [Int], more: [Int], shape: [Int], axis: Int, count: Int) {
  spec all = grown_cells(cells, shape, axis, count, more)
  spec longer = grown_shape(shape, axis, count)

  require is_shape(shape), 0 <= axis < shape.size, count >= 0, cells.size == volume(shape, 0)

  claim if count == 0 { longer == shape and all == cells }
  claim if cells.is_empty() and all.size > 0 { shape[axis] == 0 }
  claim if cells.is_empty() {
    every cell in 0..all.size { all[cell] == item(more, cell) }
  }

  resized_has_volume(shape, axis, shape[axis] + count, 0)
}
