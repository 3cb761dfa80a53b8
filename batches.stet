// Chooses how to add a batch of additions, and adds it.

part of summedarea

// A block of up to this many cells stays in the cache while its corners are marked.
const cached_cells = 1 << 17

// Sweeping along an axis keeps two slabs and makes a few calls for each. With fewer or narrower
// slabs than these, that costs more than marking the whole block.
const min_slabs = 4
const min_slab_cells = 64

// In d dimensions a single cell has up to 2^d corners. It takes just one write if the table is
// turned back into its `count` cells and then accumulated again, but that takes 2d sweeps.
fn is_worth_restoring(shape: [Int], count: Size, singles: Size) -> Bool {
  proved require has_cells(shape), count == volume(shape, 0) <= max_cells

  proof long_axes_are_few(shape, 0)
  dimensions = shape.count(size => size > 1)
  singles > (2 * dimensions * count) >> dimensions
}

// Adds a batch to a grid's cells, and leaves their running totals. Each single cell takes one
// write. If the batch `is_mixed`, its other boxes are added once the grid has been accumulated.
fn add_through_cells<T: Summable>(
  edit cells: [T],
  shape: [Int],
  batch: [Addition<T>],
  is_mixed: Bool,
) {
  spec before = amounts_of(old cells)

  proved require has_cells(shape), cells.size == volume(shape, 0), all_fit(shape, batch)
  proved require is_mixed or every entry in batch { is_single_cell(shape, entry.low, entry.high) }
  claim is_table(amounts_of(cells), after_batch(before, shape, batch), shape, 0, 0)

  for done, entry in batch {
    invariant every cell in 0..cells.size {
      cells[cell].amount()
        == before[cell] + added_to(cell, shape, single_cells(shape, batch[..done]))
    }

    if batch.get(done + 16) is some(later)
        and (not is_mixed or is_one_cell(later.low, later.high)) {
      cells.prefetch(position(shape, later.low))
    }

    if is_mixed and not is_one_cell(entry.low, entry.high) { continue }
    at = position(shape, entry.low)
    prove every cell in 0..cells.size {
      covers(shape, entry.low, entry.high, 0, cell) == (cell == at)
    } by {
      single_cell_is_covered(shape, entry.low, entry.high, 0, cell)
    }

    cells[at] = cells[at].plus(entry.value)
  }

  spec written = amounts_of(cells)
  spec rest = additions(shape, unskipped(shape, batch, true))
  prove every cell in 0..cells.size {
    after_batch(before, shape, batch)[cell] == written[cell] + rest[cell]
  } by {
    singles_and_the_rest(cell, shape, batch)
  }

  proof tables_add(after_batch(before, shape, batch), written, rest, shape)
  proof if not is_mixed { zeros_are_their_own_table(rest, shape) }
  accumulate(edit cells, shape, 0)
  if is_mixed { add_boxes(edit cells, shape, batch, skips_singles: true) }
}

inline fn position(shape: [Int], point: [Int]) -> Int {
  proved require is_point(shape, point), volume(shape, 0) <= max_cells
  claim result == position_of(shape, point, 0) and 0 <= result < volume(shape, 0)

  proof point_is_in_block(shape, point, 0)
  var at = 0
  for axis, size in shape {
    invariant at * volume(shape, axis) + position_of(shape, point, axis)
      == position_of(shape, point, 0)

    at = at * size + point[axis]
  }

  at
}

// Adds any batch that fits, or all but its entries of one cell. Sweeping works out the difference
// between two slabs' rates, which can overflow where no running total does, so a batch of huge
// values is marked on a whole second grid.
fn add_boxes<T: Summable>(edit sums: [T], shape: [Int], batch: [Addition<T>], skips_singles: Bool) {
  proved require has_cells(shape), sums.size == volume(shape, 0), all_fit(shape, batch)
  claim every cell in 0..sums.size {
    sums[cell].amount() - (old sums)[cell].amount()
      == running(additions(shape, unskipped(shape, batch, skips_singles)), shape, 0, 0, cell)
  }

  axes = long_axes(shape, sums.size)
  var faces = List<Face<T>>(), is_safe = true
  faces.reserve_exact(batch.size)
  proof zeros_are_their_own_table(additions(shape, batch[..0]), shape)
  for done, entry in batch {
    invariant are_within(patches_of(faces), axes)
    invariant stand_for(
      patches_of(faces),
      axes,
      shape,
      unskipped(shape, batch[..done], skips_singles),
    )

    if skips_singles and is_one_cell(entry.low, entry.high) { continue }

    cells = box_volume(entry.low, entry.high, proof_only(shape))
    spec earlier = patches_of(faces)
    spec taken = unskipped(shape, batch[..done], skips_singles)
    prove unskipped(shape, batch[..done + 1], skips_singles) == taken + [entry]
    if cells > 0 { faces.push(Face.of(entry, axes)) }
    proof if cells > 0 {
      one_more_stands_for(earlier, patch_of(faces[faces.size - 1]), axes, shape, taken, entry)
    } else {
      empty_box_adds_nothing(shape, taken, entry)
    }

    is_safe &= is_safe_in_any_order(entry.value, cells, batch.size)
  }

  var marks = List<T>()
  if is_safe and is_worth_sweeping(axes, faces.size) {
    // Taking the faces frees them, and the sweeps within each slab may keep as many again. They get
    // a few more, in proportion to a slab, so that a batch of a few boxes isn't short of room.
    room = faces.size + axes[0].width / min_slab_cells
    ends = ends_by_slab(axes[0], faces.take())
    _ = sweep(edit sums, axes, ends, room, edit marks)
  } else {
    add_by_marking(edit sums, axes, faces, edit marks)
  }
}

// If this holds for every entry, no sum of what a batch puts in the cells can overflow. The 1
// leaves room to negate such a sum.
inline fn is_safe_in_any_order<T: Summable>(value: T, cells: Int, entries: Size) -> Bool {
  T.multiple_fits(value, i128(cells) * (entries + 1))
}

// A block that fits the cache is only swept if that skips most of its slabs' marking.
fn is_worth_sweeping(axes: [Axis], face_count: Size) -> Bool {
  proved require block_size(axes) <= max_cells

  axis = axes.first() else return false
  axis.size >= min_slabs
    and axis.width >= min_slab_cells
    and (axis.size * axis.width > cached_cells or 2 * face_count <= axis.size)
}
