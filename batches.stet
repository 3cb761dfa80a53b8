// Adds a batch of boxes to a list of running totals.
//
// A box adds the same to each slab that it crosses. So from one slab to the next, the change in the
// running totals grows at a steady rate, which itself only changes where a box starts or ends. That
// rate is a table of one dimension fewer, and it takes those boxes as a batch of its own. So a
// batch needs one pass over the grid, and room for a few slabs.

part of summedarea

// A block of up to this many cells stays in the cache while its corners are marked.
const cached_cells = 1 << 17

// Sweeping along an axis keeps two slabs and makes a few calls for each. With fewer or narrower
// slabs than these, that costs more than marking the whole block.
const min_slabs = 4
const min_slab_cells = 64

// In d dimensions a single cell has up to 2^d corners. It takes just one write if the table is
// turned back into its `count` cells and then accumulated again, but that takes 2d sweeps.
fn is_worth_restoring(shape: [Int], count: Size, singles: Size) -> Bool {
  proved require has_cells(shape), count == volume(shape, 0) <= max_cells

  proof long_axes_are_few(shape, 0)
  dimensions = shape.count(size => size > 1)
  singles > (2 * dimensions * count) >> dimensions
}

// Adds a batch to a grid's cells, and leaves their running totals. Each single cell takes one
// write. If the batch `is_mixed`, its other boxes are added once the grid has been accumulated.
fn add_through_cells<T: Summable>(
  edit cells: [T],
  shape: [Int],
  batch: [Addition<T>],
  is_mixed: Bool,
) {
  spec before = amounts_of(old cells)

  proved require has_cells(shape), cells.size == volume(shape, 0), all_fit(shape, batch)
  proved require is_mixed or every entry in batch { is_single_cell(shape, entry.low, entry.high) }
  claim is_table(amounts_of(cells), after_batch(before, shape, batch), shape, 0, 0)

  for done, entry in batch {
    invariant every cell in 0..cells.size {
      cells[cell].amount()
        == before[cell] + added_to(cell, shape, single_cells(shape, batch[..done]))
    }

    if batch.get(done + 16) is some(later)
        and (not is_mixed or is_one_cell(later.low, later.high)) {
      cells.prefetch(position(shape, later.low))
    }

    if is_mixed and not is_one_cell(entry.low, entry.high) { continue }
    at = position(shape, entry.low)
    prove every cell in 0..cells.size {
      covers(shape, entry.low, entry.high, 0, cell) == (cell == at)
    } by {
      single_cell_is_covered(shape, entry.low, entry.high, 0, cell)
    }

    cells[at] = cells[at].plus(entry.value)
  }

  spec written = amounts_of(cells)
  spec rest = additions(shape, unskipped(shape, batch, true))
  prove every cell in 0..cells.size {
    after_batch(before, shape, batch)[cell] == written[cell] + rest[cell]
  } by {
    singles_and_the_rest(cell, shape, batch)
  }

  proof tables_add(after_batch(before, shape, batch), written, rest, shape)
  proof if not is_mixed { zeros_are_their_own_table(rest, shape) }
  accumulate(edit cells, shape, 0)
  if is_mixed { add_boxes(edit cells, shape, batch, skips_singles: true) }
}

inline fn position(shape: [Int], point: [Int]) -> Int {
  proved require is_point(shape, point), volume(shape, 0) <= max_cells
  claim result == position_of(shape, point, 0) and 0 <= result < volume(shape, 0)

  proof point_is_in_block(shape, point, 0)
  var at = 0
  for axis, size in shape {
    invariant at * volume(shape, axis) + position_of(shape, point, axis)
      == position_of(shape, point, 0)

    at = at * size + point[axis]
  }

  at
}

// Adds any batch that fits, or all but its entries of one cell. Sweeping works out the difference
// between two slabs' rates, which can overflow where no running total does, so a batch of huge
// values is marked on a whole second grid.
fn add_boxes<T: Summable>(edit sums: [T], shape: [Int], batch: [Addition<T>], skips_singles: Bool) {
  proved require has_cells(shape), sums.size == volume(shape, 0), all_fit(shape, batch)
  claim every cell in 0..sums.size {
    sums[cell].amount() - (old sums)[cell].amount()
      == running(additions(shape, unskipped(shape, batch, skips_singles)), shape, 0, 0, cell)
  }

  axes = long_axes(shape, sums.size)
  var faces = List<Face<T>>(), is_safe = true
  faces.reserve_exact(batch.size)
  proof zeros_are_their_own_table(additions(shape, batch[..0]), shape)
  for done, entry in batch {
    invariant are_within(patches_of(faces), axes)
    invariant stand_for(
      patches_of(faces),
      axes,
      shape,
      unskipped(shape, batch[..done], skips_singles),
    )

    if skips_singles and is_one_cell(entry.low, entry.high) { continue }

    cells = box_volume(entry.low, entry.high, proof_only(shape))
    spec earlier = patches_of(faces)
    spec taken = unskipped(shape, batch[..done], skips_singles)
    prove unskipped(shape, batch[..done + 1], skips_singles) == taken + [entry]
    if cells > 0 { faces.push(Face.of(entry, axes)) }
    proof if cells > 0 {
      one_more_stands_for(earlier, patch_of(faces[faces.size - 1]), axes, shape, taken, entry)
    } else {
      empty_box_adds_nothing(shape, taken, entry)
    }

    is_safe &= is_safe_in_any_order(entry.value, cells, batch.size)
  }

  var marks = List<T>()
  if is_safe and is_worth_sweeping(axes, faces.size) {
    // Taking the faces frees them, and the sweeps within each slab may keep as many again. They get
    // a few more, in proportion to a slab, so that a batch of a few boxes isn't short of room.
    room = faces.size + axes[0].width / min_slab_cells
    ends = ends_by_slab(axes[0], faces.take())
    _ = sweep(edit sums, axes, ends, room, edit marks)
  } else {
    add_by_marking(edit sums, axes, faces, edit marks)
  }
}

// If this holds for every entry, no sum of what a batch puts in the cells can overflow. The 1
// leaves room to negate such a sum.
inline fn is_safe_in_any_order<T: Summable>(value: T, cells: Int, entries: Size) -> Bool {
  T.multiple_fits(value, i128(cells) * (entries + 1))
}

// Adds faces to a block's running totals, and returns a position before which none has changed.
// `room` is how many more faces it may keep at once, and `marks` is scratch space.
fn add_faces<T: Summable>(
  edit sums: [T],
  axes: [Axis],
  faces: [Face<T>],
  room: Size,
  edit marks: List<T>,
) -> Size {
  proved require is_layout(axes), sums.size == block_size(axes)
  proved require are_within(patches_of(faces), axes)
  decreases (axes.size, 1)
  claim has_gained(amounts_of(sums), amounts_of(old sums), axes, patches_of(faces))
  claim is_unchanged_before(amounts_of(sums), amounts_of(old sums), result)

  // A sweep keeps both ends of each face, while marking keeps neither.
  most_ends = 2 * faces.size
  if most_ends > room or not is_worth_sweeping(axes, faces.size) {
    add_by_marking(edit sums, axes, faces, edit marks)
    return 0
  }

  // allow(deep-input): each level at least halves the block.
  sweep(edit sums, axes, ends_by_slab(axes[0], faces), room - most_ends, edit marks)
}

// Does the same, one slab after another.
fn sweep<T: Summable>(
  edit sums: [T],
  axes: [Axis],
  ends: Ends<T>,
  room: Size,
  edit marks: List<T>,
) -> Size {
  spec before = amounts_of(old sums)
  spec patches = ends.patches

  proved require is_layout(axes), axes.size > 0, sums.size == block_size(axes)
  proved require are_within(patches, axes), ends.are_sorted(axes[0])
  decreases (axes.size, 0)
  claim has_gained(amounts_of(sums), before, axes, patches)
  claim is_unchanged_before(amounts_of(sums), before, result)

  Axis { size, width, .. } = axes[0]
  var rate = List.filled(width, T.zero()), change = List.filled(width, T.zero())
  var slab: Size = 0, unchanged: Size = width, first_changed: Size = sums.size

  // A plane's slabs are lines, which need no scratch space, so `marks` can keep the rate's cells.
  is_plane = axes.size == 2
  if is_plane {
    marks.clear()
    marks.grow_to(width, T.zero())
  }

  proof no_rate_before_the_grid(axes, patches)
  while slab < size {
    invariant slab <= size and is_swept(amounts_of(sums), before, axes, patches, slab * width)
    invariant is_rate(amounts_of(rate), axes, patches, slab - 1)
    invariant is_change(amounts_of(change), axes, patches, slab - 1)
    invariant are_zero_before(amounts_of(change), amounts_of(rate), unchanged)
    invariant is_unchanged_before(amounts_of(sums), before, first_changed)
    invariant if slab == 0 { unchanged == width }
    invariant if is_plane { is_line_table(amounts_of(rate), amounts_of(marks)) }
    invariant if 0 < slab < size { ends_at(patches, axes[0], slab).size > 0 }

    here = ends.at(slab)
    var next: Size = slab + 1
    while next < size and ends.at(next).is_empty() {
      invariant slab < next <= size
      invariant every quiet in slab + 1..next { ends_at(patches, axes[0], quiet).is_empty() }

      next += 1
    }

    prove patches_of(here) == ends_at(patches, axes[0], slab)
    prove every cell in 0..width {
      rate_at(axes, patches, slab, cell)
        == rate[cell].amount() + total_gain(axes[1..], patches_of(here), cell)
    } by {
      rate_changes_at_ends(axes, patches, slab, cell)
    }

    if not here.is_empty() {
      proof ends_are_within(axes, patches, slab)
      if is_plane {
        add_to_line(edit rate, edit marks, axes[1..], here)
        unchanged = 0
      } else {
        // allow(deep-input): each level at least halves the block.
        unchanged = min(unchanged, add_faces(edit rate, axes[1..], here, room, edit marks))
      }

      first_changed = min(first_changed, slab * width + unchanged)
      proof run_is_steady(amounts_of(change), amounts_of(rate), axes, patches, slab, next)
      add_steadily(edit sums[slab * width..next * width], edit change, rate, unchanged)
    }

    proof if here.is_empty() {
      run_is_steady(amounts_of(change), amounts_of(rate), axes, patches, slab, next)
    }

    slab = next
  }

  first_changed
}

// A block that fits the cache is only swept if that skips most of its slabs' marking.
fn is_worth_sweeping(axes: [Axis], face_count: Size) -> Bool {
  proved require block_size(axes) <= max_cells

  axis = axes.first() else return false
  axis.size >= min_slabs
    and axis.width >= min_slab_cells
    and (axis.size * axis.width > cached_cells or 2 * face_count <= axis.size)
}

// For each slab in turn, adds `rate` to `change`, and that to the slab. Both are zero before
// `start`. It takes four slabs at a time, since memory delivers several streams faster than one.
fn add_steadily<T: Summable>(edit slabs: [T], edit change: [T], rate: [T], start: Size) {
  spec before = amounts_of(old slabs)
  spec first_change = amounts_of(old change)
  spec rates = amounts_of(rate)

  require rate.size > 0
  proved require slabs.size % rate.size == 0, are_zero_before(first_change, rates, start)
  claim has_grown(amounts_of(slabs), before, first_change, rates, slabs.size)
  claim is_later_change(amounts_of(change), first_change, rates, slabs.size / rate.size)

  width = rate.size
  var at: Size = 0
  spec var count = 0
  while at + 4 * width <= slabs.size {
    invariant count >= 0 and at == count * width and at <= slabs.size
    invariant has_grown(amounts_of(slabs), before, first_change, rates, at)

    // The change has grown by the rate once for each slab that's done.
    invariant is_later_change(amounts_of(change), first_change, rates, count)

    proof growth_continues(amounts_of(change), first_change, rates, count, 4 * width)
    add_to_slabs<T, 4>(edit slabs[at..at + 4 * width], edit change, rate, start)
    at += 4 * width
    spec count += 4
  }

  proof growth_continues(amounts_of(change), first_change, rates, count, slabs.size - at)
  prove (slabs.size - at) / width == slabs.size / width - count
  edit rest = slabs[at..]
  match rest.size / width {
    3 => add_to_slabs<T, 3>(edit rest, edit change, rate, start)
    2 => add_to_slabs<T, 2>(edit rest, edit change, rate, start)
    1 => add_to_slabs<T, 1>(edit rest, edit change, rate, start)
    else => {}
  }
}

fn add_to_slabs<T: Summable, n>(edit slabs: [T], edit change: [T], rate: [T], start: Size) {
  spec before = amounts_of(old slabs)
  spec first_change = amounts_of(old change)
  spec rates = amounts_of(rate)

  require change.size == rate.size, slabs.size == n * rate.size
  proved require rate.size > 0, are_zero_before(first_change, rates, start)
  claim has_grown(amounts_of(slabs), before, first_change, rates, slabs.size)
  claim is_later_change(amounts_of(change), first_change, rates, n)

  for cell in start..rate.size {
    invariant every place in 0..slabs.size {
      slabs[place].amount() - before[place]
        == if place % rate.size < cell { steady_gain(first_change, rates, place) } else { 0 }
    }

    var total = copy change[cell]
    for k in 0..n {
      invariant total.amount() == first_change[cell] + k * rates[cell]
      invariant every place in 0..slabs.size {
        is_done = place % rate.size < cell + Int(place < k * rate.size)
        slabs[place].amount() - before[place]
          == if is_done { steady_gain(first_change, rates, place) } else { 0 }
      }

      at = k * rate.size + cell
      proof cell_in_slab(rate.size, k, cell)
      slabs.prefetch(at + read_ahead / n)
      total = total.plus(rate[cell])
      slabs[at] = slabs[at].plus(total)
    }

    change[cell] = total
  }
}
