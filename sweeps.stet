// Adds boxes to a block by sweeping it, one slab after another.
//
// A box adds the same to each slab that it crosses. So from one slab to the next, the change in the
// running totals grows at a steady rate, which itself only changes where a box starts or ends. That
// rate is a table of one dimension fewer, and it takes those boxes as a batch of its own. So a
// batch needs one pass over the grid, and room for a few slabs.

part of summedarea

// Adds faces to a block's running totals, and returns a position before which none has changed.
// `room` is how many more faces it may keep at once, and `scratch` lends it memory. Nothing that's
// in that list matters from one call to the next.
fn add_faces<T: Summable>(
  edit sums: [T],
  axes: [Axis],
  faces: [Face<T>],
  room: Size,
  edit scratch: List<T>,
) -> Size {
  proved require is_layout(axes), sums.size == block_size(axes)
  proved require are_within(patches_of(faces), axes)
  decreases (axes.size, 1)
  claim has_gained(amounts_of(sums), amounts_of(old sums), axes, patches_of(faces))
  claim is_unchanged_before(amounts_of(sums), amounts_of(old sums), result)

  // A sweep keeps both ends of each face, while marking keeps neither.
  most_ends = 2 * faces.size
  if most_ends > room or not is_worth_sweeping(axes, faces.size) {
    add_by_marking(edit sums, axes, faces, edit scratch)
    return 0
  }

  // allow(deep-input): each level at least halves the block.
  sweep(edit sums, axes, ends_by_slab(axes[0], faces), room - most_ends, edit scratch)
}

// Does the same, one run of slabs after another. A run begins at each slab that has some ends.
fn sweep<T: Summable>(
  edit sums: [T],
  axes: [Axis],
  ends: Ends<T>,
  room: Size,
  edit scratch: List<T>,
) -> Size {
  spec before = amounts_of(old sums)
  spec patches = ends.patches

  proved require is_layout(axes), axes.size > 0, sums.size == block_size(axes)
  proved require are_within(patches, axes), ends.are_sorted(axes[0])
  decreases (axes.size, 0)
  claim has_gained(amounts_of(sums), before, axes, patches)
  claim is_unchanged_before(amounts_of(sums), before, result)

  if axes.size == 2 { return sweep_plane(edit sums, axes, ends, edit scratch) }

  Axis { size, width, .. } = axes[0]
  var rate = List.filled(width, T.zero()), change = List.filled(width, T.zero())
  var slab = ends.next_slab(axes[0], 0), unchanged: Size = width, first_changed: Size = sums.size
  proof nothing_before_first_end(axes, patches, slab)
  while slab < size {
    invariant slab <= size and is_swept(amounts_of(sums), before, axes, patches, slab * width)

    // The rate and the change are those of the slab before this run.
    invariant is_rate(amounts_of(rate), axes, patches, slab - 1)
    invariant is_change(amounts_of(change), axes, patches, slab - 1)
    invariant are_zero_before(amounts_of(change), amounts_of(rate), unchanged)
    invariant is_unchanged_before(amounts_of(sums), before, first_changed)

    next = ends.next_slab(axes[0], slab + 1)
    here = ends.at(slab)
    prove patches_of(here) == ends_at(patches, axes[0], slab)
    proof ends_change_rate(axes, patches, slab)

    // allow(deep-input): each level at least halves the block.
    unchanged = min(unchanged, add_faces(edit rate, axes[1..], here, room, edit scratch))
    first_changed = min(first_changed, slab * width + unchanged)
    proof run_is_steady(amounts_of(change), amounts_of(rate), axes, patches, slab, next)
    add_steadily(edit sums[slab * width..next * width], edit change, rate, unchanged)
    slab = next
  }

  first_changed
}

// Sweeps a block of two axes, whose rate is a line. It keeps that line's cells and totals them
// afresh at each run, where `sweep` adds the difference between two rates, which can overflow.
//
// Only a batch past the bound on magnitudes needs this, and only if its type has no `multiple_fits`
// to get it marked. Take a 4 × 64 table of records of one Int, and add -3 × 10^18 to [0,0]..[1,2]
// and 5 × 10^18 to [1,0]..[2,1]. The two rows' rates end in -6 and 5 × 10^18, which differ by more
// than fits. Nothing promises that such a batch works, but a line costs no more this way.
fn sweep_plane<T: Summable>(
  edit sums: [T],
  axes: [Axis],
  ends: Ends<T>,
  edit rate_cells: List<T>,
) -> Size {
  spec before = amounts_of(old sums)
  spec patches = ends.patches

  proved require is_layout(axes), axes.size == 2, sums.size == block_size(axes)
  proved require are_within(patches, axes), ends.are_sorted(axes[0])
  claim has_gained(amounts_of(sums), before, axes, patches)
  claim is_unchanged_before(amounts_of(sums), before, result)

  Axis { size, width, .. } = axes[0]
  var rate = List.filled(width, T.zero()), change = List.filled(width, T.zero())
  reset_to_zeros(edit rate_cells, width)
  first = ends.next_slab(axes[0], 0)
  var slab = first
  proof nothing_before_first_end(axes, patches, first)
  while slab < size {
    invariant is_swept(amounts_of(sums), before, axes, patches, slab * width)
    invariant is_rate(amounts_of(rate), axes, patches, slab - 1)
    invariant is_change(amounts_of(change), axes, patches, slab - 1)

    // The rate is always the running totals of its cells.
    invariant is_line_table(amounts_of(rate), amounts_of(rate_cells))

    next = ends.next_slab(axes[0], slab + 1)
    here = ends.at(slab)
    prove patches_of(here) == ends_at(patches, axes[0], slab)
    proof ends_change_rate(axes, patches, slab)
    add_to_line(edit rate, edit rate_cells, axes[1..], here)
    proof run_is_steady(amounts_of(change), amounts_of(rate), axes, patches, slab, next)
    add_steadily(edit sums[slab * width..next * width], edit change, rate, 0)
    slab = next
  }

  first * width
}

// For each slab in turn, adds `rate` to `change`, and that to the slab. Both are zero before
// `start`. It takes four slabs at a time, since memory delivers several streams faster than one.
fn add_steadily<T: Summable>(edit slabs: [T], edit change: [T], rate: [T], start: Size) {
  spec before = amounts_of(old slabs)
  spec first_change = amounts_of(old change)
  spec rates = amounts_of(rate)

  require rate.size > 0
  proved require slabs.size % rate.size == 0, are_zero_before(first_change, rates, start)
  claim has_grown(amounts_of(slabs), before, first_change, rates, slabs.size)
  claim is_later_change(amounts_of(change), first_change, rates, slabs.size / rate.size)

  width = rate.size
  var at: Size = 0
  spec var count = 0
  while at + 4 * width <= slabs.size {
    invariant count >= 0 and at == count * width and at <= slabs.size
    invariant has_grown(amounts_of(slabs), before, first_change, rates, at)

    // The change has grown by the rate once for each slab that's done.
    invariant is_later_change(amounts_of(change), first_change, rates, count)

    proof growth_continues(amounts_of(change), first_change, rates, count, 4 * width)
    add_to_slabs<T, 4>(edit slabs[at..at + 4 * width], edit change, rate, start)
    at += 4 * width
    spec count += 4
  }

  proof growth_continues(amounts_of(change), first_change, rates, count, slabs.size - at)
  prove (slabs.size - at) / width == slabs.size / width - count
  edit rest = slabs[at..]
  match rest.size / width {
    3 => add_to_slabs<T, 3>(edit rest, edit change, rate, start)
    2 => add_to_slabs<T, 2>(edit rest, edit change, rate, start)
    1 => add_to_slabs<T, 1>(edit rest, edit change, rate, start)
    else => {}
  }
}

fn add_to_slabs<T: Summable, n>(edit slabs: [T], edit change: [T], rate: [T], start: Size) {
  spec before = amounts_of(old slabs)
  spec first_change = amounts_of(old change)
  spec rates = amounts_of(rate)

  require change.size == rate.size, slabs.size == n * rate.size
  proved require rate.size > 0, are_zero_before(first_change, rates, start)
  claim has_grown(amounts_of(slabs), before, first_change, rates, slabs.size)
  claim is_later_change(amounts_of(change), first_change, rates, n)

  for cell in start..rate.size {
    invariant every place in 0..slabs.size {
      slabs[place].amount() - before[place]
        == if place % rate.size < cell { steady_gain(first_change, rates, place) } else { 0 }
    }

    var total = copy change[cell]
    for k in 0..n {
      invariant total.amount() == first_change[cell] + k * rates[cell]
      invariant every place in 0..slabs.size {
        is_done = place % rate.size < cell + Int(place < k * rate.size)
        slabs[place].amount() - before[place]
          == if is_done { steady_gain(first_change, rates, place) } else { 0 }
      }

      at = k * rate.size + cell
      proof cell_in_slab(rate.size, k, cell)
      slabs.prefetch(at + read_ahead / n)
      total = total.plus(rate[cell])
      slabs[at] = slabs[at].plus(total)
    }

    change[cell] = total
  }
}
