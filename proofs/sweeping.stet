// Shows that a sweep's rate and change are what the patches add at each slab.

part of summedarea

// What the patches that cross a slab add to that slab's own running totals.
spec fn rate_at(axes: [Axis], patches: [Patch], slab: Int, cell: Int) -> Int {
  axis = axes.first() else return 0
  patches.sum(patch => if patch.low(axis) <= slab < patch.high(axis) {
    gain(axes[1..], patch, cell)
  } else {
    0
  })
}

// What the patches add to the block's running totals at a slab.
spec fn change_at(axes: [Axis], patches: [Patch], slab: Int, cell: Int) -> Int {
  axis = axes.first() else return 0
  if slab < 0 { 0 } else { total_gain(axes, patches, slab * axis.width + cell) }
}

spec fn is_rate(rate: [Int], axes: [Axis], patches: [Patch], slab: Int) -> Bool {
  axes.size > 0
    and rate.size == axes[0].width
    and every cell in 0..rate.size { rate[cell] == rate_at(axes, patches, slab, cell) }
}

spec fn is_change(change: [Int], axes: [Axis], patches: [Patch], slab: Int) -> Bool {
  axes.size > 0
    and change.size == axes[0].width
    and every cell in 0..change.size { change[cell] == change_at(axes, patches, slab, cell) }
}

// Whether the cells before `done` have gained what the patches add, and the rest are as they were.
spec fn is_swept(after: [Int], before: [Int], axes: [Axis], patches: [Patch], done: Int) -> Bool {
  after.size == before.size and every cell in 0..after.size {
    after[cell] == before[cell] + if cell < done { total_gain(axes, patches, cell) } else { 0 }
  }
}

spec fn is_unchanged_before(after: [Int], before: [Int], end: Int) -> Bool {
  end <= after.size and end <= before.size and every cell in 0..end { after[cell] == before[cell] }
}

proof fn gain_is_negated(axes: [Axis], patch: Patch, cell: Int) {
  decreases (axes.size, cell)
  claim gain(axes, Patch { ..patch, amount: -patch.amount }, cell) == -gain(axes, patch, cell)

  if axes.is_empty() or axes[0].width <= 0 or cell < 0 { return }
  gain_is_negated(axes[1..], patch, cell % axes[0].width)
  if cell >= axes[0].width { gain_is_negated(axes, patch, cell - axes[0].width) }
}

proof fn no_rate_before_the_grid(axes: [Axis], patches: [Patch]) {
  require axes.size > 0, are_within(patches, axes)
  claim every cell in 0..axes[0].width { rate_at(axes, patches, -1, cell) == 0 }
}

proof fn rate_changes_at_ends(axes: [Axis], patches: [Patch], slab: Int, cell: Int) {
  require axes.size > 0, are_within(patches, axes), slab < axes[0].size
  decreases patches.size
  claim rate_at(axes, patches, slab, cell) - rate_at(axes, patches, slab - 1, cell)
    == total_gain(axes[1..], ends_at(patches, axes[0], slab), cell)

  if patches.is_empty() { return }
  rate_changes_at_ends(axes, patches[..patches.size - 1], slab, cell)
  gain_is_negated(axes[1..], patches[patches.size - 1], cell)
}

// A slab's ends are a batch for the rate, which takes it from the slab before to this one.
proof fn ends_change_rate(axes: [Axis], patches: [Patch], slab: Int) {
  require axes.size > 0, are_within(patches, axes), slab < axes[0].size
  claim are_within(ends_at(patches, axes[0], slab), axes[1..])
  claim every cell in 0..axes[0].width {
    rate_at(axes, patches, slab, cell) - rate_at(axes, patches, slab - 1, cell)
      == total_gain(axes[1..], ends_at(patches, axes[0], slab), cell)
  } by {
    rate_changes_at_ends(axes, patches, slab, cell)
  }
}

proof fn change_grows_by_rate(axes: [Axis], patches: [Patch], slab: Int, cell: Int) {
  require axes.size > 0, slab >= 0, 0 <= cell < axes[0].width
  decreases patches.size
  claim change_at(axes, patches, slab, cell)
    == change_at(axes, patches, slab - 1, cell) + rate_at(axes, patches, slab, cell)

  if patches.size > 0 {
    change_grows_by_rate(axes, patches[..patches.size - 1], slab, cell)
  }
}

// The rate stays the same from the slab `first` to `last`, if no patch starts or ends after
// `first`.
proof fn rate_is_steady(axes: [Axis], patches: [Patch], first: Int, last: Int, cell: Int) {
  spec rate = rate_at(axes, patches, first, cell)

  require axes.size > 0, are_within(patches, axes), 0 <= first <= last < axes[0].size
  require every slab in first + 1..last + 1 { ends_at(patches, axes[0], slab).is_empty() }
  require 0 <= cell < axes[0].width
  decreases last

  claim rate_at(axes, patches, last, cell) == rate
  claim change_at(axes, patches, last, cell)
    == change_at(axes, patches, first - 1, cell) + (last - first + 1) * rate

  change_grows_by_rate(axes, patches, last, cell)
  if first < last {
    rate_is_steady(axes, patches, first, last - 1, cell)
    rate_changes_at_ends(axes, patches, last, cell)
  }
}

// Adding the rate steadily is right for the slabs from `first` up to the `next` that has ends.
proof fn run_is_steady(
  change: [Int],
  rate: [Int],
  axes: [Axis],
  patches: [Patch],
  first: Int,
  next: Int,
) {
  spec width = rate.size

  require is_change(change, axes, patches, first - 1), is_rate(rate, axes, patches, first)
  require are_within(patches, axes), 0 <= first < next <= axes[0].size, width > 0
  require every slab in first + 1..next { ends_at(patches, axes[0], slab).is_empty() }

  claim every cell in 0..width {
    rate_at(axes, patches, next - 1, cell) == rate[cell]
      and change_at(axes, patches, next - 1, cell) == change[cell] + (next - first) * rate[cell]
  } by {
    rate_is_steady(axes, patches, first, next - 1, cell)
  }

  claim every at in first * width..next * width {
    total_gain(axes, patches, at) == steady_gain(change, rate, at - first * width)
  } by {
    rate_is_steady(axes, patches, first, at / width, at % width)
  }
}

// A sweep can skip the slabs before the `first` that has ends, since they gain nothing.
proof fn nothing_before_first_end(axes: [Axis], patches: [Patch], first: Int) {
  spec width = axes[0].width

  require axes.size > 0, are_within(patches, axes), 0 <= first <= axes[0].size, width > 0
  require every slab in 0..first { ends_at(patches, axes[0], slab).is_empty() }

  claim every cell in 0..width {
    rate_at(axes, patches, first - 1, cell) == 0 and change_at(axes, patches, first - 1, cell) == 0
  }

  claim every at in 0..first * width { total_gain(axes, patches, at) == 0 }

  no_rate_before_the_grid(axes, patches)
  if first == 0 { return }
  zeros = range_list(0, width).map(_ => 0)
  run_is_steady(zeros, zeros, axes, patches, 0, first)
}
