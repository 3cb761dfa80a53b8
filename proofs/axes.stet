// Says how a list of axes describes a block.

part of summedarea

spec fn block_size(axes: [Axis]) -> Int {
  if axes.is_empty() { 1 } else { axes[0].size * axes[0].width }
}

// Whether each axis's slabs are blocks of the axes after it.
spec fn is_layout(axes: [Axis]) -> Bool { is_layout_down_to(axes, 1) }

// The same, for axes whose last has slabs of `width` cells.
spec fn is_layout_down_to(axes: [Axis], width: Int) -> Bool {
  every at in 0..axes.size {
    axes[at].size >= 2
      and axes[at].width >= 1
      and axes[at].width
        == if at + 1 < axes.size { axes[at + 1].size * axes[at + 1].width } else { width }
  }
}

spec fn sizes_of(axes: [Axis]) -> [Int] { axes.map(axis => Int(axis.size)) }

proof fn layout_has_volume(axes: [Axis], at: Int) {
  require is_layout(axes), 0 <= at <= axes.size
  decreases axes.size - at
  claim volume(sizes_of(axes), at) == block_size(axes[at..])

  if at < axes.size { layout_has_volume(axes, at + 1) }
}

proof fn inner_block_is_smaller(axes: [Axis], at: Int) {
  require is_layout(axes), 0 <= at <= axes.size
  decreases at
  claim block_size(axes[at..]) <= block_size(axes)

  if at > 0 { inner_block_is_smaller(axes, at - 1) }
}

// Each axis at least doubles a block, so one that fits in a list has few of them.
proof fn layout_is_shallow(axes: [Axis]) {
  require is_layout(axes), block_size(axes) <= max_cells
  decreases axes.size
  claim axes.size <= max_long_axes and 1 << axes.size <= block_size(axes)

  if axes.size > 0 { layout_is_shallow(axes[1..]) }
}

// The number of a shape's axes up to and including the last of these `count`.
spec fn axes_before(axes: [Axis], count: Int) -> Int {
  if 0 < count <= axes.size { axes[count - 1].index + 1 } else { 0 }
}

// Whether these are a shape's axes before `end`, leaving out just those of size 1.
spec fn are_long_axes(axes: [Axis], shape: [Int], end: Int) -> Bool {
  axes_before(axes, axes.size) <= end <= shape.size
    and (every flat in axes_before(axes, axes.size)..end { shape[flat] == 1 })
    and every at, axis in axes {
      axes_before(axes, at) <= axis.index < end
        and axis.size == shape[axis.index]
        and axis.size >= 2
        and axis.width == volume(shape, axis.index + 1)
        and every flat in axes_before(axes, at)..axis.index { shape[flat] == 1 }
    }
}
