// Shows that a box's ends can be read back from its face.

part of summedarea

// The number of bits that an axis's coordinates take in a packed point.
spec fn Axis.bits(self) -> Int {
  opaque

  if @size >= 1 { u64(@size - 1).bit_width() } else { 0 }
}

// The number of bits that the first `count` axes take.
spec fn packed_bits(axes: [Axis], count: Int) -> Int {
  if 0 < count <= axes.size { axes[count - 1].shift + axes[count - 1].bits() } else { 0 }
}

// Whether each axis has bits of its own in a packed point, and enough of them.
spec fn is_packed(axes: [Axis]) -> Bool {
  every at, axis in axes {
    axis.bits() >= 1
      and axis.shift + axis.bits() <= 62
      and axis.size <= 1 << axis.bits()
      and axis.mask == (1 << axis.bits()) - 1
      and axis.shift == packed_bits(axes, at)
  }
}

// The fewest cells that a grid can have if its points take this many bits. An axis of size 5 takes
// 3 bits, which is the most for its size.
spec fn fewest_cells(bits: Int) -> Int {
  decreases bits
  claim result >= 1

  if bits <= 0 { return 1 }
  if bits <= 4 { (1 << (bits - 1)) + 1 } else { 5 * fewest_cells(bits - 3) }
}

proof fn fewest_cells_multiply(some_bits: Int, more_bits: Int) {
  require some_bits >= 0, more_bits >= 0
  decreases some_bits + more_bits
  claim fewest_cells(some_bits + more_bits) <= fewest_cells(some_bits) * fewest_cells(more_bits)

  if some_bits > 4 {
    fewest_cells_multiply(some_bits - 3, more_bits)
  } else if more_bits > 4 {
    fewest_cells_multiply(some_bits, more_bits - 3)
  }
}

proof fn fewest_cells_on_one_axis(bits: Int) {
  require bits >= 1
  decreases bits
  claim fewest_cells(bits) <= (1 << (bits - 1)) + 1

  if bits > 4 { fewest_cells_on_one_axis(bits - 3) }
}

proof fn no_list_needs_63_bits(bits: Int) {
  require bits >= 63
  decreases bits
  claim fewest_cells(bits) > max_cells

  if bits > 65 { no_list_needs_63_bits(bits - 3) }
}

// An axis of `size` slabs of `width` cells has room for its bits, after those before it.
proof fn axis_has_room(shift: Int, bits: Int, size: Int, width: Int) {
  require shift >= 0, bits >= 1, size > 1 << (bits - 1), width >= 1
  require fewest_cells(shift) * size * width <= max_cells
  claim fewest_cells(shift + bits) * width <= max_cells and shift + bits <= 62

  fewest_cells_multiply(shift, bits)
  fewest_cells_on_one_axis(bits)
  prove fewest_cells(shift + bits) <= fewest_cells(shift) * size
  if shift + bits > 62 { no_list_needs_63_bits(shift + bits) }
}

proof fn new_bits_read_back(point: Int, value: Int, shift: Shift, bits: Shift) {
  require shift + bits <= 62, 0 <= point < 1 << shift, 0 <= value < 1 << bits
  claim 0 <= point | (value << shift) < 1 << (shift + bits) by bits
  claim 0 <= value << shift < 1 << 62 and (value << shift) & ((1 << shift) - 1) == 0 by bits
  claim ((point | (value << shift)) >> shift) & ((1 << bits) - 1) == value by bits
}

proof fn lower_bits_are_kept(point: Int, more: Int, shift: Shift, lower: Shift, bits: Shift) {
  require 0 <= point < 1 << 62, 0 <= more < 1 << 62
  require lower + bits <= shift, more & ((1 << shift) - 1) == 0
  claim ((point | more) >> lower) & ((1 << bits) - 1) == (point >> lower) & ((1 << bits) - 1)

  prove (more >> lower) & ((1 << bits) - 1) == 0 by bits
}

// Packing a coordinate for the next axis keeps those before it.
proof fn coordinate_is_packed(axes: [Axis], at: Int, point: Int, value: Int) {
  spec packed = point | (value << axes[at].shift)

  require is_packed(axes), 0 <= at < axes.size
  require 0 <= point < 1 << axes[at].shift, 0 <= value < axes[at].size

  claim 0 <= packed < 1 << packed_bits(axes, at + 1) and unpacked(packed, axes[at]) == value
  claim every axis in axes[..at] { unpacked(packed, axis) == unpacked(point, axis) }

  shift = axes[at].shift
  new_bits_read_back(point, value, shift, axes[at].bits())
  prove every earlier in 0..at {
    unpacked(packed, axes[earlier]) == unpacked(point, axes[earlier])
  } by {
    lower_bits_are_kept(point, value << shift, shift, axes[earlier].shift, axes[earlier].bits())
  }
}

// Whether a patch has a box's ends on each of these axes.
spec fn Patch.has_ends(self, axes: [Axis], low: [Int], high: [Int]) -> Bool {
  every axis in axes {
    @low(axis) == item(low, axis.index) and @high(axis) == item(high, axis.index)
  }
}

proof fn ends_make_a_box(
  patch: Patch,
  axes: [Axis],
  shape: [Int],
  low: [Int],
  high: [Int],
  at: Int,
  axis: Int,
) {
  require is_solid(shape, low, high), patch.has_ends(axes, low, high)
  require are_long_axes(axes, shape, shape.size), 0 <= at <= axes.size
  require axes_before(axes, at) <= axis <= if at < axes.size { axes[at].index } else { shape.size }
  decreases shape.size - axis
  claim patch.is_box(axes[at..], shape, low, high, axis)

  if axis == shape.size { return }
  next = if at < axes.size and axes[at].index == axis { at + 1 } else { at }
  ends_make_a_box(patch, axes, shape, low, high, next, axis + 1)
}
