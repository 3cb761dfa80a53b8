// A compact copy of a batch. An entry's own corners are in two lists elsewhere in memory, which
// would be slow to visit out of order.

part of summedarea

// An axis of two cells or more. `index` is its position in the shape, and `width` is the number of
// cells in each of its slabs. `shift` and `mask` say where a packed point keeps its coordinate.
//
// A point always fits in an Int: an axis of size 5 wastes the most bits, and a grid of `max_cells`
// made of those would need 62.
data Axis { index: Size, size: Size, width: Size, shift: Shift, mask: Size }

type Shift = Int where 0 <= it < 63

fn Axis.coordinate(self, point: Int) -> Size {
  claim result == unpacked(point, self)

  (point >> @shift) & @mask
}

// Lists the axes of a grid that has `count` cells, and leaves out those of size 1.
fn long_axes(shape: [Int], count: Size) -> List<Axis> {
  proved require has_cells(shape), count == volume(shape, 0) <= max_cells
  claim is_layout(result) and block_size(result) == count
  claim are_long_axes(result, shape, shape.size) and is_packed(result)

  var axes = List<Axis>(), width = count, shift = 0
  proof volume_is_positive(shape, 0)
  for index, size in shape {
    invariant width == volume(shape, index) and width >= 1
    invariant if axes.is_empty() { width == count } else { block_size(axes) == count }
    invariant is_layout_down_to(axes, width)
    invariant are_long_axes(axes, shape, index) and is_packed(axes)
    invariant shift == packed_bits(axes, axes.size) and fewest_cells(shift) * width <= max_cells

    if size == 1 { continue }
    bits = u64(size - 1).bit_width()
    width /= size
    proof axis_has_room(shift, bits, size, width)
    axes.push(Axis { index, size, width, shift, mask: (1 << bits) - 1 })
    shift += bits
  }

  axes
}

// A box that has cells, by the packed points of its first and last. Within a block, it stands for
// its cross-section on that block's axes.
data Face<T: Summable> { first: Int, last: Int, value: T }

inline fn Face.of(entry: Addition<T>, axes: [Axis]) -> Face<T> {
  proved require is_packed(axes), entry.low.size == entry.high.size
  proved require every axis in axes {
    axis.index < entry.low.size and 0 <= entry.low[axis.index] < entry.high[axis.index] <= axis.size
  }

  claim patch_of(result).has_ends(axes, entry.low, entry.high)
  claim result.value.amount() == entry.value.amount()

  var first = 0, last = 0
  for done, axis in axes {
    invariant 0 <= first < 1 << packed_bits(axes, done) and 0 <= last < 1 << packed_bits(axes, done)

    // Each coordinate that has been packed still reads back.
    invariant every at in 0..done {
      unpacked(first, axes[at]) == entry.low[axes[at].index]
        and unpacked(last, axes[at]) == entry.high[axes[at].index] - 1
    }

    proof coordinate_is_packed(axes, done, first, entry.low[axis.index])
    proof coordinate_is_packed(axes, done, last, entry.high[axis.index] - 1)
    first |= entry.low[axis.index] << axis.shift
    last |= (entry.high[axis.index] - 1) << axis.shift
  }

  Face { first, last, value: entry.value }
}

inline fn Face.low_and_high(self, axis: Axis) -> (Int, Int) {
  (axis.coordinate(@first), axis.coordinate(@last) + 1)
}

// Each face at its first slab, and its negation at the slab after its last, if there is one.
// `patches` has the faces as they were given.
type Ends<T: Summable> { faces: List<Face<T>>, bounds: List<Size>, patches: ProofOnly<List<Patch>> }

fn Ends.at(self, slab: Size) -> [Face<T>] { @faces[@bounds[slab]..@bounds[slab + 1]] }

// The first slab from `start` on that has some ends, or the axis's size if there's none.
inline fn Ends.next_slab(self, axis: Axis, start: Size) -> Size {
  proved require @are_sorted(axis), start <= axis.size
  claim start <= result <= axis.size
  claim every quiet in start..result { ends_at(@patches, axis, quiet).is_empty() }

  var slab = start
  while slab < axis.size and @at(slab).is_empty() { slab += 1 }

  slab
}

fn ends_by_slab<T: Summable>(axis: Axis, faces: [Face<T>]) -> Ends<T> {
  spec patches = patches_of(faces)

  proved require every patch in patches { 0 <= patch.low(axis) < patch.high(axis) <= axis.size }
  claim result.patches == patches and result.are_sorted(axis)

  var bounds = List<Size>.filled(axis.size + 1, 0)
  for index, face in faces {
    invariant bounds.size == axis.size + 1
    invariant every slab in 0..bounds.size {
      bounds[slab] == ends_at(patches[..index], axis, slab).size
    }

    proof one_more_has_ends(patches, axis, index)
    (low, high) = face.low_and_high(axis)
    prove low == patches[index].low(axis) and high == patches[index].high(axis)
    bounds[low] += 1
    bounds[high] += Int(high < axis.size)
  }

  // Each bound starts at its slab's end, and moves back as the slab is filled.
  for slab in 0..axis.size {
    invariant bounds.size == axis.size + 1
    invariant every at in 0..bounds.size {
      bounds[at]
        == ends_at(patches, axis, at).size
          + if at <= slab { ends_before(patches, axis, at).size } else { 0 }
    }

    proof each_patch_has_two_ends(patches, axis, slab + 2)
    bounds[slab + 1] += bounds[slab]
  }

  proof none_end_past_the_edge(patches, axis)

  var ends = List.filled(bounds[axis.size], Face { first: 0, last: 0, value: T.zero() })
  for index, face in reverse faces {
    invariant are_placed(patches_of(ends), bounds, patches, axis)
    invariant every slab in 0..bounds.size { bounds[slab] == end_bound(patches, axis, slab, index) }

    (low, high) = face.low_and_high(axis)
    proof one_more_has_ends(patches, axis, index)
    proof end_has_its_place(patches, axis, low, index)
    bounds[low] -= 1
    ends[bounds[low]] = face
    if high < axis.size {
      proof end_has_its_place(patches, axis, high, index)
      bounds[high] -= 1
      ends[bounds[high]] = Face { first: face.first, last: face.last, value: face.value.negated() }
    }
  }

  prove every slab in 0..axis.size {
    bounds[slab] <= bounds[slab + 1] <= ends.size
      and patches_of(ends)[bounds[slab]..bounds[slab + 1]] == ends_at(patches, axis, slab)
  } by {
    placed_ends_are_sorted(patches_of(ends), bounds, patches, axis, slab)
  }

  Ends { faces: ends, bounds, patches: proof_only(patches) }
}
