// Says where sorting by slab puts each patch's two ends.

part of summedarea

// The patch if it starts at this slab, or its negation if it has just ended.
spec fn Patch.ends_at(self, axis: Axis, slab: Int) -> [Patch] {
  if slab == @low(axis) { return [self] }
  if slab == @high(axis) and slab < axis.size { [Patch { ..self, amount: -@amount }] } else { [] }
}

spec fn ends_at(patches: [Patch], axis: Axis, slab: Int) -> [Patch] {
  decreases patches.size
  claim result.size <= patches.size

  last = patches.last() else return []
  ends_at(patches[..patches.size - 1], axis, slab) + last.ends_at(axis, slab)
}

// The ends at each slab before this one, in order.
spec fn ends_before(patches: [Patch], axis: Axis, slab: Int) -> [Patch] {
  decreases slab

  if slab <= 0 {
    []
  } else {
    ends_before(patches, axis, slab - 1) + ends_at(patches, axis, slab - 1)
  }
}

// Where a slab's ends stop, counting only those of the first `count` patches.
spec fn end_bound(patches: [Patch], axis: Axis, slab: Int, count: Int) -> Int {
  require 0 <= count <= patches.size

  ends_before(patches, axis, slab).size + ends_at(patches[..count], axis, slab).size
}

// Whether each slab's ends are in place, from its bound on.
spec fn are_placed(ends: [Patch], bounds: [Int], patches: [Patch], axis: Axis) -> Bool {
  sorted = ends_before(patches, axis, axis.size)

  ends.size == sorted.size and bounds.size == axis.size + 1 and every slab in 0..axis.size {
    every at in bounds[slab]..ends_before(patches, axis, slab + 1).size {
      0 <= at < ends.size and ends[at] == sorted[at]
    }
  }
}

spec fn Ends.are_sorted(self, axis: Axis) -> Bool {
  @bounds.size == axis.size + 1 and every slab in 0..axis.size {
    @bounds[slab] <= @bounds[slab + 1] <= @faces.size
      and patches_of(@faces)[@bounds[slab]..@bounds[slab + 1]] == ends_at(@patches, axis, slab)
  }
}

proof fn earlier_slabs_come_first(patches: [Patch], axis: Axis, slab: Int, end: Int) {
  require 0 <= slab <= end
  decreases end
  claim ends_before(patches, axis, slab).is_prefix_of(ends_before(patches, axis, end))

  if slab < end { earlier_slabs_come_first(patches, axis, slab, end - 1) }
}

proof fn earlier_patches_come_first(patches: [Patch], axis: Axis, slab: Int, count: Int) {
  require 0 <= count <= patches.size
  decreases patches.size
  claim ends_at(patches[..count], axis, slab).is_prefix_of(ends_at(patches, axis, slab))

  if count < patches.size {
    earlier_patches_come_first(patches[..patches.size - 1], axis, slab, count)
  }
}

proof fn none_end_past_the_edge(patches: [Patch], axis: Axis) {
  require every patch in patches { patch.low(axis) < axis.size }
  decreases patches.size
  claim ends_at(patches, axis, axis.size).is_empty()

  if patches.size > 0 { none_end_past_the_edge(patches[..patches.size - 1], axis) }
}

proof fn last_patch_has_two_ends(patches: [Patch], axis: Axis, slab: Int) {
  spec last = patches[patches.size - 1]

  require patches.size > 0
  decreases slab

  claim ends_before(patches, axis, slab).size
    <= ends_before(patches[..patches.size - 1], axis, slab).size
      + Int(last.low(axis) < slab)
      + Int(last.high(axis) < slab)

  if slab > 0 { last_patch_has_two_ends(patches, axis, slab - 1) }
}

proof fn each_patch_has_two_ends(patches: [Patch], axis: Axis, slab: Int) {
  decreases (patches.size, slab)
  claim ends_before(patches, axis, slab).size <= 2 * patches.size

  if patches.size > 0 {
    last_patch_has_two_ends(patches, axis, slab)
    each_patch_has_two_ends(patches[..patches.size - 1], axis, slab)
  } else if slab > 0 {
    each_patch_has_two_ends(patches, axis, slab - 1)
  }
}

// A patch's end belongs just after those of the earlier patches at the same slab.
proof fn end_has_its_place(patches: [Patch], axis: Axis, slab: Int, index: Int) {
  spec sorted = ends_before(patches, axis, axis.size)
  spec place = end_bound(patches, axis, slab, index)

  require 0 <= index < patches.size, 0 <= slab < axis.size

  claim if patches[index].ends_at(axis, slab) is [end] {
    place < sorted.size and sorted[place] == end
  }

  earlier_slabs_come_first(patches, axis, slab + 1, axis.size)
  earlier_patches_come_first(patches, axis, slab, index + 1)
}

proof fn one_more_has_ends(patches: [Patch], axis: Axis, index: Int) {
  require 0 <= index < patches.size
  claim every slab in 0..axis.size + 1 {
    ends_at(patches[..index + 1], axis, slab).size
      == ends_at(patches[..index], axis, slab).size + patches[index].ends_at(axis, slab).size
  }
}

proof fn placed_ends_are_sorted(
  ends: [Patch],
  bounds: [Int],
  patches: [Patch],
  axis: Axis,
  slab: Int,
) {
  require are_placed(ends, bounds, patches, axis), 0 <= slab < axis.size
  require bounds[slab] == ends_before(patches, axis, slab).size
  require bounds[slab + 1] == ends_before(patches, axis, slab + 1).size
  claim bounds[slab] <= bounds[slab + 1] <= ends.size
    and ends[bounds[slab]..bounds[slab + 1]] == ends_at(patches, axis, slab)

  earlier_slabs_come_first(patches, axis, slab + 1, axis.size)
}
