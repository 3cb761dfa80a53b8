// Shows that a box's drops lead to its corners.

part of summedarea

// What the corners that these drops lead to from `last` give.
spec fn dropped(sums: [Int], drops: [Int], last: Int) -> Int {
  decreases drops.size

  drop = drops.last() else return item(sums, last)
  dropped(sums, drops[..drops.size - 1], last) - dropped(sums, drops[..drops.size - 1], last - drop)
}

// A box's drops on the axes from `axis` on.
spec fn drops_of(shape: [Int], low: [Int], high: [Int], axis: Int) -> [Int] {
  require low.size == shape.size, high.size == shape.size
  decreases shape.size - axis

  if not (0 <= axis < shape.size) { return [] }
  inner = drops_of(shape, low, high, axis + 1)
  if low[axis] > 0 { inner + [(high[axis] - low[axis]) * volume(shape, axis + 1)] } else { inner }
}

// The position of a box's last cell, in a grid of the axes from `axis` on.
spec fn last_cell(shape: [Int], high: [Int], axis: Int) -> Int {
  require high.size == shape.size
  decreases shape.size - axis

  if not (0 <= axis < shape.size) { return 0 }
  (high[axis] - 1) * volume(shape, axis + 1) + last_cell(shape, high, axis + 1)
}

proof fn drops_reach_corners(
  sums: [Int],
  shape: [Int],
  low: [Int],
  high: [Int],
  axis: Int,
  start: Int,
) {
  require low.size == shape.size, high.size == shape.size, 0 <= axis <= shape.size
  decreases shape.size - axis
  claim dropped(sums, drops_of(shape, low, high, axis), start + last_cell(shape, high, axis))
    == corners(sums, shape, low, high, axis, start)

  if axis == shape.size { return }
  width = volume(shape, axis + 1)
  drops_reach_corners(sums, shape, low, high, axis + 1, start + (high[axis] - 1) * width)
  drops_reach_corners(sums, shape, low, high, axis + 1, start + (low[axis] - 1) * width)
}
