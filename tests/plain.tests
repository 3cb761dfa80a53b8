// A table with the package's arithmetic as it was before tuning. It's quick enough to check grids
// that are too large for the model. It takes only grids that have cells, and boxes that fit.

import summedarea { Addition, Summable }

pub data PlainTable<T: Summable> { shape: List<Int>, sums: List<T> }

pub fn PlainTable.new(shape: [Int], take cells: List<T>) -> PlainTable<T> {
  var sums = cells
  accumulate(edit sums, shape)
  PlainTable { shape, sums }
}

pub fn PlainTable.total(self, low: [Int], high: [Int]) -> T {
  if is_empty_box(low, high) { T.zero() } else { @read_corners(low, high, 0, 0) }
}

pub fn PlainTable.add(edit self, batch: [Addition<T>]) {
  var changes = List.filled(@sums.size, T.zero())
  for entry in batch {
    if is_empty_box(entry.low, entry.high) { continue }
    mark_corners(edit changes, @shape, entry, 0, 0, entry.value)
  }

  accumulate(edit changes, @shape)
  accumulate(edit changes, @shape)
  add_each(edit @sums, changes)
}

fn is_empty_box(low: [Int], high: [Int]) -> Bool {
  any axis in 0..low.size { low[axis] == high[axis] }
}

fn accumulate<T: Summable>(edit block: [T], shape: [Int]) {
  if shape.size <= 1 {
    for at in 1..block.size { block[at] = block[at].plus(block[at - 1]) }
    return
  }

  width = block.size / shape[0]
  for slab in 0..shape[0] {
    start = slab * width
    accumulate(edit block[start..start + width], shape[1..])
    if slab > 0 {
      add_each(edit block[start..start + width], block[start - width..start])
    }
  }
}

fn add_each<T: Summable>(edit values: [T], more: [T]) {
  for at in 0..values.size { values[at] = values[at].plus(more[at]) }
}

fn PlainTable.read_corners(self, low: [Int], high: [Int], first_axis: Int, first_block: Int) -> T {
  var block = first_block, excess = T.zero()
  for axis in first_axis..@shape.size {
    slabs = block * @shape[axis]
    if low[axis] > 0 {
      excess = excess.plus(@read_corners(low, high, axis + 1, slabs + low[axis] - 1))
    }

    block = slabs + high[axis] - 1
  }

  @sums[block].plus(excess.negated())
}

fn mark_corners<T: Summable>(
  edit marks: [T],
  shape: [Int],
  box: Addition<T>,
  first_axis: Int,
  first_block: Int,
  value: T,
) {
  var block = first_block
  for axis in first_axis..shape.size {
    slabs = block * shape[axis]
    if box.high[axis] < shape[axis] {
      mark_corners(edit marks, shape, box, axis + 1, slabs + box.high[axis], value.negated())
    }

    block = slabs + box.low[axis]
  }

  marks[block] = marks[block].plus(value)
}
