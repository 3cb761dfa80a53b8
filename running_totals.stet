// Turns a row-major list of cells into their running totals.
//
// Fixing a cell's coordinates on the axes before some axis leaves a "block": a grid of the
// remaining axes, whose cells lie side by side in the list. At axis 0 the only block is the whole
// grid, and past the last axis each block is one cell. Block b splits into `shape[axis]` "slabs",
// which are the blocks from `b * shape[axis]` on at the next axis.
//
// There's no border of zeros, which would double the memory for each axis of size 1. These
// functions only recurse on axes of two or more cells, so no shape takes them more than 48 deep.

part of summedarea

// Replaces the cells of a block that isn't empty with their running totals. Each slab is finished
// before the next is begun, so the sweeps along the inner axes stay in the cache.
fn accumulate<T: Summable>(edit block: [T], shape: [Int], first_axis: Int) {
  decreases shape.size - first_axis
  tested claim if has_cells(shape) and block.size == volume(shape, first_axis) {
    is_table(amounts_of(block), amounts_of(old block), shape, first_axis, 0)
  }

  if block.size == 1 { return }

  var axis = first_axis
  while shape[axis] == 1 { axis += 1 }
  if shape[axis] == block.size { return accumulate_line(edit block) }

  width = block.size / shape[axis]
  if shape[axis + 1] == width { return accumulate_plane(edit block, shape[axis], width) }

  for slab in 0..shape[axis] {
    start = slab * width

    // allow(deep-input): each level at least halves the block.
    accumulate(edit block[start..start + width], shape, axis + 1)
    if slab > 0 {
      add_each(edit block[start..start + width], block[start - width..start])
    }
  }
}

fn accumulate_line<T: Summable>(edit line: [T]) {
  spec cells = amounts_of(old line)

  claim every cell in 0..line.size { line[cell].amount() == cells[..cell + 1].sum() }

  for at in 1..line.size {
    invariant every cell in 0..line.size {
      line[cell].amount() == if cell < at { cells[..cell + 1].sum() } else { cells[cell] }
    }

    line[at] = line[at].plus(line[at - 1])
  }
}

// Sweeps both axes of a plane in one pass. It takes four rows at a time, since memory delivers
// several streams faster than one.
fn accumulate_plane<T: Summable>(edit plane: [T], rows: Size, width: Size) {
  require plane.size == rows * width, rows > 0

  accumulate_line(edit plane[..width])
  var row: Size = 1
  while row + 4 <= rows {
    accumulate_rows<T, 4>(edit plane[(row - 1) * width..(row + 4) * width], width)
    row += 4
  }

  edit rest = plane[(row - 1) * width..]
  match rows - row {
    3 => accumulate_rows<T, 3>(edit rest, width)
    2 => accumulate_rows<T, 2>(edit rest, width)
    1 => accumulate_rows<T, 1>(edit rest, width)
    else => {}
  }
}

// Accumulates the n rows that follow a finished one.
inline fn accumulate_rows<T: Summable, n>(edit rows: [T], width: Size) {
  require rows.size == (n + 1) * width

  var along = [T.zero(); n]
  for column in 0..width {
    var total = copy rows[column]
    for k in 0..n {
      at = (k + 1) * width + column
      rows.prefetch(at + read_ahead / n)
      along[k] = along[k].plus(rows[at])
      total = total.plus(along[k])
      rows[at] = total
    }
  }
}

fn add_each<T: Summable>(edit values: [T], more: [T]) {
  require values.size == more.size
  claim every at in 0..values.size {
    values[at].amount() == (old values)[at].amount() + more[at].amount()
  }

  for at in 0..values.size { values[at] = values[at].plus(more[at]) }
}
