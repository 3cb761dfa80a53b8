// Turns a row-major list of cells into their running totals, and back.
//
// There's no border of zeros, which would double the memory for each axis of size 1. These
// functions only recurse on axes of two or more cells, so no shape takes them more than 48 deep.

part of summedarea

// How many cells ahead to prefetch when reading a list in order.
const read_ahead = 512

// Replaces the cells of a block that isn't empty with their running totals. Each slab is finished
// before the next is begun, so the sweeps along the inner axes stay in the cache.
fn accumulate<T: Summable>(edit block: [T], shape: [Int], first_axis: Int) {
  spec cells = amounts_of(old block)

  proved require has_cells(shape), 0 <= first_axis <= shape.size
  proved require block.size == volume(shape, first_axis)
  decreases shape.size - first_axis
  claim is_table(amounts_of(block), cells, shape, first_axis, 0)

  if block.size == 1 { return }

  var axis = first_axis
  while shape[axis] == 1 {
    invariant first_axis <= axis < shape.size and block.size == volume(shape, axis)
    invariant every cell in 0..block.size {
      running(cells, shape, first_axis, 0, cell) == running(cells, shape, axis, 0, cell)
    }

    proof flat_axis_is_skipped(cells, shape, axis)
    axis += 1
  }

  if shape[axis] == block.size {
    prove every cell in 0..block.size {
      running(cells, shape, axis, 0, cell) == cells[..cell + 1].sum()
    } by {
      running_along_a_line(cells, shape, axis, cell)
    }

    return accumulate_line(edit block)
  }

  width = block.size / shape[axis]
  prove width == volume(shape, axis + 1)
  if shape[axis + 1] == width {
    prove every cell in 0..block.size {
      running(cells, shape, axis, 0, cell) == in_plane(cells, width, cell)
    } by {
      running_in_a_plane(cells, shape, axis, cell)
    }

    return accumulate_plane(edit block, shape[axis], width)
  }

  for slab in 0..shape[axis] {
    invariant is_accumulated(amounts_of(block), cells, shape, axis, slab * width)

    start = slab * width
    proof slab_is_accumulated(cells, amounts_of(block[start..start + width]), shape, axis, slab)

    // allow(deep-input): each level at least halves the block.
    accumulate(edit block[start..start + width], shape, axis + 1)
    if slab > 0 {
      add_each(edit block[start..start + width], block[start - width..start])
    }
  }
}

fn accumulate_line<T: Summable>(edit line: [T]) {
  spec cells = amounts_of(old line)

  claim every cell in 0..line.size { line[cell].amount() == cells[..cell + 1].sum() }

  for at in 1..line.size {
    invariant every cell in 0..line.size {
      line[cell].amount() == if cell < at { cells[..cell + 1].sum() } else { cells[cell] }
    }

    line[at] = line[at].plus(line[at - 1])
  }
}

// Sweeps both axes of a plane in one pass. It takes four rows at a time, since memory delivers
// several streams faster than one.
fn accumulate_plane<T: Summable>(edit plane: [T], rows: Size, width: Size) {
  spec cells = amounts_of(old plane)

  require plane.size == rows * width, rows > 0
  proved require width > 0
  claim every at in 0..plane.size { plane[at].amount() == in_plane(cells, width, at) }

  prove every at in 0..width {
    in_plane(cells, width, at) == amounts_of(plane[..width])[..at + 1].sum()
  }

  accumulate_line(edit plane[..width])
  var row: Size = 1
  while row + 4 <= rows {
    // The rows before `row` are finished, and the rest are untouched.
    invariant is_plane_accumulated(amounts_of(plane), cells, width, row * width)

    spec next = amounts_of(plane[(row - 1) * width..(row + 4) * width])
    prove every at in 0..next.size {
      down_rows(next, width, at) == in_plane(cells, width, (row - 1) * width + at)
    } by {
      rows_continue_plane(next, cells, width, row - 1, at)
    }

    accumulate_rows<T, 4>(edit plane[(row - 1) * width..(row + 4) * width], width)
    row += 4
  }

  spec last = amounts_of(plane[(row - 1) * width..])
  prove every at in 0..last.size {
    down_rows(last, width, at) == in_plane(cells, width, (row - 1) * width + at)
  } by {
    rows_continue_plane(last, cells, width, row - 1, at)
  }

  edit rest = plane[(row - 1) * width..]
  match rows - row {
    3 => accumulate_rows<T, 3>(edit rest, width)
    2 => accumulate_rows<T, 2>(edit rest, width)
    1 => accumulate_rows<T, 1>(edit rest, width)
    else => {}
  }
}

// Accumulates the n rows that follow a finished one.
inline fn accumulate_rows<T: Summable, n>(edit rows: [T], width: Size) {
  spec given = amounts_of(old rows)

  require rows.size == (n + 1) * width
  proved require width > 0
  claim every cell in 0..rows.size { rows[cell].amount() == down_rows(given, width, cell) }

  var along = [T.zero(); n]
  for column in 0..width {
    invariant every cell in 0..rows.size {
      rows[cell].amount()
        == if cell % width < column { down_rows(given, width, cell) } else { given[cell] }
    }

    var total = copy rows[column]
    for k in 0..n {
      invariant total.amount() == down_rows(given, width, k * width + column)
      invariant every cell in 0..rows.size {
        rows[cell].amount()
          == if cell % width < column + Int(cell < (k + 1) * width) {
            down_rows(given, width, cell)
          } else {
            given[cell]
          }
      }

      invariant every row in 0..n {
        along[row].amount() == before_column(given, width, row + 1, column + Int(row < k))
      }

      at = (k + 1) * width + column
      proof cell_in_slab(width, k + 1, column)
      rows.prefetch(at + read_ahead / n)
      along[k] = along[k].plus(rows[at])
      total = total.plus(along[k])
      rows[at] = total
    }
  }
}

// Undoes `accumulate`: it replaces a grid's running totals with its `cells`.
fn restore_grid<T: Summable>(edit sums: [T], shape: [Int], cells: ProofOnly<Cells>) {
  proved require has_cells(shape), cells.amounts.size == sums.size
  proved require is_table(amounts_of(sums), cells.amounts, shape, 0, 0)
  claim amounts_of(sums) == cells.amounts

  origin = shape.map(_ => 0)
  (whole, _) = spans_of(shape, origin, shape)
  proof whole_read_gives_cells(amounts_of(sums), cells.amounts, shape, origin, whole)
  restore_cells(edit sums, whole)
}

// Does the same to a block. `whole` has the spans of the whole block.
fn restore_cells<T: Summable>(edit block: [T], whole: [Span]) {
  spec given = amounts_of(old block)

  proved require are_whole(whole, block.size)
  decreases whole.size
  claim every cell in 0..block.size { block[cell].amount() == cut(given, whole, false, 0, cell) }

  proof if whole.size > 0 { slabs_are_whole(whole, block.size) }
  if whole.size <= 1 {
    for at in reverse 1..block.size { block[at] = T.total_without(block[at], block[at - 1]) }

    return
  }

  Span { count, width, .. } = whole[0]
  for slab in reverse 0..count {
    invariant every cell in 0..block.size {
      block[cell].amount()
        == if cell < slab * width { given[cell] } else { cut(given, whole, false, 0, cell) }
    }

    start = slab * width
    if slab > 0 {
      subtract_each(edit block[start..start + width], block[start - width..start])
    }

    proof slab_is_restored(given, amounts_of(block[start..start + width]), whole, slab)

    // allow(deep-input): each level at least halves the block.
    restore_cells(edit block[start..start + width], whole[1..])
  }
}

fn add_each<T: Summable>(edit values: [T], more: [T]) {
  require values.size == more.size
  claim every at in 0..values.size {
    values[at].amount() == (old values)[at].amount() + more[at].amount()
  }

  for at in 0..values.size { values[at] = values[at].plus(more[at]) }
}

fn subtract_each<T: Summable>(edit values: [T], less: [T]) {
  require values.size == less.size
  claim every at in 0..values.size {
    values[at].amount() == (old values)[at].amount() - less[at].amount()
  }

  for at in 0..values.size { values[at] = T.total_without(values[at], less[at]) }
}
