// Shows that sweeping a plane's two axes in one pass gives its running totals.

part of summedarea

// The sum of a row's cells, up to and including the one at `at`.
spec fn along_row(cells: [Int], width: Int, at: Int) -> Int {
  decreases at

  if width <= 0 or at <= 0 or at % width == 0 { return item(cells, at) }
  along_row(cells, width, at - 1) + item(cells, at)
}

// The sum of a row's cells before a column.
spec fn before_column(cells: [Int], width: Int, row: Int, column: Int) -> Int {
  if column > 0 { along_row(cells, width, row * width + column - 1) } else { 0 }
}

// The running total at `at`, in rows whose first has running totals and whose others have cells.
spec fn down_rows(rows: [Int], width: Int, at: Int) -> Int {
  decreases at

  if width <= 0 or at < width { return item(rows, at) }
  down_rows(rows, width, at - width) + along_row(rows, width, at)
}

// The running total at `at` in a plane of cells.
spec fn in_plane(cells: [Int], width: Int, at: Int) -> Int {
  decreases at

  if width <= 0 or at < width { return along_row(cells, width, at) }
  in_plane(cells, width, at - width) + along_row(cells, width, at)
}

// Whether a plane has running totals before `done`, and still has its cells from there on.
spec fn is_plane_accumulated(plane: [Int], cells: [Int], width: Int, done: Int) -> Bool {
  plane.size == cells.size and every at in 0..plane.size {
    plane[at] == if at < done { in_plane(cells, width, at) } else { cells[at] }
  }
}

// Going on from a finished row gives the whole plane's running totals.
proof fn rows_continue_plane(rows: [Int], cells: [Int], width: Int, row: Int, at: Int) {
  spec start = row * width

  require width > 0, row >= 0, 0 <= at < rows.size
  require every cell in 0..rows.size {
    rows[cell]
      == if cell < width { in_plane(cells, width, start + cell) } else { item(cells, start + cell) }
  }

  decreases at

  claim down_rows(rows, width, at) == in_plane(cells, width, start + at)
  claim at < width or along_row(rows, width, at) == along_row(cells, width, start + at)

  if at < width { return }
  rows_continue_plane(rows, cells, width, row, at - width)
  rows_continue_plane(rows, cells, width, row, at - 1)
}

proof fn running_along_a_row(cells: [Int], shape: [Int], axis: Int, row: Int, column: Int) {
  spec width = volume(shape, axis)

  require has_cells(shape), 0 <= axis < shape.size, volume(shape, axis + 1) == 1
  require row >= 0, 0 <= column < width
  decreases column

  claim running(cells, shape, axis, row * width, column)
    == along_row(cells, width, row * width + column)

  running_at_first_cell(cells, shape, axis + 1, row * width + column)
  running_by_slab(cells, shape, axis, row * width, column, column)
  if column > 0 { running_along_a_row(cells, shape, axis, row, column - 1) }
}

proof fn running_in_a_plane(cells: [Int], shape: [Int], axis: Int, cell: Int) {
  spec width = volume(shape, axis + 1)

  require has_cells(shape), 0 <= axis < shape.size - 1, volume(shape, axis + 2) == 1, cell >= 0
  decreases cell

  claim running(cells, shape, axis, 0, cell) == in_plane(cells, width, cell)

  running_by_slab(cells, shape, axis, 0, cell / width, cell)
  running_along_a_row(cells, shape, axis + 1, cell / width, cell % width)
  if cell >= width { running_in_a_plane(cells, shape, axis, cell - width) }
}
