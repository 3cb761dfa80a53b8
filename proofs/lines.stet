// Shows that totaling a line's cells afresh adds what its marks stand for.

part of summedarea

// Whether `sums` has the running totals of a line of cells.
spec fn is_line_table(sums: [Int], cells: [Int]) -> Bool {
  sums.size == cells.size
    and every at in 0..sums.size { sums[at] == item(sums, at - 1) + cells[at] }
}

// From one cell of a line to the next, the gain grows by the sum of the marks so far.
proof fn gain_along_a_line(marks: [Int], axes: [Axis], patches: [Patch], at: Int) {
  require is_layout(axes), axes.size == 1, marks.size == block_size(axes)
  require are_marks_of(marks, axes, patches), 0 <= at < marks.size
  claim total_gain(axes, patches, at)
    == marks[..at + 1].sum() + if at > 0 { total_gain(axes, patches, at - 1) } else { 0 }

  shape = sizes_of(axes)
  running_along_a_line(table_of(marks, shape), shape, 0, at)
  if at > 0 {
    running_along_a_line(table_of(marks, shape), shape, 0, at - 1)
  }
}
