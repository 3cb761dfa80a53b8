// Keeps the fields of a table that follow from its shape and from what has been done to it.

part of summedarea

// A new table starts from these defaults.
type Derived {
  // The shape again if it has two axes and some cells, and otherwise zeros. A caller's loop can
  // keep these in registers, and they show that a corner's index needs no check.
  rows: Size = 0,
  columns: Size = 0,
  // The most running totals that the table has had since its spare room was last freed. A list
  // can't say how much room it has, but growing leaves it no more than twice this.
  peak_size: Size = 0,
  // Whether no call has put values in the cells. They're then all zero, and so are their running
  // totals, so a first load of single cells can be written with no need to restore the grid.
  is_blank: Bool = true,
}

// What a call has given a table. Keeping some old cells or making zeros gives it no new values.
type Change = new_shape | new_values | new_shape_and_values

// Call this once a table's `shape` and `sums` are as the change leaves them.
inline fn Derived.update<T: Summable>(edit self, change: Change, shape: [Int], edit sums: List<T>) {
  if change is not :new_shape { @is_blank = false }
  if change is :new_values { return }

  is_plane = shape.size == 2 and not shape.has(0)
  (@rows, @columns) = if is_plane { (shape[0], shape[1]) } else { (0, 0) }

  // Freeing the spare room copies what's kept, so until most of it is spare it's left to grow into.
  @peak_size = max(@peak_size, sums.size)
  if 2 * sums.size < @peak_size {
    sums.shrink_to_fit()
    @peak_size = sums.size
  }
}
