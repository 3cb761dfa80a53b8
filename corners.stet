// Reads a box's total from the running totals at its corners.
//
// The total is the running total at the box's last cell, less a box of fewer dimensions for each
// axis on which it doesn't start at 0. Each partial result is then the total of some of the cells,
// each counted once. Another order, such as all the corners of one sign first, could overflow where
// this one doesn't.
//
// Reading a large table mostly waits for memory. So the corners are read with no loop and few
// branches, which lets the processor wait for many of them at once.

part of summedarea

// In one, two and three dimensions, a box that fits and has cells is read in the caller's own code.
// Any other is refused or empty. It's checked in new arrays, so that the caller's can stay in
// registers.
inline fn Table.line_total(self, start: Int, end: Int) -> T fails BoxError {
  claim succeeds == fits(@shape, [start], [end])
  claim if fails reason { is_box_fault(reason, @shape, [start], [end]) }
  claim if succeeds {
    result.amount() == box_corners(amounts_of(@sums), @shape, [start], [end])
  }

  if @shape.size == 1 and 0 <= start < end <= @sums.size { return read_row(@sums, 0, start, end) }

  check_box(@shape, [start], [end])
  T.zero()
}

inline fn Table.plane_total(self, top: Int, left: Int, bottom: Int, right: Int) -> T
    fails BoxError {
  claim succeeds == fits(@shape, [top, left], [bottom, right])
  claim if fails reason { is_box_fault(reason, @shape, [top, left], [bottom, right]) }
  claim if succeeds {
    result.amount() == box_corners(amounts_of(@sums), @shape, [top, left], [bottom, right])
  }

  Derived { rows, columns, .. } = @derived
  if (0 <= top) & (top < bottom) & (bottom <= rows) and 0 <= left < right <= columns {
    (above, last) = ((top - 1) * columns, (bottom - 1) * columns)

    // A filter's next boxes are further along the same row.
    @sums.prefetch(last + right + read_ahead)
    return read_plane(@sums, 0, above, last, left, right, T.zero())
  }

  check_box(@shape, [top, left], [bottom, right])
  T.zero()
}

inline fn Table.solid_total(self, low: [Int], high: [Int]) -> T fails BoxError {
  require low.size == 3, high.size == 3
  claim succeeds == fits(@shape, low, high)
  claim if fails reason { is_box_fault(reason, @shape, low, high) }
  claim if succeeds {
    result.amount() == box_corners(amounts_of(@sums), @shape, low, high)
  }

  if @shape.size == 3
      and 0 <= low[0] < high[0] <= @shape[0]
      and 0 <= low[1] < high[1] <= @shape[1]
      and 0 <= low[2] < high[2] <= @shape[2] {
    prove @sums.size == @shape[0] * (@shape[1] * @shape[2])
    (row, plane) = (@shape[2], @shape[1] * @shape[2])
    (front, back) = ((low[0] - 1) * plane, (high[0] - 1) * plane)
    (above, last) = ((low[1] - 1) * row, (high[1] - 1) * row)
    (left, right) = (low[2], high[2])

    var excess = T.zero()
    if low[0] > 0 {
      excess = read_plane(@sums, front, above, last, left, right, excess)
    }

    return read_plane(@sums, back, above, last, left, right, excess)
  }

  check_box(@shape, [low[0], low[1], low[2]], [high[0], high[1], high[2]])
  T.zero()
}

// Reads a box's corners in the plane that begins at `start`, and takes `less` from the result.
// Within that plane, the box's last row begins at `last`, and the one before its first at `above`,
// which is negative if there's none.
inline fn read_plane<T: Summable>(
  sums: [T],
  start: Int,
  above: Int,
  last: Int,
  left: Int,
  right: Int,
  take less: T,
) -> T {
  proved require 0 <= left < right, 0 <= start, 0 <= last, above <= last
  proved require start + last + right <= sums.size

  var excess = less
  if above >= 0 {
    excess = excess.plus(read_row(sums, start + above, left, right))
  }

  if left > 0 { excess = excess.plus(sums[start + last + left - 1]) }
  T.total_without(sums[start + last + right - 1], excess)
}

// Reads a box's corners in the row that begins at `start`.
inline fn read_row<T: Summable>(sums: [T], start: Int, left: Int, right: Int) -> T {
  proved require 0 <= start, 0 <= left < right, start + right <= sums.size

  if left == 0 { return sums[start + right - 1] }
  T.total_without(sums[start + right - 1], sums[start + left - 1])
}

fn Table.any_total(self, low: [Int], high: [Int]) -> T fails BoxError {
  claim succeeds == fits(@shape, low, high)
  claim if fails reason { is_box_fault(reason, @shape, low, high) }
  claim if succeeds {
    result.amount() == box_corners(amounts_of(@sums), @shape, low, high)
  }

  check_box(@shape, low, high)
  if is_empty_box(low, high) { return T.zero() }

  // Clearing room for every possible drop would be much of the cost of a small table's query.
  if @shape.size <= 8 { return read_corners<T, 8>(@sums, @shape, low, high) }
  read_corners<T, max_long_axes + 1>(@sums, @shape, low, high)
}

// Returns the total of a box that fits and has cells. Each axis on which it doesn't start at 0 has
// a "drop": the distance in the list from a corner at the box's high end back to the one just
// before its low end. Drops are listed from the last axis to the first.
inline fn read_corners<T: Summable, room>(sums: [T], shape: [Int], low: [Int], high: [Int]) -> T {
  require low.size == shape.size, high.size == shape.size
  proved require is_solid(shape, low, high), sums.size == volume(shape, 0) <= max_cells
  proved require room >= min(shape.size, max_long_axes + 1)
  claim result.amount() == corners(amounts_of(sums), shape, low, high, 0, 0)

  var drops: [Size; room] = [0; room], count = 0, last = 0, stride = 1
  for axis, size in reverse shape {
    invariant 0 <= count <= room and drops[..count] == drops_of(shape, low, high, axis)
    invariant last == last_cell(shape, high, axis) and stride == volume(shape, axis)
    invariant drops[..count].sum() <= last < stride
    invariant count <= shape.size - axis and count <= max_long_axes and 1 << count <= stride

    proof block_is_within_grid(shape, axis)

    // A branch here would be hard to predict, so a drop that isn't needed is just overwritten.
    drops[count] = (high[axis] - low[axis]) * stride
    count += Int(low[axis] > 0)
    last += (high[axis] - 1) * stride
    stride *= size
  }

  proof drops_reach_corners(amounts_of(sums), shape, low, high, 0, 0)
  read_drops(sums, drops[..count], last)
}

// Returns the total of the box that has these drops, and whose last cell is at `last`.
fn read_drops<T: Summable>(sums: [T], drops: [Size], last: Size) -> T {
  proved require drops.sum() <= last < sums.size
  decreases drops.size
  claim result.amount() == dropped(amounts_of(sums), drops, last)

  match drops.size {
    0 => sums[last]
    1 => read_1(sums, drops, last)
    2 => read_2(sums, drops, last)
    3 => read_3(sums, drops, last)
    4 => {
      prefetch_corners<T, 4>(sums, drops, last)
      read_4(sums, drops, last)
    }
    5 => {
      prefetch_corners<T, 5>(sums, drops, last)
      read_5(sums, drops, last)
    }
    6 => {
      prefetch_corners<T, 6>(sums, drops, last)
      read_6(sums, drops, last)
    }
    else => {
      var excess = T.zero()
      for k, drop in reverse drops {
        invariant dropped(amounts_of(sums), drops[..k], last) - excess.amount()
          == dropped(amounts_of(sums), drops, last)

        // allow(deep-input): there are at most `max_long_axes` levels.
        excess = excess.plus(read_drops(sums, drops[..k], last - drop))
      }

      T.total_without(sums[last], excess)
    }
  }
}

// Asks for every corner at once. With 16 or more, the arithmetic between the loads would keep the
// processor from looking far enough ahead.
fn prefetch_corners<T: Summable, n>(sums: [T], drops: [Size], last: Int) {
  proved require drops.size >= n, drops[..n].sum() <= last

  if n == 0 {
    sums.prefetch(last)
  } else {
    prefetch_corners<T, n - 1>(sums, drops, last - drops[n - 1])
    prefetch_corners<T, n - 1>(sums, drops, last)
  }
}

// These are `read_drops` for 1 to 6 drops. They're written out since an inline function can't
// recurse.
inline fn read_1<T: Summable>(sums: [T], drops: [Size], last: Int) -> T {
  proved require drops.size >= 1, drops[..1].sum() <= last < sums.size
  claim result.amount() == dropped(amounts_of(sums), drops[..1], last)

  T.total_without(sums[last], sums[last - drops[0]])
}

inline fn read_2<T: Summable>(sums: [T], drops: [Size], last: Int) -> T {
  proved require drops.size >= 2, drops[..2].sum() <= last < sums.size
  claim result.amount() == dropped(amounts_of(sums), drops[..2], last)

  excess = read_1(sums, drops, last - drops[1]).plus(sums[last - drops[0]])

  T.total_without(sums[last], excess)
}

inline fn read_3<T: Summable>(sums: [T], drops: [Size], last: Int) -> T {
  proved require drops.size >= 3, drops[..3].sum() <= last < sums.size
  claim result.amount() == dropped(amounts_of(sums), drops[..3], last)

  excess = read_2(sums, drops, last - drops[2])
    .plus(read_1(sums, drops, last - drops[1]))
    .plus(sums[last - drops[0]])

  T.total_without(sums[last], excess)
}

inline fn read_4<T: Summable>(sums: [T], drops: [Size], last: Int) -> T {
  proved require drops.size >= 4, drops[..4].sum() <= last < sums.size
  claim result.amount() == dropped(amounts_of(sums), drops[..4], last)

  excess = read_3(sums, drops, last - drops[3])
    .plus(read_2(sums, drops, last - drops[2]))
    .plus(read_1(sums, drops, last - drops[1]))
    .plus(sums[last - drops[0]])

  T.total_without(sums[last], excess)
}

inline fn read_5<T: Summable>(sums: [T], drops: [Size], last: Int) -> T {
  proved require drops.size >= 5, drops[..5].sum() <= last < sums.size
  claim result.amount() == dropped(amounts_of(sums), drops[..5], last)

  excess = read_4(sums, drops, last - drops[4])
    .plus(read_3(sums, drops, last - drops[3]))
    .plus(read_2(sums, drops, last - drops[2]))
    .plus(read_1(sums, drops, last - drops[1]))
    .plus(sums[last - drops[0]])

  T.total_without(sums[last], excess)
}

inline fn read_6<T: Summable>(sums: [T], drops: [Size], last: Int) -> T {
  proved require drops.size >= 6, drops[..6].sum() <= last < sums.size
  claim result.amount() == dropped(amounts_of(sums), drops[..6], last)

  excess = read_5(sums, drops, last - drops[5])
    .plus(read_4(sums, drops, last - drops[4]))
    .plus(read_3(sums, drops, last - drops[3]))
    .plus(read_2(sums, drops, last - drops[2]))
    .plus(read_1(sums, drops, last - drops[1]))
    .plus(sums[last - drops[0]])

  T.total_without(sums[last], excess)
}
