// Draws the shapes, boxes and batches that tests try.

import sim
import summedarea { Addition, Summable }
import ./shorthand { Corners, add_to_box }

// It's small enough for a test to try every box.
pub type SmallShape = List<SmallSize> where it.size <= 4
pub type SmallSize = Int where 1 <= it <= 3

// These have up to six axes, and are small enough for a test to grow them several times.
pub const growable_shapes: List<List<Int>> = [
  [9],
  [7, 3],
  [3, 8, 2],
  [2, 3, 6, 2],
  [2, 2, 2, 2, 2, 2],
]

// On these, a batch's boxes are marked, and 50 single cells are enough to be added as cells.
pub const marked_shapes: List<List<Int>> =
  growable_shapes + [[2, 2, 2, 2, 2, 2, 2], [2, 2, 2, 2, 1, 2, 2, 2, 2]]

// On these, a batch of up to four boxes is swept. So are the slabs of the one with three axes.
const swept_shapes: List<List<Int>> = [[11, 64], [8, 8, 64]]

// Between them, these take each way of making a table, adding boxes and reading a total.
pub const shapes_for_each_path: List<List<Int>> = marked_shapes + swept_shapes

// Chooses a shape by a test's generated number.
pub fn pick_shape(shapes: [List<Int>], pick: Int) -> List<Int> { shapes[pick % shapes.size] }

pub fn random_int() -> Int { Sim.below(2001) - 1000 }

// `single` boxes in eight are made a single cell, and `empty` in eight of the rest are made empty.
pub data Odds { single: Int = 0, empty: Int = 0 }

// Unless `odds` says otherwise, the box has at least one cell.
pub fn random_box(shape: [Int], odds: Odds = Odds {}) -> Corners {
  high = shape.map(size => 1 + Sim.below(size))
  if happens(odds.single) { return Corners { low: high.map(end => end - 1), high } }

  var low = high.map(end => Int(Sim.below(end)))
  if shape.size > 0 and happens(odds.empty) {
    axis = Sim.below(shape.size)
    low[axis] = high[axis]
  }

  Corners { low, high }
}

fn happens(in_eight: Int) -> Bool { in_eight > 0 and Sim.below(8) >= 8 - in_eight }

// The number of entries is one of `sizes`.
pub fn random_batch<T: Summable>(
  shape: [Int],
  next_value: fn() -> T,
  odds: Odds = Odds { empty: 1 },
  sizes: [Int] = [0, 1, 2, 3, 4, 5, 6],
) -> List<Addition<T>> {
  List.filled_by(sim.one_of(sizes), _ => add_to_box(random_box(shape, odds), next_value()))
}
