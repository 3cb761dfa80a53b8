// The terms that the package's claims are written in.

part of summedarea

// The number of cells in a grid of the axes from `axis` on.
pub spec fn volume(shape: [Int], axis: Int) -> Int {
  decreases shape.size - axis

  if 0 <= axis < shape.size { shape[axis] * volume(shape, axis + 1) } else { 1 }
}

pub spec fn is_shape(shape: [Int]) -> Bool {
  every size in shape { size >= 0 }
}

pub spec fn fits(shape: [Int], low: [Int], high: [Int]) -> Bool {
  low.size == shape.size
    and high.size == shape.size
    and every axis in 0..shape.size { 0 <= low[axis] <= high[axis] <= shape[axis] }
}

pub spec fn amounts_of<T: Summable>(values: [T]) -> [Int] {
  claim result.size == values.size
  claim every at in 0..values.size { result[at] == values[at].amount() }

  values.map(value => value.amount())
}
