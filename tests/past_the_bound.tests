// Values whose magnitudes add up to more than a 64-bit integer can hold.

import summedarea { Addition, Summable, Table }
import ./model { Corners, Tally }

const quintillion = 1_000_000_000_000_000_000

// Two boxes whose values cancel, so that every cell and running total fits. Values are in
// quintillions.
data Cancelling { shape: List<Int>, boxes: List<(Corners, Int)>, total: Int }

const cancelling: List<Cancelling> = [
  Cancelling {
    shape: [4, 64],
    boxes: [
      (Corners { low: [0, 0], high: [1, 2] }, -4),
      (Corners { low: [1, 0], high: [2, 1] }, 6),
    ],
    total: -2,
  },
  Cancelling {
    shape: [4, 64],
    boxes: [
      (Corners { low: [0, 0], high: [1, 1] }, -5),
      (Corners { low: [1, 0], high: [2, 2] }, 5),
    ],
    total: 5,
  },
  Cancelling {
    shape: [4, 8, 8],
    boxes: [
      (Corners { low: [0, 0, 0], high: [1, 1, 2] }, -4),
      (Corners { low: [1, 0, 0], high: [2, 1, 1] }, 6),
    ],
    total: -2,
  },
]

fn expect_total<T: Summable + Equal>(case: Cancelling, number: fn(Int) -> T) {
  var table = Table<T>.zeros(case.shape)
  table.add(case.boxes.map(((box, value)) => {
    Addition { low: box.low, high: box.high, value: number(value * quintillion) }
  }))

  expect table.total(case.shape.map(_ => 0), case.shape) == number(case.total * quintillion)
}

test "huge values cancel in a number that's wide enough" {
  expect_total(cancelling[each(0..3)], value => i128(value))
}

test "they cancel in an Int too, as README.md promises" {
  expect_total<Int>(cancelling[each(0..3)], value => value)
}

test "and in a record, on two axes" {
  expect_total(cancelling[each(0..2)], count => Tally { count })
}
