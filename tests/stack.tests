// A shape can have more axes than the stack has room for calls.

import summedarea { Addition, Correction, Table }

test "axes of size 1 cost no corners, memory or stack" {
  flat = List.filled(200_000, 1)
  origin = List.filled(200_000, 0)
  var table = Table<Int>.new(flat + [3] + flat, [1, 2, 4])
  table.add([Addition { low: origin + [0] + origin, high: flat + [2] + flat, value: 10 }])
  expect table.total(origin + [1] + origin, flat + [3] + flat) == 16
  expect table.read(origin + [1] + origin, table.shape) == [12, 4]

  table.crop(origin + [1] + origin, flat + [3] + flat)
  expect table.total(origin + [0] + origin, table.shape) == 16

  table.grow(0, 1, [5, 6])
  expect table.read(origin + [0] + origin, table.shape) == [12, 4, 5, 6]

  table.correct([Correction { low: origin + [1] + origin, high: table.shape, value: 9 }])
  expect table.read(origin + [0] + origin, table.shape) == [12, 9, 5, 9]
}
