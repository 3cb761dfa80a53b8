// Times tables of 2^24 Ints in several shapes, and then tiny ones.

import random
import summedarea { Addition, Table }

const cell_count = 1 << 24
const box_count = 200_000

fn random_entry(shape: [Int], edit rng: random.Rng) -> Addition<Int> {
  high = shape.map(size => 1 + rng.below(size))
  Addition { low: high.map(end => Int(rng.below(end))), high, value: rng.below(21) - 10 }
}

fn time_shape(shape: [Int]) {
  var rng = random.new(1)
  cells = List.filled_by(cell_count, _ => rng.below(21) - 10)
  batch = List.filled_by(box_count, _ => random_entry(shape, edit rng))

  start = Clock.monotonic()
  var table = Table<Int>.new(shape, cells)
  built = Clock.monotonic()
  table.add(batch)
  added = Clock.monotonic()
  var checksum = 0
  for box in batch { checksum ^= table.total(box.low, box.high) }
  query_ns = (Clock.monotonic() - added).micros() * 1000 / box_count

  Console.print("{shape}, with checksum {checksum}")
  Console.print(
    "  new {(built - start).ms()} ms, add {(added - built).ms()} ms, total {query_ns} ns"
  )
}

fn time_tiny(shape: [Int], size: Size) {
  var rng = random.new(1), checksum = 0
  batch = List.filled_by(box_count, _ => random_entry(shape, edit rng))

  start = Clock.monotonic()
  for at, box in batch {
    var table = Table<Int>.new(shape, List.filled(size, at))
    table.add(batch[at..at + 1])
    checksum ^= table.total(box.low, box.high)
  }

  each_ns = (Clock.monotonic() - start).micros() * 1000 / box_count
  Console.print("{shape}, with checksum {checksum}")
  Console.print("  new, add and total {each_ns} ns")
}

fn main() {
  time_shape([cell_count])
  time_shape([4096, 4096])
  time_shape([2, cell_count / 2])
  time_shape([4, cell_count / 4])
  time_shape([cell_count / 2, 2])
  time_shape([cell_count / 64, 64])
  time_shape([2048, 2048, 4])
  time_shape([256, 256, 256])
  time_shape(List.filled(6, 16))
  time_shape(List.filled(12, 4))
  time_tiny([2, 3], 6)
  time_tiny([2, 2, 2, 2], 16)
}
