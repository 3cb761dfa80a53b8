// Times a sales table's nightly move, which takes the new day and drops the oldest. A checksum goes
// to standard output, and the time goes to the log.

import random
import summedarea { Table }

const days = 730
const ages = 100
const prices = 200
const nights = 100

fn main() {
  var rng = random.new(4), checksum = 0, moving = 0s
  cells = List.filled_by(days * ages * prices, _ => Int(rng.below(100)))
  var table = Table<Int>.new([days, ages, prices], cells)
  for _ in 0..nights {
    today = List.filled_by(ages * prices, _ => Int(rng.below(100)))
    start = Clock.monotonic()
    table.grow(0, 1, today)
    table.crop([1, 0, 0], [days + 1, ages, prices])
    moving += Clock.monotonic() - start

    checksum += table.total([0, 18, 50], [days, 30, prices])
    checksum += table.read([days - 7, 0, 0], [days, ages, prices]).sum()
  }

  Console.print("{checksum}")
  Log.line("  {(moving / nights).ms()} ms a move")
}
