// Holds `add` to the memory that README.md allows it, at its peak.

import summedarea { Addition, Summable, Table }
import tasks
import ./model { cell_count }

// A value this small lets a batch outweigh a grid that's too large for the cache.
data Byte { bits: u8 }

Byte is Summable {
  fn zero() -> Byte { Byte { bits: 0 } }
  fn plus(self, other: Byte) -> Byte { Byte { bits: @bits +% other.bits } }
  fn negated(self) -> Byte { Byte { bits: 0 -% @bits } }
}

// A compact copy of an entry has two Ints and a value, which is padded to a third.
const entry_bytes = 24

// Fails if the table and its batch ever need more than three copies of the batch and five slabs.
fn add_in_limited_memory(shape: [Int], batch: [Addition<Byte>]) {
  cells = cell_count(shape)
  memory = cells + 3 * batch.size * entry_bytes + 5 * (cells / shape[0])
  tasks.isolated(limits: tasks.Limits { memory }, () => {
    var table = Table<Byte>.zeros(shape)
    table.add(batch)
  })
}

test "a large batch for one slab needs no more than three copies of itself" {
  entry = Addition { low: [1, 1, 1], high: [2, 300, 400], value: Byte { bits: 1 } }
  add_in_limited_memory([4, 365, 500], List.filled(100_000, entry))
}
