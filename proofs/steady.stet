// Says what adding a steady rate to a run of slabs does.

part of summedarea

// What the cell at `at` gains, if the change grows by the rate with each slab.
spec fn steady_gain(change: [Int], rate: [Int], at: Int) -> Int {
  if rate.is_empty() { return 0 }
  item(change, at % rate.size) + (at / rate.size + 1) * item(rate, at % rate.size)
}

// Whether the cells before `done` have had their steady gain, and the rest are as they were.
spec fn has_grown(after: [Int], before: [Int], change: [Int], rate: [Int], done: Int) -> Bool {
  after.size == before.size and every at in 0..after.size {
    after[at] == before[at] + if at < done { steady_gain(change, rate, at) } else { 0 }
  }
}

// Whether `later` is the change after `count` more slabs.
spec fn is_later_change(later: [Int], change: [Int], rate: [Int], count: Int) -> Bool {
  later.size == rate.size
    and change.size == rate.size
    and every cell in 0..rate.size { later[cell] == change[cell] + count * rate[cell] }
}

spec fn are_zero_before(change: [Int], rate: [Int], start: Int) -> Bool {
  change.size == rate.size
    and start <= rate.size
    and every cell in 0..start { change[cell] == 0 and rate[cell] == 0 }
}

// Going on from a later change gives the same gains.
proof fn growth_continues(later: [Int], change: [Int], rate: [Int], count: Int, size: Int) {
  spec start = count * rate.size

  require rate.size > 0, count >= 0, is_later_change(later, change, rate, count)

  claim every at in start..start + size {
    steady_gain(change, rate, at) == steady_gain(later, rate, at - start)
  }
}
