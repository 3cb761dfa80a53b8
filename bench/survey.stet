// Times batches of single cells in a table of 20 yes-or-no answers: a first, a second, and a third
// that has the whole grid among its entries. A checksum goes to standard output, and the times go
// to the log.

import summedarea { Addition, Table }

const questions = 20
const people = 100_000

fn main() {
  (origin, shape) = (List.filled(questions, 0), List.filled(questions, 2))
  var table = Table<Int>.zeros(shape)
  var batch = List.filled_by(people, person => {
    yeses = [person % questions, person / questions % questions]
    low = List.filled_by(questions, axis => Int(yeses.has(axis)))
    Addition<Int> { low, high: low.map(start => start + 1), value: 1 }
  })

  for round in 1..=3 {
    if round == 3 { batch.push(Addition { low: origin, high: shape, value: 3 }) }
    start = Clock.monotonic()
    table.add(batch)
    Log.line("  batch {round}: {(Clock.monotonic() - start).ms()} ms")
  }

  Console.print("{table.total(origin, shape)}")
}
