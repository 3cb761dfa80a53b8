// Times restating a day of a sales table, with one correction for each of its cells. A checksum
// goes to standard output, and the time goes to the log.

import summedarea { Correction, Table }

const days = 730
const ages = 100
const prices = 200
const rounds = 20

fn main() {
  var checksum = 0, correcting = 0s
  cells = List.filled_by(days * ages * prices, at => at % 97)
  var table = Table<Int>.new([days, ages, prices], cells)
  for round in 0..rounds {
    day = round * 38
    batch = List.filled_by(ages * prices, at => {
      low = [day, at / prices, at % prices]
      Correction<Int> { low, high: low.map(start => start + 1), value: (at + round) % 89 }
    })

    start = Clock.monotonic()
    table.correct(batch)
    correcting += Clock.monotonic() - start

    checksum += table.total([0, 18, 50], [days, 30, prices])
    checksum += table.read([day, 0, 0], [day + 2, ages, prices]).sum()
  }

  Console.print("{checksum}")
  Log.line("  {(correcting / rounds).ms()} ms a day")
}
