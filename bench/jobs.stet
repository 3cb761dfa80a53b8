// Times three jobs, written as a caller would: an image filter, a sales report and a six-axis cube.
// Name the ones to run, as in `jobs image sales cube`. Checksums go to standard output, so that two
// builds can be compared, and times go to the log.

import random
import summedarea { Addition, Summable, Table }

// Splits a job's time among making its input, changing its table and reading totals.
type Stopwatch {
  last: MonotonicTime,
  input: Duration = 0s,
  write: Duration = 0s,
  read: Duration = 0s,
}

fn Stopwatch.lap(edit self) -> Duration {
  now = Clock.monotonic()
  now - replace(edit @last, now)
}

const rows = 4000
const columns = 6000
const radius = 15

fn filter_images(edit watch: Stopwatch) -> Int {
  var rng = random.new(1), checksum = 0
  for _ in 0..10 {
    grain = List.filled_by(rows + columns, _ => Int(rng.below(256)))
    pixels = List.filled_by(rows * columns, at => grain[at / columns] ^ grain[rows + at % columns])
    watch.input += watch.lap()

    photo = Table<Int>.new([rows, columns], pixels)
    watch.write += watch.lap()

    for row in 0..rows {
      for column in 0..columns {
        checksum += photo.total(
          [max(row - radius, 0), max(column - radius, 0)],
          [min(row + radius + 1, rows), min(column + radius + 1, columns)],
        )
      }
    }

    watch.read += watch.lap()
  }

  checksum
}

data Sales { orders: Int, cents: Int }

Sales is Summable {
  fn zero() -> Sales { Sales { orders: 0, cents: 0 } }
  fn negated(self) -> Sales { Sales { orders: -@orders, cents: -@cents } }

  fn plus(self, other: Sales) -> Sales {
    Sales { orders: @orders + other.orders, cents: @cents + other.cents }
  }
}

const days = 730
const ages = 100
const prices = 200

// One customer's order on each day from `first_day` up to `end_day`.
fn order(first_day: Int, end_day: Int, edit rng: random.Rng) -> Addition<Sales> {
  (age, price) = (rng.below(ages), rng.below(prices))
  value = Sales { orders: 1, cents: price * 100 + 99 }
  Addition { low: [first_day, age, price], high: [end_day, age + 1, price + 1], value }
}

fn sale(day: Int, edit rng: random.Rng) -> Addition<Sales> { order(day, day + 1, edit rng) }

fn daily_batch(day: Int, edit rng: random.Rng) -> List<Addition<Sales>> {
  var batch = List.filled_by(5000, _ => sale(day, edit rng))
  for _ in 0..50 {
    first_day = rng.below(days - 30)
    batch.push(order(first_day, first_day + 30 + rng.below(days - 29 - first_day), edit rng))
  }

  batch
}

// Draws the two ends of a box on one axis, with at least one cell between them.
fn random_span(size: Int, edit rng: random.Rng) -> (Int, Int) {
  (one, other) = (rng.below(size), rng.below(size))
  (min(one, other), max(one, other) + 1)
}

fn report_sales(edit watch: Stopwatch) -> Int {
  var rng = random.new(2), checksum = 0
  var table = Table<Sales>.zeros([days, ages, prices])
  watch.write += watch.lap()

  for round in 0..=30 {
    batch = if round == 0 {
      List.filled_by(1_000_000, _ => sale(rng.below(days), edit rng))
    } else {
      daily_batch(round * 24, edit rng)
    }

    watch.input += watch.lap()

    table.add(batch)
    watch.write += watch.lap()

    for _ in 0..100_000 {
      day = random_span(days, edit rng)
      age = random_span(ages, edit rng)
      price = random_span(prices, edit rng)
      sales = table.total([day.0, age.0, price.0], [day.1, age.1, price.1])
      checksum += sales.orders + sales.cents
    }

    watch.read += watch.lap()
  }

  checksum
}

const cube_shape = [52, 20, 12, 10, 8, 5]

fn random_cube_box(edit rng: random.Rng) -> ([Int; 6], [Int; 6]) {
  var low = [0; 6], high = [0; 6]
  for axis, size in cube_shape { (low[axis], high[axis]) = random_span(size, edit rng) }
  (low, high)
}

fn fill_cube(edit watch: Stopwatch) -> Int {
  var rng = random.new(3), checksum = 0
  var table = Table<Int>.zeros(cube_shape)
  watch.write += watch.lap()

  for _ in 0..10 {
    batch = List.filled_by(100_000, _ => {
      (low, high) = random_cube_box(edit rng)
      Addition<Int> { low, high, value: rng.below(201) - 100 }
    })

    watch.input += watch.lap()

    table.add(batch)
    watch.write += watch.lap()

    for _ in 0..300_000 {
      (low, high) = random_cube_box(edit rng)
      checksum += table.total(low, high)
    }

    watch.read += watch.lap()
  }

  checksum
}

data UnknownJob { name: Text }

fn main() {
  for name in Env.args() {
    var watch = Stopwatch { last: Clock.monotonic() }
    checksum = match name {
      "image" => filter_images(edit watch)
      "sales" => report_sales(edit watch)
      "cube" => fill_cube(edit watch)
      else => fail UnknownJob { name: copy Str(name) }
    }

    Console.print("{name}: {checksum}")
    Log.line(
      "  input {watch.input.ms()} ms, write {watch.write.ms()} ms, read {watch.read.ms()} ms"
    )
  }
}
