# summedarea

This Stet package is for programs that ask again and again for the sum of a range of cells in a
large grid. An image filter wants the brightness of the window around each pixel, and a sales report
wants the takings for some range of days, ages and prices. Adding up those cells one by one gets
slower as the range gets larger.

Such a range is called a *box*. A summed-area table keeps a running total for each cell, which is
the sum of the box from the grid's origin up to that cell. It can then give the exact total of any
box from the running totals at that box's corners, however large the box is. The grid can have any
number of dimensions. You can also add values to whole boxes, correct cells, read them back, and
grow or crop the grid.

## Totaling boxes and adding to them

Add the package to your project with `stet add PATH/TO/THIS/FOLDER grids/summedarea`. This program
makes a table of two rows and three columns, totals its last two columns, and adds to a row.

```stet
import grids/summedarea { Addition, Table }

fn main() {
  // 1 2 3
  // 4 5 6
  var table = Table<Int>.new([2, 3], [1, 2, 3, 4, 5, 6])
  Console.print("{table.total([0, 1], [2, 3])}")  // 2 + 3 + 5 + 6 = 16

  // Add 10 to each cell of the second row, and then undo that.
  batch = [Addition { low: [1, 0], high: [2, 3], value: 10 }]
  table.add(batch)
  Console.print("{table.total([0, 1], [2, 3])}")  // 36
  table.add(batch.map(entry => entry.negated()))
  Console.print("{table.total([0, 1], [2, 3])}")  // 16
}
```

A grid's shape is its size along each axis, and its cells are listed with the last axis varying
fastest. Axes, coordinates and a batch's entries all count from 0. A box runs from its `low` corner
up to, but not including, its `high` one. A box that reaches outside the grid is refused, and so is
the whole of a batch that has one. A call that's refused fails, and changes nothing.

Even a batch of one entry can rewrite every running total, so gather your updates into a few large
batches. [demo/main.stet](demo/main.stet) has an image filter and a sales report.

| Call | What it does | Fails with |
|-|-|-|
| `Table.new(shape, cells)` | Makes a table from a grid | `ShapeError` |
| `Table<T>.zeros(shape)` | Makes a table of zeros | `ShapeError` |
| `table.total(low, high)` | Returns the sum of a box's cells | `BoxError` |
| `table.add(batch)` | Adds each entry's value to every cell of its box | `BatchError` |
| `table.correct(batch)` | Sets every cell of each entry's box to its value | `BatchError` or `OverlapError` |
| `table.read(low, high)` | Lists a box's cells | `BoxError` |
| `table.crop(low, high)` | Keeps only a box | `BoxError` |
| `table.grow(axis, count, cells)` | Makes an axis longer, with the cells that you give | `GrowError` |
| `table.grow_zeros(axis, count)` | Makes an axis longer, with zeros | `GrowError` |

A grid can have up to 2^48 cells. A shape that's too large for memory isn't refused, and nor is
growing to one, so limit any shape or count that comes from outside.

## Correcting cells

When you know what cells should hold, give a batch of corrections. Each sets every cell of its box
to its value, whatever it held before. Later additions add to the corrected values.

```stet
import grids/summedarea { Correction, Table }

fn main() {
  var table = Table<Int>.new([2, 3], [1, 2, 3, 4, 5, 6])
  table.correct([
    Correction { low: [0, 0], high: [1, 2], value: 0 },
    Correction { low: [1, 2], high: [2, 3], value: -7 },
  ])

  Console.print("{table.read([0, 0], [2, 3])}")  // [0, 0, 3, 4, 5, -7]
}
```

A batch is refused for the first of these that applies, and then changes nothing:

| Failure | When |
|-|-|
| `BatchError { entry, reason }` | A box doesn't fit, just as for a batch of additions |
| `OverlapError { entry, earlier }` | Those two entries' boxes share a cell |

A shared cell can't have two values, and a value's type needn't have `==`, so an overlap is refused
even if the values are the same. Put such boxes in separate batches, and the later one wins. Boxes
that only touch are allowed, and so are empty boxes and an empty batch.

## Moving a table on

This table always has the last 730 days. Each night it takes the new day, and drops the oldest.

```stet
import grids/summedarea { Table }

const days = 730
const ages = 100
const prices = 200

fn move_on(edit sales: Table<Int>, take today: List<Int>) {
  // Grow first, so that if today's cells are refused, no day has been dropped.
  sales.grow(0, 1, today)
  sales.crop([1, 0, 0], [days + 1, ages, prices])
}

fn main() {
  var sales = Table<Int>.zeros([days, ages, prices])
  move_on(edit sales, List.filled(ages * prices, 1))
  move_on(edit sales, List.filled(ages * prices, 2))

  // The last three days, at one age and one price.
  Console.print("{sales.read([days - 3, 40, 99], [days, 41, 100])}")  // [0, 1, 2]
}
```

After a crop, the box's low corner is the origin and its sizes are the shape, so day 1 above becomes
day 0. Growing adds to an axis's high end, and leaves the old cells where they were. The new cells
are listed as for a grid of the table's shape with the count as that axis's size. Earlier batches
don't reach them. An empty box, a count of 0 and a table with no cells are all allowed.

Growing is refused for the first of these that applies, and then changes nothing:

| `GrowError` | When |
|-|-|
| `:no_such_axis` | The table has no such axis. They count from 0 |
| `:negative_count` | The count is negative |
| `:too_large` | The grid would have more than 2^48 cells, or the axis's size wouldn't fit an `Int` |
| `:wrong_cell_count(n)` | It needed `n` cells, and was given another number |

## Values and overflow

A table can hold `Int`, `i128` or `big.Integer` as they are. The first two panic if a running total
overflows, even one that you never ask for, or if a step on the way to one does.

The *bound on magnitudes* says when that can't happen. A table is within it while the magnitudes of
everything that has been put in its cells add up to a number that fits. An entry's value counts once
for each cell of its box. A value that's set counts as an added one does, and cells that were
cropped away don't count. In a record, each number has its own bound.

Within the bound no call panics. Past it any call may, on any number of axes, but none gives a wrong
answer. That's so even if huge values cancel and every total fits, and a batch may panic in one
order and not in another. To rule that out, use a number that's wide enough to stay within the
bound. An `i128` has 2^64 times the room of an `Int`, and `big.Integer` has no limit.

## Values of your own type

A table can hold a type of your own, if you give it a zero, a negation and an associative,
commutative addition. Keeping those laws is your job. You can also give it an `amount`, which is the
whole number that a value stands for. That's optional and never runs, but the package's claims are
about amounts, so without it they say nothing about your totals.

```stet
import grids/summedarea { Addition, Summable, Table, box_sum }

type Usd = Decimal(2)

Usd is Summable {
  fn zero() -> Usd { 0 }
  fn plus(self, other: Usd) -> Usd { self + other }
  fn negated(self) -> Usd { -self }
  spec fn amount(self) -> Int { @units }
}

// Your own proofs can then rely on a total.
fn takings(days: Table<Usd>, first: Int, end: Int) -> Usd {
  claim if succeeds { result.units == box_sum(days.cells.amounts, days.shape, [first], [end]) }

  days.total([first], [end])
}

expect takings(Table<Usd>.new([3], [0.10, 0.20, 5]), 0, 2) == 0.30

fn main() {
  var days = Table<Usd>.zeros([3])
  days.add([Addition { low: [0], high: [2], value: 1.25 }])
  Console.print("{takings(days, 1, 3)}")  // 1.25
}
```

The claims tell two values apart only if their amounts differ. For a record, give each field its own
digits, as the demo's `@orders * (1 << 64) + @dollars` does.

[summable.stet](summable.stet) also has two members that you can leave out: a quicker subtraction,
and `multiple_fits`, a test for values that come near an overflow. That only changes how a batch is
added, and the rule about the bound is the same with it or without it.

Floats aren't `Summable`, since rounding breaks those laws: one huge cell would spoil the totals of
boxes that don't contain it. Use a Decimal, or scale to integers.

## What each call costs

A *sweep* is one pass over some cells, with about one addition or subtraction for each. A *slab* is
the cells that share their first coordinate, such as one day of the sales table above. The number of
dimensions is d.

| Call | Time |
|-|-|
| `Table.new` | d sweeps of the grid |
| `Table.zeros` | 1 sweep of the grid |
| `total` | Up to 2^d corners |
| `add` | Up to 2^d corners per entry, and up to 2d + 1 sweeps of the grid. Single cells cost at most a write each, and 2d more sweeps in all |
| `correct` | 2d + 1 sweeps of the grid, and 3 of each box |
| `read` | d + 1 sweeps of the box and the cells that border it |
| `crop` | d sweeps of the box and the cells that border it |
| `grow` | d + 3 sweeps of the new cells on average, and 1 of the grid unless it's the first axis |
| `grow_zeros` | 2 sweeps of the new cells on average, and 1 of the grid unless it's the first axis |

A table keeps one value per cell.

[bench/jobs.stet](bench/jobs.stet) times three jobs on one core. These figures include making the
input, and varied by a third on the shared machine that gave them.
[bench/main.stet](bench/main.stet) times other shapes.

| Job | Time | Peak memory |
|-|-|-|
| Ten 4,000 × 6,000 photos, with a window's total for every pixel | 1.4 s | 183 MiB |
| 730 × 100 × 200 sales records, with 31 batches and 3.1 million totals | 2.5 s | 347 MiB |
| A six-axis cube of 5 million Ints, with a million boxes added and 3 million totals | 2.3 s | 63 MiB |

### Adding

An entry of one cell costs about as much as reading its coordinates, on any table and in any batch.
Where such entries could have more corners than 2d sweeps have cells, the batch turns the table back
into cells, in place, and writes each just once. [bench/survey.stet](bench/survey.stet) adds 100,000
to a grid of 20 axes of size 2. That takes about 20 ms as a first batch, 40 ms as a later one, and
80 ms with a larger box among them.

While `add` runs, it needs room for up to three compact copies of the batch, a few slabs, and an
`Int` for each slab. It may need a whole second grid in these cases, so put a long axis first if you
can:

- There are fewer than 4 slabs, or a slab has fewer than 64 cells.
- The grid has at most 131,072 cells.
- An entry's value, times its box's cells, times the number of entries, comes near an overflow.

### Correcting

A batch of corrections turns the whole table back into cells, in place, fills its boxes and totals
the cells again. So one entry costs about as much as thousands. It needs one byte for each of the
grid's cells while it looks for overlaps, and no second grid or copy of the batch.
[bench/restating.stet](bench/restating.stet) restates a day of the sales table above, with 20,000
entries of one cell each. That takes about 60 ms, with a peak of 130 MiB, of which the table is 111.

To restate a small part of a large table, it can be quicker to `read` that part and `add` the
differences between its new values and its old ones. For one day of the 730 × 100 × 200 sales
records, that took 3 to 36 ms where a correction took over 200 ms. The later the day, the quicker it
is. The differences count toward the bound on magnitudes.

### Growing, cropping and reading

[bench/nightly.stet](bench/nightly.stet) times the nightly move above at about 25 ms, with a peak of
115 MiB. It needs no second grid, and its memory doesn't creep up.

Reading and cropping need room for up to one of the box's slabs per dimension. After any crop, a
table holds at most about four times the memory that its cells need. Once it's down to less than
half of the most cells that it has had since it last freed memory, a crop copies them and frees the
rest. Until then, it leaves the spare room for the table to grow into.

`Table.new` keeps the list that it's given, and so does growing a table that has no cells. The table
can't see that list's spare room, so if you've reserved or cut off more than the list now holds,
call its `shrink_to_fit()` first. A list that was built by pushing is fine as it is.

## What's proved

Stet's prover has checked these rules for every input. They hold for tables of `Int`, `i128` and
`big.Integer`, of any shape and number of dimensions, and for every call that doesn't panic:

- A box's total equals adding up its cells one by one.
- A batch of additions adds each entry's value to every cell of its box, and to no other cell.
- A cell reads back as the value that it was given, plus those of just the entries that have its
  coordinates. A new table's whole total is the plain sum of the list that it was made from.
- The order within a batch of additions changes no total, and one followed by its negation restores
  every total.
- After a batch of corrections, the cells of each box have its value, and every other cell is as it
  was.
- The order within a batch of corrections changes no total, and a batch that's accepted in one order
  is accepted in any.
- Reading a box lists just its cells, with the last axis varying fastest. Cropping keeps just those,
  with the box's low corner as the origin.
- Growing keeps each old cell's coordinates and value. Each new cell has the value that was given
  for it, or zero.
- After any mix of calls, a table has the same shape and cells as a new one made from what it reads
  back, and so gives the same totals and refusals.

For a type of your own, those rules cover only what its `amount` counts. They say nothing about a
field that it leaves out, or about a type with no `amount`. Run `stet prove` on your program to
check that your zero, negation and addition agree with your `amount`. That also proves again any
rule that one of your claims relies on.

These hold for any type:

- A box or a batch of additions is refused exactly when it doesn't fit the grid.
- A batch of corrections is refused exactly when a box doesn't fit or two boxes share a cell. A box
  that doesn't fit is reported first. An overlap names the first entry that shares a cell with an
  earlier one, and the first of those earlier ones.
- Growing is refused exactly when one of its four reasons applies, and gives the first.
- A refused call changes nothing.
- A shape is refused exactly when it has a negative size, more than a list's 2^48 cells, or a
  different number of cells than were given.
- A refusal gives a true reason, and names the first entry and the first axis that are at fault.
- Every call ends, and no index, shift or count of the package's own can panic, whatever you pass
  it. That leaves out your values' own arithmetic, and running out of stack or memory.

The claims are on the calls in [summedarea.stet](summedarea.stet) and in [proved.stet](proved.stet).
[meaning.stet](meaning.stet) defines their terms, and the lemmas are in [proofs/](proofs).

## What's only tested, or checked at run time

The package has several paths through its code, and chooses by the grid's shape and by the batch.
The tests draw shapes and batches that take each one.

- The totals and cells of a type with no `amount` are only tested. Some types can't have a useful
  one, such as hours on a clock, whose sums wrap around. [tests/](tests) compares two such types'
  batches and totals, on each path, with a grid that adds up its cells one by one. It does the same
  for a record that's grown, read and cropped, and for corrections to all three types.
- Nothing checks the laws of addition for such a type, or for a field that an `amount` leaves out.
  One that breaks them, as a float does, gives wrong totals with no warning, even if `stet prove`
  passes.
- A value's overflow is checked at run time. That none happens within the bound above is tested,
  for `Int` and for a record of Ints, on each path. So is that each call past it either panics or
  gives the right answer.
- The costs are tested, by counting additions and negations. That covers queries in up to 11
  dimensions, each way of adding a batch, single cells after each kind of call, correcting, reading,
  cropping and growing. The memory that either kind of batch needs is tested too, and so is that of
  a thousand nightly moves, and what a table holds after any run of crops and other calls.
- That no shape runs out of stack is tested, on one with 400,001 axes.
