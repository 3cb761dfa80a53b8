# Reviews

## 2027-01-06, at a5b7a9e

One minor bug: a panic past the bound on magnitudes, in a case that the documents say works. I found
no wrong answer, and no panic within the bound.

### Bug: huge values that cancel can still panic on two axes, and with `multiple_fits`

Take a 4 × 64 table of zeros, whose values are a caller's record of one `Int` with only zero,
negation and addition. In one batch, add -4 × 10^18 to [0,0]..[1,2] and 6 × 10^18 to [1,0]..[2,1].

- **Right answer:** a whole total of -2 × 10^18. Every cell and every running total fits, and the
  same two entries give that total as separate batches. README.md's "Values" says that a batch whose
  huge values cancel "works on a grid of two axes".
- **What it did:** `add` stopped the program with an overflow. README.md's own -3 and 5 × 10^18 work.

Two more inputs panic in `add` too, though their cells and running totals fit:

- On the same table, -5 × 10^18 at [0,0]..[1,1] and 5 × 10^18 at [1,0]..[2,2]. The total should be
  5 × 10^18. NOTES.md says that a grid of two axes "doesn't panic just because two rows' running
  totals differ by more than fits".
- On a 4 × 8 × 8 `Table<Int>` of zeros, -4 × 10^18 at [0,0,0]..[1,1,2] and 6 × 10^18 at
  [1,0,0]..[2,1,1]. The total should be -2 × 10^18. README.md says that defining `multiple_fits` "as
  `Int` does" avoids such a panic.

All three are past the bound, where rule 9 allows a panic. So the documents disagree with each other
as well as with the program.

### For the owner to decide

- **Corrections that overlap are refused, even with equal values.** Blacking out [0,0]..[2,2] and
  [1,1]..[2,3] of a 2 × 3 photo in one batch gives an `OverlapError`. The ticket names blacking out
  parts of a photo, and such parts often overlap. Each further batch sweeps the whole grid. This is
  NOTES.md's open question.
- **A float in a record gives wrong totals with no warning, even if the record has an `amount`.**
  Take `{ n: Int, x: F64 }`, whose `amount` is `n`, and two cells whose `x` are 10^17 and 1. The
  second cell's total has an `x` of 0, and the caller's `stet prove` passes. README.md rules floats
  out, but gave this gap only for types with no `amount`.

A shape that's too large for memory ends the program, as the owner has already settled.

### What I tried

All of it ran through callers in projects of their own.

- About 68,000 random runs of 12 additions, corrections, crops and growths each, checked after every
  step against a plain list of cells. They had 0 to 11 axes, 600,000 cells or so at most, and values
  right up to the bound. The types were `Int`, `i128`, `big.Integer`, a record, a record that owns a
  list, and bytes that wrap. All 30,191 overlaps named the right two entries.
- 4,096 boxes with corners from the least `Int` to the greatest. All five calls refused the same
  ones, in the same words.
- Grids with no cells and axes of 2^63 - 1, one with 400,001 axes, a type whose zero is 1, and a
  table's own shape, cells and total given back to it as arguments.
- Making, correcting, adding to, reading, growing and cropping about 16 million cells, in nine shapes
  of 1 to 24 axes. The slowest was 20,000 additions in 24 axes, at 2.7 s, and no other took 0.7 s.
- A thousand nightly moves at full size, which peaked at 111 MiB, and fewer with a record and along
  the last axis. Five million growths by one row took 0.5 s, and an overlap at the end of two million
  corrections was found in 0.6 s.

## 2027-01-06, at c7afa0e

A second review, of what the one above didn't try. I found no new bug. The one above is still there:
all three of its inputs panic, and README.md and NOTES.md still say that they work.

### For the owner to decide

The documents allow both of these, and the answers are right.

- **With many axes, a second batch can take 1,600 times as long as the first.** Count a survey's 20
  yes-or-no answers in a `Table<Int>` of zeros with 20 axes of size 2. Add 100,000 entries of one
  cell each, whose coordinates are 1 one time in ten, and otherwise 0. That took 27 ms. Adding the
  same batch again took 44 s, and 65 s in another run. Reading the cells, adding to them by hand and
  making a new table gave the same cells in 48 ms. With 16 axes, the two batches took 9 ms and
  2.8 s. SPEC.md lets a batch cost its corners, but a user who times a first load won't expect this.
- **A table that's cropped in steps keeps all of its memory.** Make ten tables of 730 × 100 × 200
  Ints in turn, and crop each to its last 365, 183, 92, 46, 23, 12 and then 7 days. They're left
  with 11 MiB of cells in all, and the program peaked at 1,114 MiB. Cropping each straight to 7 days
  peaked at 122 MiB. README.md says that a crop that keeps half or more leaves the spare room.

### What I tried

- **Past the bound on magnitudes.** About 690,000 random runs of up to 8 changes, with values out to
  the least and greatest `Int`, 0 to 9 axes, and `Int` or a record. They ran from Python, against
  its exact integers. All 6.8 million answers past the bound were right, and nothing panicked within
  it. Each change that panicked closed its table, so Python couldn't read a half-changed one.
- **A caller's proofs.** `stet prove` refused a record with a wrong zero, negation or subtraction,
  or an addition that wraps, saturates or takes the larger. A caller's claims about totaling,
  correcting and cropping a record of three fields were proved, and its release ran correctly.
- **Other values.** Histograms of 256 to 4,096 Ints worked in 1 to 8 axes, inside tasks too, and so
  did two Decimal types in one program. A table of a ranged `Int` doesn't compile, and nor does
  changing a table's `shape` from outside.
- **Sharing.** Copies of a table kept their cells through each kind of later change. Eight Python
  threads added 40,000 batches to one table, and none was lost or seen half done.
- **Memory.** It didn't creep up over 500 nights that each moved, added to and corrected a full-size
  table, or over 1,000 on a smaller one of `big.Integer`, with refused calls among them. Under a
  task's memory limit, a full-size move or correction needs 13% more than the table.
- **The ticket's "is as fast".** The three jobs and the nightly move took the same time as before
  corrections (e818107), within this machine's noise, and the same memory. README.md's figures hold.
- **Other targets.** The package's own tests pass under `stet test --js` and `--wasm`, apart from a
  few of panics and memory that can't run there. I didn't measure memory on either.
