# Reviews

## 2027-01-06, at a5b7a9e

One minor bug: a panic past the bound on magnitudes, in a case that the documents say works. I found
no wrong answer, and no panic within the bound.

### Bug: huge values that cancel can still panic on two axes, and with `multiple_fits`

Take a 4 × 64 table of zeros, whose values are a caller's record of one `Int` with only zero,
negation and addition. In one batch, add -4 × 10^18 to [0,0]..[1,2] and 6 × 10^18 to [1,0]..[2,1].

- **Right answer:** a whole total of -2 × 10^18. Every cell and every running total fits, and the
  same two entries give that total as separate batches. README.md's "Values" says that a batch whose
  huge values cancel "works on a grid of two axes".
- **What it did:** `add` stopped the program with an overflow. README.md's own -3 and 5 × 10^18 work.

Two more inputs panic in `add` too, though their cells and running totals fit:

- On the same table, -5 × 10^18 at [0,0]..[1,1] and 5 × 10^18 at [1,0]..[2,2]. The total should be
  5 × 10^18. NOTES.md says that a grid of two axes "doesn't panic just because two rows' running
  totals differ by more than fits".
- On a 4 × 8 × 8 `Table<Int>` of zeros, -4 × 10^18 at [0,0,0]..[1,1,2] and 6 × 10^18 at
  [1,0,0]..[2,1,1]. The total should be -2 × 10^18. README.md says that defining `multiple_fits` "as
  `Int` does" avoids such a panic.

All three are past the bound, where rule 9 allows a panic. So the documents disagree with each other
as well as with the program.

### For the owner to decide

- **Corrections that overlap are refused, even with equal values.** Blacking out [0,0]..[2,2] and
  [1,1]..[2,3] of a 2 × 3 photo in one batch gives an `OverlapError`. The ticket names blacking out
  parts of a photo, and such parts often overlap. Each further batch sweeps the whole grid. This is
  NOTES.md's open question.
- **A float in a record gives wrong totals with no warning, even if the record has an `amount`.**
  Take `{ n: Int, x: F64 }`, whose `amount` is `n`, and two cells whose `x` are 10^17 and 1. The
  second cell's total has an `x` of 0, and the caller's `stet prove` passes. README.md rules floats
  out, but gave this gap only for types with no `amount`.

A shape that's too large for memory ends the program, as the owner has already settled.

### What I tried

All of it ran through callers in projects of their own.

- About 68,000 random runs of 12 additions, corrections, crops and growths each, checked after every
  step against a plain list of cells. They had 0 to 11 axes, 600,000 cells or so at most, and values
  right up to the bound. The types were `Int`, `i128`, `big.Integer`, a record, a record that owns a
  list, and bytes that wrap. All 30,191 overlaps named the right two entries.
- 4,096 boxes with corners from the least `Int` to the greatest. All five calls refused the same
  ones, in the same words.
- Grids with no cells and axes of 2^63 - 1, one with 400,001 axes, a type whose zero is 1, and a
  table's own shape, cells and total given back to it as arguments.
- Making, correcting, adding to, reading, growing and cropping about 16 million cells, in nine shapes
  of 1 to 24 axes. The slowest was 20,000 additions in 24 axes, at 2.7 s, and no other took 0.7 s.
- A thousand nightly moves at full size, which peaked at 111 MiB, and fewer with a record and along
  the last axis. Five million growths by one row took 0.5 s, and an overlap at the end of two million
  corrections was found in 0.6 s.
