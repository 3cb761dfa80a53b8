// The values that a table can hold.

part of summedarea

// A value with a zero, a negation and an addition. For all a, b and c:
// - a + 0 is a, and a + (-a) is 0
// - a + b is b + a
// - (a + b) + c is a + (b + c)
//
// Floats break the last law by rounding, so they aren't Summable.
pub trait Summable: Owned + Copy {
  zero() -> Self
    claim result.amount() == 0

  plus(self, other: Self) -> Self
    claim result.amount() == @amount() + other.amount()

  negated(self) -> Self
    claim result.amount() == -@amount()

  // Subtracts. A type may leave it out, unless it has a quicker way than this.
  total_without(total: Self, part: Self) -> Self {
    claim result.amount() == total.amount() - part.amount()

    total.plus(part.negated())
  }

  // Whether `count` copies of a value can be added up without an overflow. A batch that fails this
  // may be added more slowly, in an order that avoids some overflows past README.md's bound on
  // magnitudes, but not all. A type may leave it out.
  multiple_fits(_value: Self, _count: i128) -> Bool { true }

  // The exact number that a value stands for, which is what the package's claims about totals
  // speak of. A type may leave it out, and those claims then say nothing about its tables.
  spec amount(self) -> Int { 0 }
}

// An Int or an i128 panics if a sum overflows, so a total is never silently wrong.
pub Int is Summable {
  fn zero() -> Int { 0 }
  fn plus(self, other: Int) -> Int { self + other }
  fn negated(self) -> Int { -self }
  fn total_without(total: Int, part: Int) -> Int { total - part }

  fn multiple_fits(value: Int, count: i128) -> Bool {
    count <= Int.max_value() and value.checked_mul(Int(count)) is not none
  }

  spec fn amount(self) -> Int { self }
}

pub i128 is Summable {
  fn zero() -> i128 { 0 }
  fn plus(self, other: i128) -> i128 { self + other }
  fn negated(self) -> i128 { -self }
  fn total_without(total: i128, part: i128) -> i128 { total - part }
  fn multiple_fits(value: i128, count: i128) -> Bool { value.checked_mul(count) is not none }
  spec fn amount(self) -> Int { self }
}

pub big.Integer is Summable {
  fn zero() -> big.Integer { big.Integer.from_int(0) }
  fn plus(self, other: big.Integer) -> big.Integer { @add(other) }
  fn negated(self) -> big.Integer { @neg() }
  spec fn amount(self) -> Int { @value() }
}
