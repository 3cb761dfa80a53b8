import big
import summedarea { Summable }

fn obeys_the_laws<T: Summable + Equal>(a: T, b: T, c: T) -> Bool {
  a.plus(T.zero()) == a
    and a.plus(a.negated()) == T.zero()
    and a.plus(b) == b.plus(a)
    and a.plus(b).plus(c) == a.plus(b.plus(c))
}

test "Ints obey the laws of addition while their sums fit" (a: i32, b: i32, c: i32) {
  expect obeys_the_laws(Int(a), Int(b), Int(c))
}

test "i128 and big.Integer obey the laws of addition for any Ints" (a: Int, b: Int, c: Int) {
  expect obeys_the_laws(i128(a), i128(b), i128(c))
  expect obeys_the_laws(big.Integer.from_int(a), big.Integer.from_int(b), big.Integer.from_int(c))
}
