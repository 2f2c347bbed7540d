fn root(n: Int) -> Surd { Surd.square_root(Integer.from_int(n)) }

data Parts { whole: i8, roots: i8, denominator: u8 }

fn Parts.exact(self, radicand: u8) -> Surd {
  numerator = Surd.of(@whole).plus(Surd.of(@roots).times(root(radicand)))
  numerator.over(Surd.of(Int(@denominator) + 1))
}

fn Parts.float(self, radicand: u8) -> F64 {
  (F64(@whole) + F64(@roots) * F64(radicand).sqrt()) / (F64(@denominator) + 1)
}

test "a square root is exact" {
  expect root(2).times(root(2)).equals(Surd.of(2))
  expect not root(2).is_rational()
  expect root(49).equals(Surd.of(7))
  expect root(0).is_zero()
  expect root(72) == Surd.of(6).times(root(2))
}

test "numbers are ordered where floats see a tie" {
  // These are successive convergents of √2, each within 1e-18 of it.
  below = Surd.of(1_855_077_841).over(Surd.of(1_311_738_121))
  above = Surd.of(4_478_554_083).over(Surd.of(3_166_815_962))
  expect below.minus(root(2)).sign() == -1
  expect above.minus(root(2)).sign() == 1
}

test "order agrees with floats" (a: Parts, b: Parts, radicand: u8) {
  difference = a.float(radicand) - b.float(radicand)
  if difference.abs() > 1e-9 {
    expect a.exact(radicand).at_most(b.exact(radicand)) == (difference < 0)
  }
}

test "arithmetic follows the usual laws" (p: Parts, q: Parts, r: Parts, radicand: u8) {
  (a, b, c) = (p.exact(radicand), q.exact(radicand), r.exact(radicand))
  expect a.plus(b).minus(b).equals(a)
  expect a.times(b.plus(c)).equals(a.times(b).plus(a.times(c)))
  expect a.times(b).sign() == a.sign() * b.sign()
  expect a.plus(b).minus(b).reduced() == a.reduced()
  expect a.half().plus(a.half()).equals(a)
  expect a.abs().sign() == a.sign().abs()
  if not b.is_zero() { expect a.over(b).times(b).equals(a) }
}
