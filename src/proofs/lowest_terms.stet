// Equal values have the same lowest terms, and give equal sums, products and signs.
part of number

// Whether x can be written over this denominator.
spec fn is_denominator(x: Value, denominator: Int) -> Bool {
  opaque

  x.denominator > 0
    and x.whole * denominator % x.denominator == 0
    and x.roots * denominator % x.denominator == 0
}

spec fn least_denominator(x: Value, from: Int) -> Int {
  decreases x.denominator - from
  claim result >= from
  claim if 0 < from <= x.denominator { is_denominator(x, result) }
  claim every smaller in from..result { not is_denominator(x, smaller) }

  if from >= x.denominator or is_denominator(x, from) { return from }
  least_denominator(x, from + 1)
}

spec fn lowest(x: Value) -> Value {
  opaque

  claim result.is_valid()
  claim result.radicand == if x.is_valid() and x.roots != 0 { x.radicand } else { 0 }
  claim if x.is_valid() { result.equals(x) }

  if not x.is_valid() { return Value.of(0) }
  denominator = least_denominator(x, 1)
  Value {
    whole: x.whole * denominator / x.denominator,
    roots: x.roots * denominator / x.denominator,
    radicand: if x.roots == 0 { 0 } else { x.radicand },
    denominator,
  }
}

spec fn is_lowest(x: Value) -> Bool {
  opaque

  claim if result { x.is_valid() }

  lowest(x) == x
}

proof fn lowest_is_lowest(x: Value) {
  claim is_lowest(lowest(x))

  if x.is_valid() { lowest_is_unique(lowest(x), x) } else { unfold lowest(Value.of(0)) }
}

proof fn lowest_is_unique(x: Value, y: Value) {
  require x.is_valid(), y.is_valid(), x.can_combine(y), x.equals(y)
  claim lowest(x) == lowest(y)

  shares_denominators(y, x, least_denominator(y, 1))
  prove lowest(x).denominator == lowest(y).denominator

  equals_is_transitive(lowest(x), x, y)
  equals_is_transitive(lowest(x), y, lowest(y))
  cancel(lowest(x).whole, lowest(y).whole, lowest(x).denominator)
  cancel(lowest(x).roots, lowest(y).roots, lowest(x).denominator)
  prove (x.roots == 0) == (y.roots == 0)
}

proof fn shares_denominators(x: Value, y: Value, d: Int) {
  require x.is_valid(), y.is_valid(), x.equals(y), is_denominator(x, d)
  claim is_denominator(y, d)

  cross_multiply(y.whole, y.denominator, x.whole, x.denominator, x.whole * d / x.denominator, d)
  cross_multiply(y.roots, y.denominator, x.roots, x.denominator, x.roots * d / x.denominator, d)
}

proof fn equals_is_transitive(a: Value, b: Value, c: Value) {
  require b.is_valid(), a.equals(b), b.equals(c)
  claim a.equals(c)

  cross_multiply(a.whole, a.denominator, b.whole, b.denominator, c.whole, c.denominator)
  cross_multiply(a.roots, a.denominator, b.roots, b.denominator, c.roots, c.denominator)
}

// If a/p = b/q and b/q = c/r, then a/p = c/r.
proof fn cross_multiply(a: Int, p: Int, b: Int, q: Int, c: Int, r: Int) {
  require q > 0, a * q == b * p, b * r == c * q
  claim a * r == c * p
}

proof fn cancel(a: Int, b: Int, factor: Int) {
  require factor > 0, a * factor == b * factor
  claim a == b
}

proof fn sums_of_equals(a: Value, b: Value, c: Value, d: Value) {
  require a.equals(b), c.equals(d)
  claim a.plus(c).equals(b.plus(d))
}

proof fn products_of_equals(a: Value, b: Value, c: Value, d: Value, radicand: Int) {
  require a.is_in(radicand), b.is_in(radicand), c.is_in(radicand), d.is_in(radicand)
  require a.equals(b), c.equals(d)
  claim a.times(c).equals(b.times(d))

  whole_of_product(a, c, radicand)
  whole_of_product(b, d, radicand)
  spec (p, q, r, s) = (a.denominator, b.denominator, c.denominator, d.denominator)
  multiply_fractions(a.whole, p, b.whole, q, c.whole, r, d.whole, s)
  multiply_fractions(a.whole, p, b.whole, q, c.roots, r, d.roots, s)
  multiply_fractions(a.roots, p, b.roots, q, c.whole, r, d.whole, s)
}

// If a/p = b/q and c/r = d/s, then their products are equal.
proof fn multiply_fractions(a: Int, p: Int, b: Int, q: Int, c: Int, r: Int, d: Int, s: Int) {
  require a * q == b * p, c * s == d * r
  claim a * c * q * s == b * d * p * r
}

proof fn whole_of_product(a: Value, b: Value, radicand: Int) {
  require a.is_in(radicand), b.is_in(radicand)
  claim a.times(b).whole == a.whole * b.whole + a.roots * b.roots * radicand
}

proof fn signs_of_equals(x: Value, y: Value) {
  require x.is_valid(), y.is_valid(), x.can_combine(y), x.equals(y)
  claim x.sign() == y.sign()

  k = x.radicand_with(y)
  value.sign_of_multiple(x, y.denominator, k)
  value.sign_of_multiple(y, x.denominator, k)
}
