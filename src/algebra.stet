// The laws of arithmetic, for Numbers. Only proofs use this module.
//
// The first few follow from the same law for the numbers' terms, and the rest follow from those.
// Their steps are written out in full, since the prover takes a long search to fill in a missing
// one.
import ./number {
  Number, equal_values, half_of_value, negation_of_value, own_terms, product_of_values,
  sum_of_values,
}
import ./value { Value }

// The same number, written with this square root even if it has none of it.
spec fn terms_in(a: Number, radicand: Int) -> Value { Value { ..a.terms, radicand } }

proof fn has_terms_in(a: Number, radicand: Int) {
  require radicand >= 0, a.is_in(radicand)
  claim terms_in(a, radicand).is_valid() and Number.of_value(terms_in(a, radicand)) == a

  own_terms(a)
  equal_values(a.terms, terms_in(a, radicand))
}

pub spec fn can_combine(a: Number, b: Number, c: Number) -> Bool {
  a.can_combine(b) and b.can_combine(c) and a.can_combine(c)
}

pub proof fn commute(a: Number, b: Number) {
  claim a.plus(b) == b.plus(a) and a.times(b) == b.times(a)

  unfold a.plus(b)
  unfold b.plus(a)
  unfold a.times(b)
  unfold b.times(a)
  prove a.terms.plus(b.terms) == b.terms.plus(a.terms)
  prove a.terms.times(b.terms) == b.terms.times(a.terms)
}

pub proof fn regroup_sum(a: Number, b: Number, c: Number) {
  require can_combine(a, b, c)
  claim a.plus(b).plus(c) == a.plus(b.plus(c))

  own_terms(a)
  own_terms(b)
  own_terms(c)
  spec (x, y, z) = (a.terms, b.terms, c.terms)
  sum_of_values(x, y)
  sum_of_values(y, z)
  sum_of_values(x.plus(y), z)
  sum_of_values(x, y.plus(z))
  prove x.plus(y).plus(z) == x.plus(y.plus(z))
}

pub proof fn regroup_product(a: Number, b: Number, c: Number) {
  require can_combine(a, b, c)
  claim a.times(b).times(c) == a.times(b.times(c))

  k = max(a.radicand(), max(b.radicand(), c.radicand()))
  has_terms_in(a, k)
  has_terms_in(b, k)
  has_terms_in(c, k)
  spec (x, y, z) = (terms_in(a, k), terms_in(b, k), terms_in(c, k))
  product_of_values(x, y)
  product_of_values(y, z)
  product_of_values(x.times(y), z)
  product_of_values(x, y.times(z))
  terms_regroup(x, y, z, k)
}

pub proof fn distribute(a: Number, b: Number, c: Number) {
  require can_combine(a, b, c)
  claim a.times(b.plus(c)) == a.times(b).plus(a.times(c))
  claim b.plus(c).times(a) == b.times(a).plus(c.times(a))

  k = max(a.radicand(), max(b.radicand(), c.radicand()))
  has_terms_in(a, k)
  has_terms_in(b, k)
  has_terms_in(c, k)
  spec (x, y, z) = (terms_in(a, k), terms_in(b, k), terms_in(c, k))
  sum_of_values(y, z)
  product_of_values(x, y)
  product_of_values(x, z)
  product_of_values(x, y.plus(z))
  sum_of_values(x.times(y), x.times(z))
  terms_distribute(x, y, z, k)
  equal_values(x.times(y.plus(z)), x.times(y).plus(x.times(z)))
  commute(a, b)
  commute(a, c)
  commute(a, b.plus(c))
}

// `Value.times` for one known radicand, which leaves the prover a plain polynomial.
spec fn product(x: Value, y: Value, radicand: Int) -> Value {
  Value {
    whole: x.whole * y.whole + x.roots * y.roots * radicand,
    roots: x.whole * y.roots + x.roots * y.whole,
    radicand,
    denominator: x.denominator * y.denominator,
  }
}

proof fn times_is_product(x: Value, y: Value, k: Int) {
  require x.radicand == y.radicand == k
  claim x.times(y) == product(x, y, k)
}

proof fn terms_regroup(x: Value, y: Value, z: Value, k: Int) {
  require x.radicand == y.radicand == z.radicand == k
  claim x.times(y).times(z) == x.times(y.times(z))

  times_is_product(x, y, k)
  times_is_product(y, z, k)
  times_is_product(product(x, y, k), z, k)
  times_is_product(x, product(y, z, k), k)
  prove product(product(x, y, k), z, k) == product(x, product(y, z, k), k)
}

proof fn terms_distribute(x: Value, y: Value, z: Value, k: Int) {
  require x.radicand == y.radicand == z.radicand == k
  claim x.times(y.plus(z)).equals(x.times(y).plus(x.times(z)))

  times_is_product(x, y, k)
  times_is_product(x, z, k)
  times_is_product(x, y.plus(z), k)
  spec (left, right) = (product(x, y.plus(z), k), product(x, y, k).plus(product(x, z, k)))
  prove right.whole == left.whole * x.denominator
  prove right.roots == left.roots * x.denominator
  prove right.denominator == left.denominator * x.denominator
  common_factor(left, right, x.denominator)
}

proof fn common_factor(x: Value, y: Value, factor: Int) {
  require y.whole == x.whole * factor, y.roots == x.roots * factor
  require y.denominator == x.denominator * factor
  claim x.equals(y)
}

pub proof fn zero_and_one(a: Number) {
  claim a.plus(Number.of(0)) == a and Number.of(0).plus(a) == a
  claim a.times(Number.of(1)) == a and Number.of(1).times(a) == a
  claim a.times(Number.of(0)) == Number.of(0) and Number.of(0).times(a) == Number.of(0)
  claim a.minus(a) == Number.of(0)

  own_terms(a)
  x = a.terms
  sum_of_values(x, Value.of(0))
  product_of_values(x, Value.of(1))
  product_of_values(x, Value.of(0))
  equal_values(x.times(Value.of(0)), Value.of(0))
  negation_of_value(x)
  sum_of_values(x, x.negated())
  equal_values(x.minus(x), Value.of(0))
  commute(a, Number.of(0))
  commute(a, Number.of(1))
}

pub proof fn negate(a: Number, b: Number) {
  require a.can_combine(b)
  claim a.negated().negated() == a
  claim a.plus(b).negated() == a.negated().plus(b.negated())
  claim a.negated().times(b) == a.times(b).negated()
  claim a.times(b.negated()) == a.times(b).negated()

  own_terms(a)
  own_terms(b)
  spec (x, y) = (a.terms, b.terms)
  negation_of_value(x)
  negation_of_value(y)
  negation_of_value(x.negated())
  sum_of_values(x, y)
  sum_of_values(x.negated(), y.negated())
  negation_of_value(x.plus(y))
  prove x.plus(y).negated() == x.negated().plus(y.negated())
  product_of_values(x, y)
  product_of_values(x.negated(), y)
  product_of_values(x, y.negated())
  negation_of_value(x.times(y))
  prove x.negated().times(y) == x.times(y).negated() == x.times(y.negated())
}

pub proof fn halves(a: Number) {
  claim a.half().plus(a.half()) == a and a.plus(a).half() == a

  own_terms(a)
  x = a.terms
  half_of_value(x)
  sum_of_values(x.half(), x.half())
  common_factor(x, x.half().plus(x.half()), 4 * x.denominator)
  equal_values(x, x.half().plus(x.half()))
  sum_of_values(x, x)
  half_of_value(x.plus(x))
  common_factor(x, x.plus(x).half(), 2 * x.denominator)
  equal_values(x, x.plus(x).half())
}

pub proof fn half_of_product(a: Number, b: Number) {
  require a.can_combine(b)
  claim a.half().times(b) == a.times(b).half() and a.times(b.half()) == a.times(b).half()

  halves(a)
  halves(b)
  distribute(b, a.half(), a.half())
  distribute(a, b.half(), b.half())
  halves(a.half().times(b))
  halves(a.times(b.half()))
}

// A term can be moved to the other side of an equation.
pub proof fn move_term(a: Number, b: Number) {
  require a.can_combine(b)
  claim a.plus(b).minus(b) == a and a.minus(b).plus(b) == a and a.plus(b).minus(a) == b

  regroup_sum(a, b, b.negated())
  regroup_sum(a, b.negated(), b)
  regroup_sum(b, a, a.negated())
  commute(b, b.negated())
  commute(a, b)
  zero_and_one(a)
  zero_and_one(b)
}

pub proof fn swap_middle_terms(a: Number, b: Number, c: Number, d: Number, k: Int) {
  require a.is_in(k), b.is_in(k), c.is_in(k), d.is_in(k)
  claim a.plus(b).plus(c.plus(d)) == a.plus(c).plus(b.plus(d))

  regroup_sum(a, b, c.plus(d))
  regroup_sum(b, c, d)
  commute(b, c)
  regroup_sum(c, b, d)
  regroup_sum(a, c, b.plus(d))
}

// p of a, and q of b.
pub spec fn mix(p: Number, a: Number, q: Number, b: Number) -> Number {
  p.times(a).plus(q.times(b))
}

pub proof fn mix_of_sums(p: Number, a: Number, c: Number, q: Number, b: Number, d: Number, k: Int) {
  require every n in [p, a, c, q, b, d] { n.is_in(k) }
  claim mix(p, a.plus(c), q, b.plus(d)) == mix(p, a, q, b).plus(mix(p, c, q, d))

  distribute(p, a, c)
  distribute(q, b, d)
  swap_middle_terms(p.times(a), p.times(c), q.times(b), q.times(d), k)
}

pub proof fn mix_of_multiples(p: Number, a: Number, q: Number, b: Number, factor: Number, k: Int) {
  require every n in [p, a, q, b, factor] { n.is_in(k) }
  claim mix(p, a.times(factor), q, b.times(factor)) == mix(p, a, q, b).times(factor)

  distribute(factor, p.times(a), q.times(b))
  regroup_product(p, a, factor)
  regroup_product(q, b, factor)
}

pub proof fn mix_of_negations(p: Number, a: Number, q: Number, b: Number, k: Int) {
  require every n in [p, a, q, b] { n.is_in(k) }
  claim mix(p, a.negated(), q, b.negated()) == mix(p, a, q, b).negated()

  negate(p, a)
  negate(q, b)
  negate(p.times(a), q.times(b))
}

// Dividing by a, which is multiplying by its inverse, undoes multiplying by it, and the reverse.
pub proof fn divide(n: Number, a: Number, inverse: Number) {
  require can_combine(n, a, inverse), inverse.times(a) == Number.of(1)
  claim n.times(a).times(inverse) == n and n.times(inverse).times(a) == n

  regroup_product(n, a, inverse)
  regroup_product(n, inverse, a)
  commute(a, inverse)
  zero_and_one(n)
}

pub proof fn square_of_product(a: Number, b: Number) {
  require a.can_combine(b)
  claim a.times(b).times(a.times(b)) == a.times(a).times(b.times(b))

  regroup_product(a, b, a.times(b))
  commute(b, a.times(b))
  regroup_product(a, b, b)
  regroup_product(a, a, b.times(b))
}

pub proof fn difference_of_squares(a: Number, b: Number) {
  require a.can_combine(b)
  claim a.plus(b).times(a.minus(b)) == a.times(a).minus(b.times(b))

  distribute(a.minus(b), a, b)
  distribute(a, a, b.negated())
  distribute(b, a, b.negated())
  negate(a, b)
  negate(b, b)
  commute(a, b)
  regroup_sum(a.times(a).minus(a.times(b)), a.times(b), b.times(b).negated())
  move_term(a.times(a), a.times(b))
}

// A fraction that isn't zero can be canceled.
pub proof fn cancel(factor: Number, a: Number, b: Number) {
  require factor.is_in(0), factor != Number.of(0), a.can_combine(b)
  claim (factor.times(a) == factor.times(b)) == (a == b)

  own_terms(factor)
  own_terms(a)
  own_terms(b)
  spec (f, x, y) = (factor.terms, a.terms, b.terms)
  equal_values(f, Value.of(0))
  product_of_values(f, x)
  product_of_values(f, y)
  equal_values(f.times(x), f.times(y))
  equal_values(x, y)
  prove f.roots == 0 and f.whole * f.denominator != 0
  prove f.times(x).minus(f.times(y)).whole == x.minus(y).whole * (f.whole * f.denominator)
  prove f.times(x).minus(f.times(y)).roots == x.minus(y).roots * (f.whole * f.denominator)
}

pub proof fn zero_sum(a: Number, b: Number) {
  require a.can_combine(b)
  claim (a.plus(b) == Number.of(0)) == (a == b.negated())
  claim (a.minus(b) == Number.of(0)) == (a == b)

  move_term(a, b)
  commute(b, b.negated())
  zero_and_one(b)
  zero_and_one(b.negated())
}
