// The laws of signs and inequalities, for Numbers. Only proofs use this module.
part proofs/signs

import ./algebra {
  can_combine, commute, distribute, halves, move_term, negate, regroup_sum, swap_middle_terms,
  zero_and_one,
}
import ./number {
  Number, negation_of_value, own_terms, product_of_values, sign_of_value, sum_of_values,
}
import ./value { Value, sign_of, sign_of_multiple }

pub proof fn sign_of_negation(a: Number) {
  claim a.negated().sign() == -a.sign()

  sign_of_value(a.terms.negated())
}

pub proof fn sign_of_zero() { claim Number.of(0).sign() == 0 }

pub proof fn sign_of_one() { claim Number.of(1).sign() == 1 }

pub proof fn fraction_with_no_sign(a: Number) {
  require a.is_in(0), a.sign() == 0
  claim a == Number.of(0)

  own_terms(a)
  sign_of_value(a.terms)
}

pub proof fn inverse_of_positive(a: Number) {
  require a.is_in(0), a.sign() > 0
  claim a.inverse().times(a) == Number.of(1) and a.inverse().sign() > 0

  inverse = Value.fraction(a.terms.denominator, a.terms.whole)
  own_terms(a)
  sign_of_value(inverse)
  product_of_values(inverse, a.terms)
  number.equal_values(inverse.times(a.terms), Value.of(1))
}

pub proof fn sign_of_sum(a: Number, b: Number) {
  require a.can_combine(b), a.sign() >= 0, b.sign() >= 0
  claim a.plus(b).sign() == max(a.sign(), b.sign())

  move_term(a, b)
  negate(a, b)
  sign_of_negation(a)
  if a.plus(b).sign() == 0 {
    sum_is_not_negative(a.plus(b).negated(), a)
    sum_is_not_negative(a.plus(b).negated(), b)
    negate(a.plus(b), a.negated())
    negate(a.plus(b), b.negated())
    negate(b, a)
  } else if a.sign() == 0 and b.sign() == 0 {
    sum_is_not_negative(a.negated(), b.negated())
  }
}

proof fn sum_is_not_negative(a: Number, b: Number) {
  require a.can_combine(b), a.sign() >= 0, b.sign() >= 0
  claim a.plus(b).sign() >= 0

  sign_of_value(a.terms)
  sum_of_signs(a.terms, b.terms)
}

pub proof fn sign_of_product(a: Number, b: Number) {
  require a.can_combine(b)
  claim a.times(b).sign() == a.sign() * b.sign()

  sign_of_negation(a)
  negate(a, b)
  negate(a.negated(), b)
  product_is_not_negative(a, b.negated())
  product_is_not_negative(a.negated(), b.negated())
}

proof fn product_is_not_negative(a: Number, b: Number) {
  require a.can_combine(b)
  claim if a.sign() >= 0 and b.sign() >= 0 { a.times(b).sign() >= min(a.sign(), b.sign()) }

  if a.sign() < 0 or b.sign() < 0 { return }
  sign_of_value(a.terms)
  product_of_signs(a.terms, b.terms)
  if a.sign() > 0 and b.sign() > 0 { product_of_positives(a.terms, b.terms) }
}

// The other ways to say that a is at most b.
pub proof fn compare(a: Number, b: Number) {
  require a.can_combine(b)
  claim b.minus(a).sign() == -a.minus(b).sign()
  claim a.at_most(b) == b.negated().at_most(a.negated())

  negate(a, b.negated())
  negate(b, a)
  commute(a.negated(), b)
  sign_of_negation(a.minus(b))
}

pub proof fn at_most_itself(a: Number) {
  claim a.at_most(a)
  claim Number.of(0).at_most(a) == (a.sign() >= 0) and a.at_most(Number.of(0)) == (a.sign() <= 0)

  zero_and_one(a)
  compare(a, Number.of(0))
}

pub proof fn chain(a: Number, b: Number, c: Number) {
  require can_combine(a, b, c), a.at_most(b), b.at_most(c)
  claim a.at_most(c)

  compare(a, b)
  compare(b, c)
  compare(a, c)
  sign_of_sum(c.minus(b), b.minus(a))
  regroup_sum(c.minus(b), b, a.negated())
  move_term(c, b)
}

pub proof fn add_sides(a: Number, b: Number, c: Number, d: Number, k: Int) {
  require a.is_in(k), b.is_in(k), c.is_in(k), d.is_in(k), a.at_most(b), c.at_most(d)
  claim a.plus(c).at_most(b.plus(d))

  compare(a, b)
  compare(c, d)
  compare(a.plus(c), b.plus(d))
  sign_of_sum(b.minus(a), d.minus(c))
  swap_middle_terms(b, a.negated(), d, c.negated(), k)
  negate(a, c)
}

pub proof fn scale_sides(factor: Number, a: Number, b: Number) {
  require can_combine(factor, a, b), factor.sign() >= 0, a.at_most(b)
  claim factor.times(a).at_most(factor.times(b))

  compare(a, b)
  compare(factor.times(a), factor.times(b))
  sign_of_product(factor, b.minus(a))
  distribute(factor, b, a.negated())
  negate(factor, a)
}

// A factor that's above zero can be taken from both sides, too.
pub proof fn cancel_sides(factor: Number, a: Number, b: Number) {
  require can_combine(factor, a, b), factor.sign() > 0
  claim a.times(factor).at_most(b.times(factor)) == a.at_most(b)

  sign_of_product(a.minus(b), factor)
  distribute(factor, a, b.negated())
  negate(b, factor)
}

pub proof fn size_of_product(a: Number, b: Number) {
  require a.can_combine(b), a.sign() != 0 or a == Number.of(0), b.sign() != 0 or b == Number.of(0)
  claim a.times(b).abs() == a.abs().times(b.abs())

  sign_of_product(a, b)
  negate(a, b)
  negate(a.negated(), b)
  negate(a.times(b), a.times(b))
  zero_and_one(a.abs())
  zero_and_one(b.abs())
  zero_and_one(a)
  zero_and_one(b)
}

// A number is within a limit just when it and its negation are both under it.
pub proof fn within(a: Number, limit: Number) {
  require a.can_combine(limit)
  claim a.abs().at_most(limit) == (a.at_most(limit) and a.negated().at_most(limit))

  sign_of_negation(a)
  at_most_itself(a)
  at_most_itself(a.negated())
  spec smaller = if a.sign() < 0 { a } else { a.negated() }
  chain(smaller, Number.of(0), a.abs())
  if a.abs().at_most(limit) { chain(smaller, a.abs(), limit) }
}

pub proof fn sign_of_half(a: Number) {
  claim a.half().sign() == a.sign()

  halves(a)
  sign_of_negation(a.half())
  negate(a.half(), a.half())
  spec size = a.half().abs()
  sign_of_sum(size, size)
}

// Whether two numbers are the same point on the real line, though one may be written with √12 and
// the other with √3. They are if they're on the same side of every fraction.
pub spec fn is_same_real(a: Number, b: Number) -> Bool {
  opaque

  every slope: Number {
    every offset: Number {
      if slope.is_in(0) and offset.is_in(0) {
        slope.times(a).plus(offset).sign() == slope.times(b).plus(offset).sign()
      }
    }
  }
}

pub proof fn same_square_root(a: Number, b: Number, middle: Number) {
  require a.times(a) == b.times(b), a.sign() == b.sign(), middle.is_in(0)
  claim is_same_real(a.plus(middle), b.plus(middle))

  prove every slope: Number {
    every offset: Number {
      if slope.is_in(0) and offset.is_in(0) {
        slope.times(a.plus(middle)).plus(offset).sign()
          == slope.times(b.plus(middle)).plus(offset).sign()
      }
    }
  } by {
    sign_on_a_line(a, middle, slope, offset)
    sign_on_a_line(b, middle, slope, offset)
  }
}

// The sign of a sum, given each term's sign and how their squares compare.
spec fn sign_of_terms(first: Int, second: Int, squares: Int) -> Int {
  if first == 0 { second } else if second == 0 or second == first { first } else { first * squares }
}

proof fn sign_on_a_line(a: Number, middle: Number, slope: Number, offset: Number) {
  spec rest = slope.times(middle).plus(offset)
  spec squares = slope.times(slope).times(a.times(a)).minus(rest.times(rest))

  require middle.is_in(0), slope.is_in(0), offset.is_in(0)

  claim slope.times(a.plus(middle)).plus(offset).sign()
    == sign_of_terms(slope.sign() * a.sign(), rest.sign(), squares.sign())

  distribute(slope, a, middle)
  regroup_sum(slope.times(a), slope.times(middle), offset)
  sign_of_product(slope, a)
  algebra.square_of_product(slope, a)
  sign_by_squares(slope.times(a), rest)
}

proof fn sign_by_squares(a: Number, b: Number) {
  require a.can_combine(b)
  claim a.plus(b).sign() == sign_of_terms(a.sign(), b.sign(), a.times(a).minus(b.times(b)).sign())

  sign_of_negation(b)
  terms_agree(a, b)
  terms_agree(a, b.negated())
  algebra.difference_of_squares(a, b)
  sign_of_product(a.plus(b), a.minus(b))
}

pub proof fn terms_agree(a: Number, b: Number) {
  require a.can_combine(b)
  claim if a.sign() >= 0 and b.sign() >= 0 { a.plus(b).sign() == max(a.sign(), b.sign()) }
  claim if a.sign() <= 0 and b.sign() <= 0 { a.plus(b).sign() == min(a.sign(), b.sign()) }

  sign_of_negation(a)
  negate(a, b)
  if a.sign() <= 0 and b.sign() <= 0 { sign_of_sum(a.negated(), b.negated()) }
}
