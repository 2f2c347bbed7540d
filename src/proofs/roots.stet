// The roots that are found are roots, and there are no others.
part of polynomial

proof fn few_terms(p: Polynomial) {
  claim if p.size() <= 1 {
    every x: Number { p.value_at(x) == term_at(p.coefficients, 0) }
  } by {
    prove every x: Number { p.value_at(x) == term_at(p.coefficients, 0) } by {
      line_at(p.coefficients, x)
    }
  }
}

proof fn linear_root(p: Polynomial, quotient: Number, roots: [Surd]) {
  spec (constant, linear) = (term_at(p.coefficients, 0), term_at(p.coefficients, 1))

  require p.size() == 2, quotient.is_in(0), quotient.times(linear) == constant
  require roots.size == 1, roots[0].number() == quotient.negated()

  claim p.has_roots(roots)

  prove every x: Number { (p.value_at(x) == Number.of(0)) == (x == quotient.negated()) } by {
    line_at(p.coefficients, x)
    commute(linear, quotient)
    distribute(linear, x, quotient)
    zero_and_one(linear)
    algebra.cancel(linear, x.plus(quotient), Number.of(0))
    algebra.zero_sum(x, quotient)
  }
}

// Whether the polynomial is zero just where (x - middle)² is `square`.
spec fn is_square_about(p: Polynomial, middle: Number, square: Number) -> Bool {
  opaque

  every x: Number {
    (p.value_at(x) == Number.of(0)) == (x.minus(middle).times(x.minus(middle)) == square)
  }
}

proof fn complete_the_square(p: Polynomial, sum: Number, product: Number) {
  spec (lead, middle) = (term_at(p.coefficients, 2), sum.half().negated())
  spec square = middle.times(middle).minus(product)

  require p.size() == 3, sum.is_in(0), product.is_in(0)
  require sum.times(lead) == term_at(p.coefficients, 1)
  require product.times(lead) == term_at(p.coefficients, 0)

  claim is_square_about(p, middle, square)

  prove every x: Number {
    (p.value_at(x) == Number.of(0)) == (x.minus(middle).times(x.minus(middle)) == square)
  } by {
    rest = x.plus(sum).times(x)
    divide_by_lead(p, sum, product, x)
    square_of_shift(x, sum)
    zero_and_one(lead)
    algebra.cancel(lead, rest.plus(product), Number.of(0))
    algebra.zero_sum(rest, product)
    algebra.move_term(middle.times(middle), rest)
    algebra.move_term(middle.times(middle), product.negated())
  }
}

proof fn divide_by_lead(p: Polynomial, sum: Number, product: Number, x: Number) {
  spec lead = term_at(p.coefficients, 2)

  require p.size() == 3, sum.is_in(0), product.is_in(0)
  require sum.times(lead) == term_at(p.coefficients, 1)
  require product.times(lead) == term_at(p.coefficients, 0)

  claim p.value_at(x) == lead.times(x.plus(sum).times(x).plus(product))

  horner_step(p.coefficients, x, 0)
  horner_step(p.coefficients, x, 2)
  zero_and_one(x)
  zero_and_one(lead)
  commute(sum, lead)
  commute(product, lead)
  distribute(lead, x, sum)
  regroup_product(lead, x.plus(sum), x)
  distribute(lead, x.plus(sum).times(x), product)
}

proof fn square_of_shift(x: Number, sum: Number) {
  spec middle = sum.half().negated()

  require sum.is_in(0)

  claim x.minus(middle).times(x.minus(middle)) == middle.times(middle).plus(x.plus(sum).times(x))

  spec (half, shifted) = (sum.half(), x.plus(sum.half()))
  negate(half, middle)
  algebra.halves(sum)
  regroup_sum(x, half, half)
  algebra.move_term(x, half)
  algebra.difference_of_squares(shifted, half)
  algebra.move_term(shifted.times(shifted), half.times(half))
  commute(half.times(half), x.plus(sum).times(x))
}

proof fn no_roots(p: Polynomial, middle: Number, square: Number) {
  require is_square_about(p, middle, square), square.sign() < 0
  claim every x: Number { p.value_at(x) != Number.of(0) } by {
    inequalities.sign_of_product(x.minus(middle), x.minus(middle))
  }
}

proof fn either_side(p: Polynomial, middle: Number, spread: Number, roots: [Surd]) {
  require p.size() == 3, middle.is_in(0), spread.sign() >= 0
  require is_square_about(p, middle, spread.times(spread))
  require 1 <= roots.size <= 2, roots[0].number() == middle.minus(spread)
  require if roots.size == 2 {
    roots[1].number() == middle.plus(spread)
  } else {
    spread.sign() == 0
  }

  claim p.has_roots(roots)

  inequalities.sign_of_negation(spread)
  inequalities.sign_of_product(spread, spread)
  negate(spread, spread.negated())
  algebra.move_term(middle, spread)
  algebra.move_term(middle, spread.negated())
  prove every x: Number {
    if p.value_at(x) == Number.of(0) {
      any root in roots { is_same_real(x, root.number()) }
    }
  } by {
    offset = x.minus(middle)
    side = if offset.sign() > 0 { 1 } else { 0 }
    inequalities.sign_of_product(offset, offset)
    algebra.move_term(x, middle)
    inequalities.same_square_root(offset, if side == 1 { spread } else { spread.negated() }, middle)
  }
}

// If root × bottom is √(p × scale), and bottom is √(q × scale), then root is √(p/q).
proof fn root_of_quotient(root: Number, bottom: Number, x: Value, scale: Int) {
  spec below = Value.of(x.denominator * scale)

  require x.is_in(0), scale > 0, bottom.is_in(0), is_square_root(bottom, Number.of_value(below))
  require is_square_root(root.times(bottom), Number.of(x.whole * scale))

  claim is_square_root(root, Number.of_value(x))

  numbers.sign_of_value(below)
  inequalities.sign_of_zero()
  inequalities.sign_of_product(bottom, bottom)
  inequalities.sign_of_product(root, bottom)
  algebra.square_of_product(root, bottom)
  commute(root.times(root), Number.of_value(below))
  numbers.product_of_values(below, x)
  numbers.equal_values(below.times(x), Value.of(x.whole * scale))
  algebra.cancel(Number.of_value(below), root.times(root), Number.of_value(x))
}

// A straight line is on the same side of a limit, however its argument is written.
pub proof fn same_side(line: Polynomial, x: Number, y: Number, limit: Number) {
  require line.size() <= 2, is_same_real(x, y), limit.is_in(0)
  claim limit.at_most(line.value_at(x)) == limit.at_most(line.value_at(y))

  spec (constant, slope) = (term_at(line.coefficients, 0), term_at(line.coefficients, 1))
  line_at(line.coefficients, x)
  line_at(line.coefficients, y)
  inequalities.compare(limit, line.value_at(x))
  inequalities.compare(limit, line.value_at(y))
  regroup_sum(slope.times(x), constant, limit.negated())
  regroup_sum(slope.times(y), constant, limit.negated())
}

proof fn slope_of_line(line: Polynomial) {
  spec (constant, slope) = (term_at(line.coefficients, 0), term_at(line.coefficients, 1))

  require line.size() <= 2

  claim line.has_slope(slope)

  prove every x: Number {
    every from: Number {
      if x.can_combine(from) {
        line.value_at(x) == line.value_at(from).plus(slope.times(x.minus(from)))
      }
    }
  } by {
    line_at(line.coefficients, x)
    line_at(line.coefficients, from)
    algebra.move_term(x, from)
    distribute(slope, x.minus(from), from)
    regroup_sum(slope.times(x.minus(from)), slope.times(from), constant)
    commute(slope.times(x.minus(from)), line.value_at(from))
  }
}
