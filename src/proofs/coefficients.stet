// Working on a polynomial's coefficients does the same to its value.
part of polynomial

proof fn horner_step(a: [Rational], x: Number, power: Int) {
  claim horner(a, x, power) == horner(a, x, power + 1).times(x).plus(term_at(a, power))
  claim if power >= a.size { horner(a, x, power) == Number.of(0) }

  zero_and_one(x)
  zero_and_one(Number.of(0))
}

proof fn line_at(a: [Rational], x: Number) {
  require a.size <= 2
  claim horner(a, x, 0) == term_at(a, 1).times(x).plus(term_at(a, 0))
  claim if a.size <= 1 { horner(a, x, 0) == term_at(a, 0) }

  horner_step(a, x, 1)
  zero_and_one(x)
  zero_and_one(term_at(a, 0))
  zero_and_one(term_at(a, 1))
}

proof fn drop_zeros(kept: [Rational], a: [Rational], x: Number, power: Int) {
  require kept.size <= a.size, every i in 0..a.size { term_at(kept, i) == term_at(a, i) }
  decreases a.size - power
  claim horner(kept, x, power) == horner(a, x, power)

  horner_step(kept, x, power)
  if power < a.size { drop_zeros(kept, a, x, power + 1) }
}

// Whether c is a, plus `factor` times b moved up by `shift` powers.
spec fn adds_multiple(
  c: [Rational],
  a: [Rational],
  factor: Number,
  b: [Rational],
  shift: Int,
) -> Bool {
  shift >= 0
    and factor.is_in(0)
    and a.size <= c.size
    and (b.size == 0 or b.size + shift <= c.size)
    and every i in 0..c.size {
      term_at(c, i) == term_at(a, i).plus(factor.times(term_at(b, i - shift)))
    }
}

proof fn add_multiple(
  c: [Rational],
  a: [Rational],
  factor: Number,
  b: [Rational],
  shift: Int,
  x: Number,
  power: Int,
) {
  require adds_multiple(c, a, factor, b, shift), power >= 0
  decreases c.size + shift - power
  claim horner(c, x, power) == horner(a, x, power).plus(factor.times(horner(b, x, power - shift)))

  horner_step(a, x, power)
  horner_step(b, x, power - shift)
  zero_and_one(factor)
  zero_and_one(Number.of(0))
  if power < c.size + shift {
    spec (first, second) = (horner(a, x, power + 1), horner(b, x, power + 1 - shift))
    term = term_at(b, power - shift)
    add_multiple(c, a, factor, b, shift, x, power + 1)
    distribute(x, first, factor.times(second))
    regroup_product(factor, second, x)
    distribute(factor, second.times(x), term)
    swap_middle_terms(
      first.times(x),
      factor.times(second.times(x)),
      term_at(a, power),
      factor.times(term),
      x.radicand(),
    )
  }
}

proof fn sum_of_terms(c: [Rational], a: [Rational], b: [Rational]) {
  require c.size == max(a.size, b.size)
  require every i in 0..c.size {
    term_at(c, i) == if i < b.size { term_at(a, i).plus(term_at(b, i)) } else { term_at(a, i) }
  }

  claim every x: Number { horner(c, x, 0) == horner(a, x, 0).plus(horner(b, x, 0)) } by {
    add_multiple(c, a, Number.of(1), b, 0, x, 0)
    zero_and_one(horner(b, x, 0))
  }

  prove every i in 0..c.size {
    term_at(c, i) == term_at(a, i).plus(Number.of(1).times(term_at(b, i)))
  } by {
    zero_and_one(term_at(a, i))
    zero_and_one(term_at(b, i))
  }
}

proof fn scaled_terms(c: [Rational], b: [Rational], factor: Number) {
  require factor.is_in(0), c.size == b.size
  require every i in 0..c.size { term_at(c, i) == term_at(b, i).times(factor) }
  claim every x: Number { horner(c, x, 0) == horner(b, x, 0).times(factor) } by {
    add_multiple(c, b[..0], factor, b, 0, x, 0)
    commute(factor, horner(b, x, 0))
    zero_and_one(horner(b, x, 0).times(factor))
  }

  prove every i in 0..c.size {
    term_at(c, i) == Number.of(0).plus(factor.times(term_at(b, i)))
  } by {
    zero_and_one(term_at(c, i))
  }
}

proof fn negated_terms(c: [Rational], b: [Rational]) {
  require c.size == b.size, every i in 0..c.size { term_at(c, i) == term_at(b, i).negated() }
  claim every x: Number { horner(c, x, 0) == horner(b, x, 0).negated() } by {
    negate(horner(b, x, 0), Number.of(1))
    zero_and_one(horner(b, x, 0))
  }

  prove every i in 0..c.size { term_at(c, i) == term_at(b, i).times(Number.of(1).negated()) } by {
    negate(term_at(b, i), Number.of(1))
    zero_and_one(term_at(b, i))
  }

  scaled_terms(c, b, Number.of(1).negated())
}

// In a long multiplication of a by b, the rows that are done and those still to come make it up.
spec fn has_rows(product: [Rational], a: [Rational], b: [Rational], done: Int) -> Bool {
  opaque

  every x: Number {
    horner(product, x, 0).plus(horner(a, x, done).times(horner(b, x, -done)))
      == horner(a, x, 0).times(horner(b, x, 0))
  }
}

proof fn no_rows_yet(product: [Rational], a: [Rational], b: [Rational]) {
  require product.is_empty()
  claim has_rows(product, a, b, 0)

  prove every x: Number {
    whole = horner(a, x, 0).times(horner(b, x, 0))
    horner(product, x, 0).plus(whole) == whole
  } by {
    zero_and_one(horner(a, x, 0).times(horner(b, x, 0)))
  }
}

proof fn one_more_row(
  product: [Rational],
  before: [Rational],
  a: [Rational],
  b: [Rational],
  done: Int,
) {
  require done >= 0, has_rows(before, a, b, done)
  require before.size <= product.size, b.size == 0 or b.size + done <= product.size
  require every i in 0..product.size {
    term_at(product, i)
      == if done <= i < done + b.size {
        term_at(before, i).plus(term_at(a, done).times(term_at(b, i - done)))
      } else {
        term_at(before, i)
      }
  }

  claim has_rows(product, a, b, done + 1)

  factor = term_at(a, done)
  zero_and_one(factor)
  prove every i in 0..product.size {
    term_at(product, i) == term_at(before, i).plus(factor.times(term_at(b, i - done)))
  } by {
    zero_and_one(term_at(before, i))
  }

  prove every x: Number {
    horner(product, x, 0).plus(horner(a, x, done + 1).times(horner(b, x, -(done + 1))))
      == horner(before, x, 0).plus(horner(a, x, done).times(horner(b, x, -done)))
  } by {
    spec (rest, row) = (horner(a, x, done + 1), horner(b, x, -done))
    add_multiple(product, before, factor, b, done, x, 0)
    horner_step(a, x, done)
    zero_and_one(row.times(x))
    distribute(row, rest.times(x), factor)
    regroup_product(rest, x, row)
    commute(x, row)
    commute(rest.times(row.times(x)), factor.times(row))
    regroup_sum(horner(before, x, 0), factor.times(row), rest.times(row.times(x)))
  }
}

proof fn all_rows(product: [Rational], a: [Rational], b: [Rational]) {
  require has_rows(product, a, b, a.size)
  claim every x: Number {
    horner(product, x, 0) == horner(a, x, 0).times(horner(b, x, 0))
  } by {
    unfold has_rows(product, a, b, a.size)
    zero_and_one(horner(b, x, -a.size))
    zero_and_one(horner(product, x, 0))
  }
}
