// Polynomials in one unknown, with rational coefficients.
part proofs/coefficients, proofs/roots

import big { Integer }
import ./algebra {
  commute, distribute, negate, regroup_product, regroup_sum, swap_middle_terms, zero_and_one,
}
import ./inequalities { is_same_real }
import ./number as numbers { Number }
import ./surd { Rational, Surd }
import ./value { Value }

// The constant term comes first. The last isn't zero, so the polynomial 0 has none.
pub type Polynomial { coefficients: List<Rational> }
  claim @coefficients.is_empty() or @coefficients[@coefficients.size - 1].number() != Number.of(0)

pub spec fn Polynomial.size(self) -> Int { @coefficients.size }

pub spec fn Polynomial.value_at(self, x: Number) -> Number { horner(@coefficients, x, 0) }

// Horner's rule, for the terms from one power up. Each step below 0 multiplies by x once more.
spec fn horner(coefficients: [Rational], x: Number, power: Int) -> Number {
  opaque

  decreases coefficients.size - power
  claim result.is_in(x.radicand())

  if power >= coefficients.size { return Number.of(0) }
  horner(coefficients, x, power + 1).times(x).plus(term_at(coefficients, power))
}

spec fn term_at(coefficients: [Rational], power: Int) -> Number {
  claim result.is_in(0)

  if 0 <= power < coefficients.size { coefficients[power].number() } else { Number.of(0) }
}

fn Polynomial.trimmed(take coefficients: List<Rational>) -> Polynomial {
  claim result.size() <= (old coefficients).size
  claim every x: Number { result.value_at(x) == horner(old coefficients, x, 0) } by {
    drop_zeros(result.coefficients, old coefficients, x, 0)
  }

  last = coefficients.find_last_where(coefficient => not coefficient.is_zero()) else -1
  coefficients.truncate(last + 1)
  Polynomial { coefficients }
}

pub fn Polynomial.constant(number: Rational) -> Polynomial {
  claim result.size() <= 1
  claim every x: Number { result.value_at(x) == number.number() } by { line_at([number], x) }

  Polynomial.trimmed([number])
}

pub fn Polynomial.unknown() -> Polynomial {
  claim result.size() <= 2
  claim every x: Number { result.value_at(x) == x }

  coefficients: List<Rational> = [Surd.of(0), Surd.of(1)]
  prove every x: Number { horner(coefficients, x, 0) == x } by {
    line_at(coefficients, x)
    zero_and_one(x)
  }

  Polynomial.trimmed(coefficients)
}

pub fn Polynomial.plus(self, other: Polynomial) -> Polynomial {
  claim result.size() <= max(@size(), other.size())
  claim every x: Number { result.value_at(x) == @value_at(x).plus(other.value_at(x)) }

  var sum = copy @coefficients
  for power, term in other.coefficients { add_term(edit sum, power, term) }

  proof sum_of_terms(sum, @coefficients, other.coefficients)
  Polynomial.trimmed(sum)
}

fn add_term(edit coefficients: List<Rational>, power: Size, term: Rational) {
  require power <= coefficients.size
  claim coefficients.size == max((old coefficients).size, power + 1)
  claim every i in 0..coefficients.size {
    before = term_at(old coefficients, i)
    term_at(coefficients, i) == if i == power { before.plus(term.number()) } else { before }
  }

  proof zero_and_one(term.number())
  if power < coefficients.size {
    coefficients[power] = coefficients[power].plus(term)
  } else {
    coefficients.push(term)
  }
}

pub fn Polynomial.minus(self, other: Polynomial) -> Polynomial {
  claim result.size() <= max(@size(), other.size())
  claim every x: Number { result.value_at(x) == @value_at(x).minus(other.value_at(x)) }

  negations: List<Rational> = other.coefficients.map(term => term.negated())
  proof negated_terms(negations, other.coefficients)
  @plus(Polynomial.trimmed(negations))
}

pub fn Polynomial.times(self, other: Polynomial) -> Polynomial {
  claim result.size() <= max(@size() + other.size() - 1, 0)
  claim every x: Number { result.value_at(x) == @value_at(x).times(other.value_at(x)) }

  var product = List<Rational>()
  proof no_rows_yet(product, @coefficients, other.coefficients)
  for i, left in @coefficients {
    invariant product.size == if i == 0 or other.size() == 0 { 0 } else { i + other.size() - 1 }

    // This is a long multiplication, with a row for each term on the left.
    invariant has_rows(product, @coefficients, other.coefficients, i)

    spec before = product
    for j, right in other.coefficients {
      invariant product.size == if j == 0 { before.size } else { max(before.size, i + j) }
      invariant every power in 0..product.size {
        earlier = term_at(before, power)
        term_at(product, power)
          == if i <= power < i + j {
            earlier.plus(left.number().times(term_at(other.coefficients, power - i)))
          } else {
            earlier
          }
      }

      add_term(edit product, i + j, left.times(right))
    }

    proof one_more_row(product, before, @coefficients, other.coefficients, i)
  }

  proof all_rows(product, @coefficients, other.coefficients)
  Polynomial.trimmed(product)
}

pub fn Polynomial.scaled(self, factor: Rational) -> Polynomial {
  claim result.size() <= @size()
  claim every x: Number { result.value_at(x) == @value_at(x).times(factor.number()) }

  multiples: List<Rational> = @coefficients.map(term => term.times(factor))
  proof scaled_terms(multiples, @coefficients, factor.number())
  Polynomial.trimmed(multiples)
}

pub fn Polynomial.at(self, x: Surd) -> Surd {
  claim result.number() == @value_at(x.number())

  var sum = Surd.of(0)
  for term in reverse @coefficients { sum = sum.times(x).plus(term) }

  sum.reduced()
}

pub spec fn Polynomial.has_slope(self, slope: Number) -> Bool {
  opaque

  every x: Number {
    every from: Number {
      if x.can_combine(from) {
        @value_at(x) == @value_at(from).plus(slope.times(x.minus(from)))
      }
    }
  }
}

// The value at 0, with no arithmetic.
pub fn Polynomial.constant_term(self) -> Rational {
  claim result.number() == @value_at(Number.of(0)) by {
    zero_and_one(horner(@coefficients, Number.of(0), 1))
    zero_and_one(result.number())
  }

  if @coefficients.is_empty() { Surd.of(0) } else { @coefficients[0] }
}

// The coefficient of x, which is a straight line's slope.
pub fn Polynomial.slope(self) -> Rational {
  claim if @size() <= 2 { @has_slope(result.number()) } by { slope_of_line(self) }

  if @coefficients.size < 2 { Surd.of(0) } else { @coefficients[1] }
}

// Where a polynomial is zero. Roots are real, distinct and in rising order.
pub type Zeros = everywhere | roots(List<Surd>)

pub fn Polynomial.zeros(self) -> Zeros {
  claim match result {
    :everywhere => every x: Number { @value_at(x) == Number.of(0) }
    :roots(roots) => @has_roots(roots)
  }

  proof few_terms(self)
  match @coefficients {
    [] => :everywhere
    [_] => :roots([])
    [constant, linear] => {
      quotient = constant.over(linear)
      roots: List<Surd> = [quotient.negated().reduced()]
      proof linear_root(self, quotient.number(), roots)
      :roots(roots)
    }
    [_, _, _] => :roots(@quadratic_roots())
    else => panic("no equation here is more than a quadratic")
  }
}

// Whether the polynomial is zero at each of these, and nowhere else.
pub spec fn Polynomial.has_roots(self, roots: [Surd]) -> Bool {
  (every root in roots { @value_at(root.number()) == Number.of(0) }) and every x: Number {
    if @value_at(x) == Number.of(0) {
      any root in roots {
        if @size() <= 2 { x == root.number() } else { is_same_real(x, root.number()) }
      }
    }
  }
}

fn Polynomial.quadratic_roots(self) -> List<Surd> {
  require @coefficients.size == 3
  claim @has_roots(result)

  (constant, linear, square) = (@coefficients[0], @coefficients[1], @coefficients[2])
  (sum, product) = (linear.over(square), constant.over(square))
  middle = sum.half().negated().reduced()
  spread_squared = middle.times(middle).minus(product).reduced()
  proof complete_the_square(self, sum.number(), product.number())
  if spread_squared.sign() < 0 {
    proof no_roots(self, middle.number(), spread_squared.number())
    return []
  }

  spread = if spread_squared.is_zero() { Surd.of(0) } else { rational_root(spread_squared) }
  var roots: List<Surd> = [middle.minus(spread).reduced()]
  if not spread_squared.is_zero() { roots.push(middle.plus(spread).reduced()) }
  proof {
    inequalities.sign_of_zero()
    zero_and_one(Number.of(0))
    either_side(self, middle.number(), spread.number(), roots)
  }

  roots
}

// √(p/q) is √(pq)/q, but if q is a square, √p/√q keeps the radicand small.
fn rational_root(number: Rational) -> Surd {
  require number.sign() > 0
  claim is_square_root(result.number(), number.number())

  bottom = Surd.square_root(number.denominator)
  if bottom.is_rational() {
    root = Surd.square_root(number.whole).over(bottom)
    proof root_of_quotient(root.number(), bottom.number(), number.value(), 1)
    return root
  }

  divisor = Surd.fraction(number.denominator, Integer.from_int(1))
  root = Surd.square_root(number.whole.mul(number.denominator)).over(divisor)
  proof {
    numbers.product_of_values(divisor.value(), divisor.value())
    numbers.sign_of_value(divisor.value())
    root_of_quotient(root.number(), divisor.number(), number.value(), number.denominator.value())
  }

  root
}

spec fn is_square_root(root: Number, square: Number) -> Bool {
  root.times(root) == square and root.sign() >= 0
}
