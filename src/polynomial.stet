// Polynomials in one unknown, with rational coefficients.
import big { Integer }
import ./surd { Rational, Surd }

// The constant term comes first. The last isn't zero, so the polynomial 0 has none.
pub type Polynomial { coefficients: List<Rational> }

fn Polynomial.trimmed(take coefficients: List<Rational>) -> Polynomial {
  last = coefficients.find_last_where(coefficient => not coefficient.is_zero()) else -1
  coefficients.truncate(last + 1)
  Polynomial { coefficients }
}

pub fn Polynomial.constant(number: Rational) -> Polynomial { Polynomial.trimmed([number]) }
pub fn Polynomial.unknown() -> Polynomial { Polynomial.trimmed([Surd.of(0), Surd.of(1)]) }

pub fn Polynomial.coefficient(self, power: Size) -> Rational {
  if power < @coefficients.size { @coefficients[power] } else { Surd.of(0) }
}

pub fn Polynomial.plus(self, other: Polynomial) -> Polynomial {
  var sum = copy @coefficients
  for power, term in other.coefficients {
    if power < sum.size { sum[power] = sum[power].plus(term) } else { sum.push(term) }
  }

  Polynomial.trimmed(sum)
}

pub fn Polynomial.minus(self, other: Polynomial) -> Polynomial {
  @plus(Polynomial { coefficients: other.coefficients.map(term => term.negated()) })
}

pub fn Polynomial.times(self, other: Polynomial) -> Polynomial {
  var product = List<Rational>()
  for i, left in @coefficients {
    for j, right in other.coefficients {
      term = left.times(right)
      if i + j < product.size {
        product[i + j] = product[i + j].plus(term)
      } else {
        product.push(term)
      }
    }
  }

  Polynomial.trimmed(product)
}

pub fn Polynomial.scaled(self, factor: Rational) -> Polynomial {
  Polynomial.trimmed(@coefficients.map(term => term.times(factor)))
}

pub fn Polynomial.at(self, x: Surd) -> Surd {
  var sum = Surd.of(0)
  for term in reverse @coefficients { sum = sum.times(x).plus(term) }
  sum.reduced()
}

// Where a polynomial is zero. Roots are real, distinct and in rising order.
pub type Zeros = everywhere | roots(List<Surd>)

pub fn Polynomial.zeros(self) -> Zeros {
  match @coefficients {
    [] => :everywhere
    [_] => :roots([])
    [constant, linear] => :roots([constant.over(linear).negated().reduced()])
    [constant, linear, square] => :roots(quadratic_roots(constant, linear, square))
    else => panic("no equation here is more than a quadratic")
  }
}

fn quadratic_roots(constant: Rational, linear: Rational, square: Rational) -> List<Surd> {
  middle = linear.over(square).half().negated().reduced()
  spread_squared = middle.times(middle).minus(constant.over(square)).reduced()
  if spread_squared.sign() < 0 { return [] }
  if spread_squared.is_zero() { return [middle] }

  spread = rational_root(spread_squared)
  [middle.minus(spread).reduced(), middle.plus(spread).reduced()]
}

// √(p/q) is √(pq)/q, but if q is a square, √p/√q keeps the radicand small.
fn rational_root(number: Rational) -> Surd {
  bottom = Surd.square_root(number.denominator)
  if bottom.is_rational() { return Surd.square_root(number.whole).over(bottom) }

  Surd.square_root(number.whole.mul(number.denominator))
    .times(Surd.fraction(Integer.from_int(1), number.denominator))
}
