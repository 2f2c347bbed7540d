// Exact numbers of the form (whole + roots × √radicand) / denominator.
//
// The roots of one quadratic share a radicand, and so does everything that's worked out from them.
// Arithmetic doesn't cancel common factors, since its chains are short. So compare numbers with
// `equals`, and not with `==`.
import big { Integer }
import ./algebra
import ./inequalities
import ./number { Number }
import ./value { Value, conjugate_inverts, sign_by_terms }

pub type Surd {
  pub readonly whole: Integer,
  pub readonly roots: Integer,
  pub readonly radicand: Integer,  // This is 0 in a number that was made without a square root.
  pub readonly denominator: Integer,
}
  claim @value().is_valid()

pub type Rational = Surd where it.is_rational()
pub type NonZero = Surd where it.is_rational() and not it.is_zero()
pub type NonNegative = Surd where it.is_rational() and it.sign() >= 0
pub type Positive = Surd where it.is_rational() and it.sign() > 0

pub spec fn Surd.value(self) -> Value {
  Value {
    whole: @whole.value(),
    roots: @roots.value(),
    radicand: @radicand.value(),
    denominator: @denominator.value(),
  }
}

pub spec fn Surd.number(self) -> Number { Number.of_value(@value()) }

pub fn Surd.of(n: Int) -> Surd {
  claim result.value() == Value.of(n)

  Surd.fraction(Integer.from_int(n), Integer.from_int(1))
}

pub fn Surd.fraction(numerator: Integer, denominator: Integer) -> Surd {
  require denominator.sign() > 0
  claim result.value() == Value.fraction(numerator.value(), denominator.value())

  zero = Integer.from_int(0)
  Surd { whole: numerator, roots: zero, radicand: zero, denominator }
}

// A perfect square gives a whole number, so a radicand is never one. `is_zero` and `reciprocal`
// rely on that.
pub fn Surd.square_root(n: Integer) -> Surd {
  require n.sign() >= 0
  claim result.number().times(result.number()) == Number.of(n.value()) by {
    number.product_of_values(result.value(), result.value())
    number.equal_values(result.value().times(result.value()), Value.of(n.value()))
  }

  claim result.number().sign() >= 0 by { number.sign_of_value(result.value()) }

  if n.is_zero() { return Surd.of(0) }

  one = Integer.from_int(1)
  root = n.magnitude.sqrt().to_integer()
  if root.mul(root).compare(n) == 0 { return Surd.fraction(root, one) }

  (outside, inside) = split_square(n)
  Surd { whole: Integer.from_int(0), roots: outside, radicand: inside, denominator: one }
}

// Turns √12 into 2√3. That's only for looks, so it doesn't search for large factors.
fn split_square(n: Integer) -> (Integer, Integer) {
  require n.sign() > 0
  claim result.0.value() > 0 and result.1.value() > 0
  claim result.0.value() * result.0.value() * result.1.value() == n.value()

  var outside = Integer.from_int(1), inside = n, factor = 2
  while factor < 100 {
    // A square leaves `inside` only as its root joins `outside`.
    invariant outside.value() * outside.value() * inside.value() == n.value()

    if exact_quotient(inside, Integer.from_int(factor * factor)) is some(rest) {
      outside = outside.mul_int(factor)
      inside = rest
    } else {
      factor += 1
    }
  }

  (outside, inside)
}

pub fn exact_quotient(n: Integer, divisor: Integer) -> Integer? {
  claim if result is some(quotient) { quotient.value() * divisor.value() == n.value() }

  division = try n.div_rem_floor(divisor)
  if division.remainder.is_zero() { division.quotient } else { none }
}

// The same number in its lowest terms.
pub fn Surd.reduced(self) -> Surd {
  claim result.number() == @number() by { number.equal_values(result.value(), @value()) }

  common = @whole.magnitude.gcd(@roots.magnitude).gcd(@denominator.magnitude).to_integer()
  whole = exact_quotient(@whole, common) else panic("a gcd divides each number")
  roots = exact_quotient(@roots, common) else panic("a gcd divides each number")
  denominator = exact_quotient(@denominator, common) else panic("a gcd divides each number")
  if roots.is_zero() { return Surd.fraction(whole, denominator) }

  Surd { whole, roots, radicand: @radicand, denominator }
}

// A number whose square roots have canceled counts as rational once it's `reduced`.
pub fn Surd.is_rational(self) -> Bool {
  claim result == (@value().radicand == 0)
  claim if result { @number().is_in(0) }

  @radicand.is_zero()
}

pub fn Surd.is_zero(self) -> Bool {
  claim result == (@number() == Number.of(0)) by { number.equal_values(@value(), Value.of(0)) }

  @whole.is_zero() and @roots.is_zero()
}

// Returns -1, 0 or 1.
pub fn Surd.sign(self) -> Int {
  claim result == @number().sign() by { number.sign_of_value(@value()) }

  proof sign_by_terms(@value())
  whole_sign = @whole.sign()
  root_sign = @roots.sign()
  if root_sign == 0 or root_sign == whole_sign { return whole_sign }
  if whole_sign == 0 { return root_sign }

  // The terms pull in opposite directions, and the one with the larger square wins.
  if whole_sign > 0 { @norm().sign() } else { -@norm().sign() }
}

// The numerator times its conjugate, which has no square root.
fn Surd.norm(self) -> Integer {
  claim result.value() == @value().norm()

  @whole.mul(@whole).sub(@roots.mul(@roots).mul(@radicand))
}

fn shared_radicand(a: Surd, b: Surd) -> Integer {
  claim result.value() == a.value().radicand_with(b.value())
  claim a.value().can_combine(b.value())

  if a.radicand.is_zero() { return b.radicand }
  if not b.radicand.is_zero() and a.radicand.compare(b.radicand) != 0 {
    panic("numbers from two different quadratics were combined")
  }

  a.radicand
}

pub fn Surd.negated(self) -> Surd {
  claim result.number() == @number().negated() by { number.negation_of_value(@value()) }

  Surd { ..self, whole: @whole.neg(), roots: @roots.neg() }
}

pub fn Surd.abs(self) -> Surd {
  claim result.number() == @number().abs()

  if @sign() < 0 { @negated() } else { self }
}

pub fn Surd.plus(self, other: Surd) -> Surd {
  claim result.number() == @number().plus(other.number()) by {
    number.sum_of_values(@value(), other.value())
  }

  claim @number().can_combine(other.number())

  Surd {
    whole: @whole.mul(other.denominator).add(other.whole.mul(@denominator)),
    roots: @roots.mul(other.denominator).add(other.roots.mul(@denominator)),
    radicand: shared_radicand(self, other),
    denominator: @denominator.mul(other.denominator),
  }
}

pub fn Surd.minus(self, other: Surd) -> Surd {
  claim result.number() == @number().minus(other.number())
  claim @number().can_combine(other.number())

  @plus(other.negated())
}

pub fn Surd.times(self, other: Surd) -> Surd {
  claim result.number() == @number().times(other.number()) by {
    number.product_of_values(@value(), other.value())
  }

  claim @number().can_combine(other.number())

  radicand = shared_radicand(self, other)
  Surd {
    whole: @whole.mul(other.whole).add(@roots.mul(other.roots).mul(radicand)),
    roots: @whole.mul(other.roots).add(@roots.mul(other.whole)),
    radicand,
    denominator: @denominator.mul(other.denominator),
  }
}

pub fn Surd.half(self) -> Surd {
  claim result.number() == @number().half() by { number.half_of_value(@value()) }

  Surd { ..self, denominator: @denominator.mul_int(2) }
}

pub fn Surd.reciprocal(self) -> Surd {
  require not @is_zero()
  claim result.number().times(@number()) == Number.of(1) by {
    number.product_of_values(result.value(), @value())
    number.equal_values(result.value().times(@value()), Value.of(1))
  }

  claim result.number().radicand() == @number().radicand()

  if @is_rational() {
    return Surd.fraction(@denominator.mul_int(@whole.sign()), @whole.abs())
  }

  norm = @norm()
  if norm.is_zero() { panic("a radicand is a perfect square") }
  scale = if norm.sign() < 0 { @denominator.neg() } else { @denominator }
  inverse = Surd {
    whole: @whole.mul(scale),
    roots: @roots.mul(scale).neg(),
    radicand: @radicand,
    denominator: norm.abs(),
  }

  proof conjugate_inverts(@value(), inverse.value(), scale.value())
  inverse
}

pub fn Surd.over(self, divisor: Surd) -> Surd {
  claim result.number().times(divisor.number()) == @number()
  claim result.number().is_in(@number().radicand())
    or result.number().is_in(divisor.number().radicand())

  inverse = divisor.reciprocal()
  quotient = @times(inverse)
  proof algebra.divide(@number(), divisor.number(), inverse.number())
  quotient
}

pub fn Surd.equals(self, other: Surd) -> Bool {
  claim result == (@number() == other.number()) by {
    algebra.move_term(@number(), other.number())
    algebra.zero_and_one(other.number())
  }

  @minus(other).is_zero()
}

pub fn Surd.at_most(self, other: Surd) -> Bool {
  claim result == @number().at_most(other.number())

  @minus(other).sign() <= 0
}

pub fn floor(number: Surd) -> Integer {
  square = number.roots.mul(number.roots).mul(number.radicand)
  root = square.magnitude.sqrt().to_integer()

  // The root is irrational, so its negation rounds down to the whole number below.
  root_floor = if number.roots.negative { root.neg().sub_int(1) } else { root }
  division = number.whole.add(root_floor).div_rem_floor(number.denominator)
    else panic("a denominator is positive")
  division.quotient
}

// Only numbers that share a square root can be put in order.
pub spec fn can_be_ordered(numbers: [Surd]) -> Bool {
  every a in numbers {
    every b in numbers { a.number().can_combine(b.number()) }
  }
}

pub spec fn is_least(found: Number, numbers: [Surd]) -> Bool {
  every each in numbers { found.at_most(each.number()) }
}

pub fn least(numbers: [Surd]) -> Surd {
  require not numbers.is_empty()
  claim numbers.has(result)
  claim if can_be_ordered(numbers) { is_least(result.number(), numbers) }

  var found = numbers[0]
  for at, other in numbers {
    // The least so far is one of the numbers, so it can be compared with the rest.
    invariant numbers.has(found)
    invariant if can_be_ordered(numbers) { is_least(found.number(), numbers[..at]) }

    proof if can_be_ordered(numbers) { least_of_one_more(found, numbers, at) }
    if other.at_most(found) { found = other }
  }

  found
}

proof fn least_of_one_more(found: Surd, numbers: [Surd], at: Int) {
  require 0 <= at < numbers.size, can_be_ordered(numbers), numbers.has(found)
  require is_least(found.number(), numbers[..at])

  spec (before, next) = (found.number(), numbers[at].number())
  claim is_least(if next.at_most(before) { next } else { before }, numbers[..at + 1])

  inequalities.compare(next, before)
  inequalities.at_most_itself(next)
  if next.at_most(before) {
    prove every each in numbers[..at] { next.at_most(each.number()) } by {
      inequalities.chain(next, before, each.number())
    }
  }
}

pub fn greatest(numbers: [Surd]) -> Surd {
  claim any each in numbers { each.number() == result.number() }
  claim if can_be_ordered(numbers) {
    every each in numbers { each.number().at_most(result.number()) }
  }

  negations = numbers.map(each => each.negated())
  lowest = least(negations)
  prove every at, each in numbers { negations[at].number().negated() == each.number() } by {
    algebra.negate(each.number(), each.number())
  }

  proof if can_be_ordered(numbers) {
    prove can_be_ordered(negations)
    prove every at, each in numbers { each.number().at_most(lowest.number().negated()) } by {
      inequalities.compare(lowest.number(), negations[at].number())
    }
  }

  lowest.negated()
}
