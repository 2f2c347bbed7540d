// The terms of an exact number, in the arithmetic of unlimited integers. Only claims use this
// module.

// The number (whole + roots × √radicand) / denominator.
pub spec data Value { whole: Int, roots: Int, radicand: Int, denominator: Int }

pub spec fn Value.of(n: Int) -> Value { Value.fraction(n, 1) }

pub spec fn Value.fraction(numerator: Int, denominator: Int) -> Value {
  Value { whole: numerator, roots: 0, radicand: 0, denominator }
}

pub spec fn Value.is_valid(self) -> Bool {
  @denominator > 0 and @radicand >= 0 and (@radicand > 0 or @roots == 0)
}

// A sum or a product has this form only if there's at most one square root between the two.
pub spec fn Value.can_combine(self, other: Value) -> Bool {
  @radicand == 0 or other.radicand == 0 or @radicand == other.radicand
}

pub spec fn Value.is_in(self, radicand: Int) -> Bool {
  @is_valid() and (@radicand == 0 or @radicand == radicand)
}

pub spec fn Value.radicand_with(self, other: Value) -> Int { max(@radicand, other.radicand) }

pub spec fn Value.negated(self) -> Value { Value { ..self, whole: -@whole, roots: -@roots } }

pub spec fn Value.half(self) -> Value { Value { ..self, denominator: 2 * @denominator } }

pub spec fn Value.plus(self, other: Value) -> Value {
  claim if @is_valid() and other.is_valid() { result.is_valid() }

  Value {
    whole: @whole * other.denominator + other.whole * @denominator,
    roots: @roots * other.denominator + other.roots * @denominator,
    radicand: @radicand_with(other),
    denominator: @denominator * other.denominator,
  }
}

pub spec fn Value.minus(self, other: Value) -> Value { @plus(other.negated()) }

pub spec fn Value.times(self, other: Value) -> Value {
  claim if @is_valid() and other.is_valid() { result.is_valid() }

  Value {
    whole: @whole * other.whole + @roots * other.roots * @radicand_with(other),
    roots: @whole * other.roots + @roots * other.whole,
    radicand: @radicand_with(other),
    denominator: @denominator * other.denominator,
  }
}

pub spec fn Value.norm(self) -> Int { @whole * @whole - @roots * @roots * @radicand }

// Squaring a number and keeping its sign preserves order, so this compares the two terms that way.
pub spec fn Value.sign(self) -> Int { sign_of(@whole, @roots, @radicand) }

pub spec fn sign_of(whole: Int, roots: Int, radicand: Int) -> Int {
  balance = signed_square(whole) + signed_square(roots) * radicand
  if balance > 0 { 1 } else if balance < 0 { -1 } else { 0 }
}

spec fn signed_square(n: Int) -> Int {
  if n < 0 { -(n * n) } else { n * n }
}

pub spec fn Value.is_zero(self) -> Bool { @whole == 0 and @roots == 0 }
pub spec fn Value.equals(self, other: Value) -> Bool { @minus(other).is_zero() }

pub proof fn sign_by_terms(x: Value) {
  require x.is_valid()
  claim if x.whole == 0 and x.roots == 0 { x.sign() == 0 }
  claim if x.whole >= 0 and x.roots >= 0 and not x.is_zero() { x.sign() == 1 }
  claim if x.whole <= 0 and x.roots <= 0 and not x.is_zero() { x.sign() == -1 }
  claim if x.whole > 0 and x.roots < 0 { x.sign() == x.norm().sign() }
  claim if x.whole < 0 and x.roots > 0 { x.sign() == -x.norm().sign() }
}

pub proof fn conjugate_inverts(x: Value, inverse: Value, scale: Int) {
  require inverse.whole == x.whole * scale, inverse.roots == -(x.roots * scale)
  require inverse.radicand == x.radicand
  require inverse.denominator * x.denominator == x.norm() * scale
  claim inverse.times(x).equals(Value.of(1))
}

// This checks `sign` against what a square root is. If a number is above zero with a fraction on
// each side of √radicand in the root's place, then `sign` says so, and likewise for its negation.
pub proof fn sign_agrees_with_estimates(x: Value, low: Int, high: Int, unit: Int) {
  require x.is_valid(), unit > 0, low >= 0, high >= 0
  require low * low <= x.radicand * unit * unit <= high * high
  require x.whole * unit + x.roots * low > 0, x.whole * unit + x.roots * high > 0
  claim x.sign() == 1 and x.negated().sign() == -1

  if x.whole <= 0 {
    squares_keep_order(-x.whole * unit, x.roots * low)
    prove x.norm() * (unit * unit) < 0
  } else if x.roots < 0 {
    squares_keep_order(-x.roots * high, x.whole * unit)
    prove x.norm() * (unit * unit) > 0
  }
}

proof fn squares_keep_order(a: Int, b: Int) {
  require 0 <= a < b
  claim a * a < b * b
}

pub proof fn sign_of_multiple(x: Value, factor: Int, radicand: Int) {
  require x.is_in(radicand), factor > 0
  claim sign_of(x.whole * factor, x.roots * factor, radicand) == x.sign()

  prove signed_square(x.whole * factor) == signed_square(x.whole) * (factor * factor)
  prove signed_square(x.roots * factor) == signed_square(x.roots) * (factor * factor)
  prove signed_square(x.roots) * x.radicand == signed_square(x.roots) * radicand
}
