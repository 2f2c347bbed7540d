// What an exact number means. A Value has many forms, such as 1/2 and 2/4, but a Number has one, so
// a claim can compare Numbers with `==` and put one in another's place. Only claims use this
// module.
part proofs/lowest_terms

import ./value { Value }

pub spec type Number { pub readonly terms: Value }
  claim is_lowest(@terms)

pub spec fn Number.of_value(value: Value) -> Number {
  opaque

  claim result.radicand() == if value.is_valid() and value.roots != 0 { value.radicand } else { 0 }

  proof lowest_is_lowest(value)

  Number { terms: lowest(value) }
}

pub spec fn Number.of(n: Int) -> Number {
  claim result.radicand() == 0

  Number.of_value(Value.of(n))
}

// What's under the square root, or 0 in a fraction.
pub spec fn Number.radicand(self) -> Int { @terms.radicand }

// Arithmetic only has its usual meaning among numbers that need no more than one square root.
pub spec fn Number.is_in(self, radicand: Int) -> Bool {
  @radicand() == 0 or @radicand() == radicand
}

pub spec fn Number.can_combine(self, other: Number) -> Bool {
  @radicand() == 0 or other.is_in(@radicand())
}

pub spec fn Number.plus(self, other: Number) -> Number {
  opaque

  claim result.is_in(@radicand()) or result.is_in(other.radicand())

  Number.of_value(@terms.plus(other.terms))
}

pub spec fn Number.times(self, other: Number) -> Number {
  opaque

  claim result.is_in(@radicand()) or result.is_in(other.radicand())

  Number.of_value(@terms.times(other.terms))
}

pub spec fn Number.negated(self) -> Number {
  opaque

  claim result.radicand() == @radicand()

  proof own_terms(self)

  Number.of_value(@terms.negated())
}

pub spec fn Number.half(self) -> Number {
  opaque

  claim result.is_in(@radicand())

  Number.of_value(@terms.half())
}

// One over a fraction that's above zero.
pub spec fn Number.inverse(self) -> Number {
  opaque

  claim result.is_in(0)

  Number.of_value(Value.fraction(@terms.denominator, @terms.whole))
}

pub spec fn Number.sign(self) -> Int {
  opaque

  claim -1 <= result <= 1

  @terms.sign()
}

pub spec fn Number.minus(self, other: Number) -> Number { @plus(other.negated()) }
pub spec fn Number.at_most(self, other: Number) -> Bool { @minus(other).sign() <= 0 }

pub spec fn Number.abs(self) -> Number {
  if @sign() < 0 { @negated() } else { self }
}

// The lemmas from here on say that it doesn't matter which form of a number is worked on.

pub proof fn own_terms(a: Number) { claim Number.of_value(a.terms) == a }

pub proof fn equal_values(x: Value, y: Value) {
  require x.is_valid(), y.is_valid(), x.can_combine(y)
  claim x.equals(y) == (Number.of_value(x) == Number.of_value(y))

  if x.equals(y) { lowest_is_unique(x, y) }
  if lowest(x) == lowest(y) { equals_is_transitive(x, lowest(x), y) }
}

pub proof fn sum_of_values(x: Value, y: Value) {
  require x.is_valid(), y.is_valid(), x.can_combine(y)
  claim Number.of_value(x.plus(y)) == Number.of_value(x).plus(Number.of_value(y))

  sums_of_equals(lowest(x), x, lowest(y), y)
  equal_values(lowest(x).plus(lowest(y)), x.plus(y))
}

pub proof fn product_of_values(x: Value, y: Value) {
  require x.is_valid(), y.is_valid(), x.can_combine(y)
  claim Number.of_value(x.times(y)) == Number.of_value(x).times(Number.of_value(y))

  products_of_equals(lowest(x), x, lowest(y), y, x.radicand_with(y))
  equal_values(lowest(x).times(lowest(y)), x.times(y))
}

pub proof fn negation_of_value(x: Value) {
  require x.is_valid()
  claim Number.of_value(x.negated()) == Number.of_value(x).negated()

  unfold Number.of_value(x)
  equal_values(lowest(x).negated(), x.negated())
}

pub proof fn half_of_value(x: Value) {
  require x.is_valid()
  claim Number.of_value(x.half()) == Number.of_value(x).half()

  unfold Number.of_value(x)
  equal_values(lowest(x).half(), x.half())
}

pub proof fn sign_of_value(x: Value) {
  require x.is_valid()
  claim Number.of_value(x).sign() == x.sign()

  signs_of_equals(lowest(x), x)
}
