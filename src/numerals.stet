// Reads and writes exact numbers.
part proofs/reading_back

import big { Integer, Nat }
import system
import ./algebra
import ./inequalities
import ./notation {
  decimal_meaning, decimal_terms, meaning, printed_meaning, root_byte, root_terms, sum_terms,
  unsigned_meaning,
}
import ./number { Number }
import ./surd { Rational, Surd, exact_quotient, floor }
import ./value { Value }

// Reads a decimal such as -12.5, or a fraction such as 1/3.
pub fn parse(text: Str) -> Rational? {
  claim if result is some(found) { found.number() == meaning(text) }

  // A minus sign is never lost, and never made up.
  claim if result is some(found) {
    if text.starts_with("-") { found.number().sign() <= 0 } else { found.number().sign() >= 0 }
  }

  if text.strip_prefix("-") is some(rest) {
    size = try parse_unsigned(rest)
    proof inequalities.sign_of_negation(size.number())
    return size.negated()
  }

  parse_unsigned(text.trim_prefix("+"))
}

fn parse_unsigned(text: Str) -> Rational? {
  claim if result is some(found) {
    found.number() == unsigned_meaning(text) and found.number().sign() >= 0
  }

  (top, under_bar) = text.cut('/')
  numerator = try parse_decimal(top)
  bottom = under_bar else return numerator.reduced()
  denominator = try parse_decimal(bottom)
  if denominator.is_zero() { return none }

  quotient = numerator.over(denominator)
  proof {
    divisor = denominator.number()
    if divisor.sign() == 0 { inequalities.fraction_with_no_sign(divisor) }
    inequalities.inverse_of_positive(divisor)
    algebra.divide(quotient.number(), divisor, divisor.inverse())
    inequalities.sign_of_product(numerator.number(), divisor.inverse())
  }

  quotient.reduced()
}

fn parse_decimal(text: Str) -> Rational? {
  claim if result is some(found) { found.number() == decimal_meaning(text) }

  claim if result is some(found) { found.number().sign() >= 0 } by {
    if result is some(size) { number.sign_of_value(size.value()) }
  }

  (whole, after_point) = text.cut('.')
  fraction = after_point else ""
  digits = try Nat.parse_decimal("{whole}{fraction}", system.no_limit)
  Surd.fraction(digits.to_integer(), power_of_ten(fraction.size))
}

fn power_of_ten(exponent: Size) -> Integer {
  claim result.value() == big.power(10, exponent)

  Integer.from_int(10).pow(exponent)
}

// Writes a number with no rounding, as 12.5, 1/3 or (5 - 2√3)/7.
pub fn exact(number: Surd) -> Text {
  claim printed_meaning(result) == number.number()

  lowest = number.reduced()
  if lowest.is_rational() { exact_fraction(lowest) } else { exact_with_root(lowest) }
}

fn exact_fraction(number: Rational) -> Text {
  claim printed_meaning(result) == number.number()

  size = unsigned_fraction(number.whole.magnitude, number.denominator)
  proof signed_reads_back(size, number.value())
  if number.whole.negative { "-{size}" } else { size }
}

// Writes a decimal if it would come to an end.
fn unsigned_fraction(numerator: Nat, denominator: Integer) -> Text {
  require denominator.sign() > 0
  claim is_unsigned(result)
  claim unsigned_meaning(result)
    == Number.of_value(Value.fraction(numerator.value(), denominator.value()))

  // A denominator of n bits has fewer than n factors of 2 or 5.
  if exact_quotient(power_of_ten(denominator.magnitude.bit_length()), denominator) is none {
    proof fraction_reads_back(numerator.value(), denominator.value())
    return "{numerator.decimal()}/{denominator.decimal()}"
  }

  var places: Size = 0, scale = Integer.from_int(1)
  loop {
    invariant scale.value() == big.power(10, places)

    if exact_quotient(scale, denominator) is some(factor) {
      text = with_point(numerator.mul(factor.magnitude), places)
      proof decimal_reads_back(text, numerator.value(), denominator.value(), factor.value())
      return text
    }

    places += 1
    scale = scale.mul_int(10)
  }
}

// Writes a number that's counted in units of its last decimal place.
fn with_point(units: Nat, places: Size) -> Text {
  claim is_decimal(result)
  claim decimal_terms(result) == Value.fraction(units.value(), big.power(10, places))

  digits = units.decimal().pad_start(places + 1, '0')
  proof padded_digits(digits, units.value(), places + 1)
  point = digits.size - places
  if places == 0 { digits } else { "{digits[..point]}.{digits[point..]}" }
}

fn exact_with_root(number: Surd) -> Text {
  require not number.is_rational()
  claim printed_meaning(result) == number.number()

  numerator = sum_with_root(number)
  if number.denominator.to_int() == 1 {
    numerator
  } else {
    "({numerator})/{number.denominator.decimal()}"
  }
}

fn sum_with_root(number: Surd) -> Text {
  claim is_sum(result) and sum_terms(result) == Value { ..number.value(), denominator: 1 }

  root = multiple_of_root(number.roots.abs(), number.radicand)
  proof sum_reads_back(root, number.value())
  match (number.whole.is_zero(), number.roots.negative) {
    (true, false) => root
    (true, true) => "-{root}"
    (false, false) => "{number.whole.decimal()} + {root}"
    (false, true) => "{number.whole.decimal()} - {root}"
  }
}

fn multiple_of_root(count: Integer, radicand: Integer) -> Text {
  proved require count.value() >= 0 and radicand.value() >= 0
  claim is_root(result)
  claim root_terms(result)
    == Value { whole: 0, roots: count.value(), radicand: radicand.value(), denominator: 1 }

  digits = if count.to_int() == 1 { "" } else { count.decimal() }
  proof root_reads_back(digits, count.value(), radicand.value())
  "{digits}√{radicand.decimal()}"
}

// The size of a number in units of its last decimal place, to the nearest. A tie goes up.
pub fn rounded_units(number: Surd, places: Size) -> Integer {
  scale = Surd.fraction(power_of_ten(places), Integer.from_int(1))
  floor(number.abs().times(scale).plus(Surd.of(1).half()))
}

// Writes a number to so many decimal places. A negative one keeps its sign, however small it is.
pub fn rounded(number: Surd, places: Size) -> Text {
  size = with_point(rounded_units(number, places).magnitude, places)
  if number.sign() < 0 { "-{size}" } else { size }
}

// Writes a change with its sign, or a bare 0 if there's none at all.
pub fn signed(change: Surd, places: Size) -> Text {
  if change.is_zero() { return "0" }
  if change.sign() > 0 { "+{rounded(change, places)}" } else { rounded(change, places) }
}
