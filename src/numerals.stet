// Reads and writes exact numbers.
import big { Integer, Nat }
import system
import ./algebra
import ./notation { decimal_meaning, meaning, unsigned_meaning }
import ./number { Number }
import ./order
import ./surd { Rational, Surd, exact_quotient }

// Reads a decimal such as -12.5, or a fraction such as 1/3.
pub fn parse(text: Str) -> Rational? {
  claim if result is some(found) { found.number() == meaning(text) } by { unfold meaning(text) }

  // A minus sign is never lost, and never made up.
  claim if result is some(found) {
    if text.starts_with("-") { found.number().sign() <= 0 } else { found.number().sign() >= 0 }
  }

  if text.strip_prefix("-") is some(rest) {
    size = try parse_unsigned(rest)
    proof order.sign_of_negation(size.number())
    return size.negated()
  }

  parse_unsigned(text.trim_prefix("+"))
}

fn parse_unsigned(text: Str) -> Rational? {
  claim if result is some(found) {
    found.number() == unsigned_meaning(text) and found.number().sign() >= 0
  } by {
    unfold unsigned_meaning(text)
  }

  (top, under_bar) = text.cut('/')
  numerator = try parse_decimal(top)
  bottom = under_bar else return numerator.reduced()
  denominator = try parse_decimal(bottom)
  if denominator.is_zero() { return none }

  quotient = numerator.over(denominator)
  proof {
    divisor = denominator.number()
    if divisor.sign() == 0 { order.fraction_with_no_sign(divisor) }
    order.inverse_of_positive(divisor)
    algebra.divide(quotient.number(), divisor, divisor.inverse())
    order.sign_of_product(numerator.number(), divisor.inverse())
  }

  quotient.reduced()
}

fn parse_decimal(text: Str) -> Rational? {
  claim if result is some(found) { found.number() == decimal_meaning(text) } by {
    unfold decimal_meaning(text)
  }

  claim if result is some(found) { found.number().sign() >= 0 } by {
    if result is some(size) { number.sign_of_value(size.value()) }
  }

  (whole, after_point) = text.cut('.')
  fraction = after_point else ""
  digits = try Nat.parse_decimal("{whole}{fraction}", system.no_limit)
  read = Surd.fraction(digits.to_integer(), power_of_ten(fraction.size))
  prove read.value() == notation.decimal_terms(text)
  read
}

fn power_of_ten(exponent: Size) -> Integer {
  claim result.value() == big.power(10, exponent)

  Integer.from_int(10).pow(exponent)
}

// Writes a number with no rounding, as 12.5, 1/3 or (5 - 2√3)/7.
pub fn exact(number: Surd) -> Text {
  lowest = number.reduced()
  if lowest.is_rational() {
    // A denominator of n bits has fewer than n factors of 2 or 5.
    places = lowest.denominator.magnitude.bit_length()
    if exact_quotient(power_of_ten(places), lowest.denominator) is none {
      return "{lowest.whole}/{lowest.denominator}"
    }

    return rounded(lowest, places).without_trailing_zeros()
  }

  count = lowest.roots.abs()
  root = if count.to_int() == 1 { "√{lowest.radicand}" } else { "{count}√{lowest.radicand}" }
  sign = if lowest.roots.negative { "-" } else { "+" }
  numerator = if lowest.whole.is_zero() {
    "{sign.trim_prefix("+")}{root}"
  } else {
    "{lowest.whole} {sign} {root}"
  }

  if lowest.denominator.to_int() == 1 { numerator } else { "({numerator})/{lowest.denominator}" }
}

// The size of a number in units of its last decimal place, to the nearest. A tie goes up.
pub fn rounded_units(number: Surd, places: Size) -> Integer {
  scale = Surd.fraction(power_of_ten(places), Integer.from_int(1))
  floor(number.abs().times(scale).plus(Surd.of(1).half()))
}

fn floor(number: Surd) -> Integer {
  square = number.roots.mul(number.roots).mul(number.radicand)
  root = square.magnitude.sqrt().to_integer()

  // The root is irrational, so its negation rounds down to the whole number below.
  root_floor = if number.roots.negative { root.neg().sub_int(1) } else { root }
  division = number.whole.add(root_floor).div_rem_floor(number.denominator)
    else panic("a denominator is positive")
  division.quotient
}

// Writes a number to so many decimal places. A negative one keeps its sign, however small it is.
pub fn rounded(number: Surd, places: Size) -> Text {
  digits = rounded_units(number, places).decimal().pad_start(places + 1, '0')
  point = digits.size - places
  sign = if number.sign() < 0 { "-" } else { "" }
  if places == 0 { "{sign}{digits}" } else { "{sign}{digits[..point]}.{digits[point..]}" }
}

// Writes a change with its sign, or a bare 0 if there's none at all.
pub fn signed(change: Surd, places: Size) -> Text {
  if change.is_zero() { return "0" }
  if change.sign() > 0 { "+{rounded(change, places)}" } else { rounded(change, places) }
}
