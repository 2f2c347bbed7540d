// What a written number means. Only claims use this module.
import big
import ./number { Number }
import ./value { Value }

// The number that a decimal such as -12.5, or a fraction such as 1/3, stands for.
pub spec fn meaning(text: [u8]) -> Number {
  opaque

  if text.starts_with("-") { return unsigned_meaning(text[1..]).negated() }
  unsigned_meaning(if text.starts_with("+") { text[1..] } else { text })
}

pub spec fn unsigned_meaning(text: [u8]) -> Number {
  opaque

  (top, under_bar) = text.cut('/')
  bottom = under_bar else return decimal_meaning(top)
  decimal_meaning(top).times(decimal_meaning(bottom).inverse())
}

pub spec fn decimal_meaning(text: [u8]) -> Number {
  opaque

  Number.of_value(decimal_terms(text))
}

pub spec fn decimal_terms(text: [u8]) -> Value {
  (whole, after_point) = text.cut('.')
  fraction = after_point else []
  Value.fraction(value_of_digits(whole + fraction, 10), big.power(10, fraction.size))
}
