// What a written number means. Only claims use this module.
import big
import ./number { Number }
import ./value { Value }

// The number that a decimal such as -12.5, or a fraction such as 1/3, stands for.
pub spec fn meaning(text: [u8]) -> Number {
  opaque

  if text.starts_with("-") { return unsigned_meaning(text[1..]).negated() }
  unsigned_meaning(if text.starts_with("+") { text[1..] } else { text })
}

pub spec fn unsigned_meaning(text: [u8]) -> Number {
  opaque

  (top, under_bar) = text.cut('/')
  bottom = under_bar else return decimal_meaning(top)
  decimal_meaning(top).times(decimal_meaning(bottom).inverse())
}

pub spec fn decimal_meaning(text: [u8]) -> Number {
  opaque

  Number.of_value(decimal_terms(text))
}

pub spec fn decimal_terms(text: [u8]) -> Value {
  (whole, after_point) = text.cut('.')
  fraction = after_point else []
  Value.fraction(value_of_digits(whole + fraction, 10), big.power(10, fraction.size))
}

// In UTF-8, √ is this byte and two more.
pub const root_byte: u8 = 0xe2

// The number that a text in the report stands for. It may also be one such as (5 - 2√3)/7.
pub spec fn printed_meaning(text: [u8]) -> Number {
  opaque

  if not text.has(root_byte) { return meaning(text) }
  (top, under_bar) = text.cut('/')
  bottom = under_bar else return Number.of_value(sum_terms(top))
  if not (top.size >= 2 and top[0] == '(' and top[top.size - 1] == ')') { return Number.of(0) }
  Number.of_value(Value {
    ..sum_terms(top[1..top.size - 1]),
    denominator: value_of_digits(bottom, 10),
  })
}

// Reads 2√3, -2√3, 5 + 2√3 or -5 - 2√3.
pub spec fn sum_terms(text: [u8]) -> Value {
  opaque

  (first, after_space) = text.cut(' ')
  rest = after_space else {
    return if first.starts_with("-") { root_terms(first[1..]).negated() } else { root_terms(first) }
  }

  whole = if first.starts_with("-") {
    -value_of_digits(first[1..], 10)
  } else {
    value_of_digits(first, 10)
  }

  if rest.starts_with("+ ") { return Value { ..root_terms(rest[2..]), whole } }
  if rest.starts_with("- ") { return Value { ..root_terms(rest[2..]).negated(), whole } }
  Value.of(0)
}

// Reads √3 or 2√3.
pub spec fn root_terms(text: [u8]) -> Value {
  opaque

  (count, after_byte) = text.cut(root_byte)
  rest = after_byte else return Value.of(0)
  if not rest.starts_with([0x88, 0x9a]) { return Value.of(0) }
  roots = if count.is_empty() { 1 } else { value_of_digits(count, 10) }
  Value { whole: 0, roots, radicand: value_of_digits(rest[2..], 10), denominator: 1 }
}
