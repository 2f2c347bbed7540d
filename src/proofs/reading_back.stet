// Each piece of an exact number's text reads back, since it can't contain the mark that ends it.
part of numerals

spec fn is_digits(text: [u8]) -> Bool {
  every byte in text { '0' <= byte <= '9' }
}

spec fn is_decimal(text: [u8]) -> Bool {
  every byte in text { '0' <= byte <= '9' or byte == '.' }
}

spec fn is_unsigned(text: [u8]) -> Bool {
  every byte in text { '0' <= byte <= '9' or byte == '.' or byte == '/' }
}

spec fn is_sum(text: [u8]) -> Bool { text.has(root_byte) and not text.has('/') }
spec fn is_root(text: [u8]) -> Bool { is_sum(text) and not text.has(' ') and not text.has('-') }

proof fn cut_at(before: [u8], mark: u8, after: [u8]) {
  require not before.has(mark)
  claim (before + [mark] + after).cut(mark) == (before, some(after))
}

proof fn digits_read_back(n: Int) {
  require n >= 0
  claim is_digits(decimal(n)) and decimal(n).size > 0 and value_of_digits(decimal(n), 10) == n
}

proof fn leading_zeros(count: Int, digits: [u8]) {
  decreases (digits.size, count)
  claim value_of_digits(repeated_byte('0', count) + digits, 10) == value_of_digits(digits, 10)

  if digits.size > 0 {
    leading_zeros(count, digits[..digits.size - 1])
  } else if count > 0 {
    leading_zeros(count - 1, digits)
  }
}

proof fn padded_digits(digits: [u8], n: Int, width: Int) {
  require n >= 0, digits == decimal(n).pad_start(width, '0')
  claim is_digits(digits) and value_of_digits(digits, 10) == n

  leading_zeros(width - decimal(n).char_count(), decimal(n))
}

proof fn decimal_reads_back(text: [u8], numerator: Int, denominator: Int, factor: Int) {
  require is_decimal(text), denominator > 0, factor > 0
  require decimal_terms(text) == Value.fraction(numerator * factor, denominator * factor)
  claim unsigned_meaning(text) == Number.of_value(Value.fraction(numerator, denominator))

  number.equal_values(decimal_terms(text), Value.fraction(numerator, denominator))
}

proof fn whole_reads_back(n: Int) {
  require n >= 0
  claim is_digits(decimal(n)) and decimal_meaning(decimal(n)) == Number.of(n)

  digits_read_back(n)
}

proof fn fraction_reads_back(numerator: Int, denominator: Int) {
  spec text = decimal(numerator) + ['/'] + decimal(denominator)
  spec fraction = Value.fraction(numerator, denominator)

  require numerator >= 0, denominator > 0

  claim is_unsigned(text) and unsigned_meaning(text) == Number.of_value(fraction)

  whole_reads_back(numerator)
  cut_at(decimal(numerator), '/', decimal(denominator))
  spec (quotient, divisor) = (Number.of_value(fraction), Number.of(denominator))
  number.product_of_values(fraction, Value.of(denominator))
  number.equal_values(fraction.times(Value.of(denominator)), Value.of(numerator))
  number.sign_of_value(Value.of(denominator))
  inequalities.inverse_of_positive(divisor)
  algebra.divide(quotient, divisor, divisor.inverse())
}

proof fn signed_reads_back(size: [u8], x: Value) {
  spec unsigned = Value.fraction(x.whole.abs(), x.denominator)

  require x.is_in(0), is_unsigned(size), unsigned_meaning(size) == Number.of_value(unsigned)

  claim printed_meaning(if x.whole < 0 { ['-'] + size } else { size }) == Number.of_value(x)

  number.negation_of_value(unsigned)
}

proof fn root_reads_back(digits: [u8], roots: Int, radicand: Int) {
  spec text = digits + "√".bytes + decimal(radicand)

  require roots >= 0, radicand >= 0, digits == if roots == 1 { [] } else { decimal(roots) }

  claim is_root(text) and root_terms(text) == Value { whole: 0, roots, radicand, denominator: 1 }

  digits_read_back(roots)
}

proof fn sum_reads_back(root: [u8], x: Value) {
  spec sign = if x.roots < 0 { "- ".bytes } else { "+ ".bytes }
  spec alone = if x.roots < 0 { ['-'] + root } else { root }
  spec text = if x.whole == 0 { alone } else { signed_decimal(x.whole) + [' '] + sign + root }

  require is_root(root),
    root_terms(root) == Value { ..x, whole: 0, roots: x.roots.abs(), denominator: 1 }

  claim is_sum(text) and sum_terms(text) == Value { ..x, denominator: 1 }

  unfold sum_terms(text)
  if x.whole == 0 {
    prove text.cut(' ') == (text, none)
    if x.roots < 0 { prove text[1..] == root }
  } else {
    spec (first, rest) = (signed_decimal(x.whole), sign + root)
    digits_read_back(x.whole.abs())
    prove text == first + [' '] + rest
    cut_at(first, ' ', rest)
  }
}
