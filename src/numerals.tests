fn number(text: Str) -> Surd { parse(text) else panic("not a number") }
fn root(n: Int) -> Surd { Surd.square_root(Integer.from_int(n)) }

test "decimals and fractions are read exactly" {
  expect number("0.1").plus(number("0.2")).equals(number("0.3"))
  expect exact(number("+100")) == "100"
  expect exact(number("-.50")) == "-0.5"
  expect exact(number("2/6")) == "1/3"
  expect exact(number("-1/2.5")) == "-0.4"
  expect exact(number("1/1024")) == "0.0009765625"
  expect exact(number("-0")) == "0"
}

test "anything else isn't a number" {
  text = each("", "-", ".", "1/0", "1/", "/2", "1/-2", "--1", "+-1", "1.2.3", "1e3", "1,5", " 1")
  expect parse(text) is none
}

test "a fraction reads back from its text" (numerator: Int, denominator: u16) {
  fraction = Surd.of(numerator).over(Surd.of(Int(denominator) + 1))
  expect number(exact(fraction)).equals(fraction)
}

test "square roots are written exactly" {
  expect exact(root(2)) == "√2"
  expect exact(root(8).negated()) == "-2√2"
  expect exact(Surd.of(1).plus(root(5)).half()) == "(1 + √5)/2"
  expect exact(Surd.of(10).minus(root(12)).half()) == "5 - √3"
}

test "rounding is to the nearest, with ties away from zero" {
  expect rounded(root(2), 20) == "1.41421356237309504880"
  expect rounded(Surd.of(2).minus(root(2)), 3) == "0.586"
  expect rounded(number("-0.0005"), 3) == "-0.001"
  expect rounded(number("9.9995"), 3) == "10.000"
  expect rounded(number("2.5"), 0) == "3"
  expect signed(number("0.00001"), 3) == "+0.000"
  expect signed(number("-0.00001"), 3) == "-0.000"
  expect signed(number("0"), 3) == "0"
}

test "a rounded number is within half a unit of its last place" (
  whole: i16,
  roots: i16,
  radicand: u16,
  denominator: u8,
) {
  numerator = Surd.of(whole).plus(Surd.of(roots).times(root(radicand)))
  value = numerator.over(Surd.of(Int(denominator) + 1))
  places = each(0, 3)
  half_unit = if places == 0 { "0.5" } else { "0.0005" }
  expect number(rounded(value, places)).minus(value).abs().at_most(number(half_unit))
}
