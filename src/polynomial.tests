import ./samples { written }

fn polynomial(coefficients: [Int]) -> Polynomial {
  Polynomial.trimmed(coefficients.map(coefficient => Surd.of(coefficient)))
}

fn solved(coefficients: [Int]) -> Text {
  match polynomial(coefficients).zeros() {
    :everywhere => "everywhere"
    :roots(roots) => written(roots)
  }
}

test "each degree is solved, whatever zeros lead it" {
  expect solved([0, 0, 0]) == "everywhere"
  expect solved([3, 0, 0]) == ""
  expect solved([2, -6, 0]) == "1/3"
  expect solved([1, 0, 1]) == ""
  expect solved([9, -6, 1]) == "3"
  expect solved([-6, 5, -1]) == "2, 3"
  expect solved([-1, -1, 1]) == "(1 - √5)/2, (1 + √5)/2"
  expect solved([-2, 0, 3]) == "(-√6)/3, (√6)/3"
}

test "a quadratic has as many roots as its discriminant says" (a: i8, b: i8, c: i8) {
  if a == 0 { return }
  quadratic = polynomial([Int(c), Int(b), Int(a)])
  :roots(roots) = quadratic.zeros() else panic("it isn't zero everywhere")
  expect roots.size == 1 + (Int(b) * b - 4 * Int(a) * c).sign()
  expect roots.all(root => quadratic.at(root).is_zero())
}

test "arithmetic on polynomials matches arithmetic on their values" (
  left: [i8; 3],
  right: [i8; 2],
  point: i8,
) {
  (p, q, x) =
    (polynomial(left.map(n => Int(n))), polynomial(right.map(n => Int(n))), Surd.of(point))
  expect p.plus(q).at(x).equals(p.at(x).plus(q.at(x)))
  expect q.minus(p).at(x).equals(q.at(x).minus(p.at(x)))
  expect p.times(q).at(x).equals(p.at(x).times(q.at(x)))
  expect p.scaled(x).at(x).equals(p.at(x).times(x))
}
