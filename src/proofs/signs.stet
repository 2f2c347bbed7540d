// Sums and products of values that aren't negative aren't negative either. With no real numbers to
// appeal to, that comes down to comparing the squares of integers.
part of inequalities

// Whether a + b√k isn't negative, because its larger term isn't.
spec fn leans_up(a: Int, b: Int, k: Int) -> Bool {
  (a >= 0 and b * b * k <= a * a) or (b >= 0 and a * a <= b * b * k)
}

proof fn sign_by_larger_term(a: Int, b: Int, k: Int) {
  require k > 0
  claim (sign_of(a, b, k) >= 0) == leans_up(a, b, k)
}

proof fn sum_of_signs(x: Value, y: Value) {
  require x.is_valid(), y.is_valid(), x.can_combine(y), x.sign() >= 0, y.sign() >= 0
  claim x.plus(y).sign() >= 0

  k = max(x.radicand_with(y), 1)
  spec (p, q) = (x.denominator, y.denominator)
  sign_of_multiple(x, q, k)
  sign_of_multiple(y, p, k)
  add_terms(x.whole * q, x.roots * q, y.whole * p, y.roots * p, k)
}

proof fn add_terms(a: Int, b: Int, c: Int, d: Int, k: Int) {
  require k > 0, sign_of(a, b, k) >= 0, sign_of(c, d, k) >= 0
  claim sign_of(a + c, b + d, k) >= 0

  if a >= 0 and b * b * k <= a * a {
    if c >= 0 and d * d * k <= c * c {
      add_alike(a, b, c, d, 1, k)
    } else {
      add_unlike(a, b, c, d, k)
    }
  } else {
    if c >= 0 and d * d * k <= c * c {
      add_unlike(c, d, a, b, k)
    } else {
      add_alike(b, a, d, c, k, 1)
    }
  }
}

// If a√p outweighs b√q, and c√p outweighs d√q, then so do their products and their sums.
proof fn add_alike(a: Int, b: Int, c: Int, d: Int, p: Int, q: Int) {
  require p > 0, q > 0, a >= 0, c >= 0, b * b * q <= a * a * p, d * d * q <= c * c * p
  claim -(a * c * p) <= b * d * q <= a * c * p
  claim (b + d) * (b + d) * q <= (a + c) * (a + c) * p

  product_grows(b * b * q, d * d * q, a * a * p, c * c * p)
  roots_keep_order(b * d * q, a * c * p)
}

// If a outweighs b√k and d√k outweighs c, then ad outweighs bc.
proof fn cross_terms(a: Int, b: Int, c: Int, d: Int, k: Int) {
  require k > 0, a >= 0, d >= 0, b * b * k <= a * a, c * c <= d * d * k
  claim -(a * d) <= b * c <= a * d

  product_grows(b * b * k, c * c, a * a, d * d * k)
  roots_keep_order(b * c, a * d)
}

proof fn add_unlike(a: Int, b: Int, c: Int, d: Int, k: Int) {
  require k > 0, a >= 0, d >= 0, b * b * k <= a * a, c * c <= d * d * k
  claim leans_up(a + c, b + d, k)

  cross_terms(a, b, c, d, k)
  if a + c < 0 {
    outweighs_after(a, b, c, d, 1, k)
  } else if b + d < 0 {
    outweighs_after(d, c, b, a, k, 1)
  }
}

// If d√q outweighs a negative c√p, it still does after a + b is added.
proof fn outweighs_after(a: Int, b: Int, c: Int, d: Int, p: Int, q: Int) {
  require p > 0, q > 0, a >= 0, d >= 0, a + c < 0, c * c * p <= d * d * q, b * c <= a * d
  claim b + d >= 0 and (a + c) * (a + c) * p <= (b + d) * (b + d) * q

  mul_monotonic((a + c) * (a + c) * (d * d), c * c * ((b + d) * (b + d)), p)
  mul_monotonic(c * c * p, d * d * q, (b + d) * (b + d))
}

proof fn product_of_signs(x: Value, y: Value) {
  require x.is_valid(), y.is_valid(), x.can_combine(y), x.sign() >= 0, y.sign() >= 0
  claim x.times(y).sign() >= 0

  k = max(x.radicand_with(y), 1)
  multiply_terms(x.whole, x.roots, y.whole, y.roots, k)
}

proof fn multiply_terms(a: Int, b: Int, c: Int, d: Int, k: Int) {
  require k > 0, sign_of(a, b, k) >= 0, sign_of(c, d, k) >= 0
  claim sign_of(a * c + b * d * k, a * d + b * c, k) >= 0

  spec (whole, roots) = (a * c + b * d * k, a * d + b * c)
  spec (left, right) = (a * a - b * b * k, c * c - d * d * k)
  sign_by_larger_term(a, b, k)
  sign_by_larger_term(c, d, k)
  sign_by_larger_term(whole, roots, k)
  prove whole * whole - roots * roots * k == left * right
  if a >= 0 and left >= 0 {
    if c >= 0 and right >= 0 {
      add_alike(a, b, c, d, 1, k)
      mul_nonnegative(left, right)
    } else {
      cross_terms(a, b, c, d, k)
      mul_nonnegative(left, -right)
    }
  } else if c >= 0 and right >= 0 {
    cross_terms(c, d, a, b, k)
    mul_nonnegative(-left, right)
  } else {
    add_alike(b, a, d, c, k, 1)
    mul_nonnegative(-left, -right)
  }
}

proof fn product_of_positives(x: Value, y: Value) {
  require x.is_valid(), y.is_valid(), x.can_combine(y), x.sign() > 0, y.sign() > 0
  claim x.times(y).sign() != 0

  k = max(x.radicand_with(y), 1)
  no_zero_product(x.whole, x.roots, y.whole, y.roots, k)
}

// Whether a + b√k is zero, which takes a perfect square for k unless both are.
spec fn cancels(a: Int, b: Int, k: Int) -> Bool { a * a == b * b * k and a * b <= 0 }

proof fn sign_of_canceling(a: Int, b: Int, k: Int) {
  require k > 0
  claim (sign_of(a, b, k) == 0) == cancels(a, b, k)
}

proof fn no_zero_product(a: Int, b: Int, c: Int, d: Int, k: Int) {
  require k > 0, sign_of(a, b, k) > 0, sign_of(c, d, k) > 0
  claim sign_of(a * c + b * d * k, a * d + b * c, k) != 0

  spec (whole, roots) = (a * c + b * d * k, a * d + b * c)
  spec (left, right) = (a * a - b * b * k, c * c - d * d * k)
  sign_of_canceling(whole, roots, k)
  if cancels(whole, roots, k) {
    if left == 0 {
      other_factor_cancels(a, b, c, d, k)
    } else {
      other_factor_cancels(c, d, a, b, k)
    }
  }
}

// If the two terms of a positive factor are equal, only the other factor can make a product zero.
proof fn other_factor_cancels(a: Int, b: Int, c: Int, d: Int, k: Int) {
  require k > 0, sign_of(a, b, k) > 0, a * a == b * b * k
  require cancels(a * c + b * d * k, a * d + b * c, k)
  claim sign_of(c, d, k) == 0

  spec (whole, roots) = (a * c + b * d * k, a * d + b * c)
  in_proportion(whole, roots, a, b)
  scaling_keeps_order(c * c, d * d * k, b * b)
}

proof fn in_proportion(x: Int, y: Int, a: Int, b: Int) {
  require a > 0, b > 0, x * b == y * a, x * y <= 0
  claim y == 0
}

proof fn roots_keep_order(a: Int, b: Int) {
  require b >= 0, a * a <= b * b
  claim -b <= a <= b
}
