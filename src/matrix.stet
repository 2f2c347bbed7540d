// Ray matrices whose gaps may depend on one unknown.
import ./optics { Lens }
import ./polynomial { Polynomial }
import ./surd { Surd }

// A ray's new height is a × height + b × slope, and its new slope is c × height + d × slope.
pub data Matrix { a: Polynomial, b: Polynomial, c: Polynomial, d: Polynomial }

fn whole(n: Int) -> Polynomial { Polynomial.constant(Surd.of(n)) }

pub fn Matrix.gap(distance: Polynomial) -> Matrix {
  Matrix { a: whole(1), b: distance, c: whole(0), d: whole(1) }
}

pub fn Matrix.lens(lens: Lens) -> Matrix {
  Matrix { a: whole(1), b: whole(0), c: Polynomial.constant(lens.power.negated()), d: whole(1) }
}

// The product `next` × `self`, for light that passes through `self` first.
pub fn Matrix.then(self, next: Matrix) -> Matrix {
  Matrix {
    a: next.a.times(@a).plus(next.b.times(@c)),
    b: next.a.times(@b).plus(next.b.times(@d)),
    c: next.c.times(@a).plus(next.d.times(@c)),
    d: next.c.times(@b).plus(next.d.times(@d)),
  }
}
