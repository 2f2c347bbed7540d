// Ray matrices whose gaps may depend on one unknown.
import ./algebra { commute, negate, zero_and_one }
import ./number { Number }
import ./optics { Lens, ModelRay }
import ./polynomial { Polynomial }
import ./surd { Surd }

// A ray's new height is a × height + b × slope, and its new slope is c × height + d × slope.
pub data Matrix { a: Polynomial, b: Polynomial, c: Polynomial, d: Polynomial }

// What the matrix does to a ray, for one value of the unknown.
pub spec fn Matrix.applied(self, x: Number, ray: ModelRay) -> ModelRay {
  opaque

  ModelRay {
    height: @a.value_at(x).times(ray.height).plus(@b.value_at(x).times(ray.slope)),
    slope: @c.value_at(x).times(ray.height).plus(@d.value_at(x).times(ray.slope)),
  }
}

// What it does to the axial ray.
pub spec fn Matrix.axial(self, x: Number) -> ModelRay {
  ModelRay { height: @b.value_at(x), slope: @d.value_at(x) }
}

// The most coefficients that any entry has.
pub spec fn Matrix.size(self) -> Int { max(max(@a.size(), @b.size()), max(@c.size(), @d.size())) }

fn whole(n: Int) -> Polynomial { Polynomial.constant(Surd.of(n)) }

pub fn Matrix.gap(distance: Polynomial) -> Matrix {
  claim result.size() <= max(distance.size(), 1)
  claim every x: Number {
    result.axial(x) == ModelRay.axial().after_gap(distance.value_at(x))
  } by {
    zero_and_one(distance.value_at(x))
  }

  claim every x: Number {
    every ray: ModelRay {
      result.applied(x, ray) == ray.after_gap(distance.value_at(x))
    }
  } by {
    zero_and_one(ray.height)
    zero_and_one(ray.slope)
    commute(ray.slope, distance.value_at(x))
  }

  Matrix { a: whole(1), b: distance, c: whole(0), d: whole(1) }
}

pub fn Matrix.lens(lens: Lens) -> Matrix {
  claim result.size() <= 1
  claim every x: Number {
    every ray: ModelRay { result.applied(x, ray) == ray.after_lens(lens) }
  } by {
    zero_and_one(ray.height)
    zero_and_one(ray.slope)
    negate(lens.power.number(), ray.height)
    commute(ray.slope, ray.height.times(lens.power.number()).negated())
  }

  Matrix { a: whole(1), b: whole(0), c: Polynomial.constant(lens.power.negated()), d: whole(1) }
}

// The product `next` × `self`, for light that passes through `self` first.
pub fn Matrix.then(self, next: Matrix) -> Matrix {
  claim result.size() <= max(@size() + next.size() - 1, 0)
  claim every x: Number { result.axial(x) == next.applied(x, @axial(x)) }

  Matrix {
    a: next.a.times(@a).plus(next.b.times(@c)),
    b: next.a.times(@b).plus(next.b.times(@d)),
    c: next.c.times(@a).plus(next.d.times(@c)),
    d: next.c.times(@b).plus(next.d.times(@d)),
  }
}
