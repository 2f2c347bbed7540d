// How wide a beam from the whole object each rim lets past, wherever a telescope is slid to.
//
// A ray's height at each lens is a straight-line function of x, the gap before the telescope. So is
// the room that the object's edge leaves at a rim, and so is the rate at which a beam takes it up.
part proofs/wider_beams

import ./algebra { commute, distribute, mix, negate, swap_middle_terms, zero_and_one }
import ./inequalities {
  add_sides, at_most_itself, cancel_sides, chain, compare, sign_of_half, sign_of_negation,
  sign_of_product,
}
import ./light {
  Beam, UnitRays, distance_from_axis, from_object, has_furthest_ray, is_in_light, product_is_within,
  to_lens,
}
import ./number { Number }
import ./optics { Layout, ModelRay, Ray, is_slid }
import ./polynomial { Polynomial }
import ./surd { NonNegative, Positive, Rational, Surd }
import ./whole_object { room_left }

// A beam clears the rim only if its radius, times the size of the rate, is within the room.
pub data Bound { room: Polynomial, rate: Polynomial }

spec fn Bound.allows(self, radius: Number, x: Number) -> Bool {
  radius.times(@rate.value_at(x).abs()).at_most(@room.value_at(x))
}

spec fn Bound.is_straight(self) -> Bool { @room.size() <= 2 and @rate.size() <= 2 }

// Whether it allows each beam that clears every rim, wherever the telescope is.
pub spec fn Bound.is_true(self, layout: Layout, field: NonNegative) -> Bool {
  opaque

  @is_straight() and every moved: Layout {
    every width: Positive {
      if is_slid(moved, layout) and Beam { field, width }.clears_every_rim(moved) {
        @allows(width.number().half(), moved.gaps[1].number())
      }
    }
  }
}

// Each lens has a bound for the top of the object and one for its bottom, unless they're the same.
// The layout may have the telescope at any place.
pub fn bounds_for(layout: Layout, field: NonNegative) -> List<Bound> {
  require layout.lenses.size == 3
  claim every bound in result { bound.is_true(layout, field) }

  rays = UnitRays.of(layout)
  spec inverse = rays.for_beam.slope.number()
  (for_field, for_beam) = (heights(layout, rays.for_field), heights(layout, rays.for_beam))
  edges = [field.half(), field.half().negated()]
  var bounds = List<Bound>()
  for at, lens in layout.lenses {
    rim = Polynomial.constant(lens.diameter.half())
    for edge in edges {
      room = rim.minus(for_field[at].scaled(edge))
      bound = Bound { room, rate: for_beam[at] }
      proof bound_from_rays(bound, for_field[at], edge.number(), layout, field, inverse, at)
      bounds.push_unique(bound)
    }
  }

  bounds
}

// A ray's height at each of the three lenses.
fn heights(layout: Layout, ray: Ray) -> [Polynomial; 3] {
  require layout.lenses.size == 3
  claim every at in 0..3 { is_height(result[at], layout, ray.model(), at) }

  leaving = ray.through(layout.gaps[0], layout.lenses[0])
  (first, slope) = (Polynomial.constant(leaving.height), Polynomial.constant(leaving.slope))
  second = first.plus(slope.times(Polynomial.unknown()))
  bent = slope.minus(second.scaled(layout.lenses[1].power))
  [first, second, second.plus(bent.scaled(layout.gaps[2]))]
}

// The places at which two bounds allow the same beam. That includes a lens that's at a focus.
pub fn ties(bounds: [Bound]) -> List<Surd> {
  var places = List<Surd>()
  for at, bound in bounds {
    for other in bounds[..at] {
      (left, right) = (bound.room.times(other.rate), other.room.times(bound.rate))
      for tie in [left.minus(right), left.plus(right)] {
        if tie.zeros() is :roots(roots) { places.append(roots) }
      }
    }
  }

  places
}

// The places at which the object's edge leaves some bound no room.
pub fn closings(bounds: [Bound]) -> List<Surd> {
  claim every x in result { x.number().is_in(0) }

  var places = List<Surd>()
  for bound in bounds {
    if bound.room.zeros() is :roots([x]) { places.push(Rational(x)) }
  }

  places
}

// Whether no place from `low` to `high` passes a beam from the whole object that's wider than this.
pub spec fn is_unbeaten(
  radius: Number,
  layout: Layout,
  field: NonNegative,
  low: Number,
  high: Number,
) -> Bool {
  opaque

  every moved: Layout {
    every width: Positive {
      if is_slid(moved, layout)
          and low.at_most(moved.gaps[1].number())
          and moved.gaps[1].number().at_most(high)
          and Beam { field, width }.clears_every_rim(moved) {
        width.number().half().at_most(radius)
      }
    }
  }
}

// Whether one bound caps the beam at this radius before the pivot, one at it, and one after it.
// If so, no place from `low` to `high` passes a wider one. If not, another pivot may show that.
pub fn rule_out_wider_beams(
  bounds: [Bound],
  radius: Surd,
  pivot: Surd,
  low: Rational,
  high: Rational,
) -> Bool {
  claim every layout: Layout {
    every field: NonNegative {
      if result
          and radius.number().sign() >= 0
          and radius.number().can_combine(pivot.number())
          and every bound in bounds { bound.is_true(layout, field) } {
        is_unbeaten(radius.number(), layout, field, low.number(), high.number())
      }
    }
  } by {
    every_side_is_capped(
      bounds,
      radius.number(),
      pivot.number(),
      layout,
      field,
      low.number(),
      high.number(),
    )
  }

  first = low.minus(pivot).sign()
  for side in first..(high.minus(pivot).sign() + 1) {
    invariant every done in first..side { is_capped(bounds, radius.number(), pivot.number(), done) }

    if not bounds.any(bound => bound.caps_one_side(radius, pivot, side)) { return false }
  }

  true
}

// The side is -1 for every place before the pivot, 0 for the pivot, and 1 for every place after it.
fn Bound.caps_one_side(self, radius: Surd, pivot: Surd, side: Int) -> Bool {
  claim if result { @caps(radius.number(), pivot.number(), side) }

  (room, rate) = (Trend.of(@room, pivot), Trend.of(@rate, pivot))
  for aim in [radius, radius.negated()] {
    excess = Trend {
      value: aim.times(rate.value).minus(room.value),
      slope: aim.times(rate.slope).minus(room.slope),
    }

    // A ray that only grazes the rim stops a wider beam, unless the lens is at a focus.
    sign = excess.sign_on(side)
    if sign == 1 or (sign == 0 and rate.sign_on(side) is some(-1 | 1)) {
      proof ray_caps(self, room, rate, excess, aim.number(), radius.number(), pivot.number(), side)
      return true
    }
  }

  false
}

// A straight line, as it's seen from the pivot.
data Trend { value: Surd, slope: Surd }

fn Trend.of(line: Polynomial, pivot: Surd) -> Trend {
  claim result.follows(line, pivot.number())

  Trend { value: line.at(pivot), slope: line.slope() }
}

// Returns none if the sign changes on that side.
fn Trend.sign_on(self, side: Int) -> Int? {
  claim if result is some(sign) { @has_sign(sign, side) }

  (here, change) = (@value.sign(), @slope.sign() * side)
  if here * change < 0 { return none }

  proof keeps_its_sign(self, side)
  (here + change).sign()
}
