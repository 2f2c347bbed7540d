// How wide a beam from the whole object each rim lets past, wherever a telescope is slid to.
//
// A ray's height at each lens is a straight-line function of x, the gap before the telescope. So is
// the room that the object's edge leaves at a rim, and so is the rate at which a beam takes it up.
import ./optics { Layout, Ray }
import ./polynomial { Polynomial }
import ./surd { NonNegative, Rational, Surd }

// A beam clears the rim only if its radius, times the size of the rate, is within the room.
pub data Bound { room: Polynomial, rate: Polynomial }

// Each lens has a bound for the top of the object and one for its bottom, unless they're the same.
pub fn bounds_for(layout: Layout, field: NonNegative) -> List<Bound> {
  require layout.lenses.size == 3

  per_millimeter = layout.gaps[0].reciprocal()
  for_field = heights(layout, Ray { height: Surd.of(1), slope: per_millimeter.negated() })
  for_beam = heights(layout, Ray { height: Surd.of(0), slope: per_millimeter })
  edges = [field.half(), field.half().negated()]
  var bounds = List<Bound>()
  for at, lens in layout.lenses {
    for edge in edges {
      room = Polynomial.constant(lens.diameter.half()).minus(for_field[at].scaled(edge))
      bounds.push_unique(Bound { room, rate: for_beam[at] })
    }
  }

  bounds
}

// A ray's height at each of the three lenses.
fn heights(layout: Layout, ray: Ray) -> [Polynomial; 3] {
  require layout.lenses.size == 3

  leaving = ray.through(layout.gaps[0], layout.lenses[0])
  (first, slope) = (Polynomial.constant(leaving.height), Polynomial.constant(leaving.slope))
  second = first.plus(slope.times(Polynomial.unknown()))
  bent = slope.minus(second.scaled(layout.lenses[1].power))
  [first, second, second.plus(bent.scaled(layout.gaps[2]))]
}

// The places at which two bounds allow the same beam. That includes a lens that's at a focus.
pub fn ties(bounds: [Bound]) -> List<Surd> {
  var places = List<Surd>()
  for at, bound in bounds {
    for other in bounds[..at] {
      (left, right) = (bound.room.times(other.rate), other.room.times(bound.rate))
      for tie in [left.minus(right), left.plus(right)] {
        if tie.zeros() is :roots(roots) { places.append(roots) }
      }
    }
  }

  places
}

// The places at which the object's edge leaves some bound no room.
pub fn closings(bounds: [Bound]) -> List<Rational> {
  bounds.filter_map(bound => if bound.room.zeros() is :roots([x]) { Rational(x) } else { none })
}

// Whether one bound stops every wider beam before the pivot, one does at it, and one does after it.
// Then no place from `low` to `high` passes one, though from another pivot that may be so too.
pub fn stop_wider_beams(
  bounds: [Bound],
  radius: Surd,
  pivot: Surd,
  low: Rational,
  high: Rational,
) -> Bool {
  for side in low.minus(pivot).sign()..=high.minus(pivot).sign() {
    if not bounds.any(bound => bound.stops_wider_beams(radius, pivot, side)) { return false }
  }

  true
}

// The side is -1 for every place before the pivot, 0 for the pivot, and 1 for every place after it.
fn Bound.stops_wider_beams(self, radius: Surd, pivot: Surd, side: Int) -> Bool {
  (room, rate) = (Trend.of(@room, pivot), Trend.of(@rate, pivot))
  for aim in [radius, radius.negated()] {
    excess = Trend {
      value: aim.times(rate.value).minus(room.value),
      slope: aim.times(rate.slope).minus(room.slope),
    }

    // A ray that only grazes the rim stops a wider beam, unless the lens is at a focus.
    sign = excess.sign_on(side)
    if sign == 1 or (sign == 0 and rate.sign_on(side) is some(-1 | 1)) { return true }
  }

  false
}

// A straight line, as it's seen from the pivot.
data Trend { value: Surd, slope: Surd }

fn Trend.of(line: Polynomial, pivot: Surd) -> Trend {
  Trend { value: line.at(pivot), slope: line.slope() }
}

// Returns none if the sign changes on that side.
fn Trend.sign_on(self, side: Int) -> Int? {
  (here, change) = (@value.sign(), @slope.sign() * side)
  if here * change < 0 { none } else { (here + change).sign() }
}
