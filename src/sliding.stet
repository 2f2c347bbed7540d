// Chooses a place for a telescope that can slide along the axis without changing the image.
//
// The gap inside the telescope is fixed, so every gap, and every ray's height at each lens, is a
// straight-line function of x, the gap before the telescope.
import ./light { Beam }
import ./optics { Target, room_needed }
import ./solver { Family }
import ./surd { Rational, Surd }

// The values of x from `low` to `high`, including both.
pub data Span { low: Rational, high: Rational }

// Where the mounts fit, and the part of that in which the light clears every rim.
pub data Travel { fits: Span, clears: Span? }

// Returns none if the mounts don't fit anywhere.
pub fn Travel.of(target: Target, beam: Beam, family: Family) -> Travel? {
  at_zero = family.at(Surd.of(0))
  at_one = family.at(Surd.of(1))
  var fits = Span { low: Surd.of(0), high: target.length }
  for gap in 0..family.gaps.size {
    room = room_needed(family.lenses, gap)
    fits = try fits.with_margin(at_zero.gaps[gap].minus(room), at_one.gaps[gap].minus(room))
  }

  Travel { fits, clears: clear_part(fits, beam, family) }
}

fn clear_part(fits: Span, beam: Beam, family: Family) -> Span? {
  at_zero = family.at(Surd.of(0))
  at_one = family.at(Surd.of(1))
  var span = copy fits
  for edge in beam.edge_rays(at_zero) {
    (rays_at_zero, rays_at_one) = (at_zero.follow(edge), at_one.follow(edge))
    for at, lens in family.lenses {
      rim = lens.diameter.half()
      (first, second) = (rays_at_zero[at].height, rays_at_one[at].height)
      span = try span.with_margin(rim.minus(first), rim.minus(second))
      span = try span.with_margin(rim.plus(first), rim.plus(second))
    }
  }

  span
}

// The part of the span in which a margin isn't negative, given the margin at x = 0 and at x = 1.
fn Span.with_margin(self, at_zero: Rational, at_one: Rational) -> Span? {
  slope = at_one.minus(at_zero)
  if slope.is_zero() {
    return if at_zero.sign() >= 0 { self } else { none }
  }

  edge = at_zero.over(slope).negated().reduced()
  low = if slope.sign() > 0 and @low.at_most(edge) { edge } else { @low }
  high = if slope.sign() < 0 and edge.at_most(@high) { edge } else { @high }
  if low.at_most(high) { Span { low, high } } else { none }
}

// The middle leaves the most room for error.
pub fn Travel.best_position(self) -> Rational {
  span = @clears else @fits
  span.low.plus(span.high).half()
}
