// Chooses a place for a telescope that can slide along the axis without changing the image.
//
// The gap inside the telescope is fixed, so every gap, and every ray's height at each lens, is a
// straight-line function of x, the gap before the telescope.
part proofs/margins

import ./algebra { commute, distribute, move_term, negate, zero_and_one }
import ./arrangement { does_job, has_room, room_at }
import ./light { Beam }
import ./number { Number }
import ./optics { Layout, Ray, Target, room_needed, total }
import ./order { at_most_itself, chain, compare }
import ./polynomial { Polynomial }
import ./rim_bounds
import ./solver { Family }
import ./surd { NonNegative, Positive, Rational, Surd, greatest, least }
import ./whole_object

// The values of x from `low` to `high`, including both.
pub data Span { low: Rational, high: Rational }

pub spec fn Span.includes(self, x: Number) -> Bool {
  @low.number().at_most(x) and x.at_most(@high.number())
}

// Where the mounts fit, and the part of that in which the light clears every rim.
pub data Travel { fits: Span, clears: Span? }

// Returns none if the mounts don't fit anywhere.
pub fn Travel.of(target: Target, beam: Beam, family: Family) -> Travel? {
  proved require family.lenses.size == 3
  claim every layout: Layout {
    if family.has(layout) and does_job(target, layout) {
      result is some(travel) and travel.fits.includes(layout.gaps[1].number())
    }
  }

  at_zero = family.at(Surd.of(0))
  at_one = family.at(Surd.of(1))
  var fits = Span { low: Surd.of(0), high: target.length }
  proof within_the_length(fits, target, family)
  for gap in 0..family.gaps.size {
    invariant has_every_position(fits, target, family)

    room = room_needed(family.lenses, gap)
    proof margin_of_gap(target, family, at_zero, at_one, gap)
    fits = try fits.with_margin(at_zero.gaps[gap].minus(room), at_one.gaps[gap].minus(room))
  }

  Travel { fits, clears: clear_part(fits, beam, family) }
}

fn clear_part(fits: Span, beam: Beam, family: Family) -> Span? {
  at_zero = family.at(Surd.of(0))
  at_one = family.at(Surd.of(1))
  var span = copy fits
  for edge in beam.edge_rays(at_zero) {
    (rays_at_zero, rays_at_one) = (at_zero.follow(edge), at_one.follow(edge))
    for at, lens in family.lenses {
      rim = lens.diameter.half()
      (first, second) = (rays_at_zero[at].height, rays_at_one[at].height)
      span = try span.with_margin(rim.minus(first), rim.minus(second))
      span = try span.with_margin(rim.plus(first), rim.plus(second))
    }
  }

  span
}

// The part of the span in which a margin isn't negative, given the margin at x = 0 and at x = 1.
fn Span.with_margin(self, at_zero: Rational, at_one: Rational) -> Span? {
  claim every x: Number {
    if @includes(x) and margin_at(x, at_zero.number(), at_one.number()).sign() >= 0 {
      result is some(part) and part.includes(x)
    }
  }

  slope = at_one.minus(at_zero)
  if slope.is_zero() {
    proof level_margin(at_zero.number(), at_one.number())
    return if at_zero.sign() >= 0 { self } else { none }
  }

  quotient = at_zero.over(slope)
  edge = quotient.negated().reduced()
  proof sloping_margin(at_zero.number(), at_one.number(), quotient.number())
  low = if slope.sign() > 0 and @low.at_most(edge) { edge } else { @low }
  high = if slope.sign() < 0 and edge.at_most(@high) { edge } else { @high }
  prove every x: Number {
    if low.number().at_most(x) and x.at_most(high.number()) { low.number().at_most(high.number()) }
  } by {
    chain(low.number(), x, high.number())
  }

  if low.at_most(high) { Span { low, high } } else { none }
}

spec fn margin_at(x: Number, at_zero: Number, at_one: Number) -> Number {
  opaque

  at_one.minus(at_zero).times(x).plus(at_zero)
}

pub fn Travel.best_position(self, family: Family, field: NonNegative) -> Surd {
  if @clears is some(span) { return span.middle() }
  best_for_whole_object(@fits, family, field) else best_part_for_center(@fits, family).middle()
}

// The middle leaves the most room for error.
fn Span.middle(self) -> Rational { @low.plus(@high).half() }

// Where the widest beam from the whole object passes, if there's a field and any beam does. That
// begins and ends where two bounds tie, or where the span does. Those places have different square
// roots, so their beams aren't compared: the best is the one that the bounds show can't be beaten.
fn best_for_whole_object(fits: Span, family: Family, field: NonNegative) -> Surd? {
  if field.is_zero() { return none }

  bounds = rim_bounds.bounds_for(family.at(fits.low), field)
  var places: List<Surd> = [fits.low, fits.high]
  places.append(rim_bounds.ties(bounds).filter(x => fits.low.at_most(x) and x.at_most(fits.high)))
  for x in places {
    :widest_beam(widest, _) = whole_object.limit_of(family.at(x), field) else continue
    if not rim_bounds.rule_out_wider_beams(bounds, widest.half(), x, fits.low, fits.high) {
      continue
    }

    // A beam that stays the same along a stretch has no square root.
    width = Positive.of(widest.reduced()) else return x
    stretch = clear_part(fits, Beam { field, width }, family) else panic("the beam clears at x")
    return stretch.middle()
  }

  none
}

// The part of the span that passes the widest beam from the object's center. That's where the
// fullest lens is least full, so it begins and ends where two lenses tie, or where the span does.
fn best_part_for_center(fits: Span, family: Family) -> Span {
  shares = axial_shares(family)
  var places: List<Surd> = [fits.low, fits.high]
  for at, share in shares {
    for other in shares[..at] {
      // The ray may meet the two lenses on the same side of the axis, or on opposite sides.
      for tie in [share.minus(other), share.plus(other)] {
        if tie.zeros() is :roots([x]) and fits.low.at_most(x) and x.at_most(fits.high) {
          places.push(x)
        }
      }
    }
  }

  fullest = places.map(x => greatest(shares.map(share => share.at(x).abs())))
  least_full = least(fullest)
  var brightest = List<Surd>()
  for at, x in places {
    if fullest[at].equals(least_full) { brightest.push(x) }
  }

  Span { low: least(brightest), high: greatest(brightest) }
}

// The axial ray's height at each lens, as a share of that lens's diameter.
fn axial_shares(family: Family) -> List<Polynomial> {
  at_zero = family.at(Surd.of(0)).follow(Ray.axial())
  at_one = family.at(Surd.of(1)).follow(Ray.axial())
  List.filled_by(family.lenses.size, at => {
    Polynomial.unknown()
      .scaled(at_one[at].height.minus(at_zero[at].height))
      .plus(Polynomial.constant(at_zero[at].height))
      .scaled(family.lenses[at].diameter.reciprocal())
  })
}
