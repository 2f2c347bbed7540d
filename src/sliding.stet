// Chooses a place for a telescope that can slide along the axis without changing the image.
//
// The gap inside the telescope is fixed, so every gap, and every ray's height at each lens, is a
// straight-line function of x, the gap before the telescope. Each such line is a Polynomial: the
// solver gives the gaps, and rim_bounds gives what the rays leave of each rim.
part proofs/margins

import ./algebra { commute, distribute, move_term, negate, zero_and_one }
import ./arrangement { does_job }
import ./inequalities { at_most_itself, chain, compare }
import ./light { Beam }
import ./number { Number }
import ./optics { Layout, Target, room_at, room_needed, total }
import ./polynomial { Polynomial }
import ./rim_bounds { Bound, bounds_for, rule_out_wider_beams }
import ./solver { Family }
import ./surd { NonNegative, Positive, Rational, Surd, greatest, least }
import ./whole_object

// The values of x from `low` to `high`, including both.
pub data Span { low: Rational, high: Rational }

pub spec fn Span.includes(self, x: Number) -> Bool {
  @low.number().at_most(x) and x.at_most(@high.number())
}

// Where the mounts fit, and the part of that in which the light clears every rim.
pub data Travel { fits: Span, clears: Span? }

// Returns none if the mounts don't fit anywhere.
pub fn Travel.of(target: Target, beam: Beam, family: Family) -> Travel? {
  proved require family.lenses.size == 3
  claim every layout: Layout {
    if family.has(layout) and does_job(target, layout) {
      result is some(travel) and travel.fits.includes(layout.gaps[1].number())
    }
  }

  var fits = Span { low: Surd.of(0), high: target.length }
  proof within_the_length(fits, target, family)
  for gap, distance in family.gaps {
    invariant has_every_position(fits, target, family)

    margin = distance.minus(Polynomial.constant(room_needed(family.lenses, gap)))
    proof margin_of_gap(target, family, margin, gap)
    fits = try fits.with_margin(margin)
  }

  layout = family.at(fits.low)
  Travel { fits, clears: fits.clear_part(bounds_for(layout, beam.field), beam.width_in(layout)) }
}

// The part of the span in which every bound allows a beam of this width.
fn Span.clear_part(self, bounds: [Bound], width: Positive) -> Span? {
  radius = width.half()
  var span = copy self
  for bound in bounds {
    // The rate may have either sign.
    taken = bound.rate.scaled(radius)
    span = try span.with_margin(bound.room.minus(taken))
    span = try span.with_margin(bound.room.plus(taken))
  }

  span
}

// The part of the span in which a straight line isn't negative.
fn Span.with_margin(take self, margin: Polynomial) -> Span? {
  claim every x: Number {
    if margin.size() <= 2 and (old self).includes(x) and margin.value_at(x).sign() >= 0 {
      result is some(part) and part.includes(x)
    }
  }

  (at_zero, slope) = (margin.constant_term(), margin.slope())
  if slope.is_zero() {
    proof level_margin(margin)
    return if at_zero.sign() >= 0 { self } else { none }
  }

  quotient = at_zero.over(slope)
  edge = quotient.negated().reduced()
  proof sloping_margin(margin, slope.number(), quotient.number())
  if slope.sign() > 0 and @low.at_most(edge) { @low = edge }
  if slope.sign() < 0 and edge.at_most(@high) { @high = edge }
  prove every x: Number {
    if @includes(x) { @low.number().at_most(@high.number()) }
  } by {
    chain(@low.number(), x, @high.number())
  }

  if @low.at_most(@high) { self } else { none }
}

pub fn Travel.best_position(self, family: Family, field: NonNegative) -> Surd {
  if @clears is some(span) { return span.middle() }
  best_for_whole_object(@fits, family, field) else best_for_center(@fits, family)
}

// The middle leaves the most room for error.
fn Span.middle(self) -> Rational { @low.plus(@high).half() }

// The stretch that passes the widest beam begins and ends where two bounds tie, or where the span
// does.
fn Span.ends_and_ties(self, bounds: [Bound]) -> List<Surd> {
  var places: List<Surd> = [@low, @high]
  places.append(rim_bounds.ties(bounds).filter(x => @low.at_most(x) and x.at_most(@high)))
  places
}

// Where the widest beam from the whole object passes, if there's a field and any beam does. The
// ties have different square roots, so their beams aren't compared: the best is the one that the
// bounds show can't be beaten.
fn best_for_whole_object(fits: Span, family: Family, field: NonNegative) -> Surd? {
  if field.is_zero() { return none }

  bounds = bounds_for(family.at(fits.low), field)
  for x in fits.ends_and_ties(bounds) {
    :widest_beam(widest, _) = whole_object.limit_of(family.at(x), field) else continue
    if not rule_out_wider_beams(bounds, widest.half(), x, fits.low, fits.high) { continue }

    // A beam that stays the same along a stretch has no square root.
    width = Positive.of(widest.reduced()) else return x
    stretch = fits.clear_part(bounds, width) else panic("the beam clears at x")
    return stretch.middle()
  }

  none
}

// Where the widest beam from the object's center passes, which is where the fullest lens is least
// full. With no field, a bound's room is its whole rim, so the ties are fractions.
fn best_for_center(fits: Span, family: Family) -> Surd {
  bounds = bounds_for(family.at(fits.low), Surd.of(0))
  places = fits.ends_and_ties(bounds)
  shares = bounds.map(bound => bound.rate.scaled(bound.room.at(fits.low).reciprocal()))
  fullest = places.map(x => greatest(shares.map(share => share.at(x).abs())))
  least_full = least(fullest)
  var best = List<Surd>()
  for at, x in places {
    if fullest[at].equals(least_full) { best.push(x) }
  }

  Span { low: least(best), high: greatest(best) }.middle()
}
