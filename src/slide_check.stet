// Checks the ranges that a sliding telescope is offered with. Like `judge`, it doesn't trust the
// code that found them. It only tries a few places in a range, and it's proved that the rest
// follows.
part proofs/between_ends, proofs/best_place

import ./algebra {
  commute, distribute, divide, negate, regroup_product, mix, mix_of_multiples, mix_of_negations,
  mix_of_sums, move_term, regroup_sum, zero_and_one,
}
import ./arrangement { Arrangement, does_job, forms_image, has_length, has_room, judge }
import ./inequalities {
  add_sides, at_most_itself, chain, compare, scale_sides, sign_of_negation, sign_of_product, within,
}
import ./light { Beam, Light, distance_from_axis, is_as_full, is_fullest, limits_light }
import ./number { Number }
import ./optics {
  Layout, ModelRay, Ray, Target, is_slid, mix_rays, mixed_after_gap, mixed_after_lens, stays_mixed,
  total,
}
import ./rim_bounds
import ./sliding { Span, Travel }
import ./surd { NonNegative, Positive, Surd }
import ./whole_object { passes_no_beam }

spec fn is_slid_within(moved: Layout, layout: Layout, span: Span) -> Bool {
  is_slid(moved, layout) and span.includes(moved.gaps[1].number())
}

// Everywhere in the span, the lenses form the image and their mounts fit.
pub spec fn works_throughout(span: Span, target: Target, layout: Layout) -> Bool {
  opaque

  every moved: Layout {
    if is_slid_within(moved, layout, span) { does_job(target, moved) }
  }
}

pub spec fn clears_throughout(span: Span, beam: Beam, layout: Layout) -> Bool {
  opaque

  every moved: Layout {
    if is_slid_within(moved, layout, span) { beam.clears_every_rim(moved) }
  }
}

// A ray from the object's center that passes every rim anywhere in the span does so here too. So no
// place in the span passes a wider beam.
pub spec fn is_best_for_center(span: Span, layout: Layout) -> Bool {
  opaque

  every moved: Layout {
    if is_slid_within(moved, layout, span) { is_as_good_for_center(layout, moved) }
  }
}

spec fn is_as_good_for_center(layout: Layout, other: Layout) -> Bool {
  opaque

  every slope: Number {
    if slope.is_in(0) and passes_center_ray(other, slope) { passes_center_ray(layout, slope) }
  }
}

// Whether the ray that leaves the object's center with this slope passes every rim.
spec fn passes_center_ray(layout: Layout, slope: Number) -> Bool {
  every at, lens in layout.lenses {
    distance_from_axis(layout, ModelRay { height: Number.of(0), slope }, at)
      .at_most(lens.diameter.number().half())
  }
}

// A beam from the whole object that clears every rim anywhere in the span does so here too.
pub spec fn is_best_for_whole_object(span: Span, field: NonNegative, layout: Layout) -> Bool {
  opaque

  every moved: Layout {
    every width: Positive {
      beam = Beam { field, width }
      if is_slid_within(moved, layout, span) and beam.clears_every_rim(moved) {
        beam.clears_every_rim(layout)
      }
    }
  }
}

// The object's center decides only if there's no field, or no beam from all of it gets through.
spec fn is_best_placed(span: Span, field: NonNegative, layout: Layout) -> Bool {
  if field.number() == Number.of(0) { return is_best_for_center(span, layout) }
  is_best_for_whole_object(span, field, layout)
    and (not passes_no_beam(layout, field.number()) or is_best_for_center(span, layout))
}

pub spec fn is_safe(offered: Travel?, target: Target, beam: Beam, layout: Layout) -> Bool {
  travel = offered else return true
  if not works_throughout(travel.fits, target, layout) { return false }
  span = travel.clears else return is_best_placed(travel.fits, beam.field, layout)
  works_throughout(span, target, layout) and clears_throughout(span, beam, layout)
}

pub fn passes(travel: Travel, target: Target, beam: Beam, layout: Layout) -> Bool {
  require layout.lenses.size == 3
  claim if result {
    does_job(target, layout) and is_safe(travel, target, beam, layout)
  }

  if judge(target, layout) is not :accepted(_) { return false }
  if not works_at_ends(travel.fits, target, layout) { return false }
  span = travel.clears else return is_in_best_place(travel.fits, beam.field, layout)
  works_at_ends(span, target, layout) and clears_at_ends(span, beam, layout)
}

fn works_at_ends(span: Span, target: Target, layout: Layout) -> Bool {
  require layout.lenses.size == 3
  claim if result { works_throughout(span, target, layout) }

  first = slid_to(span.low, layout) else return false
  last = slid_to(span.high, layout) else return false
  if judge(target, first) is not :accepted(_) or judge(target, last) is not :accepted(_) {
    return false
  }

  // It's this that keeps the image in focus between the ends, though the last gap changes.
  if not leaves_alike(first, last, Ray.axial()) or not leaves_alike(first, last, Ray.parallel()) {
    return false
  }

  proof works_between(span, target, layout, first, last)
  true
}

fn leaves_alike(first: Layout, last: Layout, ray: Ray) -> Bool {
  claim result == (exit_slope(first, ray.model()) == exit_slope(last, ray.model()))

  first.at_image(ray).slope.equals(last.at_image(ray).slope)
}

spec fn exit_slope(layout: Layout, ray: ModelRay) -> Number {
  layout.model_ray(ray, layout.lenses.size).slope
}

fn clears_at_ends(span: Span, beam: Beam, layout: Layout) -> Bool {
  require layout.lenses.size == 3
  claim if result { clears_throughout(span, beam, layout) }

  first = slid_to(span.low, layout) else return false
  last = slid_to(span.high, layout) else return false
  if not Light.through(first, beam).clears() or not Light.through(last, beam).clears() {
    return false
  }

  proof clears_between(span, beam, layout, first, last)
  true
}

fn is_in_best_place(span: Span, field: NonNegative, layout: Layout) -> Bool {
  require layout.lenses.size == 3
  claim if result { is_best_placed(span, field, layout) }

  if field.is_zero() { return center_dims_toward_ends(span, layout) }

  limit = whole_object.limit_of(layout, field)
  if limit is :no_beam(_) and not center_dims_toward_ends(span, layout) { return false }

  // The telescope's own place usually shows it. If no beam passes, or the image just fills a lens
  // at a focus, it takes a place where that lens's room runs out.
  bounds = rim_bounds.bounds_for(layout, field)
  radius = limit.width().half()
  prove every width: Positive {
    if width.number().at_most(limit.width().number()) {
      Beam { field, width }.clears_every_rim(layout)
    }
  } by {
    at_most_itself(width.number())
  }

  var pivots: List<Surd> = [layout.gaps[1]]
  pivots.append(rim_bounds.closings(bounds))
  for pivot in pivots {
    if rim_bounds.rule_out_wider_beams(bounds, radius, pivot, span.low, span.high) {
      proof {
        inequalities.sign_of_zero()
        inequalities.sign_of_half(limit.width().number())
        best_for_whole_object_if_unbeaten(span, field, layout, limit.width().number())
      }

      return true
    }
  }

  false
}

fn center_dims_toward_ends(span: Span, layout: Layout) -> Bool {
  require layout.lenses.size == 3
  claim if result { is_best_for_center(span, layout) }

  if not layout.is_rational() { return false }
  first = slid_to(span.low, layout) else return false
  last = slid_to(span.high, layout) else return false
  before = stop_that_fills(layout, first) else return false
  after = stop_that_fills(layout, last) else return false
  proof best_for_center_between(span, layout, first, before, last, after)
  true
}

// Finds a lens that limits the light, and gets no emptier on the way to this end of the slide.
fn stop_that_fills(layout: Layout, end: Layout) -> Size? {
  require layout.lenses.size == 3, end.lenses.size == 3
  claim if result is some(stop) { fills_toward(layout, end, stop) }

  (here, there) = (layout.follow(Ray.axial()), end.follow(Ray.axial()))
  for at in 0..3 {
    (near, far) = (here[at].height, there[at].height)
    moves_out = if near.sign() < 0 { far.at_most(near) } else { near.at_most(far) }
    if moves_out and limits_light(layout, at) { return at }
  }

  none
}

// Returns none if a gap isn't a fraction.
fn slid_to(first_gap: Surd, layout: Layout) -> Layout? {
  require layout.lenses.size == 3
  claim if result is some(moved) { is_end(moved, layout, first_gap) }

  var gaps: List<Surd> = [layout.gaps[0], first_gap, layout.gaps[2]]
  ahead = Surd.of(0).plus(gaps[0]).plus(gaps[1]).plus(gaps[2])
  length = layout.length()
  gaps.push(length.minus(ahead).reduced())
  moved = Layout { lenses: layout.lenses, gaps }
  proof {
    total_of_four(moved.gaps)
    commute(ahead.number(), moved.gaps[3].number())
    move_term(length.number(), ahead.number())
  }

  if moved.is_rational() { moved } else { none }
}
