// Finds the widest beam that gets the light from the whole object past every rim.
//
// At each lens, the light's outermost ray is some way out for the object's size alone, and moves
// further in step with the beam's width.
part proofs/allowances

import ./algebra { commute, half_of_product, mix, negate, regroup_sum }
import ./inequalities {
  at_most_itself, cancel_sides, chain, compare, sign_of_half, sign_of_negation, sign_of_product,
}
import ./light {
  Beam, UnitRays, distance_from_axis, from_object, has_furthest_ray, is_in_light, to_lens,
}
import ./number { Number }
import ./optics { Layout, ModelRay }
import ./surd { NonNegative, Surd, can_be_ordered, is_least, least }

// Each list has an entry for each lens.
pub type Limit =
  | widest_beam(width: Surd, is_grazed: List<Bool>)  // The width is measured at the first lens.
  | no_beam(always_clips: List<Bool>)

// No beam counts as one of no width.
pub fn Limit.width(self) -> Surd {
  if self is :widest_beam(width, _) { width } else { Surd.of(0) }
}

// Unlike a Beam's, this width may use the layout's square root, as the limit itself often does.
spec fn is_width(layout: Layout, width: Number) -> Bool {
  width.is_in(layout.radicand()) and width.sign() > 0
}

spec fn rim(layout: Layout, at: Int) -> Number {
  claim result.is_in(0)

  if 0 <= at < layout.lenses.size {
    layout.lenses[at].diameter.number().half()
  } else {
    Number.of(0)
  }
}

// Whether no ray of the light passes outside this lens's rim.
spec fn clears(layout: Layout, field: Number, width: Number, at: Int) -> Bool {
  opaque

  every ray: ModelRay {
    if is_in_light(layout, ray, field, width) {
      distance_from_axis(layout, ray, at).at_most(rim(layout, at))
    }
  }
}

spec fn reaches_rim(layout: Layout, field: Number, width: Number, at: Int) -> Bool {
  opaque

  any ray: ModelRay {
    is_in_light(layout, ray, field, width)
      and rim(layout, at).at_most(distance_from_axis(layout, ray, at))
  }
}

spec fn clips_every_beam(layout: Layout, field: Number, at: Int) -> Bool {
  opaque

  every width: Number {
    if is_width(layout, width) { not clears(layout, field, width, at) }
  }
}

pub spec fn passes_no_beam(layout: Layout, field: Number) -> Bool {
  any at in 0..layout.lenses.size { clips_every_beam(layout, field, at) }
}

// Any beam up to this one clears every rim, and any wider one is clipped.
spec fn is_widest(layout: Layout, field: Number, widest: Number) -> Bool {
  opaque

  is_width(layout, widest) and every width: Number {
    if is_width(layout, width) {
      width.at_most(widest)
        == every at in 0..layout.lenses.size { clears(layout, field, width, at) }
    }
  }
}

spec fn Limit.describes(self, layout: Layout, field: Number) -> Bool {
  match self {
    :widest_beam(width, is_grazed) => is_widest(layout, field, width.number())
      and is_grazed.size == layout.lenses.size
      and every at, is_named in is_grazed {
        is_named == reaches_rim(layout, field, width.number(), at)
      }
    :no_beam(always_clips) => always_clips.has(true)
      and always_clips.size == layout.lenses.size
      and every at, is_named in always_clips { is_named == clips_every_beam(layout, field, at) }
  }
}

pub fn limit_of(layout: Layout, field: NonNegative) -> Limit {
  claim result.describes(layout, field.number())
  claim (result is :no_beam(_)) == passes_no_beam(layout, field.number())
  claim if result is :widest_beam(width, _) { is_width(layout, width.number()) }

  // It agrees with the verdict that any --beam would get at these gaps.
  claim every beam: Beam {
    if beam.field.number() == field.number() and beam.width is some(given) {
      beam.clears_every_rim(layout)
        == (result is :widest_beam(width, _) and given.number().at_most(width.number()))
    }
  } by {
    agrees_with_verdicts(result, layout, beam)
  }

  allowed = allowances(layout, field)
  always_clips = allowed.map(allowance => allowance is :nothing)
  prove every at, is_named in always_clips {
    is_named == clips_every_beam(layout, field.number(), at)
  } by {
    allows_some_beam(allowed[at], layout, field.number(), at)
  }

  if always_clips.has(true) { return :no_beam(always_clips) }

  // The first lens is never at a focus, so there's at least one of these.
  limits = allowed.filter_map(allowance => allowance.limit())
  widest = least(limits)
  proof least_is_widest(allowed, limits, layout, field.number(), widest.number())
  is_grazed = allowed.map(allowance => match allowance {
    :up_to(limit) => limit.at_most(widest)
    :any_width(is_full) => is_full
    :nothing => true
  })

  :widest_beam(widest, is_grazed)
}

// The beams that one lens lets past.
type Allowance =
  | up_to(Surd)
  | any_width(is_full: Bool)  // The lens is at a focus, where the light is as wide as the image.
  | nothing

fn Allowance.limit(self) -> Surd? {
  if self is :up_to(limit) { limit } else { none }
}

fn allowances(layout: Layout, field: NonNegative) -> List<Allowance> {
  claim result.size == layout.lenses.size
  claim every at, allowance in result { allowance.describes(layout, field.number(), at) }

  rays = UnitRays.of(layout)
  spec inverse = rays.for_beam.slope.number()
  (for_field, for_beam) = (layout.follow(rays.for_field), layout.follow(rays.for_beam))
  var found = List<Allowance>()
  for at, lens in layout.lenses {
    room = lens.diameter.half().minus(field.half().times(for_field[at].height.abs()))
    rate = for_beam[at].height.abs().half()
    proof room_from_rays(layout, field.number(), inverse, at)
    allowance = allowance_for(room, rate)
    proof allowance_from_room(allowance, room.number(), rate.number(), layout, field.number(), at)
    found.push(allowance)
  }

  found
}

// The narrowest beam leaves this much room to the rim, and each millimeter more takes up `rate`.
fn allowance_for(room: Surd, rate: Surd) -> Allowance {
  claim result.follows_from(room.number(), rate.number())

  if rate.sign() == 0 and room.sign() >= 0 { return :any_width(room.sign() == 0) }
  if room.sign() > 0 { :up_to(room.over(rate)) } else { :nothing }
}
