// Works out whether the light gets past the rims, and which lens limits it.
part proofs/edge_rays

import ./algebra { commute, distribute, divide, halves, mix, move_term, negate, zero_and_one }
import ./inequalities {
  add_sides, at_most_itself, chain, compare, scale_sides, sign_of_half, sign_of_negation, within,
}
import ./number { Number }
import ./optics { Layout, ModelRay, Ray, mix_rays, stays_mixed }
import ./surd { NonNegative, Positive, Surd }

// The light is every ray from a disk on the object to a disk on the first lens. Both are given by
// their diameters. With no `width`, the light fills the first lens.
pub data Beam { field: NonNegative, width: Positive? }

pub fn Beam.width_in(self, layout: Layout) -> Positive { @width else layout.lenses[0].diameter }

// How far from the axis a ray meets a lens.
pub spec fn distance_from_axis(layout: Layout, ray: ModelRay, at: Int) -> Number {
  layout.model_ray(ray, at).height.abs()
}

// Whether a ray is part of the light. Its height and slope may be any fractions, or may use the
// layout's square root.
pub spec fn is_in_light(layout: Layout, ray: ModelRay, field: Number, width: Number) -> Bool {
  ray.is_in(layout.radicand())
    and ray.height.abs().at_most(field.half())
    and distance_from_axis(layout, ray, 0).at_most(width.half())
}

pub spec fn Beam.has_ray(self, layout: Layout, ray: ModelRay) -> Bool {
  is_in_light(layout, ray, @field.number(), (@width else layout.lenses[0].diameter).number())
}

// Whether every ray of the light meets a lens within this distance of the axis.
pub spec fn Beam.stays_within(self, layout: Layout, at: Int, radius: Number) -> Bool {
  opaque

  every ray: ModelRay {
    if @has_ray(layout, ray) { distance_from_axis(layout, ray, at).at_most(radius) }
  }
}

pub spec fn Beam.clears_every_rim(self, layout: Layout) -> Bool {
  every at, lens in layout.lenses { @stays_within(layout, at, lens.diameter.number().half()) }
}

// The rays from the top of the object to the top and the bottom of the beam.
pub fn Beam.edge_rays(self, layout: Layout) -> [Ray; 2] {
  claim @are_edges(layout, result[0].model(), result[1].model())

  height = @field.half()
  radius = @width_in(layout).half()
  per_millimeter = layout.gaps[0].reciprocal()
  upper = Ray { height, slope: radius.minus(height).times(per_millimeter) }
  lower = Ray { height, slope: radius.negated().minus(height).times(per_millimeter) }
  proof edges_are_outermost(self, layout, upper.model(), lower.model(), per_millimeter.number())
  [upper, lower]
}

// Both rays are part of the light, and no other ray of it strays further from the axis.
pub spec fn Beam.are_edges(self, layout: Layout, upper: ModelRay, lower: ModelRay) -> Bool {
  opaque

  @has_ray(layout, upper) and @has_ray(layout, lower) and every at in 0..layout.lenses.size {
    every radius: Number {
      if radius.is_in(layout.radicand()) {
        @stays_within(layout, at, radius)
          == (distance_from_axis(layout, upper, at).at_most(radius)
            and distance_from_axis(layout, lower, at).at_most(radius))
      }
    }
  }
}

// Any ray of the light is a mix of these two. So at each lens, one says how far out the object's
// size takes the light, and the other how far the beam's width does.
pub data UnitRays {
  for_field: Ray,  // 1 mm off the axis at the object, and on it at the first lens.
  for_beam: Ray,   // On the axis at the object, and 1 mm off it at the first lens.
}

pub fn UnitRays.of(layout: Layout) -> UnitRays {
  per_millimeter = layout.gaps[0].reciprocal()
  UnitRays {
    for_field: Ray { height: Surd.of(1), slope: per_millimeter.negated() },
    for_beam: Ray { height: Surd.of(0), slope: per_millimeter },
  }
}

pub data Passage {
  width: Surd,   // The diameter of the light at this lens, if no earlier rim had clipped it.
  clears: Bool,  // A ray that just grazes the rim counts as clear.
}

spec fn Passage.describes(self, layout: Layout, beam: Beam, at: Int) -> Bool {
  opaque

  radius = @width.number().half()
  0 <= at < layout.lenses.size
    and @clears == beam.stays_within(layout, at, layout.lenses[at].diameter.number().half())
    and beam.stays_within(layout, at, radius)
    and any ray: ModelRay {
      beam.has_ray(layout, ray) and distance_from_axis(layout, ray, at) == radius
    }
}

// Returns a Passage for each lens.
fn passages(layout: Layout, beam: Beam) -> List<Passage> {
  claim result.size == layout.lenses.size
  claim every at, passage in result { passage.describes(layout, beam, at) }

  edges = beam.edge_rays(layout)
  upper = layout.follow(edges[0])
  lower = layout.follow(edges[1])
  var found = List<Passage>()
  for at, lens in layout.lenses {
    passage = passage_through(lens.diameter, upper[at].height.abs(), lower[at].height.abs())
    proof passage_from_edges(passage, layout, beam, at, edges[0].model(), edges[1].model())
    found.push(passage)
  }

  found
}

fn passage_through(diameter: Surd, upper: Surd, lower: Surd) -> Passage {
  rim = diameter.half()
  radius = if upper.at_most(lower) { lower } else { upper }
  proof halves(radius.number())
  Passage { width: radius.plus(radius), clears: upper.at_most(rim) and lower.at_most(rim) }
}

// Light from the object's center fills at least as large a share of this lens as of any other.
pub spec fn is_fullest(layout: Layout, at: Int) -> Bool {
  every other in 0..layout.lenses.size { is_as_full(layout, at, other) }
}

pub spec fn is_as_full(layout: Layout, at: Int, other: Int) -> Bool {
  opaque

  0 <= at < layout.lenses.size
    and 0 <= other < layout.lenses.size
    and distance_from_axis(layout, ModelRay.axial(), other)
      .times(layout.lenses[at].diameter.number())
      .at_most(
        distance_from_axis(layout, ModelRay.axial(), at)
          .times(layout.lenses[other].diameter.number())
      )
}

// Whether this lens is the aperture stop. More than one is if they tie.
pub fn limits_light(layout: Layout, at: Size) -> Bool {
  require at < layout.lenses.size
  claim result == is_fullest(layout, at)

  rays = layout.follow(Ray.axial())
  for other, lens in layout.lenses {
    invariant every earlier in 0..other { is_as_full(layout, at, earlier) }

    other_share = rays[other].height.abs().times(layout.lenses[at].diameter)
    share = rays[at].height.abs().times(lens.diameter)
    prove is_as_full(layout, at, other) == other_share.number().at_most(share.number())
    if not other_share.at_most(share) { return false }
  }

  true
}

pub data Light {
  passages: List<Passage>,
  is_stop: List<Bool>,
  widest_beam: Surd,  // From the object's center, and measured at the first lens.
}

// Whether all that this says is true of the beam in this layout.
pub spec fn Light.describes(self, layout: Layout, beam: Beam) -> Bool {
  opaque

  @passages.size == layout.lenses.size
    and (every at, passage in @passages { passage.describes(layout, beam, at) })
    and @is_stop.size == layout.lenses.size
    and (every at, is_named in @is_stop { is_named == is_fullest(layout, at) })
    and any at, lens in layout.lenses {
      // The axial ray meets the first lens at the height `gaps[0]`.
      @is_stop[at]
        and @widest_beam.number().times(distance_from_axis(layout, ModelRay.axial(), at))
          == lens.diameter.number().times(layout.gaps[0].number())
    }
}

pub fn Light.through(layout: Layout, beam: Beam) -> Light {
  claim result.describes(layout, beam)

  is_stop = List.filled_by(layout.lenses.size, at => limits_light(layout, at))
  stop = is_stop.find(true) else panic("some lens is the fullest")
  height = layout.follow(Ray.axial())[stop].height.abs()
  Light {
    passages: passages(layout, beam),
    is_stop,
    widest_beam: layout.lenses[stop].diameter.times(layout.gaps[0]).over(height),
  }
}

pub fn Light.clears(self) -> Bool {
  claim every layout: Layout {
    every beam: Beam {
      if @describes(layout, beam) { result == beam.clears_every_rim(layout) }
    }
  } by {
    clears_at_each_lens(self, layout, beam)
  }

  @passages.all(passage => passage.clears)
}
