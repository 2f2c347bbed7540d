// No ray of the light strays further from the axis than both of its edge rays.
//
// A ray that leaves the object at the height h and meets the first lens at t is a mix of two fixed
// rays, so it meets a later lens at hα + tβ. That's largest when h and t are at their limits.
part of light

proof fn edges_are_outermost(
  beam: Beam,
  layout: Layout,
  upper: ModelRay,
  lower: ModelRay,
  inverse: Number,
) {
  spec k = layout.radicand()
  spec top = beam.field.number().half()
  spec edge = (beam.width else layout.lenses[0].diameter).number().half()

  require inverse.is_in(k), inverse.times(layout.gaps[0].number()) == Number.of(1)
  require upper == aimed(top, edge, inverse), lower == aimed(top, edge.negated(), inverse)

  claim beam.are_edges(layout, upper, lower)

  meets_its_aim(layout, top, edge, inverse)
  meets_its_aim(layout, top, edge.negated(), inverse)
  sign_of_half(beam.field.number())
  sign_of_half((beam.width else layout.lenses[0].diameter).number())
  sign_of_negation(edge)
  negate(edge, edge)
  at_most_itself(top)
  at_most_itself(edge)
  prove beam.has_ray(layout, upper) and beam.has_ray(layout, lower)
  prove every at in 0..layout.lenses.size {
    every radius: Number {
      if radius.is_in(k) {
        beam.stays_within(layout, at, radius)
          == (distance_from_axis(layout, upper, at).at_most(radius)
            and distance_from_axis(layout, lower, at).at_most(radius))
      }
    }
  } by {
    if distance_from_axis(layout, upper, at).at_most(radius)
        and distance_from_axis(layout, lower, at).at_most(radius) {
      prove every ray: ModelRay {
        if beam.has_ray(layout, ray) { distance_from_axis(layout, ray, at).at_most(radius) }
      } by {
        between_the_edges(layout, ray, top, edge, inverse, at, radius)
      }
    }
  }
}

// The ray from one height on the object to another on the first lens. `inverse` is one over the
// distance between them.
spec fn aimed(from: Number, to: Number, inverse: Number) -> ModelRay {
  ModelRay { height: from, slope: to.minus(from).times(inverse) }
}

proof fn meets_its_aim(layout: Layout, from: Number, to: Number, inverse: Number) {
  spec k = layout.radicand()

  require from.is_in(k), to.is_in(k), inverse.is_in(k)
  require inverse.times(layout.gaps[0].number()) == Number.of(1)

  claim layout.model_ray(aimed(from, to, inverse), 0).height == to

  divide(to.minus(from), layout.gaps[0].number(), inverse)
  commute(from, to.minus(from))
  move_term(to, from)
}

pub spec fn from_object(inverse: Number) -> ModelRay {
  ModelRay { height: Number.of(1), slope: inverse.negated() }
}

pub spec fn to_lens(inverse: Number) -> ModelRay {
  ModelRay { height: Number.of(0), slope: inverse }
}

proof fn height_is_a_mix(layout: Layout, ray: ModelRay, inverse: Number, at: Int) {
  spec k = layout.radicand()
  spec (h, t) = (ray.height, layout.model_ray(ray, 0).height)

  require ray.is_in(k), inverse.is_in(k), 0 <= at < layout.lenses.size
  require inverse.times(layout.gaps[0].number()) == Number.of(1)

  claim layout.model_ray(ray, at).height == mix(
    h,
    layout.model_ray(from_object(inverse), at).height,
    t,
    layout.model_ray(to_lens(inverse), at).height,
  )

  distance = layout.gaps[0].number()
  prove ray == mix_rays(h, from_object(inverse), t, to_lens(inverse)) by {
    zero_and_one(h)
    zero_and_one(t)
    distribute(inverse, h, ray.slope.times(distance))
    divide(ray.slope, distance, inverse)
    negate(h, inverse)
    commute(h.times(inverse).negated(), t.times(inverse))
    move_term(h.times(inverse), ray.slope)
  }

  stays_mixed(layout, h, from_object(inverse), t, to_lens(inverse), at)
}

proof fn between_the_edges(
  layout: Layout,
  ray: ModelRay,
  top: Number,
  edge: Number,
  inverse: Number,
  at: Int,
  radius: Number,
) {
  spec k = layout.radicand()
  spec (upper, lower) = (aimed(top, edge, inverse), aimed(top, edge.negated(), inverse))

  require ray.is_in(k), top.is_in(k), edge.is_in(k), inverse.is_in(k), radius.is_in(k)
  require 0 <= at < layout.lenses.size, inverse.times(layout.gaps[0].number()) == Number.of(1)
  require ray.height.abs().at_most(top), distance_from_axis(layout, ray, 0).at_most(edge)
  require distance_from_axis(layout, upper, at).at_most(radius),
    distance_from_axis(layout, lower, at).at_most(radius)

  claim distance_from_axis(layout, ray, at).at_most(radius)

  meets_its_aim(layout, top, edge, inverse)
  meets_its_aim(layout, top, edge.negated(), inverse)
  height_is_a_mix(layout, ray, inverse, at)
  height_is_a_mix(layout, upper, inverse, at)
  height_is_a_mix(layout, lower, inverse, at)
  alpha = layout.model_ray(from_object(inverse), at).height
  beta = layout.model_ray(to_lens(inverse), at).height
  largest_at_an_edge(top, alpha, edge, beta, radius, k)
  mix_is_within(ray.height, top, alpha, layout.model_ray(ray, 0).height, edge, beta, radius, k)
}

proof fn largest_at_an_edge(
  top: Number,
  a: Number,
  edge: Number,
  b: Number,
  radius: Number,
  k: Int,
) {
  require every n in [top, a, edge, b, radius] { n.is_in(k) }
  require mix(top, a, edge, b).abs().at_most(radius)
  require mix(top, a, edge.negated(), b).abs().at_most(radius)
  claim mix(top, a.abs(), edge, b.abs()).at_most(radius)

  within(mix(top, a, edge, b), radius)
  within(mix(top, a, edge.negated(), b), radius)
  negate(edge, b)
  negate(b, b)
  algebra.mix_of_negations(top, a, edge, b, k)
  algebra.mix_of_negations(top, a, edge, b.negated(), k)
}

proof fn mix_is_within(
  h: Number,
  top: Number,
  a: Number,
  t: Number,
  edge: Number,
  b: Number,
  radius: Number,
  k: Int,
) {
  spec largest = mix(top, a.abs(), edge, b.abs())

  require every n in [h, top, a, t, edge, b, radius] { n.is_in(k) }
  require h.abs().at_most(top), t.abs().at_most(edge), largest.at_most(radius)

  claim mix(h, a, t, b).abs().at_most(radius)

  spec (first, second) = (h.times(a), t.times(b))
  product_is_within(h, top, a)
  product_is_within(t, edge, b)
  add_sides(first, top.times(a.abs()), second, edge.times(b.abs()), k)
  add_sides(first.negated(), top.times(a.abs()), second.negated(), edge.times(b.abs()), k)
  negate(first, second)
  chain(mix(h, a, t, b).abs(), largest, radius)
}

pub proof fn product_is_within(h: Number, top: Number, a: Number) {
  require algebra.can_combine(h, top, a), h.abs().at_most(top)
  claim h.times(a).at_most(top.times(a.abs())) and h.times(a).negated().at_most(top.times(a.abs()))

  within(h, top)
  sign_of_negation(a)
  scale_sides(a.abs(), h, top)
  scale_sides(a.abs(), h.negated(), top)
  commute(a.abs(), top)
  negate(a, h)
  negate(a.negated(), h)
}

// Some ray of the light gets this far from the axis, and none gets further.
pub proof fn has_furthest_ray(
  layout: Layout,
  field: Number,
  width: Number,
  inverse: Number,
  at: Int,
) {
  spec k = layout.radicand()
  spec (top, edge) = (field.half(), width.half())
  spec alpha = layout.model_ray(from_object(inverse), at).height
  spec beta = layout.model_ray(to_lens(inverse), at).height
  spec furthest = mix(top, alpha.abs(), edge, beta.abs())

  require field.is_in(k), width.is_in(k), inverse.is_in(k), field.sign() >= 0, width.sign() >= 0
  require 0 <= at < layout.lenses.size, inverse.times(layout.gaps[0].number()) == Number.of(1)

  claim every ray: ModelRay {
    if is_in_light(layout, ray, field, width) {
      distance_from_axis(layout, ray, at).at_most(furthest)
    }
  } by {
    height_is_a_mix(layout, ray, inverse, at)
    at_most_itself(furthest)
    mix_is_within(ray.height, top, alpha, layout.model_ray(ray, 0).height, edge, beta, furthest, k)
  }

  claim any ray: ModelRay {
    is_in_light(layout, ray, field, width) and distance_from_axis(layout, ray, at) == furthest
  }

  spec (from, to) = (toward(top, alpha), toward(edge, beta))
  spec outermost = aimed(from, to, inverse)
  sign_of_half(field)
  adds_its_size(top, alpha)
  adds_its_size(edge, beta)
  meets_its_aim(layout, from, to, inverse)
  height_is_a_mix(layout, outermost, inverse, at)
  inequalities.sign_of_sum(top.times(alpha.abs()), edge.times(beta.abs()))
  prove is_in_light(layout, outermost, field, width)
    and distance_from_axis(layout, outermost, at) == furthest
}

// A distance from the axis, taken on the same side as `side`.
spec fn toward(distance: Number, side: Number) -> Number {
  if side.sign() < 0 { distance.negated() } else { distance }
}

proof fn adds_its_size(distance: Number, side: Number) {
  require distance.can_combine(side), distance.sign() >= 0
  claim toward(distance, side).times(side) == distance.times(side.abs())
  claim toward(distance, side).abs().at_most(distance) and distance.times(side.abs()).sign() >= 0

  negate(distance, side)
  sign_of_negation(distance)
  inequalities.sign_of_product(distance, side.abs())
  at_most_itself(distance)
  if distance.sign() == 0 { chain(distance.negated(), Number.of(0), distance) }
}

proof fn passage_from_edges(
  passage: Passage,
  layout: Layout,
  beam: Beam,
  at: Int,
  upper: ModelRay,
  lower: ModelRay,
) {
  require 0 <= at < layout.lenses.size, beam.are_edges(layout, upper, lower)

  spec (high, low) = (distance_from_axis(layout, upper, at), distance_from_axis(layout, lower, at))
  spec rim = layout.lenses[at].diameter.number().half()

  require passage.width.number().half() == if high.at_most(low) { low } else { high }
  require passage.clears == (high.at_most(rim) and low.at_most(rim))

  claim passage.describes(layout, beam, at)

  unfold beam.are_edges(layout, upper, lower)
  compare(high, low)
  at_most_itself(high)
  at_most_itself(low)
  prove beam.stays_within(layout, at, passage.width.number().half())
  prove passage.clears == beam.stays_within(layout, at, rim)
  unfold passage.describes(layout, beam, at)
}

proof fn clears_at_each_lens(light: Light, layout: Layout, beam: Beam) {
  require light.describes(layout, beam)
  claim (every passage in light.passages { passage.clears }) == beam.clears_every_rim(layout)

  prove every at, lens in layout.lenses {
    light.passages[at].clears == beam.stays_within(layout, at, lens.diameter.number().half())
  }
}
