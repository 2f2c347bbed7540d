// On the way to each end of a slide, one of the lenses that limit the light only gets fuller. So a
// ray that passes that lens anywhere on that side passes it here, where no other lens is fuller.
part of slide_check

spec fn axial_height(layout: Layout, at: Int) -> Number {
  layout.model_ray(ModelRay.axial(), at).height
}

// Whether `far` is on the same side of zero as `near`, and no closer to it.
spec fn is_further_out(near: Number, far: Number) -> Bool {
  if near.sign() < 0 { far.at_most(near) } else { near.at_most(far) }
}

spec fn fills_toward(layout: Layout, end: Layout, stop: Int) -> Bool {
  0 <= stop < 3
    and is_fullest(layout, stop)
    and is_further_out(axial_height(layout, stop), axial_height(end, stop))
}

proof fn best_for_center_between(
  span: Span,
  layout: Layout,
  first: Layout,
  before: Int,
  last: Layout,
  after: Int,
) {
  require layout.radicand() == 0, is_end(first, layout, span.low), is_end(last, layout, span.high)
  require fills_toward(layout, first, before), fills_toward(layout, last, after)
  claim is_best_for_center(span, layout)

  prove every moved: Layout {
    if is_slid_within(moved, layout, span) { is_as_good_for_center(layout, moved) }
  } by {
    spec (x, here) = (moved.gaps[1].number(), layout.gaps[1].number())
    compare(x, here)
    if x.at_most(here) {
      lies_between(moved, layout, first, layout)
      spec (p, q) = shares(x, span.low.number(), here)
      rays_between(moved, p, first, q, layout, ModelRay.axial(), before)
      stays_further_out(p, axial_height(first, before), q, axial_height(layout, before))
      fuller_is_dimmer(layout, moved, before)
    } else {
      lies_between(moved, layout, layout, last)
      spec (p, q) = shares(x, here, span.high.number())
      rays_between(moved, p, layout, q, last, ModelRay.axial(), after)
      commute(p, q)
      commute(p.times(axial_height(layout, after)), q.times(axial_height(last, after)))
      stays_further_out(q, axial_height(last, after), p, axial_height(layout, after))
      fuller_is_dimmer(layout, moved, after)
    }
  }
}

proof fn stays_further_out(p: Number, far: Number, q: Number, near: Number) {
  require are_shares(p, q), far.is_in(0), near.is_in(0), is_further_out(near, far)
  claim near.abs().at_most(mix(p, far, q, near).abs())

  between = mix(p, far, q, near)
  mix_of_one(p, q, near)
  at_most_itself(near)
  at_most_itself(between.abs())
  within(between, between.abs())
  if near.sign() < 0 {
    mix_keeps_order(p, far, near, q, near, near)
    compare(between, near)
    chain(near.negated(), between.negated(), between.abs())
  } else {
    mix_keeps_order(p, near, far, q, near, near)
    chain(near, between, between.abs())
  }
}

proof fn fuller_is_dimmer(layout: Layout, moved: Layout, stop: Int) {
  require layout.radicand() == 0, moved.radicand() == 0, moved.lenses == layout.lenses
  require 0 <= stop < layout.lenses.size, is_fullest(layout, stop)
  require axial_height(layout, stop).abs().at_most(axial_height(moved, stop).abs())
  claim is_as_good_for_center(layout, moved)

  prove every slope: Number {
    if slope.is_in(0) and passes_center_ray(moved, slope) { passes_center_ray(layout, slope) }
  } by {
    spec (near, far) = (axial_height(layout, stop).abs(), axial_height(moved, stop).abs())
    center_ray_is_scaled(moved, slope, stop)
    sign_of_negation(slope)
    scale_sides(slope.abs(), near, far)
    chain(
      slope.abs().times(near),
      slope.abs().times(far),
      layout.lenses[stop].diameter.number().half(),
    )

    prove every at, lens in layout.lenses {
      distance_from_axis(layout, ModelRay { height: Number.of(0), slope }, at)
        .at_most(lens.diameter.number().half())
    } by {
      center_ray_is_scaled(layout, slope, at)
      unfold is_as_full(layout, stop, at)
      passes_the_emptier(
        slope.abs(),
        near,
        layout.lenses[stop].diameter.number(),
        axial_height(layout, at).abs(),
        lens.diameter.number(),
      )
    }
  }
}

proof fn center_ray_is_scaled(layout: Layout, slope: Number, at: Int) {
  require layout.radicand() == 0, slope.is_in(0), 0 <= at < layout.lenses.size
  claim distance_from_axis(layout, ModelRay { height: Number.of(0), slope }, at)
    == slope.abs().times(axial_height(layout, at).abs())

  height = axial_height(layout, at)
  stays_mixed(layout, slope, ModelRay.axial(), Number.of(0), ModelRay.axial(), at)
  zero_and_one(slope)
  zero_and_one(Number.of(0))
  zero_and_one(height)
  zero_and_one(slope.times(height))
  if slope.sign() == 0 { inequalities.fraction_with_no_sign(slope) }
  if height.sign() == 0 { inequalities.fraction_with_no_sign(height) }
  inequalities.size_of_product(slope, height)
}

// A ray that passes one lens passes any other that it fills no more.
proof fn passes_the_emptier(
  slope: Number,
  height: Number,
  diameter: Number,
  other_height: Number,
  other_diameter: Number,
) {
  require every n in [slope, height, diameter, other_height, other_diameter] { n.is_in(0) }
  require slope.sign() >= 0, diameter.sign() > 0, other_diameter.sign() > 0
  require other_height.times(diameter).at_most(height.times(other_diameter))
  require slope.times(height).at_most(diameter.half())
  claim slope.times(other_height).at_most(other_diameter.half())

  scale_sides(slope, other_height.times(diameter), height.times(other_diameter))
  regroup_product(slope, other_height, diameter)
  regroup_product(slope, height, other_diameter)
  inequalities.cancel_sides(other_diameter, slope.times(height), diameter.half())
  algebra.half_of_product(diameter, other_diameter)
  commute(diameter, other_diameter.half())
  chain(
    slope.times(other_height).times(diameter),
    slope.times(height).times(other_diameter),
    other_diameter.half().times(diameter),
  )

  inequalities.cancel_sides(diameter, slope.times(other_height), other_diameter.half())
}

proof fn best_for_whole_object_if_unbeaten(
  span: Span,
  field: NonNegative,
  layout: Layout,
  widest: Number,
) {
  require rim_bounds.is_unbeaten(
    widest.half(),
    layout,
    field,
    span.low.number(),
    span.high.number(),
  )
  require every width: Positive {
    if width.number().at_most(widest) { Beam { field, width }.clears_every_rim(layout) }
  }

  claim is_best_for_whole_object(span, field, layout)

  prove every width: Positive {
    if width.number().half().at_most(widest.half()) { width.number().at_most(widest) }
  } by {
    spec (radius, most) = (width.number().half(), widest.half())
    add_sides(radius, most, radius, most, widest.radicand())
    algebra.halves(width.number())
    algebra.halves(widest)
  }
}
