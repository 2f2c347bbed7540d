// A beam that clears keeps to every bound. If a ray of some radius is outside a bound all along one
// side of the pivot, or on it and not at a focus, then a wider beam can't clear on that side.
part of rim_bounds

// Whether the line gives this ray's height at a lens, wherever the telescope is.
spec fn is_height(line: Polynomial, layout: Layout, ray: ModelRay, at: Int) -> Bool {
  opaque

  line.size() <= 2 and every moved: Layout {
    if is_slid(moved, layout) {
      line.value_at(moved.gaps[1].number()) == moved.model_ray(ray, at).height
    }
  }
}

proof fn bound_from_rays(
  bound: Bound,
  for_field: Polynomial,
  edge: Number,
  layout: Layout,
  field: NonNegative,
  inverse: Number,
  at: Int,
) {
  spec top = field.number().half()

  require layout.lenses.size == 3, 0 <= at < 3, edge == top or edge == top.negated()
  require inverse.radicand() == layout.gaps[0].number().radicand()
  require inverse.times(layout.gaps[0].number()) == Number.of(1)
  require is_height(for_field, layout, from_object(inverse), at)
  require is_height(bound.rate, layout, to_lens(inverse), at)

  spec rim = layout.lenses[at].diameter.number().half()

  require bound.room.size() <= 2,
    every x: Number {
      bound.room.value_at(x) == rim.minus(for_field.value_at(x).times(edge))
    }

  claim bound.is_true(layout, field)

  prove every moved: Layout {
    every width: Positive {
      if is_slid(moved, layout) and Beam { field, width }.clears_every_rim(moved) {
        bound.allows(width.number().half(), moved.gaps[1].number())
      }
    }
  } by {
    spec alpha = moved.model_ray(from_object(inverse), at).height
    spec beta = moved.model_ray(to_lens(inverse), at).height
    furthest_clears(moved, field, width, inverse, at)
    sign_of_half(field.number())
    room_at_edge(edge, top, alpha, width.number().half().times(beta.abs()), rim)
  }
}

proof fn furthest_clears(
  layout: Layout,
  field: NonNegative,
  width: Positive,
  inverse: Number,
  at: Int,
) {
  require 0 <= at < layout.lenses.size, Beam { field, width }.clears_every_rim(layout)
  require inverse.is_in(0), inverse.times(layout.gaps[0].number()) == Number.of(1)

  spec rim = layout.lenses[at].diameter.number().half()
  spec (alpha, beta) = (
    distance_from_axis(layout, from_object(inverse), at),
    distance_from_axis(layout, to_lens(inverse), at),
  )
  claim mix(field.number().half(), alpha, width.number().half(), beta).at_most(rim)

  has_furthest_ray(layout, field.number(), width.number(), inverse, at)
  prove every ray: ModelRay {
    if is_in_light(layout, ray, field.number(), width.number()) {
      distance_from_axis(layout, ray, at).at_most(rim)
    }
  }
}

// One edge of the object leaves at least as much room as both do.
proof fn room_at_edge(edge: Number, top: Number, alpha: Number, taken: Number, rim: Number) {
  require every n in [top, alpha, taken, rim] { n.is_in(0) }
  require top.sign() >= 0, edge == top or edge == top.negated()
  require top.times(alpha.abs()).plus(taken).at_most(rim)
  claim taken.at_most(rim.minus(alpha.times(edge)))

  either_way(edge, top, alpha)
  at_most_itself(taken)
  add_sides(edge.times(alpha), top.times(alpha.abs()), taken, taken, 0)
  chain(edge.times(alpha).plus(taken), top.times(alpha.abs()).plus(taken), rim)
  room_left(edge.times(alpha), taken, rim)
}

proof fn either_way(signed: Number, size: Number, factor: Number) {
  require size.can_combine(factor), size.sign() >= 0, signed == size or signed == size.negated()
  claim signed.times(factor).at_most(size.times(factor.abs()))

  sign_of_negation(size)
  negate(size, size)
  at_most_itself(size)
  if size.sign() == 0 { chain(size.negated(), Number.of(0), size) }
  product_is_within(signed, size, factor)
}

spec fn Trend.after(self, distance: Number) -> Number {
  @value.number().plus(@slope.number().times(distance))
}

spec fn Trend.follows(self, line: Polynomial, pivot: Number) -> Bool {
  @value.number() == line.value_at(pivot)
    and @slope.number().is_in(0)
    and (line.size() > 2 or line.has_slope(@slope.number()))
}

spec fn Trend.has_sign(self, sign: Int, side: Int) -> Bool {
  opaque

  every distance: Number {
    if distance.sign() == side and algebra.can_combine(@value.number(), @slope.number(), distance) {
      @after(distance).sign() == sign
    }
  }
}

proof fn keeps_its_sign(trend: Trend, side: Int) {
  spec (value, slope) = (trend.value.number(), trend.slope.number())
  spec (here, change) = (value.sign(), slope.sign() * side)

  require here * change >= 0

  claim trend.has_sign((here + change).sign(), side)

  prove every distance: Number {
    if distance.sign() == side and algebra.can_combine(value, slope, distance) {
      trend.after(distance).sign() == (here + change).sign()
    }
  } by {
    sign_of_product(slope, distance)
    inequalities.terms_agree(value, slope.times(distance))
  }
}

// Whether it allows no larger radius at any fraction on that side of the pivot.
spec fn Bound.caps(self, radius: Number, pivot: Number, side: Int) -> Bool {
  opaque

  not (@is_straight() and radius.sign() >= 0 and radius.can_combine(pivot)) or every x: Number {
    every other: Number {
      if x.is_in(0) and other.is_in(0) and x.minus(pivot).sign() == side and @allows(other, x) {
        other.at_most(radius)
      }
    }
  }
}

proof fn ray_caps(
  bound: Bound,
  room: Trend,
  rate: Trend,
  excess: Trend,
  aim: Number,
  radius: Number,
  pivot: Number,
  side: Int,
) {
  require room.follows(bound.room, pivot), rate.follows(bound.rate, pivot)
  require aim == radius or aim == radius.negated()
  require excess.value.number() == aim.times(rate.value.number()).minus(room.value.number())
  require excess.slope.number() == aim.times(rate.slope.number()).minus(room.slope.number())

  spec is_off_focus = rate.has_sign(-1, side) or rate.has_sign(1, side)

  require excess.has_sign(1, side) or (excess.has_sign(0, side) and is_off_focus)

  claim bound.caps(radius, pivot, side)

  if not (bound.is_straight() and radius.sign() >= 0 and radius.can_combine(pivot)) { return }

  prove every x: Number {
    every other: Number {
      if x.is_in(0)
          and other.is_in(0)
          and x.minus(pivot).sign() == side
          and bound.allows(other, x) {
        other.at_most(radius)
      }
    }
  } by {
    distance = x.minus(pivot)
    k = max(radius.radicand(), pivot.radicand())
    prove room.after(distance) == bound.room.value_at(x)
    prove rate.after(distance) == bound.rate.value_at(x)
    excess_after(excess, aim, rate, room, distance, k)
    prove algebra.can_combine(excess.value.number(), excess.slope.number(), distance)
    prove excess.after(distance).sign() == 1
      or (excess.after(distance).sign() == 0 and rate.after(distance).sign() != 0)
    no_wider(other, radius, aim, bound.rate.value_at(x), bound.room.value_at(x))
  }
}

proof fn excess_after(
  excess: Trend,
  aim: Number,
  rate: Trend,
  room: Trend,
  distance: Number,
  k: Int,
) {
  spec (a, b) = (rate.value.number(), rate.slope.number())
  spec (c, d) = (room.value.number(), room.slope.number())

  require every n in [aim, a, b, c, d, distance] { n.is_in(k) }
  require excess.value.number() == aim.times(a).minus(c)
  require excess.slope.number() == aim.times(b).minus(d)

  claim excess.after(distance) == aim.times(rate.after(distance)).minus(room.after(distance))

  distribute(distance, aim.times(b), d.negated())
  algebra.regroup_product(aim, b, distance)
  negate(d, distance)
  distribute(aim, a, b.times(distance))
  negate(c, d.times(distance))
  swap_middle_terms(
    aim.times(a),
    c.negated(),
    aim.times(b.times(distance)),
    d.times(distance).negated(),
    k,
  )
}

proof fn no_wider(other: Number, radius: Number, aim: Number, rate: Number, room: Number) {
  spec excess = aim.times(rate).minus(room)

  require other.is_in(0), rate.is_in(0), room.is_in(0), radius.sign() >= 0
  require aim == radius or aim == radius.negated(), other.times(rate.abs()).at_most(room)
  require excess.sign() == 1 or (excess.sign() == 0 and rate.sign() != 0)

  claim other.at_most(radius)

  either_way(aim, radius, rate)
  compare(aim.times(rate), room)
  sign_of_negation(rate)
  if rate.sign() == 0 {
    inequalities.fraction_with_no_sign(rate)
    zero_and_one(aim)
    zero_and_one(other)
  } else {
    // The other beam fits in the room, and this one takes up all of it.
    chain(room, aim.times(rate), radius.times(rate.abs()))
    chain(other.times(rate.abs()), room, radius.times(rate.abs()))
    cancel_sides(rate.abs(), other, radius)
  }
}

spec fn is_capped(bounds: [Bound], radius: Number, pivot: Number, side: Int) -> Bool {
  any bound in bounds { bound.caps(radius, pivot, side) }
}

proof fn every_side_is_capped(
  bounds: [Bound],
  radius: Number,
  pivot: Number,
  layout: Layout,
  field: NonNegative,
  low: Number,
  high: Number,
) {
  require radius.sign() >= 0, radius.can_combine(pivot), low.is_in(0), high.is_in(0)
  require every bound in bounds { bound.is_true(layout, field) }
  require every side in low.minus(pivot).sign()..(high.minus(pivot).sign() + 1) {
    is_capped(bounds, radius, pivot, side)
  }

  claim is_unbeaten(radius, layout, field, low, high)

  prove every moved: Layout {
    every width: Positive {
      if is_slid(moved, layout)
          and low.at_most(moved.gaps[1].number())
          and moved.gaps[1].number().at_most(high)
          and Beam { field, width }.clears_every_rim(moved) {
        width.number().half().at_most(radius)
      }
    }
  } by {
    x = moved.gaps[1].number()
    side = x.minus(pivot).sign()

    // The place is between the ends, so its side is one of those that were checked.
    sides_keep_order(low, x, pivot)
    sides_keep_order(x, high, pivot)
    prove is_capped(bounds, radius, pivot, side)
  }
}

proof fn sides_keep_order(a: Number, b: Number, pivot: Number) {
  require a.is_in(0), b.is_in(0), a.at_most(b)
  claim a.minus(pivot).sign() <= b.minus(pivot).sign()

  compare(a, pivot)
  compare(b, pivot)
  if b.at_most(pivot) { chain(a, b, pivot) }
  if pivot.at_most(a) { chain(pivot, a, b) }
}
