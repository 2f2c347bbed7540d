// A beam clears a lens just when its width times that lens's rate is within the room there. So each
// lens allows every width up to a limit of its own, and the least of those is the layout's.
part of whole_object

spec fn has_room_and_rate(
  layout: Layout,
  field: Number,
  at: Int,
  room: Number,
  rate: Number,
) -> Bool {
  opaque

  every width: Number {
    if is_width(layout, width) {
      clears(layout, field, width, at) == width.times(rate).at_most(room)
        and reaches_rim(layout, field, width, at) == room.at_most(width.times(rate))
    }
  }
}

proof fn room_from_rays(layout: Layout, field: Number, inverse: Number, at: Int) {
  spec alpha = distance_from_axis(layout, from_object(inverse), at)
  spec beta = distance_from_axis(layout, to_lens(inverse), at)
  spec (room, rate) = (rim(layout, at).minus(field.half().times(alpha)), beta.half())

  require field.is_in(0), field.sign() >= 0, inverse.is_in(layout.radicand())
  require 0 <= at < layout.lenses.size, inverse.times(layout.gaps[0].number()) == Number.of(1)

  claim has_room_and_rate(layout, field, at, room, rate) and rate.sign() >= 0

  sign_of_negation(layout.model_ray(to_lens(inverse), at).height)
  sign_of_half(beta)
  prove every width: Number {
    if is_width(layout, width) {
      clears(layout, field, width, at) == width.times(rate).at_most(room)
        and reaches_rim(layout, field, width, at) == room.at_most(width.times(rate))
    }
  } by {
    has_furthest_ray(layout, field, width, inverse, at)
    furthest_decides(layout, field, width, at, mix(field.half(), alpha, width.half(), beta))
    half_of_product(width, beta)
    room_left(field.half().times(alpha), width.times(rate), rim(layout, at))
  }
}

proof fn furthest_decides(layout: Layout, field: Number, width: Number, at: Int, furthest: Number) {
  require furthest.is_in(layout.radicand())
  require every ray: ModelRay {
    if is_in_light(layout, ray, field, width) {
      distance_from_axis(layout, ray, at).at_most(furthest)
    }
  }

  require any ray: ModelRay {
    is_in_light(layout, ray, field, width) and distance_from_axis(layout, ray, at) == furthest
  }

  spec limit = rim(layout, at)
  claim clears(layout, field, width, at) == furthest.at_most(limit)
  claim reaches_rim(layout, field, width, at) == limit.at_most(furthest)

  prove every ray: ModelRay {
    if is_in_light(layout, ray, field, width) {
      (not furthest.at_most(limit) or distance_from_axis(layout, ray, at).at_most(limit))
        and (limit.at_most(furthest) or not limit.at_most(distance_from_axis(layout, ray, at)))
    }
  } by {
    if furthest.at_most(limit) { chain(distance_from_axis(layout, ray, at), furthest, limit) }
    if limit.at_most(distance_from_axis(layout, ray, at)) {
      chain(limit, distance_from_axis(layout, ray, at), furthest)
    }
  }
}

pub proof fn room_left(used: Number, more: Number, limit: Number) {
  require algebra.can_combine(used, more, limit)
  claim used.plus(more).at_most(limit) == more.at_most(limit.minus(used))
  claim limit.at_most(used.plus(more)) == limit.minus(used).at_most(more)

  negate(limit, used.negated())
  negate(used, more)
  commute(limit.negated(), used)
  regroup_sum(more, used, limit.negated())
  compare(used.plus(more), limit)
  compare(more, limit.minus(used))
}

spec fn Allowance.follows_from(self, room: Number, rate: Number) -> Bool {
  match self {
    :up_to(limit) => room.sign() > 0
      and rate.sign() != 0
      and limit.number().times(rate) == room
      and (limit.number().is_in(room.radicand()) or limit.number().is_in(rate.radicand()))
    :any_width(is_full) => rate.sign() == 0 and room.sign() >= 0 and is_full == (room.sign() == 0)
    :nothing => room.sign() < 0 or (room.sign() == 0 and rate.sign() != 0)
  }
}

spec fn Allowance.is_right_about(
  self,
  layout: Layout,
  field: Number,
  width: Number,
  at: Int,
) -> Bool {
  match self {
    :up_to(limit) => clears(layout, field, width, at) == width.at_most(limit.number())
      and reaches_rim(layout, field, width, at) == limit.number().at_most(width)
    :any_width(is_full) =>
      clears(layout, field, width, at) and reaches_rim(layout, field, width, at) == is_full
    :nothing => not clears(layout, field, width, at)
  }
}

spec fn Allowance.describes(self, layout: Layout, field: Number, at: Int) -> Bool {
  opaque

  (if self is :up_to(limit) { is_width(layout, limit.number()) } else { true })
    and every width: Number {
      if is_width(layout, width) { @is_right_about(layout, field, width, at) }
    }
}

proof fn allowance_from_room(
  allowance: Allowance,
  room: Number,
  rate: Number,
  layout: Layout,
  field: Number,
  at: Int,
) {
  require room.is_in(layout.radicand()), rate.is_in(layout.radicand()), rate.sign() >= 0
  require has_room_and_rate(layout, field, at, room, rate), allowance.follows_from(room, rate)
  claim allowance.describes(layout, field, at)

  if allowance is :up_to(limit) { sign_of_product(limit.number(), rate) }
  prove every width: Number {
    if is_width(layout, width) { allowance.is_right_about(layout, field, width, at) }
  } by {
    taken = width.times(rate)
    sign_of_product(width, rate)
    compare(taken, room)
    if allowance is :up_to(limit) {
      cancel_sides(rate, width, limit.number())
      cancel_sides(rate, limit.number(), width)
    } else if room.sign() <= 0 {
      sign_of_negation(room)
      inequalities.sign_of_sum(taken, room.negated())
    } else {
      inequalities.sign_of_sum(room, taken.negated())
    }
  }
}

proof fn allows_some_beam(allowance: Allowance, layout: Layout, field: Number, at: Int) {
  require allowance.describes(layout, field, at)
  claim clips_every_beam(layout, field, at) == (allowance is :nothing)

  spec width = if allowance is :up_to(limit) { limit.number() } else { Number.of(1) }
  inequalities.sign_of_one()
  at_most_itself(width)
}

proof fn least_is_widest(
  allowed: [Allowance],
  limits: [Surd],
  layout: Layout,
  field: Number,
  widest: Number,
) {
  require allowed.size == layout.lenses.size
  require every at, allowance in allowed {
    allowance is not :nothing and allowance.describes(layout, field, at)
  }

  require every limit in limits { allowed.has(:up_to(limit)) }
  require every allowance in allowed {
    if allowance is :up_to(limit) { limits.has(limit) }
  }

  require not can_be_ordered(limits) or is_least(widest, limits)
  require any limit in limits { limit.number() == widest }

  claim is_widest(layout, field, widest)
  claim every at, allowance in allowed { allowance.is_right_about(layout, field, widest, at) }

  prove every limit in limits { is_width(layout, limit.number()) }
  prove every width: Number {
    if is_width(layout, width) {
      width.at_most(widest)
        == every at in 0..layout.lenses.size { clears(layout, field, width, at) }
    }
  } by {
    prove every at, allowance in allowed { allowance.is_right_about(layout, field, width, at) }
    if width.at_most(widest) {
      prove every limit in limits { width.at_most(limit.number()) } by {
        chain(width, widest, limit.number())
      }
    }
  }
}

proof fn agrees_with_verdicts(limit: Limit, layout: Layout, beam: Beam) {
  spec field = beam.field.number()
  spec given = (beam.width else layout.lenses[0].diameter).number()

  require limit.describes(layout, field)

  claim beam.clears_every_rim(layout)
    == (limit is :widest_beam(width, _) and given.at_most(width.number()))

  prove every at, lens in layout.lenses {
    beam.stays_within(layout, at, lens.diameter.number().half()) == clears(layout, field, given, at)
  }

  match limit {
    :widest_beam(width, _) => {
      prove given.at_most(width.number())
        == every at in 0..layout.lenses.size { clears(layout, field, given, at) }
    }
    :no_beam(always_clips) => {
      prove every at, is_named in always_clips {
        if is_named { not clears(layout, field, given, at) }
      }
    }
  }
}
