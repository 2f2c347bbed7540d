// Whatever the errors are, the axial ray stays among the extreme ones: a limit on any weighted sum
// of height and slope that they all keep, it keeps too.
part of worst_case

spec fn weighed(ray: ModelRay, a: Number, b: Number) -> Number { mix(ray.height, a, ray.slope, b) }

spec fn all_weigh_at_least(rays: [Ray], a: Number, b: Number, limit: Number) -> Bool {
  every each in rays { limit.at_most(weighed(each.model(), a, b)) }
}

spec fn is_among(ray: ModelRay, rays: [Ray]) -> Bool {
  opaque

  every a: Number {
    every b: Number {
      every limit: Number {
        if a.is_in(0) and b.is_in(0) and limit.is_in(0) and all_weigh_at_least(rays, a, b, limit) {
          limit.at_most(weighed(ray, a, b))
        }
      }
    }
  }
}

// Whether some errors in the first `count` gaps make this the axial ray.
spec fn can_leave(ray: ModelRay, layout: Layout, error: Number, count: Int) -> Bool {
  opaque

  any build: Build { makes(build, ray, layout, error, count) }
}

spec fn makes(build: Build, ray: ModelRay, layout: Layout, error: Number, count: Int) -> Bool {
  build.gaps.size == count
    and are_near(build.gaps, layout, error)
    and leaving(layout.lenses, build.gaps, ModelRay.axial()) == ray
}

spec fn surround_every_ray(rays: [Ray], layout: Layout, error: Number, count: Int) -> Bool {
  opaque

  every build: Build {
    if build.gaps.size == count and are_near(build.gaps, layout, error) {
      is_among(leaving(layout.lenses, build.gaps, ModelRay.axial()), rays)
    }
  }
}

spec fn are_extremes(rays: [Ray], layout: Layout, error: Number, count: Int) -> Bool {
  rays.size > 0 and surround_every_ray(rays, layout, error, count) and every ray in rays {
    ray.model().is_in(0) and can_leave(ray.model(), layout, error, count)
  }
}

proof fn first_extreme(rays: [Ray], layout: Layout, error: Number) {
  require rays.size == 1, rays[0].model() == ModelRay.axial()
  claim are_extremes(rays, layout, error, 0)

  prove makes(Build { gaps: [] }, ModelRay.axial(), layout, error, 0)
}

spec fn through(ray: ModelRay, distance: Number, lens: Lens) -> ModelRay {
  ray.after_gap(distance).after_lens(lens)
}

// Whether `rays` has the earlier ones after the short gap, and then after the long one.
spec fn branch_from(rays: [Ray], earlier: [Ray], short: Number, long: Number, lens: Lens) -> Bool {
  rays.size == 2 * earlier.size and every at, ray in earlier {
    rays[at].model() == through(ray.model(), short, lens)
      and rays[earlier.size + at].model() == through(ray.model(), long, lens)
  }
}

proof fn one_more_gap(rays: [Ray], earlier: [Ray], layout: Layout, error: Number, at: Int) {
  require 0 <= at < layout.lenses.size, layout.radicand() == 0, error.is_in(0), error.sign() > 0

  spec (short, long) = (layout.gaps[at].number().minus(error), layout.gaps[at].number().plus(error))

  require are_extremes(earlier, layout, error, at)
  require branch_from(rays, earlier, short, long, layout.lenses[at])

  claim are_extremes(rays, layout, error, at + 1)

  lens = layout.lenses[at]
  ends_are_in_order(layout.gaps[at].number(), error)
  prove every place, ray in rays {
    ray.model().is_in(0) and can_leave(ray.model(), layout, error, at + 1)
  } by {
    if place < earlier.size {
      can_go_on(earlier[place].model(), short, layout, error, at)
    } else {
      can_go_on(earlier[place - earlier.size].model(), long, layout, error, at)
    }
  }

  prove every build: Build {
    if build.gaps.size == at + 1 and are_near(build.gaps, layout, error) {
      is_among(leaving(layout.lenses, build.gaps, ModelRay.axial()), rays)
    }
  } by {
    spec start = Build { gaps: build.gaps[..at] }
    spec ray = leaving(layout.lenses, start.gaps, ModelRay.axial())
    prove are_near(start.gaps, layout, error)
    stays_among(ray, rays, earlier, short, build.gaps[at], long, lens)
  }
}

proof fn ends_are_in_order(gap: Number, error: Number) {
  spec (short, long) = (gap.minus(error), gap.plus(error))

  require gap.is_in(0), error.is_in(0), error.sign() > 0

  claim short.at_most(short) and short.at_most(long) and long.at_most(long)

  at_most_itself(gap)
  at_most_itself(short)
  at_most_itself(long)
  sign_of_sum(error, error)
  compare(error.negated(), error)
  negate(error, error)
  add_sides(gap, gap, error.negated(), error, 0)
}

proof fn can_go_on(ray: ModelRay, gap: Number, layout: Layout, error: Number, at: Int) {
  require 0 <= at < layout.lenses.size, can_leave(ray, layout, error, at), gap.is_in(0)
  require layout.gaps[at].number().minus(error).at_most(gap)
  require gap.at_most(layout.gaps[at].number().plus(error))

  spec next = through(ray, gap, layout.lenses[at])
  claim can_leave(next, layout, error, at + 1)

  prove every build: Build {
    if makes(build, ray, layout, error, at) { can_leave(next, layout, error, at + 1) }
  } by {
    spec longer = Build { gaps: build.gaps + [gap] }
    prove makes(longer, next, layout, error, at + 1)
  }
}

proof fn stays_among(
  ray: ModelRay,
  rays: [Ray],
  earlier: [Ray],
  short: Number,
  gap: Number,
  long: Number,
  lens: Lens,
) {
  require ray.is_in(0), every each in earlier { each.model().is_in(0) }
  require short.is_in(0), gap.is_in(0), long.is_in(0), short.at_most(gap), gap.at_most(long)
  require is_among(ray, earlier), branch_from(rays, earlier, short, long, lens)
  claim is_among(through(ray, gap, lens), rays)

  prove every a: Number {
    every b: Number {
      every limit: Number {
        if a.is_in(0) and b.is_in(0) and limit.is_in(0) and all_weigh_at_least(rays, a, b, limit) {
          limit.at_most(weighed(through(ray, gap, lens), a, b))
        }
      }
    }
  } by {
    // These weights give the same sum before the gap and the lens as a and b do after them.
    spec height_weight = a.minus(lens.power.number().times(b))
    spec slope_weight = gap.times(height_weight).plus(b)
    prove every at, each in earlier {
      limit.at_most(weighed(each.model(), height_weight, slope_weight))
    } by {
      prove limit.at_most(weighed(rays[at].model(), a, b))
      prove limit.at_most(weighed(rays[earlier.size + at].model(), a, b))
      weighed_after_lens(each.model().after_gap(short), lens, a, b)
      weighed_after_lens(each.model().after_gap(long), lens, a, b)
      least_at_an_end(each.model(), short, gap, long, height_weight, b, limit)
      weighed_after_gap(each.model(), gap, height_weight, b)
    }

    weighs_at_least(ray, earlier, height_weight, slope_weight, limit)
    weighed_after_lens(ray.after_gap(gap), lens, a, b)
    weighed_after_gap(ray, gap, height_weight, b)
  }
}

proof fn weighs_at_least(ray: ModelRay, rays: [Ray], a: Number, b: Number, limit: Number) {
  require is_among(ray, rays), a.is_in(0), b.is_in(0), limit.is_in(0)
  require all_weigh_at_least(rays, a, b, limit)
  claim limit.at_most(weighed(ray, a, b))
}

proof fn weighs_at_most(ray: ModelRay, rays: [Ray], a: Number, b: Number, limit: Number) {
  require is_among(ray, rays), ray.is_in(0), a.is_in(0), b.is_in(0), limit.is_in(0)
  require every each in rays {
    each.model().is_in(0) and weighed(each.model(), a, b).at_most(limit)
  }

  claim weighed(ray, a, b).at_most(limit)

  prove every each in rays {
    limit.negated().at_most(weighed(each.model(), a.negated(), b.negated()))
  } by {
    mix_of_negations(each.model().height, a, each.model().slope, b, 0)
    compare(weighed(each.model(), a, b), limit)
  }

  weighs_at_least(ray, rays, a.negated(), b.negated(), limit.negated())
  mix_of_negations(ray.height, a, ray.slope, b, 0)
  compare(weighed(ray, a, b), limit)
}

proof fn weighed_after_lens(ray: ModelRay, lens: Lens, a: Number, b: Number) {
  spec power = lens.power.number()

  require ray.is_in(0), a.is_in(0), b.is_in(0)

  claim weighed(ray.after_lens(lens), a, b) == weighed(ray, a.minus(power.times(b)), b)

  spec bend = ray.height.times(power).times(b).negated()
  distribute(b, ray.slope, ray.height.times(power).negated())
  negate(ray.height.times(power), b)
  distribute(ray.height, a, power.times(b).negated())
  negate(ray.height, power.times(b))
  regroup_product(ray.height, power, b)
  commute(ray.slope.times(b), bend)
  regroup_sum(ray.height.times(a), bend, ray.slope.times(b))
}

proof fn weighed_after_gap(ray: ModelRay, gap: Number, a: Number, b: Number) {
  require ray.is_in(0), gap.is_in(0), a.is_in(0), b.is_in(0)
  claim weighed(ray.after_gap(gap), a, b) == weighed(ray, a, gap.times(a).plus(b))
  claim weighed(ray.after_gap(gap), a, b) == gap.times(ray.slope.times(a)).plus(weighed(ray, a, b))

  spec rise = ray.slope.times(gap).times(a)
  distribute(a, ray.height, ray.slope.times(gap))
  distribute(ray.slope, gap.times(a), b)
  regroup_product(ray.slope, gap, a)
  regroup_sum(ray.height.times(a), rise, ray.slope.times(b))

  commute(ray.slope, gap)
  regroup_product(gap, ray.slope, a)
  commute(ray.height.times(a), rise)
  regroup_sum(rise, ray.height.times(a), ray.slope.times(b))
}

proof fn least_at_an_end(
  ray: ModelRay,
  short: Number,
  gap: Number,
  long: Number,
  a: Number,
  b: Number,
  limit: Number,
) {
  require ray.is_in(0), every n in [short, gap, long, a, b, limit] { n.is_in(0) }
  require short.at_most(gap), gap.at_most(long)
  require limit.at_most(weighed(ray.after_gap(short), a, b))
  require limit.at_most(weighed(ray.after_gap(long), a, b))
  claim limit.at_most(weighed(ray.after_gap(gap), a, b))

  spec rate = ray.slope.times(a)
  spec end = if rate.sign() >= 0 { short } else { long }
  weighed_after_gap(ray, end, a, b)
  weighed_after_gap(ray, gap, a, b)
  common_term(end.times(rate), gap.times(rate), weighed(ray, a, b), 0)
  distribute(rate, end, gap.negated())
  negate(gap, rate)
  compare(gap, long)
  sign_of_product(end.minus(gap), rate)
  chain(limit, weighed(ray.after_gap(end), a, b), weighed(ray.after_gap(gap), a, b))
}
