// Any layout that does the job is in the solver's family, at a root of the solver's equation.
part of solver

// The axial ray as it leaves the second lens.
spec fn after_two(target: Target, lenses: [Lens], x: Number) -> ModelRay {
  claim result.is_in(x.radicand())

  if lenses.size < 2 { return ModelRay.axial() }
  ModelRay.axial()
    .after_gap(target.object_distance.number())
    .after_lens(lenses[0])
    .after_gap(x)
    .after_lens(lenses[1])
}

spec fn follows_two(matrix: Matrix, target: Target, lenses: [Lens]) -> Bool {
  matrix.size() <= 2 and every x: Number { matrix.axial(x) == after_two(target, lenses, x) }
}

// One over the magnification.
spec fn final_slope(target: Target) -> Number {
  opaque

  claim result.is_in(0)

  m = target.magnification.number()
  if m.sign() < 0 { m.negated().inverse().negated() } else { m.inverse() }
}

proof fn is_final_slope(target: Target, slope: Number) {
  spec m = target.magnification.number()
  claim final_slope(target).times(m) == Number.of(1)
  claim if slope.times(m) == Number.of(1) { slope == final_slope(target) }

  if m.sign() == 0 { inequalities.fraction_with_no_sign(m) }
  inequalities.sign_of_negation(m)
  inequalities.inverse_of_positive(m.abs())
  negate(m.abs().inverse(), m)
  commute(m, final_slope(target))
  algebra.cancel(m, slope, final_slope(target))
}

spec fn last_gap(target: Target, height: Number) -> Number {
  height.times(target.magnification.number().negated())
}

spec fn is_pair(family: Family, target: Target) -> Bool {
  family.lenses.size == 2 and (every line in family.gaps { line.size() <= 2 }) and every x: Number {
    family.gaps[0].value_at(x) == target.object_distance.number()
      and family.gaps[1].value_at(x) == x
      and family.gaps[2].value_at(x) == last_gap(target, after_two(target, family.lenses, x).height)
  }
}

spec fn is_triple(family: Family, target: Target) -> Bool {
  family.lenses.size == 3 and (every line in family.gaps { line.size() <= 2 }) and every x: Number {
    bend = after_two(target, family.lenses, x).slope.minus(final_slope(target))
    image_gap = last_gap(target, bend.times(family.lenses[2].focal_length.number()))
    family.gaps[0].value_at(x) == target.object_distance.number()
      and family.gaps[1].value_at(x) == x
      and family.gaps[2].value_at(x)
        == target.length.number().minus(target.object_distance.number()).minus(x).minus(image_gap)
      and family.gaps[3].value_at(x) == image_gap
  }
}

// Whether the equation says that the axial ray leaves the last lens with its final slope.
spec fn is_equation(equation: Polynomial, family: Family, target: Target) -> Bool {
  (family.lenses.size == 3 or equation.size() <= 2) and every x: Number {
    ray = after_two(target, family.lenses, x)
    leaving = if family.lenses.size == 3 {
      ray.after_gap(family.gaps[2].value_at(x)).after_lens(family.lenses[2])
    } else {
      ray
    }

    equation.value_at(x) == leaving.slope.minus(final_slope(target))
  }
}

spec fn has_every_layout(family: Family, equation: Polynomial, target: Target) -> Bool {
  every layout: Layout {
    if can_do(target, family.lenses, layout) {
      family.has(layout) and equation.value_at(layout.gaps[1].number()) == Number.of(0)
    }
  }
}

spec fn has_unit_determinant(a: ModelRay, b: ModelRay) -> Bool {
  a.height.times(b.slope) == b.height.times(a.slope).plus(Number.of(1))
}

proof fn shear(a: Number, b: Number, c: Number, d: Number, step: Number, k: Int) {
  require every n in [a, b, c, d, step] { n.is_in(k) }
  require a.times(d) == b.times(c).plus(Number.of(1))
  claim a.plus(c.times(step)).times(d) == b.plus(d.times(step)).times(c).plus(Number.of(1))

  distribute(d, a, c.times(step))
  distribute(c, b, d.times(step))
  regroup_product(d, step, c)
  commute(d, c.times(step))
  regroup_sum(b.times(c), Number.of(1), c.times(step).times(d))
  commute(Number.of(1), c.times(step).times(d))
  regroup_sum(b.times(c), c.times(step).times(d), Number.of(1))
}

proof fn lens_keeps_determinant(a: ModelRay, b: ModelRay, lens: Lens, k: Int) {
  require a.is_in(k), b.is_in(k), has_unit_determinant(a, b)
  claim has_unit_determinant(a.after_lens(lens), b.after_lens(lens))

  negate(a.height, lens.power.number())
  negate(b.height, lens.power.number())
  commute(a.height, b.slope)
  shear(b.slope, a.slope, b.height, a.height, lens.power.number().negated(), k)
}

proof fn determinant_is_one(layout: Layout, gap: Int) {
  require -1 <= gap <= layout.lenses.size
  decreases gap + 1
  claim has_unit_determinant(
    layout.model_ray(ModelRay.parallel(), gap),
    layout.model_ray(ModelRay.axial(), gap),
  )

  if gap < 0 {
    zero_and_one(Number.of(0))
    zero_and_one(Number.of(1))
    return
  }

  spec (a, b) =
    (layout.model_ray(ModelRay.parallel(), gap - 1), layout.model_ray(ModelRay.axial(), gap - 1))
  spec (distance, k) = (layout.gaps[gap].number(), layout.radicand())
  determinant_is_one(layout, gap - 1)
  if gap == 0 {
    shear(a.height, b.height, a.slope, b.slope, distance, k)
  } else {
    lens = layout.lenses[gap - 1]
    lens_keeps_determinant(a, b, lens, k)
    shear(a.height, b.height, a.after_lens(lens).slope, b.after_lens(lens).slope, distance, k)
  }
}

// What forming the image says about the axial ray as it leaves the last lens.
proof fn leaves_for_the_image(target: Target, layout: Layout) {
  spec count = layout.lenses.size
  spec ray = layout.model_ray(ModelRay.axial(), count - 1).after_lens(layout.lenses[count - 1])

  require forms_image(target, layout)

  claim ray.slope == final_slope(target)
  claim layout.gaps[count].number() == last_gap(target, ray.height)

  spec (m, distance) = (target.magnification.number(), layout.gaps[count].number())
  determinant_is_one(layout, count)
  zero_and_one(layout.model_ray(ModelRay.parallel(), count).slope)
  zero_and_one(Number.of(1))
  commute(m, ray.slope)
  is_final_slope(target, ray.slope)
  zero_sum(ray.height, ray.slope.times(distance))
  commute(ray.slope, distance)
  divide(distance, m, ray.slope)
  negate(distance.times(ray.slope), m.negated())
  negate(distance.times(ray.slope), m)
  negate(distance, m)
}

proof fn leaves_the_second(target: Target, layout: Layout) {
  require forms_image(target, layout), layout.lenses.size >= 2
  claim layout.model_ray(ModelRay.axial(), 1).after_lens(layout.lenses[1])
    == after_two(target, layout.lenses, layout.gaps[1].number())
}

proof fn pair_has_every_layout(family: Family, equation: Polynomial, target: Target) {
  require is_pair(family, target), is_equation(equation, family, target)
  claim has_every_layout(family, equation, target)

  zero_and_one(final_slope(target))
  prove every layout: Layout {
    if can_do(target, family.lenses, layout) {
      family.has(layout) and equation.value_at(layout.gaps[1].number()) == Number.of(0)
    }
  } by {
    leaves_the_second(target, layout)
    leaves_for_the_image(target, layout)
  }
}

proof fn triple_has_every_layout(family: Family, equation: Polynomial, target: Target) {
  require is_triple(family, target), is_equation(equation, family, target)
  claim has_every_layout(family, equation, target)

  zero_and_one(final_slope(target))
  prove every layout: Layout {
    if can_do(target, family.lenses, layout) {
      family.has(layout) and equation.value_at(layout.gaps[1].number()) == Number.of(0)
    }
  } by {
    leaves_the_second(target, layout)
    leaves_for_the_image(target, layout)
    height_from_bend(layout.model_ray(ModelRay.axial(), 2), layout.lenses[2], layout.radicand())
    rest_of_length(layout, target.length.number())
    prove layout.model_ray(ModelRay.axial(), 2)
      == after_two(target, layout.lenses, layout.gaps[1].number())
        .after_gap(layout.gaps[2].number())
  }
}

proof fn height_from_bend(ray: ModelRay, lens: Lens, k: Int) {
  require ray.is_in(k)
  claim ray.slope.minus(ray.after_lens(lens).slope).times(lens.focal_length.number()) == ray.height

  bend = ray.height.times(lens.power.number())
  move_term(ray.slope, bend)
  move_term(ray.slope.minus(bend), bend)
  divide(ray.height, lens.focal_length.number(), lens.power.number())
}

// Three lenses have the length just when the middle gap is what the others leave.
proof fn rest_of_length(layout: Layout, length: Number) {
  spec gaps = layout.gaps

  require gaps.size == 4, length.is_in(0)

  claim (total(gaps).minus(length) == Number.of(0))
    == (gaps[2].number()
      == length.minus(gaps[0].number()).minus(gaps[1].number()).minus(gaps[3].number()))

  spec (u, x, g, v) = (gaps[0].number(), gaps[1].number(), gaps[2].number(), gaps[3].number())
  prove total(gaps) == u.plus(x).plus(g).plus(v) by { zero_and_one(u) }

  prove total(gaps) == g.plus(v).plus(x).plus(u) by {
    regroup_sum(u.plus(x), g, v)
    commute(u.plus(x), g.plus(v))
    regroup_sum(g.plus(v), x, u)
  }

  zero_sum(total(gaps), length)
  move_term(g, v)
  move_term(g.plus(v), x)
  move_term(g.plus(v).plus(x), u)
  move_term(length, u)
  move_term(length.minus(u), x)
  move_term(length.minus(u).minus(x), v)
}

proof fn total_of_three(gaps: [Surd]) {
  require gaps.size == 3
  claim total(gaps) == gaps[0].number().plus(gaps[1].number()).plus(gaps[2].number())

  unfold total(gaps) 4
  zero_and_one(gaps[0].number())
}

proof fn roots_miss_nothing(
  layouts: [Layout],
  roots: [Surd],
  family: Family,
  equation: Polynomial,
  target: Target,
) {
  require is_triple(family, target) or (is_pair(family, target) and equation.size() <= 2)
  require has_every_layout(family, equation, target), equation.has_roots(roots)
  require layouts.size == roots.size,
    every at, root in roots { family.has_at(layouts[at], root.number()) }
  claim misses_nothing(layouts, target, family.lenses)

  prove every layout: Layout {
    every at, root in roots {
      x = layout.gaps[1].number()
      if can_do(target, family.lenses, layout)
          and (if equation.size() <= 2 {
            x == root.number()
          } else {
            is_same_real(x, root.number())
          }) {
        fits(target, layouts[at])
      }
    }
  } by {
    fits_alike(layouts[at], root.number(), layout, family, target)
  }
}

proof fn fits_alike(found: Layout, root: Number, layout: Layout, family: Family, target: Target) {
  spec x = layout.gaps[1].number()

  require family.has(layout), fits(target, layout), family.has_at(found, root)
  require if family.lenses.size == 2 { x == root } else { is_triple(family, target) }
  require x == root or is_same_real(x, root)

  claim fits(target, found)

  prove every gap in 0..found.gaps.size { has_room(found, gap) } by {
    if x != root {
      same_side(family.gaps[gap], x, root, room_at(found.lenses, gap))
    }
  }

  if family.lenses.size == 2 {
    total_of_three(found.gaps)
    total_of_three(layout.gaps)
  } else {
    rest_of_length(found, target.length.number())
  }
}

spec fn nearest_gap(target: Target, pair: Family) -> Number {
  require pair.lenses.size == 2

  zero = Number.of(0)
  closed =
    pair.gaps[0].value_at(zero).plus(pair.gaps[1].value_at(zero)).plus(pair.gaps[2].value_at(zero))
  gap = target.length.number().minus(closed)
  smallest = room_at(pair.lenses, 1)
  if gap.at_most(smallest) { smallest } else { gap }
}

// If the second lens bends the ray by the same amount at every gap, it meets it at the same height.
proof fn image_gap_is_fixed(family: Family, equation: Polynomial, target: Target, x: Number) {
  require is_pair(family, target), is_equation(equation, family, target)
  require equation.value_at(x) == Number.of(0), equation.value_at(Number.of(0)) == Number.of(0)
  claim family.gaps[2].value_at(x) == family.gaps[2].value_at(Number.of(0))

  ray = ModelRay.axial().after_gap(target.object_distance.number()).after_lens(family.lenses[0])
  zero_sum(after_two(target, family.lenses, x).slope, final_slope(target))
  zero_sum(after_two(target, family.lenses, Number.of(0)).slope, final_slope(target))
  height_from_bend(ray.after_gap(x), family.lenses[1], x.radicand())
  height_from_bend(ray.after_gap(Number.of(0)), family.lenses[1], 0)
}

// A pair misses the length by as much as its gap misses the gap that would meet it.
proof fn miss_of_pair(layout: Layout, length: Number) {
  spec gaps = layout.gaps

  require gaps.size == 3, length.is_in(0)

  spec closed = gaps[0].number().plus(Number.of(0)).plus(gaps[2].number())
  claim total(gaps).minus(length) == gaps[1].number().minus(length.minus(closed))

  spec (u, x, v) = (gaps[0].number(), gaps[1].number(), gaps[2].number())
  total_of_three(gaps)
  zero_and_one(u)
  commute(u, x)
  regroup_sum(x, u, v)
  regroup_sum(x, closed, length.negated())
  negate(length, closed.negated())
  negate(closed, length)
  commute(closed, length.negated())
}

proof fn parallel_misses_nothing(
  found: Layout,
  family: Family,
  equation: Polynomial,
  target: Target,
) {
  require is_pair(family, target), is_equation(equation, family, target)
  require has_every_layout(family, equation, target)
  require every x: Number { equation.value_at(x) == Number.of(0) }
  require family.has_at(found, nearest_gap(target, family))
  claim every layout: Layout {
    if can_do(target, family.lenses, layout) { fits(target, found) }
  } by {
    image_gap_is_fixed(family, equation, target, layout.gaps[1].number())
    image_gap_is_fixed(family, equation, target, nearest_gap(target, family))
    nearest_fits(found, layout, target)
  }
}

proof fn nearest_fits(found: Layout, layout: Layout, target: Target) {
  require layout.lenses.size == 2, found.lenses == layout.lenses, fits(target, layout)

  spec (u, x, v) = (layout.gaps[0].number(), layout.gaps[1].number(), layout.gaps[2].number())
  spec gap = target.length.number().minus(u.plus(Number.of(0)).plus(v))
  spec (smallest, slack) = (room_at(layout.lenses, 1), target.pair_slack.number())

  require u.is_in(0), v.is_in(0), found.gaps[0].number() == u, found.gaps[2].number() == v
  require found.gaps[1].number() == if gap.at_most(smallest) { smallest } else { gap }

  claim fits(target, found)

  miss_of_pair(layout, target.length.number())
  miss_of_pair(found, target.length.number())
  prove has_room(layout, 0) and has_room(layout, 1) and has_room(layout, 2)
  zero_and_one(gap)
  at_most_itself(smallest)
  compare(gap, smallest)
  prove smallest.minus(gap).at_most(slack) by {
    at_most_itself(slack)
    at_most_itself(gap.negated())
    inequalities.within(x.minus(gap), slack)
    inequalities.add_sides(smallest, x, gap.negated(), gap.negated(), x.radicand())
    inequalities.chain(smallest.minus(gap), x.minus(gap), slack)
  }

  prove has_room(found, 0) and has_room(found, 1) and has_room(found, 2)
}
