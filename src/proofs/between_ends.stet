// Between the ends of a slide, each gap and each ray is a mix of what it is at those ends. So a
// limit that's kept at both ends is kept all the way.
part of slide_check

spec fn is_end(end: Layout, layout: Layout, first_gap: Surd) -> Bool {
  is_slid(end, layout) and end.gaps[1].number() == first_gap.number()
}

// Two fractions that make up a whole.
spec fn are_shares(p: Number, q: Number) -> Bool {
  p.is_in(0) and q.is_in(0) and p.sign() >= 0 and q.sign() >= 0 and p.plus(q) == Number.of(1)
}

spec fn is_between(moved: Layout, p: Number, first: Layout, q: Number, last: Layout) -> Bool {
  are_shares(p, q)
    and is_slid(first, moved)
    and is_slid(last, moved)
    and moved.radicand() == 0
    and every gap in 0..4 {
      moved.gaps[gap].number() == mix(p, first.gaps[gap].number(), q, last.gaps[gap].number())
    }
}

// The shares of `low` and of `high` that make x.
spec fn shares(x: Number, low: Number, high: Number) -> (Number, Number) {
  opaque

  size = high.minus(low)
  if size.sign() == 0 { return (Number.of(1), Number.of(0)) }
  (high.minus(x).times(size.inverse()), x.minus(low).times(size.inverse()))
}

proof fn shares_make(x: Number, low: Number, high: Number) {
  spec (p, q) = (shares(x, low, high).0, shares(x, low, high).1)

  require x.is_in(0), low.is_in(0), high.is_in(0), low.at_most(x), x.at_most(high)

  claim are_shares(p, q) and mix(p, low, q, high) == x

  size = high.minus(low)
  compare(low, x)
  compare(x, high)
  regroup_sum(high.minus(x), x, low.negated())
  move_term(high, x)
  inequalities.sign_of_sum(high.minus(x), x.minus(low))
  inequalities.sign_of_one()
  if size.sign() == 0 {
    inequalities.fraction_with_no_sign(x.minus(low))
    zero_and_one(Number.of(1))
    zero_and_one(size)
  } else {
    inequalities.inverse_of_positive(size)
    sign_of_product(high.minus(x), size.inverse())
    sign_of_product(x.minus(low), size.inverse())
    distribute(size.inverse(), high.minus(x), x.minus(low))
    commute(size, size.inverse())
    divide(x.minus(low), size, size.inverse())
  }

  mix_of_sums(p, Number.of(0), low, q, size, low, 0)
  mix_of_one(p, q, low)
  zero_and_one(low)
  zero_and_one(p)
  zero_and_one(q.times(size))
  move_term(high, low)
  move_term(x, low)
}

proof fn mix_of_one(p: Number, q: Number, a: Number) {
  require are_shares(p, q)
  claim mix(p, a, q, a) == a

  distribute(a, p, q)
  zero_and_one(a)
}

proof fn mix_keeps_order(p: Number, a: Number, c: Number, q: Number, b: Number, d: Number) {
  require are_shares(p, q), every n in [a, b, c, d] { n.is_in(0) }, a.at_most(c), b.at_most(d)
  claim mix(p, a, q, b).at_most(mix(p, c, q, d))

  scale_sides(p, a, c)
  scale_sides(q, b, d)
  add_sides(p.times(a), p.times(c), q.times(b), q.times(d), 0)
}

proof fn total_of_four(gaps: [Surd]) {
  require gaps.size == 4
  claim total(gaps) == ahead_of_last(gaps).plus(gaps[3].number())

  unfold total(gaps) 5
}

spec fn ahead_of_last(gaps: [Surd]) -> Number {
  require gaps.size == 4

  Number.of(0).plus(gaps[0].number()).plus(gaps[1].number()).plus(gaps[2].number())
}

proof fn lies_between(moved: Layout, layout: Layout, first: Layout, last: Layout) {
  spec (low, high) = (first.gaps[1].number(), last.gaps[1].number())

  require is_slid(moved, layout), is_slid(first, layout), is_slid(last, layout)
  require low.at_most(moved.gaps[1].number()), moved.gaps[1].number().at_most(high)

  spec made = shares(moved.gaps[1].number(), low, high)
  spec (p, q) = (made.0, made.1)
  claim is_between(moved, p, first, q, last)

  spec (u, x, g) = (moved.gaps[0].number(), moved.gaps[1].number(), moved.gaps[2].number())
  start = Number.of(0).plus(u)
  shares_make(x, low, high)
  mix_of_one(p, q, u)
  mix_of_one(p, q, g)
  prove ahead_of_last(moved.gaps)
      == mix(p, ahead_of_last(first.gaps), q, ahead_of_last(last.gaps)) by {
    mix_of_one(p, q, start)
    mix_of_sums(p, start, low, q, start, high, 0)
    mix_of_sums(p, start.plus(low), g, q, start.plus(high), g, 0)
  }

  spec (near, far) = (first.gaps[3].number(), last.gaps[3].number())
  prove moved.gaps[3].number() == mix(p, near, q, far) by {
    total_of_four(moved.gaps)
    total_of_four(first.gaps)
    total_of_four(last.gaps)
    mix_of_one(p, q, total(moved.gaps))
    mix_of_sums(p, ahead_of_last(first.gaps), near, q, ahead_of_last(last.gaps), far, 0)
    move_term(ahead_of_last(moved.gaps), moved.gaps[3].number())
    move_term(ahead_of_last(moved.gaps), mix(p, near, q, far))
  }
}

// Two rays with one slope may cross different gaps, and still be mixed in the same shares.
proof fn mixed_over_gaps(
  p: Number,
  a: ModelRay,
  near: Number,
  q: Number,
  b: ModelRay,
  far: Number,
) {
  require are_shares(p, q), a.is_in(0), b.is_in(0), near.is_in(0), far.is_in(0), a.slope == b.slope
  claim mix_rays(p, a, q, b).after_gap(mix(p, near, q, far))
    == mix_rays(p, a.after_gap(near), q, b.after_gap(far))

  mix_of_one(p, q, a.slope)
  mix_of_multiples(p, near, q, far, a.slope, 0)
  commute(a.slope, mix(p, near, q, far))
  mix_of_sums(p, a.height, a.slope.times(near), q, b.height, b.slope.times(far), 0)
}

proof fn rays_between(
  moved: Layout,
  p: Number,
  first: Layout,
  q: Number,
  last: Layout,
  ray: ModelRay,
  gap: Int,
) {
  require is_between(moved, p, first, q, last), ray.is_in(0), 0 <= gap <= 3
  require gap < 3 or exit_slope(first, ray) == exit_slope(last, ray)
  decreases gap
  claim moved.model_ray(ray, gap)
    == mix_rays(p, first.model_ray(ray, gap), q, last.model_ray(ray, gap))

  if gap == 0 {
    mix_of_one(p, q, moved.model_ray(ray, 0).height)
    mix_of_one(p, q, ray.slope)
    return
  }

  lens = moved.lenses[gap - 1]
  spec (a, b) = (first.model_ray(ray, gap - 1), last.model_ray(ray, gap - 1))
  spec (near, far) = (first.gaps[gap].number(), last.gaps[gap].number())
  rays_between(moved, p, first, q, last, ray, gap - 1)
  mixed_after_lens(p, a, q, b, lens, 0)
  if gap == 2 {
    mixed_after_gap(p, a.after_lens(lens), q, b.after_lens(lens), near, 0)
  } else {
    mixed_over_gaps(p, a.after_lens(lens), near, q, b.after_lens(lens), far)
  }
}

proof fn works_between(span: Span, target: Target, layout: Layout, first: Layout, last: Layout) {
  require is_end(first, layout, span.low), is_end(last, layout, span.high)
  require does_job(target, first), does_job(target, last)
  require exit_slope(first, ModelRay.axial()) == exit_slope(last, ModelRay.axial())
  require exit_slope(first, ModelRay.parallel()) == exit_slope(last, ModelRay.parallel())
  claim works_throughout(span, target, layout)

  prove every moved: Layout {
    if is_slid_within(moved, layout, span) { does_job(target, moved) }
  } by {
    spec (p, q) = shares(moved.gaps[1].number(), span.low.number(), span.high.number())
    lies_between(moved, layout, first, last)
    prove forms_image(target, moved) by {
      rays_between(moved, p, first, q, last, ModelRay.axial(), 3)
      rays_between(moved, p, first, q, last, ModelRay.parallel(), 3)
      mix_of_one(p, q, Number.of(0))
      mix_of_one(p, q, target.magnification.number())
    }

    prove every gap in 0..4 { has_room(moved, gap) } by {
      room_between(moved, p, first, q, last, gap)
    }
  }
}

proof fn room_between(moved: Layout, p: Number, first: Layout, q: Number, last: Layout, gap: Int) {
  require is_between(moved, p, first, q, last), has_room(first, gap), has_room(last, gap)
  claim has_room(moved, gap)

  room = optics.room_at(moved.lenses, gap)
  mix_of_one(p, q, room)
  mix_keeps_order(p, room, first.gaps[gap].number(), q, room, last.gaps[gap].number())
}

proof fn clears_between(span: Span, beam: Beam, layout: Layout, first: Layout, last: Layout) {
  require is_end(first, layout, span.low), is_end(last, layout, span.high)
  require beam.clears_every_rim(first), beam.clears_every_rim(last)
  claim clears_throughout(span, beam, layout)

  prove every moved: Layout {
    if is_slid_within(moved, layout, span) { beam.clears_every_rim(moved) }
  } by {
    spec (p, q) = shares(moved.gaps[1].number(), span.low.number(), span.high.number())
    lies_between(moved, layout, first, last)
    prove every at, lens in moved.lenses {
      beam.stays_within(moved, at, lens.diameter.number().half())
    } by {
      light_between(moved, p, first, q, last, beam, at, lens.diameter.number().half())
    }
  }
}

proof fn light_between(
  moved: Layout,
  p: Number,
  first: Layout,
  q: Number,
  last: Layout,
  beam: Beam,
  at: Int,
  rim: Number,
) {
  require is_between(moved, p, first, q, last), 0 <= at < 3, rim.is_in(0)
  require beam.stays_within(first, at, rim), beam.stays_within(last, at, rim)
  claim beam.stays_within(moved, at, rim)

  prove every ray: ModelRay {
    if beam.has_ray(moved, ray) { distance_from_axis(moved, ray, at).at_most(rim) }
  } by {
    prove beam.has_ray(first, ray) and beam.has_ray(last, ray)
    rays_between(moved, p, first, q, last, ray, at)
    mix_is_within(p, first.model_ray(ray, at).height, q, last.model_ray(ray, at).height, rim)
  }
}

proof fn mix_is_within(p: Number, a: Number, q: Number, b: Number, rim: Number) {
  require are_shares(p, q), a.is_in(0), b.is_in(0), rim.is_in(0)
  require a.abs().at_most(rim), b.abs().at_most(rim)
  claim mix(p, a, q, b).abs().at_most(rim)

  within(a, rim)
  within(b, rim)
  mix_of_one(p, q, rim)
  mix_keeps_order(p, a, rim, q, b, rim)
  mix_keeps_order(p, a.negated(), rim, q, b.negated(), rim)
  mix_of_negations(p, a, q, b, 0)
}
