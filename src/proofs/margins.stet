// Narrowing a span to where the mounts fit loses no position that would do the job.
part of sliding

spec fn has_every_position(span: Span, target: Target, family: Family) -> Bool {
  every layout: Layout {
    if family.has(layout) and does_job(target, layout) { span.includes(layout.gaps[1].number()) }
  }
}

proof fn within_the_length(span: Span, target: Target, family: Family) {
  require family.lenses.size == 3
  require span.low.number() == Number.of(0), span.high.number() == target.length.number()
  claim has_every_position(span, target, family)

  prove every layout: Layout {
    if family.has(layout) and does_job(target, layout) { span.includes(layout.gaps[1].number()) }
  } by {
    prove every gap in 0..4 { layout.gaps[gap].number().sign() == 1 } by {
      arrangement.room_is_positive(layout, gap)
    }

    at_most_itself(layout.gaps[1].number())
    at_most_total(layout.gaps, 1, layout.radicand())
    algebra.zero_sum(total(layout.gaps), target.length.number())
  }
}

proof fn at_most_total(gaps: [Surd], at: Int, k: Int) {
  require every gap in gaps { gap.number().is_in(k) and gap.number().sign() >= 0 }
  decreases gaps.size
  claim total(gaps).is_in(k) and total(gaps).sign() >= 0
  claim if 0 <= at < gaps.size { gaps[at].number().at_most(total(gaps)) }

  if gaps.is_empty() { return }
  spec (ahead, last) = (total(gaps[..gaps.size - 1]), gaps[gaps.size - 1].number())
  at_most_total(gaps[..gaps.size - 1], at, k)
  inequalities.sign_of_sum(ahead, last)
  move_term(ahead, last)
  compare(last, total(gaps))
  compare(ahead, total(gaps))
  if 0 <= at < gaps.size - 1 { chain(gaps[at].number(), ahead, total(gaps)) }
}

proof fn margin_of_gap(target: Target, family: Family, margin: Polynomial, gap: Int) {
  require 0 <= gap < family.gaps.size

  spec room = room_at(family.lenses, gap)

  require every x: Number {
    margin.value_at(x) == family.gaps[gap].value_at(x).minus(room)
  }

  claim every layout: Layout {
    if family.has(layout) and does_job(target, layout) {
      margin.value_at(layout.gaps[1].number()).sign() >= 0
    }
  } by {
    compare(room, layout.gaps[gap].number())
  }
}

proof fn level_margin(margin: Polynomial) {
  spec at_zero = margin.value_at(Number.of(0))

  claim every x: Number {
    if margin.has_slope(Number.of(0)) { margin.value_at(x) == at_zero }
  } by {
    zero_and_one(x.minus(Number.of(0)))
    zero_and_one(at_zero)
  }
}

proof fn sloping_margin(margin: Polynomial, slope: Number, quotient: Number) {
  spec (at_zero, edge) = (margin.value_at(Number.of(0)), quotient.negated())

  require slope.is_in(0), quotient.is_in(0), quotient.times(slope) == at_zero

  claim every x: Number {
    if margin.has_slope(slope) and margin.value_at(x).sign() >= 0 {
      (slope.sign() <= 0 or edge.at_most(x)) and (slope.sign() >= 0 or x.at_most(edge))
    }
  } by {
    zero_and_one(x)
    prove margin.value_at(x) == at_zero.plus(slope.times(x.minus(Number.of(0))))
    commute(at_zero, slope.times(x))
    commute(slope, quotient)
    distribute(slope, x, quotient)
    negate(quotient, x)
    compare(edge, x)
    inequalities.sign_of_product(slope, x.plus(quotient))
  }
}
