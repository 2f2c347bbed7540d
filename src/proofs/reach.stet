// Every choice of spacers that's in reach is among those that are tried, though it may be written
// in other terms.
part of spacers

// Whether the list has each multiple from `first` steps up to just short of `end`, unless it's
// negative.
spec fn has_counts(found: [NonNegative], step: Number, first: Int, end: Int) -> Bool {
  opaque

  every count in max(first, 0)..end { has_length(found, Number.of(count).times(step)) }
}

spec fn has_length(found: [NonNegative], length: Number) -> Bool {
  any spacer in found { spacer.number() == length }
}

proof fn one_more_count(
  found: [NonNegative],
  before: [NonNegative],
  step: Number,
  first: Int,
  count: Int,
) {
  require has_counts(before, step, first, count), before.is_prefix_of(found)
  require count < 0 or found.last()?.number() == Number.of(count).times(step)
  claim has_counts(found, step, first, count + 1)
}

spec fn has_every_multiple(found: [NonNegative], length: Number, step: Number, steps: Int) -> Bool {
  every wanted: NonNegative {
    if is_in_reach(wanted.number(), length, step, steps) { has_length(found, wanted.number()) }
  }
}

proof fn counts_cover_reach(
  found: [NonNegative],
  length: Number,
  step: Number,
  steps: Int,
  below: Int,
  last: Int,
) {
  spec (lower, upper) = (Number.of(below).times(step), Number.of(below + 1).times(step))

  require step.is_in(0), step.sign() > 0, lower.at_most(length), not upper.at_most(length)
  require last == if lower == length { steps - 1 } else { steps }
  require has_counts(found, step, below + 1 - steps, below + last + 1)

  claim has_every_multiple(found, length, step, steps)

  prove every count: Integer {
    spec n = count.value()
    if Number.of(n).times(step).sign() >= 0
        and not length.at_most(Number.of(n - steps).times(step))
        and not Number.of(n + steps).times(step).at_most(length) {
      max(below + 1 - steps, 0) <= n <= below + last
    }
  } by {
    spec n = count.value()
    spec (short, long) = (Number.of(n - steps).times(step), Number.of(n + steps).times(step))
    inequalities.sign_of_product(Number.of(n), step)
    number.sign_of_value(Value.of(n))
    multiples_keep_order(n + steps, below, step)
    multiples_keep_order(below + 1, n - steps, step)
    multiples_keep_order(below, n - steps, step)
    compare(upper, length)
    if n + steps <= below { chain(long, lower, length) }
    if below + 1 <= n - steps { chain(length, upper, short) }
  }
}

spec fn are_same_lengths(a: [NonNegative], b: [NonNegative]) -> Bool {
  a.size == b.size and every at, spacer in a { spacer.number() == b[at].number() }
}

// Whether the list has every way in reach to choose the first so many spacers.
spec fn has_every_choice(
  found: [List<NonNegative>],
  layout: Layout,
  step: Positive,
  steps: Int,
  count: Int,
) -> Bool {
  opaque

  every wanted: List<NonNegative> {
    if wanted.size == count and are_in_reach(wanted, layout, step, steps) {
      any spacers in found { are_same_lengths(spacers, wanted) }
    }
  }
}

proof fn one_more_spacer(
  found: [List<NonNegative>],
  before: [List<NonNegative>],
  choices: [NonNegative],
  layout: Layout,
  step: Positive,
  steps: Int,
  gap: Int,
) {
  require 1 <= gap < layout.lenses.size, has_every_choice(before, layout, step, steps, gap - 1)

  spec length = layout.gaps[gap].number().minus(room_at(layout.lenses, gap))

  require has_every_multiple(choices, length, step.number(), steps)
  require every earlier in before {
    every spacer in choices { found.has(earlier + [spacer]) }
  }

  claim has_every_choice(found, layout, step, steps, gap)

  prove every wanted: List<NonNegative> {
    if wanted.size == gap and are_in_reach(wanted, layout, step, steps) {
      any spacers in found { are_same_lengths(spacers, wanted) }
    }
  } by {
    prove are_in_reach(wanted[..gap - 1], layout, step, steps)
    prove any earlier in before { are_same_lengths(earlier, wanted[..gap - 1]) }
    prove has_length(choices, wanted[gap - 1].number())
  }
}

proof fn none_in_reach(
  tried: [List<NonNegative>],
  planned: Arrangement,
  beam: Beam,
  error: Positive,
  cutting: Cutting,
) {
  require has_every_choice(tried, planned.layout, cutting.step, 2, planned.layout.lenses.size - 1)
  require every spacers in tried { misses_tolerance(spacers, planned, beam, error, cutting) }
  claim has_no_cut_within(planned, beam, error, cutting)

  prove every wanted: List<NonNegative> {
    every spacers in tried {
      if are_same_lengths(spacers, wanted) {
        misses_tolerance(wanted, planned, beam, error, cutting)
      }
    }
  } by {
    prove gaps_with(planned, spacers) == gaps_with(planned, wanted)
  }
}
