// Chooses spacers that can be cut, works out what an arrangement does with them, and judges whether
// that's within tolerance.
part proofs/reach

import big { Integer }
import ./arrangement { Arrangement, has_room, imaged }
import ./focus { ModelImage, agrees_with_layout, are_fractions, has_usable_image, image_behind }
import ./inequalities { cancel_sides, chain, compare, within }
import ./light { Beam, Light }
import ./multiples { is_multiple, multiple, multiples_keep_order, steps_in }
import ./number { Number }
import ./optics { Layout, ModelRay, room_at, room_needed, total }
import ./surd { NonNegative, Positive, Surd }
import ./value { Value }
import ./worst_case { Build, Spread, growth_of, is_worst, spread_of }

pub data Cutting {
  step: Positive,                    // Spacers are cut in whole multiples of this.
  size_within: NonNegative? = none,  // In percent.
  length_within: NonNegative? = none,
}

pub fn Cutting.has_limit(self) -> Bool { @size_within is not none or @length_within is not none }

// How a cut meets the limits, from best to worst.
pub type Standing = within_and_clear | within_but_clipped | not_within

// An arrangement as it's built with these spacers, with the screen moved to the focus.
pub type Cut {
  pub readonly spacers: List<NonNegative>,  // One after each lens but the last.
  pub readonly layout: Layout,
  pub readonly magnification: Surd,
  pub readonly light: Light,
  pub readonly worst: Spread?,  // This is none if the image is lost at worst.
  pub readonly is_within: Bool,
}

// The gap before each lens, with these spacers between the mounts and the object where it was.
spec fn gaps_with(planned: Arrangement, spacers: [NonNegative]) -> [Number] {
  claim are_fractions(result)

  [planned.target.object_distance.number()] + range_list(0, spacers.size).map(at => {
    room_at(planned.layout.lenses, at + 1).plus(spacers[at].number())
  })
}

spec fn are_multiples(spacers: [NonNegative], step: Positive) -> Bool {
  every spacer in spacers { is_multiple(spacer.number(), step.number()) }
}

// Whether all that this says is true of the planned lenses, when they're built with its spacers.
pub spec fn Cut.is_true(
  self,
  planned: Arrangement,
  beam: Beam,
  error: Positive,
  cutting: Cutting,
) -> Bool {
  opaque

  lenses = planned.layout.lenses
  wanted = planned.target.magnification.number()
  @layout.lenses == lenses
    and @spacers.size == lenses.size - 1
    and are_multiples(@spacers, cutting.step)
    and @layout.gaps[..lenses.size].map(gap => gap.number()) == gaps_with(planned, @spacers)
    and imaged(@layout, ModelRay.axial()) == Number.of(0)
    and imaged(@layout, ModelRay.parallel()) == @magnification.number()
    and @magnification.number().sign() == wanted.sign()
    and has_room(@layout, lenses.size)
    and @light.describes(@layout, beam)
    and is_worst(@worst, @layout, wanted, error.number())
    and @is_within == cutting.allows(@worst, total(@layout.gaps).minus(total(planned.layout.gaps)))
}

spec fn Cutting.allows(self, worst: Spread?, extra_length: Number) -> Bool {
  spread = worst else return false
  (@size_within is not none or @length_within is not none)
    and @allows_growth(spread.growth.least.number())
    and @allows_growth(spread.growth.greatest.number())
    and if @length_within is some(most) { extra_length.abs().at_most(most.number()) } else { true }
}

spec fn Cutting.allows_growth(self, growth: Number) -> Bool {
  percent = @size_within else return true
  growth.times(Number.of(100)).abs().at_most(percent.number())
}

spec fn is_unusable(planned: Arrangement, spacers: [NonNegative]) -> Bool {
  opaque

  wanted = planned.target.magnification.number()
  not has_usable_image(planned.layout.lenses, gaps_with(planned, spacers), wanted)
}

// How far from a spacer's exact length to look. Those that are tried are less than `steps` from it.
table Reach   | steps: Int {
  nearest     | 1
  one_further | 2
}

// The claims on `best_cut` rely on the nearest being the multiples on each side of a length.
claim Reach.nearest.steps == 1

// Whether a spacer is a whole multiple of the step, and less than so many steps from this length.
spec fn is_in_reach(spacer: Number, length: Number, step: Number, steps: Int) -> Bool {
  opaque

  any count: Integer {
    spacer == Number.of(count.value()).times(step)
      and not length.at_most(Number.of(count.value() - steps).times(step))
      and not Number.of(count.value() + steps).times(step).at_most(length)
  }
}

// The same, for the spacers after the first few lenses.
spec fn are_in_reach(spacers: [NonNegative], layout: Layout, step: Positive, steps: Int) -> Bool {
  spacers.size < layout.lenses.size and every at, spacer in spacers {
    length = layout.gaps[at + 1].number().minus(room_at(layout.lenses, at + 1))
    is_in_reach(spacer.number(), length, step.number(), steps)
  }
}

spec fn misses_tolerance(
  spacers: [NonNegative],
  planned: Arrangement,
  beam: Beam,
  error: Positive,
  cutting: Cutting,
) -> Bool {
  opaque

  is_unusable(planned, spacers) or any cut: Cut {
    gaps_with(planned, cut.spacers) == gaps_with(planned, spacers)
      and cut.is_true(planned, beam, error, cutting)
      and not cut.is_within
  }
}

// Whether no cut is within tolerance, of all those that are less than two steps from the exact one.
pub spec fn has_no_cut_within(
  planned: Arrangement,
  beam: Beam,
  error: Positive,
  cutting: Cutting,
) -> Bool {
  opaque

  every spacers: List<NonNegative> {
    if spacers.size == planned.layout.lenses.size - 1
        and are_in_reach(spacers, planned.layout, cutting.step, 2) {
      misses_tolerance(spacers, planned, beam, error, cutting)
    }
  }
}

// Chooses among the nearest multiples. If none of those cuts is within tolerance, one that's a step
// further out may take their place, but only if it is. Returns none if there's no cut to give.
pub fn best_cut(planned: Arrangement, beam: Beam, error: Positive, cutting: Cutting) -> Cut? {
  claim if result is some(cut) { cut.is_true(planned, beam, error, cutting) }
  claim if result is none {
    every spacers in combinations(planned.layout, cutting.step, :nearest) {
      is_unusable(planned, spacers)
    }
  }

  claim if cutting.has_limit() and result?.is_within != true {
    has_no_cut_within(planned, beam, error, cutting)
  }

  nearest = combinations(planned.layout, cutting.step, :nearest)
  best = best_of(nearest, planned, beam, error, cutting)
  if not cutting.has_limit() or best?.is_within == true { return best }

  in_reach = combinations(planned.layout, cutting.step, :one_further)
  untried = in_reach.filter(spacers => not nearest.has(spacers))
  further = best_of(untried, planned, beam, error, cutting)
  if further?.is_within == true { return further }

  proof none_in_reach(in_reach, planned, beam, error, cutting)
  best
}

// Returns none if no choice has a usable image.
fn best_of(
  choices: [List<NonNegative>],
  planned: Arrangement,
  beam: Beam,
  error: Positive,
  cutting: Cutting,
) -> Cut? {
  proved require every spacers in choices { are_multiples(spacers, cutting.step) }
  claim if result is some(cut) { cut.is_true(planned, beam, error, cutting) }
  claim if result is none {
    every spacers in choices { is_unusable(planned, spacers) }
  }

  claim if result?.is_within != true {
    every spacers in choices { misses_tolerance(spacers, planned, beam, error, cutting) }
  }

  var best: Cut? = none
  for at, spacers in choices {
    // A cut that's within tolerance is never given up for one that isn't.
    invariant if best?.is_within != true {
      every tried in choices[..at] { misses_tolerance(tried, planned, beam, error, cutting) }
    }

    cut = Cut.of(planned, spacers, beam, error, cutting) else continue
    prove cut.is_within or misses_tolerance(spacers, planned, beam, error, cutting)

    // A tie goes to the earlier cut, which has the shorter spacers.
    if best is some(rival) and not cut.beats(rival, planned) { continue }
    best = cut
  }

  best
}

// Every choice of spacers in reach, in order of the first one's length, and then the second's.
fn combinations(layout: Layout, step: Positive, reach: Reach) -> List<List<NonNegative>> {
  claim every spacers in result { are_multiples(spacers, step) }
  claim has_every_choice(result, layout, step, reach.steps, layout.lenses.size - 1)

  var found: List<List<NonNegative>> = [[]]
  for gap in 1..layout.lenses.size {
    invariant has_every_choice(found, layout, step, reach.steps, gap - 1)

    choices = multiples_near(layout.gaps[gap].minus(room_needed(layout.lenses, gap)), step, reach)
    spec before = found
    found = found.flat_map(earlier => choices.map(spacer => earlier + [spacer]))
    proof one_more_spacer(found, before, choices, layout, step, reach.steps, gap)
  }

  found
}

// The multiples from 0 up that are in reach of a length.
fn multiples_near(length: Surd, step: Positive, reach: Reach) -> List<NonNegative> {
  claim are_multiples(result, step)
  claim has_every_multiple(result, length.number(), step.number(), reach.steps)

  below = steps_in(length, step)
  first = 1 - reach.steps
  last = if multiple(below, step).equals(length) { reach.steps - 1 } else { reach.steps }
  var found = List<NonNegative>()
  for offset in first..(last + 1) {
    invariant has_counts(found, step.number(), below.value() + first, below.value() + offset)

    count = below.add_int(offset)
    spec before = found
    prove (count.sign() >= 0) == (count.value() >= 0)
    if count.sign() >= 0 { found.push(multiple(count, step)) }
    proof one_more_count(found, before, step.number(), below.value() + first, count.value())
  }

  proof counts_cover_reach(found, length.number(), step.number(), reach.steps, below.value(), last)
  found
}

// Returns none if these spacers don't form a usable image.
fn Cut.of(
  planned: Arrangement,
  spacers: [NonNegative],
  beam: Beam,
  error: Positive,
  cutting: Cutting,
) -> Cut? {
  require spacers.size == planned.layout.lenses.size - 1
  proved require are_multiples(spacers, cutting.step)
  claim match result {
    some(cut) => cut.spacers == spacers and cut.is_true(planned, beam, error, cutting)
    none => is_unusable(planned, spacers)
  }

  lenses = planned.layout.lenses
  wanted = planned.target.magnification
  var gaps: List<Surd> = [planned.target.object_distance]
  for at, spacer in spacers {
    gaps.push(room_needed(lenses, at + 1).plus(spacer).reduced())
  }

  spec model_gaps = gaps_with(planned, spacers)
  prove gaps.map(gap => gap.number()) == model_gaps
  image = try image_behind(lenses, gaps, wanted)
  layout = Layout { lenses, gaps: gaps + [image.behind] }
  proof {
    agrees_with_layout(layout, model_gaps, ModelRay.axial())
    agrees_with_layout(layout, model_gaps, ModelRay.parallel())
  }

  worst = spread_of(layout, wanted, error)
  Cut {
    spacers,
    layout,
    magnification: image.magnification,
    light: Light.through(layout, beam),
    worst,
    is_within: cutting.accepts(worst, length_miss(layout, planned)),
  }
}

fn Cutting.accepts(self, worst: Spread?, miss: Surd) -> Bool {
  spread = worst else return false
  growths = [spread.growth.least, spread.growth.greatest]
  @has_limit()
    and growths.all(growth => meets(growth.times(Surd.of(100)).abs(), @size_within))
    and meets(miss, @length_within)
}

fn meets(amount: Surd, limit: NonNegative?) -> Bool {
  if limit is some(most) { amount.at_most(most) } else { true }
}

pub fn Cut.standing(self) -> Standing {
  if not @is_within { return :not_within }
  if @light.clears() { :within_and_clear } else { :within_but_clipped }
}

fn Cut.beats(self, rival: Cut, planned: Arrangement) -> Bool {
  if @standing() != rival.standing() { return Int(@standing()) < Int(rival.standing()) }

  wanted = planned.target.magnification
  (miss, rival_miss) = (@magnification.minus(wanted).abs(), rival.magnification.minus(wanted).abs())
  if not miss.equals(rival_miss) { return miss.at_most(rival_miss) }

  not length_miss(rival.layout, planned).at_most(length_miss(@layout, planned))
}

// How far a layout's overall length is from the arrangement's own, which may have used its slack.
fn length_miss(layout: Layout, planned: Arrangement) -> Surd {
  layout.length().minus(planned.layout.length()).abs()
}

// If a cut is said to be within tolerance, then no errors up to `error` lose its image, or take its
// size past the limit.
pub proof fn stays_within_tolerance(
  cut: Cut,
  planned: Arrangement,
  beam: Beam,
  error: Positive,
  cutting: Cutting,
  build: Build,
  image: ModelImage,
) {
  spec (lenses, wanted) = (planned.layout.lenses, planned.target.magnification.number())

  require cut.is_true(planned, beam, error, cutting), cut.is_within
  require build.is_near(cut.layout, error.number())

  claim build.keeps_image(lenses, wanted)
  claim if image.is_formed_by(lenses, build.gaps) {
    cutting.allows_growth(growth_of(image, wanted))
  }

  some(spread) = cut.worst else return
  prove spread.covers(cut.layout, wanted, error.number())
  some(percent) = cutting.size_within else return
  if not image.is_formed_by(lenses, build.gaps) { return }

  focus.axial_ray_shows_image(image, lenses, build.gaps)
  within_between(
    spread.growth.least.number(),
    growth_of(image, wanted),
    spread.growth.greatest.number(),
    percent.number(),
  )
}

proof fn within_between(low: Number, x: Number, high: Number, percent: Number) {
  spec hundred = Number.of(100)

  require every n in [low, x, high, percent] { n.is_in(0) }
  require low.at_most(x), x.at_most(high)
  require low.times(hundred).abs().at_most(percent), high.times(hundred).abs().at_most(percent)

  claim x.times(hundred).abs().at_most(percent)

  cancel_sides(hundred, low, x)
  cancel_sides(hundred, x, high)
  within(low.times(hundred), percent)
  within(high.times(hundred), percent)
  compare(low.times(hundred), x.times(hundred))
  chain(x.times(hundred), high.times(hundred), percent)
  chain(x.times(hundred).negated(), low.times(hundred).negated(), percent)
}
