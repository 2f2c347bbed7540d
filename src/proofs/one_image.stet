// Lenses form at most one image, and the axial ray alone says where it is and how large.
part of focus

// One over a fraction that isn't zero.
pub spec fn reciprocal(a: Number) -> Number {
  opaque

  claim result.is_in(0)

  if a.sign() < 0 { a.negated().inverse().negated() } else { a.inverse() }
}

pub proof fn reciprocal_inverts(a: Number) {
  require a.is_in(0), a.sign() != 0
  claim reciprocal(a).times(a) == Number.of(1)

  sign_of_negation(a)
  inverse_of_positive(a.abs())
  negate(a.abs().inverse(), a)
}

pub spec fn image_of(axial: ModelRay) -> ModelImage {
  magnification = reciprocal(axial.slope)
  ModelImage { behind: axial.height.times(magnification).negated(), magnification }
}

pub proof fn meets_the_axis(image: ModelImage, axial: ModelRay) {
  require axial.is_in(0), image.magnification.is_in(0)
  require image.magnification.times(axial.slope) == Number.of(1)
  require image.behind == axial.height.times(image.magnification).negated()
  claim image.is_shown_by(axial)

  commute(axial.slope, image.behind)
  negate(axial.height.times(image.magnification), axial.slope)
  divide(axial.height, axial.slope, image.magnification)
  zero_and_one(axial.height)
}

pub proof fn only_one_image(image: ModelImage, axial: ModelRay) {
  require axial.is_in(0), image.is_shown_by(axial)
  claim image == image_of(axial)
  claim image.magnification.sign() == axial.slope.sign() and axial.slope.sign() != 0

  sign_of_one()
  sign_of_product(image.magnification, axial.slope)
  reciprocal_inverts(axial.slope)
  divide(image.magnification, axial.slope, reciprocal(axial.slope))
  zero_and_one(reciprocal(axial.slope))

  spec fall = axial.slope.times(image.behind)
  zero_sum(axial.height, fall)
  commute(axial.slope, image.behind)
  negate(fall, image.magnification)
  negate(image.behind, image.behind)
  divide(image.behind, axial.slope, image.magnification)
}

pub proof fn axial_ray_shows_image(image: ModelImage, lenses: [Lens], gaps: [Number]) {
  spec axial = leaving(lenses, gaps, ModelRay.axial())

  require are_fractions(gaps), gaps.size == lenses.size

  claim image.is_formed_by(lenses, gaps) == image.is_shown_by(axial)

  if not image.behind.is_in(0) or axial.after_gap(image.behind).height != Number.of(0) { return }

  spec parallel = leaving(lenses, gaps, ModelRay.parallel())
  spec height = parallel.after_gap(image.behind).height
  determinant_is_one(lenses, gaps)
  kept_by_gap(parallel, axial, image.behind, 0)
  zero_and_one(parallel.slope)
  move_term(height.times(axial.slope), Number.of(0))
  zero_and_one(height.times(axial.slope))
  if image.is_shown_by(axial) {
    only_one_image(image, axial)
    only_one_image(ModelImage { behind: image.behind, magnification: height }, axial)
  }
}

proof fn determinant_is_one(lenses: [Lens], gaps: [Number]) {
  require are_fractions(gaps), gaps.size <= lenses.size
  decreases gaps.size

  claim determinant(
    leaving(lenses, gaps, ModelRay.parallel()),
    leaving(lenses, gaps, ModelRay.axial()),
  ) == Number.of(1)

  if gaps.is_empty() {
    zero_and_one(Number.of(0))
    zero_and_one(Number.of(1))
    return
  }

  spec last = gaps.size - 1
  spec parallel = leaving(lenses, gaps[..last], ModelRay.parallel())
  spec axial = leaving(lenses, gaps[..last], ModelRay.axial())
  determinant_is_one(lenses, gaps[..last])
  kept_by_gap(parallel, axial, gaps[last], 0)
  kept_by_lens(parallel.after_gap(gaps[last]), axial.after_gap(gaps[last]), lenses[last], 0)
}

// A layout's rays are those that leave its lenses, carried across the next gap.
pub proof fn agrees_with_layout(layout: Layout, gaps: [Number], start: ModelRay) {
  require gaps.size <= layout.lenses.size
  require every at, gap in gaps { layout.gaps[at].number() == gap }
  decreases gaps.size

  claim layout.model_ray(start, gaps.size)
    == leaving(layout.lenses, gaps, start).after_gap(layout.gaps[gaps.size].number())

  if not gaps.is_empty() { agrees_with_layout(layout, gaps[..gaps.size - 1], start) }
}
