// Every ray matrix has determinant 1, so the axial ray alone gives an image's magnification.
part of spacing_errors

pub spec fn determinant(a: ModelRay, b: ModelRay) -> Number {
  a.height.times(b.slope).minus(b.height.times(a.slope))
}

// The axial ray meets the axis at this shift, and the image there has this magnification.
proof fn at_the_focus(layout: Layout, magnification: Number, shift: Number) {
  spec k = layout.radicand()
  spec axial = layout.model_ray(ModelRay.axial(), layout.lenses.size)

  require magnification.is_in(k), magnification.times(axial.slope) == Number.of(1)
  require shift == axial.height.times(magnification).negated()

  claim past_image(layout, ModelRay.axial(), shift).height == Number.of(0)
  claim past_image(layout, ModelRay.parallel(), shift).height == magnification

  commute(axial.slope, shift)
  negate(axial.height.times(magnification), axial.slope)
  divide(axial.height, axial.slope, magnification)
  zero_and_one(axial.height)

  spec parallel = layout.model_ray(ModelRay.parallel(), layout.lenses.size)
  spec height = parallel.after_gap(shift).height
  determinant_is_one(layout, layout.lenses.size)
  kept_by_gap(parallel, axial, shift, k)
  zero_and_one(parallel.slope)
  move_term(height.times(axial.slope), Number.of(0))
  zero_and_one(height.times(axial.slope))
  divide(height, axial.slope, magnification)
  zero_and_one(magnification)
}

proof fn determinant_is_one(layout: Layout, gap: Int) {
  require 0 <= gap <= layout.lenses.size
  decreases gap

  claim determinant(
    layout.model_ray(ModelRay.parallel(), gap),
    layout.model_ray(ModelRay.axial(), gap),
  ) == Number.of(1)

  k = layout.radicand()
  distance = layout.gaps[gap].number()
  if gap == 0 {
    zero_and_one(Number.of(0))
    zero_and_one(Number.of(1))
    move_term(Number.of(1), Number.of(0))
    kept_by_gap(ModelRay.parallel(), ModelRay.axial(), distance, k)
  } else {
    lens = layout.lenses[gap - 1]
    spec parallel = layout.model_ray(ModelRay.parallel(), gap - 1)
    spec axial = layout.model_ray(ModelRay.axial(), gap - 1)
    determinant_is_one(layout, gap - 1)
    kept_by_lens(parallel, axial, lens, k)
    kept_by_gap(parallel.after_lens(lens), axial.after_lens(lens), distance, k)
  }
}

pub proof fn kept_by_gap(a: ModelRay, b: ModelRay, distance: Number, k: Int) {
  require a.is_in(k), b.is_in(k), distance.is_in(k)
  claim determinant(a.after_gap(distance), b.after_gap(distance)) == determinant(a, b)

  distribute(b.slope, a.height, a.slope.times(distance))
  distribute(a.slope, b.height, b.slope.times(distance))
  swap_factors(a.slope, distance, b.slope, k)
  spec common = a.slope.times(distance).times(b.slope)
  common_term(a.height.times(b.slope), b.height.times(a.slope), common, k)
}

pub proof fn kept_by_lens(a: ModelRay, b: ModelRay, lens: Lens, k: Int) {
  require a.is_in(k), b.is_in(k)
  claim determinant(a.after_lens(lens), b.after_lens(lens)) == determinant(a, b)

  power = lens.power.number()
  distribute(a.height, b.slope, b.height.times(power).negated())
  distribute(b.height, a.slope, a.height.times(power).negated())
  negate(a.height, b.height.times(power))
  negate(b.height, a.height.times(power))
  swap_factors(a.height, power, b.height, k)
  spec common = a.height.times(b.height.times(power)).negated()
  common_term(a.height.times(b.slope), b.height.times(a.slope), common, k)
}

proof fn swap_factors(a: Number, middle: Number, b: Number, k: Int) {
  require a.is_in(k), middle.is_in(k), b.is_in(k)
  claim a.times(middle).times(b) == b.times(middle).times(a)
  claim a.times(b.times(middle)) == b.times(a.times(middle))

  regroup_product(a, middle, b)
  commute(middle, b)
}

pub proof fn common_term(a: Number, b: Number, common: Number, k: Int) {
  require a.is_in(k), b.is_in(k), common.is_in(k)
  claim a.plus(common).minus(b.plus(common)) == a.minus(b)

  negate(b, common)
  swap_middle_terms(a, common, b.negated(), common.negated(), k)
  zero_and_one(common)
  zero_and_one(a.minus(b))
}
