// What happens to the image when one gap is built wrong and the others are right. The rays are
// followed again, so the answer is exact and not a first-order estimate.
part proofs/determinant

import ./algebra {
  commute, distribute, divide, move_term, negate, regroup_product, swap_middle_terms, zero_and_one,
}
import ./arrangement { Arrangement }
import ./inequalities { fraction_with_no_sign, sign_of_negation, sign_of_product }
import ./number { Number }
import ./optics { Layout, Lens, ModelRay, Ray, room_at, room_needed }
import ./surd { NonZero, Rational, Surd }

pub data MovedImage {
  shift: Surd,        // How much further behind the last lens it is.
  growth: Surd,       // How much larger it is there, as a share of its size.
  is_flipped: Bool,   // It's no longer the way up that was asked for.
  is_virtual: Bool,   // It's before the last lens, where no screen can catch it.
  is_in_mount: Bool,  // It's at that lens, or behind it but short of its mount's face.
}

pub type Effect = moves(MovedImage) | gap_closes | no_focus

// Whether `layout` is `planned` with an error in just this gap.
spec fn is_misbuilt(layout: Layout, planned: Layout, gap: Int, error: Number) -> Bool {
  opaque

  layout.lenses == planned.lenses and every at, distance in planned.gaps {
    layout.gaps[at].number()
      == if at == gap { distance.number().plus(error) } else { distance.number() }
  }
}

// A ray from the object, this far past where the image was planned.
spec fn past_image(layout: Layout, start: ModelRay, shift: Number) -> ModelRay {
  layout.model_ray(start, layout.lenses.size).after_gap(shift)
}

// Whether this is what the thin-lens model does in a layout that was meant to magnify by `wanted`.
spec fn Effect.describes(self, layout: Layout, gap: Int, wanted: Number) -> Bool {
  opaque

  is_open = 0 <= gap < layout.gaps.size and layout.gaps[gap].number().sign() > 0
  match self {
    :gap_closes => not is_open
    :no_focus =>
      is_open and layout.model_ray(ModelRay.axial(), layout.lenses.size).slope == Number.of(0)
    :moves(image) => is_open and image.describes(layout, wanted)
  }
}

spec fn MovedImage.describes(self, layout: Layout, wanted: Number) -> Bool {
  shift = @shift.number()
  magnification = past_image(layout, ModelRay.parallel(), shift).height
  behind = layout.gaps[layout.lenses.size].number().plus(shift)
  shift.is_in(layout.radicand())
    and past_image(layout, ModelRay.axial(), shift).height == Number.of(0)
    and @growth.number().plus(Number.of(1)).times(wanted.abs()) == magnification.abs()
    and @is_flipped == (magnification.sign() != wanted.sign())
    and @is_virtual == (behind.sign() < 0)
    and @is_in_mount
      == (behind.sign() >= 0 and not room_at(layout.lenses, layout.lenses.size).at_most(behind))
}

// Whether light still comes to a focus with this error, and does so behind the last mount.
pub spec fn leaves_room_for_screen(planned: Layout, gap: Int, error: Number) -> Bool {
  opaque

  any misbuilt: Layout {
    is_misbuilt(misbuilt, planned, gap, error)
      and any shift: Number { is_focus_behind_mount(misbuilt, shift) }
  }
}

spec fn is_focus_behind_mount(layout: Layout, shift: Number) -> Bool {
  last = layout.lenses.size
  shift.is_in(layout.radicand())
    and past_image(layout, ModelRay.axial(), shift).height == Number.of(0)
    and room_at(layout.lenses, last).at_most(layout.gaps[last].number().plus(shift))
}

pub fn effect_of(built: Arrangement, gap: Size, error: Rational) -> Effect {
  require gap < built.layout.lenses.size
  claim any misbuilt: Layout {
    is_misbuilt(misbuilt, built.layout, gap, error.number())
      and result.describes(misbuilt, gap, built.target.magnification.number())
  }

  claim if result is :moves(image) and not image.is_virtual and not image.is_in_mount {
    leaves_room_for_screen(built.layout, gap, error.number())
  }

  var layout = copy built.layout
  layout.gaps[gap] = layout.gaps[gap].plus(error)
  effect_in(layout, gap, built.target.magnification)
}

fn effect_in(layout: Layout, gap: Size, wanted: NonZero) -> Effect {
  require gap < layout.lenses.size
  claim result.describes(layout, gap, wanted.number())

  // An image can't shrink by more than all of its size.
  claim if result is :moves(image) { image.growth.number().plus(Number.of(1)).sign() >= 0 }

  if layout.gaps[gap].sign() <= 0 { return :gap_closes }

  ray = layout.at_image(Ray.axial())
  if ray.slope.is_zero() { return :no_focus }

  // The axial ray left with slope 1, so the magnification is the reciprocal of its slope now.
  magnification = ray.slope.reciprocal()
  shift = ray.height.times(magnification).negated()
  ratio = magnification.abs().over(wanted.abs())
  proof {
    at_the_focus(layout, magnification.number(), shift.number())
    move_term(ratio.number(), Number.of(1))
    sign_of_negation(magnification.number())
    sign_of_negation(wanted.number())
    if wanted.number().sign() == 0 { fraction_with_no_sign(wanted.number()) }
    sign_of_product(ratio.number(), wanted.number().abs())
  }

  behind = layout.gaps[layout.lenses.size].plus(shift)
  is_virtual = behind.sign() < 0
  :moves(MovedImage {
    shift,
    growth: ratio.minus(Surd.of(1)),
    is_flipped: magnification.sign() != wanted.sign(),
    is_virtual,
    is_in_mount: not is_virtual
      and not room_needed(layout.lenses, layout.lenses.size).at_most(behind),
  })
}
