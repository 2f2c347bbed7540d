// What happens to the image when one gap is built wrong and the others are right. The rays are
// followed again, so the answer is exact and not a first-order estimate.
import ./arrangement { Arrangement }
import ./number { Number }
import ./optics { Layout, ModelRay, Ray }
import ./surd { Rational, Surd }

// `shift` is how much further behind the last lens the image is. `growth` is how much larger it is
// there, as a share of its size.
pub type Effect = moves(shift: Surd, growth: Surd) | gap_closes | no_focus

// Whether `layout` is `planned` with an error in just this gap.
spec fn is_misbuilt(layout: Layout, planned: Layout, gap: Int, error: Number) -> Bool {
  layout.lenses == planned.lenses and every at, distance in planned.gaps {
    layout.gaps[at].number()
      == if at == gap { distance.number().plus(error) } else { distance.number() }
  }
}

// A ray from the object, this far past where the image was planned.
spec fn past_image(layout: Layout, start: ModelRay, shift: Number) -> ModelRay {
  layout.model_ray(start, layout.lenses.size).after_gap(shift)
}

// Whether this is what the thin-lens model does in a layout that was meant to magnify by `wanted`.
spec fn Effect.describes(self, layout: Layout, gap: Int, wanted: Number) -> Bool {
  is_open = 0 <= gap < layout.gaps.size and layout.gaps[gap].number().sign() > 0
  match self {
    :gap_closes => not is_open
    :no_focus =>
      is_open and layout.model_ray(ModelRay.axial(), layout.lenses.size).slope == Number.of(0)
    :moves(shift, growth) => {
      magnification = past_image(layout, ModelRay.parallel(), shift.number()).height
      is_open
        and past_image(layout, ModelRay.axial(), shift.number()).height == Number.of(0)
        and growth.number().plus(Number.of(1)).times(wanted.abs()) == magnification.abs()
    }
  }
}

pub fn effect_of(built: Arrangement, gap: Size, error: Rational) -> Effect {
  require gap < built.layout.lenses.size
  claim any misbuilt: Layout {
    is_misbuilt(misbuilt, built.layout, gap, error.number())
      and result.describes(misbuilt, gap, built.target.magnification.number())
  }

  // An image can't shrink by more than all of its size.
  claim if result is :moves(_, growth) { growth.number().plus(Number.of(1)).sign() >= 0 }

  var layout = copy built.layout
  layout.gaps[gap] = layout.gaps[gap].plus(error)
  if layout.gaps[gap].sign() <= 0 { return :gap_closes }

  ray = layout.at_image(Ray.axial())
  if ray.slope.is_zero() { return :no_focus }

  // The axial ray left with slope 1, so the magnification is the reciprocal of its slope now.
  magnification = ray.slope.reciprocal()
  :moves(
    ray.height.times(magnification).negated(),
    magnification.over(built.target.magnification).minus(Surd.of(1)),
  )
}
