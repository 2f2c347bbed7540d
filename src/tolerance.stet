// What happens to the image when one gap is built wrong and the others are right. The rays are
// followed again, so the answer is exact and not a first-order estimate.
import ./arrangement { Arrangement }
import ./optics { Ray }
import ./surd { Rational, Surd }

// `shift` is how much further behind the last lens the image is. `growth` is how much larger it is
// there, as a share of its size.
pub type Effect = moves(shift: Surd, growth: Surd) | gap_closes | no_focus

pub fn effect_of(built: Arrangement, gap: Size, error: Rational) -> Effect {
  require gap < built.layout.lenses.size

  var layout = copy built.layout
  layout.gaps[gap] = layout.gaps[gap].plus(error)
  if layout.gaps[gap].sign() <= 0 { return :gap_closes }

  ray = layout.at_image(Ray.axial())
  if ray.slope.is_zero() { return :no_focus }

  // The axial ray left with slope 1, so the magnification is the reciprocal of its slope now.
  magnification = ray.slope.reciprocal()
  :moves(
    ray.height.times(magnification).negated(),
    magnification.over(built.target.magnification).minus(Surd.of(1)),
  )
}
