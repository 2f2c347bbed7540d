// Finds where the image is behind lenses whose gaps aren't the exact ones, and if it can be used.
import ./optics { Lens, Ray }
import ./surd { NonZero, Surd }

pub data Image {
  behind: Surd,  // From the last lens.
  magnification: Surd,
}

// Takes the axial ray as it leaves the last lens. Returns none if the image is infinitely far away,
// the wrong way up, or short of that lens's mount's face.
pub fn usable_image(axial: Ray, last: Lens, wanted: NonZero) -> Image? {
  if axial.slope.sign() != wanted.sign() { return none }

  // The axial ray left with slope 1, so the magnification is the reciprocal of its slope now.
  magnification = axial.slope.reciprocal()
  behind = axial.height.times(magnification).negated()
  if last.mount.half().at_most(behind) { Image { behind, magnification } } else { none }
}
