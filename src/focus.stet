// Finds where the image is behind lenses whose gaps aren't the exact ones, and if it can be used.
part proofs/one_image

import ./algebra { commute, divide, move_term, negate, zero_and_one, zero_sum }
import ./inequalities { inverse_of_positive, sign_of_negation, sign_of_one, sign_of_product }
import ./number { Number }
import ./optics { Layout, Lens, ModelRay, Ray, room_at, room_needed }
import ./spacing_errors { determinant, kept_by_gap, kept_by_lens }
import ./surd { NonZero, Surd }

pub data Image {
  behind: Surd,  // From the last lens.
  magnification: Surd,
}

pub spec data ModelImage { behind: Number, magnification: Number }

pub spec fn Image.model(self) -> ModelImage {
  ModelImage { behind: @behind.number(), magnification: @magnification.number() }
}

pub spec fn are_fractions(gaps: [Number]) -> Bool {
  every gap in gaps { gap.is_in(0) }
}

// The thin-lens model, with no screen: a ray from the object, as it leaves the last gap's lens.
pub spec fn leaving(lenses: [Lens], gaps: [Number], start: ModelRay) -> ModelRay {
  claim if start.is_in(0) and are_fractions(gaps) { result.is_in(0) }

  if gaps.is_empty() or gaps.size > lenses.size { return start }
  last = gaps.size - 1
  leaving(lenses, gaps[..last], start).after_gap(gaps[last]).after_lens(lenses[last])
}

// Whether the lenses form this image, with one of these gaps before each.
pub spec fn ModelImage.is_formed_by(self, lenses: [Lens], gaps: [Number]) -> Bool {
  opaque

  @behind.is_in(0)
    and leaving(lenses, gaps, ModelRay.axial()).after_gap(@behind).height == Number.of(0)
    and leaving(lenses, gaps, ModelRay.parallel()).after_gap(@behind).height == @magnification
}

// The same, going only by the axial ray as it leaves the last lens.
pub spec fn ModelImage.is_shown_by(self, axial: ModelRay) -> Bool {
  @behind.is_in(0)
    and @magnification.is_in(0)
    and axial.after_gap(@behind).height == Number.of(0)
    and @magnification.times(axial.slope) == Number.of(1)
}

// Whether it's the right way up, and where a screen can go.
pub spec fn ModelImage.is_usable(self, lenses: [Lens], wanted: Number) -> Bool {
  @magnification.sign() == wanted.sign() and room_at(lenses, lenses.size).at_most(@behind)
}

pub spec fn has_usable_image(lenses: [Lens], gaps: [Number], wanted: Number) -> Bool {
  any image: ModelImage {
    image.is_formed_by(lenses, gaps) and image.is_usable(lenses, wanted)
  }
}

// Takes the gap before each lens. Returns none if the image is infinitely far away, the wrong way
// up, or short of the last mount's face.
pub fn image_behind(lenses: [Lens], gaps: [Surd], wanted: NonZero) -> Image? {
  spec model_gaps = gaps.map(gap => gap.number())

  proved require 0 < lenses.size == gaps.size and are_fractions(model_gaps)
  claim match result {
    some(image) => image.model().is_formed_by(lenses, model_gaps)
      and image.model().is_usable(lenses, wanted.number())
    none => not has_usable_image(lenses, model_gaps, wanted.number())
  }

  var axial = Ray.axial()
  for at, lens in lenses {
    invariant axial.model() == leaving(lenses, model_gaps[..at], ModelRay.axial())

    axial = axial.through(gaps[at], lens)
  }

  prove every image: ModelImage {
    image.is_formed_by(lenses, model_gaps) == image.is_shown_by(axial.model())
  } by {
    axial_ray_shows_image(image, lenses, model_gaps)
  }

  usable_image(axial, lenses, wanted)
}

// The same, given the axial ray as it leaves the last lens.
pub fn usable_image(axial: Ray, lenses: [Lens], wanted: NonZero) -> Image? {
  proved require axial.model().is_in(0) and lenses.size > 0
  claim if result is some(image) {
    image.model().is_shown_by(axial.model()) and image.model().is_usable(lenses, wanted.number())
  }

  claim every image: ModelImage {
    if image.is_shown_by(axial.model()) and image.is_usable(lenses, wanted.number()) {
      result is some(found) and found.model() == image
    }
  } by {
    only_one_image(image, axial.model())
  }

  if axial.slope.sign() != wanted.sign() { return none }

  // The axial ray left with slope 1, so the magnification is the reciprocal of its slope now.
  magnification = axial.slope.reciprocal()
  image = Image { behind: axial.height.times(magnification).negated(), magnification }
  proof {
    meets_the_axis(image.model(), axial.model())
    only_one_image(image.model(), axial.model())
  }

  if room_needed(lenses, lenses.size).at_most(image.behind) { image } else { none }
}
