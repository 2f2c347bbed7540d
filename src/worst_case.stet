// How far the image can stray when the object's distance and every spacer are wrong at once.
//
// The ray that leaves the last lens is a straight-line function of any one gap. So the image is
// furthest out, in place and in size, when each gap is as short or as long as it can be.
part proofs/extreme_rays, proofs/extreme_images

import ./algebra {
  commute, distribute, divide, mix, mix_of_negations, move_term, negate, regroup_product,
  regroup_sum, zero_and_one, zero_sum,
}
import ./focus {
  Image, ModelImage, are_fractions, axial_ray_shows_image, has_usable_image, image_of, leaving,
  meets_the_axis, only_one_image, reciprocal, reciprocal_inverts, usable_image,
}
import ./inequalities {
  add_sides, at_most_itself, cancel_sides, chain, compare, fraction_with_no_sign, sign_of_negation,
  sign_of_one, sign_of_product, sign_of_sum,
}
import ./number { Number }
import ./optics { Layout, Lens, ModelRay, Ray, room_at }
import ./spacing_errors { common_term }
import ./surd { NonZero, Positive, Surd, greatest, least }

pub type Range { pub readonly least: Surd, pub readonly greatest: Surd }
  claim @least.number().is_in(0) and @greatest.number().is_in(0)

pub spec fn Range.includes(self, x: Number) -> Bool {
  @least.number().at_most(x) and x.at_most(@greatest.number())
}

pub data Spread {
  growth: Range,  // How much larger the image is than was asked for, as a share of that size.
  behind: Range,  // From the last lens.
}

pub spec fn growth_of(image: ModelImage, wanted: Number) -> Number {
  image.magnification.times(reciprocal(wanted)).minus(Number.of(1))
}

// The gap before each lens, as it might be built.
pub spec data Build { gaps: [Number] }

// Whether each gap is a fraction that's no further than `error` from the layout's, either way.
pub spec fn Build.is_near(self, layout: Layout, error: Number) -> Bool {
  @gaps.size == layout.lenses.size and are_near(@gaps, layout, error)
}

spec fn are_near(gaps: [Number], layout: Layout, error: Number) -> Bool {
  gaps.size <= layout.lenses.size and every at, gap in gaps {
    gap.is_in(0)
      and layout.gaps[at].number().minus(error).at_most(gap)
      and gap.at_most(layout.gaps[at].number().plus(error))
  }
}

pub spec fn Build.keeps_image(self, lenses: [Lens], wanted: Number) -> Bool {
  opaque

  (every gap in @gaps { gap.sign() > 0 }) and has_usable_image(lenses, @gaps, wanted)
}

// Whether no such errors lose the image, or take it outside these ranges.
pub spec fn Spread.covers(self, layout: Layout, wanted: Number, error: Number) -> Bool {
  opaque

  every build: Build {
    if build.is_near(layout, error) {
      build.keeps_image(layout.lenses, wanted) and every image: ModelImage {
        if image.is_formed_by(layout.lenses, build.gaps) { @includes(image, wanted) }
      }
    }
  }
}

pub spec fn Spread.includes(self, image: ModelImage, wanted: Number) -> Bool {
  @growth.includes(growth_of(image, wanted)) and @behind.includes(image.behind)
}

// Whether some such errors take the image to each end of each range.
spec fn Spread.is_tight(self, layout: Layout, wanted: Number, error: Number) -> Bool {
  opaque

  (every end in [@growth.least, @growth.greatest] {
    any image: ModelImage {
      can_form(image, layout, error) and growth_of(image, wanted) == end.number()
    }
  })
    and every end in [@behind.least, @behind.greatest] {
      any image: ModelImage {
        can_form(image, layout, error) and image.behind == end.number()
      }
    }
}

spec fn can_form(image: ModelImage, layout: Layout, error: Number) -> Bool {
  opaque

  any build: Build {
    build.is_near(layout, error) and image.is_formed_by(layout.lenses, build.gaps)
  }
}

spec fn can_be_lost(layout: Layout, wanted: Number, error: Number) -> Bool {
  opaque

  any build: Build {
    build.is_near(layout, error) and not build.keeps_image(layout.lenses, wanted)
  }
}

pub spec fn is_worst(worst: Spread?, layout: Layout, wanted: Number, error: Number) -> Bool {
  match worst {
    some(spread) => spread.covers(layout, wanted, error) and spread.is_tight(layout, wanted, error)
    none => can_be_lost(layout, wanted, error)
  }
}

// Returns none if the image is lost, because errors could close a gap or make it unusable.
pub fn spread_of(layout: Layout, wanted: NonZero, error: Positive) -> Spread? {
  require layout.is_rational()
  claim is_worst(result, layout, wanted.number(), error.number())

  if layout.gaps[..layout.lenses.size].any(gap => gap.at_most(error)) {
    proof lost_when_all_are_short(layout, wanted.number(), error.number())
    return none
  }

  rays = extreme_rays(layout, error)
  var images = List<Image>()
  for ray in rays {
    image = usable_image(ray, layout.lenses, wanted) else {
      proof lost_with_ray(ray.model(), layout, wanted.number(), error.number())
      return none
    }

    images.push(image)
  }

  spread = Spread.over(images, wanted)
  proof {
    covers_every_build(spread, images, rays, layout, wanted.number(), error.number())
    ends_are_reached(spread, images, rays, layout, wanted.number(), error.number())
  }

  spread
}

// The axial ray as it leaves the last lens, for each way to put the whole error in every gap.
fn extreme_rays(layout: Layout, error: Positive) -> List<Ray> {
  proved require layout.radicand() == 0
  claim are_extremes(result, layout, error.number(), layout.lenses.size)

  var rays: List<Ray> = [Ray.axial()]
  proof first_extreme(rays, layout, error.number())
  for at, lens in layout.lenses {
    invariant are_extremes(rays, layout, error.number(), at)

    (short, long) = (layout.gaps[at].minus(error), layout.gaps[at].plus(error))
    spec before = rays
    rays = carried(rays, short, lens) + carried(rays, long, lens)
    proof one_more_gap(rays, before, layout, error.number(), at)
  }

  rays
}

fn carried(rays: [Ray], distance: Surd, lens: Lens) -> List<Ray> {
  claim result.size == rays.size
  claim every at, ray in result {
    ray.model() == rays[at].model().after_gap(distance.number()).after_lens(lens)
  }

  rays.map(ray => ray.through(distance, lens))
}

fn Spread.over(images: [Image], wanted: NonZero) -> Spread {
  proved require not images.is_empty()
  proved require every image in images {
    image.behind.number().is_in(0) and image.magnification.number().is_in(0)
  }

  claim result.spans(images, wanted.number())

  Spread {
    growth: Range.over(images.map(image => growth(image, wanted))),
    behind: Range.over(images.map(image => image.behind)),
  }
}

fn growth(image: Image, wanted: NonZero) -> Surd {
  claim result.number() == growth_of(image.model(), wanted.number())

  ratio = image.magnification.over(wanted)
  proof {
    if wanted.number().sign() == 0 { fraction_with_no_sign(wanted.number()) }
    reciprocal_inverts(wanted.number())
    divide(ratio.number(), wanted.number(), reciprocal(wanted.number()))
  }

  ratio.minus(Surd.of(1))
}

fn Range.over(numbers: [Surd]) -> Range {
  proved require not numbers.is_empty() and every each in numbers { each.number().is_in(0) }
  claim every each in numbers { result.includes(each.number()) }
  claim any each in numbers { each.number() == result.least.number() }
  claim any each in numbers { each.number() == result.greatest.number() }

  Range { least: least(numbers), greatest: greatest(numbers) }
}
