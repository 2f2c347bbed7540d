// A limit on an image's size or place is a limit on a weighted sum of its axial ray's height and
// slope. So a ray that's among the extreme ones has an image that's among theirs.
part of worst_case

spec fn are_usable_images(images: [Image], rays: [Ray], lenses: [Lens], wanted: Number) -> Bool {
  images.size == rays.size and every at, image in images {
    image.model().is_shown_by(rays[at].model()) and image.model().is_usable(lenses, wanted)
  }
}

spec fn Spread.spans(self, images: [Image], wanted: Number) -> Bool {
  (every image in images { @includes(image.model(), wanted) })
    and (any image in images { growth_of(image.model(), wanted) == @growth.least.number() })
    and (any image in images {
      growth_of(image.model(), wanted) == @growth.greatest.number()
    })
    and (any image in images { image.behind.number() == @behind.least.number() })
    and any image in images { image.behind.number() == @behind.greatest.number() }
}

proof fn lost_when_all_are_short(layout: Layout, wanted: Number, error: Number) {
  require layout.radicand() == 0, error.is_in(0), error.sign() > 0
  require any at in 0..layout.lenses.size { layout.gaps[at].number().at_most(error) }
  claim can_be_lost(layout, wanted, error)

  spec build = Build {
    gaps: layout.gaps[..layout.lenses.size].map(gap => gap.number().minus(error)),
  }

  prove every at in 0..layout.lenses.size {
    build.gaps[at].at_most(build.gaps[at])
      and build.gaps[at].at_most(layout.gaps[at].number().plus(error))
  } by {
    ends_are_in_order(layout.gaps[at].number(), error)
  }
}

proof fn lost_with_ray(ray: ModelRay, layout: Layout, wanted: Number, error: Number) {
  require can_leave(ray, layout, error, layout.lenses.size)
  require every image: ModelImage {
    not (image.is_shown_by(ray) and image.is_usable(layout.lenses, wanted))
  }

  claim can_be_lost(layout, wanted, error)

  prove every build: Build {
    if makes(build, ray, layout, error, layout.lenses.size) { can_be_lost(layout, wanted, error) }
  } by {
    prove every image: ModelImage {
      image.is_formed_by(layout.lenses, build.gaps) == image.is_shown_by(ray)
    } by {
      axial_ray_shows_image(image, layout.lenses, build.gaps)
    }
  }
}

proof fn ends_are_reached(
  spread: Spread,
  images: [Image],
  rays: [Ray],
  layout: Layout,
  wanted: Number,
  error: Number,
) {
  require are_extremes(rays, layout, error, layout.lenses.size)
  require are_usable_images(images, rays, layout.lenses, wanted), spread.spans(images, wanted)
  claim spread.is_tight(layout, wanted, error)

  prove every at, image in images { can_form(image.model(), layout, error) } by {
    forms_with_ray(image.model(), rays[at].model(), layout, error)
  }
}

proof fn forms_with_ray(image: ModelImage, ray: ModelRay, layout: Layout, error: Number) {
  require can_leave(ray, layout, error, layout.lenses.size), image.is_shown_by(ray)
  claim can_form(image, layout, error)

  prove every build: Build {
    if makes(build, ray, layout, error, layout.lenses.size) { can_form(image, layout, error) }
  } by {
    axial_ray_shows_image(image, layout.lenses, build.gaps)
  }
}

proof fn covers_every_build(
  spread: Spread,
  images: [Image],
  rays: [Ray],
  layout: Layout,
  wanted: Number,
  error: Number,
) {
  require layout.radicand() == 0, error.is_in(0), wanted.is_in(0)
  require every at in 0..layout.lenses.size { not layout.gaps[at].number().at_most(error) }
  require are_extremes(rays, layout, error, layout.lenses.size)
  require are_usable_images(images, rays, layout.lenses, wanted), spread.spans(images, wanted)
  claim spread.covers(layout, wanted, error)

  prove every build: Build {
    if build.is_near(layout, error) {
      build.keeps_image(layout.lenses, wanted) and every image: ModelImage {
        if image.is_formed_by(layout.lenses, build.gaps) { spread.includes(image, wanted) }
      }
    }
  } by {
    spec ray = leaving(layout.lenses, build.gaps, ModelRay.axial())
    prove is_among(ray, rays)
    image_is_among(ray, spread, images, rays, layout.lenses, wanted)
    axial_ray_shows_image(image_of(ray), layout.lenses, build.gaps)
    prove every at, gap in build.gaps { gap.sign() > 0 } by {
      stays_positive(layout.gaps[at].number().minus(error), gap)
    }

    prove every image: ModelImage {
      if image.is_formed_by(layout.lenses, build.gaps) { image == image_of(ray) }
    } by {
      only_one_image(image, ray)
    }
  }
}

proof fn stays_positive(a: Number, b: Number) {
  require a.is_in(0), b.is_in(0), a.sign() > 0, a.at_most(b)
  claim b.sign() > 0

  at_most_itself(a)
  at_most_itself(b)
  if b.sign() <= 0 { chain(a, b, Number.of(0)) }
}

proof fn image_is_among(
  ray: ModelRay,
  spread: Spread,
  images: [Image],
  rays: [Ray],
  lenses: [Lens],
  wanted: Number,
) {
  spec image = image_of(ray)

  require ray.is_in(0), wanted.is_in(0), is_among(ray, rays)
  require rays.size > 0, every each in rays { each.model().is_in(0) }
  require are_usable_images(images, rays, lenses, wanted), spread.spans(images, wanted)

  claim image.is_shown_by(ray)
    and image.is_usable(lenses, wanted)
    and spread.includes(image, wanted)

  spec (zero, one, room) = (Number.of(0), Number.of(1), room_at(lenses, lenses.size))
  spec (smallest, largest) = (spread.growth.least.number(), spread.growth.greatest.number())
  spec (nearest, furthest) = (spread.behind.least.number(), spread.behind.greatest.number())
  prove smallest.is_in(0) and largest.is_in(0) and nearest.is_in(0) and furthest.is_in(0)
  prove every at, each in rays {
    size_against(each.model(), wanted, smallest).at_most(one)
      and one.at_most(size_against(each.model(), wanted, largest))
      and place_against(each.model(), wanted, room).at_most(zero)
      and place_against(each.model(), wanted, nearest).at_most(zero)
      and zero.at_most(place_against(each.model(), wanted, furthest))
  } by {
    compare_sizes(images[at].model(), each.model(), wanted, smallest)
    compare_sizes(images[at].model(), each.model(), wanted, largest)
    compare_places(images[at].model(), each.model(), wanted, room)
    compare_places(images[at].model(), each.model(), wanted, nearest)
    compare_places(images[at].model(), each.model(), wanted, furthest)
  }

  weighs_at_most(ray, rays, zero, wanted.times(smallest.plus(one)), one)
  weighs_at_least(ray, rays, zero, wanted.times(largest.plus(one)), one)
  weighs_at_most(ray, rays, wanted, room.times(wanted), zero)
  weighs_at_most(ray, rays, wanted, nearest.times(wanted), zero)
  weighs_at_least(ray, rays, wanted, furthest.times(wanted), zero)

  // The ray slopes the same way as an extreme one, so it has an image that's the same way up.
  slope_has_weights_sign(ray, wanted.times(largest.plus(one)))
  slope_has_weights_sign(rays[0].model(), wanted.times(largest.plus(one)))
  only_one_image(images[0].model(), rays[0].model())
  reciprocal_inverts(ray.slope)
  meets_the_axis(image, ray)
  only_one_image(image, ray)

  compare_sizes(image, ray, wanted, smallest)
  compare_sizes(image, ray, wanted, largest)
  compare_places(image, ray, wanted, room)
  compare_places(image, ray, wanted, nearest)
  compare_places(image, ray, wanted, furthest)
}

proof fn slope_has_weights_sign(ray: ModelRay, weight: Number) {
  require ray.is_in(0), weight.is_in(0), Number.of(1).at_most(weighed(ray, Number.of(0), weight))
  claim ray.slope.sign() == weight.sign()

  zero_and_one(ray.height)
  zero_and_one(ray.slope.times(weight))
  stays_positive(Number.of(1), ray.slope.times(weight))
  sign_of_product(ray.slope, weight)
}

// This is 1 for a ray whose image has just this growth, and more for a smaller image.
spec fn size_against(ray: ModelRay, wanted: Number, limit: Number) -> Number {
  weighed(ray, Number.of(0), wanted.times(limit.plus(Number.of(1))))
}

// This is 0 for a ray whose image is just this far behind the lens, and more for a nearer image.
spec fn place_against(ray: ModelRay, wanted: Number, limit: Number) -> Number {
  weighed(ray, wanted, limit.times(wanted))
}

proof fn compare_sizes(image: ModelImage, ray: ModelRay, wanted: Number, limit: Number) {
  spec (own, weight) = (growth_of(image, wanted), size_against(ray, wanted, limit))

  require ray.is_in(0), wanted.is_in(0), limit.is_in(0)
  require image.is_shown_by(ray), image.magnification.sign() == wanted.sign()

  claim limit.at_most(own) == weight.at_most(Number.of(1))
  claim own.at_most(limit) == Number.of(1).at_most(weight)

  spec (one, rate) = (Number.of(1), ray.slope.times(wanted))
  spec size = image.magnification.times(reciprocal(wanted))
  only_one_image(image, ray)
  sign_of_product(ray.slope, wanted)
  prove size.times(rate) == one by {
    reciprocal_inverts(wanted)
    divide(image.magnification, wanted, reciprocal(wanted))
    commute(ray.slope, wanted)
    regroup_product(size, wanted, ray.slope)
  }

  prove limit.plus(one).times(rate) == weight by {
    zero_and_one(ray.height)
    regroup_product(ray.slope, wanted, limit.plus(one))
    zero_and_one(rate.times(limit.plus(one)))
  }

  move_term(size, one)
  common_term(limit, own, one, 0)
  common_term(own, limit, one, 0)
  cancel_sides(rate, limit.plus(one), size)
  cancel_sides(rate, size, limit.plus(one))
}

proof fn compare_places(image: ModelImage, ray: ModelRay, wanted: Number, limit: Number) {
  spec weight = place_against(ray, wanted, limit)

  require ray.is_in(0), wanted.is_in(0), limit.is_in(0)
  require image.is_shown_by(ray), image.magnification.sign() == wanted.sign()

  claim limit.at_most(image.behind) == weight.at_most(Number.of(0))
  claim image.behind.at_most(limit) == Number.of(0).at_most(weight)

  spec (zero, rate) = (Number.of(0), ray.slope.times(wanted))
  spec start = weighed(ray, wanted, zero)
  only_one_image(image, ray)
  sign_of_product(ray.slope, wanted)
  prove limit.times(rate).plus(start) == weight by {
    weighed_after_gap(ray, limit, wanted, zero)
    zero_and_one(limit.times(wanted))
  }

  prove image.behind.times(rate).plus(start) == zero by {
    weighed_after_gap(ray, image.behind, wanted, zero)
    zero_and_one(wanted)
    zero_and_one(ray.slope)
    zero_and_one(zero)
  }

  common_term(image.behind.times(rate), limit.times(rate), start, 0)
  cancel_sides(rate, limit, image.behind)
  cancel_sides(rate, image.behind, limit)
}
