// Covering each order that isn't a repeat covers them all, since like lenses do the same job.
part of search

// If the order isn't a repeat and can do the job, it's offered.
spec fn covers(offers: [Offer], order: [Size], stock: [Lens], target: Target) -> Bool {
  opaque

  repeats(stock, order) or every layout: Layout {
    if is_picked(layout.lenses, stock, order) and does_job(target, layout) {
      any offer in offers { offer.arrangement.layout.lenses == layout.lenses }
    }
  }
}

proof fn covers_with_more(
  offers: [Offer],
  before: [Offer],
  order: [Size],
  stock: [Lens],
  target: Target,
) {
  require covers(before, order, stock, target), every offer in before { offers.has(offer) }
  claim covers(offers, order, stock, target)

  unfold covers(before, order, stock, target)
}

proof fn one_more_order(
  offers: [Offer],
  before: [Offer],
  order: [Size],
  lenses: [Lens],
  stock: [Lens],
  target: Target,
) {
  require before.is_prefix_of(offers), is_picked(lenses, stock, order)
  require every at in before.size..offers.size { offers[at].arrangement.layout.lenses == lenses }
  require every layout: Layout {
    if can_do(target, lenses, layout) { offers.size > before.size }
  }

  claim covers(offers, order, stock, target)
  claim every tried: List<Size> {
    if covers(before, tried, stock, target) { covers(offers, tried, stock, target) }
  } by {
    covers_with_more(offers, before, tried, stock, target)
  }

  prove every layout: Layout {
    if is_picked(layout.lenses, stock, order) and does_job(target, layout) {
      any offer in offers { offer.arrangement.layout.lenses == layout.lenses }
    }
  } by {
    prove can_do(target, lenses, layout)
    prove offers[before.size].arrangement.layout.lenses == lenses
  }

  unfold covers(offers, order, stock, target)
}

proof fn is_offered(layout: Layout, offers: [Offer], stock: [Lens], target: Target) {
  require every order: List<Size> {
    if is_order(order, stock.size) { covers(offers, order, stock, target) }
  }

  require is_from_stock(layout.lenses, stock), does_job(target, layout)
  claim offers_lenses(offers, layout.lenses)

  prove every order: List<Size> {
    if is_order(order, stock.size) and is_picked(layout.lenses, stock, order) {
      offers_lenses(offers, layout.lenses)
    }
  } by {
    a_like_order_is_kept(stock, order)
    prove every kept: List<Size> {
      if stands_for(stock, kept, order) and not repeats(stock, kept) {
        offers_lenses(offers, layout.lenses)
      }
    } by {
      twin = Layout { lenses: kept.map(at => stock[at]), gaps: layout.gaps }
      do_the_same_job(twin, layout, target)
    }
  }
}

proof fn do_the_same_job(twin: Layout, layout: Layout, target: Target) {
  require match_up(twin.lenses, layout.lenses), twin.gaps == layout.gaps, does_job(target, layout)
  claim does_job(target, twin)

  bend_alike(twin, layout, ModelRay.axial(), layout.lenses.size)
  bend_alike(twin, layout, ModelRay.parallel(), layout.lenses.size)
  prove every gap in 0..twin.gaps.size { has_room(twin, gap) } by { prove has_room(layout, gap) }
}

proof fn bend_alike(twin: Layout, layout: Layout, ray: ModelRay, gap: Int) {
  require match_up(twin.lenses, layout.lenses), twin.gaps == layout.gaps
  require 0 <= gap <= layout.lenses.size
  decreases gap
  claim twin.model_ray(ray, gap) == layout.model_ray(ray, gap)

  if gap == 0 { return }
  spec (a, b) = (twin.lenses[gap - 1], layout.lenses[gap - 1])
  bend_alike(twin, layout, ray, gap - 1)
  algebra.commute(a.power.number(), a.focal_length.number())
  algebra.cancel(a.focal_length.number(), a.power.number(), b.power.number())
}
