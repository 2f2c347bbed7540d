// Tries every order of two or three lenses from the stock.
part proofs/like_lenses

import ./algebra
import ./arrangement { Arrangement, does_job, fits, has_room, judge }
import ./lens_orders {
  a_like_order_is_kept, are_alike, distinct_orders, is_from_stock, is_order, is_picked, repeats,
  stands_for,
}
import ./light { Beam, Light }
import ./optics { Layout, Lens, ModelRay, Target, room_needed }
import ./slide_check
import ./sliding { Travel }
import ./solver { can_do }
import ./surd { Surd }

pub data Offer { arrangement: Arrangement, light: Light, travel: Travel? }

// Whether an offer uses this user's lenses, and is true of her job and her light.
pub spec fn Offer.answers(self, stock: [Lens], target: Target, beam: Beam) -> Bool {
  is_from_stock(@arrangement.layout.lenses, stock) and @is_true(target, beam)
}

spec fn Offer.is_true(self, target: Target, beam: Beam) -> Bool {
  opaque

  layout = @arrangement.layout
  @arrangement.target == target
    and @light.describes(layout, beam)
    and slide_check.is_safe(@travel, target, beam, layout)
}

pub type Reason =
  | no_spacing
  | too_tight(gap: Size, distance: Surd, needed: Surd)
  | never_fits  // The lenses can slide, but some gap is too tight wherever they are.
  | wrong_length(Surd)

pub data Rejection { names: List<Text>, reason: Reason }
pub data Findings { offers: List<Offer> = [], rejections: List<Rejection> = [] }

// Whether an offer has these lenses in this order, or ones that differ from them only in name.
pub spec fn offers_lenses(offers: [Offer], lenses: [Lens]) -> Bool {
  any offer in offers { match_up(offer.arrangement.layout.lenses, lenses) }
}

spec fn match_up(a: [Lens], b: [Lens]) -> Bool {
  a.size == b.size and every at, lens in a { are_alike(lens, b[at]) }
}

// The offers and the rejections are in the order that they were tried. `ranking` sorts the offers.
pub fn search(stock: [Lens], target: Target, beam: Beam) -> Findings {
  claim every offer in result.offers { offer.answers(stock, target, beam) }

  // If two or three of the lenses can do the job, at any gaps, they're offered.
  claim every layout: Layout {
    if is_from_stock(layout.lenses, stock) and does_job(target, layout) {
      offers_lenses(result.offers, layout.lenses)
    }
  } by {
    is_offered(layout, result.offers, stock, target)
  }

  var findings = Findings {}
  orders_to_try = distinct_orders(stock)
  for count, order in orders_to_try {
    invariant every offer in findings.offers { offer.answers(stock, target, beam) }
    invariant every tried in orders_to_try[..count] {
      covers(findings.offers, tried, stock, target)
    }

    lenses = order.map(at => stock[at])
    spec before = findings.offers
    findings.try_order(lenses, target, beam)
    proof one_more_order(findings.offers, before, order, lenses, stock, target)
  }

  findings
}

// The earlier offers are kept, and any new ones are true of these lenses.
spec fn Findings.adds_to(
  self,
  earlier: Findings,
  lenses: [Lens],
  target: Target,
  beam: Beam,
) -> Bool {
  earlier.offers.is_prefix_of(@offers) and every at in earlier.offers.size..@offers.size {
    @offers[at].arrangement.layout.lenses == lenses and @offers[at].is_true(target, beam)
  }
}

fn Findings.try_order(edit self, lenses: [Lens], target: Target, beam: Beam) {
  claim @adds_to(old self, lenses, target, beam)
  claim every layout: Layout {
    if can_do(target, lenses, layout) { @offers.size > (old @offers).size }
  }

  match solver.solve(target, lenses) {
    :fixed(layouts) => {
      if layouts.is_empty() { @reject(lenses, :no_spacing) }
      for count, layout in layouts {
        invariant every tried in layouts[..count] {
          if fits(target, tried) { @offers.size > (old @offers).size }
        }

        @try_layout(layout, target, beam, none)
      }
    }
    :sliding(family) => {
      travel = Travel.of(target, beam, family) else return @reject(lenses, :never_fits)
      layout = family.at(travel.best_position(family, beam.field))
      if not slide_check.passes(travel, target, beam, layout) {
        panic("the lenses can't slide as far as was worked out")
      }

      @try_layout(layout, target, beam, travel)
    }
  }
}

fn Findings.try_layout(edit self, layout: Layout, target: Target, beam: Beam, travel: Travel?) {
  proved require slide_check.is_safe(travel, target, beam, layout)
  claim @adds_to(old self, layout.lenses, target, beam)
  claim if fits(target, layout) { @offers.size > (old @offers).size }

  match judge(target, layout) {
    :accepted(arrangement) => {
      offer = Offer { arrangement, light: Light.through(layout, beam), travel }
      @offers.push(offer)
    }
    :too_tight(gap) => {
      @reject(layout.lenses, :too_tight(gap, layout.gaps[gap], room_needed(layout.lenses, gap)))
    }
    :wrong_length => @reject(layout.lenses, :wrong_length(layout.length()))
  }
}

fn Findings.reject(edit self, lenses: [Lens], reason: Reason) {
  @rejections.push(Rejection { names: lenses.map(lens => lens.name), reason })
}
