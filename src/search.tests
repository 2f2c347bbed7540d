import ./samples { Glass, Millimeters, Step, from_center, number, stock, target_of, written }
import ./sliding { Span }
import ./whole_object

test "a pair and a sliding triple are both offered" {
  findings = search(stock([50, 50, 50]), target_of(100, "1", 400), from_center)
  expect findings.offers.map(offer => written(offer.arrangement.layout.gaps))
    == ["100, 200, 100", "100, 148.75, 100, 51.25"]
  expect findings.rejections.is_empty()
}

test "a pair of the wrong length is rejected with the length that it needs" {
  findings = search(stock([50, 50]), target_of(100, "2", 400), from_center)
  expect findings.offers.is_empty()
  expect findings.rejections[0].reason is :wrong_length(length) and length.equals(number("425"))
}

pub fn lens_names(offer: Offer) -> Text {
  offer.arrangement.layout.lenses.map(lens => lens.name).join(" ")
}

// The claim on `search` only promises one offer for each order.
test "both roots of a quadratic are offered, once each, if both fit" {
  offers = search(stock([30, 40, 60]), target_of(100, "1", 500), from_center).offers
  gaps = offers
    .filter(offer => lens_names(offer) == "L1 L2 L3")
    .map(offer => offer.arrangement.layout.gaps[1])
  expect gaps.size == 2 and not gaps[0].equals(gaps[1])
}

type Kind = Int where 0 <= it <= 2

// No arrangement can use a fourth lens of a kind, so spares mustn't cost this test its time limit.
test "spare lenses change nothing, however many there are" (pattern: [Kind; 5]) {
  kinds = [40, 75, -50]
  needed = List.filled_by(9, at => kinds[at % 3])
  spares = List.filled_by(350, at => kinds[pattern[at % 5]])
  target = target_of(80, "-2", 400)
  expected = search(stock(needed), target, from_center)
  expect not expected.offers.is_empty()
  expect search(stock(needed + spares), target, from_center) == expected
}

// Small steps make parallel light common.
test "a rejected pair is told a length just when it fits at some length, and it's the nearest" (
  focal_steps: [Step; 2],
  object_steps: Step,
  mounts: [Millimeters; 2],
  extra_length: u8,
  slack: Millimeters,
) {
  lenses = List.filled_by(2, at => {
    Lens("L{at + 1}", Surd.of(25 * focal_steps[at]), Surd.of(25), Surd.of(2 * mounts[at]))
  })

  // The last of these is the one magnification that L1 L2 has in parallel light.
  magnification = each("2", "-1/2", "-{focal_steps[1]}/{focal_steps[0]}")
  exact = target_of(25 * object_steps, magnification, 25 * object_steps + extra_length + 1)
  target = Target { ..exact, pair_slack: Surd.of(slack - 1) }
  at_any_length = search(lenses, Target { ..exact, pair_slack: Surd.of(1_000_000) }, from_center)
  for rejection in search(lenses, target, from_center).rejections {
    nearest =
      at_any_length.offers.first_where(offer => lens_names(offer) == rejection.names.join(" "))
    told: Surd? = if rejection.reason is :wrong_length(length) { length.reduced() } else { none }
    expect told == nearest?.arrangement.layout.length().reduced()
  }
}

// The widest beam from an object of this size, with the telescope moved this far along its range.
fn beam_after_sliding(layout: Layout, range: Span, distance: Surd, field: Surd) -> Surd? {
  var moved = copy layout
  moved.gaps[1] = moved.gaps[1].plus(distance)
  moved.gaps[3] = moved.gaps[3].minus(distance)
  if not range.low.at_most(moved.gaps[1]) or not moved.gaps[1].at_most(range.high) { return none }
  whole_object.limit_of(moved, field).width()
}

fn expect_widest_here(layout: Layout, range: Span, field: Surd) {
  given = whole_object.limit_of(layout, field).width()
  to_ends = [layout.gaps[1].minus(range.low), range.high.minus(layout.gaps[1])]
  for distance in ["0.000000001", "1", "5", "20", "50"].map(text => number(text)) + to_ends {
    before = beam_after_sliding(layout, range, distance.negated(), field)
    after = beam_after_sliding(layout, range, distance, field)
    expect (before?.at_most(given) else true) and (after?.at_most(given) else true)
    expect given.is_zero()
      or (before?.equals(given) else false) == (after?.equals(given) else false)
  }

  if given.is_zero() { expect_widest_here(layout, range, Surd.of(0)) }
}

test "a clipped telescope is in the middle of the places that pass the widest beam" (
  glass: [Glass; 3],
  field: Millimeters,
  width: Millimeters,
) {
  // The first lens forms a real image in the first two jobs, and a virtual one in the others.
  (first, target) = each(
    (50, target_of(100, "1", 360)),
    (50, target_of(150, "1/2", 385)),
    (-50, target_of(50, "-1/2", 185)),
    (100, target_of(20, "-5/4", 155)),
  )

  lenses = List.filled_by(3, at => {
    focal_length = Surd.of(if at == 0 { first } else { 40 })
    Lens("L{at + 1}", focal_length, Surd.of(glass[at].diameter), Surd.of(glass[at].mount))
  })

  beam = Beam { field: Surd.of(each(0, field)), width: Surd.of(width) }
  for offer in search(lenses, target, beam).offers {
    travel = offer.travel else continue
    if travel.clears is none {
      expect_widest_here(offer.arrangement.layout, travel.fits, beam.field)
    }
  }
}

// Round sizes make lenses tie, and make the image just fill a lens at a focus.
test "a clipped telescope is best placed where its limits tie or jump, too" {
  (first, target) = each((50, target_of(100, "1", 360)), (50, target_of(75, "2", 385)))
  diameters = [each(10, 20), each(10, 20, 30), each(10, 20, 30)]
  lenses = List.filled_by(3, at => {
    Lens("L{at + 1}", Surd.of(if at == 0 { first } else { 40 }), Surd.of(diameters[at]), Surd.of(5))
  })

  beam = Beam { field: Surd.of(each(5, 10, 20, 30, 40)), width: Surd.of(100) }
  offers = search(lenses, target, beam).offers
  expect offers.any(offer => offer.travel is not none)
  for offer in offers {
    travel = offer.travel else continue
    expect_widest_here(offer.arrangement.layout, travel.fits, beam.field)
  }
}
