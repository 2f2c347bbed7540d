import ./light { Beam }
import ./optics { Lens, Target }
import ./samples { Glass, Millimeters, from_center, number, stock, target_of }
import ./search { lens_names }
import ./spacers { Cutting }
import ./surd { Surd }

// The offers for a job with no limit, best first.
fn ranked(lenses: [Lens], target: Target, beam: Beam) -> List<Offer> {
  job = Request { stock: lenses, target, beam, error: number("0.1"), lists_rejected: false }
  offers = search.search(lenses, target, beam).offers
  rank(offers, job).order.map(at => offers[at])
}

// To the micrometer, as the report gives it.
fn printed(beam: Surd) -> F64 {
  numerals.rounded(beam, 3).to_float() else panic("it's a number")
}

test "offers that clear come first, and then the brighter ones" {
  offers = ranked(stock([40, 50, 75, 100, -50]), target_of(80, "-2", 400), from_center)
  expect offers[0].light.clears() and not offers[offers.size - 1].light.clears()
  expect offers
    .map(offer => {
      beam = numerals.rounded(offer.light.widest_beam, 3).to_float() else panic("it's a number")
      (not offer.light.clears(), -beam)
    })
    .is_sorted()
}

test "among equal beams, pairs come first, in the stock's order" {
  lenses = [("A", 25, 5), ("B", 26, 5), ("C", 25, 6)].map(((name, diameter, mount)) => {
    Lens(name, Surd.of(50), Surd.of(diameter), Surd.of(mount))
  })

  offers = ranked(lenses, target_of(100, "1", 400), from_center)
  clear_and_wider = "B A C, B C A"
  clear = "A B, A C, C A, C B, A B C, A C B, C A B, C B A"
  clipped = "B A, B C"
  expect offers.map(offer => lens_names(offer)).join(", ")
    == "{clear_and_wider}, {clear}, {clipped}"
}

test "no offer comes before one that gets more of the user's light through" (
  glass: [Glass; 4],
  field: Millimeters,
  width: Millimeters,
) {
  (focal_lengths, target) =
    each(([40, 40, 60, -50], target_of(80, "3", 500)), ([50, 50, 50, 75], target_of(100, "1", 400)))
  lenses = List.filled_by(4, at => glass[at].lens(focal_lengths[at]))
  beam = Beam { field: Surd.of(field - 1).half(), width: Surd.of(width) }
  merits = ranked(lenses, target, beam).map(offer => {
    limit = whole_object.limit_of(offer.arrangement.layout, beam.field)
    whole = if limit is :widest_beam(widest, _) { printed(widest) } else { 0.0 }
    (offer.light.clears(), whole, printed(offer.light.widest_beam))
  })

  expect merits.reversed().is_sorted()
}

test "those within tolerance come first, clear and then clipped, each in order of its light" {
  job = Request {
    stock: stock([30, 50, 75, 100, 150, -50, -100]),
    target: target_of(80, "-2", 350),
    beam: Beam { field: number("5"), width: number("15") },
    error: number("0.1"),
    cutting: Cutting { step: number("0.5"), size_within: number("1") },
    lists_rejected: false,
  }

  offers = search.search(job.stock, job.target, job.beam).offers
  ranking = rank(offers, job)
  standings = ranking.standings else panic("there's a limit")
  by_light = order_by_light(offers, job.beam.field)
  groups = [Standing.within_and_clear, :within_but_clipped, :not_within].map(
    standing => by_light.filter(at => standings[at] == standing)
  )
  expect groups.all(group => group.size > 1)
  expect ranking.order == groups[0] + groups[1] + groups[2] and ranking.order != by_light

  unlimited = rank(offers, Request { ..job, cutting: Cutting { step: number("0.5") } })
  expect unlimited.order == by_light and unlimited.standings is none
}
