import ./optics { Lens }
import ./samples { from_center, layout_of, number, target_of }

fn span(low: Str, high: Str) -> Span { Span { low: number(low), high: number(high) } }

fn relay_passes(fits: Span, clears: Span?) -> Bool {
  relay = layout_of([50, 50, 50], [100, 150, 100, 50])
  passes(Travel { fits, clears }, target_of(100, "1", 400), from_center, relay)
}

test "a range passes up to its true ends, and no further" {
  fits = span("5", "197.5")
  expect relay_passes(fits, span("100", "197.5"))
  expect relay_passes(fits, none)
  expect not relay_passes(span("4.999", "197.5"), none)
  expect not relay_passes(span("5", "197.501"), none)
  expect not relay_passes(fits, span("99.999", "197.5"))
  expect not relay_passes(fits, span("100", "197.501"))
}

test "a telescope that never clears passes only where it's brightest" {
  // L1 limits the beam from 100 mm on, and before that L3 limits it to less.
  beam = Beam { ..from_center, width: Surd.of(26) }
  travel = Travel { fits: span("5", "197.5"), clears: none }
  x = each(5, 99, 100, 197)
  relay = layout_of([50, 50, 50], [100, x, 100, 200 - x])
  expect passes(travel, target_of(100, "1", 400), beam, relay) == (x >= 100)
}

fn passes_at(x: Str, diameters: [Int], field: Int) -> Bool {
  lenses = diameters.map(diameter => Lens("L", Surd.of(50), Surd.of(diameter), Surd.of(5)))
  gaps: List<Surd> = [Surd.of(100), number(x), Surd.of(100), Surd.of(200).minus(number(x))]
  passes(
    Travel { fits: span("5", "197.5"), clears: none },
    target_of(100, "1", 400),
    Beam { field: Surd.of(field), width: Surd.of(100) },
    Layout { lenses, gaps },
  )
}

test "with a field, it passes only where the whole object's beam is widest" {
  (diameters, field, best, others) = each(
    // L1 limits the beam along a stretch.
    ([25, 25, 25], 4, ["100", "150", "5000/29"], ["5", "99.999", "172.414"]),

    // L2 and L3 tie at one place.
    ([8, 8, 25], 20, ["20"], ["19.999", "20.001", "150"]),

    // L2 allows 10 mm all the way to the focus, and any beam there, where the image just fills it.
    ([25, 10, 25], 10, ["100"], ["80", "99.999", "100.001"]),
    ([10, 10, 25], 10, ["80", "99.999", "100"], ["100.001"]),

    // No beam passes anywhere, so the center decides.
    ([25, 8, 8], 20, ["150"], ["40", "149.999", "150.001"]),
  )

  expect best.all(x => passes_at(x, diameters, field))
  expect not others.any(x => passes_at(x, diameters, field))
}
