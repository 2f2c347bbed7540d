import ./samples { layout_of, number, target_of }

fn span(low: Str, high: Str) -> Span { Span { low: number(low), high: number(high) } }

fn relay_passes(fits: Span, clears: Span?) -> Bool {
  beam = Beam { field: Surd.of(0), width: none }
  relay = layout_of([50, 50, 50], [100, 150, 100, 50])
  passes(Travel { fits, clears }, target_of(100, "1", 400), beam, relay)
}

test "a range passes up to its true ends, and no further" {
  fits = span("5", "197.5")
  expect relay_passes(fits, span("100", "197.5"))
  expect relay_passes(fits, none)
  expect not relay_passes(span("4.999", "197.5"), none)
  expect not relay_passes(span("5", "197.501"), none)
  expect not relay_passes(fits, span("99.999", "197.5"))
  expect not relay_passes(fits, span("100", "197.501"))
}

test "a telescope that never clears passes only where it's brightest" {
  // L1 limits the beam from 100 mm on, and before that L3 limits it to less.
  beam = Beam { field: Surd.of(0), width: Surd.of(26) }
  travel = Travel { fits: span("5", "197.5"), clears: none }
  x = each(5, 99, 100, 197)
  relay = layout_of([50, 50, 50], [100, x, 100, 200 - x])
  expect passes(travel, target_of(100, "1", 400), beam, relay) == (x >= 100)
}
