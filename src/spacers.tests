import ./samples { arrangement_of, from_center, layout_of, number, written }

fn chosen(built: Arrangement, step: Str) -> Text {
  cut = best_cut(built, from_center, number("0.1"), Cutting { step: number(step) })
    else return "none"
  written(cut.spacers)
}

test "a spacer is rounded down and up, unless it's a multiple already" {
  expect written(multiples_near(number("56.3"), number("0.5"), :nearest)) == "56, 56.5"
  expect written(multiples_near(number("56.5"), number("0.5"), :nearest)) == "56.5"
  expect written(multiples_near(number("0.5"), number("1/3"), :nearest)) == "1/3, 2/3"
  expect written(multiples_near(number("3"), number("10"), :nearest)) == "0, 10"
  expect written(multiples_near(number("0"), number("10"), :nearest)) == "0"

  root = Surd.square_root(Integer.from_int(2))
  expect written(multiples_near(Surd.of(2).minus(root), number("0.1"), :nearest)) == "0.5, 0.6"
}

test "a longer reach adds a multiple on each side, but none below 0" {
  expect written(multiples_near(number("56.3"), number("0.5"), :one_further))
    == "55.5, 56, 56.5, 57"
  expect written(multiples_near(number("56.5"), number("0.5"), :one_further)) == "56, 56.5, 57"
  expect written(multiples_near(number("3"), number("10"), :one_further)) == "0, 10, 20"
  expect written(multiples_near(number("0"), number("10"), :one_further)) == "0, 10"
}

test "every combination is tried, with the shorter spacers first" {
  found = combinations(layout_of([50, 50, 50], [100, 20, 30, 40]), number("10"), :nearest)
  expect found.map(spacers => written(spacers)) == ["10, 20", "10, 30", "20, 20", "20, 30"]
}

test "the nearest magnification wins, though the other spacer is nearer" {
  // 195 mm is exact. 5 mm less is 1/9 too large, and 5 mm more is 1/11 too small.
  expect chosen(arrangement_of("1", [50, 50], [100, 200, 100]), "10") == "200"
}

test "in parallel light the nearest length wins, and then the shorter spacer" {
  parallel = arrangement_of("-2", [50, 100], [50, 70, 100])
  expect chosen(parallel, "4") == "64"
  expect chosen(parallel, "6") == "66"
  expect chosen(parallel, "10") == "60"
}

test "a cut whose image can't be used is passed over" {
  // With 145 mm the light leaves parallel, and with 0 the image is upside down.
  relay = arrangement_of("1", [50, 50], [100, 200, 100])
  expect chosen(relay, "145") == "290"
  expect chosen(relay, "10000") == "10000"
}

fn is_within(built: Arrangement, error: Str, cutting: Cutting) -> Bool {
  (best_cut(built, from_center, number(error), cutting) else panic("one is usable")).is_within
}

test "a cut may equal a limit, and has to meet each one" {
  // At worst this is from 1/26 too small to 1/24 too large. A 96 mm spacer makes it 1 mm too long.
  telescope = arrangement_of("-1", [50, 50], [50, 100, 50])
  size = Cutting { step: number("5"), size_within: number("25/6") }
  expect is_within(telescope, "10", size)
  expect not is_within(telescope, "10", Cutting { ..size, size_within: number("4.1666666") })

  length = Cutting { step: number("6"), length_within: number("1") }
  expect is_within(telescope, "10", length)
  expect not is_within(telescope, "10", Cutting { ..length, length_within: number("0.9999999") })
  expect is_within(telescope, "10", Cutting { ..length, size_within: number("5") })
  expect not is_within(telescope, "10", Cutting { ..length, size_within: number("4") })
  expect not is_within(telescope, "10", Cutting {
    ..size,
    step: number("6"),
    length_within: number("0"),
  })
}

test "an image that's too small misses the limit on size, too" {
  // With a 200 mm spacer it's from 9.6% to 8.6% too small.
  relay = arrangement_of("1", [50, 50], [100, 200, 100])
  expect is_within(relay, "0.1", Cutting { step: number("10"), size_within: number("9.7") })
  expect not is_within(relay, "0.1", Cutting { step: number("10"), size_within: number("9.5") })
}

test "a cut isn't within tolerance if there's no limit, or if its image is lost" {
  relay = arrangement_of("1", [50, 50], [100, 200, 100])
  expect not is_within(relay, "0.1", Cutting { step: number("1") })
  expect is_within(relay, "19", Cutting { step: number("1"), length_within: number("0") })
  expect not is_within(relay, "20", Cutting { step: number("1"), length_within: number("0") })
}

test "a cut that's within tolerance wins, and first of all one that's clear" {
  // At L2, the light is 0.95 of the beam's width with a 190 mm spacer, and 1.05 with 200.
  relay = arrangement_of("1", [50, 50], [100, 200, 100])
  (limit, width, expected) = each(
    ("20", "25", "190"),  // Both are within tolerance, and only the shorter is clear.
    ("20", "20", "200"),  // Both are clear.
    ("20", "26", "200"),  // Neither is.
    ("10", "25", "200"),  // Only the longer is within tolerance.
    ("1", "25", "200"),   // Neither is, so clearing doesn't count.
  )

  beam = Beam { ..from_center, width: number(width) }
  cutting = Cutting { step: number("10"), size_within: number(limit) }
  cut = best_cut(relay, beam, number("0.1"), cutting) else panic("both are usable")
  expect written(cut.spacers) == expected
}
