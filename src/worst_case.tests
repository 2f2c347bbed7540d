import ./samples { layout_of, number, written }

fn described(layout: Layout, wanted: Str, error: Str) -> Text {
  found = spread_of(layout, number(wanted), number(error)) else return "lost"
  written([found.growth.least, found.growth.greatest, found.behind.least, found.behind.greatest])
}

test "the errors add up, and sizes are against the magnification that was asked for" {
  // In a telescope the size is 1 / (1 + object error × spacer error / 2500).
  telescope = layout_of([50, 50], [50, 100, 50])
  expect described(telescope, "-1", "10") == "-1/26, 1/24, 475/12, 725/12"
  expect described(telescope, "-1/2", "10") == "12/13, 13/12, 475/12, 725/12"
}

test "the image is lost once an error could close a gap, but not when mounts would touch" {
  touching = layout_of([50, 100], [50, 5, 100])
  expect described(touching, "-2", "4.999") != "lost"
  expect described(touching, "-2", "5") == "lost"

  near_object = layout_of([10, 50], [3, 100, 96])
  expect described(near_object, "-1", "2.999") != "lost"
  expect described(near_object, "-1", "3") == "lost"
}

test "the image is lost if errors together could turn it over, though neither could alone" {
  // With both 20 mm short, the first image is inside the second lens's focal length.
  relay = layout_of([50, 50], [100, 200, 100])
  expect described(relay, "1", "20") == "lost"
  expect described(relay, "1", "19") != "lost"
}

// The image by the lens equation, in floats: its distance behind the last lens, and its size.
fn by_lens_equation(focal_lengths: [Int], gaps: [F64]) -> (F64, F64) {
  var behind = 0.0, magnification = 1.0
  for at, focal_length in focal_lengths {
    before = gaps[at] - behind
    behind = 1 / (1 / F64(focal_length) - 1 / before)
    magnification *= -behind / before
  }

  (behind, magnification)
}

fn Range.has(self, value: F64) -> Bool { float(@least) - 1e-9 <= value <= float(@greatest) + 1e-9 }

fn float(value: Surd) -> F64 {
  value.whole.divide_to_float(value.denominator) else panic("it's small")
}

test "any errors up to the limit leave the image inside the ranges" (shares: [i8; 3]) {
  (focal_lengths, gaps, wanted) = each(
    ([50, -100, 75], [80, 61, 109, 50], -2),
    ([50, 50, 50], [100, 142, 100, 58], 1),
    ([50, -25, 100], [100, 101, 200, 200], 1),
  )

  found = spread_of(layout_of(focal_lengths, gaps), Surd.of(wanted), Surd.of(2))
    else panic("it isn't lost")
  misbuilt = List.filled_by(3, at => F64(gaps[at]) + F64(shares[at]) / 64)
  (behind, magnification) = by_lens_equation(focal_lengths, misbuilt)
  expect found.behind.has(behind) and found.growth.has(magnification / F64(wanted) - 1)
}
