import ./samples { arrangement_of, number, written }

fn described(built: Arrangement, gap: Size, error: Str) -> Text {
  match effect_of(built, gap, number(error)) {
    :moves(image) => written([image.shift, image.growth])
    :gap_closes => "gap closes"
    :no_focus => "no focus"
  }
}

test "an error agrees with the lens equation" {
  // The second lens's object is then 101 mm away, so its image is at 5050/51 and 50/51 as large.
  expect described(arrangement_of("1", [50, 50], [100, 200, 100]), 1, "1") == "-50/51, -1/51"
  expect described(arrangement_of("1", [50, 50], [100, 200, 100]), 1, "-1") == "50/49, 1/49"
}

test "a gap in parallel light has no effect" {
  expect described(arrangement_of("-2", [50, 100], [50, 70, 100]), 1, "3") == "0, 0"
}

test "a telescope moves its image by the square of its magnification" {
  expect described(arrangement_of("-2", [50, 100], [50, 150, 100]), 0, "0.1") == "-0.4, 0"
}

test "an upside-down image that gets larger has grown" {
  expect described(arrangement_of("-1", [50, 50], [50, 50, 50]), 0, "-1") == "50/49, 1/49"
}

test "a large error can lose the focus, or close the gap" {
  relay = arrangement_of("1", [50, 50], [100, 200, 100])
  expect described(relay, 1, "-50") == "no focus"
  expect described(relay, 1, "-200") == "gap closes"
}
