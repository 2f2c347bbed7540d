import ./samples { layout_of, number, written }

fn heights(layout: Layout, start: Ray) -> Text {
  written(layout.follow(start).map(ray => ray.height))
}

test "one lens images by the lens equation" {
  single = layout_of([50], [75, 150])
  expect heights(single, Ray.axial()) == "75, 0"
  expect heights(single, Ray.parallel()) == "1, -2"
  expect single.length().equals(number("225"))
}

test "a Galilean pair narrows parallel light and leaves it parallel" {
  expect heights(layout_of([100, -25], [10, 75, 1000]), Ray.parallel()) == "1, 0.25, 0.25"
}

test "a gap needs half of the mount at each end" {
  lenses = [
    Lens("L1", number("50"), number("25"), number("4")),
    Lens("L2", number("50"), number("25"), number("11")),
  ]

  expect written(List.filled_by(3, gap => room_needed(lenses, gap))) == "2, 7.5, 5.5"
}
