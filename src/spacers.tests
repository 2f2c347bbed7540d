import ./samples { layout_of, number, target_of, written }

const center = Beam { field: Surd.of(0), width: none }

fn planned(magnification: Str, focal_lengths: [Int], gaps: [Int]) -> Arrangement {
  target = target_of(gaps[0], magnification, gaps.sum())
  :accepted(built) = arrangement.judge(target, layout_of(focal_lengths, gaps)) else panic("it fits")
  built
}

fn chosen(built: Arrangement, step: Str) -> Text {
  cut = best_cut(built, center, number("0.1"), Cutting { step: number(step) }) else return "none"
  written(cut.spacers)
}

test "a spacer is rounded down and up, unless it's a multiple already" {
  expect written(nearest_multiples(number("56.3"), number("0.5"))) == "56, 56.5"
  expect written(nearest_multiples(number("56.5"), number("0.5"))) == "56.5"
  expect written(nearest_multiples(number("0.5"), number("1/3"))) == "1/3, 2/3"
  expect written(nearest_multiples(number("3"), number("10"))) == "0, 10"
  expect written(nearest_multiples(number("0"), number("10"))) == "0"

  root = Surd.square_root(Integer.from_int(2))
  expect written(nearest_multiples(Surd.of(2).minus(root), number("0.1"))) == "0.5, 0.6"
}

test "every combination is tried, with the shorter spacers first" {
  found = combinations(layout_of([50, 50, 50], [100, 20, 30, 40]), number("10"))
  expect found.map(spacers => written(spacers)) == ["10, 20", "10, 30", "20, 20", "20, 30"]
}

test "the nearest magnification wins, though the other spacer is nearer" {
  // 195 mm is exact. 5 mm less is 1/9 too large, and 5 mm more is 1/11 too small.
  expect chosen(planned("1", [50, 50], [100, 200, 100]), "10") == "200"
}

test "in parallel light the nearest length wins, and then the shorter spacer" {
  parallel = planned("-2", [50, 100], [50, 70, 100])
  expect chosen(parallel, "4") == "64"
  expect chosen(parallel, "6") == "66"
  expect chosen(parallel, "10") == "60"
}

test "a cut whose image can't be used is passed over" {
  // With 145 mm the light leaves parallel, and with 0 the image is upside down.
  relay = planned("1", [50, 50], [100, 200, 100])
  expect chosen(relay, "145") == "290"
  expect chosen(relay, "10000") == "10000"
}
