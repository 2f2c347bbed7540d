import ./optics { Ray }
import ./samples { layout_of, stock, target_of, written }

fn solved(target: Target, focal_lengths: [Int]) -> List<Text> {
  match solve(target, stock(focal_lengths)) {
    :fixed(layouts) => layouts.map(layout => written(layout.gaps))
    :sliding(family) => ["sliding {written(family.at(Surd.of(10)).gaps)}"]
  }
}

test "a pair's gap comes from the magnification" {
  expect solved(target_of(100, "1", 400), [50, 50]) == ["100, 200, 100"]
  expect solved(target_of(100, "2", 400), [50, 50]) == ["100, 175, 150"]
}

test "in parallel light, a pair has one magnification and any length" {
  expect solved(target_of(50, "-2", 333), [50, 100]) == ["50, 183, 100"]
  expect solved(target_of(50, "2", 333), [50, 100]).is_empty()
}

test "a pair in parallel light is lengthened only to make room for its mounts" {
  short = Target { ..target_of(50, "-2", 152), pair_slack: Surd.of(each(2, 3)) }
  expect solved(short, [50, 100]) == ["50, 5, 100"]
  expect solved(Target { ..short, length: Surd.of(156) }, [50, 100]) == ["50, 6, 100"]
}

test "a telescope of equal lenses slides, but only at its own length" {
  expect solved(target_of(100, "1", 400), [50, 50, 50]) == ["sliding 100, 10, 100, 190"]
  expect solved(target_of(100, "1", 401), [50, 50, 50]).size == 1
}

// Small steps make the special cases common, such as parallel light and telescopes.
type FocalSteps = Int where -4 <= it <= 4 and it != 0
type GapSteps = Int where 1 <= it <= 8

test "a layout is found again from its own magnification and length" (
  focal_steps: [FocalSteps; 3],
  gap_steps: [GapSteps; 3],
) {
  count = each(2, 3)
  focal_lengths = focal_steps[..count].map(steps => steps * 25)
  var planted = layout_of(focal_lengths, gap_steps[..count].map(steps => steps * 25) + [0])
  leaving = planted.at_image(Ray.axial())
  if leaving.slope.is_zero() { return }
  planted.gaps[count] = leaving.height.over(leaving.slope).negated()
  if planted.length().sign() <= 0 { return }

  target = Target {
    object_distance: planted.gaps[0],
    magnification: planted.at_image(Ray.parallel()).height,
    length: planted.length(),
    pair_slack: Surd.of(0),
  }

  found = match solve(target, planted.lenses) {
    :fixed(layouts) => layouts
    :sliding(family) => [family.at(planted.gaps[1])]
  }

  expect found.any(layout => written(layout.gaps) == written(planted.gaps))
  for layout in found {
    expect layout.at_image(Ray.axial()).height.is_zero()
    expect layout.at_image(Ray.parallel()).height.equals(target.magnification)
    expect layout.length().equals(target.length)
  }
}
