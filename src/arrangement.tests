import ./samples { layout_of, number, target_of }

test "the imaging check refuses each way of being wrong" {
  relay = layout_of([50, 50], [100, 200, 100])
  expect is_imaging(target_of(100, "1", 400), relay)
  expect not is_imaging(target_of(100, "-1", 400), relay)
  expect not is_imaging(target_of(100, "1.000000000000000000001", 400), relay)
  expect not is_imaging(target_of(101, "1", 400), relay)

  // This one keeps its magnification when the image plane moves, so only the focus is wrong.
  expect is_imaging(target_of(50, "-1", 200), layout_of([50, 50], [50, 100, 50]))
  expect not is_imaging(target_of(50, "-1", 200), layout_of([50, 50], [50, 100, 51]))
}

test "mounts may touch, but not overlap" {
  expect judge(target_of(50, "-1", 105), layout_of([50, 50], [50, 5, 50])) is :accepted(_)

  var squeezed = layout_of([50, 50], [50, 5, 50])
  squeezed.gaps[1] = number("4.999999999999999999")
  expect judge(target_of(50, "-1", 105), squeezed) is :too_tight(1)
}

test "the object and the image stay outside the mounts" {
  expect judge(target_of(2, "-25", 152), layout_of([2, 50], [2, 100, 50])) is :too_tight(0)
  expect judge(target_of(50, "-0.04", 152), layout_of([50, 2], [50, 100, 2])) is :too_tight(2)
  expect judge(target_of(50, "1", 100), layout_of([50, -50], [50, 100, -50])) is :too_tight(2)
}

test "only a pair may use the slack, in either direction" {
  pair = layout_of([50, 50], [100, 200, 100])
  triple = layout_of([50, 50, 50], [100, 100, 100, 100])
  near = target_of(100, "1", each(398, 402))
  expect judge(near, pair) is :wrong_length
  expect judge(Target { ..near, pair_slack: number("1.99") }, pair) is :wrong_length
  expect judge(Target { ..near, pair_slack: number("2") }, pair) is :accepted(_)
  expect judge(Target { ..near, pair_slack: number("2") }, triple) is :wrong_length
}
