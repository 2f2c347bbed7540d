// Which arrangements are offered, and why the others are rejected.
import server/scenarios { CommandResult, run_command }
import ../main { with_tool }

test "an upside-down image isn't offered in place of an upright one" with scenarios {
  with_tool(() => {
    expect run_command("50:25 100:25 -o 50 -m -2 -l 200").exit_code == 0
    upright = run_command("50:25 100:25 -o 50 -m 2 -l 200")
    expect upright.exit_code == 1
    expect upright.stdout.contains("magnification 2 (upright)")
    expect upright.stdout.contains("No arrangement fits.")
  })
}

test "a pair that can't form the image at any spacing says so" with scenarios {
  expected = """
    Object: 50 mm before the first lens
    Image:  200 mm from the object, magnification 2 (upright)
    Light:  from the object's center, filling the first lens

      lens  focal length  diameter  mount
      L1              50        25      5
      L2             100        25      5

    No arrangement fits.

    2 candidates were rejected:
      L1 L2: no spacing forms this image
      L2 L1: L2 to L1 would be -100.000 mm, and the mounts need 5

    """

  job = "50:25 100:25 -o 50 -m 2 -l 200 --rejected"
  with_tool(() => {
    expect run_command(job) == CommandResult { exit_code: 1, stdout: expected }
  })
}

test "thicker mounts rule an arrangement out" with scenarios {
  with_tool(() => {
    expect run_command("50:25:8 100:25:12 -o 50 -m -2 -l 160").exit_code == 0
    expect run_command("50:25:8 100:25:12.001 -o 50 -m -2 -l 160").exit_code == 1
  })
}

test "a pair that uses its slack says so" with scenarios {
  with_tool(() => {
    pair = "50:25 50:25 -o 100 -m 2 --pair-slack 25"
    expect run_command("{pair} -l 400").stdout.contains("That's 25 mm longer than was asked for")
    expect run_command("{pair} -l 426").stdout.contains("That's 1 mm shorter than was asked for")
    expect run_command("{pair} -l 399").exit_code == 1
  })
}

test "a pair in parallel light uses its slack to let its mounts touch" with scenarios {
  expected = """
    Object: 50 mm before the first lens
    Image:  152 mm from the object, magnification -2 (upside down)
    Light:  from the object's center, filling the first lens

      lens  focal length  diameter  mount
      L1              50        25      5
      L2             100        25      5

    Found 1 arrangement: 1 clear of every rim, 0 clipped.
    Within tolerance: 1 clear of every rim, 0 clipped.

    Arrangement 1: L1 L2, the light clears every rim

      gap                mm  exactly
      object to L1   50.000  50
      L1 to L2        5.000  5
      L2 to image   100.000  100
      overall       155.000  155
      That's 3 mm longer than was asked for, within the slack.

      lens   light  diameter  rim
      L1    25.000        25  clear
      L2    25.000        25  clear
      L1 and L2 limit the light from the object's center to 25.000 mm at L1.

      spacing error    mm  focus moves, mm  size changes, %
      object to L1   +0.1          -0.3977          -0.5767
      object to L1   -0.1          +0.4023          +0.5834
      L1 to L2       +0.1                0                0
      L1 to L2       -0.1                0                0

      Spacers: 0 mm after L1.
      As cut: magnification -2.0000, image 100.000 mm behind L2, overall 155.000 mm, clear of every rim.
      At worst: size -0.5771% to +0.5838%, image 99.602 to 100.402 mm behind L2.
      It's within tolerance.

      Iris: at 24 mm, the light clears every rim.

    1 candidate was rejected:
      L2 L1: L2 to L1 would be 0.000 mm, and the mounts need 5

    """

  job =
    "50:25 100:25 -o 50 -m -2 -l 152 --pair-slack 3 --step 1 --length-within 0 --iris 2 --rejected"
  with_tool(() => {
    expect run_command(job) == CommandResult { stdout: expected }
  })
}

test "a pair in parallel light doesn't use its slack to clear the rims" with scenarios {
  with_tool(() => {
    pair = "50:25 50:25 -o 50 -m -1 --field 10 --beam 10 --pair-slack 50"
    expect run_command("{pair} -l 150").stdout.contains("1 clear of every rim, 0 clipped.")
    expect run_command("{pair} -l 200").stdout.contains("0 clear of every rim, 1 clipped.")
  })
}

test "the length that a pair needs can be typed back in" with scenarios {
  with_tool(() => {
    expect run_command("50:25 50:25 -o 100 -m 3 -l 1400/3").exit_code == 0
  })
}

test "each kind of rejection is explained" with scenarios {
  (job, line) = each(
    ("50:25 100:25 -o 50 -m 2 -l 200", "L1 L2: no spacing forms this image"),
    (
      "50:25 100:25 -o 100 -m -100/197 -l 153",
      "L1 L2: L1 to L2 would be 3.000 mm, and the mounts need 5",
    ),
    (
      "50:25 -50:25 -o 50 -m 1 -l 99",
      "L1 L2: the image would be virtual, 50.000 mm before the last lens",
    ),
    (
      "50:25 50:25 -o 100 -m 3 -l 400",
      "L1 L2: it fits, but at a length of 466.667 mm (exactly 1400/3)",
    ),
    (
      "50:25 -50:25 -50:25 -o 60 -m 5 -l 160",
      "L1 L2 L3: the last two can slide, but the mounts don't fit anywhere",
    ),
  )

  with_tool(() => {
    expect run_command("{job} --rejected").stdout.contains("\n  {line}\n")
    expect run_command(job).stdout.ends_with(" rejected. Add --rejected to see why.\n")
  })
}

test "each solution is rejected by itself, and spare lenses aren't swapped" with scenarios {
  expected = """
    Object: 60 mm before the first lens
    Image:  160 mm from the object, magnification 5 (upright)
    Light:  from the object's center, filling the first lens

      lens  focal length  diameter  mount
      L1              50        25      5
      L2             -50        25      5
      L3             -50        25      5

    No arrangement fits.

    8 candidates were rejected:
      L1 L2: the image would be virtual, 100.000 mm before the last lens
      L2 L1: the image would be virtual, 500.000 mm before the last lens
      L2 L3: L2 to L3 would be -72.727 mm, and the mounts need 5
      L1 L2 L3: the last two can slide, but the mounts don't fit anywhere
      L2 L1 L3: L2 to L1 would be 0.000 mm, and the mounts need 5
      L2 L1 L3: the image would be virtual, 160.000 mm before the last lens
      L2 L3 L1: L2 to L3 would be -100.000 mm, and the mounts need 5
      L2 L3 L1: L2 to L3 would be -67.273 mm, and the mounts need 5

    """

  job = "50:25 -50:25 -50:25 -o 60 -m 5 -l 160 --rejected"
  with_tool(() => {
    expect run_command(job) == CommandResult { exit_code: 1, stdout: expected }
  })
}

test "a rejection names the gap that's too tight" with scenarios {
  expected = """
    18 candidates were rejected:
      L1 L2: the image would be virtual, 15.000 mm before the last lens
      L1 L3: L3 to image would be 20.000 mm, and the mounts need 80
      L2 L1: it fits, but at a length of 998.333 mm (exactly 2995/3)
      L2 L3: the image would be virtual, 86.667 mm before the last lens
      L3 L1: L3 to L1 would be 19.444 mm, and the mounts need 82.5
      L3 L2: L3 to L2 would be 51.389 mm, and the mounts need 110
      L1 L2 L3: L1 to L2 would be -14.776 mm, and the mounts need 32.5
      L1 L2 L3: L2 to L3 would be 108.865 mm, and the mounts need 110
      L1 L3 L2: L1 to L3 would be 61.347 mm, and the mounts need 82.5
      L1 L3 L2: L3 to L2 would be -22.199 mm, and the mounts need 110
      L2 L1 L3: L2 to L1 would be 11.465 mm, and the mounts need 32.5
      L2 L1 L3: L1 to L3 would be -958.259 mm, and the mounts need 82.5
      L2 L3 L1: L3 to L1 would be -21.741 mm, and the mounts need 82.5
      L2 L3 L1: L3 to L1 would be -958.259 mm, and the mounts need 82.5
      L3 L1 L2: L3 to L1 would be -14.365 mm, and the mounts need 82.5
      L3 L1 L2: L3 to L1 would be 22.193 mm, and the mounts need 82.5
      L3 L2 L1: L3 to L2 would be -32.052 mm, and the mounts need 110
      L3 L2 L1: L3 to L2 would be 82.846 mm, and the mounts need 110

    """

  with_tool(() => {
    ran = run_command("50:25 75:25:60 -100:20:160 -o 80 -m -2 -l 300 --rejected")
    expect ran.exit_code == 1 and ran.stdout.ends_with(expected)
  })
}

test "an image that's behind the last lens, but in its mount, isn't called virtual" with scenarios {
  expected = """
    2 candidates were rejected:
      L1 L2: L2 to image would be 50.000 mm, and the mounts need 60
      L2 L1: object to L2 would be 50.000 mm, and the mounts need 60

    """

  with_tool(() => {
    ran = run_command("50:25 50:25:120 -o 50 -m -1 -l 200 --rejected")
    expect ran.exit_code == 1 and ran.stdout.ends_with(expected)
  })
}

test "a pair in parallel light that's too short is judged with its mounts touching" with scenarios {
  (second, expected) = each(
    (
      "100:25",
      """
          L1 L2: it fits, but at a length of 155.000 mm (exactly 155)
          L2 L1: L2 to L1 would be 0.000 mm, and the mounts need 5
        """,
    ),
    (
      "100:25:220",
      """
          L1 L2: L2 to image would be 100.000 mm, and the mounts need 110
          L2 L1: object to L2 would be 50.000 mm, and the mounts need 110
        """,
    ),
  )

  with_tool(() => {
    ran = run_command("50:25 {second} -o 50 -m -2 -l 140 --rejected")
    expect ran.exit_code == 1 and ran.stdout.ends_with("2 candidates were rejected:\n{expected}\n")
  })
}
