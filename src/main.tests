// These tests run the real main on a simulated machine.
import server/scenarios { CommandResult, run_command, start_command }

fn with_tool(scene: fn()) { scenarios.run(main, autostart: false, scene) }

const relay = "50:25 50:25 50:25 -o 100 -m 1 -l 400"

test "a whole report" with scenarios {
  expected = """
    Object: 80 mm before the first lens
    Image:  300 mm from the object, magnification -2 (upside down)
    Light:  from the object's center, filling the first lens

      lens  focal length  diameter  mount
      L1              50        25      5
      L2              75        25      5
      L3            -100        20      5

    Found 1 arrangement: 1 clear of every rim, 0 clipped.

    Arrangement 1: L1 L3 L2, the light clears every rim

      gap                mm  exactly
      object to L1   80.000  80
      L1 to L3       61.347  (2150 - 50√1546)/3
      L3 to L2      108.865  (130 + 5√1546)/3
      L2 to image    49.788  -540 + 15√1546
      overall       300.000  300

      lens   light  diameter  rim
      L1    25.000        25  clear
      L3    13.498        20  clear
      L2     7.779        25  clear
      L1 limits the light from the object's center to 25.000 mm at L1.

      spacing error    mm  focus moves, mm  size changes, %
      object to L1   +0.1          -0.4010          +0.2623
      object to L1   -0.1          +0.3990          -0.2609
      L1 to L3       +0.1          -0.1443          +0.2146
      L1 to L3       -0.1          +0.1437          -0.2137
      L3 to L2       +0.1          -0.0113          +0.0448
      L3 to L2       -0.1          +0.0113          -0.0448

    17 candidates were rejected. Add --rejected to see why.

    """

  with_tool(() => {
    expect run_command("50:25 75:25 -100:20 -o 80 -m -2 -l 300")
      == CommandResult { stdout: expected }
  })
}

test "a sliding telescope is given its range" with scenarios {
  with_tool(() => {
    output = run_command(relay).stdout
    expect output.contains("L2 and L3 can slide together: L1 to L2 may be 5 to 197.5 mm.\n")
    expect output.contains("The light clears from 100 to 197.5 mm.\n")
    expect output.contains("L1 and L2 limit the light from the object's center to 25.000 mm at L1.")
    expect run_command("{relay} --beam 26").stdout
      .contains("The light is clipped wherever they are")
  })
}

test "a telescope that's clipped everywhere goes where it's brightest" with scenarios {
  expected = """
    Arrangement 5: L1 L2 L3, the light is CLIPPED

      gap                mm  exactly
      object to L1  100.000  100
      L1 to L2      150.000  150
      L2 to L3      100.000  100
      L3 to image    50.000  50
      overall       400.000  400
      L2 and L3 can slide together: L1 to L2 may be 5 to 197.5 mm.
      The light is clipped wherever they are.

      lens   light  diameter  rim
      L1    25.000        25  clear
      L2    12.500        12  CLIPS
      L3    12.500        12  CLIPS
      L2 and L3 limit the light from the object's center to 24.000 mm at L1.

      spacing error    mm  focus moves, mm  size changes, %
      object to L1   +0.1          -0.0998          -0.1996
      object to L1   -0.1          +0.1002          +0.2004
      L1 to L2       +0.1          -0.1000                0
      L1 to L2       -0.1          +0.1000                0
      L2 to L3       +0.1                0                0
      L2 to L3       -0.1                0                0

    Arrangement 6: L1 L2, the light is CLIPPED
    """

  with_tool(() => {
    expect run_command("50:25 50:12 50:12 -o 100 -m 1 -l 400").stdout.contains(expected)
  })
}

test "the brightest place may be a stretch's middle, or an end of the range" with scenarios {
  (job, gap) = each(
    // L1 limits the beam from 100 to 197.5 mm, and the whole object's from 100 to 5000/29 mm.
    ("{relay} --beam 26", "148.750  148.75"),
    ("{relay} --field 4 --beam 26", "136.207  3950/29"),

    // Both would be brightest at 150 mm, but for a thick mount.
    ("50:25 50:12 50:12:120 -o 100 -m 1 -l 400", "140.000  140"),
    ("50:25:190 50:12:120 50:12 -o 100 -m 1 -l 400", "155.000  155"),
  )

  with_tool(() => {
    expect run_command(job).stdout.contains(
      "L1 L2 L3, the light is CLIPPED\n\n  gap                mm  exactly\n"
        + "  object to L1  100.000  100\n  L1 to L2      {gap}\n"
    )
  })
}

test "a clipped arrangement is offered, and marked" with scenarios {
  with_tool(() => {
    ran = run_command("50:25 50:25 -o 100 -m 1 -l 400 --field 4 --beam 20")
    expect ran.exit_code == 0
    expect ran.stdout.contains("Light:  from an object 4 mm wide, 20 mm wide at the first lens\n")
    expect ran.stdout.contains("Found 1 arrangement: 0 clear of every rim, 1 clipped.\n")
    expect ran.stdout.contains("Arrangement 1: L1 L2, the light is CLIPPED\n")
    expect ran.stdout.contains("L2    28.000        25  CLIPS\n")
  })
}

test "the lens that limits the whole object's light is named after the center's" with scenarios {
  pair = "-o 100 -m 1 -l 400 --beam 5"
  (job, center, whole) = each(
    (
      "50:25 50:30 {pair} --field 10",
      "L1 limits the light from the object's center to 25.000 mm at L1.",
      "L2 limits the light from the whole object to 10.000 mm at L1.",
    ),
    (
      "50:25 50:30 {pair} --field 10",
      "L1 limits the light from the object's center to 25.000 mm at L2.",
      "L1 limits the light from the whole object to 5.000 mm at L2.",
    ),
    (
      "{relay} --field 4 --beam 26",
      "L1 and L2 limit the light from the object's center to 25.000 mm at L1.",
      "L2 limits the light from the whole object to 17.000 mm at L1.",
    ),
    (
      "{relay} --field 4 --beam 26",
      "L1 limits the light from the object's center to 25.000 mm at L1.",
      "L1 limits the light from the whole object to 25.000 mm at L1.",
    ),
    (
      "50:25 50:45 {pair} --field 10",
      "L1 limits the light from the object's center to 25.000 mm at L1.",
      "L1 and L2 limit the light from the whole object to 25.000 mm at L1.",
    ),

    // The ray from the object's edge through L1's center just grazes L2.
    (
      "50:25 50:25 {pair} --field 12.5",
      "L1 and L2 limit the light from the object's center to 25.000 mm at L1.",
      "L2 clips the light from the object's edge, however narrow the beam.",
    ),
    (
      "{relay} --field 51",
      "L1 limits the light from the object's center to 25.000 mm at L1.",
      "L2 clips the light from the object's edge, however narrow the beam.",
    ),
    (
      "{relay} --field 60",
      "L1 limits the light from the object's center to 25.000 mm at L1.",
      "L2 and L3 clip the light from the object's edge, however narrow the beam.",
    ),
  )

  with_tool(() => {
    expect run_command(job).stdout.contains("\n  {center}\n  {whole}\n\n")
  })
}

test "an upside-down image isn't offered in place of an upright one" with scenarios {
  with_tool(() => {
    expect run_command("50:25 100:25 -o 50 -m -2 -l 200").exit_code == 0
    upright = run_command("50:25 100:25 -o 50 -m 2 -l 200")
    expect upright.exit_code == 1
    expect upright.stdout.contains("magnification 2 (upright)")
    expect upright.stdout.contains("No arrangement fits.")
  })
}

test "thicker mounts rule an arrangement out" with scenarios {
  with_tool(() => {
    expect run_command("50:25:8 100:25:12 -o 50 -m -2 -l 160").exit_code == 0
    expect run_command("50:25:8 100:25:12.001 -o 50 -m -2 -l 160").exit_code == 1
  })
}

test "a pair that uses its slack says so" with scenarios {
  with_tool(() => {
    pair = "50:25 50:25 -o 100 -m 2 --pair-slack 25"
    expect run_command("{pair} -l 400").stdout.contains("That's 25 mm longer than was asked for")
    expect run_command("{pair} -l 426").stdout.contains("That's 1 mm shorter than was asked for")
    expect run_command("{pair} -l 399").exit_code == 1
  })
}

test "the spacing error can be chosen" with scenarios {
  with_tool(() => {
    pair = "50:25 50:25 -o 100 -m 1 -l 400"
    expect run_command("{pair} --error 1").stdout
      .contains("L1 to L2       +1          -0.9804          -1.9608\n")
    expect run_command("{pair} --error 50").stdout.contains("L1 to L2       -50      to infinity\n")
    expect run_command("{pair} --error 100").stdout
      .contains("object to L1   -100   the gap closes\n")
  })
}

test "a spacing error that turns the image over, or makes it virtual, says so" with scenarios {
  (job, row) = each(
    // The image is real, and its magnification is -0.509 in place of 3.
    (
      "10:10 10:10 10:10 -o 75 -m 3 -l 475",
      "L1 to L2       +0.1          +6.4538         -83.0274  turns upside down",
    ),

    // L2's object is 40 mm away, so its image is 200 mm before it, at a magnification of -5.
    (
      "50:25 50:25 -o 100 -m 1 -l 400 --error 60",
      "L1 to L2       -60        -300.0000        +400.0000  turns virtual and upside down",
    ),

    // L2's object is 25 mm away, so its image is 50 mm before it, at a magnification of -2.
    (
      "50:25 50:25 -o 100 -m -1/2 -l 175 --error 75",
      "L1 to L2       +75         -75.0000        +300.0000  turns virtual",
    ),
  )

  with_tool(() => { expect run_command(job).stdout.contains("\n  {row}\n") })
}

test "a spacing error that puts the image inside the last mount says so" with scenarios {
  (job, row) = each(
    // The image is 3.69 mm behind L3, whose mount reaches 4 mm.
    (
      "10:10 10:10 10:10 --mount 8 -o 75 -m 3 -l 475",
      "object to L1   +0.1          -1.0735         +19.2722  inside the mount",
    ),
    (
      "50:25 50:25:150 -o 100 -m 1 -l 400 --error 50",
      "object to L1   -50         -50.0000                0  turns upside down, inside the mount",
    ),

    // The image is 75 mm behind L2, which is just on the face of the first of these mounts.
    (
      "50:25 50:25:150 -o 100 -m 1 -l 400 --error 50",
      "L1 to L2       +50         -25.0000         -50.0000",
    ),
    (
      "50:25 50:25:150.001 -o 100 -m 1 -l 400 --error 50",
      "L1 to L2       +50         -25.0000         -50.0000  inside the mount",
    ),

    // L1's image falls on L2 itself, and then just before it.
    (
      "50:25 50:25 -o 100 -m 1 -l 400 --error 100",
      "L1 to L2       -100        -100.0000                0  turns upside down, inside the mount",
    ),
    (
      "50:25 50:25 -o 100 -m 1 -l 400 --error 99",
      "L1 to L2       -99        -101.0204          +2.0408  turns virtual and upside down",
    ),
  )

  with_tool(() => { expect run_command(job).stdout.contains("\n  {row}\n") })
}

test "each kind of rejection is explained" with scenarios {
  (job, line) = each(
    ("50:25 100:25 -o 50 -m 2 -l 200", "L1 L2: no spacing forms this image"),
    (
      "50:25 100:25 -o 100 -m -100/197 -l 153",
      "L1 L2: L1 to L2 would be 3.000 mm, and the mounts need 5",
    ),
    (
      "50:25 -50:25 -o 50 -m 1 -l 99",
      "L1 L2: the image would be virtual, 50.000 mm before the last lens",
    ),
    (
      "50:25 50:25 -o 100 -m 3 -l 400",
      "L1 L2: it fits, but at a length of 466.667 mm (exactly 1400/3)",
    ),
    (
      "50:25 -50:25 -50:25 -o 60 -m 5 -l 160",
      "L1 L2 L3: the last two can slide, but the mounts don't fit anywhere",
    ),
  )

  with_tool(() => {
    expect run_command("{job} --rejected").stdout.contains("\n  {line}\n")
    expect run_command(job).stdout.ends_with(" rejected. Add --rejected to see why.\n")
  })
}

test "a rejection names the gap that's too tight" with scenarios {
  expected = """
    18 candidates were rejected:
      L1 L2: the image would be virtual, 15.000 mm before the last lens
      L1 L3: L3 to image would be 20.000 mm, and the mounts need 80
      L2 L1: it fits, but at a length of 998.333 mm (exactly 2995/3)
      L2 L3: the image would be virtual, 86.667 mm before the last lens
      L3 L1: L3 to L1 would be 19.444 mm, and the mounts need 82.5
      L3 L2: L3 to L2 would be 51.389 mm, and the mounts need 110
      L1 L2 L3: L1 to L2 would be -14.776 mm, and the mounts need 32.5
      L1 L2 L3: L2 to L3 would be 108.865 mm, and the mounts need 110
      L1 L3 L2: L1 to L3 would be 61.347 mm, and the mounts need 82.5
      L1 L3 L2: L3 to L2 would be -22.199 mm, and the mounts need 110
      L2 L1 L3: L2 to L1 would be 11.465 mm, and the mounts need 32.5
      L2 L1 L3: L1 to L3 would be -958.259 mm, and the mounts need 82.5
      L2 L3 L1: L3 to L1 would be -21.741 mm, and the mounts need 82.5
      L2 L3 L1: L3 to L1 would be -958.259 mm, and the mounts need 82.5
      L3 L1 L2: L3 to L1 would be -14.365 mm, and the mounts need 82.5
      L3 L1 L2: L3 to L1 would be 22.193 mm, and the mounts need 82.5
      L3 L2 L1: L3 to L2 would be -32.052 mm, and the mounts need 110
      L3 L2 L1: L3 to L2 would be 82.846 mm, and the mounts need 110

    """

  with_tool(() => {
    ran = run_command("50:25 75:25:60 -100:20:160 -o 80 -m -2 -l 300 --rejected")
    expect ran.exit_code == 1 and ran.stdout.ends_with(expected)
  })
}

test "an image that's behind the last lens, but in its mount, isn't called virtual" with scenarios {
  expected = """
    2 candidates were rejected:
      L1 L2: L2 to image would be 50.000 mm, and the mounts need 60
      L2 L1: object to L2 would be 50.000 mm, and the mounts need 60

    """

  with_tool(() => {
    ran = run_command("50:25 50:25:120 -o 50 -m -1 -l 200 --rejected")
    expect ran.exit_code == 1 and ran.stdout.ends_with(expected)
  })
}

test "a pair in parallel light that's too short is judged with its mounts touching" with scenarios {
  (second, expected) = each(
    (
      "100:25",
      """
          L1 L2: it fits, but at a length of 155.000 mm (exactly 155)
          L2 L1: L2 to L1 would be 0.000 mm, and the mounts need 5
        """,
    ),
    (
      "100:25:220",
      """
          L1 L2: L2 to image would be 100.000 mm, and the mounts need 110
          L2 L1: object to L2 would be 50.000 mm, and the mounts need 110
        """,
    ),
  )

  with_tool(() => {
    ran = run_command("50:25 {second} -o 50 -m -2 -l 140 --rejected")
    expect ran.exit_code == 1 and ran.stdout.ends_with("2 candidates were rejected:\n{expected}\n")
  })
}

test "the length that a pair needs can be typed back in" with scenarios {
  with_tool(() => {
    expect run_command("50:25 50:25 -o 100 -m 3 -l 1400/3").exit_code == 0
  })
}

test "a mistake in the command line exits with 2" with scenarios {
  with_tool(() => {
    expect run_command("{relay} -m 0")
      == CommandResult { exit_code: 2, stderr: "spacing: --magnification can't be 0\n" }
    expect run_command("50:25 50:25").exit_code == 2
    expect run_command("--help").stdout.contains("usage")
  })
}

test "a reader that goes away ends the tool with 141" with scenarios {
  with_tool(() => {
    process = start_command(each(relay, "--help"))
    process.close_output()
    expect process.wait_for_exit(1m) == 141
  })
}

test "verdicts use the unrounded numbers" with scenarios {
  with_tool(() => {
    expect run_command("{relay} --beam 25.0001").stdout.contains("L1    25.000        25  CLIPS\n")
    expect run_command("50:25 100:25 -o 50 -m -2 -l 154.9999 --rejected").stdout
      .contains("L1 L2: it fits, but at a length of 155.000 mm (exactly 155)\n")

    // This magnification needs a gap of 4.9999 mm.
    expect run_command("50:25 100:25 -o 100 -m -1000000/1950001 -l 155 --rejected").stdout
      .contains("L1 L2: L1 to L2 would be 5.000 mm, and the mounts need 5\n")
  })
}

test "a pair in parallel light doesn't use its slack to clear the rims" with scenarios {
  with_tool(() => {
    pair = "50:25 50:25 -o 50 -m -1 --field 10 --beam 10 --pair-slack 50"
    expect run_command("{pair} -l 150").stdout.contains("1 clear of every rim, 0 clipped.")
    expect run_command("{pair} -l 200").stdout.contains("0 clear of every rim, 1 clipped.")
  })
}

test "--top shows the first arrangements, and still counts them all" with scenarios {
  expected = """
    Found 6 arrangements: 4 clear of every rim, 2 clipped.
    Showing the first 1 of 6.

    Arrangement 1: L2 L1, the light clears every rim

      gap                mm  exactly
      object to L2  100.000  100
      L2 to L1      200.000  200
      L1 to image   100.000  100
      overall       400.000  400

      lens   light  diameter  rim
      L2    12.000        12  clear
      L1    12.000        25  clear
      L2 limits the light from the object's center to 12.000 mm at L2.

      spacing error    mm  focus moves, mm  size changes, %
      object to L2   +0.1          -0.0996          -0.3984
      object to L2   -0.1          +0.1004          +0.4016
      L2 to L1       +0.1          -0.0998          -0.1996
      L2 to L1       -0.1          +0.1002          +0.2004

    """

  with_tool(() => {
    ran = run_command("50:25 50:12 50:12 -o 100 -m 1 -l 400 --top 1 --rejected")
    expect ran.exit_code == 0 and ran.stdout.ends_with(expected)
  })
}

test "a --top that leaves nothing out changes nothing" with scenarios {
  (job, top) = each(
    ("50:25 50:12 50:12 -o 100 -m 1 -l 400", "6"),
    ("50:25 50:12 50:12 -o 100 -m 1 -l 400", "7"),
    ("50:25 50:12 50:12 -o 100 -m 1 -l 400", "100000000000000000000000"),
    ("50:25 75:25 -o 80 -m 2 -l 600", "1"),
  )

  with_tool(() => { expect run_command("{job} --top {top}") == run_command(job) })
}

test "--top doesn't shorten the list of rejections" with scenarios {
  with_tool(() => {
    job = "50:25 75:25 100:25 -o 80 -m 2 -l 600 --rejected"
    (_, all) = run_command(job).stdout.cut_text("were rejected:")
    output = run_command("{job} --top 1").stdout
    expect output.count("\nArrangement ") == 1 and output.ends_with(all else panic("some are"))
  })
}

test "--step ends an arrangement with its spacers, and changes nothing else" with scenarios {
  added = """
      Spacers: 56.5 mm after L1, 103.5 mm after L3.
      As cut: magnification -2.0033, image 49.608 mm behind L2, overall 299.608 mm, clear of every rim.
      At worst: size -0.3525% to +0.6894%, image 49.048 to 50.162 mm behind L2.

    17 candidates
    """

  with_tool(() => {
    job = "50:25 75:25 -100:20 -o 80 -m -2 -l 300"
    expected = run_command(job).stdout.replace("17 candidates", added)
    expect run_command("{job} --step 0.5") == CommandResult { stdout: expected }
  })
}

test "a cut's line names the lenses that clip it, in the light's order" with scenarios {
  with_tool(() => {
    expect run_command("100:25 100:25 50:12.5 -o 25 -m -3 -l 225 --step 2").stdout
      .contains("overall 227.534 mm, CLIPPED by L3 and L2.\n")
    expect run_command("50:25 50:25 -o 100 -m 1 -l 400 --beam 26 --step 1").stdout
      .contains("overall 400.000 mm, CLIPPED by L1 and L2.\n")
  })
}

test "a spacer runs between the faces of two mounts, and is written exactly" with scenarios {
  (job, spacers) = each(
    ("50:25:8 50:25:3 -o 100 -m 1 -l 400 --step 0.5", "194.5 mm after L1"),
    ("50:25:8 50:25:3 -o 100 -m 1 -l 400 --step 1/3", "584/3 mm after L1"),
    ("50:25 100:25 -o 50 -m -2 -l 155 --step 1", "0 mm after L1"),
  )

  with_tool(() => {
    expect run_command(job).stdout.contains("\n\n  Spacers: {spacers}.\n")
  })
}

test "an arrangement with no usable cut says so, and is still offered" with scenarios {
  with_tool(() => {
    ran = run_command("50:25 -50:50 -25:12.5 -o 200 -m -3 -l 400 --step 5")
    expect ran.exit_code == 0
    expect ran.stdout.contains("\n\n  No spacers form a usable image.\n\nArrangement 2")
  })
}

test "a cut that errors could ruin says that its image is lost" with scenarios {
  expected = """
      Spacers: 40 mm after L1, 140 mm after L3.
      As cut: magnification -3.8462, image 26.923 mm behind L2, overall 416.923 mm, clear of every rim.
      At worst: the image is lost.

    """

  with_tool(() => {
    expect run_command("50:25 -50:50 -25:12.5 -o 200 -m -3 -l 400 --step 5 --error 25").stdout
      .contains(expected)
  })
}

test "a limit on the length chooses another cut, and goes by a pair's own length" with scenarios {
  expected = each(
    """
        Spacers: 24 mm after L3, 34 mm after L1.
        As cut: magnification -3.0216, image 131.727 mm behind L2, overall 224.727 mm, clear of every rim.
        At worst: size -2.0287% to +3.6717%, image 128.007 to 135.691 mm behind L2.
        It's within tolerance.

      Arrangement 2: L1 L3 L2,
      """,
    """
        Spacers: 8 mm after L1, 66 mm after L3.
        As cut: magnification -3.0161, image 116.589 mm behind L2, overall 225.589 mm, CLIPPED by L3 and L2.
        At worst: size -2.2963% to +3.5830%, image 111.985 to 121.490 mm behind L2.
        It's within tolerance.

      Arrangement 3: L1 L3,
      """,
    """
        Spacers: 34 mm after L1.
        As cut: magnification -2.9851, image 161.940 mm behind L3, overall 225.940 mm, CLIPPED by L3.
        At worst: size -4.0430% to +3.3343%, image 157.472 to 166.768 mm behind L3.
        It's within tolerance.

      6 candidates
      """,
  )

  with_tool(() => {
    job = "100:25 100:25 50:12.5 -o 25 -m -3 -l 225 --pair-slack 50 --error 1/3"
    expect run_command("{job} --step 2 --length-within 1 --top 3").stdout.contains(expected)
  })
}

test "an arrangement with no usable cut, or a lost image, isn't within tolerance" with scenarios {
  with_tool(() => {
    stock = "50:12.5:1 -50:50 100:25 -25:12.5 50:25"
    ran = run_command("{stock} -o 200 -m -3 -l 400 --error 25 --step 5 --size-within 2")
    expect ran.exit_code == 0
    expect ran.stdout.count("  No spacers form a usable image.\n  It's NOT within tolerance.\n")
      == 3
    expect ran.stdout.count("  At worst: the image is lost.\n  It's NOT within tolerance.\n") == 1
  })
}

test "a limit without --step exits with 2" with scenarios {
  with_tool(() => {
    expect run_command("50:25 75:25 -100:20 -o 80 -m -2 -l 300 --size-within 1")
      == CommandResult { exit_code: 2, stderr: "spacing: --size-within needs --step\n" }
  })
}

// A report's counts and titles, and its lines on spacers.
fn outline(job: Str) -> Text {
  starts = ["Found", "Within", "Showing", "Arrangement", "  Spacers", "  As", "  At", "  It's"]
  lines = run_command(job).stdout.lines()
  lines.filter(line => starts.any(start => line.starts_with(start))).join("\n")
}

test "a shortlist has those that are within tolerance and clear, out of all 204" with scenarios {
  expected = """
    Found 204 arrangements: 28 clear of every rim, 176 clipped.
    Within tolerance: 2 clear of every rim, 9 clipped.
    Showing the first 2 of 204.
    Arrangement 1: L6 L9 L7, the light clears every rim
      Spacers: 98 mm after L6, 148.5 mm after L9.
      As cut: magnification -1.9999, image 13.539 mm behind L7, overall 350.039 mm, clear of every rim.
      At worst: size -0.2993% to +0.2878%, image 13.061 to 14.014 mm behind L7.
      It's within tolerance.
    Arrangement 2: L6 L9 L8, the light clears every rim
      Spacers: 99 mm after L6, 140.5 mm after L9.
      As cut: magnification -1.9997, image 20.418 mm behind L8, overall 349.918 mm, clear of every rim.
      At worst: size -0.1251% to +0.0976%, image 19.941 to 20.894 mm behind L8.
      It's within tolerance.
    """

  with_tool(() => {
    stock = "25:12.7 30:25.4 40:25.4 50:25.4 60:25.4 75:25.4 100:25.4 150:25.4 200:50.8 "
      + "-25:12.7 -50:25.4 -100:25.4"
    limits = "--step 0.5 --size-within 0.6 --length-within 1"
    expect outline("{stock} -o 80 -m -2 -l 350 --field 5 {limits} --top 2") == expected
  })
}

test "a telescope is cut from its printed place, and the rest keep their order" with scenarios {
  expected = """
    Found 4 arrangements: 1 clear of every rim, 3 clipped.
    Within tolerance: 1 clear of every rim, 0 clipped.
    Arrangement 1: L1 L2 L5, the light clears every rim
      Spacers: 137 mm after L1, 95 mm after L2.
      As cut: magnification 1.0000, image 58.000 mm behind L5, overall 400.000 mm, clear of every rim.
      At worst: size -0.2315% to +0.2333%, image 57.798 to 58.203 mm behind L5.
      It's within tolerance.
    Arrangement 2: L1 L2, the light is CLIPPED
      Spacers: 195 mm after L1.
      As cut: magnification 1.0000, image 100.000 mm behind L2, overall 400.000 mm, CLIPPED by L2.
      At worst: size -0.5968% to +0.6032%, image 99.801 to 100.201 mm behind L2.
      It's NOT within tolerance.
    Arrangement 3: L1 L3 L2, the light is CLIPPED
      Spacers: 95 mm after L1, 95 mm after L3.
      As cut: magnification 1.0000, image 100.000 mm behind L2, overall 400.000 mm, CLIPPED by L2.
      At worst: size -0.9915% to +1.0087%, image 99.702 to 100.302 mm behind L2.
      It's NOT within tolerance.
    Arrangement 4: L1 L4 L2, the light is CLIPPED
      Spacers: 95 mm after L1, 95 mm after L4.
      As cut: magnification 1.0000, image 100.000 mm behind L2, overall 400.000 mm, CLIPPED by L2.
      At worst: size -1.1877% to +1.2125%, image 99.703 to 100.303 mm behind L2.
      It's NOT within tolerance.
    """

  with_tool(() => {
    job = "50:12.5 50:12.5 -100:25 -50:12.5 50:12.5 -o 100 -m 1 -l 400 --pair-slack 5 --field 1"
    expect outline("{job} --step 1 --size-within 0.5") == expected
  })
}

test "a cut may be clipped where the exact gaps clear" with scenarios {
  expected = """
    Found 3 arrangements: 3 clear of every rim, 0 clipped.
    Within tolerance: 1 clear of every rim, 0 clipped.
    Arrangement 1: L5 L4, the light clears every rim
      Spacers: 299 mm after L5.
      As cut: magnification 1.0050, image 200.503 mm behind L4, overall 600.003 mm, clear of every rim.
      At worst: size +0.1009% to +0.9070%, image 200.301 to 200.705 mm behind L4.
      It's within tolerance.
    Arrangement 2: L5 L1 L4, the light clears every rim
      Spacers: 100 mm after L5, 199 mm after L1.
      As cut: magnification 0.9805, image 200.010 mm behind L4, overall 600.010 mm, CLIPPED by L4.
      At worst: size -3.1889% to -0.6853%, image 199.720 to 200.305 mm behind L4.
      It's NOT within tolerance.
    Arrangement 3: L5 L2 L4, the light clears every rim
      Spacers: 100 mm after L5, 199 mm after L2.
      As cut: magnification 0.9805, image 200.010 mm behind L4, overall 600.010 mm, CLIPPED by L4.
      At worst: size -3.1889% to -0.6853%, image 199.720 to 200.305 mm behind L4.
      It's NOT within tolerance.
    """

  with_tool(() => {
    job = "-25:50 -25:12.5 -25:12.5 100:25 50:25 -o 100 -m 1 -l 600 --mount 0.5 --beam 12.5"
    expect outline("{job} --step 1 --size-within 2 --length-within 2") == expected
  })
}

test "the counts within tolerance need a limit, and a line on what was found" with scenarios {
  with_tool(() => {
    expect not run_command("{relay} --step 1").stdout.contains("tolerance")
    expect run_command("{relay} --step 1 --size-within 0").stdout
      .contains("clipped.\nWithin tolerance: 0 clear of every rim, 0 clipped.\n\n")

    misfit = "50:25 75:25 -o 80 -m 2 -l 600"
    expect run_command("{misfit} --step 1 --size-within 1") == run_command(misfit)
  })
}

// What ends each arrangement of a report: its line on the iris, or "-" if it has none.
fn iris_lines(report: Str) -> List<Text> {
  report.split_text("\nArrangement ").list()[1..].map(arrangement => {
    last = arrangement.split_text("\n\n").list().last_where(lines => lines.starts_with("  "))
    "{last?.strip_prefix("  Iris: ")?.trim() else "-"}"
  })
}

fn clears_at(setting: Str) -> Text { "at {setting} mm, the light clears every rim." }

const no_setting = "no setting will do."
const triple = "40:25.4 -50:25.4 100:25.4 -o 80 -m -2 -l 350"

// Checks each arrangement's line on the iris, and that the rest is as it would be without them.
fn expect_iris(job: Str, click: Str, expected: [Text]) {
  with_tool(() => {
    ran = run_command("{job} --iris {click}")
    expect iris_lines(ran.stdout) == expected

    var rest = copy ran.stdout
    for line in expected { rest = rest.replace("\n\n  Iris: {line}\n", "\n") }
    expect CommandResult { ..ran, stdout: rest } == run_command(job)
  })
}

test "--iris ends each arrangement with its setting" with scenarios {
  expect_iris("{triple} --field 5 --top 1", "0.5", [clears_at("15.5")])
  expect_iris("50:25 50:30 -o 100 -m 1 -l 400 --field 10", "4", [clears_at("8"), clears_at("4")])
}

test "an arrangement that clears gets a setting too, whatever --beam is" with scenarios {
  expect_iris("{triple} --beam {each("5", "30")}", "1/3", [clears_at("76/3"), clears_at("49/3")])
}

test "with --step, the setting is for the cut's gaps, and no cut means no line" with scenarios {
  // The exact gaps pass only 17.092 mm.
  job = "60:25.4 -100:25.4 75:25.4 -o 80 -m -2 -l 350 --field 5 --step 5 --size-within 2"
  expect_iris(job, "0.1", [clears_at("17.7")])

  stock = "50:12.5:1 -50:50 100:25 -25:12.5 50:25"
  expect_iris("{stock} -o 200 -m -3 -l 400 --step 5 --top 2", "0.5", ["-", clears_at("25")])
}

test "a cut whose image is lost at worst still gets its setting" with scenarios {
  job = "50:25 -50:50 -25:12.5 -o 200 -m -3 -l 400 --step 5 --error 25"
  expect_iris(job, "0.5", ["-", clears_at("25")])
}

test "no setting will do if no beam passes, or the first click is too wide" with scenarios {
  expect_iris("50:25 50:15 -o 100 -m 1 -l 400 --field 10", "1", [clears_at("5"), no_setting])
  expect_iris("50:25 75:25 -100:20 -o 80 -m -2 -l 300", "60", [no_setting])
}

test "the nearest setting isn't given if the light would be clipped there" with scenarios {
  (job, click, nearest, expected) = each(
    ("{triple} --field 5 --top 1", "2", "16", clears_at("14")),
    ("50:25 75:25 -100:20 -o 80 -m -2 -l 300", "9", "27", clears_at("18")),
    ("50:25 75:25 -100:20 -o 80 -m -2 -l 300", "30", "30", no_setting),
  )

  expect_iris(job, click, [expected])
  with_tool(() => {
    expect run_command("{job} --beam {nearest}").stdout.contains(": 0 clear of every rim")
  })
}

test "--iris adds nothing if no arrangement fits" with scenarios {
  expect_iris("50:25 75:25 -o 80 -m 2 -l 600", "1", [])
}

test "an --iris of 0 or less exits with 2" with scenarios {
  with_tool(() => {
    expect run_command("50:25 75:25 -100:20 -o 80 -m -2 -l 300 --iris {each("0", "-0.5")}")
      == CommandResult { exit_code: 2, stderr: "spacing: --iris has to be more than 0\n" }
  })
}

// Each arrangement's lenses, and the gap after the first of them.
fn placings(job: Str) -> List<Text> {
  run_command(job).stdout.split_text("\nArrangement ").list()[1..].map(arrangement => {
    lines = arrangement.lines()
    lenses = lines[0].cut(',').0.words().list()[1..]
    "{lenses.join(" ")} at {lines[4].words().list()[4..].join(" ")}"
  })
}

test "with --field, --top shows the arrangement that the whole object gets through" with scenarios {
  job = "40:25 40:25 60:25 -o 80 -m 3 -l 500 --field 10 --top 3"
  with_tool(() => {
    expect placings(job)
      == ["L1 L2 L3 at (700 - 20√77)/7", "L1 L2 L3 at (700 + 20√77)/7", "L1 L3 L2 at 70 + 10√77"]
  })

  expect_iris(job, "1", [clears_at("22"), no_setting, no_setting])
}

test "with --field, those that clear are ranked by the whole object's beam too" with scenarios {
  with_tool(() => {
    expect placings("50:25 50:12 50:20 -o 100 -m 1 -l 400 --field 10 --beam 1 --top 3")
      == ["L3 L2 L1 at 1355/22", "L3 L1 L2 at 101.25", "L2 L1 L3 at 101.25"]
  })
}

test "a spacer one step further is given if that's within tolerance, and only then" with scenarios {
  (limit, expected) = each(
    (
      "2",
      """
        Found 1 arrangement: 1 clear of every rim, 0 clipped.
        Within tolerance: 1 clear of every rim, 0 clipped.
        Arrangement 1: L1 L3 L2, the light clears every rim
          Spacers: 56 mm after L1, 105 mm after L3.
          As cut: magnification -1.9952, image 50.160 mm behind L2, overall 301.160 mm, clear of every rim.
          At worst: size -0.7589% to +0.2884%, image 49.604 to 50.708 mm behind L2.
          It's within tolerance.
        """,
    ),
    (
      "1",
      """
        Found 1 arrangement: 1 clear of every rim, 0 clipped.
        Within tolerance: 0 clear of every rim, 0 clipped.
        Arrangement 1: L1 L3 L2, the light clears every rim
          Spacers: 56 mm after L1, 104 mm after L3.
          As cut: magnification -1.9864, image 50.269 mm behind L2, overall 300.269 mm, clear of every rim.
          At worst: size -1.1856% to -0.1623%, image 49.718 to 50.813 mm behind L2.
          It's NOT within tolerance.
        """,
    ),
  )

  job = "50:25 75:25 -100:20 -o 80 -m -2 -l 300 --step 1 --size-within 1 --length-within {limit}"
  with_tool(() => { expect outline(job) == expected })
  expect_iris(job, "0.5", [clears_at("25")])
}

test "with --field, a clipped telescope goes where the whole object's beam is widest"
    with scenarios {
  expected = """
    Arrangement 4: L1 L2 L3, the light is CLIPPED

      gap                mm  exactly
      object to L1  100.000  100
      L1 to L2      106.515  180 - 30√6
      L2 to L3      100.000  100
      L3 to image    93.485  20 + 30√6
      overall       400.000  400
      L2 and L3 can slide together: L1 to L2 may be 5 to 197.5 mm.
      The light is clipped wherever they are.

      lens   light  diameter  rim
      L1    25.000        25  clear
      L2    12.280        12  CLIPS
      L3    24.023        20  CLIPS
      L3 limits the light from the object's center to 21.394 mm at L1.
      L2 and L3 limit the light from the whole object to 20.697 mm at L1.

    """

  job = "50:25 50:12 50:20 -o 100 -m 1 -l 400 --field 10 --step 0.5 --top 5"
  with_tool(() => {
    output = run_command(job).stdout
    expect output.contains(expected)
    expect output.contains("  Spacers: 101.5 mm after L1, 95 mm after L2.\n")

    // The first three have clear ranges, and are in the middle of those.
    expect placings(job) == [
      "L3 L2 L1 at 95",
      "L2 L1 L3 at 1275/11",
      "L2 L3 L1 at 1025/11",
      "L1 L2 L3 at 180 - 30√6",
      "L3 L1 L2 at 160",
    ]
  })

  expect_iris(job, "1", ["20", "12", "12", "20", "15"].map(setting => clears_at(setting)))
}

test "a telescope that passes no beam from the whole object goes by its center" with scenarios {
  job = "50:25 50:8 50:8 -o 100 -m 1 -l 400 --field 20"
  with_tool(() => {
    expect placings(job) == [
      "L2 L1 L3 at 100",
      "L2 L3 L1 at 20",
      "L1 L2 L3 at 150",  // This is the one.
      "L1 L2 at 200",
      "L2 L1 at 200",
      "L2 L3 at 200",
    ]
  })

  expect_iris(job, "1", [clears_at("8"), clears_at("5")] + List.filled(4, Text(no_setting)))
}
