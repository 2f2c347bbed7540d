// The spacers that --step chooses, and whether they're within tolerance.
import server/scenarios { CommandResult, run_command }
import ./helpers { clears_at, expect_iris, outline }
import ../main { relay, with_tool }

test "--step ends an arrangement with its spacers, and changes nothing else" with scenarios {
  added = """
      Spacers: 56.5 mm after L1, 103.5 mm after L3.
      As cut: magnification -2.0033, image 49.608 mm behind L2, overall 299.608 mm, clear of every rim.
      At worst: size -0.3525% to +0.6894%, image 49.048 to 50.162 mm behind L2.

    17 candidates
    """

  with_tool(() => {
    job = "50:25 75:25 -100:20 -o 80 -m -2 -l 300"
    expected = run_command(job).stdout.replace("17 candidates", added)
    expect run_command("{job} --step 0.5") == CommandResult { stdout: expected }
  })
}

test "a spacer runs between the faces of two mounts, and is written exactly" with scenarios {
  (job, spacers) = each(
    ("50:25:8 50:25:3 -o 100 -m 1 -l 400 --step 0.5", "194.5 mm after L1"),
    ("50:25:8 50:25:3 -o 100 -m 1 -l 400 --step 1/3", "584/3 mm after L1"),
    ("50:25 100:25 -o 50 -m -2 -l 155 --step 1", "0 mm after L1"),
  )

  with_tool(() => {
    expect run_command(job).stdout.contains("\n\n  Spacers: {spacers}.\n")
  })
}

test "a cut's line names the lenses that clip it, in the light's order" with scenarios {
  with_tool(() => {
    expect run_command("100:25 100:25 50:12.5 -o 25 -m -3 -l 225 --step 2").stdout
      .contains("overall 227.534 mm, CLIPPED by L3 and L2.\n")
    expect run_command("50:25 50:25 -o 100 -m 1 -l 400 --beam 26 --step 1").stdout
      .contains("overall 400.000 mm, CLIPPED by L1 and L2.\n")
  })
}

test "a cut may be clipped where the exact gaps clear" with scenarios {
  expected = """
    Found 3 arrangements: 3 clear of every rim, 0 clipped.
    Within tolerance: 1 clear of every rim, 0 clipped.
    Arrangement 1: L5 L4, the light clears every rim
      Spacers: 299 mm after L5.
      As cut: magnification 1.0050, image 200.503 mm behind L4, overall 600.003 mm, clear of every rim.
      At worst: size +0.1009% to +0.9070%, image 200.301 to 200.705 mm behind L4.
      It's within tolerance.
    Arrangement 2: L5 L1 L4, the light clears every rim
      Spacers: 100 mm after L5, 199 mm after L1.
      As cut: magnification 0.9805, image 200.010 mm behind L4, overall 600.010 mm, CLIPPED by L4.
      At worst: size -3.1889% to -0.6853%, image 199.720 to 200.305 mm behind L4.
      It's NOT within tolerance.
    Arrangement 3: L5 L2 L4, the light clears every rim
      Spacers: 100 mm after L5, 199 mm after L2.
      As cut: magnification 0.9805, image 200.010 mm behind L4, overall 600.010 mm, CLIPPED by L4.
      At worst: size -3.1889% to -0.6853%, image 199.720 to 200.305 mm behind L4.
      It's NOT within tolerance.
    """

  with_tool(() => {
    job = "-25:50 -25:12.5 -25:12.5 100:25 50:25 -o 100 -m 1 -l 600 --mount 0.5 --beam 12.5"
    expect outline("{job} --step 1 --size-within 2 --length-within 2") == expected
  })
}

test "an arrangement with no usable cut says so, and is still offered" with scenarios {
  with_tool(() => {
    ran = run_command("50:25 -50:50 -25:12.5 -o 200 -m -3 -l 400 --step 5")
    expect ran.exit_code == 0
    expect ran.stdout.contains("\n\n  No spacers form a usable image.\n\nArrangement 2")
  })
}

test "a cut that errors could ruin says that its image is lost" with scenarios {
  expected = """
      Spacers: 40 mm after L1, 140 mm after L3.
      As cut: magnification -3.8462, image 26.923 mm behind L2, overall 416.923 mm, clear of every rim.
      At worst: the image is lost.

    """

  with_tool(() => {
    expect run_command("50:25 -50:50 -25:12.5 -o 200 -m -3 -l 400 --step 5 --error 25").stdout
      .contains(expected)
  })
}

test "an error as large as the object's distance loses the image" with scenarios {
  expected = """
    Object: 100 mm before the first lens
    Image:  426 mm from the object, magnification 2 (upright)
    Light:  from the object's center, filling the first lens

      lens  focal length  diameter  mount
      L1              50        25      8
      L2              50        25      3

    Found 2 arrangements: 2 clear of every rim, 0 clipped.
    Showing the first 1 of 2.

    Arrangement 1: L1 L2, the light clears every rim

      gap                mm  exactly
      object to L1  100.000  100
      L1 to L2      175.000  175
      L2 to image   150.000  150
      overall       425.000  425
      That's 1 mm shorter than was asked for, within the slack.

      lens   light  diameter  rim
      L1    25.000        25  clear
      L2    18.750        25  clear
      L1 limits the light from the object's center to 25.000 mm at L1.

      spacing error    mm  focus moves, mm  size changes, %
      object to L1   +100         -57.1429         -85.7143
      object to L1   -100   the gap closes
      L1 to L2       +100         -80.0000         -80.0000
      L1 to L2       -100        -133.3333         -66.6667  turns upside down

      Spacers: 509/3 mm after L1.
      As cut: magnification 1.9868, image 149.338 mm behind L2, overall 424.504 mm, clear of every rim.
      At worst: the image is lost.

    """

  job = "50:25:8 50:25:3 -o 100 -m 2 -l 426 --pair-slack 25 --error 100 --step 1/3 --top 1"
  with_tool(() => {
    expect run_command(job) == CommandResult { stdout: expected }
  })
}

test "a limit on the length alone allows any size" with scenarios {
  expected = """
    Object: 200 mm before the first lens
    Image:  350 mm from the object, magnification -1 (upside down)
    Light:  from the object's center, 1 mm wide at the first lens

      lens  focal length  diameter  mount
      L1              50      12.5      5
      L2            -100        25      1
      L3             -25      12.5      5

    Found 1 arrangement: 1 clear of every rim, 0 clipped.
    Within tolerance: 1 clear of every rim, 0 clipped.

    Arrangement 1: L1 L2 L3, the light clears every rim

      gap                mm  exactly
      object to L1  200.000  200
      L1 to L2        8.241  (1300 - 100√127)/21
      L2 to L3      135.579  (125 + 25√127)/3
      L3 to image     6.181  (325 - 25√127)/7
      overall       350.000  350

      lens  light  diameter  rim
      L1    1.000      12.5  clear
      L2    0.876        25  clear
      L3    0.031      12.5  clear
      L1 limits the light from the object's center to 12.500 mm at L1.

      spacing error    mm  focus moves, mm  size changes, %
      object to L1   +0.1          -0.0996          -0.4124
      object to L1   -0.1          +0.1004          +0.4158
      L1 to L2       +0.1          -0.8727          -3.0321
      L1 to L2       -0.1          +0.9291          +3.2279
      L2 to L3       +0.1          -0.1548          -0.4964
      L2 to L3       -0.1          +0.1563          +0.5014

      Spacers: 0 mm after L1, 160 mm after L2.
      As cut: magnification -1.7960, image 23.940 mm behind L3, overall 389.940 mm, clear of every rim.
      At worst: size +66.6749% to +94.6631%, image 20.588 to 27.848 mm behind L3.
      It's within tolerance.

    13 candidates were rejected. Add --rejected to see why.

    """

  job = "50:12.5 -100:25:1 -25:12.5 -o 200 -m -1 -l 350 --beam 1 --step 20 --length-within 50"
  with_tool(() => {
    expect run_command(job) == CommandResult { stdout: expected }
  })
}

test "a limit on the length chooses another cut, and goes by a pair's own length" with scenarios {
  expected = each(
    """
        Spacers: 24 mm after L3, 34 mm after L1.
        As cut: magnification -3.0216, image 131.727 mm behind L2, overall 224.727 mm, clear of every rim.
        At worst: size -2.0287% to +3.6717%, image 128.007 to 135.691 mm behind L2.
        It's within tolerance.

      Arrangement 2: L1 L3 L2,
      """,
    """
        Spacers: 8 mm after L1, 66 mm after L3.
        As cut: magnification -3.0161, image 116.589 mm behind L2, overall 225.589 mm, CLIPPED by L3 and L2.
        At worst: size -2.2963% to +3.5830%, image 111.985 to 121.490 mm behind L2.
        It's within tolerance.

      Arrangement 3: L1 L3,
      """,
    """
        Spacers: 34 mm after L1.
        As cut: magnification -2.9851, image 161.940 mm behind L3, overall 225.940 mm, CLIPPED by L3.
        At worst: size -4.0430% to +3.3343%, image 157.472 to 166.768 mm behind L3.
        It's within tolerance.

      6 candidates
      """,
  )

  with_tool(() => {
    job = "100:25 100:25 50:12.5 -o 25 -m -3 -l 225 --pair-slack 50 --error 1/3"
    expect run_command("{job} --step 2 --length-within 1 --top 3").stdout.contains(expected)
  })
}

test "a spacer one step further is given if that's within tolerance, and only then" with scenarios {
  (limit, expected) = each(
    (
      "2",
      """
        Found 1 arrangement: 1 clear of every rim, 0 clipped.
        Within tolerance: 1 clear of every rim, 0 clipped.
        Arrangement 1: L1 L3 L2, the light clears every rim
          Spacers: 56 mm after L1, 105 mm after L3.
          As cut: magnification -1.9952, image 50.160 mm behind L2, overall 301.160 mm, clear of every rim.
          At worst: size -0.7589% to +0.2884%, image 49.604 to 50.708 mm behind L2.
          It's within tolerance.
        """,
    ),
    (
      "1",
      """
        Found 1 arrangement: 1 clear of every rim, 0 clipped.
        Within tolerance: 0 clear of every rim, 0 clipped.
        Arrangement 1: L1 L3 L2, the light clears every rim
          Spacers: 56 mm after L1, 104 mm after L3.
          As cut: magnification -1.9864, image 50.269 mm behind L2, overall 300.269 mm, clear of every rim.
          At worst: size -1.1856% to -0.1623%, image 49.718 to 50.813 mm behind L2.
          It's NOT within tolerance.
        """,
    ),
  )

  job = "50:25 75:25 -100:20 -o 80 -m -2 -l 300 --step 1 --size-within 1 --length-within {limit}"
  with_tool(() => { expect outline(job) == expected })
  expect_iris(job, "0.5", [clears_at("25")])
}

test "an arrangement with no usable cut, or a lost image, isn't within tolerance" with scenarios {
  with_tool(() => {
    stock = "50:12.5:1 -50:50 100:25 -25:12.5 50:25"
    ran = run_command("{stock} -o 200 -m -3 -l 400 --error 25 --step 5 --size-within 2")
    expect ran.exit_code == 0
    expect ran.stdout.count("  No spacers form a usable image.\n  It's NOT within tolerance.\n")
      == 3
    expect ran.stdout.count("  At worst: the image is lost.\n  It's NOT within tolerance.\n") == 1
  })
}

test "the counts within tolerance need a limit, and a line on what was found" with scenarios {
  with_tool(() => {
    expect not run_command("{relay} --step 1").stdout.contains("tolerance")
    expect run_command("{relay} --step 1 --size-within 0").stdout
      .contains("clipped.\nWithin tolerance: 0 clear of every rim, 0 clipped.\n\n")

    misfit = "50:25 75:25 -o 80 -m 2 -l 600"
    expect run_command("{misfit} --step 1 --size-within 1") == run_command(misfit)
  })
}
