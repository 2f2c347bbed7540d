// A sliding telescope's range, and the place that it's given.
import server/scenarios { CommandResult, run_command }
import ./helpers { clears_at, expect_iris, no_setting, outline, placings }
import ../main { relay, with_tool }

test "a sliding telescope is given its range" with scenarios {
  with_tool(() => {
    output = run_command(relay).stdout
    expect output.contains("L2 and L3 can slide together: L1 to L2 may be 5 to 197.5 mm.\n")
    expect output.contains("The light clears from 100 to 197.5 mm.\n")
    expect output.contains("L1 and L2 limit the light from the object's center to 25.000 mm at L1.")
    expect run_command("{relay} --beam 26").stdout
      .contains("The light is clipped wherever they are")
  })
}

test "a telescope that's clipped everywhere goes where it's brightest" with scenarios {
  expected = """
    Arrangement 5: L1 L2 L3, the light is CLIPPED

      gap                mm  exactly
      object to L1  100.000  100
      L1 to L2      150.000  150
      L2 to L3      100.000  100
      L3 to image    50.000  50
      overall       400.000  400
      L2 and L3 can slide together: L1 to L2 may be 5 to 197.5 mm.
      The light is clipped wherever they are.

      lens   light  diameter  rim
      L1    25.000        25  clear
      L2    12.500        12  CLIPS
      L3    12.500        12  CLIPS
      L2 and L3 limit the light from the object's center to 24.000 mm at L1.

      spacing error    mm  focus moves, mm  size changes, %
      object to L1   +0.1          -0.0998          -0.1996
      object to L1   -0.1          +0.1002          +0.2004
      L1 to L2       +0.1          -0.1000                0
      L1 to L2       -0.1          +0.1000                0
      L2 to L3       +0.1                0                0
      L2 to L3       -0.1                0                0

    Arrangement 6: L1 L2, the light is CLIPPED
    """

  with_tool(() => {
    expect run_command("50:25 50:12 50:12 -o 100 -m 1 -l 400").stdout.contains(expected)
  })
}

test "the brightest place may be a stretch's middle, or an end of the range" with scenarios {
  (job, gap) = each(
    // L1 limits the beam from 100 to 197.5 mm, and the whole object's from 100 to 5000/29 mm.
    ("{relay} --beam 26", "148.750  148.75"),
    ("{relay} --field 4 --beam 26", "136.207  3950/29"),

    // Both would be brightest at 150 mm, but for a thick mount.
    ("50:25 50:12 50:12:120 -o 100 -m 1 -l 400", "140.000  140"),
    ("50:25:190 50:12:120 50:12 -o 100 -m 1 -l 400", "155.000  155"),
  )

  with_tool(() => {
    expect run_command(job).stdout.contains(
      "L1 L2 L3, the light is CLIPPED\n\n  gap                mm  exactly\n"
        + "  object to L1  100.000  100\n  L1 to L2      {gap}\n"
    )
  })
}

test "with --field, a clipped telescope goes where the whole object's beam is widest"
    with scenarios {
  expected = """
    Arrangement 4: L1 L2 L3, the light is CLIPPED

      gap                mm  exactly
      object to L1  100.000  100
      L1 to L2      106.515  180 - 30√6
      L2 to L3      100.000  100
      L3 to image    93.485  20 + 30√6
      overall       400.000  400
      L2 and L3 can slide together: L1 to L2 may be 5 to 197.5 mm.
      The light is clipped wherever they are.

      lens   light  diameter  rim
      L1    25.000        25  clear
      L2    12.280        12  CLIPS
      L3    24.023        20  CLIPS
      L3 limits the light from the object's center to 21.394 mm at L1.
      L2 and L3 limit the light from the whole object to 20.697 mm at L1.

    """

  job = "50:25 50:12 50:20 -o 100 -m 1 -l 400 --field 10 --step 0.5 --top 5"
  with_tool(() => {
    output = run_command(job).stdout
    expect output.contains(expected)
    expect output.contains("  Spacers: 101.5 mm after L1, 95 mm after L2.\n")

    // The first three have clear ranges, and are in the middle of those.
    expect placings(job) == [
      "L3 L2 L1 at 95",
      "L2 L1 L3 at 1275/11",
      "L2 L3 L1 at 1025/11",
      "L1 L2 L3 at 180 - 30√6",
      "L3 L1 L2 at 160",
    ]
  })

  expect_iris(job, "1", ["20", "12", "12", "20", "15"].map(setting => clears_at(setting)))
}

test "a telescope may be best with a lens at a focus that the image just fills" with scenarios {
  expected = """
    Object: 100 mm before the first lens
    Image:  400 mm from the object, magnification 1 (upright)
    Light:  from an object 10 mm wide, 30 mm wide at the first lens

      lens  focal length  diameter  mount
      L1              50        25      5
      L2              50        10      5
      L3              50        25      5

    Found 6 arrangements: 0 clear of every rim, 6 clipped.
    Showing the first 2 of 6.

    Arrangement 1: L1 L2 L3, the light is CLIPPED

      gap                mm  exactly
      object to L1  100.000  100
      L1 to L2      100.000  100
      L2 to L3      100.000  100
      L3 to image   100.000  100
      overall       400.000  400
      L2 and L3 can slide together: L1 to L2 may be 5 to 197.5 mm.
      The light is clipped wherever they are.

      lens   light  diameter  rim
      L1    30.000        25  CLIPS
      L2    10.000        10  clear
      L3    30.000        25  CLIPS
      L1 and L3 limit the light from the object's center to 25.000 mm at L1.
      L1 and L2 and L3 limit the light from the whole object to 25.000 mm at L1.

      spacing error    mm  focus moves, mm  size changes, %
      object to L1   +0.1          -0.0998          -0.1996
      object to L1   -0.1          +0.1002          +0.2004
      L1 to L2       +0.1          -0.1000                0
      L1 to L2       -0.1          +0.1000                0
      L2 to L3       +0.1          -0.0998          -0.1996
      L2 to L3       -0.1          +0.1002          +0.2004

      Iris: at 25 mm, the light clears every rim.

    Arrangement 2: L1 L3 L2, the light is CLIPPED

      gap                mm  exactly
      object to L1  100.000  100
      L1 to L3      137.500  137.5
      L3 to L2      100.000  100
      L2 to image    62.500  62.5
      overall       400.000  400
      L3 and L2 can slide together: L1 to L3 may be 5 to 197.5 mm.
      The light is clipped wherever they are.

      lens   light  diameter  rim
      L1    30.000        25  CLIPS
      L3    25.000        25  clear
      L2    22.500        10  CLIPS
      L2 limits the light from the object's center to 16.000 mm at L1.
      L2 limits the light from the whole object to 10.000 mm at L1.

      spacing error    mm  focus moves, mm  size changes, %
      object to L1   +0.1          -0.0998          -0.1996
      object to L1   -0.1          +0.1002          +0.2004
      L1 to L3       +0.1          -0.1000                0
      L1 to L3       -0.1          +0.1000                0
      L3 to L2       +0.1          -0.0062          -0.0500
      L3 to L2       -0.1          +0.0063          +0.0500

      Iris: at 10 mm, the light clears every rim.

    """

  job = "50:25 50:10 50:25 -o 100 -m 1 -l 400 --field 10 --beam 30 --iris 1 --top 4/2"
  with_tool(() => {
    expect run_command(job) == CommandResult { stdout: expected }
  })
}

test "a telescope that passes no beam from the whole object goes by its center" with scenarios {
  job = "50:25 50:8 50:8 -o 100 -m 1 -l 400 --field 20"
  with_tool(() => {
    expect placings(job) == [
      "L2 L1 L3 at 100",
      "L2 L3 L1 at 20",
      "L1 L2 L3 at 150",  // This is the one.
      "L1 L2 at 200",
      "L2 L1 at 200",
      "L2 L3 at 200",
    ]
  })

  expect_iris(job, "1", [clears_at("8"), clears_at("5")] + List.filled(4, Text(no_setting)))
}

test "a telescope is cut from its printed place, and the rest keep their order" with scenarios {
  expected = """
    Found 4 arrangements: 1 clear of every rim, 3 clipped.
    Within tolerance: 1 clear of every rim, 0 clipped.
    Arrangement 1: L1 L2 L5, the light clears every rim
      Spacers: 137 mm after L1, 95 mm after L2.
      As cut: magnification 1.0000, image 58.000 mm behind L5, overall 400.000 mm, clear of every rim.
      At worst: size -0.2315% to +0.2333%, image 57.798 to 58.203 mm behind L5.
      It's within tolerance.
    Arrangement 2: L1 L2, the light is CLIPPED
      Spacers: 195 mm after L1.
      As cut: magnification 1.0000, image 100.000 mm behind L2, overall 400.000 mm, CLIPPED by L2.
      At worst: size -0.5968% to +0.6032%, image 99.801 to 100.201 mm behind L2.
      It's NOT within tolerance.
    Arrangement 3: L1 L3 L2, the light is CLIPPED
      Spacers: 95 mm after L1, 95 mm after L3.
      As cut: magnification 1.0000, image 100.000 mm behind L2, overall 400.000 mm, CLIPPED by L2.
      At worst: size -0.9915% to +1.0087%, image 99.702 to 100.302 mm behind L2.
      It's NOT within tolerance.
    Arrangement 4: L1 L4 L2, the light is CLIPPED
      Spacers: 95 mm after L1, 95 mm after L4.
      As cut: magnification 1.0000, image 100.000 mm behind L2, overall 400.000 mm, CLIPPED by L2.
      At worst: size -1.1877% to +1.2125%, image 99.703 to 100.303 mm behind L2.
      It's NOT within tolerance.
    """

  with_tool(() => {
    job = "50:12.5 50:12.5 -100:25 -50:12.5 50:12.5 -o 100 -m 1 -l 400 --pair-slack 5 --field 1"
    expect outline("{job} --step 1 --size-within 0.5") == expected
  })
}
