// The table of what one wrong gap does to the image.
import server/scenarios { CommandResult, run_command }
import ../main { with_tool }

test "the spacing error can be chosen" with scenarios {
  with_tool(() => {
    pair = "50:25 50:25 -o 100 -m 1 -l 400"
    expect run_command("{pair} --error 1").stdout
      .contains("L1 to L2       +1          -0.9804          -1.9608\n")
    expect run_command("{pair} --error 50").stdout.contains("L1 to L2       -50      to infinity\n")
    expect run_command("{pair} --error 100").stdout
      .contains("object to L1   -100   the gap closes\n")
  })
}

test "an effect that rounds to nothing keeps its sign" with scenarios {
  expected = """
    Object: 80 mm before the first lens
    Image:  400 mm from the object, magnification -2 (upside down)
    Light:  from the object's center, filling the first lens

      lens  focal length  diameter  mount
      L1              40        25      5
      L2              75        25      5
      L3              40        25      5
      L4             -50        25      5
      L5              40        25      5

    Found 4 arrangements: 2 clear of every rim, 2 clipped.
    Showing the first 2 of 4.

    Arrangement 1: L1 L4 L2, the light clears every rim

      gap                mm  exactly
      object to L1   80.000  80
      L1 to L4       33.183  (-35 + 5√411)/2
      L4 to L2      221.366  120 + 5√411
      L2 to image    65.451  (435 - 15√411)/2
      overall       400.000  400

      lens   light  diameter  rim
      L1    25.000        25  clear
      L4    14.630        25  clear
      L2    10.227        25  clear
      L1 limits the light from the object's center to 25.000 mm at L1.

      spacing error        mm  focus moves, mm  size changes, %
      object to L1   +0.00001          -0.0000          +0.0001
      object to L1   -0.00001          +0.0000          -0.0001
      L1 to L4       +0.00001          -0.0000          +0.0001
      L1 to L4       -0.00001          +0.0000          -0.0001
      L4 to L2       +0.00001          -0.0000          +0.0000
      L4 to L2       -0.00001          +0.0000          -0.0000

    Arrangement 2: L1 L4 L3, the light clears every rim

      gap                mm  exactly
      object to L1   80.000  80
      L1 to L4       35.694  (-560 + 50√178)/3
      L4 to L3      253.417  120 + 10√178
      L3 to image    30.889  (1160 - 80√178)/3
      overall       400.000  400

      lens   light  diameter  rim
      L1    25.000        25  clear
      L4    13.845        25  clear
      L3     4.826        25  clear
      L1 limits the light from the object's center to 25.000 mm at L1.

      spacing error        mm  focus moves, mm  size changes, %
      object to L1   +0.00001          -0.0000          +0.0002
      object to L1   -0.00001          +0.0000          -0.0002
      L1 to L4       +0.00001          -0.0000          +0.0003
      L1 to L4       -0.00001          +0.0000          -0.0003
      L4 to L3       +0.00001          -0.0000          +0.0000
      L4 to L3       -0.00001          +0.0000          -0.0000

    26 candidates were rejected. Add --rejected to see why.

    """

  job = "40:25 75:25 40:25 -50:25 40:25 -o 80 -m -2 -l 400 --error 0.00001 --top 2"
  with_tool(() => {
    expect run_command(job) == CommandResult { stdout: expected }
  })
}

test "a spacing error that turns the image over, or makes it virtual, says so" with scenarios {
  (job, row) = each(
    // The image is real, and its magnification is -0.509 in place of 3.
    (
      "10:10 10:10 10:10 -o 75 -m 3 -l 475",
      "L1 to L2       +0.1          +6.4538         -83.0274  turns upside down",
    ),

    // L2's object is 40 mm away, so its image is 200 mm before it, at a magnification of -5.
    (
      "50:25 50:25 -o 100 -m 1 -l 400 --error 60",
      "L1 to L2       -60        -300.0000        +400.0000  turns virtual and upside down",
    ),

    // L2's object is 25 mm away, so its image is 50 mm before it, at a magnification of -2.
    (
      "50:25 50:25 -o 100 -m -1/2 -l 175 --error 75",
      "L1 to L2       +75         -75.0000        +300.0000  turns virtual",
    ),
  )

  with_tool(() => { expect run_command(job).stdout.contains("\n  {row}\n") })
}

test "a spacing error that puts the image inside the last mount says so" with scenarios {
  (job, row) = each(
    // The image is 3.69 mm behind L3, whose mount reaches 4 mm.
    (
      "10:10 10:10 10:10 --mount 8 -o 75 -m 3 -l 475",
      "object to L1   +0.1          -1.0735         +19.2722  inside the mount",
    ),
    (
      "50:25 50:25:150 -o 100 -m 1 -l 400 --error 50",
      "object to L1   -50         -50.0000                0  turns upside down, inside the mount",
    ),

    // The image is 75 mm behind L2, which is just on the face of the first of these mounts.
    (
      "50:25 50:25:150 -o 100 -m 1 -l 400 --error 50",
      "L1 to L2       +50         -25.0000         -50.0000",
    ),
    (
      "50:25 50:25:150.001 -o 100 -m 1 -l 400 --error 50",
      "L1 to L2       +50         -25.0000         -50.0000  inside the mount",
    ),

    // L1's image falls on L2 itself, and then just before it.
    (
      "50:25 50:25 -o 100 -m 1 -l 400 --error 100",
      "L1 to L2       -100        -100.0000                0  turns upside down, inside the mount",
    ),
    (
      "50:25 50:25 -o 100 -m 1 -l 400 --error 99",
      "L1 to L2       -99        -101.0204          +2.0408  turns virtual and upside down",
    ),
  )

  with_tool(() => { expect run_command(job).stdout.contains("\n  {row}\n") })
}
