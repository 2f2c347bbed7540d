// Whether the light clears the rims, and which lenses limit it.
import server/scenarios { run_command }
import ../main { relay, with_tool }

test "a clipped arrangement is offered, and marked" with scenarios {
  with_tool(() => {
    ran = run_command("50:25 50:25 -o 100 -m 1 -l 400 --field 4 --beam 20")
    expect ran.exit_code == 0
    expect ran.stdout.contains("Light:  from an object 4 mm wide, 20 mm wide at the first lens\n")
    expect ran.stdout.contains("Found 1 arrangement: 0 clear of every rim, 1 clipped.\n")
    expect ran.stdout.contains("Arrangement 1: L1 L2, the light is CLIPPED\n")
    expect ran.stdout.contains("L2    28.000        25  CLIPS\n")
  })
}

test "the lens that limits the whole object's light is named after the center's" with scenarios {
  pair = "-o 100 -m 1 -l 400 --beam 5"
  (job, center, whole) = each(
    (
      "50:25 50:30 {pair} --field 10",
      "L1 limits the light from the object's center to 25.000 mm at L1.",
      "L2 limits the light from the whole object to 10.000 mm at L1.",
    ),
    (
      "50:25 50:30 {pair} --field 10",
      "L1 limits the light from the object's center to 25.000 mm at L2.",
      "L1 limits the light from the whole object to 5.000 mm at L2.",
    ),
    (
      "{relay} --field 4 --beam 26",
      "L1 and L2 limit the light from the object's center to 25.000 mm at L1.",
      "L2 limits the light from the whole object to 17.000 mm at L1.",
    ),
    (
      "{relay} --field 4 --beam 26",
      "L1 limits the light from the object's center to 25.000 mm at L1.",
      "L1 limits the light from the whole object to 25.000 mm at L1.",
    ),
    (
      "50:25 50:45 {pair} --field 10",
      "L1 limits the light from the object's center to 25.000 mm at L1.",
      "L1 and L2 limit the light from the whole object to 25.000 mm at L1.",
    ),

    // The ray from the object's edge through L1's center just grazes L2.
    (
      "50:25 50:25 {pair} --field 12.5",
      "L1 and L2 limit the light from the object's center to 25.000 mm at L1.",
      "L2 clips the light from the object's edge, however narrow the beam.",
    ),
    (
      "{relay} --field 51",
      "L1 limits the light from the object's center to 25.000 mm at L1.",
      "L2 clips the light from the object's edge, however narrow the beam.",
    ),
    (
      "{relay} --field 60",
      "L1 limits the light from the object's center to 25.000 mm at L1.",
      "L2 and L3 clip the light from the object's edge, however narrow the beam.",
    ),
  )

  with_tool(() => {
    expect run_command(job).stdout.contains("\n  {center}\n  {whole}\n\n")
  })
}

test "verdicts use the unrounded numbers" with scenarios {
  with_tool(() => {
    expect run_command("{relay} --beam 25.0001").stdout.contains("L1    25.000        25  CLIPS\n")
    expect run_command("50:25 100:25 -o 50 -m -2 -l 154.9999 --rejected").stdout
      .contains("L1 L2: it fits, but at a length of 155.000 mm (exactly 155)\n")

    // This magnification needs a gap of 4.9999 mm.
    expect run_command("50:25 100:25 -o 100 -m -1000000/1950001 -l 155 --rejected").stdout
      .contains("L1 L2: L1 to L2 would be 5.000 mm, and the mounts need 5\n")
  })
}
