// The order of the arrangements, and --top.
import server/scenarios { run_command }
import ./helpers { clears_at, expect_iris, no_setting, outline, placings }
import ../main { with_tool }

test "with --field, --top shows the arrangement that the whole object gets through" with scenarios {
  job = "40:25 40:25 60:25 -o 80 -m 3 -l 500 --field 10 --top 3"
  with_tool(() => {
    expect placings(job)
      == ["L1 L2 L3 at (700 - 20√77)/7", "L1 L2 L3 at (700 + 20√77)/7", "L1 L3 L2 at 70 + 10√77"]
  })

  expect_iris(job, "1", [clears_at("22"), no_setting, no_setting])
}

test "with --field, those that clear are ranked by the whole object's beam too" with scenarios {
  with_tool(() => {
    expect placings("50:25 50:12 50:20 -o 100 -m 1 -l 400 --field 10 --beam 1 --top 3")
      == ["L3 L2 L1 at 1355/22", "L3 L1 L2 at 101.25", "L2 L1 L3 at 101.25"]
  })
}

test "a shortlist has those that are within tolerance and clear, out of all 204" with scenarios {
  expected = """
    Found 204 arrangements: 28 clear of every rim, 176 clipped.
    Within tolerance: 2 clear of every rim, 9 clipped.
    Showing the first 2 of 204.
    Arrangement 1: L6 L9 L7, the light clears every rim
      Spacers: 98 mm after L6, 148.5 mm after L9.
      As cut: magnification -1.9999, image 13.539 mm behind L7, overall 350.039 mm, clear of every rim.
      At worst: size -0.2993% to +0.2878%, image 13.061 to 14.014 mm behind L7.
      It's within tolerance.
    Arrangement 2: L6 L9 L8, the light clears every rim
      Spacers: 99 mm after L6, 140.5 mm after L9.
      As cut: magnification -1.9997, image 20.418 mm behind L8, overall 349.918 mm, clear of every rim.
      At worst: size -0.1251% to +0.0976%, image 19.941 to 20.894 mm behind L8.
      It's within tolerance.
    """

  with_tool(() => {
    stock = "25:12.7 30:25.4 40:25.4 50:25.4 60:25.4 75:25.4 100:25.4 150:25.4 200:50.8 "
      + "-25:12.7 -50:25.4 -100:25.4"
    limits = "--step 0.5 --size-within 0.6 --length-within 1"
    expect outline("{stock} -o 80 -m -2 -l 350 --field 5 {limits} --top 2") == expected
  })
}

test "--top shows the first arrangements, and still counts them all" with scenarios {
  expected = """
    Found 6 arrangements: 4 clear of every rim, 2 clipped.
    Showing the first 1 of 6.

    Arrangement 1: L2 L1, the light clears every rim

      gap                mm  exactly
      object to L2  100.000  100
      L2 to L1      200.000  200
      L1 to image   100.000  100
      overall       400.000  400

      lens   light  diameter  rim
      L2    12.000        12  clear
      L1    12.000        25  clear
      L2 limits the light from the object's center to 12.000 mm at L2.

      spacing error    mm  focus moves, mm  size changes, %
      object to L2   +0.1          -0.0996          -0.3984
      object to L2   -0.1          +0.1004          +0.4016
      L2 to L1       +0.1          -0.0998          -0.1996
      L2 to L1       -0.1          +0.1002          +0.2004

    """

  with_tool(() => {
    ran = run_command("50:25 50:12 50:12 -o 100 -m 1 -l 400 --top 1 --rejected")
    expect ran.exit_code == 0 and ran.stdout.ends_with(expected)
  })
}

test "a --top that leaves nothing out changes nothing" with scenarios {
  (job, top) = each(
    ("50:25 50:12 50:12 -o 100 -m 1 -l 400", "6"),
    ("50:25 50:12 50:12 -o 100 -m 1 -l 400", "7"),
    ("50:25 50:12 50:12 -o 100 -m 1 -l 400", "100000000000000000000000"),
    ("50:25 75:25 -o 80 -m 2 -l 600", "1"),
  )

  with_tool(() => { expect run_command("{job} --top {top}") == run_command(job) })
}

test "--top doesn't shorten the list of rejections" with scenarios {
  with_tool(() => {
    job = "50:25 75:25 100:25 -o 80 -m 2 -l 600 --rejected"
    (_, all) = run_command(job).stdout.cut_text("were rejected:")
    output = run_command("{job} --top 1").stdout
    expect output.count("\nArrangement ") == 1 and output.ends_with(all else panic("some are"))
  })
}
