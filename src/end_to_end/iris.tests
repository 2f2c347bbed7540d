// The line that --iris adds to each arrangement.
import server/scenarios { run_command }
import ../main { with_tool }
import ./helpers { clears_at, expect_iris, no_setting }

const triple = "40:25.4 -50:25.4 100:25.4 -o 80 -m -2 -l 350"

test "--iris ends each arrangement with its setting" with scenarios {
  expect_iris("{triple} --field 5 --top 1", "0.5", [clears_at("15.5")])
  expect_iris("50:25 50:30 -o 100 -m 1 -l 400 --field 10", "4", [clears_at("8"), clears_at("4")])
}

test "an arrangement that clears gets a setting too, whatever --beam is" with scenarios {
  expect_iris("{triple} --beam {each("5", "30")}", "1/3", [clears_at("76/3"), clears_at("49/3")])
}

test "the setting is the widest that clears, and the light is clipped at the next click"
    with scenarios {
  (job, click, next, expected) = each(
    ("{triple} --field 5 --top 1", "2", "16", clears_at("14")),
    ("50:25 75:25 -100:20 -o 80 -m -2 -l 300", "9", "27", clears_at("18")),
    ("50:25 75:25 -100:20 -o 80 -m -2 -l 300", "30", "30", no_setting),
  )

  expect_iris(job, click, [expected])
  with_tool(() => {
    expect run_command("{job} --beam {next}").stdout.contains(": 0 clear of every rim")
  })
}

test "no setting will do if no beam passes, or the first click is too wide" with scenarios {
  expect_iris("50:25 50:15 -o 100 -m 1 -l 400 --field 10", "1", [clears_at("5"), no_setting])
  expect_iris("50:25 75:25 -100:20 -o 80 -m -2 -l 300", "60", [no_setting])
}

test "with --step, the setting is for the cut's gaps, and no cut means no line" with scenarios {
  // The exact gaps pass only 17.092 mm.
  job = "60:25.4 -100:25.4 75:25.4 -o 80 -m -2 -l 350 --field 5 --step 5 --size-within 2"
  expect_iris(job, "0.1", [clears_at("17.7")])

  stock = "50:12.5:1 -50:50 100:25 -25:12.5 50:25"
  expect_iris("{stock} -o 200 -m -3 -l 400 --step 5 --top 2", "0.5", ["-", clears_at("25")])
}

test "a cut whose image is lost at worst still gets its setting" with scenarios {
  job = "50:25 -50:50 -25:12.5 -o 200 -m -3 -l 400 --step 5 --error 25"
  expect_iris(job, "0.5", ["-", clears_at("25")])
}

test "--iris adds nothing if no arrangement fits" with scenarios {
  expect_iris("50:25 75:25 -o 80 -m 2 -l 600", "1", [])
}
