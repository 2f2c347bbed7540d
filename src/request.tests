import ./samples { written }

fn read(line: Str) -> Request {
  Request.of(cli.parse<Options>("spacing", line.words().list()))
}

fn mistake(line: Str) -> Text {
  _ = read(line) catch Mistake(found) { return found.message }
  "none"
}

test "each number lands in its own place" {
  request =
    read("50:25.4 -75:20:8 -o 100 -m -1/3 -l 400 --pair-slack 2 --mount 6 --field 7 --beam 9")
  target = request.target
  expect request.stock.map(each => written([each.focal_length, each.diameter, each.mount]))
    == ["50, 25.4, 6", "-75, 20, 8"]
  expect written([target.object_distance, target.magnification, target.length, target.pair_slack])
    == "100, -1/3, 400, 2"
  expect written([request.beam.field, request.beam.width else panic("it was given")]) == "7, 9"
}

test "a mistake in a lens names the lens" {
  job = "-o 100 -m 1 -l 400 50:25"
  expect mistake(job) == "give at least two lenses, each as FOCAL:DIAMETER"
  expect mistake("{job} 50") == `L2 has to be FOCAL:DIAMETER or FOCAL:DIAMETER:MOUNT, not "50"`
  expect mistake("{job} 1:2:3:4").starts_with("L2 has to be FOCAL:DIAMETER")
  expect mistake("{job} 0:25") == "L2's focal length can't be 0"
  expect mistake("{job} 50:-25") == "L2's diameter has to be more than 0"
  expect mistake("{job} 50:25:0") == "L2's mount has to be more than 0"
  expect mistake("{job} 50:1in")
    == `L2's diameter has to be a number such as 12.5 or 1/3, not "1in"`
}

test "a mistake in an option names the option" {
  job = "50:25 50:25 -o 100 -m 1 -l 400"
  expect mistake(job) == "none"
  expect mistake("{job} -o 0") == "--object has to be more than 0"
  expect mistake("{job} -m 0") == "--magnification can't be 0"
  expect mistake("{job} -l -400") == "--length has to be more than 0"
  expect mistake("{job} -l 100")
    == "--length runs from the object, so it has to be more than --object"
  expect mistake("{job} --pair-slack -1") == "--pair-slack can't be negative"
  expect mistake("{job} --mount 0") == "--mount has to be more than 0"
  expect mistake("{job} --field -1") == "--field can't be negative"
  expect mistake("{job} --error 0") == "--error has to be more than 0"
  expect mistake("{job} --beam 0") == "--beam has to be more than 0"
  expect mistake("{job} --step {each("0", "-1")}") == "--step has to be more than 0"
  expect mistake("{job} --iris {each("0", "-1")}") == "--iris has to be more than 0"
}

test "--top takes a whole number from 1 up, however it's written" {
  job = "50:25 50:25 -o 100 -m 1 -l 400"
  expect read("{job} --top {each("2", "+2", "2.0", "4/2")}").top == Integer.from_int(2)

  wrong = each("0", "-1", "1.5", "1/2", "few")
  expect mistake("{job} --top {wrong}")
    == "--top has to be a whole number from 1 up, not \"{wrong}\""
}

test "a limit may be 0, can't be negative, and needs --step" {
  job = "50:25 50:25 -o 100 -m 1 -l 400"
  option = each("--size-within", "--length-within")
  expect mistake("{job} --step 1 {option} 0") == "none"
  expect mistake("{job} --step 1 {option} -0.1") == "{option} can't be negative"
  expect mistake("{job} {option} 1") == "{option} needs --step"
}
