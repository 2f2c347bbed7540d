// These tests run the real main on a simulated machine. Those in end_to_end/ do too, with a file
// for each subject.
import server/scenarios { CommandResult, run_command, start_command }

pub fn with_tool(scene: fn()) { scenarios.run(main, autostart: false, scene) }

pub const relay = "50:25 50:25 50:25 -o 100 -m 1 -l 400"

test "a whole report" with scenarios {
  expected = """
    Object: 80 mm before the first lens
    Image:  300 mm from the object, magnification -2 (upside down)
    Light:  from the object's center, filling the first lens

      lens  focal length  diameter  mount
      L1              50        25      5
      L2              75        25      5
      L3            -100        20      5

    Found 1 arrangement: 1 clear of every rim, 0 clipped.

    Arrangement 1: L1 L3 L2, the light clears every rim

      gap                mm  exactly
      object to L1   80.000  80
      L1 to L3       61.347  (2150 - 50√1546)/3
      L3 to L2      108.865  (130 + 5√1546)/3
      L2 to image    49.788  -540 + 15√1546
      overall       300.000  300

      lens   light  diameter  rim
      L1    25.000        25  clear
      L3    13.498        20  clear
      L2     7.779        25  clear
      L1 limits the light from the object's center to 25.000 mm at L1.

      spacing error    mm  focus moves, mm  size changes, %
      object to L1   +0.1          -0.4010          +0.2623
      object to L1   -0.1          +0.3990          -0.2609
      L1 to L3       +0.1          -0.1443          +0.2146
      L1 to L3       -0.1          +0.1437          -0.2137
      L3 to L2       +0.1          -0.0113          +0.0448
      L3 to L2       -0.1          +0.0113          -0.0448

    17 candidates were rejected. Add --rejected to see why.

    """

  with_tool(() => {
    expect run_command("50:25 75:25 -100:20 -o 80 -m -2 -l 300")
      == CommandResult { stdout: expected }
  })
}

test "a mistake in the command line exits with 2" with scenarios {
  with_tool(() => {
    expect run_command("{relay} -m 0")
      == CommandResult { exit_code: 2, stderr: "spacing: --magnification can't be 0\n" }
    expect run_command("50:25 50:25").exit_code == 2
    expect run_command("--help").stdout.contains("usage")
  })
}

test "a length that doesn't get past the first lens exits with 2" with scenarios {
  message = "spacing: --length runs from the object, so it has to be more than --object\n"
  with_tool(() => {
    expect run_command("50:25 50:25 -o 100 -m 1 -l 100")
      == CommandResult { exit_code: 2, stderr: message }
  })
}

test "a limit without --step exits with 2" with scenarios {
  with_tool(() => {
    expect run_command("50:25 75:25 -100:20 -o 80 -m -2 -l 300 --size-within 1")
      == CommandResult { exit_code: 2, stderr: "spacing: --size-within needs --step\n" }
  })
}

test "an --iris of 0 or less exits with 2" with scenarios {
  with_tool(() => {
    expect run_command("50:25 75:25 -100:20 -o 80 -m -2 -l 300 --iris {each("0", "-0.5")}")
      == CommandResult { exit_code: 2, stderr: "spacing: --iris has to be more than 0\n" }
  })
}

test "a reader that goes away ends the tool with 141" with scenarios {
  with_tool(() => {
    process = start_command(each(relay, "--help"))
    process.close_output()
    expect process.wait_for_exit(1m) == 141
  })
}
