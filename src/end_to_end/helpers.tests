// Ways to pick out the part of a report that a test is about.
import server/scenarios { CommandResult, run_command }
import ../main { with_tool }

// A report's counts and titles, and its lines on spacers.
pub fn outline(job: Str) -> Text {
  starts = ["Found", "Within", "Showing", "Arrangement", "  Spacers", "  As", "  At", "  It's"]
  lines = run_command(job).stdout.lines()
  lines.filter(line => starts.any(start => line.starts_with(start))).join("\n")
}

// Each arrangement's lenses, and the gap after the first of them.
pub fn placings(job: Str) -> List<Text> {
  run_command(job).stdout.split_text("\nArrangement ").list()[1..].map(arrangement => {
    lines = arrangement.lines()
    lenses = lines[0].cut(',').0.words().list()[1..]
    "{lenses.join(" ")} at {lines[4].words().list()[4..].join(" ")}"
  })
}

pub fn clears_at(setting: Str) -> Text { "at {setting} mm, the light clears every rim." }

pub const no_setting = "no setting will do."

// Checks each arrangement's line on the iris, and that the rest is as it would be without them.
pub fn expect_iris(job: Str, click: Str, expected: [Text]) {
  with_tool(() => {
    ran = run_command("{job} --iris {click}")
    expect iris_lines(ran.stdout) == expected

    var rest = copy ran.stdout
    for line in expected { rest = rest.replace("\n\n  Iris: {line}\n", "\n") }
    expect CommandResult { ..ran, stdout: rest } == run_command(job)
  })
}

// What ends each arrangement of a report: its line on the iris, or "-" if it has none.
fn iris_lines(report: Str) -> List<Text> {
  report.split_text("\nArrangement ").list()[1..].map(arrangement => {
    last = arrangement.split_text("\n\n").list().last_where(lines => lines.starts_with("  "))
    "{last?.strip_prefix("  Iris: ")?.trim() else "-"}"
  })
}
