import ./light { Beam, Light }
import ./samples { RoundStage, layout_of, number, round_layout, written }
import ./surd { Surd }

// This passes 25 mm from the object's center, less twice the object's diameter.
const pair = layout_of([50, 50], [100, 200, 100])

fn chosen(field: Str, click: Str) -> Text {
  written([setting_for(pair, number(field), number(click)) else return "none"])
}

test "the setting is the widest multiple that clears" {
  expect chosen("0", "5") == "25"
  expect chosen("0", "25") == "25"
  expect chosen("0", "6") == "24"
  expect chosen("0", "10") == "20"
  expect chosen("5", "7/3") == "14"
}

test "a multiple that's clipped is never given, however little it's clipped by" {
  expect chosen("0", "9") == "18"
  expect chosen("5", "4") == "12"
  expect chosen("0.000000001", "1") == "24"
  expect chosen("0", "25.000000001") == "none"
}

test "there's no setting if no beam clears, or the first click is too wide" {
  expect chosen(each("12.5", "13"), "0.001") == "none"
  expect chosen("0", each("50", "60")) == "none"
}

// Few and round values, so that limits fall on a click.
type Field = Int where 0 <= it <= 6
type Thirds = Int where 1 <= it <= 60

test "the setting clears, and one click more doesn't" (
  stages: [RoundStage; 3],
  size: Field,
  thirds: Thirds,
) {
  layout = round_layout(stages)
  (field, click) = (Surd.of(size), number("{thirds}/3"))
  setting = setting_for(layout, field, click)
  if setting is some(width) { expect Light.through(layout, Beam { field, width }).clears() }

  next = if setting is some(width) { width.plus(click) } else { click }
  expect not Light.through(layout, Beam { field, width: next }).clears()
}
