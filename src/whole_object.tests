import ./light { Light }
import ./samples { RoundStage, Step, layout_of, number, round_layout, written }

fn described(layout: Layout, field: Str) -> Text {
  match limit_of(layout, number(field)) {
    :widest_beam(width, is_grazed) => "{written([width])} {is_grazed}"
    :no_beam(always_clips) => "none {always_clips}"
  }
}

test "a lens at a focus passes every beam or none, and is named if the image just fills it" {
  relay = layout_of([50, 50, 50], [100, 100, 100, 100])
  expect described(relay, "24.999") == "25 [true, false, true]"
  expect described(relay, "25") == "25 [true, true, true]"
  expect described(relay, "25.001") == "none [false, true, false]"
}

test "a lens that's grazed by a beam of no width clips every other" {
  pair = layout_of([50, 50], [100, 200, 100])
  expect described(pair, "12.499999") == "0.000002 [false, true]"
  expect described(pair, "12.5") == "none [false, true]"
}

test "the limit agrees with the light's width at each lens" (stages: [RoundStage; 3], size: Step) {
  layout = round_layout(stages)
  (field, hair) = (Surd.of(size).times(number("2.5")), number("0.000000001"))
  match limit_of(layout, field) {
    :widest_beam(width, is_grazed) => {
      lit = Light.through(layout, Beam { field, width })
      expect lit.clears()
      expect is_grazed
        == List.filled_by(3, at => lit.passages[at].width.equals(layout.lenses[at].diameter))
      expect not Light.through(layout, Beam { field, width: width.plus(hair) }).clears()
    }
    :no_beam(always_clips) => {
      lit = Light.through(layout, Beam { field, width: hair })
      expect not lit.clears() and always_clips == lit.passages.map(passage => not passage.clears)
    }
  }
}
