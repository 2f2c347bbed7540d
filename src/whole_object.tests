import ./light { Light }
import ./optics { Lens }
import ./samples { layout_of, number, written }

fn described(layout: Layout, field: Str) -> Text {
  match limit_of(layout, number(field)) {
    :widest_beam(width, is_grazed) => "{written([width])} {is_grazed}"
    :no_beam(always_clips) => "none {always_clips}"
  }
}

test "a lens at a focus passes every beam or none, and is named if the image just fills it" {
  relay = layout_of([50, 50, 50], [100, 100, 100, 100])
  expect described(relay, "24.999") == "25 [true, false, true]"
  expect described(relay, "25") == "25 [true, true, true]"
  expect described(relay, "25.001") == "none [false, true, false]"
}

test "a lens that's grazed by a beam of no width clips every other" {
  pair = layout_of([50, 50], [100, 200, 100])
  expect described(pair, "12.499999") == "0.000002 [false, true]"
  expect described(pair, "12.5") == "none [false, true]"
}

// Few and round values, so that lenses tie and stand at a focus.
type Step = Int where 1 <= it <= 4
data Stage { gap: Step, focal_length: Step, diameter: Step }

test "the limit agrees with the light's width at each lens" (stages: [Stage; 3], size: Step) {
  lenses = stages.map(stage => {
    focal_length = [50, 25, 100, -50][stage.focal_length - 1]
    Lens("L", Surd.of(focal_length), Surd.of(10 * stage.diameter), Surd.of(1))
  })

  layout = Layout { lenses, gaps: stages.map(stage => Surd.of(50 * stage.gap)) + [Surd.of(1)] }
  (field, hair) = (Surd.of(size).times(number("2.5")), number("0.000000001"))
  match limit_of(layout, field) {
    :widest_beam(width, is_grazed) => {
      lit = Light.through(layout, Beam { field, width })
      expect lit.clears()
      expect is_grazed
        == List.filled_by(3, at => lit.passages[at].width.equals(lenses[at].diameter))
      expect not Light.through(layout, Beam { field, width: width.plus(hair) }).clears()
    }
    :no_beam(always_clips) => {
      lit = Light.through(layout, Beam { field, width: hair })
      expect not lit.clears() and always_clips == lit.passages.map(passage => not passage.clears)
    }
  }
}
