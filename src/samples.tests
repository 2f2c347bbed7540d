// Short ways for tests to write or draw numbers, lenses and light.
import ./arrangement { Arrangement, judge }
import ./light { Beam }
import ./numerals
import ./optics { Layout, Lens, Target }
import ./surd { Surd }

pub fn number(text: Str) -> Surd { numerals.parse(text) else panic("not a number") }

// Lenses named L1, L2 and so on, each 25 mm wide in a 5 mm mount.
pub fn stock(focal_lengths: [Int]) -> List<Lens> {
  List.filled_by(focal_lengths.size, at => {
    Lens("L{at + 1}", Surd.of(focal_lengths[at]), Surd.of(25), Surd.of(5))
  })
}

pub fn layout_of(focal_lengths: [Int], gaps: [Int]) -> Layout {
  Layout { lenses: stock(focal_lengths), gaps: gaps.map(gap => Surd.of(gap)) }
}

pub fn target_of(object_distance: Int, magnification: Str, length: Int) -> Target {
  Target {
    object_distance: Surd.of(object_distance),
    magnification: number(magnification),
    length: Surd.of(length),
    pair_slack: Surd.of(0),
  }
}

pub fn written(numbers: [Surd]) -> Text { numbers.map(n => numerals.exact(n)).join(", ") }

// These gaps have to do the job, at their own length.
pub fn arrangement_of(magnification: Str, focal_lengths: [Int], gaps: [Int]) -> Arrangement {
  target = target_of(gaps[0], magnification, gaps.sum())
  :accepted(built) = judge(target, layout_of(focal_lengths, gaps)) else panic("it fits")
  built
}

// The light from the object's center, filling the first lens.
pub const from_center = Beam { field: Surd.of(0), width: none }

pub type Millimeters = Int where 1 <= it <= 30
pub data Glass { diameter: Millimeters, mount: Millimeters }

// The lens is 10 mm wider than was drawn, so that the light often clears.
pub fn Glass.lens(self, focal_length: Int) -> Lens {
  Lens("L", Surd.of(focal_length), Surd.of(@diameter + 10), Surd.of(@mount))
}

// A gap and the lens after it. Few and round values make lenses tie, and stand at a focus.
pub data RoundStage { gap: Step, focal_length: Step, diameter: Step }
pub type Step = Int where 1 <= it <= 4

pub fn round_layout(stages: [RoundStage]) -> Layout {
  lenses = stages.map(stage => {
    focal_length = [50, 25, 100, -50][stage.focal_length - 1]
    Lens("L", Surd.of(focal_length), Surd.of(10 * stage.diameter), Surd.of(1))
  })

  Layout { lenses, gaps: stages.map(stage => Surd.of(50 * stage.gap)) + [Surd.of(1)] }
}
