// Short ways for tests to write numbers and lenses.
import ./numerals
import ./optics { Layout, Lens, Target }
import ./surd { Surd }

pub fn number(text: Str) -> Surd { numerals.parse(text) else panic("not a number") }

// Lenses named L1, L2 and so on, each 25 mm wide in a 5 mm mount.
pub fn stock(focal_lengths: [Int]) -> List<Lens> {
  List.filled_by(focal_lengths.size, at => {
    Lens("L{at + 1}", Surd.of(focal_lengths[at]), Surd.of(25), Surd.of(5))
  })
}

pub fn layout_of(focal_lengths: [Int], gaps: [Int]) -> Layout {
  Layout { lenses: stock(focal_lengths), gaps: gaps.map(gap => Surd.of(gap)) }
}

pub fn target_of(object_distance: Int, magnification: Str, length: Int) -> Target {
  Target {
    object_distance: Surd.of(object_distance),
    magnification: number(magnification),
    length: Surd.of(length),
    pair_slack: Surd.of(0),
  }
}

pub fn written(numbers: [Surd]) -> Text { numbers.map(n => numerals.exact(n)).join(", ") }
