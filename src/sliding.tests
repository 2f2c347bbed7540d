import ./arrangement
import ./light { Light }
import ./samples { stock, target_of, written }
import ./solver

fn family_of(target: Target, focal_lengths: [Int]) -> Family {
  :sliding(family) = solver.solve(target, stock(focal_lengths)) else panic("it doesn't slide")
  family
}

fn Span.ends(self) -> Text { written([@low, @high]) }

test "a relay slides between its mounts, and clears in part of that" {
  target = target_of(100, "1", 400)
  beam = Beam { field: Surd.of(0), width: none }
  travel = Travel.of(target, beam, family_of(target, [50, 50, 50])) else panic("it fits")
  expect travel.fits.ends() == "5, 197.5"
  expect travel.clears?.ends() == "100, 197.5"
  expect written([travel.best_position()]) == "148.75"
}

test "a telescope of diverging lenses never fits" {
  target = target_of(60, "5", 160)
  beam = Beam { field: Surd.of(0), width: none }
  expect Travel.of(target, beam, family_of(target, [50, -50, -50])) is none
}

fn Span.has(self, x: Surd) -> Bool { @low.at_most(x) and x.at_most(@high) }

type Millimeters = Int where 1 <= it <= 30

test "the spans agree with checking each position by itself" (
  position: u8,
  field: Millimeters,
  width: Millimeters,
) {
  target = target_of(100, "1", 360)
  family = family_of(target, [50, 40, 40])
  beam = Beam { field: Surd.of(field - 1), width: Surd.of(width) }
  travel = Travel.of(target, beam, family) else panic("it fits")
  x = Surd.of(position)
  fits = arrangement.judge(target, family.at(x)) is :accepted(_)
  expect travel.fits.has(x) == fits
  expect (travel.clears?.has(x) else false) == (fits and Light.through(family.at(x), beam).clears())
}
