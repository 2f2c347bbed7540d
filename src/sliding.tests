import ./arrangement
import ./light { Light }
import ./samples { Glass, Millimeters, from_center, number, stock, target_of, written }
import ./slide_check
import ./solver

fn family_of(target: Target, focal_lengths: [Int]) -> Family {
  :sliding(family) = solver.solve(target, stock(focal_lengths)) else panic("it doesn't slide")
  family
}

fn Span.ends(self) -> Text { written([@low, @high]) }

test "a relay slides between its mounts, and clears in part of that" {
  target = target_of(100, "1", 400)
  family = family_of(target, [50, 50, 50])
  travel = Travel.of(target, from_center, family) else panic("it fits")
  expect travel.fits.ends() == "5, 197.5"
  expect travel.clears?.ends() == "100, 197.5"
  expect written([travel.best_position(family, from_center.field)]) == "148.75"
}

test "a telescope of diverging lenses never fits" {
  target = target_of(60, "5", 160)
  expect Travel.of(target, from_center, family_of(target, [50, -50, -50])) is none
}

fn Span.has(self, x: Surd) -> Bool { @low.at_most(x) and x.at_most(@high) }

test "the spans agree with checking each position by itself" (
  position: u8,
  field: Millimeters,
  width: Millimeters,
) {
  target = target_of(100, "1", 360)
  family = family_of(target, [50, 40, 40])
  beam = Beam { field: Surd.of(field - 1), width: Surd.of(width) }
  travel = Travel.of(target, beam, family) else panic("it fits")
  x = Surd.of(position)
  fits = arrangement.judge(target, family.at(x)) is :accepted(_)
  expect travel.fits.has(x) == fits
  expect (travel.clears?.has(x) else false) == (fits and Light.through(family.at(x), beam).clears())
}

// The light clears at a range's ends, or `slide_check` would refuse it. Nothing proves that it's
// clipped outside the range, or everywhere if there's none.
test "the light is clipped just outside the clear range, and everywhere if there's none" (
  glass: [Glass; 3],
  field: Millimeters,
  width: Millimeters,
) {
  // The telescope comes after a real image in the first job, and after a virtual one in the second.
  (first, telescope, target) =
    each((50, 40, target_of(100, "1", 360)), (-50, 40, target_of(50, "-1/2", 185)))
  lenses = [glass[0].lens(first), glass[1].lens(telescope), glass[2].lens(telescope)]
  :sliding(family) = solver.solve(target, lenses) else panic("it doesn't slide")
  beam = Beam { field: Surd.of(field - 1), width: Surd.of(width) }
  travel = Travel.of(target, beam, family) else return
  expect slide_check.passes(
    travel,
    target,
    beam,
    family.at(travel.best_position(family, beam.field)),
  )

  var positions = List.filled_by(21, step => {
    travel.fits.low.plus(travel.fits.high.minus(travel.fits.low).times(number("{step}/20")))
  })

  positions.push(travel.best_position(family, beam.field))
  if travel.clears is some(span) {
    hair = number("0.000000001")
    positions.extend([span.low.minus(hair), span.high.plus(hair)])
    expect span.has(travel.best_position(family, beam.field))
  }

  for x in positions.filter(x => travel.fits.has(x)) {
    expect Light.through(family.at(x), beam).clears() == (travel.clears?.has(x) else false)
  }
}
