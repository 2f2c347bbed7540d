// Finds the gaps at which lenses in a given order form the image. It ignores mounts and rims, so a
// gap may even be negative.
//
// The matrix from the object to its image has a = m and b = 0, for magnification m. Every ray
// matrix has determinant 1, so that's the same as b = 0 and d = 1/m. Each gap is written in terms
// of x, the gap between the first two lenses, which leaves one equation to solve.
import ./matrix { Matrix }
import ./optics { Layout, Lens, Target, room_needed }
import ./polynomial { Polynomial }
import ./surd { Surd }

// A layout for each value of x.
pub data Family { lenses: List<Lens>, gaps: List<Polynomial> } where gaps.size == lenses.size + 1

pub fn Family.at(self, x: Surd) -> Layout {
  claim result.lenses == @lenses

  Layout { lenses: @lenses, gaps: @gaps.map(gap => gap.at(x)) }
}

// In a sliding family every x works. That happens when the last two lenses are a telescope of equal
// focal lengths, which moves the image by the same distance wherever it's put.
pub type Solutions = fixed(List<Layout>) | sliding(Family)

pub fn solve(target: Target, lenses: [Lens]) -> Solutions {
  require lenses.size == 2 or lenses.size == 3
  claim match result {
    :fixed(layouts) => every layout in layouts { layout.lenses == lenses }
    :sliding(family) => family.lenses == lenses
  }

  object_gap = Polynomial.constant(target.object_distance)
  through_second = Matrix.gap(object_gap)
    .then(Matrix.lens(lenses[0]))
    .then(Matrix.gap(Polynomial.unknown()))
    .then(Matrix.lens(lenses[1]))

  if lenses.size == 2 {
    :fixed(solve_pair(target, lenses, through_second))
  } else {
    solve_triple(target, lenses, through_second)
  }
}

// The magnification alone usually settles a pair's gap, so its length may not be the target's.
fn solve_pair(target: Target, lenses: [Lens], through_second: Matrix) -> List<Layout> {
  image_gap = image_gap_for(target, through_second.b)
  family = Family {
    lenses,
    gaps: [Polynomial.constant(target.object_distance), Polynomial.unknown(), image_gap],
  }

  match through_second.d.minus(exit_slope(target)).zeros() {
    :roots(roots) => roots.map(x => family.at(x))
    :everywhere => [family.at(gap_in_parallel_light(target, family))]
  }
}

// With the object at the first lens's focus, the gap changes nothing but the length.
fn gap_in_parallel_light(target: Target, pair: Family) -> Surd {
  gap = target.length.minus(pair.at(Surd.of(0)).length())
  smallest = room_needed(pair.lenses, 1)
  if gap.at_most(smallest) and smallest.minus(gap).at_most(target.pair_slack) {
    smallest
  } else {
    gap
  }
}

fn solve_triple(target: Target, lenses: [Lens], through_second: Matrix) -> Solutions {
  // There's just one height at which the third lens bends the axial ray to its exit slope. That
  // gives the image gap, and the second gap is what's left of the length.
  height = through_second.d.minus(exit_slope(target)).scaled(lenses[2].focal_length)
  image_gap = image_gap_for(target, height)
  object_gap = Polynomial.constant(target.object_distance)
  second_gap = Polynomial.constant(target.length)
    .minus(object_gap)
    .minus(Polynomial.unknown())
    .minus(image_gap)

  family = Family { lenses, gaps: [object_gap, Polynomial.unknown(), second_gap, image_gap] }
  through_third = through_second.then(Matrix.gap(second_gap)).then(Matrix.lens(lenses[2]))
  match through_third.d.minus(exit_slope(target)).zeros() {
    :roots(roots) => :fixed(roots.map(x => family.at(x)))
    :everywhere => :sliding(family)
  }
}

// The slope with which the axial ray has to reach the image.
fn exit_slope(target: Target) -> Polynomial {
  Polynomial.constant(target.magnification.reciprocal())
}

// How far the axial ray takes to reach the axis, from this height on the last lens.
fn image_gap_for(target: Target, height: Polynomial) -> Polynomial {
  height.scaled(target.magnification.negated())
}
