// Finds the gaps at which lenses in a given order form the image. It ignores mounts and rims, so a
// gap may even be negative.
//
// The matrix from the object to its image has a = m and b = 0, for magnification m. Every ray
// matrix has determinant 1, so that's the same as b = 0 and d = 1/m. Each gap is written in terms
// of x, the gap between the first two lenses, which leaves one equation to solve.
part proofs/solutions

import ./algebra {
  commute, distribute, divide, move_term, negate, regroup_product, regroup_sum, zero_and_one,
  zero_sum,
}
import ./arrangement { does_job, fits, forms_image, has_room }
import ./inequalities { at_most_itself, compare, is_same_real }
import ./matrix { Matrix }
import ./number { Number }
import ./optics { Layout, Lens, ModelRay, Target, room_at, room_needed, total }
import ./polynomial { Polynomial, same_side }
import ./surd { Surd }

// A layout for each value of x.
pub data Family { lenses: List<Lens>, gaps: List<Polynomial> } where gaps.size == lenses.size + 1

pub spec fn Family.has_at(self, layout: Layout, x: Number) -> Bool {
  layout.lenses == @lenses
    and every gap, line in @gaps { layout.gaps[gap].number() == line.value_at(x) }
}

// Whether this is one of the family's layouts, and each gap is a straight-line function of x.
pub spec fn Family.has(self, layout: Layout) -> Bool {
  @has_at(layout, layout.gaps[1].number()) and every line in @gaps { line.size() <= 2 }
}

pub fn Family.at(self, x: Surd) -> Layout {
  claim @has_at(result, x.number())

  Layout { lenses: @lenses, gaps: @gaps.map(gap => gap.at(x)) }
}

// In a sliding family every x works. That happens when the last two lenses are a telescope of equal
// focal lengths, which moves the image by the same distance wherever it's put.
pub type Solutions = fixed(List<Layout>) | sliding(Family)

pub spec fn can_do(target: Target, lenses: [Lens], layout: Layout) -> Bool {
  layout.lenses == lenses and does_job(target, layout)
}

// If any gaps at all would do the job, then one of these layouts has the length and fits its
// mounts.
pub spec fn misses_nothing(layouts: [Layout], target: Target, lenses: [Lens]) -> Bool {
  every layout: Layout {
    if can_do(target, lenses, layout) {
      any found in layouts { fits(target, found) }
    }
  }
}

pub spec fn Solutions.are_complete(self, target: Target, lenses: [Lens]) -> Bool {
  match self {
    :fixed(layouts) => misses_nothing(layouts, target, lenses)
      and every layout in layouts { layout.lenses == lenses }
    :sliding(family) => family.lenses == lenses and every layout: Layout {
      if can_do(target, lenses, layout) { family.has(layout) }
    }
  }
}

pub fn solve(target: Target, lenses: [Lens]) -> Solutions {
  require lenses.size == 2 or lenses.size == 3
  claim result.are_complete(target, lenses)

  object_gap = Polynomial.constant(target.object_distance)
  through_second = Matrix.gap(object_gap)
    .then(Matrix.lens(lenses[0]))
    .then(Matrix.gap(Polynomial.unknown()))
    .then(Matrix.lens(lenses[1]))

  if lenses.size == 2 {
    :fixed(solve_pair(target, lenses, through_second))
  } else {
    solve_triple(target, lenses, through_second)
  }
}

// The magnification alone usually settles a pair's gap, so its length may not be the target's.
fn solve_pair(target: Target, lenses: [Lens], through_second: Matrix) -> List<Layout> {
  proved require lenses.size == 2 and follows_two(through_second, target, lenses)
  claim misses_nothing(result, target, lenses)
    and every layout in result { layout.lenses == lenses }

  image_gap = image_gap_for(target, through_second.b)
  family = Family {
    lenses,
    gaps: [Polynomial.constant(target.object_distance), Polynomial.unknown(), image_gap],
  }

  equation = through_second.d.minus(exit_slope(target))

  // These say what the polynomials stand for, which is all that the lemmas know of them.
  prove is_pair(family, target) and is_equation(equation, family, target)
  proof pair_has_every_layout(family, equation, target)
  match equation.zeros() {
    :roots(roots) => {
      layouts = roots.map(x => family.at(x))
      proof roots_miss_nothing(layouts, roots, family, equation, target)
      layouts
    }
    :everywhere => {
      layout = family.at(gap_in_parallel_light(target, family))
      proof parallel_misses_nothing(layout, family, equation, target)
      [layout]
    }
  }
}

// With the object at the first lens's focus, the gap changes nothing but the length. So it's the
// one that comes nearest to the length, of those that leave room for the mounts.
fn gap_in_parallel_light(target: Target, pair: Family) -> Surd {
  proved require pair.lenses.size == 2
  claim result.number() == nearest_gap(target, pair)

  closed = pair.at(Surd.of(0))
  proof total_of_three(closed.gaps)
  gap = target.length.minus(closed.length())
  smallest = room_needed(pair.lenses, 1)
  if gap.at_most(smallest) { smallest } else { gap }
}

fn solve_triple(target: Target, lenses: [Lens], through_second: Matrix) -> Solutions {
  proved require lenses.size == 3 and follows_two(through_second, target, lenses)
  claim result.are_complete(target, lenses)

  // There's just one height at which the third lens bends the axial ray to its exit slope. That
  // gives the image gap, and the second gap is what's left of the length.
  height = through_second.d.minus(exit_slope(target)).scaled(lenses[2].focal_length)
  image_gap = image_gap_for(target, height)
  object_gap = Polynomial.constant(target.object_distance)
  second_gap = Polynomial.constant(target.length)
    .minus(object_gap)
    .minus(Polynomial.unknown())
    .minus(image_gap)

  family = Family { lenses, gaps: [object_gap, Polynomial.unknown(), second_gap, image_gap] }
  through_third = through_second.then(Matrix.gap(second_gap)).then(Matrix.lens(lenses[2]))
  equation = through_third.d.minus(exit_slope(target))

  // As for a pair, the lemmas start from what the polynomials stand for.
  prove is_triple(family, target) and is_equation(equation, family, target)
  proof triple_has_every_layout(family, equation, target)
  match equation.zeros() {
    :roots(roots) => {
      layouts = roots.map(x => family.at(x))
      proof roots_miss_nothing(layouts, roots, family, equation, target)
      :fixed(layouts)
    }
    :everywhere => :sliding(family)
  }
}

// The slope with which the axial ray has to reach the image.
fn exit_slope(target: Target) -> Polynomial {
  claim result.size() <= 1 and every x: Number { result.value_at(x) == final_slope(target) }

  slope = target.magnification.reciprocal()
  proof is_final_slope(target, slope.number())
  Polynomial.constant(slope)
}

// How far the axial ray takes to reach the axis, from this height on the last lens.
fn image_gap_for(target: Target, height: Polynomial) -> Polynomial {
  height.scaled(target.magnification.negated())
}
