// Decides whether a layout may be offered. The solver only proposes: nothing here trusts it, or
// shares its matrices.
import ./inequalities
import ./number { Number }
import ./optics { Layout, ModelRay, Ray, Target, mount_at, room_at, room_needed, total }

// A layout that does the job and can be built. Only `judge` makes one.
pub type Arrangement { pub readonly target: Target, pub readonly layout: Layout }
  claim does_job(@target, @layout)

pub spec fn does_job(target: Target, layout: Layout) -> Bool {
  forms_image(target, layout) and fits(target, layout)
}

pub spec fn fits(target: Target, layout: Layout) -> Bool {
  has_length(target, layout) and every gap in 0..layout.gaps.size { has_room(layout, gap) }
}

// How far above the axis a ray from the object meets the image.
pub spec fn imaged(layout: Layout, start: ModelRay) -> Number {
  layout.model_ray(start, layout.lenses.size).height
}

// The imaging equations, for the ray matrix from the object to the image: b = 0 and a = m.
pub spec fn forms_image(target: Target, layout: Layout) -> Bool {
  layout.gaps[0].number() == target.object_distance.number()
    and imaged(layout, ModelRay.axial()) == Number.of(0)
    and imaged(layout, ModelRay.parallel()) == target.magnification.number()
}

pub spec fn has_length(target: Target, layout: Layout) -> Bool {
  miss = total(layout.gaps).minus(target.length.number())
  miss == Number.of(0)
    or (layout.lenses.size == 2 and miss.abs().at_most(target.pair_slack.number()))
}

pub spec fn has_room(layout: Layout, gap: Int) -> Bool {
  0 <= gap < layout.gaps.size and room_at(layout.lenses, gap).at_most(layout.gaps[gap].number())
}

spec fn has_room_before(layout: Layout, end: Int) -> Bool {
  every gap in 0..end { has_room(layout, gap) }
}

pub type Verdict = accepted(Arrangement) | too_tight(gap: Size) | wrong_length

// Panics if the layout doesn't form the image, since only a bug in the solver can cause that.
pub fn judge(target: Target, layout: Layout) -> Verdict {
  claim match result {
    :accepted(arrangement) => arrangement.target == target and arrangement.layout == layout
    :too_tight(gap) =>
      gap < layout.gaps.size and not has_room(layout, gap) and has_room_before(layout, gap)
    :wrong_length => not has_length(target, layout) and has_room_before(layout, layout.gaps.size)
  }

  if not is_imaging(target, layout) { panic("the solver's answer doesn't form the image") }

  for gap, distance in layout.gaps {
    invariant has_room_before(layout, gap)

    if not room_needed(layout.lenses, gap).at_most(distance) { return :too_tight(gap) }
  }

  miss = layout.length().minus(target.length)
  is_within_slack = layout.lenses.size == 2 and miss.abs().at_most(target.pair_slack)
  if not miss.is_zero() and not is_within_slack { return :wrong_length }

  :accepted(Arrangement { target, layout })
}

fn is_imaging(target: Target, layout: Layout) -> Bool {
  claim result == forms_image(target, layout)

  layout.gaps[0].equals(target.object_distance)
    and layout.at_image(Ray.axial()).height.is_zero()
    and layout.at_image(Ray.parallel()).height.equals(target.magnification)
}

// A point above the axis is imaged above it if an upright image was asked for, and below it if not.
pub proof fn is_the_right_way_up(arrangement: Arrangement) {
  claim imaged(arrangement.layout, ModelRay.parallel()).sign()
    == arrangement.target.magnification.number().sign()
}

// Whatever the mounts are, the lenses stand in order between the object and a real image.
pub proof fn every_gap_is_positive(arrangement: Arrangement, gap: Size) {
  require gap < arrangement.layout.gaps.size
  claim arrangement.layout.gaps[gap].number().sign() == 1

  room_is_positive(arrangement.layout, gap)
}

pub proof fn room_is_positive(layout: Layout, gap: Int) {
  require has_room(layout, gap)
  claim layout.gaps[gap].number().sign() == 1

  before = mount_at(layout.lenses, gap - 1)
  after = mount_at(layout.lenses, gap)
  room = before.plus(after).half()
  distance = layout.gaps[gap].number()
  inequalities.sign_of_zero()
  inequalities.sign_of_sum(before, after)
  inequalities.sign_of_half(before.plus(after))
  inequalities.at_most_itself(room)
  if distance.sign() <= 0 { inequalities.chain(room, distance, Number.of(0)) }
}
