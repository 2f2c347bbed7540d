// Decides whether a layout may be offered. The solver only proposes: nothing here trusts it, or
// shares its matrices.
import ./optics { Layout, Lens, Ray, RayValue, Target, room_needed, total }
import ./surd { Surd }
import ./value { Value, above_a_positive, sign_by_terms, sign_of_equal }

// A layout that does the job and can be built. Only `judge` makes one.
pub type Arrangement { pub readonly target: Target, pub readonly layout: Layout }
  claim forms_image(@target, @layout)
  claim has_length(@target, @layout)
  claim every gap in 0..@layout.gaps.size { has_room(@layout, gap) }

// What a ray with this height and slope at the object has become at the image.
pub spec fn imaged(layout: Layout, height: Int, slope: Int) -> Value {
  start = RayValue { height: Value.of(height), slope: Value.of(slope) }
  layout.model_ray(start, layout.lenses.size).height
}

// The imaging equations, for the ray matrix from the object to the image: b = 0 and a = m.
pub spec fn forms_image(target: Target, layout: Layout) -> Bool {
  layout.gaps[0].value().equals(target.object_distance.value())
    and imaged(layout, 0, 1).is_zero()
    and imaged(layout, 1, 0).equals(target.magnification.value())
}

pub spec fn has_length(target: Target, layout: Layout) -> Bool {
  miss = total(layout.gaps).minus(target.length.value())
  miss.is_zero() or (layout.lenses.size == 2 and miss.abs().at_most(target.pair_slack.value()))
}

pub spec fn has_room(layout: Layout, gap: Int) -> Bool {
  if gap < 0 or gap >= layout.gaps.size { return false }
  mounts = mount_at(layout.lenses, gap - 1).plus(mount_at(layout.lenses, gap))
  mounts.half().at_most(layout.gaps[gap].value())
}

// The object and the image have no mount.
spec fn mount_at(lenses: [Lens], at: Int) -> Value {
  if 0 <= at < lenses.size { lenses[at].mount.value() } else { Value.of(0) }
}

pub type Verdict = accepted(Arrangement) | too_tight(gap: Size) | wrong_length

// Panics if the layout doesn't form the image, since only a bug in the solver can cause that.
pub fn judge(target: Target, layout: Layout) -> Verdict {
  claim match result {
    :accepted(arrangement) => arrangement.target == target and arrangement.layout == layout
    :too_tight(gap) => gap < layout.gaps.size and not has_room(layout, gap)
    :wrong_length => not has_length(target, layout)
  }

  if not is_imaging(target, layout) { panic("the solver's answer doesn't form the image") }

  for gap, distance in layout.gaps {
    invariant every earlier in 0..gap { has_room(layout, earlier) }

    if not room_needed(layout.lenses, gap).at_most(distance) { return :too_tight(gap) }
  }

  miss = layout.length().minus(target.length)
  is_within_slack = layout.lenses.size == 2 and miss.abs().at_most(target.pair_slack)
  if not miss.is_zero() and not is_within_slack { return :wrong_length }

  :accepted(Arrangement { target, layout })
}

fn is_imaging(target: Target, layout: Layout) -> Bool {
  claim result == forms_image(target, layout)

  layout.gaps[0].equals(target.object_distance)
    and layout.at_image(Ray.axial()).height.is_zero()
    and layout.at_image(Ray.parallel()).height.equals(target.magnification)
}

// A point above the axis is imaged above it if an upright image was asked for, and below it if not.
pub proof fn is_the_right_way_up(arrangement: Arrangement) {
  claim imaged(arrangement.layout, 1, 0).sign() == arrangement.target.magnification.value().sign()

  sign_of_equal(imaged(arrangement.layout, 1, 0), arrangement.target.magnification.value())
}

// Whatever the mounts are, the lenses stand in order between the object and a real image.
pub proof fn every_gap_is_positive(arrangement: Arrangement, gap: Size) {
  require arrangement.layout.lenses.size > 0, gap < arrangement.layout.gaps.size
  claim arrangement.layout.gaps[gap].value().sign() == 1

  layout = arrangement.layout
  before = mount_at(layout.lenses, gap - 1)
  after = mount_at(layout.lenses, gap)
  sign_by_terms(before)
  sign_by_terms(after)
  prove has_room(layout, gap)
  prove before.whole >= 0 and after.whole >= 0 and before.whole + after.whole > 0
  above_a_positive(before.plus(after).half(), layout.gaps[gap].value())
}
