// Thin lenses, and the rays that pass through them. Lengths are in millimeters.
import ./surd { NonNegative, NonZero, Positive, Surd }
import ./value { Value }

pub type Lens {
  pub readonly name: Text,
  pub readonly focal_length: NonZero,  // This is negative in a diverging lens.
  pub readonly power: Surd,
  pub readonly diameter: Positive,
  pub readonly mount: Positive,  // The mount's thickness. The lens sits in its middle.
}
  claim @power.value().times(@focal_length.value()).equals(Value.of(1))

pub fn Lens.new(name: Str, focal_length: NonZero, diameter: Positive, mount: Positive) -> Lens {
  Lens { name, focal_length, power: focal_length.reciprocal(), diameter, mount }
}

// What the lenses have to do.
pub data Target {
  object_distance: Positive,
  magnification: NonZero,  // This is negative for an upside-down image.
  length: Positive,
  pair_slack: NonNegative,  // How far from `length` two lenses may be. Three always meet it.
}

// Lenses in the order that light meets them. The first gap starts at the object, and the last one
// ends at the image.
pub data Layout { lenses: List<Lens>, gaps: List<Surd> } where gaps.size == lenses.size + 1

pub data Ray { height: Surd, slope: Surd }

// A ray from the object's center. Any other is a multiple of it.
pub fn Ray.axial() -> Ray { Ray { height: Surd.of(0), slope: Surd.of(1) } }

// A ray that leaves the object parallel to the axis.
pub fn Ray.parallel() -> Ray { Ray { height: Surd.of(1), slope: Surd.of(0) } }

pub spec data RayValue { height: Value, slope: Value }

pub spec fn Ray.value(self) -> RayValue {
  RayValue { height: @height.value(), slope: @slope.value() }
}

// The thin-lens model: what a ray from the object has become at the far end of a gap.
pub spec fn Layout.model_ray(self, start: RayValue, gap: Int) -> RayValue {
  claim if start.height.is_valid() and start.slope.is_valid() {
    result.height.is_valid() and result.slope.is_valid()
  }

  if gap < 0 or gap > @lenses.size { return start }
  before = if gap == 0 { start } else { @model_ray(start, gap - 1) }
  slope = if gap == 0 {
    start.slope
  } else {
    before.slope.minus(before.height.times(@lenses[gap - 1].power.value()))
  }

  RayValue { height: before.height.plus(slope.times(@gaps[gap].value())), slope }
}

// Returns the ray as it arrives at each lens, and last at the image.
pub fn Layout.follow(self, start: Ray) -> List<Ray> {
  claim result.size == @gaps.size
  claim every gap, ray in result { ray.value() == @model_ray(start.value(), gap) }

  var rays = List<Ray>(), ray = start
  for gap, distance in @gaps {
    invariant rays.size == gap and ray.value() == @model_ray(start.value(), gap - 1)

    if gap > 0 {
      ray.slope = ray.slope.minus(ray.height.times(@lenses[gap - 1].power))
    }

    ray.height = ray.height.plus(ray.slope.times(distance))
    rays.push(ray)
  }

  rays
}

pub fn Layout.at_image(self, start: Ray) -> Ray {
  claim result.value() == @model_ray(start.value(), @lenses.size)

  @follow(start)[@lenses.size]
}

pub spec fn total(gaps: [Surd]) -> Value {
  last = gaps.last() else return Value.of(0)
  total(gaps[..gaps.size - 1]).plus(last.value())
}

// The distance from the object to the image.
pub fn Layout.length(self) -> Surd {
  claim result.value() == total(@gaps)

  var length = Surd.of(0)
  for gap in @gaps { length = length.plus(gap) }

  length
}

// The smallest that a gap can be, which is half of the mount at each of its ends.
pub fn room_needed(lenses: [Lens], gap: Size) -> Surd {
  require gap <= lenses.size

  before = if gap > 0 { lenses[gap - 1].mount } else { Surd.of(0) }
  after = if gap < lenses.size { lenses[gap].mount } else { Surd.of(0) }
  before.plus(after).half()
}
