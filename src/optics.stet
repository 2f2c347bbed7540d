// Thin lenses, and the rays that pass through them. Lengths are in millimeters.
import ./algebra { mix, mix_of_multiples, mix_of_negations, mix_of_sums, zero_and_one }
import ./number { Number }
import ./surd { NonNegative, NonZero, Positive, Surd }

pub type Lens {
  pub readonly name: Text,
  pub readonly focal_length: NonZero,  // This is negative in a diverging lens.
  pub readonly power: Surd,
  pub readonly diameter: Positive,
  pub readonly mount: Positive,  // The mount's thickness. The lens sits in its middle.
}
  claim @power.number().times(@focal_length.number()) == Number.of(1)
  claim @power.number().is_in(0)

pub fn Lens.new(name: Str, focal_length: NonZero, diameter: Positive, mount: Positive) -> Lens {
  Lens { name, focal_length, power: focal_length.reciprocal(), diameter, mount }
}

// What the lenses have to do.
pub data Target {
  object_distance: Positive,
  magnification: NonZero,  // This is negative for an upside-down image.
  length: Positive,
  pair_slack: NonNegative,  // How far from `length` two lenses may be. Three always meet it.
}

// Lenses in the order that light meets them. The first gap starts at the object, and the last one
// ends at the image.
pub data Layout { lenses: List<Lens>, gaps: List<Surd> }
  where lenses.size > 0 and gaps.size == lenses.size + 1 and has_one_root(gaps)

// What's under the square root that these gaps share, or 0 if they're all fractions.
spec fn radicand_of(gaps: [Surd]) -> Int {
  opaque

  gaps.first_where(gap => gap.value().radicand != 0)?.value().radicand else 0
}

pub spec fn Layout.radicand(self) -> Int { radicand_of(@gaps) }

pub fn Layout.is_rational(self) -> Bool {
  claim result == (@radicand() == 0)

  @gaps.all(gap => gap.is_rational())
}

fn has_one_root(gaps: [Surd]) -> Bool {
  claim if result {
    every gap in gaps { gap.number().is_in(radicand_of(gaps)) }
  }

  first = gaps.first_where(gap => not gap.is_rational()) else return true
  gaps.all(gap => gap.is_rational() or gap.radicand == first.radicand)
}

pub data Ray { height: Surd, slope: Surd }

// A ray from the object's center. Any other is a multiple of it.
pub fn Ray.axial() -> Ray { Ray { height: Surd.of(0), slope: Surd.of(1) } }

// A ray that leaves the object parallel to the axis.
pub fn Ray.parallel() -> Ray { Ray { height: Surd.of(1), slope: Surd.of(0) } }

// The ray as it leaves a lens that's this far ahead.
pub fn Ray.through(self, distance: Surd, lens: Lens) -> Ray {
  claim result.model() == @model().after_gap(distance.number()).after_lens(lens)

  height = @height.plus(@slope.times(distance))
  Ray { height, slope: @slope.minus(height.times(lens.power)) }
}

pub spec data ModelRay { height: Number, slope: Number }

pub spec fn Ray.model(self) -> ModelRay {
  ModelRay { height: @height.number(), slope: @slope.number() }
}

pub spec fn ModelRay.axial() -> ModelRay { ModelRay { height: Number.of(0), slope: Number.of(1) } }

pub spec fn ModelRay.parallel() -> ModelRay {
  ModelRay { height: Number.of(1), slope: Number.of(0) }
}

pub spec fn ModelRay.is_in(self, radicand: Int) -> Bool {
  @height.is_in(radicand) and @slope.is_in(radicand)
}

pub spec fn ModelRay.after_gap(self, distance: Number) -> ModelRay {
  ModelRay { height: @height.plus(@slope.times(distance)), slope: @slope }
}

pub spec fn ModelRay.after_lens(self, lens: Lens) -> ModelRay {
  ModelRay { height: @height, slope: @slope.minus(@height.times(lens.power.number())) }
}

// The thin-lens model: what a ray from the object has become at the far end of a gap.
pub spec fn Layout.model_ray(self, start: ModelRay, gap: Int) -> ModelRay {
  claim if start.is_in(@radicand()) { result.is_in(@radicand()) }

  if gap < 0 or gap > @lenses.size { return start }
  leaving = if gap == 0 { start } else { @model_ray(start, gap - 1).after_lens(@lenses[gap - 1]) }
  leaving.after_gap(@gaps[gap].number())
}

pub spec fn mix_rays(p: Number, a: ModelRay, q: Number, b: ModelRay) -> ModelRay {
  ModelRay { height: mix(p, a.height, q, b.height), slope: mix(p, a.slope, q, b.slope) }
}

// A ray that starts as a mix of two others stays the same mix of them.
pub proof fn stays_mixed(layout: Layout, p: Number, a: ModelRay, q: Number, b: ModelRay, gap: Int) {
  spec k = layout.radicand()

  require p.is_in(k), a.is_in(k), q.is_in(k), b.is_in(k), 0 <= gap <= layout.lenses.size
  decreases gap

  claim layout.model_ray(mix_rays(p, a, q, b), gap)
    == mix_rays(p, layout.model_ray(a, gap), q, layout.model_ray(b, gap))

  distance = layout.gaps[gap].number()
  if gap == 0 {
    mixed_after_gap(p, a, q, b, distance, k)
  } else {
    lens = layout.lenses[gap - 1]
    spec (first, second) = (layout.model_ray(a, gap - 1), layout.model_ray(b, gap - 1))
    stays_mixed(layout, p, a, q, b, gap - 1)
    mixed_after_lens(p, first, q, second, lens, k)
    mixed_after_gap(p, first.after_lens(lens), q, second.after_lens(lens), distance, k)
  }
}

pub proof fn mixed_after_gap(p: Number, a: ModelRay, q: Number, b: ModelRay, gap: Number, k: Int) {
  require p.is_in(k), a.is_in(k), q.is_in(k), b.is_in(k), gap.is_in(k)
  claim mix_rays(p, a, q, b).after_gap(gap) == mix_rays(p, a.after_gap(gap), q, b.after_gap(gap))

  mix_of_multiples(p, a.slope, q, b.slope, gap, k)
  mix_of_sums(p, a.height, a.slope.times(gap), q, b.height, b.slope.times(gap), k)
}

pub proof fn mixed_after_lens(p: Number, a: ModelRay, q: Number, b: ModelRay, lens: Lens, k: Int) {
  require p.is_in(k), a.is_in(k), q.is_in(k), b.is_in(k)
  claim mix_rays(p, a, q, b).after_lens(lens)
    == mix_rays(p, a.after_lens(lens), q, b.after_lens(lens))

  power = lens.power.number()
  spec (first, second) = (a.height.times(power), b.height.times(power))
  mix_of_multiples(p, a.height, q, b.height, power, k)
  mix_of_negations(p, first, q, second, k)
  mix_of_sums(p, a.slope, first.negated(), q, b.slope, second.negated(), k)
}

// Returns the ray as it arrives at each lens, and last at the image.
pub fn Layout.follow(self, start: Ray) -> List<Ray> {
  claim result.size == @gaps.size
  claim every gap, ray in result { ray.model() == @model_ray(start.model(), gap) }

  var rays = List<Ray>(), ray = start
  for gap, distance in @gaps {
    invariant rays.size == gap and ray.model() == @model_ray(start.model(), gap - 1)

    if gap > 0 {
      ray.slope = ray.slope.minus(ray.height.times(@lenses[gap - 1].power))
    }

    ray.height = ray.height.plus(ray.slope.times(distance))
    rays.push(ray)
  }

  rays
}

pub fn Layout.at_image(self, start: Ray) -> Ray {
  claim result.model() == @model_ray(start.model(), @lenses.size)

  @follow(start)[@lenses.size]
}

pub spec fn total(gaps: [Surd]) -> Number {
  last = gaps.last() else return Number.of(0)
  total(gaps[..gaps.size - 1]).plus(last.number())
}

// The distance from the object to the image.
pub fn Layout.length(self) -> Surd {
  claim result.number() == total(@gaps)

  var length = Surd.of(0)
  for gap in @gaps { length = length.plus(gap) }

  length
}

// Whether `moved` is these three lenses with the last two slid together, by any fraction, and with
// the object, the first lens and the image left where they are.
pub spec fn is_slid(moved: Layout, layout: Layout) -> Bool {
  layout.lenses.size == 3
    and moved.lenses == layout.lenses
    and moved.radicand() == 0
    and moved.gaps[0].number() == layout.gaps[0].number()
    and moved.gaps[2].number() == layout.gaps[2].number()
    and total(moved.gaps) == total(layout.gaps)
}

pub spec fn room_at(lenses: [Lens], gap: Int) -> Number {
  claim result.is_in(0)

  mount_at(lenses, gap - 1).plus(mount_at(lenses, gap)).half()
}

// The object and the image have no mount.
pub spec fn mount_at(lenses: [Lens], at: Int) -> Number {
  if 0 <= at < lenses.size { lenses[at].mount.number() } else { Number.of(0) }
}

// The smallest that a gap can be, which is half of the mount at each of its ends.
pub fn room_needed(lenses: [Lens], gap: Size) -> Surd {
  require lenses.size > 0, gap <= lenses.size
  claim result.number() == room_at(lenses, gap)

  if 0 < gap < lenses.size { return lenses[gap - 1].mount.plus(lenses[gap].mount).half() }

  // Every cut asks for the last gap's many times, so it's worth not adding a mount of 0.
  mount = if gap == 0 { lenses[0].mount } else { lenses[gap - 1].mount }
  proof zero_and_one(mount.number())
  mount.half()
}
