// How far the image can stray when the object's distance and every spacer are wrong at once.
//
// The ray that leaves the last lens is a straight-line function of any one gap. So the image is
// furthest out, in place and in size, when each gap is as short or as long as it can be.
import ./focus { usable_image }
import ./optics { Layout, Ray }
import ./surd { NonZero, Positive, Surd, greatest, least }

pub data Range { least: Surd, greatest: Surd }

fn Range.of(numbers: [Surd]) -> Range {
  require not numbers.is_empty()

  Range { least: least(numbers), greatest: greatest(numbers) }
}

pub data Spread {
  growth: Range,  // How much larger the image is than was asked for, as a share of that size.
  behind: Range,  // From the last lens.
}

// Returns none if the image is lost, because errors could close a gap or make it unusable.
pub fn spread_of(layout: Layout, wanted: NonZero, error: Positive) -> Spread? {
  last = layout.lenses.size - 1
  if layout.gaps[..=last].any(gap => gap.at_most(error)) { return none }

  var growths = List<Surd>(), places = List<Surd>()
  for ray in extreme_rays(layout, error) {
    image = try usable_image(ray, layout.lenses[last], wanted)
    growths.push(image.magnification.over(wanted).minus(Surd.of(1)))
    places.push(image.behind)
  }

  Spread { growth: Range.of(growths), behind: Range.of(places) }
}

// The axial ray as it leaves the last lens, for each way to put the whole error in every gap.
fn extreme_rays(layout: Layout, error: Positive) -> List<Ray> {
  var rays: List<Ray> = [Ray.axial()]
  for at, lens in layout.lenses {
    (short, long) = (layout.gaps[at].minus(error), layout.gaps[at].plus(error))
    rays = rays.map(ray => ray.through(short, lens)) + rays.map(ray => ray.through(long, lens))
  }

  rays
}
