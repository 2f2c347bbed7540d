// Works out whether the light gets past the rims, and which lens limits it.
import ./number { Number }
import ./optics { Layout, ModelRay, Ray }
import ./surd { NonNegative, Positive, Surd }

// The light is every ray from a disk on the object to a disk on the first lens. Both are given by
// their diameters. With no `width`, the light fills the first lens.
pub data Beam { field: NonNegative, width: Positive? }

pub fn Beam.width_in(self, layout: Layout) -> Positive { @width else layout.lenses[0].diameter }

// The rays from the top of the object to the top and the bottom of the beam. Every other ray is a
// blend of these and their mirror images, so none strays further from the axis.
pub fn Beam.edge_rays(self, layout: Layout) -> [Ray; 2] {
  height = @field.half()
  radius = @width_in(layout).half()
  [
    Ray { height, slope: radius.minus(height).over(layout.gaps[0]) },
    Ray { height, slope: radius.negated().minus(height).over(layout.gaps[0]) },
  ]
}

// How far from the axis a ray meets a lens.
spec fn reach(layout: Layout, ray: ModelRay, at: Int) -> Number {
  layout.model_ray(ray, at).height.abs()
}

pub data Passage {
  width: Surd,   // The diameter of the light at this lens, if no earlier rim had clipped it.
  clears: Bool,  // A ray that just grazes the rim counts as clear.
}

// Returns a Passage for each lens.
pub fn passages(layout: Layout, edge_rays: [Ray; 2]) -> List<Passage> {
  claim result.size == layout.lenses.size
  claim every at, passage in result {
    passage.clears == every ray in edge_rays {
      reach(layout, ray.model(), at).at_most(layout.lenses[at].diameter.number().half())
    }
  }

  upper = layout.follow(edge_rays[0])
  lower = layout.follow(edge_rays[1])
  List.filled_by(layout.lenses.size, at => {
    passage_through(layout.lenses[at].diameter, upper[at].height.abs(), lower[at].height.abs())
  })
}

fn passage_through(diameter: Surd, upper: Surd, lower: Surd) -> Passage {
  rim = diameter.half()
  radius = if upper.at_most(lower) { lower } else { upper }
  Passage { width: radius.times(Surd.of(2)), clears: upper.at_most(rim) and lower.at_most(rim) }
}

// Light from the object's center fills at least as large a share of this lens as of any other.
spec fn is_fullest(layout: Layout, at: Int) -> Bool {
  0 <= at < layout.lenses.size and every other, lens in layout.lenses {
    reach(layout, ModelRay.axial(), other)
      .times(layout.lenses[at].diameter.number())
      .at_most(reach(layout, ModelRay.axial(), at).times(lens.diameter.number()))
  }
}

// Whether this lens is the aperture stop. More than one is if they tie.
fn limits_light(layout: Layout, at: Size) -> Bool {
  require at < layout.lenses.size
  claim result == is_fullest(layout, at)

  rays = layout.follow(Ray.axial())
  for other, lens in layout.lenses {
    other_share = rays[other].height.abs().times(layout.lenses[at].diameter)
    if not other_share.at_most(rays[at].height.abs().times(lens.diameter)) { return false }
  }

  true
}

pub data Light {
  passages: List<Passage>,
  is_stop: List<Bool>,
  widest_beam: Surd,  // From the object's center, and measured at the first lens.
}

pub fn Light.through(layout: Layout, beam: Beam) -> Light {
  claim result.passages == passages(layout, beam.edge_rays(layout))
  claim result.is_stop.size == layout.lenses.size
  claim every at, is_named in result.is_stop { is_named == is_fullest(layout, at) }

  is_stop = List.filled_by(layout.lenses.size, at => limits_light(layout, at))
  stop = is_stop.find(true) else panic("some lens is the fullest")
  height = layout.follow(Ray.axial())[stop].height.abs()
  Light {
    passages: passages(layout, beam.edge_rays(layout)),
    is_stop,
    widest_beam: layout.lenses[stop].diameter.times(layout.gaps[0]).over(height),
  }
}

pub fn Light.clears(self) -> Bool { @passages.all(passage => passage.clears) }
