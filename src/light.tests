import ./optics { Lens }
import ./samples { from_center, layout_of, number, written }

fn Light.widths(self) -> Text { written(@passages.map(passage => passage.width)) }

test "light that grazes two rims clears, and both lenses limit it" {
  light = Light.through(layout_of([50, 50], [50, 100, 50]), from_center)
  expect light.widths() == "25, 25" and light.clears()
  expect light.is_stop == [true, true]
}

test "light that spreads past a focus is limited by the next lens" {
  light = Light.through(layout_of([50, 50], [100, 300, 75]), from_center)
  expect light.widths() == "25, 50" and not light.clears()
  expect light.is_stop == [false, true]
  expect light.widest_beam.equals(number("12.5"))
}

test "a field lens at a focus sees only the object's image" {
  relay = layout_of([50, 50, 50], [100, 100, 100, 100])
  expect Light.through(relay, from_center).widths() == "25, 0, 25"
  expect Light.through(relay, Beam { field: Surd.of(10), width: none }).widths() == "25, 10, 25"
  expect not Light.through(relay, Beam { field: Surd.of(26), width: none }).clears()
}

test "a beam that's wider than the first lens is clipped there" {
  beam = Beam { ..from_center, width: Surd.of(26) }
  light = Light.through(layout_of([50, 50], [100, 50, 25]), beam)
  expect light.passages.map(passage => passage.clears) == [false, true]
}

data Stage { gap: u8, focal_length: i8, diameter: u8 }

fn layout_from(stages: [Stage]) -> Layout {
  lenses = stages.map(stage => {
    focal_length = if stage.focal_length == 0 { 200 } else { Int(stage.focal_length) }
    Lens("L", Surd.of(focal_length), Surd.of(Int(stage.diameter) + 1), Surd.of(1))
  })

  Layout { lenses, gaps: stages.map(stage => Surd.of(Int(stage.gap) + 1)) + [Surd.of(1)] }
}

// Aims a ray from one height on the object at another on the first lens, and returns its distance
// from the axis at each lens.
fn shoot(layout: Layout, from_height: Surd, to_height: Surd) -> List<Surd> {
  ray = Ray { height: from_height, slope: to_height.minus(from_height).over(layout.gaps[0]) }
  layout.follow(ray)[..layout.lenses.size].map(arrived => arrived.height.abs())
}

test "the light's width is that of the widest ray in a fan" (
  stages: [Stage; 3],
  field: u8,
  width: u8,
) {
  layout = layout_from(stages)
  beam = Beam { field: Surd.of(field), width: Surd.of(Int(width) + 1) }
  shares = [number("-1/2"), number("-1/5"), number("0"), number("1/2")]
  fan = shares.flat_map(start => shares.map(aim => {
    shoot(layout, beam.field.times(start), Surd.of(Int(width) + 1).times(aim))
  }))

  for at, passage in Light.through(layout, beam).passages {
    expect fan.all(ray => ray[at].at_most(passage.width.half()))
    expect fan.any(ray => ray[at].equals(passage.width.half()))
    expect passage.clears == fan.all(ray => ray[at].at_most(layout.lenses[at].diameter.half()))
  }
}

test "the widest beam touches the limiting rims, and no other" (stages: [Stage; 3]) {
  layout = layout_from(stages)
  light = Light.through(layout, from_center)
  for at, height in shoot(layout, Surd.of(0), light.widest_beam.half()) {
    expect height.at_most(layout.lenses[at].diameter.half())
    expect height.equals(layout.lenses[at].diameter.half()) == light.is_stop[at]
  }
}

// The claims are about rays in a plane through the axis. A skew ray has a shadow in two such
// planes.
test "a skew ray stays inside the light's width" (stages: [Stage; 3], field: u8, width: u8) {
  layout = layout_from(stages)
  beam = Beam { field: Surd.of(field), width: Surd.of(Int(width) + 1) }
  (across, up) = each(("0", "1/2"), ("3/10", "2/5"), ("-2/5", "3/10"))
  sideways = shoot(layout, beam.field.half(), beam.width_in(layout).times(number(across)))
  upward = shoot(layout, Surd.of(0), beam.width_in(layout).times(number(up)))
  for at, passage in Light.through(layout, beam).passages {
    radius = passage.width.half()
    expect sideways[at].times(sideways[at])
      .plus(upward[at].times(upward[at]))
      .at_most(radius.times(radius))
  }
}
