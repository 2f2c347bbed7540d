// Words an arrangement's title, and its tables of gaps, light and spacing errors.
import ../arrangement { Arrangement }
import ../light { Light }
import ../notation { printed_meaning }
import ../number as numbers { Number }
import ../numerals { exact, signed }
import ../optics { Layout, Target, total }
import ../search { Offer }
import ../sliding { Travel }
import ../spacing_errors { MovedImage, leaves_room_for_screen }
import ../surd { NonNegative, Positive, Rational, Surd }
import ../whole_object
import ./words { gap_name, indented_table, millimeters, names, percentage, picked_names, way_up }

pub fn describe_offer(number: Int, offer: Offer, field: NonNegative, error: Positive) -> Text {
  // Each part is about this offer.
  claim before verdict_on(lit) { lit == offer.light }
  claim before gap_rows(shown) { shown == offer.arrangement.layout }
  claim before light_table(shown, lit) { shown == offer.arrangement.layout and lit == offer.light }
  claim before whole_object.limit_of(shown, size) {
    shown == offer.arrangement.layout and size == field
  }

  claim before travel_note(_, travel) { offer.travel == travel }
  claim before error_table(built, size) { built == offer.arrangement and size == error }

  layout = offer.arrangement.layout
  order = names(layout.lenses).join(" ")
  verdict = verdict_on(offer.light)
  var gaps = indented_table(gap_rows(layout), [:left, :right])
  gaps.add(length_note(offer.arrangement.target, layout))
  if offer.travel is some(travel) { gaps.add(travel_note(layout, travel)) }

  var rims = light_table(layout, offer.light)
  if not field.is_zero() { rims.add(whole_object_note(layout, field)) }

  "Arrangement {number}: {order}, {verdict}\n\n{gaps}\n{rims}\n"
    + error_table(offer.arrangement, error)
}

fn verdict_on(lit: Light) -> Str {
  claim (result == "the light clears every rim") == lit.clears()

  if lit.clears() { "the light clears every rim" } else { "the light is CLIPPED" }
}

fn gap_rows(layout: Layout) -> List<List<Text>> {
  // Under the headings, the "exactly" column has each gap in order, and then their total.
  claim result.size == layout.gaps.size + 2
  claim every gap, distance in layout.gaps { says_exactly(result[gap + 1], distance.number()) }
  claim says_exactly(result[result.size - 1], total(layout.gaps))

  var rows: List<List<Text>> = [["gap", "mm", "exactly"]]
  for gap, distance in layout.gaps {
    rows.push([gap_name(names(layout.lenses), gap), millimeters(distance), exact(distance)])
  }

  rows.push(["overall", millimeters(layout.length()), exact(layout.length())])
  rows
}

spec fn says_exactly(row: [Text], length: Number) -> Bool {
  row.size == 3 and printed_meaning(row[2]) == length
}

fn length_note(target: Target, layout: Layout) -> Text {
  excess = layout.length().minus(target.length)
  if excess.is_zero() { return "" }

  way = if excess.sign() > 0 { "longer" } else { "shorter" }
  "  That's {exact(excess.abs())} mm {way} than was asked for, within the slack.\n"
}

fn travel_note(layout: Layout, travel: Travel) -> Text {
  [first, second, third] = names(layout.lenses) else panic("it takes three lenses to slide")
  clears = match travel.clears {
    some(span) => "The light clears from {exact(span.low)} to {exact(span.high)} mm."
    none => "The light is clipped wherever they are."
  }

  "  {second} and {third} can slide together: {first} to {second} may be "
    + "{exact(travel.fits.low)} to {exact(travel.fits.high)} mm.\n  {clears}\n"
}

fn light_table(layout: Layout, lit: Light) -> Text {
  // Under the headings, each lens has its own name and its own verdict.
  claim before indented_table(shown, _) {
    shown.size == layout.lenses.size + 1
      and every at in 0..layout.lenses.size { gives_verdict(shown[at + 1], layout, lit, at) }
  }

  var rows: List<List<Text>> = [["lens", "light", "diameter", "rim"]]
  for at, lens in layout.lenses {
    passage = lit.passages[at]
    verdict = if passage.clears { "clear" } else { "CLIPS" }
    rows.push([lens.name, millimeters(passage.width), exact(lens.diameter), verdict])
  }

  indented_table(rows, [:left, :right, :right])
    + limit_note(layout, lit.is_stop, "the object's center", lit.widest_beam)
}

spec fn gives_verdict(row: [Text], layout: Layout, lit: Light, at: Int) -> Bool {
  row.size == 4
    and layout.lenses.get(at)?.name == row[0]
    and lit.passages.get(at)?.clears == (row[3] == "clear")
}

fn whole_object_note(layout: Layout, field: NonNegative) -> Text {
  match whole_object.limit_of(layout, field) {
    :widest_beam(width, is_grazed) => limit_note(layout, is_grazed, "the whole object", width)
    :no_beam(always_clips) => "  {lenses_that("clip", layout, always_clips)} "
      + "the light from the object's edge, however narrow the beam.\n"
  }
}

fn limit_note(layout: Layout, is_named: [Bool], source: Str, width: Surd) -> Text {
  "  {lenses_that("limit", layout, is_named)} the light from {source} "
    + "to {millimeters(width)} mm at {layout.lenses[0].name}.\n"
}

// Gives "L1 limits", or "L1 and L2 limit".
fn lenses_that(verb: Str, layout: Layout, is_named: [Bool]) -> Text {
  named = picked_names(layout, is_named)
  "{named.join(" and ")} {verb}{if named.size == 1 { "s" } else { "" }}"
}

fn error_table(built: Arrangement, error: Positive) -> Text {
  lens_names = names(built.layout.lenses)
  var rows: List<List<Text>> = [["spacing error", "mm", "focus moves, mm", "size changes, %"]]
  changes = [error, error.negated()]
  for gap in 0..lens_names.size {
    for change in changes {
      amount = if change.sign() > 0 { "+{exact(change)}" } else { exact(change) }
      rows.push([gap_name(lens_names, gap), amount] + effect_cells(built, gap, change))
    }
  }

  indented_table(rows, [:left, :right, :right, :right])
}

fn effect_cells(built: Arrangement, gap: Size, change: Rational) -> List<Text> {
  require gap < built.layout.lenses.size

  // If a row has just its two numbers, and no warning, then a screen can go where the image is.
  claim if result.size == 2 { leaves_room_for_screen(built.layout, gap, change.number()) }

  match spacing_errors.effect_of(built, gap, change) {
    :moves(image) => moved_cells(image, built.target)
    :gap_closes => ["the gap closes"]
    :no_focus => ["to infinity"]
  }
}

fn moved_cells(image: MovedImage, target: Target) -> List<Text> {
  var changes = List<Text>()
  if image.is_virtual { changes.push("virtual") }
  if image.is_flipped { changes.push(way_up(target.magnification.negated())) }

  var warnings = List<Text>()
  if not changes.is_empty() { warnings.push("turns {changes.join(" and ")}") }
  if image.is_in_mount { warnings.push("inside the mount") }

  var cells: List<Text> = [signed(image.shift, 4), percentage(image.growth)]
  if not warnings.is_empty() { cells.push(warnings.join(", ")) }
  cells
}
