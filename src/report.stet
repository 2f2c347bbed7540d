// Words what the search found.
import unicode
import ./arrangement { Arrangement }
import ./building { Choices, IrisChoice, SpacerChoice }
import ./light { Beam, Light }
import ./notation { printed_meaning }
import ./number as numbers { Number }
import ./numerals { exact, rounded, signed }
import ./optics { Layout, Lens, Target, total }
import ./ranking { Ranking, order_by_light, rank, shown_count }
import ./request { Request }
import ./search { Findings, Offer, Rejection }
import ./sliding { Travel }
import ./spacers { Cut, Standing }
import ./spacing_errors { MovedImage, leaves_room_for_screen }
import ./surd { NonNegative, Positive, Rational, Surd }
import ./whole_object
import ./worst_case { Spread }

// Passes the report to `add` a piece at a time, since a large stock makes it long.
pub fn write<E>(request: Request, findings: Findings, add: fn([u8]) fails E) {
  proved require every offer in findings.offers {
    offer.answers(request.stock, request.target, request.beam)
  }

  // Only --top leaves an offer out, and each is shown with the user's own object and spacing error.
  claim if succeeds {
    describe_offer.calls.size == shown_count(findings.offers.size, request.top)
  }

  claim before describe_offer(number, offer, _, _) {
    by_light = order_by_light(findings.offers, request.beam.field)
    request.cutting?.has_limit() == true or findings.offers.get(by_light[number - 1]) == offer
  }

  claim before describe_offer(number, offer, field, error) {
    number == describe_offer.calls.size + 1
      and findings.offers.get(rank(findings.offers, request).order[number - 1]) == offer
      and field == request.beam.field
      and error == request.error
  }

  // The spacers and the iris are for the offer that they follow, with the user's own request.
  claim before building_notes(shown) {
    latest = rank(findings.offers, request).order[describe_offer.calls.size - 1]
    findings.offers.get(latest) is some(offer) and shown.are_true(offer.arrangement, request)
  }

  add(heading(request))
  add("\n{summary(findings.offers)}\n")
  Ranking { order, standings } = rank(findings.offers, request)
  if standings is some(judged) and not judged.is_empty() { add("{tolerance_summary(judged)}\n") }

  shown = shown_count(findings.offers.size, request.top)
  if shown < findings.offers.size {
    add("Showing the first {shown.with_commas()} of {findings.offers.size.with_commas()}.\n")
  }

  for at, position in order[..shown] {
    offer = findings.offers[position]
    add("\n{describe_offer(at + 1, offer, request.beam.field, request.error)}")
    add(building_notes(building.choose(offer.arrangement, request)))
  }

  if findings.rejections.is_empty() { return }

  count = findings.rejections.size.with_noun("candidate was", "candidates were")
  if request.lists_rejected {
    add("\n{count} rejected:\n")
    for rejection in findings.rejections {
      add("  {rejection.names.join(" ")}: {explanation(rejection)}\n")
    }
  } else {
    add("\n{count} rejected. Add --rejected to see why.\n")
  }
}

fn heading(request: Request) -> Text {
  target = request.target
  field = request.beam.field
  source = if field.is_zero() { "the object's center" } else { "an object {exact(field)} mm wide" }
  width = if request.beam.width is some(given) { "{exact(given)} mm wide at" } else { "filling" }
  var rows: List<List<Text>> = [["lens", "focal length", "diameter", "mount"]]
  for lens in request.stock {
    rows.push([lens.name, exact(lens.focal_length), exact(lens.diameter), exact(lens.mount)])
  }

  "Object: {exact(target.object_distance)} mm before the first lens\n"
    + "Image:  {exact(target.length)} mm from the object, "
    + "magnification {exact(target.magnification)} ({way_up(target.magnification)})\n"
    + "Light:  from {source}, {width} the first lens\n\n"
    + indented_table(rows, [:left, :right, :right, :right])
}

fn way_up(magnification: Surd) -> Str {
  if magnification.sign() > 0 { "upright" } else { "upside down" }
}

fn summary(offers: [Offer]) -> Text {
  if offers.is_empty() { return "No arrangement fits." }

  clear_count = offers.count(offer => offer.light.clears())
  clipped_count = offers.size - clear_count
  "Found {offers.size.with_noun("arrangement", "arrangements")}: "
    + "{clear_count.with_commas()} clear of every rim, {clipped_count.with_commas()} clipped."
}

fn tolerance_summary(standings: [Standing]) -> Text {
  clear_count = standings.count(standing => standing is :within_and_clear)
  clipped_count = standings.count(standing => standing is :within_but_clipped)
  "Within tolerance: {clear_count.with_commas()} clear of every rim, "
    + "{clipped_count.with_commas()} clipped."
}

fn describe_offer(number: Int, offer: Offer, field: NonNegative, error: Positive) -> Text {
  // Each part is about this offer.
  claim before verdict_on(lit) { lit == offer.light }
  claim before gap_rows(shown) { shown == offer.arrangement.layout }
  claim before light_table(shown, lit) { shown == offer.arrangement.layout and lit == offer.light }
  claim before whole_object.limit_of(shown, size) {
    shown == offer.arrangement.layout and size == field
  }

  claim before travel_note(_, travel) { offer.travel == travel }
  claim before error_table(built, size) { built == offer.arrangement and size == error }

  layout = offer.arrangement.layout
  order = names(layout.lenses).join(" ")
  verdict = verdict_on(offer.light)
  var gaps = indented_table(gap_rows(layout), [:left, :right])
  gaps.add(length_note(offer.arrangement.target, layout))
  if offer.travel is some(travel) { gaps.add(travel_note(layout, travel)) }

  var rims = light_table(layout, offer.light)
  if not field.is_zero() { rims.add(whole_object_note(layout, field)) }

  "Arrangement {number}: {order}, {verdict}\n\n{gaps}\n{rims}\n"
    + error_table(offer.arrangement, error)
}

fn verdict_on(lit: Light) -> Str {
  claim (result == "the light clears every rim") == lit.clears()

  if lit.clears() { "the light clears every rim" } else { "the light is CLIPPED" }
}

fn gap_rows(layout: Layout) -> List<List<Text>> {
  // Under the headings, the "exactly" column has each gap in order, and then their total.
  claim result.size == layout.gaps.size + 2
  claim every gap, distance in layout.gaps { says_exactly(result[gap + 1], distance.number()) }
  claim says_exactly(result[result.size - 1], total(layout.gaps))

  var rows: List<List<Text>> = [["gap", "mm", "exactly"]]
  for gap, distance in layout.gaps {
    rows.push([gap_name(names(layout.lenses), gap), millimeters(distance), exact(distance)])
  }

  rows.push(["overall", millimeters(layout.length()), exact(layout.length())])
  rows
}

spec fn says_exactly(row: [Text], length: Number) -> Bool {
  row.size == 3 and printed_meaning(row[2]) == length
}

fn length_note(target: Target, layout: Layout) -> Text {
  excess = layout.length().minus(target.length)
  if excess.is_zero() { return "" }

  way = if excess.sign() > 0 { "longer" } else { "shorter" }
  "  That's {exact(excess.abs())} mm {way} than was asked for, within the slack.\n"
}

fn travel_note(layout: Layout, travel: Travel) -> Text {
  [first, second, third] = names(layout.lenses) else panic("it takes three lenses to slide")
  clears = match travel.clears {
    some(span) => "The light clears from {exact(span.low)} to {exact(span.high)} mm."
    none => "The light is clipped wherever they are."
  }

  "  {second} and {third} can slide together: {first} to {second} may be "
    + "{exact(travel.fits.low)} to {exact(travel.fits.high)} mm.\n  {clears}\n"
}

fn light_table(layout: Layout, lit: Light) -> Text {
  // Under the headings, each lens has its own name and its own verdict.
  claim before indented_table(shown, _) {
    shown.size == layout.lenses.size + 1
      and every at in 0..layout.lenses.size { gives_verdict(shown[at + 1], layout, lit, at) }
  }

  var rows: List<List<Text>> = [["lens", "light", "diameter", "rim"]]
  for at, lens in layout.lenses {
    passage = lit.passages[at]
    verdict = if passage.clears { "clear" } else { "CLIPS" }
    rows.push([lens.name, millimeters(passage.width), exact(lens.diameter), verdict])
  }

  indented_table(rows, [:left, :right, :right])
    + limit_note(layout, lit.is_stop, "the object's center", lit.widest_beam)
}

spec fn gives_verdict(row: [Text], layout: Layout, lit: Light, at: Int) -> Bool {
  row.size == 4
    and layout.lenses.get(at)?.name == row[0]
    and lit.passages.get(at)?.clears == (row[3] == "clear")
}

fn whole_object_note(layout: Layout, field: NonNegative) -> Text {
  match whole_object.limit_of(layout, field) {
    :widest_beam(width, is_grazed) => limit_note(layout, is_grazed, "the whole object", width)
    :no_beam(always_clips) => "  {lenses_that("clip", layout, always_clips)} "
      + "the light from the object's edge, however narrow the beam.\n"
  }
}

fn limit_note(layout: Layout, is_named: [Bool], source: Str, width: Surd) -> Text {
  "  {lenses_that("limit", layout, is_named)} the light from {source} "
    + "to {millimeters(width)} mm at {layout.lenses[0].name}.\n"
}

// Gives "L1 limits", or "L1 and L2 limit".
fn lenses_that(verb: Str, layout: Layout, is_named: [Bool]) -> Text {
  named = picked_names(layout, is_named)
  "{named.join(" and ")} {verb}{if named.size == 1 { "s" } else { "" }}"
}

fn picked_names(layout: Layout, is_named: [Bool]) -> List<Text> {
  var named = List<Text>()
  for at, lens in layout.lenses {
    if is_named[at] { named.push(lens.name) }
  }

  named
}

fn error_table(built: Arrangement, error: Positive) -> Text {
  lens_names = names(built.layout.lenses)
  var rows: List<List<Text>> = [["spacing error", "mm", "focus moves, mm", "size changes, %"]]
  changes = [error, error.negated()]
  for gap in 0..lens_names.size {
    for change in changes {
      amount = if change.sign() > 0 { "+{exact(change)}" } else { exact(change) }
      rows.push([gap_name(lens_names, gap), amount] + effect_cells(built, gap, change))
    }
  }

  indented_table(rows, [:left, :right, :right, :right])
}

fn effect_cells(built: Arrangement, gap: Size, change: Rational) -> List<Text> {
  require gap < built.layout.lenses.size

  // If a row has just its two numbers, and no warning, then a screen can go where the image is.
  claim if result.size == 2 { leaves_room_for_screen(built.layout, gap, change.number()) }

  match spacing_errors.effect_of(built, gap, change) {
    :moves(image) => moved_cells(image, built.target)
    :gap_closes => ["the gap closes"]
    :no_focus => ["to infinity"]
  }
}

fn moved_cells(image: MovedImage, target: Target) -> List<Text> {
  var changes = List<Text>()
  if image.is_virtual { changes.push("virtual") }
  if image.is_flipped { changes.push(way_up(target.magnification.negated())) }

  var warnings = List<Text>()
  if not changes.is_empty() { warnings.push("turns {changes.join(" and ")}") }
  if image.is_in_mount { warnings.push("inside the mount") }

  var cells: List<Text> = [signed(image.shift, 4), percentage(image.growth)]
  if not warnings.is_empty() { cells.push(warnings.join(", ")) }
  cells
}

// What ends an arrangement: its spacers and its iris, if they were asked for.
fn building_notes(choices: Choices) -> Text {
  // Each line is about what was chosen, and the iris's follows the cut that it's set for.
  claim before describe_cut(shown) { choices.spacers is some(chosen) and shown == chosen.cut }
  claim before tolerance_verdict(judged) {
    choices.spacers?.has_limit == true and describe_cut(judged) returned _
  }

  claim before iris_note(shown) {
    shown == choices.iris
      and if choices.spacers is some(chosen) { describe_cut(chosen.cut) returned _ } else { true }
  }

  spacers = if choices.spacers is some(chosen) { "\n{spacer_note(chosen)}" } else { "" }
  spacers + iris_note(choices.iris)
}

fn spacer_note(chosen: SpacerChoice) -> Text {
  lines = describe_cut(chosen.cut)
  if chosen.has_limit { "{lines}  {tolerance_verdict(chosen.cut)}\n" } else { lines }
}

fn describe_cut(best: Cut?) -> Text {
  claim before clearance(layout, lit) { best?.layout == layout and best?.light == lit }

  cut = best else return "  No spacers form a usable image.\n"
  lens_names = names(cut.layout.lenses)
  last = lens_names[lens_names.size - 1]
  lengths =
    List.filled_by(cut.spacers.size, at => { "{exact(cut.spacers[at])} mm after {lens_names[at]}" })

  "  Spacers: {lengths.join(", ")}.\n"
    + "  As cut: magnification {rounded(cut.magnification, 4)}, "
    + "image {millimeters(cut.layout.gaps[lens_names.size])} mm behind {last}, "
    + "overall {millimeters(cut.layout.length())} mm, {clearance(cut.layout, cut.light)}.\n"
    + "  At worst: {at_worst(cut.worst, last)}.\n"
}

fn at_worst(worst: Spread?, last_lens: Str) -> Text {
  spread = worst else return "the image is lost"
  "size {percentage(spread.growth.least)}% to {percentage(spread.growth.greatest)}%, "
    + "image {millimeters(spread.behind.least)} to {millimeters(spread.behind.greatest)} mm "
    + "behind {last_lens}"
}

fn clearance(layout: Layout, lit: Light) -> Text {
  claim (result == "clear of every rim") == lit.clears()

  if lit.clears() { return "clear of every rim" }

  clipping = picked_names(layout, lit.passages.map(passage => not passage.clears))
  "CLIPPED by {clipping.join(" and ")}"
}

fn tolerance_verdict(best: Cut?) -> Str {
  claim (result == "It's within tolerance.") == (best?.is_within == true)

  is_within = best is some(cut) and cut.is_within
  if is_within { "It's within tolerance." } else { "It's NOT within tolerance." }
}

fn iris_note(choice: IrisChoice?) -> Text {
  // The line gives the chosen setting in full, and says that none will do just when that was found.
  claim (result == "") == (choice is none)
  claim (result == "\n  Iris: no setting will do.\n") == (choice is some(:no_setting))
  claim if choice is some(:set_to(setting)) {
    result == "\n  Iris: at {exact(setting)} mm, the light clears every rim.\n"
  }

  match choice {
    some(:set_to(setting)) => "\n  Iris: at {exact(setting)} mm, the light clears every rim.\n"
    some(:no_setting) => "\n  Iris: no setting will do.\n"
    none => ""
  }
}

// Of the report's parts that are given the whole request, --iris changes only the end of an
// arrangement, and only by adding its note.
pub proof fn iris_only_adds_its_note(request: Request, offers: [Offer], planned: Arrangement) {
  spec without = Request { ..request, iris: none }

  claim heading(request) == heading(without)
  claim rank(offers, request) == rank(offers, without)
  claim if building_notes(building.choose(planned, without)) returns plain {
    if building.choose(planned, request) returns choices {
      if building_notes(choices) returns notes { notes == plain + iris_note(choices.iris) }
    }
  }
}

fn explanation(rejection: Rejection) -> Text {
  match rejection.reason {
    :no_spacing => "no spacing forms this image"
    :too_tight(gap, distance, _) if gap == rejection.names.size and distance.sign() < 0 => {
      "the image would be virtual, {millimeters(distance.abs())} mm before the last lens"
    }
    :too_tight(gap, distance, needed) => {
      "{gap_name(rejection.names, gap)} would be {millimeters(distance)} mm, "
        + "and the mounts need {exact(needed)}"
    }
    :never_fits => "the last two can slide, but the mounts don't fit anywhere"
    :wrong_length(length) =>
      "it fits, but at a length of {millimeters(length)} mm (exactly {exact(length)})"
  }
}

fn names(lenses: [Lens]) -> List<Text> { lenses.map(lens => lens.name) }

fn gap_name(lens_names: [Text], gap: Size) -> Text {
  start = if gap == 0 { "object" } else { lens_names[gap - 1] }
  end = if gap == lens_names.size { "image" } else { lens_names[gap] }
  "{start} to {end}"
}

fn millimeters(length: Surd) -> Text { rounded(length, 3) }

fn percentage(share: Surd) -> Text { signed(share.times(Surd.of(100)), 4) }

fn indented_table(rows: [List<Text>], alignments: [unicode.Align]) -> Text {
  unicode.format_table(rows, alignments).lines().map(line => "  {line}\n").join("")
}
