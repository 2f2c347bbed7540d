// Words the top of the report: the job, the stock, and the counts of what was found.
import ../numerals { exact }
import ../request { Request }
import ../search { Offer }
import ../spacers { Standing }
import ./words { indented_table, way_up }

pub fn describe_job(request: Request) -> Text {
  target = request.target
  field = request.beam.field
  source = if field.is_zero() { "the object's center" } else { "an object {exact(field)} mm wide" }
  width = if request.beam.width is some(given) { "{exact(given)} mm wide at" } else { "filling" }
  var rows: List<List<Text>> = [["lens", "focal length", "diameter", "mount"]]
  for lens in request.stock {
    rows.push([lens.name, exact(lens.focal_length), exact(lens.diameter), exact(lens.mount)])
  }

  "Object: {exact(target.object_distance)} mm before the first lens\n"
    + "Image:  {exact(target.length)} mm from the object, "
    + "magnification {exact(target.magnification)} ({way_up(target.magnification)})\n"
    + "Light:  from {source}, {width} the first lens\n\n"
    + indented_table(rows, [:left, :right, :right, :right])
}

pub fn summary(offers: [Offer]) -> Text {
  if offers.is_empty() { return "No arrangement fits." }

  clear_count = offers.count(offer => offer.light.clears())
  clipped_count = offers.size - clear_count
  "Found {offers.size.with_noun("arrangement", "arrangements")}: "
    + "{clear_count.with_commas()} clear of every rim, {clipped_count.with_commas()} clipped."
}

pub fn tolerance_summary(standings: [Standing]) -> Text {
  clear_count = standings.count(standing => standing is :within_and_clear)
  clipped_count = standings.count(standing => standing is :within_but_clipped)
  "Within tolerance: {clear_count.with_commas()} clear of every rim, "
    + "{clipped_count.with_commas()} clipped."
}
