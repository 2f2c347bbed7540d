// Words what ends an arrangement: its spacers and its iris, if they were asked for.
import ../building { Choices, IrisChoice, SpacerChoice }
import ../light { Light }
import ../numerals { exact, rounded }
import ../optics { Layout }
import ../spacers { Cut }
import ../worst_case { Spread }
import ./words { millimeters, names, percentage, picked_names }

pub fn building_notes(choices: Choices) -> Text {
  // Each line is about what was chosen, and the iris's follows the cut that it's set for.
  claim before describe_cut(shown) { choices.spacers is some(chosen) and shown == chosen.cut }
  claim before tolerance_verdict(judged) {
    choices.spacers?.has_limit == true and describe_cut(judged) returned _
  }

  claim before iris_note(shown) {
    shown == choices.iris
      and if choices.spacers is some(chosen) { describe_cut(chosen.cut) returned _ } else { true }
  }

  spacers = if choices.spacers is some(chosen) { "\n{spacer_note(chosen)}" } else { "" }
  spacers + iris_note(choices.iris)
}

fn spacer_note(chosen: SpacerChoice) -> Text {
  lines = describe_cut(chosen.cut)
  if chosen.has_limit { "{lines}  {tolerance_verdict(chosen.cut)}\n" } else { lines }
}

fn describe_cut(best: Cut?) -> Text {
  claim before clearance(layout, lit) { best?.layout == layout and best?.light == lit }

  cut = best else return "  No spacers form a usable image.\n"
  lens_names = names(cut.layout.lenses)
  last = lens_names[lens_names.size - 1]
  lengths =
    List.filled_by(cut.spacers.size, at => { "{exact(cut.spacers[at])} mm after {lens_names[at]}" })

  "  Spacers: {lengths.join(", ")}.\n"
    + "  As cut: magnification {rounded(cut.magnification, 4)}, "
    + "image {millimeters(cut.layout.gaps[lens_names.size])} mm behind {last}, "
    + "overall {millimeters(cut.layout.length())} mm, {clearance(cut.layout, cut.light)}.\n"
    + "  At worst: {at_worst(cut.worst, last)}.\n"
}

fn at_worst(worst: Spread?, last_lens: Str) -> Text {
  spread = worst else return "the image is lost"
  "size {percentage(spread.growth.least)}% to {percentage(spread.growth.greatest)}%, "
    + "image {millimeters(spread.behind.least)} to {millimeters(spread.behind.greatest)} mm "
    + "behind {last_lens}"
}

fn clearance(layout: Layout, lit: Light) -> Text {
  claim (result == "clear of every rim") == lit.clears()

  if lit.clears() { return "clear of every rim" }

  clipping = picked_names(layout, lit.passages.map(passage => not passage.clears))
  "CLIPPED by {clipping.join(" and ")}"
}

fn tolerance_verdict(best: Cut?) -> Str {
  claim (result == "It's within tolerance.") == (best?.is_within == true)

  is_within = best is some(cut) and cut.is_within
  if is_within { "It's within tolerance." } else { "It's NOT within tolerance." }
}

pub fn iris_note(choice: IrisChoice?) -> Text {
  // The line gives the chosen setting in full, and says that none will do just when that was found.
  claim (result == "") == (choice is none)
  claim (result == "\n  Iris: no setting will do.\n") == (choice is some(:no_setting))
  claim if choice is some(:set_to(setting)) {
    result == "\n  Iris: at {exact(setting)} mm, the light clears every rim.\n"
  }

  match choice {
    some(:set_to(setting)) => "\n  Iris: at {exact(setting)} mm, the light clears every rim.\n"
    some(:no_setting) => "\n  Iris: no setting will do.\n"
    none => ""
  }
}
