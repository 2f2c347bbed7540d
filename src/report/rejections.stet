// Words why a candidate was rejected.
import ../numerals { exact }
import ../search { Rejection }
import ./words { gap_name, millimeters }

pub fn explanation(rejection: Rejection) -> Text {
  match rejection.reason {
    :no_spacing => "no spacing forms this image"
    :too_tight(gap, distance, _) if gap == rejection.names.size and distance.sign() < 0 => {
      "the image would be virtual, {millimeters(distance.abs())} mm before the last lens"
    }
    :too_tight(gap, distance, needed) => {
      "{gap_name(rejection.names, gap)} would be {millimeters(distance)} mm, "
        + "and the mounts need {exact(needed)}"
    }
    :never_fits => "the last two can slide, but the mounts don't fit anywhere"
    :wrong_length(length) =>
      "it fits, but at a length of {millimeters(length)} mm (exactly {exact(length)})"
  }
}
