import ../samples { number }

test "each tight gap has its own name, and only an image before the last lens is virtual" {
  (lens_names, gap, name) = each(
    ("A B", 0, "object to A"),
    ("A B", 1, "A to B"),
    ("A B", 2, "B to image"),
    ("C A B", 0, "object to C"),
    ("C A B", 1, "C to A"),
    ("C A B", 2, "A to B"),
    ("C A B", 3, "B to image"),
  )

  distance = each("-0.001", "0.000", "0.001")
  reason: search.Reason = :too_tight(gap, number(distance), number("2.5"))
  said = explanation(Rejection { names: lens_names.words().map(word => "{word}"), reason })
  if name == "B to image" and distance == "-0.001" {
    expect said == "the image would be virtual, 0.001 mm before the last lens"
  } else {
    expect said == "{name} would be {distance} mm, and the mounts need 2.5"
  }
}
