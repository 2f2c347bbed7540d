import ./light { Beam }
import ./samples { number, stock, target_of }

// Round numbers meet the cases that random ones miss: parallel light, a lens at a focus, double
// roots, telescopes, and errors that lose the focus. `judge` panics at any wrong solution.
test "every small job with round numbers gets a report" {
  set_time_limit(120s)
  lenses = stock([25, 50, 50, 100, -25, -50])
  var offered = 0, sliding = 0
  for object_distance in [25, 50, 100] {
    for magnification in ["-2", "-1", "-1/2", "1/2", "1", "2"] {
      for length in [150, 200, 300, 400] {
        job = Request {
          stock: lenses,
          target: target_of(object_distance, magnification, length),
          beam: Beam { field: number("5"), width: none },
          error: number("25"),
          lists_rejected: true,
        }

        findings = search.search(job.stock, job.target, job.beam)
        var output = List<u8>()
        write(job, findings, piece => output.extend(piece))
        expect output.utf8_lossy().count("\nArrangement ") == findings.offers.size
        offered += findings.offers.size
        sliding += findings.offers.count(offer => offer.travel is not none)
      }
    }
  }

  expect offered > 500 and sliding > 0
}

test "each tight gap has its own name, and only an image before the last lens is virtual" {
  (lens_names, gap, name) = each(
    ("A B", 0, "object to A"),
    ("A B", 1, "A to B"),
    ("A B", 2, "B to image"),
    ("C A B", 0, "object to C"),
    ("C A B", 1, "C to A"),
    ("C A B", 2, "A to B"),
    ("C A B", 3, "B to image"),
  )

  distance = each("-0.001", "0.000", "0.001")
  reason: search.Reason = :too_tight(gap, number(distance), number("2.5"))
  said = explanation(Rejection { names: lens_names.words().map(word => "{word}"), reason })
  if name == "B to image" and distance == "-0.001" {
    expect said == "the image would be virtual, 0.001 mm before the last lens"
  } else {
    expect said == "{name} would be {distance} mm, and the mounts need 2.5"
  }
}
