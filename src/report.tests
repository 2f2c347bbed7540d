import ./light { Beam }
import ./samples { number, stock, target_of }

// Round numbers meet the cases that random ones miss: parallel light, a lens at a focus, double
// roots, telescopes, and errors that lose the focus. `judge` panics at any wrong solution.
test "every small job with round numbers gets a report" {
  set_time_limit(120s)
  lenses = stock([25, 50, 50, 100, -25, -50])
  var offered = 0, sliding = 0
  for object_distance in [25, 50, 100] {
    for magnification in ["-2", "-1", "-1/2", "1/2", "1", "2"] {
      for length in [150, 200, 300, 400] {
        job = Request {
          stock: lenses,
          target: target_of(object_distance, magnification, length),
          beam: Beam { field: number("5"), width: none },
          error: number("25"),
          lists_rejected: true,
        }

        findings = search.search(job.stock, job.target, job.beam)
        var output = List<u8>()
        write(job, findings, piece => output.extend(piece))
        expect output.utf8_lossy().count("\nArrangement ") == findings.offers.size
        offered += findings.offers.size
        sliding += findings.offers.count(offer => offer.travel is not none)
      }
    }
  }

  expect offered > 500 and sliding > 0
}
