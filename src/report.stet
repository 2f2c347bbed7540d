// Puts the report together. `ranking` and `building` make its choices, and the modules in report/
// word its parts.
import ./arrangement { Arrangement }
import ./building
import ./ranking { Ranking, order_by_light, rank, shown_count }
import ./report/ending { building_notes, iris_note }
import ./report/heading { describe_job, summary, tolerance_summary }
import ./report/rejections { explanation }
import ./report/tables { describe_offer }
import ./request { Request }
import ./search { Findings, Offer }

// Passes the report to `add` a piece at a time, since a large stock makes it long.
pub fn write<E>(request: Request, findings: Findings, add: fn([u8]) fails E) {
  proved require every offer in findings.offers {
    offer.answers(request.stock, request.target, request.beam)
  }

  // Only --top leaves an offer out, and each is shown with the user's own object and spacing error.
  claim if succeeds {
    describe_offer.calls.size == shown_count(findings.offers.size, request.top)
  }

  claim before describe_offer(number, offer, _, _) {
    by_light = order_by_light(findings.offers, request.beam.field)
    request.cutting?.has_limit() == true or findings.offers.get(by_light[number - 1]) == offer
  }

  claim before describe_offer(number, offer, field, error) {
    number == describe_offer.calls.size + 1
      and findings.offers.get(rank(findings.offers, request).order[number - 1]) == offer
      and field == request.beam.field
      and error == request.error
  }

  // The spacers and the iris are for the offer that they follow, with the user's own request.
  claim before building_notes(shown) {
    latest = rank(findings.offers, request).order[describe_offer.calls.size - 1]
    findings.offers.get(latest) is some(offer) and shown.are_true(offer.arrangement, request)
  }

  add(describe_job(request))
  add("\n{summary(findings.offers)}\n")
  Ranking { order, standings } = rank(findings.offers, request)
  if standings is some(judged) and not judged.is_empty() { add("{tolerance_summary(judged)}\n") }

  shown = shown_count(findings.offers.size, request.top)
  if shown < findings.offers.size {
    add("Showing the first {shown.with_commas()} of {findings.offers.size.with_commas()}.\n")
  }

  for at, position in order[..shown] {
    offer = findings.offers[position]
    add("\n{describe_offer(at + 1, offer, request.beam.field, request.error)}")
    add(building_notes(building.choose(offer.arrangement, request)))
  }

  if findings.rejections.is_empty() { return }

  count = findings.rejections.size.with_noun("candidate was", "candidates were")
  if request.lists_rejected {
    add("\n{count} rejected:\n")
    for rejection in findings.rejections {
      add("  {rejection.names.join(" ")}: {explanation(rejection)}\n")
    }
  } else {
    add("\n{count} rejected. Add --rejected to see why.\n")
  }
}

// Of the report's parts that are given the whole request, --iris changes only the end of an
// arrangement, and only by adding its note.
pub proof fn iris_only_adds_its_note(request: Request, offers: [Offer], planned: Arrangement) {
  spec without = Request { ..request, iris: none }

  claim describe_job(request) == describe_job(without)
  claim rank(offers, request) == rank(offers, without)
  claim if building_notes(building.choose(planned, without)) returns plain {
    if building.choose(planned, request) returns choices {
      if building_notes(choices) returns notes { notes == plain + iris_note(choices.iris) }
    }
  }
}
