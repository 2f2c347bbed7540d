// Decides the order in which the arrangements are shown, and how many are.
//
// This is the whole rule. Each part of it only settles the ties that those above it leave.
// 1. If the user gave a limit, those whose cut is within tolerance and clear come first, then those
//    whose cut is within tolerance but clipped, and then the rest.
// 2. Those that clear every rim at their exact gaps come before those that are clipped.
// 3. A wider beam from the whole object comes first. No beam counts as one of no width.
// 4. A wider beam from the object's center comes first.
// 5. They stay as the search found them, with the pairs first, in the stock's order.
import big { Integer }
import ./numerals
import ./request { Request }
import ./search { Offer }
import ./spacers { Standing, best_cut }
import ./surd { NonNegative }
import ./whole_object

pub data Ranking {
  order: List<Size>,           // Positions among the offers, best first.
  standings: List<Standing>?,  // One for each offer, if the user gave a limit.
}

// The cuts aren't kept, since that would take as much memory again as the offers do.
pub fn rank(offers: [Offer], request: Request) -> Ranking {
  // Each offer has one place, and only a limit can move it from the one that its light gives it.
  claim is_permutation(result.order, range_list(0, offers.size))
  claim (result.standings is none) == (request.cutting?.has_limit() != true)
  claim if result.standings is none { result.order == order_by_light(offers, request.beam.field) }

  var order = order_by_light(offers, request.beam.field)
  if request.cutting is some(cutting) and cutting.has_limit() {
    standings: List<Standing> = offers.map(offer => {
      best_cut(offer.arrangement, request.beam, request.error, cutting)?.standing() else :not_within
    })

    // The sort is stable, so each group stays in order of its light.
    order.sort_by_int(at => Int(standings[at]))
    return Ranking { order, standings }
  }

  Ranking { order, standings: none }
}

// Parts 2 to 5 of the rule.
pub fn order_by_light(offers: [Offer], field: NonNegative) -> List<Size> {
  claim is_permutation(result, range_list(0, offers.size))

  merits = offers.map(offer => Merit.of(offer, field))
  var order = List.filled_by(offers.size, at => Size(at))
  order.sort_with((a, b) => merits[a].beats(merits[b]))
  order
}

// The widest beams from the whole object and from its center are in micrometers, since two offers
// have different square roots.
data Merit { clears: Bool, whole: Integer, center: Integer }

fn Merit.of(offer: Offer, field: NonNegative) -> Merit {
  center = numerals.rounded_units(offer.light.widest_beam, 3)
  whole = if field.is_zero() {
    center
  } else {
    numerals.rounded_units(whole_object.limit_of(offer.arrangement.layout, field).width(), 3)
  }

  Merit { clears: offer.light.clears(), whole, center }
}

fn Merit.beats(self, rival: Merit) -> Bool {
  if @clears != rival.clears { return @clears }
  wider = @whole.compare(rival.whole)
  if wider != 0 { wider > 0 } else { @center.compare(rival.center) > 0 }
}

// How many of the arrangements that were found are shown.
pub fn shown_count(found: Size, top: Integer?) -> Size {
  claim result == if top is some(most) { min(found, most.value()) } else { found }

  most = top else return found
  if most.compare(Integer.from_int(found)) >= 0 { return found }
  most.to_int() else panic("it's less than a list's size")
}
