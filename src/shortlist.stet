// Decides which arrangements are shown, and in what order.
import big { Integer }
import ./request { Request }
import ./search { Offer }
import ./spacers { Standing, best_cut }

pub data Ranking {
  order: List<Size>,           // Positions among the offers, best first.
  standings: List<Standing>?,  // One for each offer, if the user gave a limit.
}

// The cuts aren't kept, since that would take as much memory again as the offers do.
pub fn rank(offers: [Offer], request: Request) -> Ranking {
  // Each offer has one place, which only a limit can change.
  claim is_permutation(result.order, range_list(0, offers.size))
  claim (result.standings is none) == (request.cutting?.has_limit() != true)
  claim if result.standings is none { result.order == range_list(0, offers.size) }

  var order = List.filled_by(offers.size, at => Size(at))
  if request.cutting is some(cutting) and cutting.has_limit() {
    standings: List<Standing> = offers.map(offer => {
      best_cut(offer.arrangement, request.beam, request.error, cutting)?.standing() else :not_within
    })

    // The sort is stable, so each group keeps the search's order.
    order.sort_by_int(at => Int(standings[at]))
    return Ranking { order, standings }
  }

  Ranking { order, standings: none }
}

// How many of the arrangements that were found are shown.
pub fn shown_count(found: Size, top: Integer?) -> Size {
  claim result == if top is some(most) { min(found, most.value()) } else { found }

  most = top else return found
  if most.compare(Integer.from_int(found)) >= 0 { return found }
  most.to_int() else panic("it's less than a list's size")
}
