import ./light { Beam }
import ./samples { number, stock, target_of }
import ./search
import ./spacers { Cutting }

test "those within tolerance come first, clear and then clipped, each in the search's order" {
  job = Request {
    stock: stock([30, 50, 75, 100, 150, -50, -100]),
    target: target_of(80, "-2", 350),
    beam: Beam { field: number("5"), width: number("15") },
    error: number("0.1"),
    cutting: Cutting { step: number("0.5"), size_within: number("1") },
    lists_rejected: false,
  }

  offers = search.search(job.stock, job.target, job.beam).offers
  ranking = rank(offers, job)
  standings = ranking.standings else panic("there's a limit")
  positions = List.filled_by(offers.size, at => Size(at))
  groups = [Standing.within_and_clear, :within_but_clipped, :not_within].map(
    standing => positions.filter(at => standings[at] == standing)
  )
  expect groups.all(group => group.size > 1)
  expect ranking.order == groups[0] + groups[1] + groups[2] and ranking.order != positions

  unlimited = rank(offers, Request { ..job, cutting: Cutting { step: number("0.5") } })
  expect unlimited.order == positions and unlimited.standings is none
}
