// The ways to pick two or three lenses from the stock. An order is a list of positions in it.
import ./optics { Lens }

// Two or three lenses from the stock, with none used twice.
pub spec fn is_order(order: [Size], count: Int) -> Bool {
  2 <= order.size <= 3 and every i, at in order {
    at < count and every j in 0..i { order[j] != at }
  }
}

pub spec fn is_picked(lenses: [Lens], stock: [Lens], order: [Size]) -> Bool {
  lenses.size == order.size
    and every place, at in order { at < stock.size and lenses[place] == stock[at] }
}

pub spec fn is_from_stock(lenses: [Lens], stock: [Lens]) -> Bool {
  opaque

  any order: List<Size> {
    is_order(order, stock.size) and is_picked(lenses, stock, order)
  }
}

// The pairs come first.
pub fn all_orders(count: Size) -> List<List<Size>> {
  claim every order in result { is_order(order, count) }
  claim every order: List<Size> {
    if is_order(order, count) { result.has(order) }
  }

  var pairs = List<List<Size>>(), triples = List<List<Size>>()
  for first in 0..count {
    for second in 0..count {
      invariant has_orders(pairs, triples, count, first, second)

      if second == first { continue }
      for third in 0..count {
        invariant every order: List<Size> {
          if is_order(order, count)
              and order is [a, b, c]
              and a == first
              and b == second
              and c < third {
            triples.has(order)
          }
        }

        if third != first and third != second { triples.push([first, second, third]) }
      }

      pairs.push([first, second])
    }
  }

  pairs + triples
}

// Whether the lists have every order that comes before those that begin with `first` and `second`.
spec fn has_orders(
  pairs: [List<Size>],
  triples: [List<Size>],
  count: Int,
  first: Int,
  second: Int,
) -> Bool {
  every order: List<Size> {
    if is_order(order, count) and (order[0] < first or (order[0] == first and order[1] < second)) {
      if order.size == 2 { pairs.has(order) } else { triples.has(order) }
    }
  }
}

// Whether two lenses differ only in name.
pub spec fn are_alike(a: Lens, b: Lens) -> Bool {
  a.focal_length.number() == b.focal_length.number()
    and a.diameter.number() == b.diameter.number()
    and a.mount.number() == b.mount.number()
}

// Whether the order passes over a lens that's free, for one like it that's listed later.
pub spec fn repeats(stock: [Lens], order: [Size]) -> Bool {
  any place in 0..order.size {
    any earlier in 0..order[place] { passes_over(stock, order, place, earlier) }
  }
}

spec fn passes_over(stock: [Lens], order: [Size], place: Int, earlier: Int) -> Bool {
  0 <= place < order.size
    and 0 <= earlier < order[place] < stock.size
    and are_alike(stock[earlier], stock[order[place]])
    and every before in 0..place { order[before] != earlier }
}

// Identical lenses are used in the order that they're listed, or each result would appear twice.
pub fn is_repeat(stock: [Lens], order: [Size]) -> Bool {
  claim if result { repeats(stock, order) }

  for place, at in order {
    for earlier in 0..at {
      if is_same_kind(stock[earlier], stock[at]) and not order[..place].has(earlier) { return true }
    }
  }

  false
}

fn is_same_kind(a: Lens, b: Lens) -> Bool {
  claim result == are_alike(a, b)

  a.focal_length.equals(b.focal_length)
    and a.diameter.equals(b.diameter)
    and a.mount.equals(b.mount)
}

pub spec fn stands_for(stock: [Lens], kept: [Size], order: [Size]) -> Bool {
  is_order(kept, stock.size)
    and is_order(order, stock.size)
    and kept.size == order.size
    and every place, at in order { are_alike(stock[kept[place]], stock[at]) }
}

// Skipping the repeats loses nothing, since each has lenses just like those of an order that's
// kept.
pub proof fn a_like_order_is_kept(stock: [Lens], order: List<Size>) {
  require is_order(order, stock.size)
  decreases (order[0], order[1], order[order.size - 1])
  claim any kept: List<Size> { stands_for(stock, kept, order) and not repeats(stock, kept) }

  prove every place in 0..order.size {
    every earlier: Size {
      if passes_over(stock, order, place, earlier) {
        any kept: List<Size> { stands_for(stock, kept, order) and not repeats(stock, kept) }
      }
    }
  } by {
    later = order[place]
    swapped =
      order.map(at => if at == later { earlier } else if at == earlier { later } else { at })
    a_like_order_is_kept(stock, swapped)
    prove every kept: List<Size> {
      if stands_for(stock, kept, swapped) { stands_for(stock, kept, order) }
    }
  }
}
