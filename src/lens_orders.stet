// The ways to pick two or three lenses from the stock. An order is a list of positions in it.
import ./optics { Lens }

// Two or three lenses from the stock, with none used twice.
pub spec fn is_order(order: [Size], count: Int) -> Bool {
  2 <= order.size <= 3 and every i, at in order {
    at < count and every j in 0..i { order[j] != at }
  }
}

pub spec fn is_picked(lenses: [Lens], stock: [Lens], order: [Size]) -> Bool {
  lenses.size == order.size
    and every place, at in order { at < stock.size and lenses[place] == stock[at] }
}

pub spec fn is_from_stock(lenses: [Lens], stock: [Lens]) -> Bool {
  opaque

  any order: List<Size> {
    is_order(order, stock.size) and is_picked(lenses, stock, order)
  }
}

// Whether two lenses differ only in name.
pub spec fn are_alike(a: Lens, b: Lens) -> Bool {
  a.focal_length.number() == b.focal_length.number()
    and a.diameter.number() == b.diameter.number()
    and a.mount.number() == b.mount.number()
}

// Whether the order passes over a lens that's free, for one like it that's listed later.
pub spec fn repeats(stock: [Lens], order: [Size]) -> Bool {
  any place in 0..order.size {
    any earlier in 0..order[place] { passes_over(stock, order, place, earlier) }
  }
}

spec fn passes_over(stock: [Lens], order: [Size], place: Int, earlier: Int) -> Bool {
  0 <= place < order.size
    and 0 <= earlier < order[place] < stock.size
    and are_alike(stock[earlier], stock[order[place]])
    and every before in 0..place { order[before] != earlier }
}

// Identical lenses are used in the order that they're listed, or each result would appear twice.
// The repeats are never built, since a stock with spares has vastly more of them. Pairs come first.
pub fn distinct_orders(stock: [Lens]) -> List<List<Size>> {
  claim every order in result { is_order(order, stock.size) and not repeats(stock, order) }
  claim every order: List<Size> {
    if is_order(order, stock.size) and not repeats(stock, order) { result.has(order) }
  }

  pairs = one_longer(one_longer([[]], stock, 0), stock, 1)
  pairs + one_longer(pairs, stock, 2)
}

// Whether the lens at this place is free, and is the first free one of its kind.
spec fn is_first_free(stock: [Lens], order: [Size], place: Int) -> Bool {
  0 <= place < order.size
    and order[place] < stock.size
    and (every before in 0..place { order[before] != order[place] })
    and every earlier in 0..order[place] { not passes_over(stock, order, place, earlier) }
}

// Whether these could be the first `size` lenses of an order that isn't a repeat.
spec fn is_start(order: [Size], stock: [Lens], size: Int) -> Bool {
  order.size == size and every place in 0..size { is_first_free(stock, order, place) }
}

spec fn are_all_starts(orders: [List<Size>], stock: [Lens], size: Int) -> Bool {
  (every order in orders { is_start(order, stock, size) }) and every order: List<Size> {
    if is_start(order, stock, size) { orders.has(order) }
  }
}

fn one_longer(starts: [List<Size>], stock: [Lens], size: Size) -> List<List<Size>> {
  proved require are_all_starts(starts, stock, size)
  claim are_all_starts(result, stock, size + 1)

  var longer = List<List<Size>>()
  for done, start in starts {
    invariant every order in longer { is_start(order, stock, size + 1) }

    for at in 0..stock.size {
      invariant every earlier in starts[..done] {
        has_followers(longer, stock, earlier, stock.size)
      }

      invariant has_followers(longer, stock, start, at)

      proof one_more_lens(stock, start, at)
      if can_follow(stock, start, at) { longer.push(start + [at]) }
    }
  }

  prove every order: List<Size> {
    if is_start(order, stock, size + 1) { longer.has(order) }
  } by {
    one_more_lens(stock, order[..size], order[size])
  }

  longer
}

// Whether the list has this start with each lens before `end` that can follow it.
spec fn has_followers(orders: [List<Size>], stock: [Lens], start: [Size], end: Int) -> Bool {
  every at: Size {
    if at < end and is_first_free(stock, start + [at], start.size) { orders.has(start + [at]) }
  }
}

proof fn one_more_lens(stock: [Lens], start: [Size], at: Size) {
  claim is_start(start + [at], stock, start.size + 1)
    == (is_start(start, stock, start.size) and is_first_free(stock, start + [at], start.size))
}

fn can_follow(stock: [Lens], start: [Size], at: Size) -> Bool {
  require at < stock.size
  claim result == is_first_free(stock, start + [at], start.size)

  if start.has(at) { return false }

  // Going backward finds a spare's twin soonest.
  for earlier in reverse 0..at {
    if not start.has(earlier) and is_same_kind(stock[earlier], stock[at]) { return false }
  }

  true
}

fn is_same_kind(a: Lens, b: Lens) -> Bool {
  claim result == are_alike(a, b)

  a.focal_length.equals(b.focal_length)
    and a.diameter.equals(b.diameter)
    and a.mount.equals(b.mount)
}

pub spec fn stands_for(stock: [Lens], kept: [Size], order: [Size]) -> Bool {
  is_order(kept, stock.size)
    and is_order(order, stock.size)
    and kept.size == order.size
    and every place, at in order { are_alike(stock[kept[place]], stock[at]) }
}

// Skipping the repeats loses nothing, since each has lenses just like those of an order that's
// kept.
pub proof fn a_like_order_is_kept(stock: [Lens], order: List<Size>) {
  require is_order(order, stock.size)
  decreases (order[0], order[1], order[order.size - 1])
  claim any kept: List<Size> { stands_for(stock, kept, order) and not repeats(stock, kept) }

  prove every place in 0..order.size {
    every earlier: Size {
      if passes_over(stock, order, place, earlier) {
        any kept: List<Size> { stands_for(stock, kept, order) and not repeats(stock, kept) }
      }
    }
  } by {
    later = order[place]
    swapped =
      order.map(at => if at == later { earlier } else if at == earlier { later } else { at })
    a_like_order_is_kept(stock, swapped)
    prove every kept: List<Size> {
      if stands_for(stock, kept, swapped) { stands_for(stock, kept, order) }
    }
  }
}
