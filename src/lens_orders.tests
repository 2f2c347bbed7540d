import ./samples { stock }
import ./surd { Surd }

fn tried(lenses: [Lens]) -> Text {
  distinct_orders(lenses).map(order => order.map(at => "{at + 1}").join("")).join(" ")
}

test "every order is tried once" {
  expect tried(stock([10, 20])) == "12 21"
  expect tried(stock([10, 20, 30])) == "12 13 21 23 31 32 123 132 213 231 312 321"
  expect distinct_orders(stock([10, 20, 30, 40, 50, 60])).size == 6 * 5 + 6 * 5 * 4
}

test "identical lenses aren't swapped, but each can be used" {
  expect tried(stock([10, 10, 10, 10])) == "12 123"
  expect tried(stock([10, 20, 10])) == "12 13 21 123 132 213"
}

test "a different diameter or mount makes a different lens" {
  (diameter, mount) = each((26, 5), (25, 6))
  other = Lens("L2", Surd.of(10), Surd.of(diameter), Surd.of(mount))
  expect tried(stock([10]) + [other]) == "12 21"
}
