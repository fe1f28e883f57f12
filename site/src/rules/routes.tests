fn priced(bridges: [(Island, Island, Coins)]) -> Prices {
  Map.of(bridges, ((a, b, toll)) => (Span(a, b), toll))
}

test "a long cheap way beats a short dear one, in either direction" {
  prices = priced([(0, 3, 7), (0, 1, 2), (1, 2, 2), (2, 3, 2)])
  expect best_route(prices, 0, 3) == [0, 1, 2, 3]
  expect best_route(prices, 3, 0) == [3, 2, 1, 0]
}

test "a tie goes by the alphabet, whichever bridges were built first" {
  bridges: List<(Island, Island, Coins)> = [(0, 2, 1), (2, 3, 3), (0, 3, 4), (0, 1, 3), (1, 3, 1)]
  expect best_route(priced(bridges), 0, 3) == [0, 1, 3]
  expect best_route(priced(bridges.reversed()), 0, 3) == [0, 1, 3]
}

test "there's no route between islands that no bridges join" {
  expect best_route(priced([]), 0, 1) is none
  expect best_route(priced([(0, 1, 1), (2, 3, 1)]), 0, 3) is none
}

test "the route from an island to itself crosses nothing" {
  expect best_route(priced([(0, 1, 1)]), 1, 1) == [1]
}

test "a route can stop at every island, among all the bridges that there could be" {
  var prices: Prices = Map()
  for far in reverse 0..most_islands {
    for near in 0..far { prices[Span(near, far)] = (far - near) * (far - near) }
  }

  expect best_route(prices, 0, most_islands - 1)?.size == most_islands
}

// Few islands and few prices make ties common.
type NearIsland = Int where 0 <= it < 6
type SmallToll = Int where 1 <= it <= 3

// Lists each way to finish a route that visits no island twice, with its cost.
fn all_routes(
  prices: Prices,
  stops: List<Island>,
  paid: Int,
  to: Island,
) -> List<(Int, List<Island>)> {
  here = stops[stops.size - 1]
  if here == to { return [(paid, stops)] }
  var found = List<(Int, List<Island>)>()
  for next in 0..most_islands {
    if not stops.has(next) and prices.get(Span(here, next)) is some(toll) {
      found.append(all_routes(prices, stops + [next], paid + toll, to))
    }
  }

  found
}

test "the search agrees with trying every route" (
  bridges: List<(NearIsland, NearIsland, SmallToll)>,
  from: NearIsland,
  to: NearIsland,
) {
  var prices: Prices = Map()
  for (a, b, toll) in bridges { prices[Span(a, b)] = toll }
  expect best_route(prices, from, to)
    == all_routes(prices, [from], 0, to).min().map(found => found.1)
}
