// Finds the cheapest route between two islands. A route is the list of islands that it stops at.
import ./islands { Island, Span, most_islands }

// No bridge is free, so a cheapest route never goes round in a circle.
pub type Coins = Int where it >= 1

// The toll that's posted at each bridge.
pub type Prices = Map<Span, Coins>

pub spec fn is_route(prices: Prices, stops: [Island], from: Island, to: Island) -> Bool {
  if stops.is_empty() or stops[0] != from { return false }
  if stops.size == 1 { return from == to }
  prices.has(Span(from, stops[1])) and is_route(prices, stops[1..], stops[1], to)
}

pub fn crosses(stops: [Island], span: Span) -> Bool {
  claim result == any i in 1..stops.size { Span(stops[i - 1], stops[i]) == span }

  for i in 1..stops.size {
    if Span(stops[i - 1], stops[i]) == span { return true }
  }

  false
}

pub spec fn cost(prices: Prices, stops: [Island]) -> Int {
  claim result >= 0

  if stops.size < 2 { return 0 }
  toll = prices.get(Span(stops[0], stops[1])) else return 0
  toll + cost(prices, stops[1..])
}

// Whether `a` is `b`, or would come before it in a dictionary.
pub spec fn sorts_first(a: [Island], b: [Island]) -> Bool {
  if a.is_empty() { return true }
  if b.is_empty() { return false }
  a[0] < b[0] or (a[0] == b[0] and sorts_first(a[1..], b[1..]))
}

// A goat prefers the cheaper route, and settles a tie by the alphabet.
pub spec fn is_preferred(prices: Prices, a: [Island], b: [Island]) -> Bool {
  cost(prices, a) < cost(prices, b) or (cost(prices, a) == cost(prices, b) and sorts_first(a, b))
}

pub spec fn is_best_route(prices: Prices, stops: [Island], from: Island, to: Island) -> Bool {
  opaque

  is_route(prices, stops, from, to) and every other: List<Island> {
    if is_route(prices, other, from, to) { is_preferred(prices, stops, other) }
  }
}

pub spec fn is_cut_off(prices: Prices, from: Island, to: Island) -> Bool {
  every stops: List<Island> { not is_route(prices, stops, from, to) }
}

pub fn best_route(prices: Prices, from: Island, to: Island) -> List<Island>? {
  claim if result is some(stops) { is_best_route(prices, stops, from, to) }
  claim if result is none { is_cut_off(prices, from, to) }
  claim terminates

  // Only a sum too large for 64 bits could stop the search, which recurses once for each island.
  claim never panics except [lower_fare, "deep recursion"]

  fares = fares_to(prices, to)
  if fares[from] is none {
    prove every other: List<Island> { not is_route(prices, other, from, to) } by {
      no_route_beats_the_fare(prices, fares, other, from, to)
    }

    return none
  }

  stops = follow_fares(prices, fares, from, to)
  prove every other: List<Island> {
    if is_route(prices, other, from, to) { is_preferred(prices, stops, other) }
  } by {
    // Our route costs no more than the fare, and the other costs no less, so at best it's a tie.
    no_route_beats_the_fare(prices, fares, other, from, to)
    first_turns_win_ties(prices, fares, stops, other, from, to)
  }

  stops
}

// Ties are settled consistently, since the same prices never leave a goat two best routes.
pub proof fn only_one_route_is_best(
  prices: Prices,
  a: List<Island>,
  b: List<Island>,
  from: Island,
  to: Island,
) {
  claim if is_best_route(prices, a, from, to) and is_best_route(prices, b, from, to) { a == b }

  only_equals_sort_both_ways(a, b)
}

proof fn only_equals_sort_both_ways(a: [Island], b: [Island]) {
  claim if sorts_first(a, b) and sorts_first(b, a) { a == b }

  if a.size > 0 and b.size > 0 { only_equals_sort_both_ways(a[1..], b[1..]) }
}

// The same bridges are for hire, and none is cheaper than it was.
pub spec fn are_no_lower(later: Prices, earlier: Prices) -> Bool {
  every span: Span {
    later.has(span) == earlier.has(span) and (later.get(span) else 0) >= (earlier.get(span) else 0)
  }
}

pub proof fn no_route_is_cheaper(
  later: Prices,
  earlier: Prices,
  stops: [Island],
  from: Island,
  to: Island,
) {
  require are_no_lower(later, earlier)
  claim is_route(later, stops, from, to) == is_route(earlier, stops, from, to)
  claim cost(later, stops) >= cost(earlier, stops)

  if stops.size > 1 {
    no_route_is_cheaper(later, earlier, stops[1..], stops[1], to)
  }
}

proof fn same_tolls_cost_the_same(later: Prices, earlier: Prices, stops: [Island]) {
  require every i in 1..stops.size {
    later.get(Span(stops[i - 1], stops[i])) == earlier.get(Span(stops[i - 1], stops[i]))
  }

  claim cost(later, stops) == cost(earlier, stops)

  if stops.size > 1 { same_tolls_cost_the_same(later, earlier, stops[1..]) }
}

// If only other bridges have grown dearer, the best route is still the best, and still wins its
// ties.
pub proof fn best_route_stays_best(
  later: Prices,
  earlier: Prices,
  best: [Island],
  from: Island,
  to: Island,
) {
  require are_no_lower(later, earlier) and is_best_route(earlier, best, from, to)
  require every span: Span {
    if crosses(best, span) { later.get(span) == earlier.get(span) }
  }

  claim is_best_route(later, best, from, to)

  // It costs what it did, and no rival costs less than it did.
  same_tolls_cost_the_same(later, earlier, best)
  prove every other: List<Island> {
    if is_route(later, other, from, to) { is_preferred(later, best, other) }
  } by {
    no_route_is_cheaper(later, earlier, other, from, to)
  }
}

// For each island, the least that's known to get a goat from there to its goal.
type Fares = [Int?; most_islands]

// Whether `budget` pays for the bridge to `next`, and for the fare from there.
fn can_go_by(prices: Prices, fares: Fares, here: Island, next: Island, budget: Int) -> Bool {
  prices.get(Span(here, next)) is some(toll)
    and fares[next] is some(rest)
    and 0 <= rest <= budget
    and toll <= budget - rest
}

// No fare is too low, since each one pays for some way onward.
spec fn are_enough(prices: Prices, fares: Fares, to: Island) -> Bool {
  fares[to] == 0 and every here: Island {
    if here != to and fares[here] is some(fare) {
      fare >= 0 and any next: Island { can_go_by(prices, fares, here, next, fare) }
    }
  }
}

// Going by `next` wouldn't lower the fare from `here`.
spec fn is_no_shortcut(prices: Prices, fares: Fares, here: Island, next: Island) -> Bool {
  if prices.get(Span(here, next)) is some(toll) and fares[next] is some(rest) {
    fares[here] is some(fare) and fare <= toll + rest
  }
}

spec fn are_settled(prices: Prices, fares: Fares) -> Bool {
  every here: Island {
    every next: Island { is_no_shortcut(prices, fares, here, next) }
  }
}

// This is Ford's method, which takes shortcuts until there are none left.
fn fares_to(prices: Prices, to: Island) -> Fares {
  claim are_enough(prices, result, to) and are_settled(prices, result)

  var fares: Fares = [none; most_islands]
  fares[to] = 0
  loop {
    invariant are_enough(prices, fares, to)
    decreases (fares.count(known => known is none), fares.sum(known => max(known else 0, 0)))

    (here, next, fare) = find_shortcut(prices, fares) else return fares
    fares[here] = fare
    prove can_go_by(prices, fares, here, next, fare)
  }
}

// Finds an island, a neighbor by which its fare would be lower, and that lower fare.
fn find_shortcut(prices: Prices, fares: Fares) -> (Island, Island, Int)? {
  claim if result is none { are_settled(prices, fares) }
  claim if result is some((here, next, fare)) {
    not is_no_shortcut(prices, fares, here, next)
      and prices.get(Span(here, next)) is some(toll)
      and fares[next] == fare - toll
  }

  for span, toll in prices {
    if lower_fare(fares[span.first], toll, fares[span.second]) is some(fare) {
      return (span.first, span.second, fare)
    }

    if lower_fare(fares[span.second], toll, fares[span.first]) is some(fare) {
      return (span.second, span.first, fare)
    }
  }

  none
}

fn lower_fare(known: Int?, toll: Coins, onward: Int?) -> Int? {
  fare = toll + try onward
  if known is some(least) and least <= fare { none } else { fare }
}

// At each stop, the route turns to the first island in the alphabet that keeps within the fare.
spec fn takes_first_turns(prices: Prices, fares: Fares, stops: [Island]) -> Bool {
  if stops.size < 2 { return true }
  fares[stops[0]] is some(fare)
    and can_go_by(prices, fares, stops[0], stops[1], fare)
    and (every next: Island {
      if can_go_by(prices, fares, stops[0], next, fare) { stops[1] <= next }
    })
    and takes_first_turns(prices, fares, stops[1..])
}

fn follow_fares(prices: Prices, fares: Fares, from: Island, to: Island) -> List<Island> {
  proved require are_enough(prices, fares, to) and fares[from] is not none
  claim is_route(prices, result, from, to) and takes_first_turns(prices, fares, result)
  claim fares[from] is some(fare) and cost(prices, result) <= fare
  decreases fares[from] else 0

  if from == to { return [from] }
  fare = fares[from] else panic("the island has a fare")
  for next in 0..most_islands {
    if can_go_by(prices, fares, from, next, fare) {
      var stops = follow_fares(prices, fares, next, to)
      spec rest = stops
      stops.insert(0, from)
      prove stops[1..] == rest
      return stops
    }
  }

  panic("every fare pays for some way onward")
}

proof fn no_route_beats_the_fare(
  prices: Prices,
  fares: Fares,
  stops: [Island],
  from: Island,
  to: Island,
) {
  require fares[to] == 0 and are_settled(prices, fares)
  claim if is_route(prices, stops, from, to) {
    fares[from] is some(fare) and fare <= cost(prices, stops)
  }

  if stops.size > 1 {
    no_route_beats_the_fare(prices, fares, stops[1..], stops[1], to)
  }
}

proof fn first_turns_win_ties(
  prices: Prices,
  fares: Fares,
  ours: [Island],
  other: [Island],
  from: Island,
  to: Island,
) {
  require are_enough(prices, fares, to) and are_settled(prices, fares)
  require is_route(prices, ours, from, to) and takes_first_turns(prices, fares, ours)
  require is_route(prices, other, from, to)
  claim if fares[from] == cost(prices, other) { sorts_first(ours, other) }

  if ours.size > 1 and other.size > 1 {
    no_route_beats_the_fare(prices, fares, other[1..], other[1], to)
    if ours[1] == other[1] {
      first_turns_win_ties(prices, fares, ours[1..], other[1..], ours[1], to)
    }
  }
}
