// Facts about copies that flow along routes, which the proofs about markings use.
import ./network { Route }

// Whether as many copies leave each node as arrive there.
pub spec fn is_balanced(routes: [Route], copies: [Int]) -> Bool {
  copies.size == routes.size and every node: Int { surplus(routes, copies, node) == 0 }
}

// How many more copies arrive at the node than leave it.
pub spec fn surplus(routes: [Route], copies: [Int], node: Int) -> Int {
  last = routes.last() else return 0
  count = copies.get(routes.size - 1) else 0
  surplus(routes[..routes.size - 1], copies, node)
    + (if last.to == node { count } else { 0 })
    - (if last.from == node { count } else { 0 })
}

// Copies that are added to a route leave one of its ends, and arrive at the other.
pub proof fn adding_moves_surplus(routes: [Route], before: [Int], after: [Int], route: Int) {
  require 0 <= route < before.size, after.size == before.size, routes.size <= before.size
  require every other in 0..before.size { other == route or after[other] == before[other] }

  spec added = after[route] - before[route]
  claim every node: Int {
    surplus(routes, after, node)
      == surplus(routes, before, node)
        + (if route < routes.size and routes[route].to == node { added } else { 0 })
        - (if route < routes.size and routes[route].from == node { added } else { 0 })
  }

  if routes.size > 0 {
    adding_moves_surplus(routes[..routes.size - 1], before, after, route)
  }
}

// What a route's copies add to a region, which has a flag for each node.
pub spec fn carried_in(route: Route, count: Int, region: [Bool]) -> Int {
  (if region.get(route.to) == true { count } else { 0 })
    - (if region.get(route.from) == true { count } else { 0 })
}

spec fn inflow(routes: [Route], copies: [Int], region: [Bool]) -> Int {
  last = routes.last() else return 0
  inflow(routes[..routes.size - 1], copies, region)
    + carried_in(last, copies.get(routes.size - 1) else 0, region)
}

// Nothing piles up in a region. So if no other route can carry less into it than it does now, the
// route `entry` can't carry more.
pub proof fn a_closed_region_limits_its_entry(
  routes: [Route],
  now: [Int],
  other: [Int],
  region: [Bool],
  entry: Int,
) {
  require is_balanced(routes, now), is_balanced(routes, other), 0 <= entry < routes.size
  require every at, route in routes {
    at == entry or carried_in(route, other[at], region) >= carried_in(route, now[at], region)
  }

  claim carried_in(routes[entry], other[entry], region)
    <= carried_in(routes[entry], now[entry], region)

  regions_are_balanced(routes, now, region)
  regions_are_balanced(routes, other, region)
}

proof fn regions_are_balanced(routes: [Route], copies: [Int], region: [Bool]) {
  require is_balanced(routes, copies)

  claim inflow(routes, copies, region) == 0

  last_node_adds_its_surplus(routes, copies, region)
  if region.size > 0 {
    regions_are_balanced(routes, copies, region[..region.size - 1])
  }
}

proof fn last_node_adds_its_surplus(routes: [Route], copies: [Int], region: [Bool]) {
  claim inflow(routes, copies, region)
    == if region.last() is some(is_inside) {
      inflow(routes, copies, region[..region.size - 1])
        + if is_inside { surplus(routes, copies, region.size - 1) } else { 0 }
    } else {
      0
    }

  if routes.size > 0 {
    last_node_adds_its_surplus(routes[..routes.size - 1], copies, region)
  }
}
