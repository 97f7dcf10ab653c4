// Finds the markings of one face, as flows through a network.
import graph
import ./balance { a_closed_region_limits_its_entry, adding_moves_surplus, is_balanced, surplus }
import ./network { Network }

// How many copies of the face go along each route. As many leave each node as arrive, since copies
// are only ever added around a loop. It fits if each route has at least its known copies, and no
// more than it has room for.
pub type Marking { pub readonly face: Size, pub readonly copies: List<Int> }

// This has no copies anywhere, so it has yet to be fitted.
pub fn Marking.new(network: Network, face: Size) -> Marking {
  claim result.face == face and is_balanced(network.routes, result.copies)

  Marking { face, copies: List.filled(network.routes.size, 0) }
}

// Changes the marking until it fits. Returns false if no marking does.
pub fn Marking.fit(edit self, network: Network) -> Bool {
  proved require is_balanced(network.routes, @copies)
  claim @face == old @face and is_balanced(network.routes, @copies)
  claim result or every other: List<Int> { not network.admits(@face, other) }

  for route in 0..network.routes.size {
    while @copies[route] < network.known[@face][route] {
      if not @shift(network, route, 1) { return false }
    }

    while @copies[route] > network.room(@face, route) {
      if not @shift(network, route, -1) { return false }
    }
  }

  true
}

// The fewest copies that any marking has on the route. This one has to fit, and still does after.
pub fn Marking.least(edit self, network: Network, route: Size) -> Int {
  proved require is_balanced(network.routes, @copies)
  claim @face == old @face and is_balanced(network.routes, @copies)
  claim every other: List<Int> {
    if network.admits(@face, other) { result <= other[route] }
  }

  while @copies[route] > network.known[@face][route] {
    if not @shift(network, route, -1) { break }
  }

  @copies[route]
}

// The same for the most copies.
pub fn Marking.most(edit self, network: Network, route: Size) -> Int {
  proved require is_balanced(network.routes, @copies)
  claim @face == old @face and is_balanced(network.routes, @copies)
  claim every other: List<Int> {
    if network.admits(@face, other) { other[route] <= result }
  }

  while @copies[route] < network.room(@face, route) {
    if not @shift(network, route, 1) { break }
  }

  @copies[route]
}

// The routes that have unknown cards, and on which every marking includes them all. This one has to
// fit. A copy can leave a route only around a loop, so one search for loops settles every route.
pub fn Marking.full_routes(self, network: Network) -> List<Size> {
  steps = graph.Graph.filled_by(network.touching.size, (edit edges, node) => {
    for route in network.touching[node] {
      if @step(network, node, route) is some(next) { edges.add(next) }
    }
  })

  loops = steps.strongly_connected_components().labels
  var full = List<Size>()
  for route, ends in network.routes {
    is_full = network.unknown[route] > 0 and @copies[route] == network.room(@face, route)
    if is_full and loops[ends.from] != loops[ends.to] { full.push(route) }
  }

  full
}

// Adds 1 or -1 to a route's copies, and makes up for that along a way between its ends. Returns
// false if there's no such way.
fn Marking.shift(edit self, network: Network, route: Size, change: Int) -> Bool {
  proved require is_balanced(network.routes, @copies), change == 1 or change == -1
  claim @face == old @face and is_balanced(network.routes, @copies)
  claim result or @copies == old @copies
  claim result or every other: List<Int> {
    if network.admits(@face, other) {
      if change > 0 { other[route] <= @copies[route] } else { other[route] >= @copies[route] }
    }
  }

  ends = network.routes[route]
  (start, goal) = if change > 0 { (ends.to, ends.from) } else { (ends.from, ends.to) }
  reached_by = @search(network, start, goal, route)
  if reached_by[goal] is none {
    // No spare copy can leave the nodes that were reached, so no marking can bring one in.
    spec region = reached_by.map(last => last is not none)
    prove every other: List<Int> {
      if network.admits(@face, other) {
        if change > 0 { other[route] <= @copies[route] } else { other[route] >= @copies[route] }
      }
    } by {
      a_closed_region_limits_its_entry(network.routes, @copies, other, region, route)
    }

    return false
  }

  @copies[route] += change
  proof adding_moves_surplus(network.routes, old @copies, @copies, route)
  var node = goal
  while node != start {
    // One copy is still to be carried from `start` to `node`.
    invariant @copies.size == network.routes.size and every at: Int {
      surplus(network.routes, @copies, at) == Int(at == start) - Int(at == node)
    }

    last = reached_by[node] else panic("the way to the goal has only nodes that were reached")
    is_forward = network.routes[last].to == node
    spec before = @copies
    @copies[last] += if is_forward { 1 } else { -1 }
    proof adding_moves_surplus(network.routes, before, @copies, last)
    node = if is_forward { network.routes[last].from } else { network.routes[last].to }
  }

  true
}

// Searches outward from `start`, which was reached by the route `entry`, and doesn't use that
// again. Returns the route by which each node was first reached. It stops early if it finds `goal`.
fn Marking.search(self, network: Network, start: Size, goal: Size, entry: Size) -> List<Size?> {
  proved require @copies.size == network.routes.size, goal < network.touching.size
  claim result.size == network.touching.size and result[start] is not none
  claim has_ways_back(network, result, start)
  claim result[goal] is not none or every node, last in result {
    last is none or @is_explored(network, result, network.touching[node], node, entry)
  }

  var reached_by = List<Size?>.filled(network.touching.size, none)
  var queue: List<Size> = [start], done = 0
  reached_by[start] = entry
  while done < queue.size and reached_by[goal] is none {
    node = queue[done]
    for at, route in network.touching[node] {
      invariant every other, last in reached_by {
        last is none
          or queue[done..].has(other)
          or @is_explored(network, reached_by, network.touching[other], other, entry)
      }

      invariant @is_explored(network, reached_by, network.touching[node][..at], node, entry)

      if route != entry and @step(network, node, route) is some(next) and reached_by[next] is none {
        reached_by[next] = route
        queue.push(next)
      }
    }

    done += 1
  }

  reached_by
}

// Whether each node but `start` was reached, if at all, by a route that ends or starts there.
spec fn has_ways_back(network: Network, reached_by: [Size?], start: Size) -> Bool {
  every node, last in reached_by {
    if node != start and last is some(route) {
      network.routes.get(route) is some(ends) and (ends.to == node or ends.from == node)
    }
  }
}

// Whether every step from the node along these routes, other than `entry`, leads to a reached node.
spec fn Marking.is_explored(
  self,
  network: Network,
  reached_by: [Size?],
  routes: [Size],
  node: Int,
  entry: Size,
) -> Bool {
  every route in routes {
    if route != entry
        and route < network.routes.size
        and route < @copies.size
        and @face < network.known.size {
      ends = network.routes[route]
      known = network.known[@face][route]
      (if ends.from == node and @copies[route] < known + network.unknown[route] {
        reached_by.get(ends.to) is some(some(_))
      })
        and (if ends.to == node and @copies[route] > known {
          reached_by.get(ends.from) is some(some(_))
        })
    }
  }
}

// The route's other end, if a spare copy at `node` can get there: by going forward where there's
// room, or by taking back a copy that isn't known to have come this way.
fn Marking.step(self, network: Network, node: Size, route: Size) -> Size? {
  ends = network.routes[route]
  if ends.from == node and @copies[route] < network.room(@face, route) { return ends.to }
  if ends.to == node and @copies[route] > network.known[@face][route] { return ends.from }
  none
}
