// Finds the markings of one face, as flows through a network.
import graph
import ./network { Network }

// How many copies of the face go along each route. As many leave each node as arrive, since copies
// are only ever added around a loop. It fits if each route has at least its known copies, and no
// more than it has room for.
pub type Marking { pub readonly face: Size, pub readonly copies: List<Int> }

// This has no copies anywhere, so it has yet to be fitted.
pub fn Marking.new(network: Network, face: Size) -> Marking {
  Marking { face, copies: List.filled(network.routes.size, 0) }
}

// Changes the marking until it fits. Returns false if no marking does.
pub fn Marking.fit(edit self, network: Network) -> Bool {
  for route in 0..network.routes.size {
    while @copies[route] < network.known[@face][route] {
      if not @shift(network, route, 1) { return false }
    }

    while @copies[route] > network.room(@face, route) {
      if not @shift(network, route, -1) { return false }
    }
  }

  true
}

// The fewest copies that any marking has on the route. This one has to fit, and still does after.
pub fn Marking.least(edit self, network: Network, route: Size) -> Int {
  while @copies[route] > network.known[@face][route] {
    if not @shift(network, route, -1) { break }
  }

  @copies[route]
}

// The same for the most copies.
pub fn Marking.most(edit self, network: Network, route: Size) -> Int {
  while @copies[route] < network.room(@face, route) {
    if not @shift(network, route, 1) { break }
  }

  @copies[route]
}

// The routes that have unknown cards, and on which every marking includes them all. This one has to
// fit. A copy can leave a route only around a loop, so one search for loops settles every route.
pub fn Marking.full_routes(self, network: Network) -> List<Size> {
  steps = graph.Graph.filled_by(network.touching.size, (edit edges, node) => {
    for route in network.touching[node] {
      if @step(network, node, route) is some(next) { edges.add(next) }
    }
  })

  loops = steps.strongly_connected_components().labels
  var full = List<Size>()
  for route, ends in network.routes {
    is_full = network.unknown[route] > 0 and @copies[route] == network.room(@face, route)
    if is_full and loops[ends.from] != loops[ends.to] { full.push(route) }
  }

  full
}

// Adds 1 or -1 to a route's copies, and makes up for that along a way between its ends. Returns
// false if there's no such way.
fn Marking.shift(edit self, network: Network, route: Size, change: Int) -> Bool {
  ends = network.routes[route]
  (start, goal) = if change > 0 { (ends.to, ends.from) } else { (ends.from, ends.to) }
  reached_by = @search(network, start, goal, route)
  if reached_by[goal] is none { return false }

  @copies[route] += change
  var node = goal
  while node != start {
    last = reached_by[node] else panic("the way to the goal has only nodes that were reached")
    is_forward = network.routes[last].to == node
    @copies[last] += if is_forward { 1 } else { -1 }
    node = if is_forward { network.routes[last].from } else { network.routes[last].to }
  }

  true
}

// Searches outward from `start`, which was reached by the route `entry`, and doesn't use that
// again. Returns the route by which each node was first reached. It stops early if it finds `goal`.
fn Marking.search(self, network: Network, start: Size, goal: Size, entry: Size) -> List<Size?> {
  var reached_by = List<Size?>.filled(network.touching.size, none)
  var queue: List<Size> = [start], done = 0
  reached_by[start] = entry
  while done < queue.size and reached_by[goal] is none {
    node = queue[done]
    for route in network.touching[node] {
      if route != entry and @step(network, node, route) is some(next) and reached_by[next] is none {
        reached_by[next] = route
        queue.push(next)
      }
    }

    done += 1
  }

  reached_by
}

// The route's other end, if a spare copy at `node` can get there: by going forward where there's
// room, or by taking back a copy that isn't known to have come this way.
fn Marking.step(self, network: Network, node: Size, route: Size) -> Size? {
  ends = network.routes[route]
  if ends.from == node and @copies[route] < network.room(@face, route) { return ends.to }
  if ends.to == node and @copies[route] > network.known[@face][route] { return ends.from }
  none
}
