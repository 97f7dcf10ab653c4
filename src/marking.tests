type Node = Int where 0 <= it <= 3
type Few = Int where 0 <= it <= 2

// A route from a node to one of the three others, and its cards.
data Link { from: Node, skip: Few, has_known: Bool, has_other_face: Bool, unknown: Few }

// The routes start with a ring, so that many of these networks have a marking.
fn network_of(links: [Link]) -> Network {
  var built = Network.new(2)
  for _ in 0..4 { _ = built.add_node() }
  for node in 0..4 { _ = built.add_route(node, (node + 1) % 4, [none, none]) }
  for link in links.first_items(4) {
    var cards = List<Size?>.filled(link.unknown, none)
    if link.has_known { cards.push(0) }
    if link.has_other_face { cards.push(1) }
    _ = built.add_route(link.from, (link.from + 1 + link.skip) % 4, cards)
  }

  built
}

// Tries every number of copies of face 0 on every route.
fn all_markings(network: Network) -> List<List<Int>> {
  var tries: List<List<Int>> = [[]]
  for route, unknown in network.unknown {
    known = network.known[0][route]
    tries = tries.flat_map(start => List.filled_by(unknown + 1, extra => start + [known + extra]))
  }

  tries.filter(copies => {
    var surplus = [0; 4]
    for route, ends in network.routes {
      surplus[ends.from] -= copies[route]
      surplus[ends.to] += copies[route]
    }

    surplus == [0; 4]
  })
}

test "the least, the most and the full routes are those of all the markings" (links: List<Link>) {
  tangle = network_of(links)
  fitting = all_markings(tangle)
  var marking = Marking.new(tangle, 0)
  expect marking.fit(tangle) == not fitting.is_empty()
  if fitting.is_empty() { return }

  for route, unknown in tangle.unknown {
    counts = fitting.map(copies => copies[route])
    is_full = unknown > 0 and counts.min() == tangle.known[0][route] + unknown
    expect marking.full_routes(tangle).has(route) == is_full
    expect marking.least(tangle, route) == counts.min()
    expect fitting.has(marking.copies)
    expect marking.most(tangle, route) == counts.max()
    expect fitting.has(marking.copies)
  }
}

test "a marking is fitted again when another face takes its card" {
  var fork = Network.new(2)
  start = fork.add_node()
  end = fork.add_node()
  _ = fork.add_route(end, start, [0])
  left = fork.add_route(start, end, [none])
  right = fork.add_route(start, end, [none])
  var marking = Marking.new(fork, 0)
  expect marking.fit(fork) and marking.most(fork, left) == 1
  expect marking.full_routes(fork).is_empty()

  fork.learn(1, left, 1)
  expect marking.fit(fork) and marking.copies == [1, 0, 1]
  expect marking.full_routes(fork) == [right]

  fork.learn(1, right, 1)
  expect not marking.fit(fork)
}
