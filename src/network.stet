// The ways that cards have gone, and what's known of the faces that went each way. As many copies
// of a face leave each node as arrive there.

pub data Route { from: Size, to: Size }

// Of the cards on a route, `known[face][route]` are sure to have that face, and `unknown[route]`
// are left over. `touching` lists the routes that start or end at each node.
pub type Network {
  pub readonly routes: List<Route> = [],
  pub readonly touching: List<List<Size>> = [],
  pub readonly known: List<List<Int>>,
  pub readonly unknown: List<Int> = [],
}

pub fn Network.new(face_count: Size) -> Network {
  Network { known: List.filled(face_count, List<Int>()) }
}

pub fn Network.add_node(edit self) -> Size {
  @touching.push([])
  @touching.size - 1
}

// `cards` has each card's face, if that's known.
pub fn Network.add_route(edit self, from: Size, to: Size, cards: [Size?]) -> Size {
  route = @routes.size
  @routes.push(Route { from, to })
  @touching[from].push(route)
  @touching[to].push(route)
  @unknown.push(cards.size)
  for edit counts in @known { counts.push(0) }
  for card in cards {
    if card is some(face) { @learn(face, route, 1) }
  }

  route
}

// Gives this face to some of a route's unknown cards.
pub fn Network.learn(edit self, face: Size, route: Size, count: Int) {
  @known[face][route] += count
  @unknown[route] -= count
}

// The route's cards, less those that are known to have another face.
pub fn Network.room(self, face: Size, route: Size) -> Int { @known[face][route] + @unknown[route] }
