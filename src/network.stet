// The ways that cards have gone, and what's known of the faces that went each way. As many copies
// of a face leave each node as arrive there.
import ./balance { is_balanced }

pub data Route { from: Size, to: Size }

// Of the cards on a route, `known[face][route]` are sure to have that face, and `unknown[route]`
// are left over. `touching` lists the routes that start or end at each node.
pub type Network {
  pub readonly routes: List<Route> = [],
  pub readonly touching: List<List<Size>> = [],
  pub readonly known: List<List<Int>>,
  pub readonly unknown: List<Int> = [],
}
  claim @unknown.size == @routes.size and every counts in @known { counts.size == @routes.size }
  claim every route, ends in @routes {
    ends.from < @touching.size
      and ends.to < @touching.size
      and @touching[ends.from].has(route)
      and @touching[ends.to].has(route)
  }

// Whether the face could have these copies on each route, going by what's known so far.
pub spec fn Network.admits(self, face: Int, copies: [Int]) -> Bool {
  0 <= face < @known.size and is_balanced(@routes, copies) and every route, count in copies {
    @known[face][route] <= count <= @known[face][route] + @unknown[route]
  }
}

// Whether this could be the truth, where `deal[face][route]` of a route's cards have that face.
// Every card has one face, which is its known one if it has one, and no copy appears or vanishes.
pub spec fn Network.allows(self, deal: [List<Int>]) -> Bool {
  deal.size == @known.size
    and (every face, copies in deal {
      is_balanced(@routes, copies) and every route, count in copies { @known[face][route] <= count }
    })
    and every route, count in @unknown { cards_on(deal, route) == cards_on(@known, route) + count }
}

spec fn cards_on(deal: [List<Int>], route: Int) -> Int {
  deal.sum(copies => copies.get(route) else 0)
}

// A face can have no more than its room, since the other faces have at least their known cards.
pub proof fn a_deal_marks_each_face(network: Network, deal: [List<Int>], face: Int) {
  require network.allows(deal), 0 <= face < deal.size

  about network.allows(deal), network.known[face]
  claim network.admits(face, deal[face])
}

pub fn Network.new(face_count: Size) -> Network {
  Network { known: List.filled(face_count, List<Int>()) }
}

pub fn Network.add_node(edit self) -> Size {
  @touching.push([])
  @touching.size - 1
}

// `cards` has each card's face, if that's known.
pub fn Network.add_route(edit self, from: Size, to: Size, cards: [Size?]) -> Size {
  route = @routes.size
  @routes.push(Route { from, to })
  @touching[from].push(route)
  @touching[to].push(route)
  @unknown.push(cards.size)
  for edit counts in @known { counts.push(0) }
  for card in cards {
    if card is some(face) { @learn(face, route, 1) }
  }

  route
}

// Gives this face to some of a route's unknown cards.
pub fn Network.learn(edit self, face: Size, route: Size, count: Int) {
  claim @routes == old @routes and @known.size == (old @known).size
  claim every deal: List<List<Int>> {
    if (old self).allows(deal) and (old @known)[face][route] + count <= deal[face][route] {
      @allows(deal)
    }
  }

  @known[face][route] += count
  @unknown[route] -= count
}

// The route's cards, less those that are known to have another face.
pub fn Network.room(self, face: Size, route: Size) -> Int { @known[face][route] + @unknown[route] }
