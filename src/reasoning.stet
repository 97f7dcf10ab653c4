// Lets what's sure of each face narrow the others, until nothing changes.
import ./balance { is_balanced }
import ./marking { Marking }
import ./network { Network, a_deal_marks_each_face }

pub data Range { least: Int, most: Int }

// No marking fits this face.
pub data NoFit { face: Size }

// Returns each face's range in each zone. `zone_routes` has the route that each zone's cards take
// after the last move. A zone's least counts as that many known cards on its route.
pub fn ranges(take network: Network, zone_routes: [Size]) -> List<List<Range>> {
  // Whatever the truth is, it isn't refused, and it lies within every range.
  claim every deal: List<List<Int>> {
    if (old network).allows(deal) {
      succeeds
        and result.size == deal.size
        and every face, row in result { covers(row, deal[face], zone_routes) }
    }
  }

  spec given = network
  var markings = List.filled_by(network.known.size, face => Marking.new(network, face))

  // A face that's wrong on its own is the one to blame, and not one that it would crowd out.
  for edit marking in markings { refit(edit marking, network) }

  var has_changed = true
  while has_changed {
    invariant are_markings(markings, network) and every deal: List<List<Int>> {
      if given.allows(deal) { network.allows(deal) }
    }

    has_changed = false
    for edit marking in markings {
      if narrow(edit network, edit marking, zone_routes) { has_changed = true }
    }
  }

  var found = List<List<Range>>()
  for edit marking in markings { found.push(face_ranges(edit marking, network, zone_routes)) }

  found
}

spec fn covers(row: [Range], copies: [Int], zone_routes: [Size]) -> Bool {
  row.size == zone_routes.size and every zone, range in row {
    copies.get(zone_routes[zone]) is some(count) and range.least <= count <= range.most
  }
}

spec fn are_markings(markings: [Marking], network: Network) -> Bool {
  markings.size == network.known.size and every face, marking in markings {
    marking.face == face and is_balanced(network.routes, marking.copies)
  }
}

fn refit(edit marking: Marking, network: Network) {
  proved require is_balanced(network.routes, marking.copies), marking.face < network.known.size
  claim marking.face == old marking.face and is_balanced(network.routes, marking.copies)
  claim every deal: List<List<Int>> {
    if network.allows(deal) { succeeds }
  }

  if not marking.fit(network) { fail NoFit { face: marking.face } }
}

// Adds to the network what all of a face's markings agree on, and returns whether any of it is new.
// Outside the zones, the cards on a route can stand in for each other, so all become known or none
// do. That a route has at least one copy among two cards is more than the rules let us keep.
fn narrow(edit network: Network, edit marking: Marking, zone_routes: [Size]) -> Bool {
  proved require is_balanced(network.routes, marking.copies), marking.face < network.known.size
  claim network.routes == old network.routes and network.known.size == (old network.known).size
  claim marking.face == old marking.face and is_balanced(network.routes, marking.copies)
  claim every deal: List<List<Int>> {
    if (old network).allows(deal) { succeeds and network.allows(deal) }
  }

  refit(edit marking, network)
  var has_changed = false
  for route in marking.full_routes(network) + zone_routes {
    gain = marking.least(network, route) - network.known[marking.face][route]
    prove every deal: List<List<Int>> {
      if network.allows(deal) {
        network.known[marking.face][route] + gain <= deal[marking.face][route]
      }
    } by {
      a_deal_marks_each_face(network, deal, marking.face)
    }

    if gain > 0 {
      network.learn(marking.face, route, gain)
      has_changed = true
    }
  }

  has_changed
}

fn face_ranges(edit marking: Marking, network: Network, zone_routes: [Size]) -> List<Range> {
  proved require is_balanced(network.routes, marking.copies), marking.face < network.known.size
  claim marking.face == old marking.face and is_balanced(network.routes, marking.copies)
  claim every deal: List<List<Int>> {
    if network.allows(deal) { covers(result, deal[marking.face], zone_routes) }
  }

  var row = List<Range>()
  for route in zone_routes {
    row.push(Range {
      least: network.known[marking.face][route],
      most: marking.most(network, route),
    })
  }

  row
}
