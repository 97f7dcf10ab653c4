// Lets what's sure of each face narrow the others, until nothing changes.
import ./marking { Marking }
import ./network { Network }

pub data Range { least: Int, most: Int }

// No marking fits this face.
pub data NoFit { face: Size }

// Returns each face's range in each zone. `zones` has the route that each zone's cards take after
// the last move. A zone's least counts as that many known cards on its route.
pub fn ranges(take network: Network, zones: [Size]) -> List<List<Range>> {
  var markings = List.filled_by(network.known.size, face => Marking.new(network, face))

  // A face that's wrong on its own is the one to blame, and not one that it would crowd out.
  for edit marking in markings { refit(edit marking, network) }

  var has_changed = true
  while has_changed {
    has_changed = false
    for edit marking in markings {
      if narrow(edit network, edit marking, zones) { has_changed = true }
    }
  }

  var found = List<List<Range>>()
  for edit marking in markings {
    found.push(zones.map(route => Range {
      least: network.known[marking.face][route],
      most: marking.most(network, route),
    }))
  }

  found
}

fn refit(edit marking: Marking, network: Network) {
  if not marking.fit(network) { fail NoFit { face: marking.face } }
}

// Adds to the network what all of a face's markings agree on, and returns whether any of it is new.
// Outside the zones, the cards on a route can stand in for each other, so all become known or none
// do. That a route has at least one copy among two cards is more than the rules let us keep.
fn narrow(edit network: Network, edit marking: Marking, zones: [Size]) -> Bool {
  refit(edit marking, network)
  var has_changed = false
  for route in marking.full_routes(network) + zones {
    gain = marking.least(network, route) - network.known[marking.face][route]
    if gain > 0 {
      network.learn(marking.face, route, gain)
      has_changed = true
    }
  }

  has_changed
}
