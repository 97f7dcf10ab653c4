// Says where each face can be, from a seat's messages and the rulebook's list. Each lot, each
// hidden shuffle and each zone at the end is a node of a network, and a handle goes from one to
// another.
import ./events { Handle }
import ./inventory { Inventory }
import ./lines { BadInput }
import ./network { Network }
import ./play { Name }
import ./reasoning { Range }
import ./stream { Message, Stream }
import ./view { View, ViewCard }
import ./words { written }

// Returns each listed face's range in each zone, or none if there's no such move. The inventory has
// to be one that was checked against this stream's setup.
pub fn deduce(stream: Stream, listed: Inventory, move: Size) -> List<List<Range>>? {
  (network, zone_routes) =
    trace_cards(stream.header.zones.size, try stream.messages_until(move), listed)
  reasoning.ranges(network, zone_routes) catch e {
    face = written(listed.faces[e.face])
    fail BadInput { line: none, message: "the listed copies of {face} don't fit what was seen" }
  }
}

// `origins` has the node at which each handle on the table began.
type Tracer { network: Network, faces: Map<Name, Size>, origins: Map<Handle, Size> = Map() }

// Returns the network and each zone's route. The lots' cards come from a node that's off the table,
// and the zones' cards go back there, so that every copy goes around a loop.
fn trace_cards(zone_count: Size, messages: [Message], listed: Inventory) -> (Network, List<Size>) {
  var tracer = Tracer.new(listed.faces)
  outside = tracer.network.add_node()
  var starts = Map<Size, Size>()
  for lot in listed.lots {
    node = tracer.network.add_node()
    _ = tracer.network.add_route(outside, node, lot.cards.map(face => some(face)))
    for zone in lot.zones { starts[zone] = node }
  }

  var view = View.new(zone_count)
  for message in messages {
    if message.face is some(face) and not tracer.faces.has(face) {
      fail BadInput { line: none, message: "{written(face)} was seen, but isn't listed" }
    }

    match message.event {
      :add(add) =>
        tracer.origins[add.card] = starts.get(add.zone) else panic("every card is listed")
      :shuffle(shuffle) => tracer.mix(view.piles[shuffle.zone], shuffle.first)
      :move(_) | :reveal(_) | :reorder(_) | :end(_) => {}
    }

    view.apply(message.event, message.face)
  }

  var zone_routes = List<Size>()
  for pile in view.piles {
    node = tracer.gather(pile)
    zone_routes.push(tracer.network.add_route(node, outside, List<Size?>.filled(pile.size, none)))
  }

  (take tracer.network, zone_routes)
}

fn Tracer.new(faces: [Name]) -> Tracer {
  Tracer {
    network: Network.new(faces.size),
    faces: Map.of_pairs(List.filled_by(faces.size, at => (faces[at], at))),
  }
}

fn Tracer.mix(edit self, pile: [ViewCard], first: Handle) {
  node = @gather(pile)
  for depth in 0..pile.size { @origins[Handle(Int(first) + depth)] = node }
}

// Ends these cards' handles at a new node. By now a card has any face that was seen under its
// handle. Those that began at the same node share a route, so a large hand takes no more than a
// small one.
fn Tracer.gather(edit self, pile: [ViewCard]) -> Size {
  var by_origin = Map<Size, List<Size?>>()
  for card in pile {
    origin = @origins.swap_remove(card.handle) else panic("every handle began somewhere")
    face = card.face.map(name => @faces.get(name) else panic("every face that was seen is listed"))
    by_origin.get_or_insert(origin, []).push(face)
  }

  node = @network.add_node()
  for origin, cards in by_origin { _ = @network.add_route(origin, node, cards) }
  node
}
