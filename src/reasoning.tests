// A network whose cards start in lots. Node 0 is off the table, and lot i is node i + 1.
fn with_lots(face_count: Size, lots: [List<Size?>]) -> Network {
  var built = Network.new(face_count)
  outside = built.add_node()
  for cards in lots {
    lot = built.add_node()
    _ = built.add_route(outside, lot, cards)
  }

  built
}

// Adds a zone with a card from each of these nodes, and returns its route.
fn Network.add_zone(edit self, cards: [(Size, Size?)]) -> Size {
  zone = @add_node()
  for (origin, face) in cards { _ = @add_route(origin, zone, [face]) }
  @add_route(zone, 0, List<Size?>.filled(cards.size, none))
}

fn shown(network: Network, zone_routes: [Size]) -> List<Text> {
  ranges(network, zone_routes).map(row => row.map(range => "{range.least}-{range.most}").join(" "))
}

test "a face's least in a zone leaves less room there for the others" {
  // Four of the six cards are 0s, so a zone with four cards has at least two.
  var deal = with_lots(2, [[0, 0, 0, 0, 1, 1]])
  large = deal.add_zone([(1, none), (1, none), (1, none), (1, none)])
  small = deal.add_zone([(1, none), (1, none)])
  expect shown(deal, [large, small]) == ["2-4 0-2", "0-2 0-2"]
}

test "a card that one face is sure of can settle a face that came before it" {
  // A card from each lot is shuffled with the other, and one of the two turns out to be a 1.
  var deal = with_lots(4, [[0, 1], [2, 3]])
  mixed = deal.add_node()
  _ = deal.add_route(1, mixed, [none])
  _ = deal.add_route(2, mixed, [none])
  first = deal.add_zone([(1, none), (2, none)])
  second = deal.add_zone([(mixed, 1), (mixed, none)])
  expect shown(deal, [first, second]) == ["1-1 0-0", "0-0 1-1", "0-1 0-1", "0-1 0-1"]
}

test "the face that's seen too often is the one that doesn't fit" {
  var deal = with_lots(3, [[0, 1, 2, 1]])
  zone = deal.add_zone([(1, 2), (1, 2), (1, none), (1, none)])
  expect ranges(deal, [zone]) fails NoFit { face: 2 }
}
