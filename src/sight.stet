// Decides which faces a seat gets to see.
import ./play { Card, Step, Table, Zone }

// Returns, for each step, the card whose face it shows to the seat, if there is one.
pub fn sightings(zones: [Zone], steps: [Step], seat: Str) -> List<Card?> {
  var table = Table.new(zones.size), cards = List<Card?>()
  for step in steps {
    table.apply(step)
    cards.push(sighting(zones, table, step, seat))
  }

  cards
}

// `table` is the table after the step. A shuffle shows nothing new, since a seat that sees the zone
// saw each card arrive.
fn sighting(zones: [Zone], table: Table, step: Step, seat: Str) -> Card? {
  match step {
    :add(card, zone) if zones[zone].is_seen_by(seat) => card
    :move(_, to) if zones[to.zone].is_seen_by(seat) => table.card_at(to)
    :reveal(at, seats) if seats.any(viewer => viewer == seat) => table.card_at(at)
    :add(_, _) | :move(_, _) | :reveal(_, _) | :shuffle(_, _) | :end_move(_) => none
  }
}
