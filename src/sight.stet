// Decides which faces a seat gets to see.
import ./play { Card, Step, Table, Zone, card_in, piles_after }

// Whether the seat can see the card's face right after these steps: it's lying in a zone that the
// seat sees, or it has just been revealed to the seat.
pub spec fn can_see(zones: [Zone], steps: [Step], seat: Str, card: Card) -> Bool {
  piles = piles_after(zones.size, steps)
  (any zone in 0..zones.size { zones[zone].seen_by.has(seat) and piles[zone].has(card) })
    or (steps.last() is some(:reveal(at, seats)) and seats.has(seat) and card_in(piles, at) == card)
}

// Returns, for each step, the card whose face it shows to the seat, if there is one.
pub fn sightings(zones: [Zone], steps: [Step], seat: Str) -> List<Card?> {
  claim result.size == steps.size
  claim every i in 0..steps.size {
    if result[i] is some(card) { can_see(zones, steps[..i + 1], seat, card) }
  }

  var table = Table.new(zones.size), cards = List<Card?>()
  for at, step in steps {
    invariant table.piles == piles_after(zones.size, steps[..at]) and cards.size == at
    invariant every i in 0..at {
      if cards[i] is some(card) { can_see(zones, steps[..i + 1], seat, card) }
    }

    table.apply(step)
    cards.push(sighting(zones, table, step, seat))
  }

  cards
}

// `table` is the table after the step. A shuffle shows nothing new, since a seat that sees the zone
// saw each card arrive.
fn sighting(zones: [Zone], table: Table, step: Step, seat: Str) -> Card? {
  match step {
    :add(card, zone) if zones[zone].is_seen_by(seat) => card
    :move(_, to) if zones[to.zone].is_seen_by(seat) => table.card_at(to)
    :reveal(at, seats) if seats.any(viewer => viewer == seat) => table.card_at(at)
    :add(_, _) | :move(_, _) | :reveal(_, _) | :shuffle(_, _) | :end_move(_) => none
  }
}
