// Decides which faces a seat gets to see.
import ./play { Card, Name, Step, Table, Zone, card_in, piles_after }

// Whether the seat can see the card's face right after these steps: it's lying in a zone that the
// seat sees, or it has just been revealed to the seat.
pub spec fn can_see(zones: [Zone], steps: [Step], seat: Name, card: Card) -> Bool {
  piles = piles_after(zones.size, steps)
  (any zone in 0..zones.size { zones[zone].seen_by.has(seat) and piles[zone].has(card) })
    or (steps.last() is some(:reveal(at, seats)) and seats.has(seat) and card_in(piles, at) == card)
}

// The card that the last of these steps adds, moves or reveals.
pub spec fn card_of(zone_count: Size, steps: [Step]) -> Card? {
  match try steps.last() {
    :add(card, _) => card
    :move(place, _) | :reveal(place, _) =>
      card_in(piles_after(zone_count, steps[..steps.size - 1]), place)
    :shuffle(_, _) | :end_move(_) => none
  }
}

// Whether the step puts its card in a zone that the seat sees, or reveals it to the seat.
pub spec fn is_shown(zones: [Zone], step: Step, seat: Name) -> Bool {
  match step {
    :add(_, zone) => zone < zones.size and zones[zone].seen_by.has(seat)
    :move(_, to) => to.zone < zones.size and zones[to.zone].seen_by.has(seat)
    :reveal(_, seats) => seats.has(seat)
    :shuffle(_, _) | :end_move(_) => false
  }
}

// Returns, for each step, the card whose face it shows to the seat, if there is one.
pub fn sightings(zones: [Zone], steps: [Step], seat: Name) -> List<Card?> {
  claim result.size == steps.size
  claim every i in 0..steps.size { is_sighting(result[i], zones, steps[..i + 1], seat) }

  var table = Table.new(zones.size), cards = List<Card?>()
  for at, step in steps {
    invariant table.piles == piles_after(zones.size, steps[..at]) and cards.size == at
    invariant every i in 0..at { is_sighting(cards[i], zones, steps[..i + 1], seat) }

    table.apply(step)
    cards.push(sighting(zones, table, step, seat))
  }

  cards
}

pub spec fn is_sighting(seen: Card?, zones: [Zone], steps: [Step], seat: Name) -> Bool {
  last = steps.last() else return false
  if not is_shown(zones, last, seat) { return seen is none }
  seen is some(card) and card_of(zones.size, steps) == card and can_see(zones, steps, seat, card)
}

// `table` is the table after the step. A shuffle shows nothing new, since a seat that sees the zone
// saw each card arrive.
fn sighting(zones: [Zone], table: Table, step: Step, seat: Name) -> Card? {
  match step {
    :add(card, zone) if zones[zone].is_seen_by(seat) => card
    :move(_, to) if zones[to.zone].is_seen_by(seat) => table.card_at(to)
    :reveal(at, seats) if seats.any(viewer => viewer == seat) => table.card_at(at)
    :add(_, _) | :move(_, _) | :reveal(_, _) | :shuffle(_, _) | :end_move(_) => none
  }
}
