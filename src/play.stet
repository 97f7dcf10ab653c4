// What happened at the table, with no faces in it. A card is only a number here, so code that's
// given just a Play can't leak a face.

pub fn is_printable(text: Str) -> Bool { not text.char_list().any(c => c.is_unsafe_to_print()) }

// The name of a seat or a zone, what's on a card's face, or a note's text.
pub type Name = Text
  where not it.is_empty() and is_printable(it), "must be one or more printable characters"

// A physical card, numbered in the order of the setup. It has no JSON form, since a stream that
// held one would let a seat follow the card through a shuffle.
pub type Card = distinct Int

// The seats in `seen_by` see the face of every card in the zone.
pub data Zone { name: Name, seen_by: List<Name> }

pub fn Zone.is_seen(self) -> Bool { not @seen_by.is_empty() }

pub fn Zone.is_seen_by(self, seat: Str) -> Bool { @seen_by.any(viewer => viewer == seat) }

// The top card of a zone has depth 0.
pub data Place { zone: Size, depth: Size }

// A move of the record is any number of steps, and then an `end_move`. The setup is move 0.
pub type Step =
  | add(card: Card, zone: Size)   // puts a new card at the bottom
  | move(from: Place, to: Place)  // `to` is where the card ends up
  | reveal(at: Place, seats: List<Name>)
  | shuffle(zone: Size, order: List<Size>)  // each card's earlier depth, from the new top down
  | end_move(number: Size)

pub data Play { seats: List<Name>, zones: List<Zone>, steps: List<Step> }

// The true table, which has a pile for each zone, with its top card first.
pub type Table { pub readonly piles: List<List<Card>> }

// The piles of the true table after these steps, as the claims know it.
pub spec fn piles_after(zone_count: Size, steps: [Step]) -> List<List<Card>> {
  claim result.size == zone_count

  last = steps.last() else return range_list(0, zone_count).map(_ => List<Card>())
  stepped(piles_after(zone_count, steps[..steps.size - 1]), last)
}

// A step that names a place that isn't there changes nothing. The code panics instead.
pub spec fn stepped(piles: [List<Card>], step: Step) -> List<List<Card>> {
  claim result.size == piles.size

  match step {
    :add(card, zone) if zone < piles.size => piles.with_item_at(zone, piles[zone] + [card])
    :move(from, to) if can_move(piles, from, to) => moved(piles, from, to)
    :shuffle(zone, order)
      if zone < piles.size
        and order.size == piles[zone].size
        and every depth in order { depth < order.size } =>
          piles.with_item_at(zone, order.map(depth => piles[zone][depth]))
    else => piles
  }
}

pub spec fn card_in(piles: [List<Card>], place: Place) -> Card? {
  if place.zone < piles.size { piles[place.zone].get(place.depth) } else { none }
}

pub spec fn can_move<T: Exact>(piles: [List<T>], from: Place, to: Place) -> Bool {
  from.zone < piles.size
    and to.zone < piles.size
    and from.depth < piles[from.zone].size
    and to.depth <= piles[to.zone].size - (if from.zone == to.zone { 1 } else { 0 })
}

pub spec fn moved<T: Exact>(piles: [List<T>], from: Place, to: Place) -> List<List<T>> {
  require can_move(piles, from, to)
  claim result.size == piles.size

  item = piles[from.zone][from.depth]
  others = piles.with_item_at(from.zone, piles[from.zone].without(from.depth))
  target = others[to.zone]
  others.with_item_at(to.zone, target[..to.depth] + [item] + target[to.depth..])
}

pub spec fn have_same_counts<T: Exact, U: Exact>(one: [List<T>], other: [List<U>]) -> Bool {
  one.size == other.size and every zone in 0..one.size { one[zone].size == other[zone].size }
}

pub fn Table.new(zone_count: Size) -> Table {
  claim result.piles == piles_after(zone_count, [])

  Table { piles: List.filled(zone_count, List<Card>()) }
}

pub fn Table.card_at(self, place: Place) -> Card { @piles[place.zone][place.depth] }

pub fn Table.add_zone(edit self) { @piles.push([]) }

// Panics if the step names a place that isn't there.
pub fn Table.apply(edit self, step: Step) {
  claim @piles == stepped(old @piles, step)
  claim if step is :move(from, to) { can_move(old @piles, from, to) }

  match step {
    :add(card, zone) => @piles[zone].push(card)
    :move(from, to) => move_item(edit @piles, from, to)
    :shuffle(zone, order) => @piles[zone] = reordered(@piles[zone], order)
    :reveal(_, _) | :end_move(_) => {}
  }
}

fn replay(zone_count: Size, steps: [Step]) -> Table {
  claim result.piles == piles_after(zone_count, steps)

  var table = Table.new(zone_count)
  for step in steps { table.apply(step) }

  table
}

pub fn move_item<T>(edit piles: List<List<T>>, from: Place, to: Place) {
  item = piles[from.zone].remove(from.depth)
  piles[to.zone].insert(to.depth, item)
}

pub fn reordered<T: Copy>(pile: [T], order: [Size]) -> List<T> {
  require order.size == pile.size

  order.map(depth => pile[depth])
}

// Returns none if there's no such move.
pub fn Play.table_after(self, move: Size) -> Table? {
  last = try @steps.find_where(step => step == :end_move(move))
  replay(@zones.size, @steps[..last + 1])
}

pub fn Play.last_move(self) -> Size {
  some(:end_move(number)) = @steps.last() else panic("a play ends with the end of a move")
  number
}
