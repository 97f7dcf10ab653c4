// What happened at the table, with no faces in it. A card is only a number here, so code that's
// given just a Play can't leak a face.

pub fn is_printable(text: Str) -> Bool { not text.char_list().any(c => c.is_unsafe_to_print()) }

// The name of a seat or a zone, or what's on a card's face.
pub type Name = Text
  where not it.is_empty() and is_printable(it), "must be one or more printable characters"

// A physical card, numbered in the order of the setup. It has no JSON form, since a stream that
// held one would let a seat follow the card through a shuffle.
pub type Card = distinct Int

// The seats in `seen_by` see the face of every card in the zone.
pub data Zone { name: Name, seen_by: List<Name> }

pub fn Zone.is_seen_by(self, seat: Str) -> Bool { @seen_by.any(viewer => viewer == seat) }

// The top card of a zone has depth 0.
pub data Place { zone: Size, depth: Size }

// A move of the record is any number of steps, and then an `end_move`. The setup is move 0.
pub type Step =
  | add(card: Card, zone: Size)   // puts a new card at the bottom
  | move(from: Place, to: Place)  // `to` is where the card ends up
  | reveal(at: Place, seats: List<Name>)
  | shuffle(zone: Size, order: List<Size>)  // each card's earlier depth, from the new top down
  | end_move(number: Size)

pub data Play { seats: List<Name>, zones: List<Zone>, steps: List<Step> }

// The true table, which has a pile for each zone, with its top card first.
pub type Table { pub readonly piles: List<List<Card>> }

pub fn Table.new(zone_count: Size) -> Table {
  Table { piles: List.filled(zone_count, List<Card>()) }
}

pub fn Table.card_at(self, place: Place) -> Card { @piles[place.zone][place.depth] }

pub fn Table.add_zone(edit self) { @piles.push([]) }

// Panics if the step names a place that isn't there.
pub fn Table.apply(edit self, step: Step) {
  match step {
    :add(card, zone) => @piles[zone].push(card)
    :move(from, to) => move_item(edit @piles, from, to)
    :shuffle(zone, order) => @piles[zone] = reordered(@piles[zone], order)
    :reveal(_, _) | :end_move(_) => {}
  }
}

pub fn table_after(zone_count: Size, steps: [Step]) -> Table {
  var table = Table.new(zone_count)
  for step in steps { table.apply(step) }
  table
}

pub fn move_item<T>(edit piles: List<List<T>>, from: Place, to: Place) {
  item = piles[from.zone].remove(from.depth)
  piles[to.zone].insert(to.depth, item)
}

pub fn reordered<T: Copy>(pile: [T], order: [Size]) -> List<T> {
  require order.size == pile.size

  order.map(depth => pile[depth])
}

// Returns how many steps it takes to finish the move, or none if there's no such move.
pub fn Play.steps_through(self, move: Size) -> Size? {
  1 + try @steps.find_where(step => step == :end_move(move))
}

pub fn Play.last_move(self) -> Size {
  some(:end_move(number)) = @steps.last() else panic("a play ends with the end of a move")
  number
}
