// The table as one seat knows it, rebuilt from that seat's stream and nothing else. A stream may be
// damaged, so each message is checked.
import ./events { Event, Handle, gain }
import ./lines { mistake }
import ./play { Name }
import ./words { written }

// `face` is none until the seat has seen it under this handle.
pub data ViewCard { handle: Handle, face: Name? = none }

pub type View {
  pub readonly piles: List<List<ViewCard>>,
  next_handle: Int = 1,
  pub readonly move: Size = 0,  // The move that the next message belongs to.
}

pub fn View.new(zone_count: Size) -> View {
  View { piles: List.filled(zone_count, List<ViewCard>()) }
}

// If this fails, the view is of no further use.
pub fn View.apply(edit self, event: Event, face: Name?) {
  claim @piles.size == old @piles.size
  claim if succeeds {
    every zone in 0..@piles.size {
      @piles[zone].size == (old @piles)[zone].size + gain(event, zone)
    }
  }

  if face is not none and event is :reorder(_) | :shuffle(_) | :end(_) {
    fail mistake("there's a face, but no card for it")
  }

  if @move == 0 and event is not :add(_) | :end(_) { fail mistake("the setup can only add cards") }

  match event {
    :add(add) => {
      if @move > 0 { fail mistake("a card can't be added after the setup") }
      @check_zone(add.zone)
      @use_handles(add.card, 1)
      @piles[add.zone].push(ViewCard { handle: add.card, face })
    }
    :move(move) => {
      depth = @depth_of(move.card, move.from)
      var card = @piles[move.from].remove(depth)
      card.learn(face)
      @check_zone(move.to)
      if move.depth > @piles[move.to].size { fail mistake("zone {move.to} isn't that deep") }
      @piles[move.to].insert(move.depth, card)
    }
    :reveal(shown) => {
      depth = @depth_of(shown.card, shown.zone)
      @piles[shown.zone][depth].learn(face)
    }
    :reorder(reorder) => {
      @check_zone(reorder.zone)
      @piles[reorder.zone] = in_order(@piles[reorder.zone], reorder.cards)
    }
    :shuffle(shuffle) => {
      @check_zone(shuffle.zone)
      count = @piles[shuffle.zone].size
      @use_handles(shuffle.first, count)
      @piles[shuffle.zone] =
        List.filled_by(count, depth => ViewCard { handle: Handle(Int(shuffle.first) + depth) })
    }
    :end(end) => {
      if end.move != @move { fail mistake("expected the end of move {@move}") }
      @move += 1
    }
  }
}

fn View.check_zone(self, zone: Size) {
  if zone >= @piles.size { fail mistake("there's no zone {zone}") }
}

fn View.use_handles(edit self, first: Handle, count: Size) {
  if Int(first) != @next_handle {
    fail mistake("the next new handle should be #{@next_handle}")
  }

  @next_handle += count
}

pub fn View.depth_of(self, handle: Handle, zone: Size) -> Size {
  @check_zone(zone)
  @piles[zone].find_where(card => card.handle == handle)
    else fail mistake("#{Int(handle)} isn't in zone {zone}")
}

fn ViewCard.learn(edit self, shown: Name?) {
  face = shown else return
  if @face is some(known) and known != face {
    fail mistake("#{Int(@handle)} was {written(known)}, and now it's {written(face)}")
  }

  @face = face
}

fn in_order(pile: [ViewCard], handles: [Handle]) -> List<ViewCard> {
  problem = "the new order doesn't list each of the zone's cards once"
  if handles.size != pile.size { fail mistake(problem) }
  var unplaced = Map.of(pile, card => (card.handle, card)), cards = List<ViewCard>()
  for handle in handles {
    cards.push(unplaced.swap_remove(handle) else fail mistake(problem))
  }

  cards
}
