// The table as one seat knows it, rebuilt from that seat's stream and nothing else. A stream may be
// damaged, so each message is checked.
import ./events { Event, Handle }
import ./lines { mistake }
import ./play { Name, Place, can_move, have_same_counts, moved }
import ./words { written }

// `face` is none until the seat has seen it under this handle.
pub data ViewCard { handle: Handle, face: Name? = none }

pub type View {
  pub readonly piles: List<List<ViewCard>>,
  pub readonly next_handle: Int = 1,
  pub readonly move: Size = 0,  // The move that the next message belongs to.
}

pub fn View.new(zone_count: Size) -> View {
  View { piles: List.filled(zone_count, List<ViewCard>()) }
}

// Whether the message fits the view.
pub spec fn View.accepts(self, event: Event, face: Name?) -> Bool {
  match event {
    :add(add) => @move == 0 and add.zone < @piles.size and Int(add.card) == @next_handle
    :move(move) => @move > 0
      and @place_of(move.card, move.from) is some(from)
      and can_move(@piles, from, Place { zone: move.to, depth: move.depth })
      and @may_have(from, face)
    :reveal(shown) =>
      @move > 0 and @place_of(shown.card, shown.zone) is some(at) and @may_have(at, face)
    :reorder(reorder) => @move > 0
      and face is none
      and reorder.zone < @piles.size
      and lists_each_once(reorder.cards, @piles[reorder.zone])
    :shuffle(shuffle) => @move > 0
      and face is none
      and shuffle.zone < @piles.size
      and Int(shuffle.first) == @next_handle
    :end(end) => face is none and end.move == @move
  }
}

// Whether this is what the message makes of the view `before`.
pub spec fn View.follows(self, before: View, event: Event, face: Name?) -> Bool {
  if not before.accepts(event, face) { return false }
  if @move != before.move + (if event is :end(_) { 1 } else { 0 }) { return false }
  used = @next_handle - before.next_handle
  match event {
    :add(add) => used == 1
      and @piles == before.piles.with_item_at(
        add.zone,
        before.piles[add.zone] + [ViewCard { handle: add.card, face }],
      )
    :move(move) => used == 0
      and before.place_of(move.card, move.from) is some(from)
      and @piles
        == moved(before.piles_showing(from, face), from, Place { zone: move.to, depth: move.depth })
    :reveal(shown) => used == 0
      and before.place_of(shown.card, shown.zone) is some(at)
      and @piles == before.piles_showing(at, face)
    :reorder(reorder) => used == 0
      and @differs_only_in(reorder.zone, before)
      and every depth, card in @piles[reorder.zone] {
        card.handle == reorder.cards[depth] and before.piles[reorder.zone].has(card)
      }
    :shuffle(shuffle) => used == before.piles[shuffle.zone].size
      and @differs_only_in(shuffle.zone, before)
      and every depth, card in @piles[shuffle.zone] {
        Int(card.handle) == Int(shuffle.first) + depth and card.face is none
      }
    :end(_) => used == 0 and @piles == before.piles
  }
}

spec fn View.place_of(self, handle: Handle, zone: Size) -> Place? {
  if zone >= @piles.size { return none }
  Place { zone, depth: try @piles[zone].find_where(card => card.handle == handle) }
}

spec fn View.may_have(self, at: Place, face: Name?) -> Bool {
  require at.zone < @piles.size, at.depth < @piles[at.zone].size

  known = @piles[at.zone][at.depth].face
  face is none or known is none or known == face
}

spec fn View.piles_showing(self, at: Place, face: Name?) -> List<List<ViewCard>> {
  require at.zone < @piles.size, at.depth < @piles[at.zone].size

  card = @piles[at.zone][at.depth]
  shown = ViewCard { handle: card.handle, face: face else card.face }
  @piles.with_item_at(at.zone, @piles[at.zone].with_item_at(at.depth, shown))
}

spec fn View.differs_only_in(self, zone: Size, before: View) -> Bool {
  have_same_counts(@piles, before.piles)
    and every other, pile in @piles { other == zone or pile == before.piles[other] }
}

spec fn lists_each_once(handles: [Handle], pile: [ViewCard]) -> Bool {
  handles.size == pile.size and handles.all_distinct(handle => handle) and every handle in handles {
    any card in pile { card.handle == handle }
  }
}

// If this fails, the view is of no further use.
pub fn View.apply(edit self, event: Event, face: Name?) {
  claim succeeds == (old self).accepts(event, face)
  claim if succeeds { @follows(old self, event, face) }

  if face is not none and event is :reorder(_) | :shuffle(_) | :end(_) {
    fail mistake("there's a face, but no card for it")
  }

  if @move == 0 and event is not :add(_) | :end(_) { fail mistake("the setup can only add cards") }

  match event {
    :add(add) => {
      if @move > 0 { fail mistake("a card can't be added after the setup") }
      @check_zone(add.zone)
      @use_handles(add.card, 1)
      @piles[add.zone].push(ViewCard { handle: add.card, face })
    }
    :move(move) => {
      depth = @depth_of(move.card, move.from)
      var card = @piles[move.from].remove(depth)
      card.learn(face)
      @check_zone(move.to)
      if move.depth > @piles[move.to].size { fail mistake("zone {move.to} isn't that deep") }
      @piles[move.to].insert(move.depth, card)
    }
    :reveal(shown) => {
      depth = @depth_of(shown.card, shown.zone)
      @piles[shown.zone][depth].learn(face)
    }
    :reorder(reorder) => {
      @check_zone(reorder.zone)
      @piles[reorder.zone] = in_order(@piles[reorder.zone], reorder.cards)
    }
    :shuffle(shuffle) => {
      @check_zone(shuffle.zone)
      count = @piles[shuffle.zone].size
      @use_handles(shuffle.first, count)
      @piles[shuffle.zone] =
        List.filled_by(count, depth => ViewCard { handle: Handle(Int(shuffle.first) + depth) })
    }
    :end(end) => {
      if end.move != @move { fail mistake("expected the end of move {@move}") }
      @move += 1
    }
  }
}

fn View.check_zone(self, zone: Size) {
  if zone >= @piles.size { fail mistake("there's no zone {zone}") }
}

fn View.use_handles(edit self, first: Handle, count: Size) {
  if Int(first) != @next_handle {
    fail mistake("the next new handle should be #{@next_handle}")
  }

  @next_handle += count
}

pub fn View.depth_of(self, handle: Handle, zone: Size) -> Size {
  @check_zone(zone)
  @piles[zone].find_where(card => card.handle == handle)
    else fail mistake("#{Int(handle)} isn't in zone {zone}")
}

fn ViewCard.learn(edit self, shown: Name?) {
  face = shown else return
  if @face is some(known) and known != face {
    fail mistake("#{Int(@handle)} was {written(known)}, and now it's {written(face)}")
  }

  @face = face
}

fn in_order(pile: [ViewCard], handles: [Handle]) -> List<ViewCard> {
  claim succeeds == lists_each_once(handles, pile)
  claim if succeeds {
    result.size == handles.size
      and every depth, card in result { card.handle == handles[depth] and pile.has(card) }
  }

  problem = "the new order doesn't list each of the zone's cards once"
  if handles.size != pile.size { fail mistake(problem) }
  var unplaced = Map.of(pile, card => (card.handle, card)), cards = List<ViewCard>()
  for at, handle in handles {
    invariant cards.size == at and handles[..at].all_distinct(placed => placed)
    invariant every depth, card in cards { card.handle == handles[depth] and pile.has(card) }
    invariant every key, card in unplaced {
      card.handle == key and pile.has(card) and not handles[..at].has(key)
    }

    invariant every card in pile { unplaced.has(card.handle) or handles[..at].has(card.handle) }

    cards.push(unplaced.swap_remove(handle) else fail mistake(problem))
  }

  cards
}
