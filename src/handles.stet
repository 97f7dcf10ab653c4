// The handles that a seat has for the cards, as the claims know them.
import ./events { Event }
import ./legal { is_legal }
import ./piles { are_distinct, moving_keeps_distinct }
import ./play { Name, Place, Step, Zone, can_move, have_same_counts, moved, piles_after }

// The handle at each place of the table, and the next one that's unused.
pub spec data Handles { piles: List<List<Int>>, next: Int }

pub spec fn handles_after(zones: [Zone], steps: [Step], seat: Name) -> Handles {
  claim result.piles.size == zones.size

  last = steps.last()
    else return Handles { piles: range_list(0, zones.size).map(_ => List<Int>()), next: 1 }
  handles_after(zones, steps[..steps.size - 1], seat).after(zones, last, seat)
}

// Whether a shuffle of this zone mixes cards out of the seat's sight.
pub spec fn hides(zone: Zone, card_count: Int, seat: Name) -> Bool {
  card_count > 1 and not zone.seen_by.has(seat)
}

// A step that names a place that isn't there changes nothing.
pub spec fn Handles.after(self, zones: [Zone], step: Step, seat: Name) -> Handles {
  claim result.piles.size == @piles.size

  match step {
    :add(_, zone) if zone < @piles.size => Handles {
      piles: @piles.with_item_at(zone, @piles[zone] + [@next]),
      next: @next + 1,
    }
    :move(from, to) if can_move(@piles, from, to) => Handles {
      piles: moved(@piles, from, to),
      next: @next,
    }
    :shuffle(zone, order) if zone < @piles.size and zone < zones.size => {
      pile = @piles[zone]
      if hides(zones[zone], pile.size, seat) {
        fresh = range_list(@next, @next + pile.size)
        return Handles { piles: @piles.with_item_at(zone, fresh), next: @next + pile.size }
      }

      if any depth in order { depth >= pile.size } { return self }
      Handles { piles: @piles.with_item_at(zone, order.map(depth => pile[depth])), next: @next }
    }
    else => self
  }
}

pub spec fn Handles.at(self, place: Place) -> Int? {
  if place.zone < @piles.size { @piles[place.zone].get(place.depth) } else { none }
}

// Whether this is the event that tells the seat of the last of these steps.
pub spec fn tells(event: Event, zones: [Zone], steps: [Step], seat: Name) -> Bool {
  last = steps.last() else return false
  handles_after(zones, steps[..steps.size - 1], seat).tell(event, zones, last, seat)
}

// The same, for a step that comes when the seat has these handles.
pub spec fn Handles.tell(self, event: Event, zones: [Zone], step: Step, seat: Name) -> Bool {
  match step {
    :add(_, zone) => event is :add(add) and Int(add.card) == @next and add.zone == zone
    :move(from, to) => event is :move(move)
      and @at(from) == Int(move.card)
      and move.from == from.zone
      and move.to == to.zone
      and move.depth == to.depth
    :reveal(at, seats) => event is :reveal(shown)
      and @at(at) == Int(shown.card)
      and shown.zone == at.zone
      and shown.seats == seats
    :shuffle(zone, _) if zone >= zones.size or zone >= @piles.size => false
    :shuffle(zone, _) if hides(zones[zone], @piles[zone].size, seat) =>
      event is :shuffle(shuffle) and shuffle.zone == zone and Int(shuffle.first) == @next
    :shuffle(zone, order) => event is :reorder(reorder)
      and reorder.zone == zone
      and reorder.cards.size == order.size
      and every depth, earlier in order { @piles[zone].get(earlier) == Int(reorder.cards[depth]) }
    :end_move(move) => event is :end(end) and end.move == move
  }
}

pub proof fn handles_fit_the_table(zones: [Zone], steps: [Step], seat: Name) {
  require is_legal(zones.size, steps)

  claim have_same_counts(handles_after(zones, steps, seat).piles, piles_after(zones.size, steps))

  if steps.size > 0 { handles_fit_the_table(zones, steps[..steps.size - 1], seat) }
}

// No two cards share a handle, and the next one is higher than any on the table.
pub proof fn handles_are_distinct(zones: [Zone], steps: [Step], seat: Name) {
  require is_legal(zones.size, steps)

  claim are_distinct(handles_after(zones, steps, seat).piles)
  claim every pile in handles_after(zones, steps, seat).piles {
    every handle in pile { handle < handles_after(zones, steps, seat).next }
  }

  last = steps.last() else return
  earlier = steps[..steps.size - 1]
  handles_are_distinct(zones, earlier, seat)
  handles_fit_the_table(zones, earlier, seat)
  if last is :move(from, to) {
    moving_keeps_distinct(handles_after(zones, earlier, seat).piles, from, to)
  }
}

pub proof fn handles_only_grow(zones: [Zone], steps: [Step], count: Int, seat: Name) {
  require 0 <= count <= steps.size

  claim handles_after(zones, steps[..count], seat).next <= handles_after(zones, steps, seat).next

  if count < steps.size {
    handles_only_grow(zones, steps[..steps.size - 1], count, seat)
  }
}
