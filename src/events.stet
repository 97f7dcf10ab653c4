// What a seat can watch of each step. This module never learns which card is which: it only follows
// handles from place to place, as a player follows the backs of cards.
import json { Json }
import ./handles { Handles, handles_after, tells }
import ./play { Name, Place, Step, Zone, move_item, reordered }

// Stands for a card in one seat's stream, until a shuffle breaks its trail. Handles count up from 1
// and are never used again.
pub type Handle = distinct Int

// A zone is given by its index in the stream's header.
pub type Event =
  | add(Add)
  | move(Move)
  | reveal(Reveal)
  | reorder(Reorder)
  | shuffle(Shuffle)
  | end(End)

pub Event is Json { tag = :member("type") }

pub data Add { card: Handle, zone: Size }
pub data Move { card: Handle, from: Size, to: Size, depth: Size }
pub data Reveal { card: Handle, zone: Size, seats: List<Name> }

// A shuffle that the seat could follow. The handles are listed from the top down.
pub data Reorder { zone: Size, cards: List<Handle> }

// A shuffle that broke the trail. The zone's cards get new handles, from `first` at the top.
pub data Shuffle { zone: Size, first: Handle }

pub data End { move: Size }

// A lone card has nothing to hide among, and cards that the seat can see don't hide at all.
pub fn breaks_trail(zone: Zone, card_count: Size, seat: Name) -> Bool {
  card_count >= 2 and not zone.is_seen_by(seat)
}

// The table as one seat follows it.
type Trail { piles: List<List<Handle>>, next_handle: Int = 1 }

spec fn Trail.has(self, handles: Handles) -> Bool {
  @next_handle == handles.next
    and @piles.size == handles.piles.size
    and every zone, pile in @piles {
      pile.size == handles.piles[zone].size
        and every depth, handle in pile { Int(handle) == handles.piles[zone][depth] }
    }
}

// Returns one event for each step.
pub fn watch(zones: [Zone], steps: [Step], seat: Name) -> List<Event> {
  claim result.size == steps.size
  claim every i in 0..steps.size { tells(result[i], zones, steps[..i + 1], seat) }

  var trail = Trail { piles: List.filled(zones.size, List<Handle>()) }, events = List<Event>()
  for at, step in steps {
    invariant events.size == at and trail.has(handles_after(zones, steps[..at], seat))
    invariant every i in 0..at { tells(events[i], zones, steps[..i + 1], seat) }

    events.push(trail.follow(zones, step, seat))
  }

  events
}

fn Trail.follow(edit self, zones: [Zone], step: Step, seat: Name) -> Event {
  match step {
    :add(_, zone) => {
      card = Handle(@next_handle)
      @next_handle += 1
      @piles[zone].push(card)
      :add(Add { card, zone })
    }
    :move(from, to) => {
      card = @handle_at(from)
      move_item(edit @piles, from, to)
      :move(Move { card, from: from.zone, to: to.zone, depth: to.depth })
    }
    :reveal(at, seats) => :reveal(Reveal { card: @handle_at(at), zone: at.zone, seats })
    :shuffle(zone, _) if breaks_trail(zones[zone], @piles[zone].size, seat) => @lose_track(zone)
    :shuffle(zone, order) => {
      @piles[zone] = reordered(@piles[zone], order)
      :reorder(Reorder { zone, cards: @piles[zone] })
    }
    :end_move(move) => :end(End { move })
  }
}

fn Trail.handle_at(self, place: Place) -> Handle { @piles[place.zone][place.depth] }

fn Trail.lose_track(edit self, zone: Size) -> Event {
  first = @next_handle
  count = @piles[zone].size
  @piles[zone] = List.filled_by(count, depth => Handle(first + depth))
  @next_handle += count
  :shuffle(Shuffle { zone, first: Handle(first) })
}
