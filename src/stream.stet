// One seat's stream, and what's true of every stream. Its parts make, write, read and replay one.
import json { Json }
import ./events { Event, breaks_trail, watch }
import ./handles { handles_after, handles_fit_the_table, hides }
import ./knowledge { is_message, is_view }
import ./legal { each_start_is_legal }
import ./lines { BadInput, each_line, mistake }
import ./notes { are_screened, names, screen, withheld }
import ./play { Name, Zone }
import ./record { Session }
import ./sight { can_see, card_of, is_shown, sightings }
import ./view { View }
import ./words { written }

part stream/making, stream/writing, stream/reading, stream/replaying, proofs/stream

pub data Header { seat: Name, zones: List<Zone> }

// `face` belongs to the event's card, and is there only if the event shows it to the seat. `notes`
// belongs to the move that the event ends.
pub data Message { event: Event, face: Name?, notes: List<Name> = [] }

pub Header is Json { is_saved = true }

pub Message is Json {
  is_saved = true
  omits_defaults = true
}

pub type Stream { pub readonly header: Header, pub readonly messages: List<Message> }
  // Whether it was made here or read from a file, its faces agree with its first line.
  claim has_faces_as_shown(@header, @messages)

  // So do its shuffles.
  claim has_right_shuffles(@header, @messages)

  // Only the end of a move has notes, so a log leaves none out.
  claim has_notes_only_at_ends(@messages)

spec fn has_faces_as_shown(header: Header, messages: [Message]) -> Bool {
  every message in messages { (message.face is not none) == shows(header, message.event) }
}

// Whether the event's card arrives in a zone that the header says its seat sees, or is revealed to
// that seat.
spec fn shows(header: Header, event: Event) -> Bool {
  match event {
    :add(add) => add.zone < header.zones.size and header.zones[add.zone].seen_by.has(header.seat)
    :move(move) => move.to < header.zones.size and header.zones[move.to].seen_by.has(header.seat)
    :reveal(shown) => shown.seats.has(header.seat)
    :reorder(_) | :shuffle(_) | :end(_) => false
  }
}

spec fn has_right_shuffles(header: Header, messages: [Message]) -> Bool {
  every at, message in messages {
    match message.event {
      :shuffle(shuffle) => is_hidden(header, messages[..at], shuffle.zone)
      :reorder(reorder) => not is_hidden(header, messages[..at], reorder.zone)
      :add(_) | :move(_) | :reveal(_) | :end(_) => true
    }
  }
}

// Whether these messages leave two or more cards in a zone that the header says its seat doesn't
// see.
spec fn is_hidden(header: Header, messages: [Message], zone: Size) -> Bool {
  zone < header.zones.size
    and not header.zones[zone].seen_by.has(header.seat)
    and cards_in(messages, zone) >= 2
}

spec fn cards_in(messages: [Message], zone: Int) -> Int {
  last = messages.last() else return 0
  cards_in(messages[..messages.size - 1], zone) + match last.event {
    :add(add) => Int(add.zone == zone)
    :move(move) => Int(move.to == zone) - Int(move.from == zone)
    :reveal(_) | :reorder(_) | :shuffle(_) | :end(_) => 0
  }
}

spec fn has_notes_only_at_ends(messages: [Message]) -> Bool {
  every message in messages { message.notes.is_empty() or message.event is :end(_) }
}

// The messages up to the end of that move, or none if there's no such move.
pub fn Stream.messages_until(self, move: Size) -> [Message]? {
  last = try @messages.find_where(message => message.event is :end(end) and end.move == move)
  @messages[..last + 1]
}

// The number of cards that each zone starts with.
pub fn Stream.start_counts(self) -> List<Size> {
  var counts = List<Size>.filled(@header.zones.size, 0)
  for message in @messages {
    if message.event is :add(add) { counts[add.zone] += 1 }
  }

  counts
}

pub fn Stream.last_move(self) -> Size {
  some(:end(end)) = @messages.last()?.event else panic("a stream ends with the end of a move")
  end.move
}
