// One seat's stream: a line of JSON for the header, and then one for each message.
import json { Json }
import ./events { Event, watch }
import ./lines { BadInput, each_line, mistake }
import ./play { Card, Name, Play, Zone }
import ./record { Session }
import ./sight { can_see, sightings }
import ./view { View }

pub data Header { seat: Name, zones: List<Zone> }

// `face` belongs to the event's card, and is there only if the event shows it to the seat.
pub data Message { event: Event, face: Name? }

pub data Stream { header: Header, messages: List<Message> }

pub Header is Json { is_saved = true }
pub Message is Json { is_saved = true }

pub fn split(session: Session, seat: Name) -> Stream {
  // The header has only the seat's name and the zones.
  claim result.header == Header { seat, zones: session.play.zones }

  // A message has a face only if the seat can see a card with that face at that very step.
  claim result.messages.size == session.play.steps.size
  claim every i in 0..result.messages.size {
    if result.messages[i].face is some(face) {
      any card: Card {
        can_see(session.play.zones, session.play.steps[..i + 1], seat, card)
          and session.faces.get(Int(card)) == face
      }
    }
  }

  play = session.play
  events = watch(play.zones, play.steps, seat)
  faces = sightings(play.zones, play.steps, seat).map(seen => seen.map(card => session.face(card)))
  messages = List.filled_by(events.size, i => Message { event: events[i], face: faces[i] })
  Stream { header: Header { seat, zones: play.zones }, messages }
}

// Whether the seat ever gets to see the card.
pub spec fn ever_sees(play: Play, seat: Str, card: Card) -> Bool {
  any i in 0..play.steps.size { can_see(play.zones, play.steps[..i + 1], seat, card) }
}

// Swapping two cards that a seat never sees leaves its stream byte for byte the same.
pub proof fn unseen_swap_changes_nothing(
  session: Session,
  swapped: Session,
  seat: Name,
  a: Card,
  b: Card,
) {
  require 0 <= Int(a) < session.faces.size, 0 <= Int(b) < session.faces.size
  require swapped.play == session.play, swapped.faces == session.faces.swapped(Int(a), Int(b))
  require not ever_sees(session.play, seat, a), not ever_sees(session.play, seat, b)

  claim if split(session, seat) returns before and split(swapped, seat) returns after {
    if before.text() returns sent and after.text() returns sent_after { sent_after == sent }
  }
}

pub fn Stream.text(self) -> Text {
  var text = "{json.encode(@header)}\n"
  for message in @messages { text.add("{json.encode(message)}\n") }
  text
}

// Accepts a stream only if each message fits the view so far, and its last move is complete.
pub fn parse(input: [u8]) -> Stream {
  var header: Header? = none, messages = List<Message>(), view = View.new(0)
  each_line(input, line => {
    if header is none {
      first = parse_line<Header>(line, "a stream's header")
      view = View.new(first.zones.size)
      header = first
    } else {
      message = parse_line<Message>(line, "a message")
      view.apply(message.event, message.face)
      messages.push(message)
    }
  })

  some(complete) = header else fail BadInput { line: none, message: "the stream is empty" }
  if messages.last()?.event is not some(:end(_)) {
    fail BadInput { line: none, message: "the stream is cut off in move {view.move}" }
  }

  Stream { header: complete, messages }
}

fn parse_line<T: Json + Owned>(line: Str, what: Str) -> T {
  json.decode_strict<T>(line) catch e { fail mistake("this isn't {what}: {e}") }
}

// Returns how many messages it takes to finish the move, or none if there's no such move.
pub fn Stream.messages_through(self, move: Size) -> Size? {
  1 + try @messages.find_where(message => message.event is :end(end) and end.move == move)
}

pub fn Stream.last_move(self) -> Size {
  some(:end(end)) = @messages.last()?.event else panic("a stream ends with the end of a move")
  end.move
}

pub fn view_after(zone_count: Size, messages: [Message]) -> View {
  var view = View.new(zone_count)
  for message in messages { view.apply(message.event, message.face) }
  view
}
