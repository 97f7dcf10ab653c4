// One seat's stream: a line of JSON for the header, and then one for each message.
import json { Json }
import ./events { Event, watch }
import ./play { Name, Zone }
import ./record { Session }
import ./sight { sightings }

pub data Header { seat: Name, zones: List<Zone> }

// `face` belongs to the event's card, and is there only if the event shows it to the seat.
pub data Message { event: Event, face: Name? }

pub data Stream { header: Header, messages: List<Message> }

pub Header is Json { is_saved = true }
pub Message is Json { is_saved = true }

pub fn split(session: Session, seat: Name) -> Stream {
  play = session.play
  events = watch(play.zones, play.steps, seat)
  faces = sightings(play.zones, play.steps, seat).map(seen => seen.map(card => session.face(card)))
  messages = List.filled_by(events.size, i => Message { event: events[i], face: faces[i] })
  Stream { header: Header { seat, zones: play.zones }, messages }
}

pub fn Stream.text(self) -> Text {
  var text = "{json.encode(@header)}\n"
  for message in @messages { text.add("{json.encode(message)}\n") }
  text
}
