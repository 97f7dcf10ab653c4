// Makes a seat's stream from a session.
part of stream

// Whether these are the seat's messages for the first steps of the session.
pub spec fn are_messages(messages: [Message], session: Session, seat: Name) -> Bool {
  every at, message in messages { is_message(message, session, at, seat) }
}

// Whether the end of each move has that move's notes, screened by the faces that were sent before
// it.
pub spec fn have_screened_notes(messages: [Message], session: Session) -> Bool {
  every i, message in messages {
    if message.event is :end(end) and session.notes.get(end.move) is some(texts) {
      are_screened(message.notes, texts, session.faces, messages.map(each => each.face)[..i])
    } else {
      message.notes.is_empty()
    }
  }
}

pub fn split(session: Session, seat: Name) -> Stream {
  // The header has only the seat's name and the zones.
  claim result.header == Header { seat, zones: session.play.zones }

  // Each step has a message, which has a face just when the step shows its card to the seat.
  claim result.messages.size == session.play.steps.size
  claim every i in 0..result.messages.size {
    (result.messages[i].face is not none)
      == is_shown(session.play.zones, session.play.steps[i], seat)
  }

  // A face belongs to the very card that its step is about, and the seat can see that card then.
  claim every i in 0..result.messages.size {
    if result.messages[i].face is some(face) {
      card_of(session.play.zones.size, session.play.steps[..i + 1]) is some(card)
        and session.faces.get(Int(card)) == face
        and can_see(session.play.zones, session.play.steps[..i + 1], seat, card)
    }
  }

  // A note only names a face of the record once the seat has been shown that face.
  claim every i, message in result.messages {
    every note in message.notes {
      note == withheld or every face in session.faces {
        if names(note, face) {
          any earlier in result.messages[..i] { earlier.face == face }
        }
      }
    }
  }

  // The end of a move has just that move's notes, in order, and no other note is withheld.
  claim have_screened_notes(result.messages, session)

  claim are_messages(result.messages, session, seat)

  play = session.play
  events = watch(play.zones, play.steps, seat)
  faces = sightings(play.zones, play.steps, seat).map(seen => seen.map(card => session.face(card)))
  told = screen(play.steps.map(step => session.notes_at(step)), session.faces, faces)
  messages =
    List.filled_by(events.size, i => Message { event: events[i], face: faces[i], notes: told[i] })

  prove every count in 0..=messages.size { counts_agree(messages[..count], session, seat) } by {
    messages_keep_count(messages[..count], session, seat)
  }

  Stream { header: Header { seat, zones: play.zones }, messages }
}
