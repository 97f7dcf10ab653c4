// The lemmas behind the promises. Nothing here is needed to read what's promised.
part of promises

// Whether a seat that has been shown these faces is told the same of the move's notes in both
// sessions.
spec fn are_told_alike(session: Session, other: Session, move: Size, shown: [Name?]) -> Bool {
  texts = session.notes.get(move) else []
  others = other.notes.get(move) else []
  texts.size == others.size and every i in 0..texts.size {
    is_withheld = gives_away(texts[i], session.faces, shown)
    is_withheld == gives_away(others[i], other.faces, shown)
      and (is_withheld or texts[i] == others[i])
  }
}

// The same events, faces and told notes give the same text.
proof fn same_contents_same_text(
  sent: Stream,
  other_sent: Stream,
  session: Session,
  other: Session,
) {
  require sent.header == other_sent.header, sent.messages.size == other_sent.messages.size
  require have_screened_notes(sent.messages, session),
    have_screened_notes(other_sent.messages, other)
  require every at, message in sent.messages {
    message.event == other_sent.messages[at].event and message.face == other_sent.messages[at].face
  }

  spec shown = sent.messages.map(each => each.face)

  require every at, message in sent.messages {
    if message.event is :end(end) { are_told_alike(session, other, end.move, shown[..at]) }
  }

  claim if sent.text() returns text and other_sent.text() returns other_text { text == other_text }

  prove other_sent.messages.map(each => each.face) == shown

  // So both streams' notes were screened by the same faces.
  prove every at, message in sent.messages { message.notes == other_sent.messages[at].notes }
}

// Notes that differ only in faces that the seat hasn't seen are withheld in both sessions.
proof fn unseen_names_are_told_alike(
  session: Session,
  other: Session,
  a: Name,
  b: Name,
  seat: Name,
) {
  require is_permutation(session.faces, other.faces), session.faces.has(a), session.faces.has(b)
  require differ_only_in_notes_on(session, other, a, b, seat)

  claim if split(session, seat) returns sent {
    shown = sent.messages.map(each => each.face)
    every at, message in sent.messages {
      if message.event is :end(end) { are_told_alike(session, other, end.move, shown[..at]) }
    }
  }

  if split(session, seat) returns sent {
    shown = sent.messages.map(each => each.face)
    prove every face in session.faces { other.faces.has(face) }
    prove every face in other.faces { session.faces.has(face) }
    prove every at, message in sent.messages {
      if message.event is :end(end) { are_told_alike(session, other, end.move, shown[..at]) }
    } by {
      if session.play.steps[at] is :end_move(move) {
        prove message.event is :end(ending) and ending.move == move
        prove every note: Name {
          gives_away(note, session.faces, shown[..at]) == gives_away(note, other.faces, shown[..at])
        }

        prove every note: Name, face: Name {
          if session.faces.has(face) and names_unseen(note, face, session, at, seat) {
            gives_away(note, session.faces, shown[..at])
          }
        } by {
          unseen_faces_are_not_sent(note, face, session, sent.messages, at, seat)
        }
      } else {
        prove message.event is not :end(_)
      }
    }
  }
}

proof fn unseen_faces_are_not_sent(
  note: Name,
  face: Name,
  session: Session,
  messages: [Message],
  count: Int,
  seat: Name,
) {
  require 0 <= count <= messages.size <= session.play.steps.size
  require names_unseen(note, face, session, count, seat)
  require every i, message in messages {
    if message.face is some(sent) {
      card_of(session.play.zones.size, session.play.steps[..i + 1]) is some(card)
        and session.faces.get(Int(card)) == sent
        and can_see(session.play.zones, session.play.steps[..i + 1], seat, card)
    }
  }

  claim not messages.map(each => each.face)[..count].has(face)
}

proof fn hidden_shuffles_give_same_events(session: Session, other: Session, seat: Name) {
  require other.play.zones == session.play.zones
  require differ_only_in_hidden_shuffles(
    session.play.zones, session.play.steps, other.play.steps, seat,
  )

  claim if split(session, seat) returns sent and split(other, seat) returns other_sent {
    every i in 0..sent.messages.size { sent.messages[i].event == other_sent.messages[i].event }
  }

  zones = session.play.zones
  prove every count in 0..=session.play.steps.size {
    handles_after(zones, session.play.steps[..count], seat)
      == handles_after(zones, other.play.steps[..count], seat)
  } by {
    same_handles(zones, session.play.steps[..count], other.play.steps[..count], seat)
  }

  prove every i in 0..session.play.steps.size {
    if session.play.steps[i] != other.play.steps[i] {
      session.play.steps[i] is :shuffle(zone, _)
        and handles_after(zones, session.play.steps[..i], seat).piles[zone].size > 1
    }
  } by {
    each_start_is_legal(zones.size, session.play.steps, i + 1)
    each_start_is_legal(zones.size, other.play.steps, i + 1)
    handles_fit_the_table(zones, other.play.steps[..i], seat)
  }
}

proof fn same_handles(zones: [Zone], one: [Step], other: [Step], seat: Name) {
  require is_legal(zones.size, one), is_legal(zones.size, other)
  require differ_only_in_hidden_shuffles(zones, one, other, seat)

  claim handles_after(zones, one, seat) == handles_after(zones, other, seat)

  if one.size > 0 {
    same_handles(zones, one[..one.size - 1], other[..one.size - 1], seat)
    handles_fit_the_table(zones, one[..one.size - 1], seat)
    handles_fit_the_table(zones, other[..one.size - 1], seat)
  }
}

proof fn decodes_to_its_view(session: Session, seat: Name, move: Size) {
  claim if split(session, seat) returns sent
      and session.play.steps.find(:end_move(move)) is some(last) {
    sent.view_after(move) is some(view) and is_view(view, session, last + 1, seat)
  }
}
