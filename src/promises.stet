// The promises about whole streams and views. The one about faces that weren't shown is on
// stream.split, the one about exchanged names is in action.stet, the one about true counts is on
// reasoning.ranges, and those about files are in main. The lemmas that these cite are in
// proofs/promises.stet.
import ./deduction { deduce }
import ./handles { handles_after, handles_fit_the_table }
import ./inventory { Inventory }
import ./knowledge {
  has_right_faces, is_view, seen_cards_have_faces, shuffled_cards_have_new_handles,
  shuffled_cards_have_no_faces,
}
import ./legal { each_start_is_legal, is_legal }
import ./notes { gives_away, names }
import ./play { Card, Name, Play, Step, Zone }
import ./record { Session }
import ./sight { can_see, card_of, is_shown }
import ./stream { Message, Stream, have_screened_notes, split }

part proofs/promises

// Swapping two cards that a seat never sees leaves its stream byte for byte the same, whether or
// not their names are exchanged in the notes too.
pub proof fn unseen_swap_changes_nothing(
  session: Session,
  swapped: Session,
  seat: Name,
  a: Card,
  b: Card,
) {
  require 0 <= Int(a) < session.faces.size, 0 <= Int(b) < session.faces.size
  require swapped.play == session.play, swapped.faces == session.faces.swapped(Int(a), Int(b))
  require differ_only_in_notes_on(
    session,
    swapped,
    session.faces[Int(a)],
    session.faces[Int(b)],
    seat,
  )
  require not ever_sees(session.play, seat, a), not ever_sees(session.play, seat, b)

  claim if split(session, seat) returns before and split(swapped, seat) returns after {
    if before.text() returns sent and after.text() returns sent_after { sent_after == sent }
  }

  if split(session, seat) returns before and split(swapped, seat) returns after {
    unseen_names_are_told_alike(session, swapped, session.face(a), session.face(b), seat)
    same_contents_same_text(before, after, session, swapped)
  }
}

// A seat can't follow a card through a shuffle of a zone that it can't see. However those shuffles
// fall, and whatever the faces are, it gets the same events with the same handles. If it's also
// shown the same faces, and the notes are the same, its stream is byte for byte the same.
pub proof fn hidden_shuffles_leave_no_trail(session: Session, other: Session, seat: Name) {
  require other.play.zones == session.play.zones
  require differ_only_in_hidden_shuffles(
    session.play.zones, session.play.steps, other.play.steps, seat,
  )

  claim if split(session, seat) returns sent and split(other, seat) returns other_sent {
    every i in 0..sent.messages.size { sent.messages[i].event == other_sent.messages[i].event }
  }

  claim if split(session, seat) returns sent
      and split(other, seat) returns other_sent
      and have_same_faces_and_notes(session, other, seat) {
    if sent.text() returns text and other_sent.text() returns other_text { text == other_text }
  }

  hidden_shuffles_give_same_events(session, other, seat)
  if split(session, seat) returns sent
      and split(other, seat) returns other_sent
      and have_same_faces_and_notes(session, other, seat) {
    same_contents_same_text(sent, other_sent, session, other)
  }
}

// After a move that shuffles two cards or more out of a seat's sight, its view has no face in that
// zone, and no handle there that was anywhere in the view after an earlier move.
pub proof fn hidden_shuffles_leave_no_marks(
  session: Session,
  seat: Name,
  earlier: Size,
  move: Size,
  zone: Size,
) {
  require zone < session.play.zones.size, not session.play.zones[zone].seen_by.has(seat)
  require session.play.steps.find(:end_move(earlier)) is some(start)
    and session.play.steps.find(:end_move(move)) is some(end)
    and start < end - 1
    and session.play.steps[end - 1] is :shuffle(shuffled, order)
    and shuffled == zone
    and order.size >= 2

  claim if split(session, seat) returns sent {
    sent.view_after(earlier) is some(before)
      and sent.view_after(move) is some(after)
      and every card in after.piles[zone] {
        card.face is none
          and every pile in before.piles { not pile.any(other => other.handle == card.handle) }
      }
  }

  start = session.play.steps.find(:end_move(earlier)) else return
  end = session.play.steps.find(:end_move(move)) else return

  // Both decoded views are the right ones, so the lemmas about those apply.
  decodes_to_its_view(session, seat, earlier)
  decodes_to_its_view(session, seat, move)
  if split(session, seat) returns sent
      and sent.view_after(earlier) returns some(before)
      and sent.view_after(move) returns some(after) {
    shuffled_cards_have_no_faces(after, session, end, zone, seat)
    shuffled_cards_have_new_handles(before, after, session, start + 1, end, zone, seat)
  }
}

// The decoder accepts a seat's messages, and they have the same moves as the session. After each
// move, every zone of the seat's view has as many cards as it has on the true table.
pub proof fn counts_match(session: Session, seat: Name, move: Size) {
  claim if split(session, seat) returns sent and session.play.table_after(move) returns truth {
    match (sent.view_after(move), truth) {
      (some(view), some(table)) => view.piles.size == table.piles.size
        and every zone in 0..table.piles.size { view.piles[zone].size == table.piles[zone].size }
      (none, none) => true
      else => false
    }
  }
}

// After each move, a view has the true face of every card that its seat could have followed, in
// that card's place, and has no other face.
pub proof fn views_have_the_right_faces(session: Session, seat: Name, move: Size) {
  claim if split(session, seat) returns sent
      and session.play.steps.find(:end_move(move)) is some(last) {
    sent.view_after(move) is some(view)
      and has_right_faces(
        view,
        session.play.zones,
        session.play.steps[..last + 1],
        session.faces,
        seat,
      )
  }
}

// After each move, a view has the true face of every card in each zone that its seat sees.
pub proof fn seen_zones_are_face_up(session: Session, seat: Name, move: Size, zone: Size) {
  require zone < session.play.zones.size, session.play.zones[zone].seen_by.has(seat)

  claim if split(session, seat) returns sent
      and session.play.table_after(move) returns some(table) {
    sent.view_after(move) is some(view) and every depth, card in table.piles[zone] {
      view.piles[zone][depth].face == session.faces[Int(card)]
    }
  }

  last = session.play.steps.find(:end_move(move)) else return
  decodes_to_its_view(session, seat, move)
  if split(session, seat) returns sent and sent.view_after(move) returns some(view) {
    seen_cards_have_faces(view, session, last + 1, zone, seat)
  }
}

// If two streams are the same up to the end of a move, what follows in either changes nothing that
// the seat can work out after that move, nor whether the list is refused.
pub proof fn later_moves_change_no_deduction(
  one: Stream,
  other: Stream,
  listed: Inventory,
  move: Size,
  last: Size,
) {
  require one.header == other.header, last < one.messages.size, last < other.messages.size
  require one.messages[..last + 1] == other.messages[..last + 1]
  require one.messages[last].event is :end(end) and end.move == move

  claim if deduce(one, listed, move) returns found { deduce(other, listed, move) == found }
}

// If two sessions differ only in their notes, so do a seat's streams of them, and it has the same
// view after each move.
pub proof fn notes_change_nothing_else(session: Session, other: Session, seat: Name, move: Size) {
  require other.play == session.play, other.faces == session.faces

  claim if split(session, seat) returns sent and split(other, seat) returns other_sent {
    sent.header == other_sent.header
      and sent.messages.size == other_sent.messages.size
      and every at, message in sent.messages {
        message.event == other_sent.messages[at].event
          and message.face == other_sent.messages[at].face
      }
  }

  claim if split(session, seat) returns sent and split(other, seat) returns other_sent {
    sent.view_after(move) == other_sent.view_after(move)
  }

  decodes_to_its_view(session, seat, move)
  decodes_to_its_view(other, seat, move)
}

// The rest of this file defines the terms that those promises use.

// Whether the seat ever gets to see the card.
spec fn ever_sees(play: Play, seat: Str, card: Card) -> Bool {
  any i in 0..play.steps.size { can_see(play.zones, play.steps[..i + 1], seat, card) }
}

// Whether the note names the face, and the seat can see no copy of it in the first `count` steps.
spec fn names_unseen(note: Name, face: Name, session: Session, count: Int, seat: Name) -> Bool {
  require count <= session.play.steps.size

  names(note, face) and every i in 0..count {
    every card, other in session.faces {
      other != face
        or not can_see(session.play.zones, session.play.steps[..i + 1], seat, Card(card))
    }
  }
}

// Whether each note is the same in both sessions, or else names `a` or `b` in both, before the seat
// has seen a copy. That's what exchanging two such names does to a note.
spec fn differ_only_in_notes_on(
  session: Session,
  other: Session,
  a: Name,
  b: Name,
  seat: Name,
) -> Bool {
  every at, step in session.play.steps {
    if step is :end_move(move) {
      texts = session.notes.get(move) else []
      others = other.notes.get(move) else []
      texts.size == others.size and every i in 0..texts.size {
        texts[i] == others[i] or every note in [texts[i], others[i]] {
          names_unseen(note, a, session, at, seat) or names_unseen(note, b, session, at, seat)
        }
      }
    }
  }
}

// Whether the steps are the same, apart from the outcomes of shuffles in zones that the seat can't
// see.
spec fn differ_only_in_hidden_shuffles(
  zones: [Zone],
  one: [Step],
  other: [Step],
  seat: Name,
) -> Bool {
  one.size == other.size and every i in 0..one.size {
    one[i] == other[i]
      or (one[i] is :shuffle(zone, _)
        and other[i] is :shuffle(other_zone, _)
        and other_zone == zone
        and zone < zones.size
        and not zones[zone].seen_by.has(seat))
  }
}

// The face of the card that step `at` adds, moves or reveals.
spec fn face_at(session: Session, at: Int) -> Name? {
  require 0 <= at < session.play.steps.size

  session.faces.get(Int(try card_of(session.play.zones.size, session.play.steps[..at + 1])))
}

// Whether the sessions have the same notes, and any face that one of those names is in both or in
// neither.
spec fn have_same_notes(session: Session, other: Session) -> Bool {
  identical(other.notes, session.notes) and every _, texts in session.notes {
    every note in texts {
      (every face in session.faces { other.faces.has(face) or not names(note, face) })
        and every face in other.faces { session.faces.has(face) or not names(note, face) }
    }
  }
}

// Whether each step that shows the seat a card shows the same face in both sessions, and their
// notes are the same too.
spec fn have_same_faces_and_notes(session: Session, other: Session, seat: Name) -> Bool {
  require other.play.steps.size == session.play.steps.size

  have_same_notes(session, other) and every i, step in session.play.steps {
    if is_shown(session.play.zones, step, seat) { face_at(session, i) == face_at(other, i) }
  }
}
