// What a seat should know at each point, and the proof that its view keeps up with that.
import ./handles {
  handles_after, handles_are_distinct, handles_fit_the_table, handles_only_grow, hides, tells,
}
import ./legal { cards_are_distinct, cards_added, each_start_is_legal, is_legal, moves_ended }
import ./play { Card, Name, Step, Zone, have_same_counts, piles_after }
import ./record { Session }
import ./sight { can_see, card_of, is_shown }
import ./stream { Message }
import ./view { View }

// Whether the seat could point at the card and name it after these steps: it has seen the card, and
// no shuffle has hidden the card from it since.
pub spec fn can_name(zones: [Zone], steps: [Step], seat: Name, card: Card) -> Bool {
  if steps.is_empty() { return false }
  can_see(zones, steps, seat, card)
    or (can_name(zones, steps[..steps.size - 1], seat, card)
      and not loses(zones, steps, seat, card))
}

// Whether the last of these steps shuffles the card among others, out of the seat's sight.
spec fn loses(zones: [Zone], steps: [Step], seat: Name, card: Card) -> Bool {
  some(:shuffle(zone, _)) = steps.last() else return false
  pile = piles_after(zones.size, steps).get(zone) else return false
  pile.has(card) and hides(zones[zone], pile.size, seat)
}

// Whether the view has a card for each one on the true table, with its true face if the seat could
// name it, and with no face otherwise.
pub spec fn has_right_faces(
  view: View,
  zones: [Zone],
  steps: [Step],
  faces: [Name],
  seat: Name,
) -> Bool {
  piles = piles_after(zones.size, steps)
  have_same_counts(view.piles, piles) and every zone, pile in piles {
    every depth, card in pile {
      view.piles[zone][depth].face
        == if can_name(zones, steps, seat, card) { faces.get(Int(card)) } else { none }
    }
  }
}

spec fn has_right_handles(view: View, zones: [Zone], steps: [Step], seat: Name) -> Bool {
  handles = handles_after(zones, steps, seat)
  view.next_handle == handles.next
    and have_same_counts(view.piles, handles.piles)
    and every zone, pile in view.piles {
      every depth, card in pile { Int(card.handle) == handles.piles[zone][depth] }
    }
}

// Whether this is the seat's view after the session's first `count` steps.
pub spec fn is_view(view: View, session: Session, count: Int, seat: Name) -> Bool {
  if count < 0 or count > session.play.steps.size { return false }
  steps = session.play.steps[..count]
  view.move == moves_ended(steps)
    and has_right_handles(view, session.play.zones, steps, seat)
    and has_right_faces(view, session.play.zones, steps, session.faces, seat)
}

// Whether this is the seat's message for the session's step `at`.
pub spec fn is_message(message: Message, session: Session, at: Int, seat: Name) -> Bool {
  step = session.play.steps.get(at) else return false
  zones = session.play.zones
  steps = session.play.steps[..at + 1]
  tells(message.event, zones, steps, seat)
    and if is_shown(zones, step, seat) {
      card_of(zones.size, steps) is some(card)
        and message.face is some(face)
        and session.faces.get(Int(card)) == face
    } else {
      message.face is none
    }
}

pub proof fn a_view_accepts_its_message(
  view: View,
  message: Message,
  session: Session,
  at: Int,
  seat: Name,
) {
  require is_view(view, session, at, seat), is_message(message, session, at, seat)

  about is_view(view, session, at, seat), is_message(message, session, at, seat)
  claim view.accepts(message.event, message.face)

  zones = session.play.zones
  earlier = session.play.steps[..at]
  each_start_is_legal(zones.size, session.play.steps, at + 1)
  handles_are_distinct(zones, earlier, seat)
}

pub proof fn a_view_keeps_up(
  before: View,
  after: View,
  message: Message,
  session: Session,
  at: Int,
  seat: Name,
) {
  require is_view(before, session, at, seat), is_message(message, session, at, seat)
  require after.follows(before, message.event, message.face)

  about is_view(before, session, at, seat),
    is_message(message, session, at, seat),
    after.follows(before, message.event, message.face)
  claim is_view(after, session, at + 1, seat)

  zones = session.play.zones
  steps = session.play.steps[..at + 1]
  handles_keep_up(before, after, message, zones, steps, seat)
  faces_keep_up(before, after, message, zones, steps, session.faces, seat)
}

proof fn handles_keep_up(
  before: View,
  after: View,
  message: Message,
  zones: [Zone],
  steps: [Step],
  seat: Name,
) {
  require steps.size > 0, is_legal(zones.size, steps), tells(message.event, zones, steps, seat)
  require has_right_handles(before, zones, steps[..steps.size - 1], seat)
  require after.follows(before, message.event, message.face)

  claim has_right_handles(after, zones, steps, seat)

  earlier = steps[..steps.size - 1]
  handles_are_distinct(zones, earlier, seat)
  handles_fit_the_table(zones, earlier, seat)
}

proof fn faces_keep_up(
  before: View,
  after: View,
  message: Message,
  zones: [Zone],
  steps: [Step],
  faces: [Name],
  seat: Name,
) {
  require steps.size > 0, is_legal(zones.size, steps), tells(message.event, zones, steps, seat)
  require message.face
    == if is_shown(zones, steps[steps.size - 1], seat)
        and card_of(zones.size, steps) is some(card) {
          faces.get(Int(card))
        } else {
          none
        }

  require has_right_handles(before, zones, steps[..steps.size - 1], seat)
  require has_right_faces(before, zones, steps[..steps.size - 1], faces, seat)
  require after.follows(before, message.event, message.face)

  claim has_right_faces(after, zones, steps, faces, seat)

  earlier = steps[..steps.size - 1]
  handles_are_distinct(zones, earlier, seat)
  cards_are_distinct(zones.size, steps)
  prove every pile in piles_after(zones.size, steps) {
    every card in pile {
      can_name(zones, steps, seat, card)
        == ((is_shown(zones, steps[steps.size - 1], seat) and card_of(zones.size, steps) == card)
          or (can_name(zones, earlier, seat, card) and not loses(zones, steps, seat, card)))
    }
  }

  cards_are_distinct(zones.size, earlier)
  if steps[steps.size - 1] is :add(card, _) {
    only_added_cards_are_named(zones, earlier, seat, card)
  }
}

proof fn only_added_cards_are_named(zones: [Zone], steps: [Step], seat: Name, card: Card) {
  require is_legal(zones.size, steps), Int(card) >= cards_added(steps)

  claim not can_name(zones, steps, seat, card)

  cards_are_distinct(zones.size, steps)
  if steps.size > 0 {
    only_added_cards_are_named(zones, steps[..steps.size - 1], seat, card)
  }
}

pub proof fn seen_cards_have_faces(
  view: View,
  session: Session,
  count: Int,
  zone: Size,
  seat: Name,
) {
  require is_view(view, session, count, seat)
  require zone < session.play.zones.size, session.play.zones[zone].seen_by.has(seat)

  claim every depth, card in piles_after(
    session.play.zones.size,
    session.play.steps[..count],
  )[zone] {
    0 <= Int(card) < session.faces.size and view.piles[zone][depth].face == session.faces[Int(card)]
  }

  cards_are_distinct(session.play.zones.size, session.play.steps[..count])
  prove cards_added(session.play.steps[..count]) <= session.faces.size
}

// Whether step `end` ends a move right after a shuffle that hid the zone's cards from the seat.
spec fn ends_hidden_shuffle(session: Session, end: Int, zone: Size, seat: Name) -> Bool {
  session.play.steps.get(end) is some(:end_move(_))
    and session.play.steps.get(end - 1) is some(:shuffle(shuffled, order))
    and shuffled == zone
    and zone < session.play.zones.size
    and hides(session.play.zones[zone], order.size, seat)
}

pub proof fn shuffled_cards_have_no_faces(
  view: View,
  session: Session,
  end: Int,
  zone: Size,
  seat: Name,
) {
  require is_view(view, session, end + 1, seat), ends_hidden_shuffle(session, end, zone, seat)

  claim every card in view.piles[zone] { card.face is none }

  zones = session.play.zones
  steps = session.play.steps
  cards_are_distinct(zones.size, steps[..end])
  prove every card in piles_after(zones.size, steps[..end])[zone] {
    not can_name(zones, steps[..end], seat, card)
  }
}

pub proof fn shuffled_cards_have_new_handles(
  before: View,
  after: View,
  session: Session,
  count: Int,
  end: Int,
  zone: Size,
  seat: Name,
) {
  require count < end, is_view(before, session, count, seat)
  require is_view(after, session, end + 1, seat), ends_hidden_shuffle(session, end, zone, seat)

  claim every card in after.piles[zone] {
    every pile in before.piles { not pile.any(other => other.handle == card.handle) }
  }

  zones = session.play.zones
  steps = session.play.steps
  each_start_is_legal(zones.size, steps, end)
  handles_are_distinct(zones, steps[..count], seat)
  handles_fit_the_table(zones, steps[..end - 1], seat)
  handles_only_grow(zones, steps[..end - 1], count, seat)
  prove handles_after(zones, steps[..end + 1], seat) == handles_after(zones, steps[..end], seat)

  // The new handles start at `first`, and all the earlier ones are below it.
  first = handles_after(zones, steps[..end - 1], seat).next
  prove (every card in after.piles[zone] { Int(card.handle) >= first })
    and every pile in before.piles {
      every card in pile { Int(card.handle) < first }
    }
}
