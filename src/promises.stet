// The promises that compare two runs. The one about faces that weren't shown is on stream.split.
import ./events { describes, gain }
import ./play { Card, Name, Play, Step, piles_after }
import ./record { Session }
import ./sight { can_see }
import ./stream { Message, split }

// Whether the seat ever gets to see the card.
spec fn ever_sees(play: Play, seat: Str, card: Card) -> Bool {
  any i in 0..play.steps.size { can_see(play.zones, play.steps[..i + 1], seat, card) }
}

// Swapping two cards that a seat never sees leaves its stream byte for byte the same.
pub proof fn unseen_swap_changes_nothing(
  session: Session,
  swapped: Session,
  seat: Name,
  a: Card,
  b: Card,
) {
  require 0 <= Int(a) < session.faces.size, 0 <= Int(b) < session.faces.size
  require swapped.play == session.play, swapped.faces == session.faces.swapped(Int(a), Int(b))
  require not ever_sees(session.play, seat, a), not ever_sees(session.play, seat, b)

  claim if split(session, seat) returns before and split(swapped, seat) returns after {
    if before.text() returns sent and after.text() returns sent_after { sent_after == sent }
  }
}

// A stream has the same moves as its session, and after each one, every zone of the seat's view has
// as many cards as it has on the true table.
pub proof fn counts_match(session: Session, seat: Name, move: Size) {
  claim if split(session, seat) returns sent
      and sent.view_after(move) returns decoded
      and session.play.table_after(move) returns truth {
    match (decoded, truth) {
      (some(view), some(table)) => view.piles.size == table.piles.size
        and every zone in 0..table.piles.size { view.piles[zone].size == table.piles[zone].size }
      (none, none) => true
      else => false
    }
  }

  // The gains that the messages report add up to the true counts, one step at a time.
  if split(session, seat) returns sent {
    prove every count in 0..=sent.messages.size {
      every zone in 0..session.play.zones.size {
        sent.messages[..count].sum(message => gain(message.event, zone))
          == piles_after(session.play.zones.size, session.play.steps[..count])[zone].size
      }
    }
  }
}
