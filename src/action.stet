// A move of a record, once its words have been read. This is the only place where faces steer a
// session, which they do by choosing cards.
import ./dealer { Dealer, Landing }
import ./play { Name, Zone }
import ./selection { Selection, exchange_picks_the_same, exchanged }
import ./words { written }

// `chosen` is the cards of `zone` that the line names.
pub data Action { zone: Size, chosen: Selection, effect: Effect }

pub type Effect =
  | move(target: Size, landing: Landing)
  | reveal(seats: List<Name>)
  | shuffle  // The chosen cards end up on top.

// `faces` is indexed by Card.
pub fn Action.carry_out(self, edit dealer: Dealer, zones: [Zone], faces: [Name]) {
  proved require dealer.move > 0
  claim dealer.continues(old dealer)

  depths = @chosen.depths(written(zones[@zone].name), dealer.table.piles[@zone], faces)
  match @effect {
    :move(target, landing) =>
      dealer.move_cards(@zone, depths, target, written(zones[target].name), landing)
    :reveal(seats) => dealer.show_cards(@zone, depths, seats)
    :shuffle => dealer.shuffle(@zone, depths)
  }
}

// Returns the dealer after the action, or none if the action is a mistake.
fn Action.outcome(self, before: Dealer, zones: [Zone], faces: [Name]) -> Dealer? {
  proved require before.move > 0

  var dealer = copy before
  @carry_out(edit dealer, zones, faces) catch _ { return none }
  dealer
}

// Exchanging two names, both on the cards and in a move, changes neither the steps that the move
// takes nor how later shuffles fall, and doesn't change whether the move is a mistake.
pub proof fn exchanging_names_changes_no_step(
  action: Action,
  other: Action,
  dealer: Dealer,
  zones: [Zone],
  faces: [Name],
  other_faces: [Name],
  a: Name,
  b: Name,
) {
  require dealer.move > 0, other_faces == faces.map(face => exchanged(face, a, b))
  require other.zone == action.zone, other.effect == action.effect
  require other.chosen.is_exchange_of(action.chosen, a, b)

  claim if action.outcome(dealer, zones, faces) returns after
      and other.outcome(dealer, zones, other_faces) returns other_after {
    other_after == after
  }

  if action.chosen is :listed(picks)
      and other.chosen is :listed(others)
      and action.zone < dealer.table.piles.size {
    exchange_picks_the_same(
      picks,
      others,
      dealer.table.piles[action.zone],
      faces,
      other_faces,
      a,
      b,
    )
  }
}
