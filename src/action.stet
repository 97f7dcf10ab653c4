// A move of a record, once its words have been read. This is the only place where faces steer a
// session, which they do by choosing cards.
import ./dealer { Dealer, Landing }
import ./open { OpenCards }
import ./play { Name, Zone }
import ./selection { Selection, exchange_picks_the_same, exchanged }
import ./words { written }

// `chosen` is the cards of `zone` that the line names.
pub data Action { zone: Size, chosen: Selection, effect: Effect }

pub type Effect =
  | move(target: Size, landing: Landing)
  | reveal(seats: List<Name>)
  | shuffle  // The chosen cards end up on top.

// `faces` is indexed by Card.
pub fn Action.carry_out(
  self,
  line: Int,
  edit dealer: Dealer,
  edit open: OpenCards,
  zones: [Zone],
  faces: [Name],
) {
  proved require dealer.move > 0
  claim dealer.continues(old dealer)

  source = zones[@zone]
  depths = @chosen.depths(written(source.name), dealer.table.piles[@zone], faces)
  choices = @chosen.choices(depths, dealer.table.piles[@zone])
  match @effect {
    :move(target, landing) => {
      if source.is_seen() or zones[target].is_seen() { open.check(choices, source) }
      dealer.move_cards(@zone, depths, target, written(zones[target].name), landing)
      open.close_named(choices)
    }
    :reveal(seats) => {
      open.check(choices, source)
      dealer.show_cards(@zone, depths, seats)
    }
    :shuffle => {
      dealer.shuffle(@zone, depths)
      open.close_named(choices)
      open.leave_open(dealer.table.piles[@zone][depths.size..], line)
    }
  }
}

// Returns the dealer and the open cards after the action, or none if the action is a mistake.
fn Action.outcome(
  self,
  line: Int,
  before: Dealer,
  open_before: OpenCards,
  zones: [Zone],
  faces: [Name],
) -> (Dealer, OpenCards)? {
  proved require before.move > 0

  var dealer = copy before, open = copy open_before
  @carry_out(line, edit dealer, edit open, zones, faces) catch _ { return none }
  (dealer, open)
}

// Exchanging two names, both on the cards and in a move, changes neither the steps that the move
// takes, nor which cards are open, nor how later shuffles fall, and doesn't change whether the move
// is a mistake.
pub proof fn exchanging_names_changes_no_step(
  action: Action,
  other: Action,
  line: Int,
  dealer: Dealer,
  open: OpenCards,
  zones: [Zone],
  faces: [Name],
  other_faces: [Name],
  a: Name,
  b: Name,
) {
  require dealer.move > 0, other_faces == faces.map(face => exchanged(face, a, b))
  require other.zone == action.zone, other.effect == action.effect
  require other.chosen.is_exchange_of(action.chosen, a, b)

  claim if action.outcome(line, dealer, open, zones, faces) returns after
      and other.outcome(line, dealer, open, zones, other_faces) returns other_after {
    other_after == after
  }

  if action.chosen is :listed(picks)
      and other.chosen is :listed(others)
      and action.zone < dealer.table.piles.size {
    exchange_picks_the_same(
      picks,
      others,
      dealer.table.piles[action.zone],
      faces,
      other_faces,
      a,
      b,
    )
  }
}
