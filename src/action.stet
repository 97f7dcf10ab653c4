// A move of a record, once its words have been read. This is the only place where faces steer a
// session, which they do by choosing cards.
import ./dealer { Dealer, Landing }
import ./play { Name, Zone }
import ./selection { Selection }
import ./words { written }

// `chosen` is the cards of `zone` that the line names.
pub data Action { zone: Size, chosen: Selection, effect: Effect }

pub type Effect =
  | move(target: Size, landing: Landing)
  | reveal(seats: List<Name>)
  | shuffle  // The chosen cards end up on top.

// `faces` is indexed by Card.
pub fn Action.carry_out(self, edit dealer: Dealer, zones: [Zone], faces: [Name]) {
  proved require dealer.move > 0
  claim dealer.continues(old dealer)

  depths = @chosen.depths(written(zones[@zone].name), dealer.table.piles[@zone], faces)
  match @effect {
    :move(target, landing) =>
      dealer.move_cards(@zone, depths, target, written(zones[target].name), landing)
    :reveal(seats) => dealer.show_cards(@zone, depths, seats)
    :shuffle => dealer.shuffle(@zone, depths)
  }
}
