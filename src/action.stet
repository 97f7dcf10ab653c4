// A move of a record, once its words have been read. This is the only place where faces steer a
// session, which they do by choosing cards.
import ./dealer { Dealer, Landing }
import ./legal { are_depths }
import ./open { OpenCards }
import ./open_rules { Attempt, could_lie_under_a_copy, has_known_open_card, has_surrounded_card }
import ./play { Card, Name, Step, Zone }
import ./selection { Choice, Selection, exchange_picks_the_same, exchanged }
import ./sight { card_of }
import ./words { written }

// `chosen` is the cards of `zone` that the line names.
pub data Action { zone: Size, chosen: Selection, effect: Effect }

pub type Effect =
  | move(target: Size, landing: Landing)
  | reveal(seats: List<Name>)
  | shuffle  // The chosen cards end up on top.

// `faces` is indexed by Card.
pub fn Action.carry_out(
  self,
  line: Int,
  edit dealer: Dealer,
  edit open: OpenCards,
  zones: [Zone],
  faces: [Name],
) {
  proved require dealer.move > 0
  claim dealer.continues(old dealer) and open.has_seed == old open.has_seed

  // Every step that's about an open card follows the rules on taking one.
  claim if succeeds {
    first = old dealer.steps.size
    every at in first..dealer.steps.size {
      if card_of(dealer.table.piles.size, dealer.steps[..at + 1]) is some(card)
          and (old open).has(card) {
        @names_if_seen(dealer.steps[at], faces.get(Int(card)), zones)
          and @may_move_unseen(at - first, old dealer.table.piles[@zone], old open, zones)
      }
    }
  }

  // In a zone that nobody sees, no face in a move or a reveal finds a card that could lie under an
  // open copy.
  claim if succeeds and is_unseen(@zone, zones) and @effect is not :shuffle {
    pile = old dealer.table.piles[@zone]
    if @chosen.depths(written(zones[@zone].name), pile, faces) returns depths
        and @chosen.choices(depths, pile) returns choices {
      every at, choice in choices {
        not (@chosen.is_by_face(at)
          and could_lie_under_a_copy(choice, choices, pile, faces, old open))
      }
    }
  }

  // A card stays open until a move or a shuffle names its face.
  claim every card: Card {
    if (old open).has(card) and not open.has(card) {
      @effect is not :reveal(_) and @chosen.names(faces.get(Int(card)))
    }
  }

  // With no seed, the cards that a shuffle doesn't choose are open, if there are two or more.
  claim if succeeds and @effect is :shuffle and not open.has_seed {
    pile = dealer.table.piles[@zone]
    count = @chosen.count(pile.size)
    if pile.size - count >= 2 {
      every card in pile[count..] { open.has(card) }
    }
  }

  source = zones[@zone]
  cards = dealer.table.piles[@zone]
  depths = @chosen.depths(written(source.name), cards, faces)
  choices = @chosen.choices(depths, cards)
  Attempt { effect: @effect, choices, source, pile: cards, zones, faces }.check_every_rule(open)
  @effect.apply(@zone, depths, choices, line, edit dealer, edit open, zones)
}

// Whether the line names the face of the step's card, if some seat sees that card. In a zone that
// some seat sees, `all` will do too.
spec fn Action.names_if_seen(self, step: Step, face: Name?, zones: [Zone]) -> Bool {
  needs_face = uncovers(step, zones) or (not is_unseen(@zone, zones) and @chosen is not :every_card)
  not needs_face or @chosen.names(face)
}

// Whether the card that the line chooses after `at` others may be an open one, going by the rules
// on moves from a zone that nobody sees.
spec fn Action.may_move_unseen(
  self,
  at: Int,
  pile: [Card],
  open: OpenCards,
  zones: [Zone],
) -> Bool {
  if @effect is not :move(_, _) or not is_unseen(@zone, zones) { return true }
  if @chosen.is_by_face(at) { return not has_surrounded_card(pile, open) }
  @chosen is :every_card or not has_known_open_card(pile, open)
}

// Whether the step takes a card from a zone that nobody sees to one that a seat sees, or reveals it
// there.
spec fn uncovers(step: Step, zones: [Zone]) -> Bool {
  match step {
    :move(from, to) => is_unseen(from.zone, zones) and not is_unseen(to.zone, zones)
    :reveal(at, _) => is_unseen(at.zone, zones)
    :add(_, _) | :shuffle(_, _) | :end_move(_) => false
  }
}

spec fn is_unseen(zone: Size, zones: [Zone]) -> Bool {
  zone < zones.size and zones[zone].seen_by.is_empty()
}

// No face gets this far.
fn Effect.apply(
  self,
  zone: Size,
  depths: List<Size>,
  choices: [Choice],
  line: Int,
  edit dealer: Dealer,
  edit open: OpenCards,
  zones: [Zone],
) {
  proved require dealer.move > 0 and zone < dealer.table.piles.size
  proved require are_depths(depths, dealer.table.piles[zone].size)

  match self {
    :move(target, landing) => {
      dealer.move_cards(zone, depths, target, written(zones[target].name), landing)
      open.close_named(choices)
      if zones[zone].is_seen() { open.show(choices) }
    }
    :reveal(seats) => {
      dealer.show_cards(zone, depths, seats)
      open.show(choices)
    }
    :shuffle => {
      dealer.shuffle(zone, depths)
      open.close_named(choices)
      open.leave_open(dealer.table.piles[zone][depths.size..], line)
      if not zones[zone].is_seen() { open.hide(dealer.table.piles[zone]) }
    }
  }
}

// Returns the dealer and the open cards after the action, or none if the action is a mistake.
fn Action.outcome(
  self,
  line: Int,
  before: Dealer,
  open_before: OpenCards,
  zones: [Zone],
  faces: [Name],
) -> (Dealer, OpenCards)? {
  proved require before.move > 0

  var dealer = copy before, open = copy open_before
  @carry_out(line, edit dealer, edit open, zones, faces) catch _ { return none }
  (dealer, open)
}

// Exchanging two names, both on the cards and in a move, changes neither the steps that the move
// takes, nor which cards are open, nor how later shuffles fall, and doesn't change whether the move
// is a mistake.
pub proof fn exchanging_names_changes_no_step(
  action: Action,
  other: Action,
  line: Int,
  dealer: Dealer,
  open: OpenCards,
  zones: [Zone],
  faces: [Name],
  other_faces: [Name],
  a: Name,
  b: Name,
) {
  require dealer.move > 0, other_faces == faces.map(face => exchanged(face, a, b))
  require other.zone == action.zone, other.effect == action.effect
  require other.chosen.is_exchange_of(action.chosen, a, b)

  claim if action.outcome(line, dealer, open, zones, faces) returns after
      and other.outcome(line, dealer, open, zones, other_faces) returns other_after {
    other_after == after
  }

  if action.chosen is :listed(picks)
      and other.chosen is :listed(others)
      and action.zone < dealer.table.piles.size {
    exchange_picks_the_same(
      picks,
      others,
      dealer.table.piles[action.zone],
      faces,
      other_faces,
      a,
      b,
    )
  }

  if action.zone < dealer.table.piles.size and action.zone < zones.size {
    pile = dealer.table.piles[action.zone]
    if action.chosen.depths(written(zones[action.zone].name), pile, faces) returns depths
        and action.chosen.choices(depths, pile) returns choices
        and other.chosen.choices(depths, pile) returns other_choices {
      prove other_choices == choices
      prove every choice in choices {
        could_lie_under_a_copy(choice, choices, pile, faces, open)
          == could_lie_under_a_copy(choice, choices, pile, other_faces, open)
      }
    }
  }
}
