// Keeps track of the open cards. A card is open if a shuffle put it somewhere that the record
// doesn't give, and no seed asks the tool to deal. open_rules.stet says what a line may do with
// one.
import ./play { Card }
import ./selection { Choice }

// `opened_at` is the line of the last shuffle that left the card open, or none if it isn't open.
// For a card in a zone that nobody sees, `is_known` says whether some seat's view has its face.
pub data Status { opened_at: Int? = none, is_known: Bool = false }

// `statuses` is indexed by Card.
pub type OpenCards { pub readonly statuses: List<Status> = [], pub readonly has_seed: Bool = false }

pub spec fn OpenCards.has(self, card: Card) -> Bool {
  0 <= Int(card) < @statuses.size and @statuses[Int(card)].opened_at is not none
}

pub fn OpenCards.new() -> OpenCards { OpenCards {} }

pub fn OpenCards.opened_at(self, card: Card) -> Int? { @statuses[Int(card)].opened_at }

pub fn OpenCards.is_open(self, card: Card) -> Bool { @opened_at(card) is not none }

pub fn OpenCards.is_known(self, card: Card) -> Bool { @statuses[Int(card)].is_known }

pub fn OpenCards.add_card(edit self) { @statuses.push(Status {}) }

// From now on, no shuffle leaves a card open.
pub fn OpenCards.leave_to_seed(edit self) { @has_seed = true }

// `unnamed` is the cards that the shuffle on this line doesn't choose.
pub fn OpenCards.leave_open(edit self, unnamed: [Card], line: Int) {
  claim every card: Card {
    @has(card)
      == ((old self).has(card) or (not @has_seed and unnamed.size >= 2 and unnamed.has(card)))
  }

  if @has_seed or unnamed.size < 2 { return }
  for card in unnamed { @statuses[Int(card)].opened_at = line }
}

pub fn OpenCards.close_named(edit self, choices: [Choice]) {
  claim every card: Card {
    @has(card)
      == ((old self).has(card)
        and not choices.any(choice => choice.card == card and choice.way is :by_face))
  }

  for choice in choices {
    if choice.way is :by_face { @statuses[Int(choice.card)].opened_at = none }
  }
}

// Some seat sees these cards, and can follow them from here.
pub fn OpenCards.show(edit self, choices: [Choice]) {
  for choice in choices { @statuses[Int(choice.card)].is_known = true }
}

// This pile, which nobody sees, is shuffled. A lone card has nothing to hide among.
pub fn OpenCards.hide(edit self, pile: [Card]) {
  if pile.size < 2 { return }
  for card in pile { @statuses[Int(card)].is_known = false }
}
