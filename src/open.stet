// A card is open if a shuffle put it somewhere that the record doesn't give. Unless the record asks
// the tool to deal, no line may show such a card as if the record had chosen it.
import ./lines { mistake }
import ./play { Card, Zone }
import ./selection { Choice }
import ./words { written }

// `shuffle_lines` is indexed by Card. For an open card, it has the line of the last shuffle that
// left it open.
pub type OpenCards {
  pub readonly shuffle_lines: List<Int?> = [],
  pub readonly has_seed: Bool = false,
}

pub spec fn OpenCards.has(self, card: Card) -> Bool {
  0 <= Int(card) < @shuffle_lines.size and @shuffle_lines[Int(card)] is not none
}

pub fn OpenCards.new() -> OpenCards { OpenCards {} }

pub fn OpenCards.add_card(edit self) { @shuffle_lines.push(none) }

// From now on, no shuffle leaves a card open.
pub fn OpenCards.leave_to_seed(edit self) { @has_seed = true }

// `unnamed` is the cards that the shuffle on this line doesn't choose.
pub fn OpenCards.leave_open(edit self, unnamed: [Card], line: Int) {
  claim every card: Card {
    @has(card)
      == ((old self).has(card) or (not @has_seed and unnamed.size >= 2 and unnamed.has(card)))
  }

  if @has_seed or unnamed.size < 2 { return }
  for card in unnamed { @shuffle_lines[Int(card)] = line }
}

pub fn OpenCards.close_named(edit self, choices: [Choice]) {
  claim every card: Card {
    @has(card)
      == ((old self).has(card)
        and not choices.any(choice => choice.card == card and choice.way is :by_face))
  }

  for choice in choices {
    if choice.way is :by_face { @shuffle_lines[Int(choice.card)] = none }
  }
}

// Fails unless a line may choose these cards of `zone` in a move or a reveal that some seat sees.
pub fn OpenCards.check(self, choices: [Choice], zone: Zone) {
  claim succeeds == every choice in choices {
    if @has(choice.card) {
      choice.way is :by_face or (choice.way is :by_all and zone.seen_by.size > 0)
    }
  }

  for choice in choices {
    line = @shuffle_lines[Int(choice.card)] else continue
    if choice.way is :by_face or (choice.way is :by_all and zone.is_seen()) { continue }
    card = "the card at @{choice.depth + 1} in {written(zone.name)}"
    advice = "name the card by its face or add a 'seed' line to the setup"
    fail mistake("the shuffle on line {line} left {card} open, so {advice}")
  }
}
