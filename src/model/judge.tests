// The model's own reading of the rules on open cards. It shares no code with the program's.
import ./model { Area, Chosen, ModelCard, depth_of }

// A move or a reveal, and the table before it. `to` is none for a reveal.
pub data Line { piles: List<List<ModelCard>>, chosen: Chosen, from: Area, to: Area? }

// Returns the message that refuses the line in a record with no seed, if it breaks a rule.
pub fn Line.refusal(self) -> Text? {
  @made_up_face() else @made_up_shift() else @made_up_copy() else @made_up_burn()
}

fn Line.made_up_face(self) -> Text? {
  needs_no_face = if @from.viewers.is_empty() {
    @to is some(target) and target.viewers.is_empty()
  } else {
    @chosen.says_all
  }

  for card in @chosen.cards {
    shuffle = card.opened_at else continue
    if needs_no_face or @names(card) { continue }
    return "the shuffle on line {shuffle} left the card at {@place(card)} open, "
      + "so name the card by its face or add a 'seed' line to the setup"
  }

  none
}

fn Line.made_up_shift(self) -> Text? {
  if not @from.viewers.is_empty() or @to is none { return none }
  pile = @pile()
  for card in @chosen.cards.filter(card => @names(card)) {
    shuffle = card.opened_at else continue
    for depth, other in pile {
      if other.opened_at is none and has_open(pile[..depth]) and has_open(pile[depth + 1..]) {
        return "the shuffle on line {shuffle} left {card.face} open, "
          + "so it could lie above or below the card at {@place(other)}: "
          + "name it in that shuffle or add a 'seed' line to the setup"
      }
    }
  }

  none
}

fn Line.made_up_copy(self) -> Text? {
  if not @from.viewers.is_empty() { return none }
  left = @piles.flatten().filter(card => not @chosen.cards.any(other => other.id == card.id))
  for card in @chosen.cards.filter(card => @names(card) and card.opened_at is none) {
    depth = depth_of(card, @pile())
    if not has_open(@pile()[..depth]) { continue }
    for other in left.filter(other => other.face == card.face).sorted_by(other => other.id) {
      shuffle = other.opened_at else continue
      return "the shuffle on line {shuffle} left another {card.face} open, "
        + "so it could lie above the one at {@place(card)}: "
        + "name it in that shuffle, choose @{depth + 1} or add a 'seed' line to the setup"
    }
  }

  none
}

fn Line.made_up_burn(self) -> Text? {
  if @to is none or @chosen.says_all { return none }
  if not has_open(@pile().filter(card => card.knows.size > 0)) { return none }
  for card in @chosen.cards.filter(card => not @names(card)) {
    shuffle = card.opened_at else continue
    return "the shuffle on line {shuffle} left the card at {@place(card)} open, "
      + "and a seat knows an open card there, "
      + "so name the card, here or in that shuffle, or add a 'seed' line to the setup"
  }

  none
}

fn Line.pile(self) -> [ModelCard] { @piles[Int(@from)] }

fn Line.names(self, card: ModelCard) -> Bool { @chosen.by_face.has(card.id) }

fn Line.place(self, card: ModelCard) -> Text { "@{depth_of(card, @pile()) + 1} in {@from.name}" }

fn has_open(cards: [ModelCard]) -> Bool { cards.any(card => card.opened_at is not none) }
