// The lines that are refused because an open card's made-up place would decide what a seat knows.
// Each rule says where it applies, what it refuses and how to mend the line.
import ./action { Effect }
import ./lines { mistake }
import ./open { OpenCards }
import ./play { Card, Name, Zone }
import ./selection { Choice }
import ./words { written }

// A line of the record, and the table before it. The line chooses among `pile`, which is the cards
// of `source`. `faces` is indexed by Card.
pub data Attempt {
  effect: read Effect,
  choices: [Choice],
  source: read Zone,
  pile: [Card],
  zones: [Zone],
  faces: [Name],
}

// A line that breaks several rules gets the first one's message. README.md lists them in this
// order.
pub fn Attempt.check_every_rule(self, open: OpenCards) {
  @refuse_made_up_face(open)
  @refuse_made_up_shift(open)
  @refuse_made_up_copy(open)
  @refuse_made_up_burn(open)
}

// A move or a reveal that some seat sees has to name an open card by its face. In a zone that some
// seat sees, `all` will do too.
fn Attempt.refuse_made_up_face(self, open: OpenCards) {
  claim fails
    == (@is_watched() and any choice in @choices {
      open.has(choice.card)
        and not (choice.way is :by_face or (choice.way is :by_all and @source.seen_by.size > 0))
    })

  is_seen = match @effect {
    :move(target, _) => @source.is_seen() or @zones[target].is_seen()
    :reveal(_) => true
    :shuffle => false
  }

  if not is_seen { return }
  for choice in @choices {
    line = open.opened_at(choice.card) else continue
    if choice.way is :by_face or (choice.way is :by_all and @source.is_seen()) { continue }
    fail mistake(
      "the shuffle on line {line} left the card at {@place(choice.depth)} open, "
        + "so name the card by its face or add a 'seed' line to the setup"
    )
  }
}

// Whether the line reveals its cards, or moves them from or to a zone that some seat sees.
spec fn Attempt.is_watched(self) -> Bool {
  :move(target, _) = @effect else return @effect is :reveal(_)
  @source.seen_by.size > 0 or (target < @zones.size and @zones[target].seen_by.size > 0)
}

// In a zone that nobody sees, a move can't name an open card while a card that isn't open lies
// between two open ones. Whether that card shifts would be made up.
fn Attempt.refuse_made_up_shift(self, open: OpenCards) {
  claim fails
    == (@effect is :move(_, _)
      and @source.seen_by.is_empty()
      and has_surrounded_card(@pile, open)
      and any choice in @choices { choice.way is :by_face and open.has(choice.card) })

  if @effect is not :move(_, _) or @source.is_seen() { return }
  for choice in @choices {
    if choice.way is not :by_face { continue }
    line = open.opened_at(choice.card) else continue
    depth = surrounded_depth(@pile, open) else return
    fail mistake(
      "the shuffle on line {line} left {written(@faces[Int(choice.card)])} open, "
        + "so it could lie above or below the card at {@place(depth)}: "
        + "name it in that shuffle or add a 'seed' line to the setup"
    )
  }
}

// Whether a card that isn't open lies between two that are.
pub spec fn has_surrounded_card(pile: [Card], open: OpenCards) -> Bool {
  opaque

  any depth, card in pile {
    not open.has(card)
      and (any above in pile[..depth] { open.has(above) })
      and any below in pile[depth..] { open.has(below) }
  }
}

// The depth of the highest such card.
fn surrounded_depth(pile: [Card], open: OpenCards) -> Size? {
  claim (result is not none) == has_surrounded_card(pile, open)

  first = try pile.find_where(card => open.is_open(card))
  last = try pile.find_last_where(card => open.is_open(card))
  first + try pile[first..last].find_where(card => not open.is_open(card))
}

// In a zone that nobody sees, a face in a move or a reveal can't find a card that isn't open, when
// another deal could have put an open copy above it. Which copy it finds would be made up.
fn Attempt.refuse_made_up_copy(self, open: OpenCards) {
  claim fails
    == (@effect is not :shuffle and @source.seen_by.is_empty() and any choice in @choices {
      choice.way is :by_face and could_lie_under_a_copy(choice, @choices, @pile, @faces, open)
    })

  if @effect is :shuffle or @source.is_seen() { return }
  chosen = Set.of(@choices.map(choice => choice.card))
  for at, choice in @choices {
    invariant every earlier in @choices[..at] {
      not (earlier.way is :by_face
        and could_lie_under_a_copy(earlier, @choices, @pile, @faces, open))
    }

    if choice.way is not :by_face or not is_buried(choice, @pile, open) { continue }
    face = @faces[Int(choice.card)]
    line = line_of_open_copy(face, chosen, @faces, open) else continue
    fail mistake(
      "the shuffle on line {line} left another {written(face)} open, "
        + "so it could lie above the one at {@place(choice.depth)}: "
        + "name it in that shuffle, choose @{choice.depth + 1} or add a 'seed' line to the setup"
    )
  }
}

// Whether the choice isn't open but lies under an open card, while an open card that the line
// doesn't choose has the same face.
pub spec fn could_lie_under_a_copy(
  choice: Choice,
  choices: [Choice],
  pile: [Card],
  faces: [Name],
  open: OpenCards,
) -> Bool {
  opaque

  not open.has(choice.card)
    and (any depth, above in pile { depth < choice.depth and open.has(above) })
    and any card, status in open.statuses {
      status.opened_at is not none
        and faces.get(card) == faces.get(Int(choice.card))
        and not choices.any(other => other.card == Card(card))
    }
}

fn is_buried(choice: Choice, pile: [Card], open: OpenCards) -> Bool {
  claim result
    == (not open.has(choice.card)
      and any depth, above in pile { depth < choice.depth and open.has(above) })

  not open.is_open(choice.card) and pile[..choice.depth].any(above => open.is_open(above))
}

// The line of the shuffle that left the first card with this face open, apart from those chosen.
fn line_of_open_copy(face: Name, chosen: Set<Card>, faces: [Name], open: OpenCards) -> Int? {
  claim (result is not none) == any card, status in open.statuses {
    status.opened_at is not none and faces.get(card) == face and not chosen.has(Card(card))
  }

  for card, status in open.statuses {
    line = status.opened_at else continue
    if faces[card] == face and not chosen.has(Card(card)) { return line }
  }

  none
}

// In a zone that nobody sees, a move can't take an open card by its position, as a burn does, while
// a seat knows the face of an open card there. That seat would watch a made-up card go.
fn Attempt.refuse_made_up_burn(self, open: OpenCards) {
  claim fails
    == (@effect is :move(_, _)
      and @source.seen_by.is_empty()
      and has_known_open_card(@pile, open)
      and any choice in @choices { choice.way is :by_position and open.has(choice.card) })

  if @effect is not :move(_, _) or @source.is_seen() { return }
  for choice in @choices {
    if choice.way is not :by_position { continue }
    line = open.opened_at(choice.card) else continue
    if not @pile.any(card => open.is_known(card) and open.is_open(card)) { return }
    fail mistake(
      "the shuffle on line {line} left the card at {@place(choice.depth)} open, "
        + "and a seat knows an open card there, "
        + "so name the card, here or in that shuffle, or add a 'seed' line to the setup"
    )
  }
}

// Whether some seat's view has the face of an open card in this pile, which nobody sees.
pub spec fn has_known_open_card(pile: [Card], open: OpenCards) -> Bool {
  opaque

  any card in pile { open.has(card) and open.statuses[Int(card)].is_known }
}

fn Attempt.place(self, depth: Size) -> Text { "@{depth + 1} in {written(@source.name)}" }
