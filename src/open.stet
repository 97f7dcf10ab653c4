// A card is open if a shuffle put it somewhere that the record doesn't give. Unless the record asks
// the tool to deal, no line may show such a card as if the record had chosen it. The other checks
// here refuse lines in which its made-up place would decide what a seat knows.
import ./lines { Mistake, mistake }
import ./play { Card, Name, Zone }
import ./selection { Choice }
import ./words { written }

// `opened_at` is the line of the last shuffle that left the card open, or none if it isn't open.
// For a card in a zone that nobody sees, `is_known` says whether some seat's view has its face.
pub data Status { opened_at: Int? = none, is_known: Bool = false }

// `statuses` is indexed by Card.
pub type OpenCards { pub readonly statuses: List<Status> = [], pub readonly has_seed: Bool = false }

pub spec fn OpenCards.has(self, card: Card) -> Bool {
  0 <= Int(card) < @statuses.size and @statuses[Int(card)].opened_at is not none
}

// Whether a card that isn't open lies between two that are.
pub spec fn OpenCards.surround_a_card(self, pile: [Card]) -> Bool {
  opaque

  any depth, card in pile {
    not @has(card)
      and (any above in pile[..depth] { @has(above) })
      and any below in pile[depth..] { @has(below) }
  }
}

// Whether the choice isn't open but lies under an open card, while an open card that the line
// doesn't choose has the same face.
pub spec fn OpenCards.could_hide_a_copy(
  self,
  choice: Choice,
  choices: [Choice],
  pile: [Card],
  faces: [Name],
) -> Bool {
  opaque

  not @has(choice.card)
    and (any depth, above in pile { depth < choice.depth and @has(above) })
    and any card, status in @statuses {
      status.opened_at is not none
        and faces.get(card) == faces.get(Int(choice.card))
        and not choices.any(other => other.card == Card(card))
    }
}

// Whether some seat's view has the face of an open card in this pile, which nobody sees.
pub spec fn OpenCards.have_a_known_face(self, pile: [Card]) -> Bool {
  opaque

  any card in pile { @has(card) and @statuses[Int(card)].is_known }
}

pub fn OpenCards.new() -> OpenCards { OpenCards {} }

pub fn OpenCards.add_card(edit self) { @statuses.push(Status {}) }

// From now on, no shuffle leaves a card open.
pub fn OpenCards.leave_to_seed(edit self) { @has_seed = true }

// `unnamed` is the cards that the shuffle on this line doesn't choose.
pub fn OpenCards.leave_open(edit self, unnamed: [Card], line: Int) {
  claim every card: Card {
    @has(card)
      == ((old self).has(card) or (not @has_seed and unnamed.size >= 2 and unnamed.has(card)))
  }

  if @has_seed or unnamed.size < 2 { return }
  for card in unnamed { @statuses[Int(card)].opened_at = line }
}

pub fn OpenCards.close_named(edit self, choices: [Choice]) {
  claim every card: Card {
    @has(card)
      == ((old self).has(card)
        and not choices.any(choice => choice.card == card and choice.way is :by_face))
  }

  for choice in choices {
    if choice.way is :by_face { @statuses[Int(choice.card)].opened_at = none }
  }
}

// Some seat sees these cards, and can follow them from here.
pub fn OpenCards.show(edit self, choices: [Choice]) {
  for choice in choices { @statuses[Int(choice.card)].is_known = true }
}

// This pile, which nobody sees, is shuffled. A lone card has nothing to hide among.
pub fn OpenCards.hide(edit self, pile: [Card]) {
  if pile.size < 2 { return }
  for card in pile { @statuses[Int(card)].is_known = false }
}

// Fails unless a line may choose these cards of `zone` in a move or a reveal that some seat sees.
pub fn OpenCards.check(self, choices: [Choice], zone: Zone) {
  claim succeeds == every choice in choices {
    if @has(choice.card) {
      choice.way is :by_face or (choice.way is :by_all and zone.seen_by.size > 0)
    }
  }

  for choice in choices {
    line = @statuses[Int(choice.card)].opened_at else continue
    if choice.way is :by_face or (choice.way is :by_all and zone.is_seen()) { continue }
    fail left_open(line, "the card at {place(choice.depth, zone)}", "so name the card by its face")
  }
}

// Fails if a move names an open card of this pile, which nobody sees, and the made-up place of that
// card could decide where one that isn't open ends up.
pub fn OpenCards.check_gap(self, choices: [Choice], pile: [Card], zone: Zone, faces: [Name]) {
  claim fails
    == (@surround_a_card(pile)
      and any choice in choices { choice.way is :by_face and @has(choice.card) })

  for choice in choices {
    if choice.way is not :by_face { continue }
    line = @statuses[Int(choice.card)].opened_at else continue
    depth = @surrounded_depth(pile) else return
    doubt = "so it could lie above or below the card at {place(depth, zone)}"
    fail left_open(line, written(faces[Int(choice.card)]), "{doubt}: name it in that shuffle")
  }
}

// The depth of the highest card that isn't open and lies between two that are.
fn OpenCards.surrounded_depth(self, pile: [Card]) -> Size? {
  claim (result is not none) == @surround_a_card(pile)

  first = try pile.find_where(card => @is_open(card))
  last = try pile.find_last_where(card => @is_open(card))
  first + try pile[first..last].find_where(card => not @is_open(card))
}

// Fails if a face finds a card of this pile, which nobody sees, that isn't open, when another deal
// could have put an open copy above it.
pub fn OpenCards.check_copies(self, choices: [Choice], pile: [Card], zone: Zone, faces: [Name]) {
  claim fails == any choice in choices {
    choice.way is :by_face and @could_hide_a_copy(choice, choices, pile, faces)
  }

  chosen = Set.of(choices.map(choice => choice.card))
  for at, choice in choices {
    invariant every earlier in choices[..at] {
      not (earlier.way is :by_face and @could_hide_a_copy(earlier, choices, pile, faces))
    }

    if choice.way is not :by_face or not @is_buried(choice, pile) { continue }
    face = faces[Int(choice.card)]
    line = @line_of_open_copy(face, chosen, faces) else continue
    doubt = "so it could lie above the one at {place(choice.depth, zone)}"
    advice = "name it in that shuffle, choose @{choice.depth + 1}"
    fail left_open(line, "another {written(face)}", "{doubt}: {advice}")
  }
}

fn OpenCards.is_buried(self, choice: Choice, pile: [Card]) -> Bool {
  claim result
    == (not @has(choice.card) and any depth, above in pile { depth < choice.depth and @has(above) })

  not @is_open(choice.card) and pile[..choice.depth].any(above => @is_open(above))
}

// The line of the shuffle that left the first card with this face open, apart from those chosen.
fn OpenCards.line_of_open_copy(self, face: Name, chosen: Set<Card>, faces: [Name]) -> Int? {
  claim (result is not none) == any card, status in @statuses {
    status.opened_at is not none and faces.get(card) == face and not chosen.has(Card(card))
  }

  for card, status in @statuses {
    line = status.opened_at else continue
    if faces[card] == face and not chosen.has(Card(card)) { return line }
  }

  none
}

// Fails if a move takes an open card from this pile by its position, when a seat knows the face of
// an open card there, and so would watch where the made-up order sends it.
pub fn OpenCards.check_positions(self, choices: [Choice], pile: [Card], zone: Zone) {
  claim fails
    == (@have_a_known_face(pile)
      and any choice in choices { choice.way is :by_position and @has(choice.card) })

  for choice in choices {
    if choice.way is not :by_position { continue }
    line = @statuses[Int(choice.card)].opened_at else continue
    if not pile.any(card => @statuses[Int(card)].is_known and @is_open(card)) { return }
    advice = "and a seat knows an open card there, so name the card, here or in that shuffle,"
    fail left_open(line, "the card at {place(choice.depth, zone)}", advice)
  }
}

fn OpenCards.is_open(self, card: Card) -> Bool { @statuses[Int(card)].opened_at is not none }

fn place(depth: Size, zone: Zone) -> Text { "@{depth + 1} in {written(zone.name)}" }

fn left_open(line: Int, card: Str, advice: Str) -> Mistake {
  mistake("the shuffle on line {line} left {card} open, {advice} or add a 'seed' line to the setup")
}
