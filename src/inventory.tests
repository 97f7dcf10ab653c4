import ./lines { problem_in }

const table_zones: List<Zone> = [
  Zone { name: "deck", seen_by: [] },
  Zone { name: "hand", seen_by: [] },
  Zone { name: "loot pile", seen_by: [] },
  Zone { name: "discard", seen_by: [] },
]

fn read_list(text: Str) -> Inventory { parse(text, table_zones, [2, 1, 1, 0]) }

// Returns what's wrong with a list.
fn problem(text: Str) -> Text {
  problem_in(() => { _ = read_list(text) })
}

test "lines with the same zones add up, and faces keep the order in which they're first named" {
  found = read_list("""
    # Each player is dealt one card.
    Six, "in" in hand deck

    Ace in "loot pile" discard
    Six in deck, hand  # the same zones
    """)
  expect found.faces == ["Six", "in", "Ace"]
  expect found.lots == [Lot { zones: [0, 1], cards: [0, 1, 0] }, Lot { zones: [2, 3], cards: [2] }]
}

test problem {
  "in deck"             => "1: expected a face, but found 'in'"
  "Ace deck"            => "1: expected 'in', but the line ends"
  "\nAce in # deck"     => "2: expected a zone, but the line ends"
  "Ace in deck in hand" => "1: expected the end of the line, but found 'in'"
  "Ace in Deck"         => "1: there's no zone named Deck"
  "Ace in deck, deck"   => "1: deck is named twice"
}

test "lines can't share just some of their zones, even an empty one" {
  other = each("discard", "discard hand", "hand deck discard")
  expect problem("Ace Six in deck discard\nTen in {other}").starts_with("2: an earlier line has d")
  expect problem("Ace in hand\nSix Ten in deck hand")
    == "2: an earlier line has hand too, but doesn't have the same zones"
}

test "the list has as many cards as each zone starts with" {
  expect problem(`A B C in deck hand "loot pile"`)
    == `the setup has 4 cards in deck, hand, "loot pile", but the list has 3`
  expect problem("A B in hand") == "the setup has 1 card in hand, but the list has 2"
  expect problem("A in discard") == "the setup has 0 cards in discard, but the list has 1"
  expect problem("A B C in deck hand") == `the setup has 1 card in "loot pile", but the list has 0`
  expect problem("") == "the setup has 2 cards in deck, but the list has 0"
  expect problem(`A B C D in deck hand "loot pile"`) == "nothing"
}

test "a line's mistake comes before a wrong count" {
  expect problem("A in deck\nB in pocket") == "2: there's no zone named pocket"
}
