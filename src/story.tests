import ./record
import ./stream { split }

const game = """
  seats ann bob
  zone deck
  zone hand seen by ann
  zone "side pile"
  cards deck A B C
  cards hand "X 1"
  draw 2 from deck to hand at bottom
  reveal A in hand to all
  shuffle hand to B A "X 1"
  shuffle "side pile"
  move all from "side pile" to deck
  """

test "the story of a seat that sees the hand" {
  expect tell(split(record.parse(game), "ann")).lines() == [
    "What ann saw",
    "0: deck starts with #1-#3",
    `0: hand starts with #4 "X 1"`,
    "1: #1 A goes from deck to hand at @2",
    "1: #2 B goes from deck to hand at @3",
    "2: #1 A in hand is shown to ann, bob",
    `3: hand is shuffled, and holds #2 B, #1 A, #4 "X 1"`,
    `4: "side pile" is shuffled, and holds nothing`,
    "5: nothing happens",
  ]
}

test "a shuffle that breaks the trail says which known cards went into it" {
  expect tell(split(record.parse(game), "bob")).lines()[6]
    == "3: hand is shuffled, so #4, #1 A, #2 become #5-#7 in some order"
}

test "a setup with no cards says that nothing happens, and then gives its notes" {
  expect tell(split(record.parse("seats ann\nnote \"no cards, yet\""), "ann")).lines()
    == ["What ann saw", "0: nothing happens", "0: note: no cards, yet"]
}
