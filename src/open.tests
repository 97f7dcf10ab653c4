// Examples of which cards are open and of each rule on them, and then comparisons of two deals.
import random
import ./record { faces_after }
import ./stream

// Returns the line that's refused for an open card and the shuffle that it blames, or none if these
// lines are accepted. They start at line 6, with A B C D in the deck and X Y X in Ann's hand.
fn open_card_in(lines: Str) -> (Int, Int)? {
  _ = faces_after(lines) catch e {
    rest = e.message.strip_prefix("the shuffle on line ") else panic("it's about an open card")
    return (try e.line, try rest.cut(' ').0.to_int())
  }

  none
}

test "an open card that nobody sees has to be named to be shown" {
  cards = each("top", "bottom 2", "@2", "all", "A @4")
  line = each("move {cards} from deck to hand", "reveal {cards} in deck to bob")
  expect open_card_in("shuffle deck to A\n{line}") == if cards == "top" { none } else { (7, 6) }
  expect open_card_in("shuffle deck\nreveal B in deck to bob\nmove B C from deck to hand") is none
}

test "a card stays open in a burn pile" {
  burn = "zone burn\nshuffle deck\ndraw from deck to burn"
  expect open_card_in("{burn}\nmove all from burn to deck at bottom") is none
  expect open_card_in("{burn}\nreveal all in burn to bob") == (9, 7)
}

test "a card that's stolen at random has to be named, even if it has been revealed" {
  shown = "shuffle hand\nreveal X Y X in hand to bob"
  expect open_card_in("{shown}\nmove {each("top", "top 3", "@2")} from hand to deck") == (8, 6)
  expect open_card_in("{shown}\nmove {each("Y", "all")} from hand to deck") is none
  expect open_card_in("{shown}\nmove all from hand to deck\ndraw from deck to hand") == (9, 6)
}

test "naming a face doesn't excuse another copy that's chosen by position" {
  expect open_card_in("zone pile\ncards pile E E\nshuffle pile\nmove E @2 from pile to hand")
    == (9, 8)
}

test "a move or a shuffle that names a card's face ends its being open" {
  line = each("move B from deck to deck", "shuffle deck to B")
  expect open_card_in("shuffle deck\n{line}\ndraw from deck to hand") is none
}

test "a shuffle opens no card that it chooses by position, and no lone card that's left" {
  order = each("all", "@4 @2 @1", "bottom 3", "D C B")
  expect open_card_in("shuffle deck to {order}\ndraw 4 from deck to hand") is none
  expect open_card_in("shuffle deck\nshuffle deck to {order}\ndraw 4 from deck to hand") == (8, 6)
}

test "the last shuffle that left the card open is blamed" {
  expect open_card_in("shuffle deck\n\nshuffle deck to A\nshuffle hand\ndraw 2 from deck to hand")
    == (10, 8)
}

test "an open card can't be moved by its face while another card lies between two open ones" {
  buried = "shuffle deck\nmove Y from hand to deck at @2"
  line = each("move A from deck to hand", "move A from deck to deck", "move Y A from deck to hand")
  expect open_card_in("{buried}\n{line}") == (8, 6)
  expect open_card_in("seed 0\n{buried}\n{line}") is none
  expect open_card_in("{buried.replace("deck\n", "deck to A\n")}\n{line}") is none
  expect open_card_in("{buried.replace("@2", each("top", "bottom"))}\n{line}") is none
}

test "a card between two open ones stops no other kind of line" {
  line = each(
    "move Y from deck to hand",
    "reveal A in deck to bob",
    "shuffle deck to A",
    "draw from deck to deck at bottom",
    "shuffle hand\nmove Y from deck to hand at @2\nmove X from hand to deck",
  )
  expect open_card_in("shuffle deck\nmove Y from hand to deck at @2\n{line}") is none
}

test "a face can't find a copy under an open card while another copy is open anywhere" {
  buried = "shuffle deck\nmove X from hand to deck at bottom"
  line = each("move X from deck to hand", "move X from deck to deck", "reveal X in deck to bob")
  expect open_card_in("{buried}\n{line}") is none
  expect open_card_in("{buried}\nshuffle hand\n{line}") == (9, 8)
  expect open_card_in("seed 0\n{buried}\nshuffle hand\n{line}") is none
  expect open_card_in("{buried}\nshuffle hand to X\n{line}") is none
  expect open_card_in("{buried}\nshuffle hand\n{line.replace("X", "@5")}") is none
  expect open_card_in("{buried.replace("bottom", "top")}\nshuffle hand\n{line}") is none
}

test "a line may take a copy from under an open card if it takes every open copy too" {
  buried = "cards deck X\nshuffle deck\nmove X from hand to deck at bottom"
  expect open_card_in("{buried}\nmove X X from deck to hand") is none
  expect open_card_in("{buried}\nshuffle hand\nmove X X from deck to hand") == (10, 9)
}

test "an open card can't be moved by position while a seat knows an open card in its zone" {
  known = each("shuffle deck\nreveal A in deck to bob", "shuffle hand\nmove all from hand to deck")
  line = each("draw from deck to burn", "move @2 from deck to deck at bottom")
  expect open_card_in("zone burn\n{known}\n{line}") == (9, 7)
  expect open_card_in("seed 0\nzone burn\n{known}\n{line}") is none
  expect open_card_in("zone burn\n{known}\nshuffle deck{each("", " to all")}\n{line}") is none
}

test "a known card stops no draw once it's named or elsewhere, nor one of a card that isn't open" {
  peek = "zone burn\nshuffle deck to D\nreveal A in deck to bob"
  expect open_card_in("{peek}\ndraw from deck to burn") is none
  expect open_card_in("{peek}\ndraw 2 from deck to burn") == (9, 7)
  expect open_card_in("{peek}\nmove A from deck to deck\ndraw 4 from deck to burn") is none
  expect open_card_in("{peek}\nmove all from deck to burn\ndraw from burn to deck") == (10, 7)
}

test "a shuffle of a lone open card doesn't hide it from a seat that knows it" {
  lone = "zone burn\nshuffle hand\nmove X X from hand to deck\nmove all from hand to burn"
  expect open_card_in("{lone}\nshuffle burn\ndraw from burn to deck") == (11, 7)
}

test "a note doesn't name an open card" {
  expect open_card_in("shuffle deck\nnote {each("A", "B", "C", "D")}\ndraw from deck to hand")
    == (8, 6)
}

// With no seed, the tool still deals the open cards somehow. The tests below know nothing of which
// lines it refuses. They deal one record in two ways, and compare what the seats are told.

// `deck` and `hand` have the faces that those zones start with.
data Game { deck: List<Text>, hand: List<Text>, moves: Text = "shuffle deck\n" }

// The faces in each seat's view of each zone, or none if the record is refused. Shuffling that many
// spare cards first changes how all the later shuffles fall.
fn Game.views(self, spares: Size) -> List<List<Text>>? {
  session = record.parse("""
    seats ann bob
    zone deck
    zone burn
    zone hand seen by ann
    zone spare
    cards deck {@deck.join(" ")}
    cards hand {@hand.join(" ")}
    cards spare {"Spare ".repeat(spares)}
    shuffle spare
    {@moves}
    """) catch _ {
    return none
  }

  session.play.seats.flat_map(seat => {
    view = stream.split(session, seat).view_after(session.play.last_move())
      else panic("the stream has every move")
    view.piles[..3].map(pile => pile.map(card => "{card.face else "?"}"))
  })
}

// Plays short games of lines that are drawn at random, and keeps each line that's accepted in both
// deals. Returns the first moves after which `shown` differs for some seat's view of some zone.
fn Game.first_difference(self, lines: [Text], shown: fn([Text]) -> Text) -> Text? {
  var rng = random.new(0)
  for _ in 0..2000 {
    var game = copy self
    spares = 2 + rng.below(20)
    for _ in 0..15 {
      next = Game { ..game, moves: "{game.moves}{lines[rng.below(lines.size)]}\n" }
      one = next.views(1) else continue
      other = next.views(spares) else continue
      if one.map(pile => shown(pile)) != other.map(pile => shown(pile)) { return next.moves }
      game = next
    }
  }

  none
}

// Every line that moves one of these choices of cards out of the zone.
fn moves_from(zone: Str, choices: [Text]) -> List<Text> {
  ["deck", "deck at @2", "deck at bottom", "burn", "hand"].flat_map(
    target => choices.map(cards => "move {cards} from {zone} to {target}")
  )
}

const positions: List<Text> = ["top", "top 2", "bottom", "@2", "all"]
const hidden_shuffles: List<Text> = ["shuffle deck", "shuffle deck to top", "shuffle burn"]

test "while no seat sees an open card, no deal changes which face a view has in which place" {
  game = each(
    Game { deck: ["A", "B", "C", "D"], hand: ["X", "Y"] },
    Game { deck: ["A", "B", "X"], hand: ["X", "A"] },
    Game { deck: ["A", "B", "A", "B"], hand: ["A", "B", "X"] },
  )
  pairs: List<Text> = ["A B", "X A", "A A"]
  choices = game.deck + game.hand + pairs + positions
  lines = (
    ["deck", "burn", "hand"].flat_map(zone => moves_from(zone, choices)) + hidden_shuffles
  ).filter(line => not pairs.any(pair => line == "move {pair} from deck to deck at @2"))
  expect game.first_difference(lines, pile => pile.join(" ")) is none
}

// The test above leaves this kind of line out, since a line is only judged on the table before it.
test "a line that puts its first card among the open ones, and then names one, is left to the deal" {
  moves = "shuffle deck\nmove X from hand to deck at bottom\nmove X A from deck to deck at @2"
  game = Game { deck: ["A", "B"], hand: ["X"], moves }
  decks = List.filled_by(20, spares => game.views(spares + 1).map(views => views[0].join(" ")))
  expect Set.of(decks) == Set.of([some(Text("X ? ?")), some(Text("? ? X"))])
}

test "when seats see open cards, no deal changes which zone a view has a face in" {
  game = Game { deck: ["A", "B", "C"], hand: ["X", "Y"] }
  faces = game.deck + game.hand
  peeks = faces.flat_map(face => ["deck", "burn"].map(zone => "reveal {face} in {zone} to bob"))

  // No card is named as it leaves the hand, since its made-up place there may still shift another.
  lines = ["deck", "burn"].flat_map(zone => moves_from(zone, faces + positions))
    + moves_from("hand", positions)
    + hidden_shuffles
    + List.filled(10, Text("shuffle hand"))
    + peeks
  expect game.first_difference(lines, pile => pile.sorted().join(" ")) is none
}
