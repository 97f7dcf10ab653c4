// With no seed, the tool still deals the open cards somehow. These tests know nothing of which
// lines it refuses. They deal one record in two ways, and compare what the seats are told.
import random
import ./record
import ./stream

// `deck` and `hand` have the faces that those zones start with.
data Game { deck: List<Text>, hand: List<Text>, moves: Text = "shuffle deck\n" }

// The faces in each seat's view of each zone, or none if the record is refused. Shuffling that many
// spare cards first changes how all the later shuffles fall.
fn Game.views(self, spares: Size) -> List<List<Text>>? {
  session = record.parse("""
    seats ann bob
    zone deck
    zone burn
    zone hand seen by ann
    zone spare
    cards deck {@deck.join(" ")}
    cards hand {@hand.join(" ")}
    cards spare {"Spare ".repeat(spares)}
    shuffle spare
    {@moves}
    """) catch _ {
    return none
  }

  session.play.seats.flat_map(seat => {
    view = stream.split(session, seat).view_after(session.play.last_move())
      else panic("the stream has every move")
    view.piles[..3].map(pile => pile.map(card => "{card.face else "?"}"))
  })
}

// Plays short games of lines that are drawn at random, and keeps each line that's accepted in both
// deals. Returns the first moves after which `shown` differs for some seat's view of some zone.
fn Game.first_difference(self, lines: [Text], shown: fn([Text]) -> Text) -> Text? {
  var rng = random.new(0)
  for _ in 0..2000 {
    var game = copy self
    spares = 2 + rng.below(20)
    for _ in 0..15 {
      next = Game { ..game, moves: "{game.moves}{lines[rng.below(lines.size)]}\n" }
      one = next.views(1) else continue
      other = next.views(spares) else continue
      if one.map(pile => shown(pile)) != other.map(pile => shown(pile)) { return next.moves }
      game = next
    }
  }

  none
}

// Every line that moves one of these choices of cards out of the zone.
fn moves_from(zone: Str, choices: [Text]) -> List<Text> {
  ["deck", "deck at @2", "deck at bottom", "burn", "hand"].flat_map(
    target => choices.map(cards => "move {cards} from {zone} to {target}")
  )
}

const positions: List<Text> = ["top", "top 2", "bottom", "@2", "all"]
const hidden_shuffles: List<Text> = ["shuffle deck", "shuffle deck to top", "shuffle burn"]

test "while no seat sees an open card, no deal changes which face a view has in which place" {
  game = each(
    Game { deck: ["A", "B", "C", "D"], hand: ["X", "Y"] },
    Game { deck: ["A", "B", "X"], hand: ["X", "A"] },
    Game { deck: ["A", "B", "A", "B"], hand: ["A", "B", "X"] },
  )
  pairs: List<Text> = ["A B", "X A", "A A"]
  choices = game.deck + game.hand + pairs + positions
  lines = (
    ["deck", "burn", "hand"].flat_map(zone => moves_from(zone, choices)) + hidden_shuffles
  ).filter(line => not pairs.any(pair => line == "move {pair} from deck to deck at @2"))
  expect game.first_difference(lines, pile => pile.join(" ")) is none
}

// The test above leaves this kind of line out, since a line is only judged on the table before it.
test "a line that puts its first card among the open ones, and then names one, is left to the deal" {
  moves = "shuffle deck\nmove X from hand to deck at bottom\nmove X A from deck to deck at @2"
  game = Game { deck: ["A", "B"], hand: ["X"], moves }
  decks = List.filled_by(20, spares => game.views(spares + 1).map(views => views[0].join(" ")))
  expect Set.of(decks) == Set.of([some(Text("X ? ?")), some(Text("? ? X"))])
}

test "when seats see open cards, no deal changes which zone a view has a face in" {
  game = Game { deck: ["A", "B", "C"], hand: ["X", "Y"] }
  faces = game.deck + game.hand
  peeks = faces.flat_map(face => ["deck", "burn"].map(zone => "reveal {face} in {zone} to bob"))

  // No card is named as it leaves the hand, since its made-up place there may still shift another.
  lines = ["deck", "burn"].flat_map(zone => moves_from(zone, faces + positions))
    + moves_from("hand", positions)
    + hidden_shuffles
    + List.filled(10, Text("shuffle hand"))
    + peeks
  expect game.first_difference(lines, pile => pile.sorted().join(" ")) is none
}
